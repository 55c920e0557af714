expect spell(:missing) == "__HIVE_DEFAULT_PARTITION__".bytes
expect spell(of_text("")) == "".bytes
expect spell(of_text("__HIVE_DEFAULT_PARTITION__")) == "%5F_HIVE_DEFAULT_PARTITION__".bytes
expect spell(of_text("São Paulo")) == "São Paulo".bytes
expect spell(of_text("../a=1,b%\n")) == "..%2Fa%3D1%2Cb%25%0A".bytes

test "other programs' spellings are understood" {
  expect read_spelling("S%c3%A3o%20Paulo") == of_text("São Paulo")
  expect read_spelling("100%") == of_text("100%")
  expect read_spelling("%4%zz%41") == of_text("%4%zzA")
}

test "a value reads back from its spelling" (value: Value) {
  expect read_spelling(spell(value)) == value
}
