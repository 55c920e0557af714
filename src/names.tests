fn key(name: Str, value: Str) -> Key { Key { name, value: keys.of_text(value) } }

test "keys come from the folders and from the file's name" {
  expect parse("region=a%2Fb/day=2027-01-05,shop=,part.csv") == KeyedPath {
    keys: [key("region", "a/b"), key("day", "2027-01-05"), key("shop", "")],
    base: "part.csv",
  }

  expect parse("region=__HIVE_DEFAULT_PARTITION__/a").value_of("region") == some(:missing)
  expect parse("region=/a").value_of("region") == some(keys.of_text(""))
  expect parse("region=/a").value_of("day") is none
}

test "a name that only looks a little like keys is left whole" {
  name = each("a=b.csv", "a,b=c,d.csv", "a=b,", "a=b,_c", "a=b,.c", "=a,b")
  expect parse(name) == KeyedPath { keys: [], base: name }
}

test "a folder without a key is named by its depth, or refused" {
  expect parse("2027-01-05/region=eu/50%25/a", ["day", "unused", "share"]).keys
    == [key("day", "2027-01-05"), key("region", "eu"), key("share", "50%25")]
  expect parse("2027-01-05/eu/a", ["day"]) fails PathError.unnamed_folder("eu")
}

test "a key may be repeated only with the same value" {
  expect parse("a=1/a=1,x").keys == [key("a", "1")]
  expect parse("a=1/a=2/x") fails PathError.conflicting_key("a")
}

test "a second attempt at a name keeps its extension" {
  expect parse("v=1.5/a.b.csv").file_name(2) == "v=1.5,a.b~2.csv"
  expect parse("v=1.5/000000_0").file_name(3) == "v=1.5,000000_0~3"
}

test "the number goes where it would without .gz" {
  name = each("part.csv", "part", "a,b.csv", "a=b,", "v=1.5,a.b.tsv")
  expect parse("{name}.gz").file_name(2) == "{parse(name).file_name(2)}.gz"
  expect parse("part.csv.gz").file_name(2) == "part~2.csv.gz"
}

test "a number doesn't turn part of a name into a key" {
  expect parse(parse(each("a=b,", "a=b,.csv", "a=b,_c.csv")).file_name(2)).keys.is_empty()
  expect parse("a=b,.csv").file_name(2) == "a=b~2,.csv"
}

test "keys read back from a file's name" (first: Value, second: Value) {
  path = KeyedPath {
    keys: [Key { name: "_a", value: first }, Key { name: "b", value: second }],
    base: "c,d=e.csv",
  }

  expect parse(path.file_name()) == path
  expect not is_hidden(path.file_name())
}
