test "a pattern has to match the whole name, and no folder" {
  expect excludes(["README.md"], each("README.md", "day=1/README.md"))
  expect not excludes(["README.md"], each("README.md.gz", "a.README.md", "k=v,README.md"))
  expect not excludes(["*.json", "d*"], "data.json/a.csv")
  expect excludes(["*.md", "*.json"], "a.json") and not excludes([], "a.json")
}

test "a star stands for any run of bytes, or none" {
  expect excludes(["ab*ba"], each("abba", "abbaba", "ab*ba")) and not excludes(["ab*ba"], "aba")
  expect excludes(["log*.*.md"], each("log..md", "log.1.md", "log.md.md"))
  expect not excludes(["log*.*.md"], "log.md")
  expect excludes(["**"], "a")
}

test "every other byte stands for itself" {
  (pattern, other) = each(
    ("?.txt", "a.txt"),
    ("[a].txt", "a.txt"),
    (`\a.txt`, "a.txt"),
    ("a.TXT", "a.txt"),
    (" a.txt", "a.txt"),
    ("a.txt", "abtxt"),
  )

  expect excludes([pattern], pattern) and not excludes([pattern], other)
  expect excludes([`a\*`], `a\b`) and not excludes([`a\*`], "a*")
}

test "a star can stand for part of a character" {
  ending = system.decode_file_name(['*', 0xa9])
  expect excludes([ending], each("café", system.decode_file_name(['a', 0xa9])))
  expect not excludes([ending], "cafè")
}

test "many stars don't make it slow" {
  expect not excludes(["{"*a".repeat(100)}b"], "a".repeat(255))
}
