import system { FakeDisk }

with Fs, Disk, FileInfo, FileControl = FakeDisk.new()

fn by(text: Str) -> Settings {
  Settings { layout: Layout.read(text) else panic("not a layout") }
}

fn survey_of(path: Str, text: [u8], settings: Settings) -> Survey {
  Fs.write_file("tree/{path}", text)
  Survey.of(io.Folder.open_to_read("tree"), path, settings)
}

fn counts(path: Str, text: [u8], settings: Settings = by("k")) -> Text {
  survey_of(path, text, settings).by_folder
    .map((folder, tally) => "{folder}:{tally.rows}")
    .join(" ")
}

test "rows are counted by folder" {
  expect counts("a", "id,k\n1,x\n2,y\n\"3\n4\",x") == "k=x:2 k=y:1"
  expect counts("k=z/a", "id,k\n1,x\n2,y\n") == "k=z:2"
}

test "a byte-order mark isn't part of the first column's name" {
  expect counts("a", "\u{feff}\"k\",id\r\nx,1\r\n") == "k=x:1"
}

test "a blank line is a row only in a file of one column" {
  expect counts("a", "\nid,k\n\n1,x\n\r\n") == "k=x:1"
  expect counts("a", "k\nx\n\n") == "k=x:1 k=:1"
}

test "a file with no rows has one folder" {
  expect counts("a", each("", "id,k", "id,k\n")) == "k=__HIVE_DEFAULT_PARTITION__:0"
  expect counts("k=z/a", "") == "k=z:0"
}

test "the settings say how a file is read" {
  expect counts("a.TSV", "id\tk\n1,2\tx\n") == "k=x:1"
  expect counts("a.tsv", "id|k\n1|x\n", Settings { ..by("k"), delimiter: '|' }) == "k=x:1"
  expect counts("a", "1,x\n2,x\n", Settings { ..by("k"), columns: ["id", "k"] }) == "k=x:2"
  expect counts("z/a", "id\n1\n", Settings { ..by("k"), folder_keys: ["k"] }) == "k=z:1"
}

test "a row with extra cells is refused only if its key comes from a cell" {
  expect counts("a", "id,k\n1,x\n2,000,y\n") fails RowError.extra_cells(3)
  expect counts("k=z/a", "id,v\n2,000,y\n") == "k=z:1"
}

test "rows that contradict the path are counted" {
  expect survey_of("k=x/a", "id,k\n1,x\n2,y\n3,\n", by("k")).disagreeing_rows == 2
}

test "the fingerprint notices another header, row or order" {
  other = survey_of("k=x/a", each("ID\n1\n2\n", "id\n1\n3\n", "id\n2\n1\n"), by("k"))
  expect other != survey_of("k=x/a", "id\n1\n2\n", by("k"))
}

const chunk_size = 1 << 16

test "a row can be longer than a chunk" {
  expect counts("a", "id,k\n\"{"\n".repeat(3 * chunk_size)}\",x\n2,y\n") == "k=x:1 k=y:1"
}

table Cell | text: Str {
  plain    | "x"
  opening  | "\"big"
  closing  | "12\""
  quote    | "\""
  quoted   | "\"a\tb\"\"\""
}

// Whether a line has CR LF at its end, and its cells.
type Lines = List<(Bool, Cell, List<Cell>)>

test "a tab-delimited file has a row for each line, or is refused for one of them" (lines: Lines) {
  (path, delimiter) = each(("k=z/a.tsv", none), ("k=z/a.csv", some(u8('\t'))))
  settings = Settings { ..by("k"), delimiter, columns: ["id"] }
  texts = lines.map(((has_crlf, first, rest)) => {
    ([first] + rest).map(cell => cell.text).join("\t") + if has_crlf { "\r\n" } else { "\n" }
  })

  is_each_a_row = texts.all(text => (counts(path, text, settings) catch _ { "" }) == "k=z:1")
  if is_each_a_row {
    expect counts(path, texts.join(""), settings) == "k=z:{lines.size}"
  } else {
    expect counts(path, texts.join(""), settings) fails rows.Malformed { .. }
  }
}

test "a gzipped file reads as its text does, wherever its members end" {
  text = "\u{feff}k,id\r\nx,\"1\n2\"\n\ny,3".bytes
  (first, second) = (each(0..=4), each(4..=text.size))
  members = [text[..first], text[first..second], text[second..]].map(part => gzip.compress(part))
  padding = List.filled(each(0, 3), u8(0))
  expect survey_of("a.gz", concat([members.join(""), padding]), by("k"))
    == survey_of("a", text, by("k"))
}

test "a gzipped file can be longer than a chunk, packed and unpacked" {
  var text = "id,k\n"
  for id in 0..10_000 { text.add("{xxh.xxh64("{id}")},{id % 3}\n") }
  packed = gzip.compress(text)
  expect packed.size > chunk_size
  expect survey_of("a.gz", packed, by("k")) == survey_of("a", text, by("k"))
}

test "a gzipped file's delimiter goes by its name without .gz" {
  expect counts(each("a.tsv.gz", "a.TSV.gz"), gzip.compress("id\tk\n1,2\tx\n")) == "k=x:1"
  expect counts("a.tsv.gz", gzip.compress("k\n\"x\ny\"\n")) fails rows.Malformed {
    flaw: :joined_lines,
    ..,
  }
}

test "a sound gzip of no text has no rows" {
  expect counts("k=z/a.gz", gzip.compress("")) == "k=z:0"
}

test "only a name that ends in .gz is unpacked, and only once" {
  packed = gzip.compress("k\nx\n")
  expect counts(each("a.GZ", "a.gz.csv", "agz"), packed) fails rows.Malformed {
    flaw: :not_text,
    ..,
  }

  expect counts("a.gz.gz", gzip.compress(packed)) fails rows.Malformed { flaw: :not_text, .. }
}

// The text is sound, has a flaw in its header or a row, or has a row that can't be placed.
fn packed_sample() -> List<u8> {
  gzip.compress(each("k\nx\ny\n", "\"k\"x\nx\n", "k\nx\n\u{0}\n", "k\nx,y\nz\n"))
}

test "a gzipped file that's cut short anywhere is damaged, whatever else is wrong" {
  (whole, path) = (packed_sample(), each("a.gz", "k=z/a.gz", "unnamed/a.gz"))
  size = each(0..2 * whole.size)
  if size != whole.size {
    expect counts(path, (whole + whole)[..size]) fails gzip.Error(_)
  }
}

test "a wrong checksum or length is damage, in any member" {
  var packed = packed_sample()
  packed[packed.size - each(1..=8)] ^= 1
  expect counts("k=z/a.gz", packed + each(List<u8>(), gzip.compress(""))) fails gzip.Error(_)
}

test "only zeros may follow the last member" {
  padding = List.filled(each(0, 1, 2 * chunk_size), u8(0))
  extra = if padding.is_empty() or each(false, true) {
    copy "x".bytes
  } else {
    gzip.compress("x\n")
  }

  expect counts("k=z/a.gz", packed_sample() + padding + extra) fails gzip.Error(_)
}

test "no flipped bit changes a gzipped file's rows unnoticed" {
  text = "id,k\n{"1,x\n2,y\n".repeat(5)}"
  var packed = gzip.compress(text)
  packed[each(0..packed.size)] ^= u8(1) << each(0..8)
  survey = survey_of("a.gz", packed, by("k")) catch gzip.Error(_) { return }
  expect survey == survey_of("a", text, by("k"))
}
