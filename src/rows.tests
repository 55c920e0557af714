import csv

data Row { bytes: List<u8>, cells: List<Value> }

fn parse(text: [u8], chunk_size: Size = 1, dialect: Dialect = Dialect {}) -> List<Row> {
  var parser = Parser(dialect), rows = List<Row>()
  for chunk in text.chunks(chunk_size) {
    parser.add(chunk)
    take_rows(edit parser, edit rows)
  }

  parser.finish()
  take_rows(edit parser, edit rows)
  rows
}

fn take_rows(edit parser: Parser, edit rows: List<Row>) {
  while parser.next() {
    cells = List.filled_by(parser.cell_count(), column => parser.cell(column))
    expect parser.cell(cells.size) == :missing
    rows.push(Row { bytes: parser.row(), cells })
  }
}

fn cells_of(text: Str, dialect: Dialect = Dialect {}) -> List<List<Value>> {
  parse(text, 1, dialect).map(row => row.cells)
}

fn values(texts: [Text]) -> List<Value> { texts.map(text => keys.of_text(text)) }

test "quotes hold delimiters, line endings and quotes" {
  expect cells_of("\"a,\r\n\"\"b\"\"\",,\"\"\r\n5\" nail")
    == [values(["a,\r\n\"b\"", "", ""]), values(["5\" nail"])]
}

test "without quotes, only the delimiter and the line ending are special" {
  expect cells_of("\"a,\tb\"\n", Dialect { delimiter: '\t', has_quotes: false })
    == [values(["\"a,", "b\""])]
}

test "malformed text is refused, with the line where its row begins" {
  expect parse("\"a\nb\"\n\"c\n") fails Malformed { line: 3, flaw: :unclosed_quote }
  expect parse("a\n\"b\"c\n") fails Malformed { line: 2, flaw: :text_after_quote }
  expect parse(each("a\rb\r", "a\r")) fails Malformed { line: 1, flaw: :bare_return }
  expect parse("a\u{0}") fails Malformed { line: 1, flaw: :not_text }
}

table Piece | text: Str {
  letter    | "a"
  comma     | ","
  quote     | "\""
  line_feed | "\n"
  carriage  | "\r"
}

type ChunkSize = Int where 1 <= it <= 9

fn text_of(pieces: [Piece]) -> Text { pieces.map(piece => piece.text).join("") }

test "the rows are the whole text, however it arrives" (pieces: List<Piece>, size: ChunkSize) {
  text = text_of(pieces)
  rows = parse(text, size) catch _ {
    expect parse(text, 1000) fails Malformed { .. }
    return
  }

  expect rows.flat_map(row => row.bytes) == text.bytes
  expect rows == parse(text, 1000)
}

test "it reads what the CSV library writes" (
  table_rows: List<(List<Piece>, List<Piece>)>,
  ending: csv.LineEnding,
  size: ChunkSize,
) {
  cells: List<List<Text>> = table_rows.map(((first, second)) => [text_of(first), text_of(second)])
  var writer = csv.Writer.for_programs(',', ending)
  for row in cells { writer.write_row(row) }
  expect parse(writer.take_text(), size).map(row => row.cells) == cells.map(row => values(row))
}
