// Cuts delimited text into rows, and keeps each row's exact bytes so that it can be copied as it
// is. The library's CSV reader gives only the cells, and needs them to be UTF-8.
import ./keys { Value }

pub data Dialect {
  delimiter: u8 = ',',
  has_quotes: Bool = true,
  joins_lines: Bool = true,  // whether a quoted cell may have a line break
}

pub table Flaw     | message: Str {
  unclosed_quote   | "a quote is never closed"
  text_after_quote | "there's text after a closing quote"
  joined_lines     | "a quoted cell has a line break, so pass --no-quotes, or --quotes if that's meant"
  bare_return      | "a carriage return isn't followed by a line feed"
  not_text         | "there's a zero byte, so this isn't plain text"
}

pub data Malformed { line: Int, flaw: Flaw }

pub Malformed is Shown {
  fn text(self) -> Text { "line {@line}: {@flaw.message}" }
}

// A line feed is `hard_line_feed` where quotes can't hold one.
type ByteClass = other | delimiter | quote | line_feed | hard_line_feed | carriage_return | zero
type State = cell_start | unquoted | quoted | after_quote | after_return
type Step = enter(State) | end_cell | end_row | refuse(Flaw)

fn Dialect.class_of(self, byte: u8) -> ByteClass {
  match byte {
    0 => :zero
    '\n' => if @joins_lines { :line_feed } else { :hard_line_feed }
    '\r' => :carriage_return
    '"' if @has_quotes => :quote
    else => if byte == @delimiter { :delimiter } else { :other }
  }
}

// This is RFC 4180, except that a quote inside an unquoted cell is an ordinary byte.
table step(state: State, class: ByteClass) -> Step {
  _                           | :zero                         => :refuse(:not_text)
  :quoted                     | :quote                        => :enter(:after_quote)
  :quoted                     | :hard_line_feed               => :refuse(:joined_lines)
  :quoted                     | _                             => :enter(:quoted)
  _                           | :line_feed or :hard_line_feed => :end_row
  :after_return               | _                             => :refuse(:bare_return)
  _                           | :carriage_return              => :enter(:after_return)
  _                           | :delimiter                    => :end_cell
  :cell_start or :after_quote | :quote                        => :enter(:quoted)
  :after_quote                | _                             => :refuse(:text_after_quote)
  _                           | _                             => :enter(:unquoted)
}

// The current row is `buffer[start..end]`. It's whole once `next` has returned true.
pub type Parser {
  dialect: Dialect,
  classes: List<ByteClass>,
  buffer: List<u8> = [],
  start: Size = 0,
  end: Size = 0,
  state: State = :cell_start,
  cell_ends: List<Size> = [],  // counted from `start`
  is_row_whole: Bool = false,
  pub readonly is_finished: Bool = false,
  pub readonly line: Int = 1,  // where the current row begins
}

pub fn Parser.new(dialect: Dialect) -> Parser {
  Parser { dialect, classes: List.filled_by(256, byte => dialect.class_of(u8(byte))) }
}

pub fn Parser.add(edit self, chunk: [u8]) {
  @buffer.remove_range(0, @start)
  (@start, @end) = (0, @end - @start)
  @buffer.extend(chunk)
}

// Says that there are no more chunks.
pub fn Parser.finish(edit self) { @is_finished = true }

// Moves to the next row. Returns false if that needs another chunk, or the text has ended.
pub fn Parser.next(edit self) -> Bool {
  if @is_row_whole {
    @line += @row().count(byte => byte == '\n')
    @start = @end
    @state = :cell_start
    @cell_ends.clear()
  }

  @is_row_whole = @scan() or (@is_finished and @end_last_row())
  @is_row_whole
}

// Returns whether it found the row's line ending.
fn Parser.scan(edit self) -> Bool {
  var state = @state
  for at in @end..@buffer.size {
    match step(state, @classes[@buffer[at]]) {
      :enter(next) => state = next
      :end_cell => {
        @cell_ends.push(at - @start)
        state = :cell_start
      }
      :end_row => {
        @cell_ends.push(at - @start - if state is :after_return { 1 } else { 0 })
        @end = at + 1
        return true
      }
      :refuse(flaw) => fail Malformed { line: @line, flaw }
    }
  }

  (@state, @end) = (state, @buffer.size)
  false
}

// Returns whether the text ends with a row that has no line ending.
fn Parser.end_last_row(edit self) -> Bool {
  if @state is :quoted { fail Malformed { line: @line, flaw: :unclosed_quote } }
  if @state is :after_return { fail Malformed { line: @line, flaw: :bare_return } }
  if @start == @end { return false }
  @cell_ends.push(@end - @start)
  true
}

// Returns the row's bytes, with its line ending.
pub fn Parser.row(self) -> [u8] { @buffer[@start..@end] }

pub fn Parser.cell_count(self) -> Size { @cell_ends.size }

pub fn Parser.is_blank_line(self) -> Bool { @cell_ends is [0] }

// Returns a cell without its quotes. It's missing if the row ends before it.
pub fn Parser.cell(self, column: Size) -> Value {
  end = @cell_ends.get(column) else return :missing
  cell = @row()[if column == 0 { 0 } else { @cell_ends[column - 1] + 1 }..end]
  if @dialect.has_quotes and cell.starts_with("\"") {
    :present(cell[1..cell.size - 1].replace("\"\"", "\""))
  } else {
    :present(copy cell)
  }
}
