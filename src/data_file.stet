// Reads a data file's rows, and adds up how many belong in each folder of the new layout.
import io
import system
import xxh
import ./layout { KeyError, Layout, Router }
import ./names
import ./rows

// What the user chose: the new layout, and how to read the old tree.
pub data Settings {
  layout: Layout,
  folder_keys: List<Text> = [],  // for folders that hold only a value
  delimiter: u8? = none,         // none means a tab in .tsv files, and a comma in others
  has_quotes: Bool = true,
  are_quotes_meant: Bool = false,  // even those that join the lines of a tab-delimited file
  columns: List<Text>? = none,     // for files with no header row
}

fn Settings.dialect(self, path: Str) -> rows.Dialect {
  usual: u8 = if path.lower_ascii().ends_with(".tsv") { '\t' } else { ',' }
  delimiter = @delimiter else usual

  // Many tab-delimited files don't use quotes, and two stray ones would look like one long cell.
  joins_lines = delimiter != '\t' or @are_quotes_meant
  rows.Dialect { delimiter, has_quotes: @has_quotes, joins_lines }
}

const chunk_size = 1 << 16
const byte_order_mark: [u8] = "\u{feff}".bytes

type Source { file: io.File, at: Size, parser: rows.Parser }

fn Source.next(edit self, skips_blank_lines: Bool) -> Bool {
  loop {
    while @parser.next() {
      if not (skips_blank_lines and @parser.is_blank_line()) { return true }
    }

    if @parser.is_finished { return false }
    start = @at
    @file.read_with(at: start, max_bytes: chunk_size, chunk => {
      @parser.add(chunk)
      @at += chunk.size
    })

    if @at == start { @parser.finish() }
  }
}

fn Source.column_names(self) -> List<Text> {
  List.filled_by(@parser.cell_count(), column => {
    :present(name) = @parser.cell(column) else panic("the row has this cell")
    system.decode_file_name(name)
  })
}

pub type DataFile {
  source: Source,
  router: Router,
  pub readonly columns: List<Text>,
  pub readonly preamble: List<u8>,  // the byte-order mark and the header, if it has them
}

pub fn DataFile.open(tree: io.Folder, path: Str, settings: Settings) -> DataFile {
  claim if succeeds {
    result.router.is_for(settings.layout, names.parse(path, settings.folder_keys), result.columns)
  }

  keyed_path = names.parse(path, settings.folder_keys)
  file = tree.open(path)
  has_mark = file.read_exact(0, byte_order_mark.size) is some(start) and start == byte_order_mark
  var preamble = if has_mark { copy byte_order_mark } else { List<u8>() }
  var source = Source { file, at: preamble.size, parser: rows.Parser(settings.dialect(path)) }
  var columns: List<Text> = settings.columns else []
  if settings.columns is none and source.next(skips_blank_lines: true) {
    preamble.extend(source.parser.row())
    columns = source.column_names()
  }

  DataFile { source, router: Router(settings.layout, keyed_path, columns), columns, preamble }
}

// Moves to the next row. A blank line is a row only if there's one column, whose cell it is.
pub fn DataFile.next(edit self) -> Bool { @source.next(skips_blank_lines: @columns.size != 1) }

pub fn DataFile.row(self) -> [u8] { @source.parser.row() }

pub fn DataFile.handle(self) -> read io.File { @source.file }

pub type RowError = extra_cells(line: Int) | bad_key(line: Int, cause: KeyError)

pub RowError is Shown {
  fn text(self) -> Text {
    match self {
      :extra_cells(line) => "line {line}: it has more cells than there are columns"
      :bad_key(line, cause) => "line {line}: {cause}"
    }
  }
}

// Returns the current row's folder.
pub fn DataFile.folder(self) -> Text {
  claim if succeeds {
    names.is_folder_with(result, @router.keys_of(column => @source.parser.cell(column)))
  }

  parser = @source.parser

  // A stray delimiter could have moved another cell into a key's column.
  if @router.needs_rows() and parser.cell_count() > @columns.size {
    fail RowError.extra_cells(parser.line)
  }

  @router.folder(column => parser.cell(column)) catch e { fail RowError.bad_key(parser.line, e) }
}

// The fingerprint covers the header and the rows, in order.
pub data Tally { rows: Int, fingerprint: u64 }

fn Tally.add(edit self, row: [u8]) {
  @rows += 1
  @fingerprint = xxh.xxh64(row, @fingerprint)
}

pub data Survey {
  by_folder: Map<Text, Tally>,  // A file with no rows still has one folder.
  disagreeing_rows: Int,        // rows with a cell that contradicts the path
}

pub fn DataFile.survey(take self) -> Survey {
  nothing = Tally { rows: 0, fingerprint: xxh.xxh64(@preamble) }
  var survey = Survey { by_folder: Map(), disagreeing_rows: 0 }
  var folder = @router.folder(_ => :missing)
  while @next() {
    if @router.needs_rows() { folder = @folder() }
    survey.by_folder.get_or_insert(folder, nothing).add(@row())
    if @router.disagrees(column => @source.parser.cell(column)) { survey.disagreeing_rows += 1 }
  }

  if survey.by_folder.is_empty() { survey.by_folder[folder] = nothing }
  survey
}

pub fn Survey.fits_whole(self) -> Bool { @by_folder.size == 1 }
