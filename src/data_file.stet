// Reads a data file's rows, and adds up how many belong in each folder of the new layout.
import gzip
import io
import system
import xxh
import ./contents { Contents }
import ./layout { KeyError, Layout, Router }
import ./names
import ./rows

// What the user chose: the new layout, how to read the old tree, and how to write pieces.
pub data Settings {
  layout: Layout,
  folder_keys: List<Text> = [],  // for folders that hold only a value
  delimiter: u8? = none,         // none means a tab in .tsv files, and a comma in others
  has_quotes: Bool = true,
  are_quotes_meant: Bool = false,  // even those that join the lines of a tab-delimited file
  columns: List<Text>? = none,     // for files with no header row
  gzips_all_pieces: Bool = false,  // and not just those of gzipped files
  exclusions: List<Text> = [],     // patterns for the names of files that aren't data
}

fn Settings.dialect(self, path: Str) -> rows.Dialect {
  usual: u8 = if path.trim_suffix(".gz").lower_ascii().ends_with(".tsv") { '\t' } else { ',' }
  delimiter = @delimiter else usual

  // Many tab-delimited files don't use quotes, and two stray ones would look like one long cell.
  joins_lines = delimiter != '\t' or @are_quotes_meant
  rows.Dialect { delimiter, has_quotes: @has_quotes, joins_lines }
}

const byte_order_mark: [u8] = "\u{feff}".bytes

type Source { contents: Contents, parser: rows.Parser }
  claim if @parser.is_finished { @contents.has_ended }

fn Source.next(edit self, skips_blank_lines: Bool) -> Bool {
  loop {
    while @parser.next() {
      if not (skips_blank_lines and @parser.is_blank_line()) { return true }
    }

    if @parser.is_finished { return false }
    if @contents.next() is some(chunk) { @parser.add(chunk) } else { @parser.finish() }
  }
}

// Returns whether the text begins with a byte-order mark, which the parser then isn't given.
fn Source.skip_mark(edit self) -> Bool {
  var start = List<u8>()
  while start.size < byte_order_mark.size { start.append(@contents.next() else break) }
  @parser.add(start.strip_prefix(byte_order_mark) else start)
  start.starts_with(byte_order_mark)
}

fn Source.column_names(self) -> List<Text> {
  List.filled_by(@parser.cell_count(), column => {
    :present(name) = @parser.cell(column) else panic("the row has this cell")
    system.decode_file_name(name)
  })
}

pub type DataFile {
  source: Source,
  router: Router,
  pub readonly columns: List<Text>,
  pub readonly preamble: List<u8>,  // the byte-order mark and the header, if it has them
}

pub fn DataFile.open(tree: io.Folder, path: Str, settings: Settings) -> DataFile {
  claim if succeeds {
    result.router.is_for(settings.layout, names.parse(path, settings.folder_keys), result.columns)
  }

  claim if succeeds {
    result.source.contents.is_unpacked() == path.ends_with(".gz")
  }

  keyed_path = names.parse(path, settings.folder_keys)
  parser = rows.Parser(settings.dialect(path))
  var source = Source { contents: Contents.open(tree, path), parser }
  var preamble = if source.skip_mark() { copy byte_order_mark } else { List<u8>() }
  var columns: List<Text> = settings.columns else []
  if settings.columns is none and source.next(skips_blank_lines: true) {
    preamble.extend(source.parser.row())
    columns = source.column_names()
  }

  DataFile { source, router: Router(settings.layout, keyed_path, columns), columns, preamble }
}

// Moves to the next row. A blank line is a row only if there's one column, whose cell it is.
pub fn DataFile.next(edit self) -> Bool { @source.next(skips_blank_lines: @columns.size != 1) }

pub fn DataFile.row(self) -> [u8] { @source.parser.row() }

pub fn DataFile.handle(self) -> read io.File { @source.contents.file }

pub type RowError = extra_cells(line: Int) | bad_key(line: Int, cause: KeyError)

pub RowError is Shown {
  fn text(self) -> Text {
    match self {
      :extra_cells(line) => "line {line}: it has more cells than there are columns"
      :bad_key(line, cause) => "line {line}: {cause}"
    }
  }
}

// Returns the current row's folder.
pub fn DataFile.folder(self) -> Text {
  claim if succeeds {
    names.is_folder_with(result, @router.keys_of(column => @source.parser.cell(column)))
  }

  parser = @source.parser

  // A stray delimiter could have moved another cell into a key's column.
  if @router.needs_rows() and parser.cell_count() > @columns.size {
    fail RowError.extra_cells(parser.line)
  }

  @router.folder(column => parser.cell(column)) catch e { fail RowError.bad_key(parser.line, e) }
}

// The fingerprint covers the header and the rows, in order.
pub data Tally { rows: Int, fingerprint: u64 }

fn Tally.add(edit self, row: [u8]) {
  @rows += 1
  @fingerprint = xxh.xxh64(row, @fingerprint)
}

pub data Survey {
  by_folder: Map<Text, Tally>,  // A file with no rows still has one folder.
  disagreeing_rows: Int,        // rows with a cell that contradicts the path
}

fn DataFile.survey(edit self) -> Survey {
  claim if succeeds { @source.contents.has_ended }
  claim @source.contents.is_unpacked() == (old self).source.contents.is_unpacked()

  nothing = Tally { rows: 0, fingerprint: xxh.xxh64(@preamble) }
  var survey = Survey { by_folder: Map(), disagreeing_rows: 0 }
  var folder = @router.folder(_ => :missing)
  while @next() {
    if @router.needs_rows() { folder = @folder() }
    survey.by_folder.get_or_insert(folder, nothing).add(@row())
    if @router.disagrees(column => @source.parser.cell(column)) { survey.disagreeing_rows += 1 }
  }

  if survey.by_folder.is_empty() { survey.by_folder[folder] = nothing }
  survey
}

// Reads the whole file.
pub fn Survey.of(tree: io.Folder, path: Str, settings: Settings) -> Survey {
  claim if succeeds {
    any DataFile.survey(file) returned _ {
      file.source.contents.has_ended and file.source.contents.is_unpacked() == path.ends_with(".gz")
    }
  }

  {
    var file = DataFile.open(tree, path, settings)
    file.survey()
  } catch e {
    // Damage can garble the text long before the checksum shows it, and is then the real cause.
    if e is not io.Error(_) | gzip.Error(_) { contents.require_sound(tree, path) }
    fail e
  }
}

pub fn Survey.fits_whole(self) -> Bool { @by_folder.size == 1 }
