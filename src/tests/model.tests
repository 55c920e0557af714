// A slow model of a whole reshape, which whole_job.tests compares the program with. It's written
// from README.md and NOTES.md, and calls none of the program's code.

const missing: Str = "__HIVE_DEFAULT_PARTITION__"

// How a value is written in a cell and in a path. A plain one can be a folder's whole name.
pub table Word | cell: Str                    | spelling: Str                  | is_plain: Bool {
  eu           | "eu"                         | "eu"                           | true
  accented     | "São Paulo"                  | "São Paulo"                    | true
  quoted_eu    | "\"eu\""                     | "eu"                           | true
  empty        | ""                           | ""                             | false
  odd          | "\"a/\"\"b\"\",\r\n=\""      | "a%2F%22b%22%2C%0D%0A%3D"      | false
  like_missing | "__HIVE_DEFAULT_PARTITION__" | "%5F_HIVE_DEFAULT_PARTITION__" | false
}

pub table Date | cell: Str                | spelling: Str                | is_plain: Bool {
  first        | "2027-01-01"             | "2027-01-01"                 | true
  next         | "2027-02-01"             | "2027-02-01"                 | true
  timed        | "2027-01-31T23:30-05:00" | "2027-01-31T23%3A30-05%3A00" | false
  far          | "\"9999-12-31\""         | "9999-12-31"                 | true
  empty        | ""                       | ""                           | false
}

pub table Nesting | by: Str {
  region_month    | "region,month:date"
  two_words       | "shop,region"
  periods         | "year:date,month:date,day:date"
  every_key       | "date,region,shop"
  one_key         | "shop"
}

pub table Header | columns: Str {
  id_first       | "id,region,date,shop"
  key_first      | "date,shop,id,region"
  one_key        | "id,region"
  one_column     | "shop"
}

// There are few, so that files often want the same new name.
pub table Name | text: Str {
  plain        | "a.csv"
  numbered     | "a~2.csv"
  tabbed       | "a.tsv"
  like_key     | "shop=x,.csv"
}

// A value of --exclude, and the endings of the names that it leaves out.
pub table Exclusion | patterns: Str                    | endings: Str {
  tabbed            | "*.tsv"                          | ".tsv"
  gzipped           | "*.gz"                           | ".gz"
  several           | "*.CSV,*a*.tsv*,?.csv,region=eu" | ".tsv .tsv.gz"
}

pub fn Exclusion.covers(self, path: Str) -> Bool {
  @endings.words().any(ending => path.ends_with(ending))
}

// How a path holds a key. A bare folder needs --from, and is only written at its key's depth.
pub type Style = folder | bare_folder | in_name

pub data DrawnRow {
  date: Date = :first,
  region: Word = :eu,
  shop: Word = :eu,
  lacks: Lacks = 0,
  has_crlf: Bool = false,
}

// How many cells a row lacks at its end. If that's all of them, it's a blank line.
pub type Lacks = Int where 0 <= it <= 4

// A path can leave a key out, or hold it with no value, which says that it's missing.
pub data DrawnFile {
  date: (Date?, Style)? = none,
  region: (Word?, Style)? = none,
  shop: (Word?, Style)? = none,
  name: Name = :plain,
  has_namesake: Bool = false,  // another file with the same keys and name, under a different path
  is_gzipped: Bool = false,
  has_mark: Bool = false,
  header: Header = :id_first,
  header_has_crlf: Bool = false,
  rows: List<DrawnRow>,
  lacks_last_ending: Bool = false,
}

pub data DrawnTree {
  files: List<DrawnFile>,
  uses_from: Bool = false,
  uses_gzip: Bool = false,
  columns: Header? = none,  // for --columns, and then no file has a header row
}

pub type SmallTree = DrawnTree where it.files.size <= 4

// The keys are by name, and as a path spells them.
data Row { text: Text, keys: Map<Text, Text> }

pub type File {
  pub readonly path: Text,
  pub readonly text: Text,             // unpacked
  pub readonly link_to: Text? = none,  // the drawn file that this one is a link to
  keys: Map<Text, Text>,               // in the path's order
  name: Name,
  preamble: Text,
  rows: List<Row>,
}

fn line_ending(has_crlf: Bool) -> Str {
  if has_crlf { "\r\n" } else { "\n" }
}

// Returns the cell, and its value's spelling.
fn DrawnRow.cell(self, column: Str, id: Int) -> (Text, Text) {
  match column {
    "date" => (@date.cell, @date.spelling)
    "region" => (@region.cell, @region.spelling)
    "shop" => (@shop.cell, @shop.spelling)
    else => ("{id}", "{id}")
  }
}

// Returns the path, and its keys.
fn DrawnFile.path(self, uses_from: Bool, is_namesake: Bool) -> (Text, Map<Text, Text>) {
  var drawn = List<(Text, Text, Bool, Style)>()
  if @date is some((date, style)) {
    drawn.push(("date", date?.spelling else missing, date?.is_plain else true, style))
  }

  if @region is some((word, style)) {
    drawn.push(("region", word?.spelling else missing, word?.is_plain else true, style))
  }

  if @shop is some((word, style)) {
    drawn.push(("shop", word?.spelling else missing, word?.is_plain else true, style))
  }

  var folders = List<Text>(), prefix = "", keys = Map<Text, Text>()
  for (key, spelling, is_plain, style) in drawn {
    if style is :in_name { continue }
    is_named = uses_from and from_keys.split(',').get(folders.size) == some(key[..])
    folders.push(
      if style is :bare_folder and is_plain and is_named {
        "{spelling}/"
      } else {
        "{key}={spelling}/"
      }
    )
    keys[key] = spelling
  }

  // These are two spellings of one value, for a key that's never a level.
  if @has_namesake {
    folders.push(if is_namesake { "batch=%31/" } else { "batch=1/" })
    keys["batch"] = "1"
  }

  for (key, spelling, _, style) in drawn {
    if style is not :in_name { continue }
    prefix.add("{key}={spelling},")
    keys[key] = spelling
  }

  ("{folders.join("")}{prefix}{@name.text}{if @is_gzipped { ".gz" } else { "" }}", keys)
}

const from_keys: Str = "date,region,shop"

fn DrawnTree.file(self, drawn: DrawnFile, is_namesake: Bool, edit last_id: Int) -> File {
  delimiter = if drawn.name is :tabbed { "\t" } else { "," }
  columns = (@columns else drawn.header).columns.split(',').list()
  var preamble: Text = if drawn.has_mark { "\u{feff}" } else { "" }
  if @columns is none {
    preamble.add(columns.join(delimiter))
    if not (drawn.rows.is_empty() and drawn.lacks_last_ending) {
      preamble.add(line_ending(drawn.header_has_crlf))
    }
  }

  var text = copy preamble, rows = List<Row>()
  for index, row in drawn.rows {
    last_id += 1
    present = columns[..max(columns.size - row.lacks, 0)]
    cells = present.map(column => row.cell(column, last_id).0).join(delimiter)
    has_ending = index + 1 < drawn.rows.size or not drawn.lacks_last_ending
    line = "{cells}{if has_ending { line_ending(row.has_crlf) } else { "" }}"
    text.add(line)
    if not cells.is_empty() {
      keys = Map.of(present, column => (copy column, row.cell(column, last_id).1))
      rows.push(Row { text: line, keys })
    } else if columns is [only] and has_ending {
      rows.push(Row { text: line, keys: Map.of_pairs([(copy only, "")]) })
    }
  }

  (path, keys) = drawn.path(@uses_from, is_namesake)
  File { path, text, link_to: path, keys, name: drawn.name, preamble, rows }
}

// The first file is empty and has every key, so that none is refused as a typing mistake.
pub fn DrawnTree.written(self) -> List<File> {
  first = DrawnFile {
    date: (:empty, :folder),
    region: (:empty, :folder),
    shop: (:empty, :folder),
    rows: [],
  }

  var files = List<File>(), last_id = 0
  for drawn in [first] + @files {
    for is_namesake in [false, true] {
      file = @file(drawn, is_namesake, edit last_id)

      // A file and its .gz twin would hold up the switch.
      plain = file.path.trim_suffix(".gz")
      if files.all(earlier => earlier.path.trim_suffix(".gz") != plain) { files.push(file) }
    }
  }

  files
}

pub fn DrawnTree.options(self) -> Text {
  from = if @uses_from { " --from {from_keys}" } else { "" }
  columns = if @columns is some(header) { " --columns {header.columns}" } else { "" }
  "{from}{columns}{if @uses_gzip { " --gzip" } else { "" }}"
}

// Whether it's reported unless --quotes is given. Only a quoted cell puts a line break in a row.
pub fn File.needs_quotes(self) -> Bool {
  @name is :tabbed and @rows.any(row => row.text.trim_suffix("\n").has('\n'))
}

fn File.folder(self, in_row: Map<Text, Text>, nesting: Nesting) -> Text {
  nesting.by.split(',')
    .map(level => {
      (name, date_key) = level.cut(':')
      source = date_key else name
      value: Text = @keys.get(source) else in_row.get(source) else missing
      if date_key is none or value == missing { return "{name}={value}" }
      "{name}={value.first_bytes(match name { "year" => 4; "month" => 7; else => 10 })}"
    })
    .join("/")
}

// Returns what the file becomes, apart from the numbers that taken names get.
pub fn File.reshaped(self, nesting: Nesting, uses_gzip: Bool) -> List<File> {
  var by_folder = @rows.group_by(row => @folder(row.keys, nesting))
  if @rows.is_empty() { by_folder[@folder(Map(), nesting)] = [] }
  by_folder.map((folder, rows) => {
    var keys = Map<Text, Text>(), path = "{folder}/"
    for part in folder.split('/') {
      (key, some(spelling)) = part.cut('=') else panic("each level has a value")
      keys[key] = spelling
    }

    for key, spelling in @keys {
      if keys.has(key) { continue }
      keys[key] = spelling
      path.add("{key}={spelling},")
    }

    path.add(@name.text)
    if @path.ends_with(".gz") or (uses_gzip and by_folder.size > 1) { path.add(".gz") }
    if by_folder.size == 1 { return File { ..self, path, keys } }
    text = @preamble + rows.map(row => row.text).join("")
    File { ..self, path, keys, rows, text, link_to: none }
  })
}

// Which of two files gets the number isn't specified, so paths are compared without any.
pub fn unnumbered(path: Str) -> Text {
  (stem, some(rest)) = path.cut('~') else return path
  stem + rest[rest.skip(0, ascii_set("~0123456789"))..]
}
