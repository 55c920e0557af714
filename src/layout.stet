// The new nesting of keys, and the folder that it gives each row.
import system
import time
import ./keys { Value }
import ./names { Key, KeyedPath }

// `size` is how much of YYYY-MM-DD names the period.
table Period | size: Size {
  year       | 4
  month      | 7
  day        | 10
}

// One level of folders, called `name`. It holds the key `source`, or that date's period.
pub type Level { pub readonly name: Text, pub readonly source: Text, period: Period? }

// The levels from the top down, written as region,month:day.
pub type Layout { pub readonly levels: List<Level> }

fn read_level(text: Str) -> Level? {
  (name, date_key) = text.cut(':')
  source = date_key else name
  if not names.is_key_name(source) { return none }
  Level { name, source, period: if date_key is none { none } else { try Period.from_name(name) } }
}

fn Level.text(self) -> Text {
  if @period is none { @name } else { "{@name}:{@source}" }
}

pub Layout is Shown, FromText {
  misfit = "must be different keys, each as KEY, year:KEY, month:KEY or day:KEY"

  fn text(self) -> Text { @levels.map(level => level.text()).join(",") }

  fn read(text: Str) -> Layout? {
    var levels = List<Level>()
    for part in text.split(',') {
      level = try read_level(part)
      if levels.any(earlier => earlier.name == level.name) { return none }
      levels.push(level)
    }

    Layout { levels }
  }
}

pub type KeyError = not_a_date(Text) | wrong_period(Text) | repeated_column(Text)

pub KeyError is Shown {
  fn text(self) -> Text {
    match self {
      :not_a_date(key) => "{key} isn't a date such as 2027-01-31"
      :wrong_period(key) => "the {key} in its path isn't the {key} of its date"
      :repeated_column(key) => "it has two columns called {key}"
    }
  }
}

// A time may follow the date. Its zone is ignored, so the date is the one that's written.
fn is_date(bytes: [u8]) -> Bool {
  bytes.size >= 10
    and time.Date.parse(bytes[..10]) is not none
    and (bytes.size == 10 or bytes[10] is 'T' | ' ')
}

// Returns the level's value, given its source's. Returns none if that should be a date and isn't.
fn Level.value_from(self, take source: Value) -> Value? {
  claim if @period is none { result == some(old source) }
  claim (result == some(:missing)) == (old source is :missing)
  claim (result is some(:present(value)) and value.is_empty())
    == (old source is :present(bytes) and bytes.is_empty())

  period = @period else return source
  :present(bytes) = source else return source
  if bytes.is_empty() { return source }
  if is_date(bytes) { :present(copy bytes[..period.size]) } else { none }
}

// Where one file keeps what a level needs.
type Lookup {
  level: Level,
  in_path: Value?,  // the source's value in the path
  column: Size?,    // the source's column
  stated: Value?,   // the value of a key in the path that has the level's own name
}

fn Lookup.value(self, take in_row: Value) -> Value {
  // A level's folder never contradicts the key of the same name in the old path.
  claim if succeeds and @stated is some(stated) { result == stated }
  claim if @stated is none and @level.period is none {
    succeeds and result == (@in_path else old in_row)
  }

  value = @level.value_from(@in_path else in_row) else fail KeyError.not_a_date(@level.source)
  stated = @stated else return value
  if value != :missing and value != stated { fail KeyError.wrong_period(@level.name) }
  stated
}

// Decides where the rows of one file belong.
pub type Router { lookups: List<Lookup> }

pub fn Router.new(layout: Layout, path: KeyedPath, columns: [Text]) -> Router {
  var lookups = List<Lookup>()
  for level in layout.levels {
    in_path = path.value_of(level.source)
    if in_path is none and columns.count(name => name == level.source) > 1 {
      fail KeyError.repeated_column(level.source)
    }

    column = columns.find(level.source)
    lookups.push(Lookup { level, in_path, column, stated: path.value_of(level.name) })
  }

  Router { lookups }
}

// Whether the folder can differ from one row to the next.
pub fn Router.needs_rows(self) -> Bool {
  @lookups.any(lookup => lookup.in_path is none and lookup.column is not none)
}

// Returns the folder of the row whose cells `cell` gives, as in region=eu/month=2027-01.
pub fn Router.folder(self, cell: fn(Size) -> Value) -> Text {
  var folder = List<u8>()
  for lookup in @lookups {
    in_row = if lookup.column is some(column) { cell(column) } else { Value.missing }
    if not folder.is_empty() { folder.push('/') }
    folder.extend(system.raw_name_bytes(lookup.level.name))
    folder.push('=')
    folder.extend(keys.spell(lookup.value(in_row)))
  }

  system.decode_file_name(folder)
}

// Whether one of the row's cells would put it somewhere other than its path does.
pub fn Router.disagrees(self, cell: fn(Size) -> Value) -> Bool {
  @lookups.any(lookup => {
    in_path = lookup.in_path else return false
    in_row = cell(lookup.column else return false)
    in_row != :missing and lookup.level.value_from(in_row) != lookup.level.value_from(in_path)
  })
}

// Returns the file's new name, which carries each key of its path that no folder will hold.
pub fn Layout.carried(self, path: KeyedPath) -> KeyedPath {
  claim every key in path.keys {
    result.keys.has(key) != @levels.any(level => level.name == key.name)
  }

  KeyedPath {
    keys: path.keys.filter(key => not @levels.any(level => level.name == key.name)),
    base: path.base,
  }
}

// Whether a folder such as region=eu/month=2027-01 has just these levels.
pub fn Layout.fits(self, folder: Str) -> Bool {
  folder.split('/').map(name => names.read_key(name)?.name)
    == @levels.map(level => some(level.name))
}
