// The new nesting of keys, and the folder that it gives each row.
import time
import ./keys { Value }
import ./names { Key, KeyedPath }

// `size` is how much of YYYY-MM-DD names the period.
table Period | size: Size {
  year       | 4
  month      | 7
  day        | 10
}

// One level of folders, called `name`. It holds the key `source`, or that date's period.
pub type Level { pub readonly name: Text, pub readonly source: Text, period: Period? }

// The levels from the top down, written as region,month:day.
pub type Layout { pub readonly levels: List<Level> }
  claim @levels.size > 0 and are_valid(@levels)

spec fn are_valid(levels: [Level]) -> Bool {
  every at, level in levels {
    names.can_name_key(level.name) and every earlier in 0..at { levels[earlier].name != level.name }
  }
}

fn read_level(text: Str) -> Level? {
  claim if result is some(level) { names.can_name_key(level.name) }

  (name, date_key) = text.cut(':')
  source = date_key else name
  if not names.is_key_name(source) { return none }
  Level { name, source, period: if date_key is none { none } else { try Period.from_name(name) } }
}

fn Level.text(self) -> Text {
  if @period is none { @name } else { "{@name}:{@source}" }
}

pub Layout is Shown, FromText {
  misfit = "must be different keys, each as KEY, year:KEY, month:KEY or day:KEY"

  fn text(self) -> Text { @levels.map(level => level.text()).join(",") }

  fn read(text: Str) -> Layout? {
    var levels = List<Level>()
    for part in text.split(',') {
      invariant are_valid(levels) and levels.size + _rest.remaining().size > 0

      level = try read_level(part)
      if levels.any(earlier => earlier.name == level.name) { return none }
      levels.push(level)
    }

    Layout { levels }
  }
}

pub type KeyError = not_a_date(Text) | wrong_period(Text) | repeated_column(Text)

pub KeyError is Shown {
  fn text(self) -> Text {
    match self {
      :not_a_date(key) => "{key} isn't a date such as 2027-01-31"
      :wrong_period(key) => "the {key} in its path isn't the {key} of its date"
      :repeated_column(key) => "it has two columns called {key}"
    }
  }
}

// A time may follow the date. Its zone is ignored, so the date is the one that's written.
fn is_date(bytes: [u8]) -> Bool {
  bytes.size >= 10
    and time.Date.parse(bytes[..10]) is not none
    and (bytes.size == 10 or bytes[10] is 'T' | ' ')
}

// Whether this is such a period, as 2027-01 is a month.
fn Period.is_named_by(self, bytes: [u8]) -> Bool {
  bytes.size == @size and is_date(concat([bytes, "YYYY-01-01".bytes[@size..]]))
}

// Returns the level's value, given its source's. Returns none if that should be a date and isn't.
fn Level.value_from(self, take source: Value) -> Value? {
  claim if @period is none { result == some(old source) }
  claim (result == some(:missing)) == (old source is :missing)
  claim (result is some(:present(value)) and value.is_empty())
    == (old source is :present(bytes) and bytes.is_empty())

  period = @period else return source
  :present(bytes) = source else return source
  if bytes.is_empty() { return source }
  if is_date(bytes) { :present(copy bytes[..period.size]) } else { none }
}

// Where one file keeps what a level needs.
type Lookup {
  level: Level,
  in_path: Value?,  // the source's value in the path
  column: Size?,    // the source's column
  stated: Value?,   // the value of a key in the path that has the level's own name
}

// A level such as month:month leaves only a period where the path would have the date. Returns the
// stated value if the path is like that, and one of the two periods lies within the other.
fn Lookup.already_placed(self) -> Value? {
  claim if result is not none { result == @stated }

  period = try @level.period
  source_period = try Period.from_name(@level.source)
  some(:present(stated)) = @stated else return none
  some(:present(source)) = @in_path else return none
  if not (period.is_named_by(stated) and source_period.is_named_by(source)) { return none }
  if stated.starts_with(source) or source.starts_with(stated) { @stated } else { none }
}

fn Lookup.value(self, take in_row: Value) -> Value {
  claim if succeeds {
    result == @level.key(@stated, @in_path else old in_row).value
  }

  // A level's folder never contradicts the key of the same name in the old path.
  claim if succeeds and @stated is some(stated) { result == stated }
  claim if @stated is none and @level.period is none {
    succeeds and result == (@in_path else old in_row)
  }

  if @already_placed() is some(placed) { return placed }
  value = @level.value_from(@in_path else in_row) else fail KeyError.not_a_date(@level.source)
  stated = @stated else return value
  if value != :missing and value != stated { fail KeyError.wrong_period(@level.name) }
  stated
}

// Decides where the rows of one file belong.
pub type Router { lookups: List<Lookup> }
  claim @lookups.size > 0 and every lookup in @lookups { names.can_name_key(lookup.level.name) }

pub fn Router.new(layout: Layout, path: KeyedPath, columns: [Text]) -> Router {
  claim if succeeds { result.is_for(layout, path, columns) }

  var lookups = List<Lookup>()
  for level in layout.levels {
    in_path = path.value_of(level.source)
    if in_path is none and columns.count(name => name == level.source) > 1 {
      fail KeyError.repeated_column(level.source)
    }

    column = columns.find(level.source)
    lookups.push(Lookup { level, in_path, column, stated: path.value_of(level.name) })
  }

  Router { lookups }
}

pub spec fn Router.is_for(self, layout: Layout, path: KeyedPath, columns: [Text]) -> Bool {
  @lookups.size == layout.levels.size and every at, lookup in @lookups {
    lookup.level == layout.levels[at]
      and lookup.in_path == path.value_of(lookup.level.source)
      and lookup.column == columns.find(lookup.level.source)
      and lookup.stated == path.value_of(lookup.level.name)
  }
}

// Whether the folder can differ from one row to the next.
pub fn Router.needs_rows(self) -> Bool {
  @lookups.any(lookup => lookup.in_path is none and lookup.column is not none)
}

// Returns the folder of the row whose cells `cell` gives, as in region=eu/month=2027-01.
pub fn Router.folder(self, cell: fn(Size) -> Value) -> Text {
  claim if succeeds { names.is_folder_with(result, @keys_of(cell)) }

  var folder = ""
  for at, lookup in @lookups {
    invariant if at == 0 {
      folder == ""
    } else {
      names.is_folder_with(folder, @keys_of(cell)[..at])
    }

    in_row = if lookup.column is some(column) { cell(column) } else { Value.missing }
    if at > 0 { folder.push('/') }
    folder.add(names.spell_key(lookup.level.name, lookup.value(in_row)))
  }

  folder
}

pub spec fn Router.keys_of(self, cell: fn(Size) -> Value) -> [Key] {
  @lookups.map(lookup => {
    in_row = if lookup.column is some(column) { cell(column) } else { Value.missing }
    lookup.level.key(lookup.stated, lookup.in_path else in_row)
  })
}

// Whether one of the row's cells would put it somewhere other than its path does.
pub fn Router.disagrees(self, cell: fn(Size) -> Value) -> Bool {
  @lookups.any(lookup => {
    in_path = lookup.in_path else return false
    in_row = cell(lookup.column else return false)
    in_row != :missing
      and lookup.level.value_from(in_row)
        != (lookup.already_placed() else lookup.level.value_from(in_path))
  })
}

// Returns the file's new name, which carries each key of its path that no folder will hold.
pub fn Layout.carried(self, path: KeyedPath) -> KeyedPath {
  claim every key in path.keys {
    result.keys.has(key) != @levels.any(level => level.name == key.name)
  }

  claim result.base == path.base and every key in result.keys { path.keys.has(key) }
  claim if names.have_different_names(path.keys) { names.have_different_names(result.keys) }

  KeyedPath {
    keys: path.keys.filter(key => not @levels.any(level => level.name == key.name)),
    base: path.base,
  }
}

// Whether a folder such as region=eu/month=2027-01 has just these levels.
pub fn Layout.fits(self, folder: Str) -> Bool {
  folder.split('/').map(name => names.read_key(name)?.name)
    == @levels.map(level => some(level.name))
}

// Where a row belongs, for the claims

// The level's key, given its own value in the old path, and its source's.
spec fn Level.key(self, stated: Value?, source: Value) -> Key {
  Key { name: @name, value: stated else start_of(source, @period) }
}

spec fn start_of(value: Value, period: Period?) -> Value {
  :present(date) = value else return :missing
  known = period else return value
  pattern = match known {
    :year => "YYYY"
    :month => "YYYY-MM"
    :day => "YYYY-MM-DD"
  }

  :present(date[..min(pattern.size, date.size)])
}

// Each level's key, for a row of the file at `path`.
pub spec fn Layout.keys_of(self, path: KeyedPath, columns: [Text], row: [Value]) -> [Key] {
  @levels.map(level => {
    in_row = if columns.find(level.source) is some(column) and column < row.size {
      row[column]
    } else {
      Value.missing
    }

    level.key(path.value_of(level.name), path.value_of(level.source) else in_row)
  })
}

// A row's new folder reads back as its key for each level, and its whole new path as just those
// keys and the old path's. That holds whatever number or .gz the file's name gets.
pub proof fn new_path_reads_back(
  layout: Layout,
  old_path: Str,
  folder_keys: [Text],
  columns: [Text],
  row: [Value],
  attempt: Int,
  adds_gz: Bool,
  parsed: KeyedPath,
  router: Router,
  folder: Text,
  carried: KeyedPath,
  new_path: Text,
) {
  require names.is_visible_name(names.last_name(old_path))
  require every name in folder_keys { names.can_name_key(name) }

  // These are the steps that DataFile and placement take.
  require names.parse(old_path, folder_keys) returns parsed
  require Router(layout, parsed, columns) returns router
  require router.folder(column => row.get(column) else :missing) returns folder
  require layout.carried(parsed) == carried
  require carried.path_in(folder, attempt, adds_gz) == new_path

  spec levels = layout.keys_of(parsed, columns, row)
  claim names.is_folder_with(folder, levels)
  claim names.parse(new_path, folder_keys).keys == levels + carried.keys
  claim every key: Key {
    names.holds_key(new_path, folder_keys, key)
      == (levels.has(key) or names.holds_key(old_path, folder_keys, key))
  }

  prove router.keys_of(column => row.get(column) else :missing) == levels
  prove names.is_folder_with(folder, levels)
  prove names.are_named_well(carried.keys) and names.is_base(carried.base)
  prove names.is_path_with(new_path, names.AnyKeys { keys: levels + carried.keys }.keys)
  keys_are_kept(layout, parsed, columns, row)
  prove names.have_different_names(levels + carried.keys)
  prove names.parse(new_path, folder_keys).keys == levels + carried.keys
}

proof fn keys_are_kept(layout: Layout, path: KeyedPath, columns: [Text], row: [Value]) {
  require names.have_different_names(path.keys)

  claim if layout.carried(path) returns carried {
    names.have_different_names(layout.keys_of(path, columns, row) + carried.keys)
  }

  claim if layout.carried(path) returns carried {
    every key in path.keys {
      layout.keys_of(path, columns, row).has(key) or carried.keys.has(key)
    }
  }
}

// So a survey needn't work out each row's folder when the path settles it.
pub proof fn path_settles_the_keys(router: Router, row: [Value]) {
  require not router.needs_rows()

  claim router.keys_of(column => row.get(column) else :missing) == router.keys_of(_ => :missing)
}
