// The keys in a path. They're in its folders, as in day=2027-01-05/region=eu/part.csv, or at the
// front of the file's name, as in region=eu/day=2027-01-05,part.csv.
import system
import ./keys { Value }

pub data Key { name: Text, value: Value }

// `base` is the file's name without its keys. No two keys have the same name.
pub data KeyedPath { keys: List<Key>, base: Text }

pub type PathError = unnamed_folder(Text) | conflicting_key(Text)

pub PathError is Shown {
  fn text(self) -> Text {
    match self {
      :unnamed_folder(folder) => "the folder {folder} isn't KEY=VALUE, so name its key with --from"
      :conflicting_key(name) => "its path has two different values for {name}"
    }
  }
}

// Whether readers such as Spark pass over this file or folder, as they do _SUCCESS.
pub fn is_hidden(name: Str) -> Bool {
  claim result == looks_hidden(name)

  name.starts_with(".") or (name.starts_with("_") and not name.has('='))
}

// A folder that holds only a value has this name if the value is missing. It only looks hidden.
pub fn is_missing_folder(name: [u8]) -> Bool { name == keys.missing_mark }

pub fn is_gzipped(path: Str) -> Bool { path.ends_with(".gz") }

// Returns the paths that differ from this one only by a final .gz.
pub fn twins_of(path: Str) -> List<Text> {
  claim every other: Text { result.has(other) == are_twins(path, other) }

  if path.strip_suffix(".gz") is some(plain) { [plain, "{path}.gz"] } else { ["{path}.gz"] }
}

const separators = ascii_set("/=,:")

pub fn is_key_name(name: Str) -> Bool {
  claim result == can_name_key(name)

  not name.is_empty() and not name.starts_with(".") and name.find_in(separators) is none
}

// Returns NAME=VALUE. It runs for each row, so it takes a Key's parts, and the name isn't copied.
pub fn spell_key(name: Str, value: Value) -> Text {
  claim every key: Key {
    if can_name_key(name) and key.name == name and key.value == value { is_written(result, key) }
  }

  spelling = keys.spell(value)
  proof decoding_adds_no_ascii(spelling, '/')
  proof decoding_adds_no_ascii(spelling, ',')
  "{name}={system.decode_file_name(spelling)}"
}

pub fn read_key(spelling: Str) -> Key? {
  claim (result is not none) == is_key(spelling)
  claim if result is some(key) { reads_as(spelling, key) }

  (name, value) = spelling.cut('=')
  if not is_key_name(name) { return none }
  Key { name, value: keys.read_spelling(system.raw_name_bytes(try value)) }
}

pub fn KeyedPath.value_of(self, name: Str) -> Value? {
  claim if result is some(value) {
    any key in @keys { key.name == name and key.value == value }
  } else {
    every key in @keys { key.name != name }
  }

  (try @keys.first_where(key => key.name == name)).value
}

// `folder_keys` names the keys of folders that hold only a value, from the top down.
pub fn parse(path: Str, folder_keys: [Text] = []) -> KeyedPath {
  // It finds every key that the path holds, and no other.
  claim if succeeds {
    every key: Key { result.keys.has(key) == holds_key(path, folder_keys, key) }
  }

  claim if succeeds {
    have_different_names(result.keys) and result.base == base_of(last_name(path))
  }

  claim if succeeds and (every name in folder_keys { can_name_key(name) }) {
    are_named_well(result.keys)
  }

  claim every expected: AnyKeys {
    if is_path_with(path, expected.keys) and have_different_names(expected.keys) {
      succeeds and result.keys == expected.keys
    }
  }

  parts = path.split('/').list()
  in_folders = read_folders(parts[..parts.size - 1], folder_keys)
  name = read_file_name(parts[parts.size - 1])
  found = in_folders + name.keys
  prove every expected: AnyKeys {
    if is_path_with(path, expected.keys) { found == expected.keys }
  }

  KeyedPath { keys: without_repeats(found), base: name.base }
}

fn read_folders(folders: [Str], folder_keys: [Text]) -> List<Key> {
  claim if every folder in folders { is_key(folder) } { succeeds }
  claim if succeeds {
    result.size == folders.size
      and every depth, key in result { is_folder_key(folders[depth], folder_keys.get(depth), key) }
  }

  var found = List<Key>()
  for depth, folder in folders {
    found.push(read_key(folder) else Key {
      name: folder_keys.get(depth) else fail PathError.unnamed_folder(folder),
      value: if is_missing_folder(folder) {
        :missing
      } else {
        :present(system.raw_name_bytes(folder))
      },
    })
  }

  found
}

fn read_file_name(name: Str) -> KeyedPath {
  claim all_read_as(leading_keys(name), result.keys) and result.base == base_of(name)

  var found = List<Key>(), base = name
  spec var done: List<List<u8>> = []
  while base.cut(',') is (first, some(rest)) and not rest.is_empty() and not is_hidden(rest) {
    invariant done + leading_keys(base) == leading_keys(name) and base_of(base) == base_of(name)

    found.push(read_key(first) else break)
    spec done = done + [first]
    base = rest
  }

  KeyedPath { keys: found, base }
}

fn without_repeats(found: [Key]) -> List<Key> {
  claim if have_different_names(found) { succeeds and result == found }
  claim if succeeds { have_different_names(result) }
  claim if succeeds {
    (every key in found { result.has(key) }) and (every key in result { found.has(key) })
  }

  var kept = List<Key>()
  for at, key in found {
    invariant if have_different_names(found) { kept == found[..at] }

    if kept.first_where(earlier => earlier.name == key.name) is some(earlier) {
      if earlier.value != key.value { fail PathError.conflicting_key(key.name) }
    } else {
      kept.push(key)
    }
  }

  kept
}

// Returns a name such as part~2.csv. The number goes before any comma, since after one it could
// turn a=b,.csv into a name with a key.
fn numbered(base: Str, number: Int) -> Text {
  claim if is_base(base) { is_base(result) }

  if base.cut(',') is (first, some(rest)) { return "{first}~{number},{rest}" }

  match base.cut_last('.') {
    (stem, some(extension)) => "{stem}~{number}.{extension}"
    else => "{base}~{number}"
  }
}

fn with_gz(base: Str) -> Text {
  claim if is_base(base) { is_base(result) }

  "{base}.gz"
}

// A final .gz is passed over, so that part~2.csv.gz still shows its format.
fn numbered_before_gz(base: Str, number: Int) -> Text {
  claim if is_base(base) { is_base(result) }

  plain = base.strip_suffix(".gz") else return numbered(base, number)
  with_gz(numbered(plain, number))
}

// Returns a file's name with these keys in it. An attempt after the first adds its number, for when
// the name is taken.
pub fn KeyedPath.file_name(self, attempt: Int = 1, adds_gz: Bool = false) -> Text {
  claim if are_named_well(@keys) and is_base(@base) { is_name_with(result, @keys) }

  var name = if attempt == 1 { copy @base } else { numbered_before_gz(@base, attempt) }
  if adds_gz { name = with_gz(name) }
  for at, key in reverse @keys {
    // A name is read from the front, so it's built from the back, and is a whole name at each step.
    invariant if are_named_well(@keys) and is_base(@base) { is_name_with(name, @keys[at..]) }

    name = "{spell_key(key.name, key.value)},{name}"
  }

  name
}

pub fn KeyedPath.path_in(self, folder: Str, attempt: Int, adds_gz: Bool) -> Text {
  claim every levels: List<Key> {
    if is_folder_with(folder, levels) and are_named_well(@keys) and is_base(@base) {
      is_path_with(result, levels + @keys)
    }
  }

  "{folder}/{@file_name(attempt, adds_gz)}"
}

// Returns "" for a path with no folder.
pub fn folder_of(path: Str) -> Str {
  if path.cut_last('/') is (folder, some(_)) { folder } else { "" }
}

// Returns the folders on the way to a path, from the nearest up. The top isn't one.
pub fn folders_of(path: Str) -> List<Str> {
  var folders = List<Str>(), folder = folder_of(path)
  while not folder.is_empty() {
    folders.push(folder)
    folder = folder_of(folder)
  }

  folders
}

// How a path is read, for the claims

// Unlike a List, this has no limit on its size.
pub spec data AnyKeys { keys: List<Key> }

pub spec fn are_twins(one: [u8], other: [u8]) -> Bool {
  one + ".gz" == other or other + ".gz" == one
}

pub spec fn looks_hidden(name: [u8]) -> Bool {
  name.size > 0 and (name[0] == '.' or (name[0] == '_' and not name.has('=')))
}

pub spec fn can_name_key(name: [u8]) -> Bool {
  name.size > 0 and name[0] != '.' and every byte in name { byte is not '/' | '=' | ',' | ':' }
}

spec fn is_key(part: [u8]) -> Bool { part.cut('=') is (name, some(_)) and can_name_key(name) }

pub spec fn reads_as(part: [u8], key: Key) -> Bool {
  part.cut('=') is (name, some(value))
    and can_name_key(name)
    and name == key.name
    and keys.stands_for(system.unescaped_name(value), key.value)
}

// Whether it also stays in one piece in a path.
pub spec fn is_written(part: [u8], key: Key) -> Bool {
  reads_as(part, key) and not part.has('/') and not part.has(',')
}

pub spec fn all_read_as(parts: [[u8]], expected: [Key]) -> Bool {
  parts.size == expected.size and every at, key in expected { reads_as(parts[at], key) }
}

spec fn is_folder_key(folder: [u8], given_name: Text?, key: Key) -> Bool {
  if is_key(folder) { return reads_as(folder, key) }
  given_name == some(key.name) and match key.value {
    :missing => is_missing_folder(folder)
    :present(bytes) => not is_missing_folder(folder) and bytes == system.unescaped_name(folder)
  }
}

spec fn starts_with_key(name: [u8]) -> Bool {
  name.cut(',') is (first, some(rest))
    and is_key(first)
    and rest.size > 0
    and not looks_hidden(rest)
}

spec fn leading_keys(name: [u8]) -> [[u8]] {
  decreases name.size

  if starts_with_key(name) and name.cut(',') is (first, some(rest)) {
    [first] + leading_keys(rest)
  } else {
    []
  }
}

spec fn base_of(name: [u8]) -> [u8] {
  decreases name.size
  claim if is_visible_name(name) { is_base(result) }

  if starts_with_key(name) and name.cut(',') is (_, some(rest)) { base_of(rest) } else { name }
}

pub spec fn is_visible_name(name: [u8]) -> Bool {
  name.size > 0 and not name.has('/') and not looks_hidden(name)
}

pub spec fn is_base(name: [u8]) -> Bool { is_visible_name(name) and not starts_with_key(name) }

// Whether a file with this name is data, and its name has just these keys.
pub spec fn is_name_with(name: [u8], expected: [Key]) -> Bool {
  is_visible_name(name) and all_read_as(leading_keys(name), expected)
}

pub spec fn is_folder_with(folder: [u8], expected: [Key]) -> Bool {
  all_read_as(folder.parts('/'), expected)
}

spec fn folders_in(path: [u8]) -> [[u8]] { path.parts('/')[..path.parts('/').size - 1] }

pub spec fn last_name(path: [u8]) -> [u8] { path.parts('/')[path.parts('/').size - 1] }

// Whether the path has just these keys, in this order, and its file's name isn't hidden.
pub spec fn is_path_with(path: [u8], expected: [Key]) -> Bool {
  depth = folders_in(path).size
  depth <= expected.size
    and all_read_as(folders_in(path), expected[..depth])
    and is_name_with(last_name(path), expected[depth..])
}

pub spec fn holds_key(path: [u8], folder_keys: [Text], key: Key) -> Bool {
  (any depth, folder in folders_in(path) { is_folder_key(folder, folder_keys.get(depth), key) })
    or (any part in leading_keys(last_name(path)) { reads_as(part, key) })
}

pub spec fn have_different_names(found: [Key]) -> Bool {
  every later in 0..found.size {
    every earlier in 0..later { found[earlier].name != found[later].name }
  }
}

pub spec fn are_named_well(found: [Key]) -> Bool {
  every key in found { can_name_key(key.name) }
}

proof fn decoding_adds_no_ascii(bytes: [u8], byte: u8) {
  require byte < 128

  claim if not bytes.has(byte) { not system.escaped_name(bytes).has(byte) }
}
