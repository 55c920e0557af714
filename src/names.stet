// The keys in a path. They're in its folders, as in day=2027-01-05/region=eu/part.csv, or at the
// front of the file's name, as in region=eu/day=2027-01-05,part.csv.
import system
import ./keys { Value }

pub data Key { name: Text, value: Value }

// `base` is the file's name without its keys. No two keys have the same name.
pub data KeyedPath { keys: List<Key>, base: Text }

pub type PathError = unnamed_folder(Text) | conflicting_key(Text)

pub PathError is Shown {
  fn text(self) -> Text {
    match self {
      :unnamed_folder(folder) => "the folder {folder} isn't KEY=VALUE, so name its key with --from"
      :conflicting_key(name) => "its path has two different values for {name}"
    }
  }
}

// Whether readers such as Spark pass over this file or folder, as they do _SUCCESS.
pub fn is_hidden(name: Str) -> Bool {
  name.starts_with(".") or (name.starts_with("_") and not name.has('='))
}

const separators = ascii_set("/=,:")

pub fn is_key_name(name: Str) -> Bool {
  not name.is_empty() and not name.starts_with(".") and name.find_in(separators) is none
}

pub fn Key.spelling(self) -> Text { "{@name}={system.decode_file_name(keys.spell(@value))}" }

pub fn read_key(spelling: Str) -> Key? {
  (name, value) = spelling.cut('=')
  if not is_key_name(name) { return none }
  Key { name, value: keys.read_spelling(system.raw_name_bytes(try value)) }
}

pub fn KeyedPath.value_of(self, name: Str) -> Value? {
  (try @keys.first_where(key => key.name == name)).value
}

fn KeyedPath.add(edit self, take key: Key) {
  if @value_of(key.name) is some(earlier) {
    if earlier != key.value { fail PathError.conflicting_key(key.name) }
  } else {
    @keys.push(key)
  }
}

// `folder_keys` names the keys of folders that hold only a value, from the top down.
pub fn parse(path: Str, folder_keys: [Text] = []) -> KeyedPath {
  parts = path.split('/').list()
  var parsed = KeyedPath { keys: [], base: "" }
  for depth, folder in parts[..parts.size - 1] {
    parsed.add(read_key(folder) else Key {
      name: folder_keys.get(depth) else fail PathError.unnamed_folder(folder),
      value: :present(system.raw_name_bytes(folder)),
    })
  }

  var base = parts[parts.size - 1]
  while base.cut(',') is (first, some(rest)) and not rest.is_empty() and not is_hidden(rest) {
    parsed.add(read_key(first) else break)
    base = rest
  }

  parsed.base = base
  parsed
}

// Returns a name such as part~2.csv. The number goes before any comma, since after one it could
// turn a=b,.csv into a name with a key.
fn numbered(base: Str, number: Int) -> Text {
  if base.cut(',') is (first, some(rest)) { return "{first}~{number},{rest}" }

  match base.cut_last('.') {
    (stem, some(extension)) => "{stem}~{number}.{extension}"
    else => "{base}~{number}"
  }
}

// Returns a file's name with these keys in it. An attempt after the first adds its number, for when
// the name is taken.
pub fn KeyedPath.file_name(self, attempt: Int = 1) -> Text {
  prefix = @keys.map(key => "{key.spelling()},").join("")
  if attempt == 1 { "{prefix}{@base}" } else { "{prefix}{numbered(@base, attempt)}" }
}

// Returns "" for a path with no folder.
pub fn folder_of(path: Str) -> Str {
  if path.cut_last('/') is (folder, some(_)) { folder } else { "" }
}
