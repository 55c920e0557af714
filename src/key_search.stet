// Looks for each key of --by in the paths and headers, before a plan or a build begins. A key that
// no file has is surely a slip, and would put every row under "missing".
import cores
import io
import ./contents
import ./data_file { DataFile, Settings }
import ./listing { Listing }
import ./names
import ./report { Problem, Refusal }

// A key that wasn't found, though one of these files may have it.
pub data KeyInDoubt { unread: List<Problem>, reason: Text }

// If a key isn't found, this fails with a Refusal, or with KeyInDoubt if a file couldn't be read.
pub fn require_all_found(tree: io.Folder, listing: Listing, settings: Settings) {
  (key, faults) = first_unknown_key(tree, listing, settings) else return

  // Damage can change a header, so it takes a sound file to show that a key is unknown.
  if not listing.files.any((path, _) => not faults.has(path) and is_sound(tree, path)) { return }

  unread = listing.problems() + with_damage_first(tree, faults)
  hint = if key is "month" | "year" { " (for a date's, write {key}:KEY)" } else { "" }
  if unread.is_empty() {
    fail Refusal { reason: "no path or header has the key {key}{hint}" }
  }

  fail KeyInDoubt { unread, reason: "no other file has the key {key}{hint}" }
}

// Returns the key, and what's wrong with each path or header that couldn't be read. Once every key
// has been found it stops, and any faulty files are reported later, when their rows are needed.
fn first_unknown_key(
  tree: io.Folder,
  listing: Listing,
  settings: Settings,
) -> (Text, Map<Text, Text>)? {
  var unknown = settings.layout.levels.map(level => level.source), faults = Map<Text, Text>()
  for path, _ in listing.files {
    look = Look.at(tree, path, settings)
    unknown.retain(key => not look.keys.has(key))
    if unknown.is_empty() { return none }
    if look.fault is some(reason) { faults[path] = reason }
  }

  (try unknown.first(), faults)
}

// The keys that a file is known to have, and why it may have others.
data Look { keys: List<Text> = [], fault: Text? = none }

fn Look.at(tree: io.Folder, path: Str, settings: Settings) -> Look {
  keyed_path = names.parse(path, settings.folder_keys) catch e { return Look { fault: "{e}" } }
  in_path = keyed_path.keys.map(key => key.name)
  match report.attempt(() => DataFile.open(tree, path, settings).columns) {
    :done(columns) => Look { keys: in_path + columns }

    // A damaged file's path still has its keys.
    :failed(reason) => Look { keys: if is_sound(tree, path) { [] } else { in_path }, fault: reason }
  }
}

// As in a survey, a damaged file is reported as that, whatever else is wrong with it.
fn with_damage_first(tree: io.Folder, faults: Map<Text, Text>) -> List<Problem> {
  cores.map(faults.keys(), path => Problem {
    path,
    reason: damage_to(tree, path) else faults[path],
  })
}

fn is_sound(tree: io.Folder, path: Str) -> Bool { damage_to(tree, path) is none }

// This unpacks the whole of a gzipped file, so it's asked only where the answer is needed.
fn damage_to(tree: io.Folder, path: Str) -> Text? {
  :failed(reason) = report.attempt(() => contents.require_sound(tree, path)) else return none
  reason
}
