// Shows what a build would do.
import cores
import io
import ./acls
import ./contents
import ./data_file { DataFile, Settings, Survey }
import ./listing { Listing }
import ./names
import ./placement { Placement }
import ./readers
import ./report { Problem, Refusal }

fn damage_to(tree: io.Folder, path: Str) -> Text? {
  :failed(reason) = report.attempt(() => contents.require_sound(tree, path)) else return none
  reason
}

// A key that wasn't found, though one of these files may have it.
pub data KeyInDoubt { unread: List<Problem>, reason: Text }

// A key that no file has is surely a slip, and would put every row under "missing".
pub fn refuse_unknown_keys(tree: io.Folder, listing: Listing, settings: Settings) {
  var unknown = copy settings.layout.levels, opened = List<Str>(), faulty = List<Problem>()
  for path, _ in listing.files {
    keyed_path = names.parse(path, settings.folder_keys) catch e {
      faulty.push(Problem { path, reason: "{e}" })
      continue
    }

    columns = match report.attempt(() => DataFile.open(tree, path, settings).columns) {
      :done(found) => found
      :failed(reason) => {
        faulty.push(Problem { path, reason })

        // A damaged file's path still has its keys.
        if damage_to(tree, path) is none { continue }
        List<Text>()
      }
    }

    unknown.retain(level => {
      keyed_path.value_of(level.source) is none and not columns.has(level.source)
    })

    // Any faulty files are then reported later, when their rows are needed.
    if unknown.is_empty() { return }
    opened.push(path)
  }

  // Damage can change a header, so it takes a sound file to show that a key is unknown.
  if opened.any(path => damage_to(tree, path) is none) and unknown.first() is some(level) {
    hint = if level.source is "month" | "year" {
      " (for a date's, write {level.source}:KEY)"
    } else {
      ""
    }

    // As in a survey, a damaged file is reported as that, whatever else is wrong with it.
    unread = listing.problems() + cores.map(faulty, file => {
      Problem { path: file.path, reason: damage_to(tree, file.path) else file.reason }
    })

    if unread.is_empty() {
      fail Refusal { reason: "no path or header has the key {level.source}{hint}" }
    }

    fail KeyInDoubt { unread, reason: "no other file has the key {level.source}{hint}" }
  }
}

fn show(source: Str, placement: Placement) {
  report.say("{if placement.is_linked() { "link" } else { "split" }} {source}")
  for output in placement.outputs {
    report.say("  {output.path} ({report.count(output.rows, "row")})")
  }
}

pub fn run(tree: io.Folder, settings: Settings) -> List<Problem> {
  claim never uses files except [files.read]

  whole = Listing.of(tree, settings.folder_keys, settings.exclusions)
  refuse_unknown_keys(tree, whole, settings)
  listing = whole.without_twins()
  sources = listing.files.keys()
  var problems = listing.problems(), placements = List<Placement>(), taken = Set<Text>()
  surveys = cores.map(sources, source => {
    report.attempt(() => {
      readers.require_not_exposed_under_old_top(tree, source)
      Survey.of(tree, source, settings)
    })
  })

  for index, source in sources {
    match placement.place(source, surveys[index], settings, taken, _ => false) {
      :failed(reason) => problems.push(Problem { path: source, reason })
      :done(placed) => {
        show(source, placed)
        for output in placed.outputs { taken.add(output.path) }
        placements.push(placed)
      }
    }
  }

  for path in listing.excluded { report.say("exclude {path}") }
  placement.summarize(placements, listing)
  problems + acls.at_risk(tree, tree.name, listing)
}
