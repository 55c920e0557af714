// Shows what a build would do.
import cores
import io
import ./acls
import ./contents
import ./data_file { DataFile, Settings, Survey }
import ./listing { Listing }
import ./names
import ./permissions
import ./placement { Placement }
import ./report { Problem, Refusal }

fn is_damaged(tree: io.Folder, path: Str) -> Bool {
  contents.require_sound(tree, path) catch _ { return true }
  false
}

// A key that no file has is surely a slip, and would put every row under "missing".
pub fn refuse_unknown_keys(tree: io.Folder, listing: Listing, settings: Settings) {
  var unknown = copy settings.layout.levels, opened = List<Str>()
  for path, _ in listing.files {
    // A file that can't be read is reported later, when its rows are needed.
    keyed_path = names.parse(path, settings.folder_keys) catch _ { continue }

    // A damaged file's path still has its keys.
    columns = DataFile.open(tree, path, settings).columns catch _ {
      if is_damaged(tree, path) { List<Text>() } else { continue }
    }

    unknown.retain(level => {
      keyed_path.value_of(level.source) is none and not columns.has(level.source)
    })

    if unknown.is_empty() { return }
    opened.push(path)
  }

  // Damage can change a header, so it takes a sound file to show that a key is unknown.
  if opened.any(path => not is_damaged(tree, path)) and unknown.first() is some(level) {
    hint = if level.source is "month" | "year" {
      " (for a date's, write {level.source}:KEY)"
    } else {
      ""
    }

    fail Refusal { reason: "no path or header has the key {level.source}{hint}" }
  }
}

fn show(source: Str, placement: Placement) {
  report.say("{if placement.is_linked() { "link" } else { "split" }} {source}")
  for output in placement.outputs {
    report.say("  {output.path} ({report.count(output.rows, "row")})")
  }
}

pub fn run(tree: io.Folder, settings: Settings) -> List<Problem> {
  claim never uses files except [files.read]

  whole = Listing.of(tree, settings.folder_keys, settings.exclusions)
  refuse_unknown_keys(tree, whole, settings)
  listing = whole.without_twins()
  sources = listing.files.keys()
  var problems = listing.problems(), placements = List<Placement>(), taken = Set<Text>()
  surveys = cores.map(sources, source => {
    report.attempt(() => {
      permissions.require_not_exposed(tree, source)
      Survey.of(tree, source, settings)
    })
  })

  for index, source in sources {
    match placement.place(source, surveys[index], settings, taken, _ => false) {
      :failed(reason) => problems.push(Problem { path: source, reason })
      :done(placed) => {
        show(source, placed)
        for output in placed.outputs { taken.add(output.path) }
        placements.push(placed)
      }
    }
  }

  for path in listing.excluded { report.say("exclude {path}") }
  placement.summarize(placements, listing)
  problems + acls.at_risk(tree, tree.name, listing)
}
