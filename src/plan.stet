// Shows what a build would do.
import cores
import io
import ./acls
import ./data_file { Settings, Survey }
import ./key_search
import ./listing { Listing }
import ./placement { Placement }
import ./readers
import ./report { Problem }

fn show(source: Str, placement: Placement) {
  report.say("{if placement.is_linked() { "link" } else { "split" }} {source}")
  for output in placement.outputs {
    report.say("  {output.path} ({report.count(output.rows, "row")})")
  }
}

pub fn run(tree: io.Folder, settings: Settings) -> List<Problem> {
  claim never uses files except [files.read]

  whole = Listing.of(tree, settings.folder_keys, settings.exclusions)
  key_search.require_all_found(tree, whole, settings)
  listing = whole.without_twins()
  sources = listing.files.keys()
  var problems = listing.problems(), placements = List<Placement>(), taken = Set<Text>()
  surveys = cores.map(sources, source => {
    report.attempt(() => {
      readers.require_not_exposed_under_old_top(tree, source)
      Survey.of(tree, source, settings)
    })
  })

  for index, source in sources {
    match placement.place(source, surveys[index], settings, taken, _ => false) {
      :failed(reason) => problems.push(Problem { path: source, reason })
      :done(placed) => {
        show(source, placed)
        for output in placed.outputs { taken.add(output.path) }
        placements.push(placed)
      }
    }
  }

  for path in listing.excluded { report.say("exclude {path}") }
  placement.summarize(placements, listing)
  problems + acls.at_risk(tree, tree.name, listing)
}
