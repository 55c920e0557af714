// Says how far a reshape has got. It takes no lock and reads no rows, so it can run at any time.
import ./listing { Listing }
import ./report
import ./workspace { Site }

pub fn run(site: Site) {
  claim never uses files except [files.read]

  some((state, phase)) = site.load() else return report.say("no reshape in progress")
  match phase {
    :abandoned => report.say("no reshape in progress")
    :switched =>
      report.say("switched to {state.settings.layout}, and the old tree isn't retired yet")
    :building => {
      tree = site.home.subfolder(site.tree)
      listing = Listing.of(tree, state.settings.folder_keys, state.settings.exclusions)
      report.say("building by {state.settings.layout}")
      for path, _ in state.unrecorded(listing) { report.say("to add: {path}") }
      for path in state.outdated(listing) {
        report.say("{if listing.files.has(path) { "changed" } else { "gone" }}: {path}")
      }
    }
  }
}
