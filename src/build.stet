// Builds the new tree beside the old one.
import ./catch_up
import ./data_file { Settings }
import ./listing { Listing }
import ./plan
import ./report { Problem }
import ./workspace { Site, Workspace }

fn open_or_begin(site: Site, settings: Settings) -> Workspace {
  workspace = Workspace.open(site) else {
    tree = site.home.subfolder(site.tree)
    plan.refuse_unknown_keys(tree, Listing.of(tree), settings)
    return Workspace.begin(site, settings)
  }

  if workspace.is_switched {
    fail site.refusal(site.tree, "it has been switched, so retire the old tree first")
  }

  if workspace.state.settings != settings {
    fail site.refusal(site.tree, "a build with other options has begun, so abandon that first")
  }

  workspace
}

pub fn run(site: Site, settings: Settings) -> List<Problem> {
  var workspace = open_or_begin(site, settings)
  progress = catch_up.run(edit workspace)
  progress.summarize(workspace.state)
  report.say("the new tree is in {site.shown(site.standby())}")
  progress.problems
}
