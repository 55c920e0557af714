// Builds the new tree beside the old one.
import ./catch_up
import ./data_file { Settings }
import ./listing { Listing }
import ./new_tree
import ./plan
import ./report { Problem }
import ./workspace { Site, Workspace }

fn open_or_begin(site: Site, settings: Settings) -> Workspace {
  workspace = Workspace.open(site) else {
    tree = site.home.subfolder(site.tree)
    plan.refuse_unknown_keys(tree, Listing.of(tree), settings)
    return Workspace.begin(site, settings)
  }

  if workspace.is_switched {
    fail site.refusal(site.tree, "it has been switched, so retire the old tree first")
  }

  if workspace.state.settings != settings {
    fail site.refusal(site.tree, "a build with other options has begun, so abandon that first")
  }

  workspace
}

pub fn run(site: Site, settings: Settings) -> List<Problem> {
  var workspace = open_or_begin(site, settings)
  progress = catch_up.run(edit workspace)
  progress.summarize(workspace.state)
  report.say("the new tree is in {site.shown(site.standby())}")
  progress.problems
}

// Removes the new tree.
pub fn abandon(site: Site) {
  var workspace = Workspace.open(site) else return report.say("there's no new tree to abandon")
  if workspace.is_switched {
    fail site.refusal(site.tree, "it has been switched, so the new tree is in use")
  }

  new_tree.forget(edit workspace, workspace.state.records.keys())
  new_tree.publish(workspace)  // With no records left, this drops whatever is staged.
  workspace.close()
  report.say("abandoned the new tree")
}
