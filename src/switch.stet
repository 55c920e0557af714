// Puts the new tree in the old one's place.
import ./catch_up
import ./late
import ./listing { Listing }
import ./new_tree
import ./reconcile { Reconciled }
import ./report { Problem }
import ./workspace { Site, Workspace }

pub fn run(site: Site) -> List<Problem> {
  claim before Workspace.swap_trees(_) {
    last catch_up.run returned progress
      and progress.problems.is_empty()
      and catch_up.is_all_reconciled(progress.listing, progress.reconciled)
  }

  var workspace = Workspace.open(site) else fail site.refusal(site.tree, "build a new tree first")
  var reconciled = Map<Text, Reconciled>()
  if workspace.is_switched {
    new_tree.publish(workspace)
  } else {
    progress = catch_up.run(edit workspace)
    progress.summarize(workspace.state)
    if not progress.problems.is_empty() {
      report.say("not switched")
      return progress.problems
    }

    workspace.swap_trees()
    reconciled = progress.reconciled
  }

  report.say("switched, and the old tree is in {site.shown(site.standby())}")

  // Whatever came between the last look and the swap is in the old tree now.
  trees = workspace.trees()
  listing = Listing.of(trees.old_tree)
  reconciled.retain((path, file) => listing.files.get(path) == some(file.stamp))
  problems = late.include(edit workspace, listing)
  late.warn_of_misplaced(workspace)
  problems + trees.reconcile_rest(workspace.state, listing, edit reconciled) + listing.problems()
}
