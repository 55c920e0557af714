// Brings the new tree up to date before the switch, while others may be changing the old one.
import cores
import io
import ./acls
import ./listing { Listing }
import ./new_folders
import ./new_tree
import ./permissions { Rights }
import ./placement
import ./readers
import ./reconcile { Reconciled, Trees }
import ./report { Problem }
import ./state { Record, State }
import ./workspace { Workspace }

// Each round handles only what changed during the last, so it's usually much shorter. A tree that's
// still changing after this many isn't going to rest.
const max_rounds = 5

pub data Progress {
  listing: Listing,                   // the last look at the old tree
  reconciled: Map<Text, Reconciled>,  // by path in the old tree
  problems: List<Problem>,            // the trees may be switched if there are none
}

pub spec fn is_all_reconciled(listing: Listing, reconciled: Map<Text, Reconciled>) -> Bool {
  (every path, stamp in listing.files {
    reconciled.get(path) is some(file) and file.stamp == stamp
  }) and (every path, _ in reconciled { listing.files.has(path) })
}

pub fn Progress.summarize(self, state: State) {
  placement.summarize(state.placements(), @listing)
  report.say(reconcile.summary(@reconciled, @listing))
}

pub fn run(edit workspace: Workspace, drops_acls: Bool) -> Progress {
  require not workspace.is_switched
  claim if succeeds and result.problems.is_empty() {
    is_all_reconciled(result.listing, result.reconciled) and result.listing.doubtful.is_empty()
  }

  claim if succeeds and result.problems.is_empty() and not drops_acls {
    acls.were_none_in(result.listing)
  }

  claim before new_tree.add(into, added, _) { into.state.gains_no_twin(added) }
  claim before new_tree.add(into, added, _) { into.state.excludes_none_of(added) }
  claim before new_tree.publish(_) { Workspace.keep_private returned _ }

  workspace.keep_private()
  new_tree.publish(workspace)
  trees = workspace.trees()
  rounds = run_rounds(edit workspace, trees)
  problems = reasons_not_to_switch(workspace, trees, rounds, drops_acls)
  Progress { listing: take rounds.listing, reconciled: take rounds.reconciled, problems }
}

// How things stood after the last round.
data Rounds {
  listing: Listing,
  reconciled: Map<Text, Reconciled>,
  failed: List<Problem>,  // the files that it couldn't add, or that didn't reconcile
  stale: List<Text>,      // the files whose permissions it found to have changed
}

// Adds and reconciles files until a round finds that nothing has changed.
fn run_rounds(edit workspace: Workspace, trees: Trees) -> Rounds {
  require not workspace.is_switched

  var listing = trees.list_old().without_twins(), reconciled = Map<Text, Reconciled>()
  var not_added = List<Problem>(), mismatched = List<Problem>(), stale = List<Text>()
  for _ in 0..max_rounds {
    invariant listing.has_no_twins()

    for problem in mismatched {
      report.warn("{problem.path}: {problem.reason}, so it's done again")
    }

    outdated = workspace.state.outdated(listing) + mismatched.map(problem => problem.path) + stale
    new_tree.forget(edit workspace, outdated)
    if not outdated.is_empty() { workspace.save() }
    for path in outdated { _ = reconciled.swap_remove(path) }

    unrecorded = workspace.state.unrecorded(listing)
    not_added = new_tree.add(edit workspace, unrecorded, objection: (_, _, _) => none)
    mismatched = trees.reconcile_rest(workspace.state, listing, edit reconciled)

    // In this order, the new folders can't be opened up after the files have been looked at.
    new_folders.follow_top(edit workspace)
    stale = files_with_new_permissions(workspace)

    earlier = replace(edit listing, trees.list_old().without_twins())
    if listing.files == earlier.files and mismatched.is_empty() and stale.is_empty() { break }
  }

  Rounds { listing, reconciled, failed: not_added + mismatched, stale }
}

fn reasons_not_to_switch(
  workspace: Workspace,
  trees: Trees,
  rounds: Rounds,
  drops_acls: Bool,
) -> List<Problem> {
  claim if succeeds and result.is_empty() {
    is_all_reconciled(rounds.listing, rounds.reconciled) and rounds.listing.doubtful.is_empty()
  }

  var problems = rounds.failed + rounds.listing.problems() + strangers(workspace)
  top = workspace.site.shown(workspace.site.tree)
  if not drops_acls {
    problems += acls.at_risk(trees.old_tree, top, rounds.listing)
  }

  if new_folders.lost_owner(workspace) is some(lost) {
    problems.push(Problem { path: top, reason: "{lost}" })
  }

  for path, proven in rounds.reconciled {
    if report.attempt(() => trees.require_settled(path, proven)) is :failed(reason) {
      problems.push(Problem { path, reason })
    }
  }

  reported = Set.of(problems.map(problem => problem.path))
  for path in Set.of(unreconciled(rounds.listing, rounds.reconciled) + rounds.stale) {
    if not reported.has(path) {
      problems.push(Problem {
        path,
        reason: "it has just arrived or changed, so pause the writers",
      })
    }
  }

  problems
}

// Returns the recorded files whose own permissions have changed, whose pieces have another owner,
// or that only a folder now protects. A stamp shows none of that.
fn files_with_new_permissions(workspace: Workspace) -> List<Text> {
  old_tree = workspace.old_tree()
  new_tree = workspace.new_tree()
  cores
    .map(workspace.state.records.keys(), path => {
      record = workspace.state.records[path]
      is_same = Rights.of(old_tree, path) == record.rights
        and report.attempt(() => has_kept_owner(new_tree, record)) is :done(true)
        and report.attempt(() => readers.require_not_exposed_under_old_top(old_tree, path))
          is :done(_)
      if is_same { none } else { some(copy path) }
    })
    .filter_map(path => path)
}

fn has_kept_owner(new_tree: io.Folder, record: Record) -> Bool {
  record.placement.is_linked() or record.placement.outputs.all(output => {
    permissions.owner_of(new_tree, output.path) == record.rights?.user
  })
}

// Returns the files that haven't been reconciled as they are now, and the ones that have gone
// since.
fn unreconciled(listing: Listing, reconciled: Map<Text, Reconciled>) -> List<Text> {
  claim if result.is_empty() { is_all_reconciled(listing, reconciled) }

  var paths = List<Text>()
  for path, stamp in listing.files {
    if reconciled.get(path)?.stamp != some(stamp) { paths.push(path) }
  }

  for path, _ in reconciled {
    if not listing.files.has(path) { paths.push(path) }
  }

  paths
}

// Someone else's file in the new tree would add rows that the old tree doesn't have.
fn strangers(workspace: Workspace) -> List<Problem> {
  listing = Listing.of(workspace.new_tree(), [], workspace.state.settings.exclusions)
  outputs = workspace.state.output_paths()
  (listing.files.keys() + listing.doubtful.keys())
    .filter(path => not outputs.has(path))
    .map(path => Problem {
      path: workspace.site.shown("{workspace.new_path()}/{path}"),
      reason: "it isn't from the old tree, so move it there or remove it",
    })
}
