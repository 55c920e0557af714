// Removes the old tree, a file at a time, and only the files whose rows are in the live tree.
import io
import ./late
import ./listing { Listing }
import ./names
import ./new_tree
import ./reconcile { Reconciled }
import ./report { Problem }
import ./workspace { Site, Workspace }

pub fn run(site: Site, discards_hidden: Bool) -> List<Problem> {
  var workspace = Workspace.open(site) else {
    report.say("there's no old tree to retire")
    return []
  }

  if not workspace.is_switched { fail site.refusal(site.tree, "it hasn't been switched yet") }
  new_tree.publish(workspace)  // This also makes the live tree durable.
  if site.home.exists(site.standby()) {
    problems = account_and_remove(edit workspace, discards_hidden)
    if not problems.is_empty() {
      report.say("not retired, and what's left of the old tree is in {site.shown(site.standby())}")
      return problems
    }
  }

  workspace.close()
  report.say("retired the old tree")
  []
}

// Removes nothing unless every file is accounted for.
fn account_and_remove(edit workspace: Workspace, discards_hidden: Bool) -> List<Problem> {
  var problems = put_back(workspace)
  trees = workspace.trees()
  listing = Listing.of(trees.old_tree)
  var reconciled = Map<Text, Reconciled>()
  problems += late.include(edit workspace, listing)
  problems += trees.reconcile_rest(workspace.state, listing, edit reconciled)
  problems += listing.problems()
  for path in listing.hidden {
    if not discards_hidden {
      problems.push(Problem { path, reason: "it's hidden, so move it or pass --discard-hidden" })
    } else if trees.old_tree.is_open_for_writing(path) == some(true) {
      problems.push(Problem { path, reason: "it's open for writing" })
    }
  }

  late.warn_of_misplaced(workspace)
  if not problems.is_empty() { return problems }

  report.say(reconcile.summary(reconciled, listing))
  remove_files(workspace, reconciled)
  for path in listing.hidden { trees.old_tree.remove(path, durable: false) }
  put_back(workspace) + remove_folders(workspace)
}

// A writer could replace a file between a look at it and its removal. So the files are first moved
// to where no writer can open them by name, and looked at there.
fn remove_files(workspace: Workspace, reconciled: Map<Text, Reconciled>) {
  old_tree = workspace.old_tree()
  removing = workspace.site.home.subfolder(workspace.site.removing())
  for path, _ in reconciled {
    name = "{workspace.state.records[path].serial}"
    old_tree.rename_new(
      path,
      name,
      durable: false,
      into: removing,
    ) catch io.Error { reason: :missing, .. } {}
  }

  for path, file in reconciled {
    remove_if_unchanged(removing, "{workspace.state.records[path].serial}", file)
  }
}

fn remove_if_unchanged(removing: io.Folder, name: Str, file: Reconciled) {
  claim before io.Folder.remove(_, removed, _) {
    last listing.require_settled(_, removed, file.stamp) returned _
  }

  listing.require_settled(removing, name, file.stamp) catch listing.Unsettled(_) { return }
  removing.remove(name, durable: false)
}

// Returns to the old tree the files that were moved out of it and not removed.
fn put_back(workspace: Workspace) -> List<Problem> {
  old_tree = workspace.old_tree()
  removing = workspace.site.home.subfolder(workspace.site.removing())
  left = Set.of(removing.list_names())
  var problems = List<Problem>()
  for path, record in workspace.state.records {
    name = "{record.serial}"
    if not left.has(name) { continue }
    folder = names.folder_of(path)
    if not folder.is_empty() { old_tree.make_folders(folder) }
    new_tree.move_new(removing, name, old_tree, path) catch io.Error { reason: :exists, .. } {
      kept = workspace.site.shown("{workspace.site.removing()}/{name}")
      problems.push(Problem {
        path,
        reason: "it has been made again, and the earlier one is {kept}",
      })
    }
  }

  if not left.is_empty() { old_tree.sync_tree() }
  removing.sync()
  problems
}

// The system won't remove a folder that isn't empty, so this can't lose a file that has just come.
fn remove_folders(workspace: Workspace) -> List<Problem> {
  old_tree = workspace.old_tree()
  for _, folder in reverse Listing.of(old_tree).folders {
    _ = old_tree.remove_folder_if_empty(folder, durable: false)
  }

  if workspace.site.home.remove_folder_if_empty(workspace.site.standby()) { return [] }
  left = Listing.of(old_tree)
  paths = left.files.keys() + left.hidden + left.irregular
  (if paths.is_empty() { [workspace.site.shown(workspace.site.standby())] } else { paths }).map(
    path => {
      Problem { path, reason: "it arrived or changed while the old tree was being removed" }
    }
  )
}
