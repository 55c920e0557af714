// Removes the old tree, a file at a time, and only the files whose rows are in the live tree.
import file_details
import io
import ./catch_up
import ./late
import ./listing { Listing, Stamp, is_hidden_path }
import ./names
import ./new_tree
import ./permissions
import ./reconcile { Reconciled, Trees }
import ./report { Problem }
import ./split
import ./workspace { Site, Workspace }

// Whether the old tree has been listed, and each file in that listing has been reconciled as it was
// listed, or else is hidden and may be discarded. So none is excluded.
spec fn is_all_accounted_for(site: Site, discards_hidden: Bool) -> Bool {
  any Listing.of(tree, _, _) returned listed {
    site.is_folder(tree, "standby")
      and listed.doubtful.is_empty()
      and listed.excluded.is_empty()
      and (discards_hidden or listed.hidden.is_empty())
      and any Trees.reconcile_rest(_, _, _, reconciled) returned _ {
        catch_up.is_all_reconciled(listed, reconciled)
      }
  }
}

// Whether this file has been found to have this stamp, and not to be open for writing.
spec fn was_settled(folder: io.Folder, name: Str, stamp: Stamp) -> Bool {
  any listing.require_settled(asked, path, expected) returned _ {
    asked.name == folder.name and path == name and expected == stamp
  }
}

spec fn is_as_reconciled(folder: io.Folder, name: Str) -> Bool {
  any Trees.reconcile_rest(_, _, _, reconciled) returned _ {
    any _, file in reconciled { was_settled(folder, name, file.stamp) }
  }
}

// Whether something hides this file besides the folders that could be values of a --from key.
spec fn is_hidden_by_more_than_values(path: [u8]) -> Bool {
  any Workspace.open returned some(opened) {
    is_hidden_path(path, opened.state.settings.folder_keys.size)
  }
}

pub fn run(site: Site, discards_hidden: Bool, drops_acls: Bool) -> List<Problem> {
  // No file is moved out of the old tree, or removed, while any is unaccounted for.
  claim before remove_files(_, _) { is_all_accounted_for(site, discards_hidden) }
  claim before io.Folder.rename_new(folder, _, _, _, _) {
    site.is_folder(folder, "staging")
      or site.is_folder(folder, "removing")
      or (site.is_folder(folder, "standby") and is_all_accounted_for(site, discards_hidden))
  }

  claim before io.Folder.remove(folder, path, _) {
    site.is_bookkeeping(folder, path)
      or new_tree.is_second_name(folder, path)
      or is_all_accounted_for(site, discards_hidden)
  }

  // Data files go by way of the folder `removing`. Any other is hidden, and goes only on request.
  claim before io.Folder.remove(folder, path, _) {
    site.is_bookkeeping(folder, path)
      or (site.is_folder(folder, "removing")
        and (new_tree.is_second_name(folder, path) or is_as_reconciled(folder, path)))
      or (site.is_folder(folder, "standby") and is_hidden_path(path, 0) and discards_hidden)
  }

  claim before io.Folder.remove(folder, path, _) {
    site.is_bookkeeping(folder, path)
      or site.is_folder(folder, "removing")
      or is_hidden_by_more_than_values(path)
  }

  claim before io.Folder.remove_tree(folder, _, _) { site.is_folder(folder, "staging") }
  claim before io.Folder.save(folder, path, _, _, _) { site.is_bookkeeping(folder, path) }

  claim before late.include(_, _, _, drops) { drops == drops_acls }

  // Of these, only the calls that are named above can move, remove or replace a file.
  claim never uses files except [
    files.read,
    io.Folder.lock,
    io.Folder.sync,
    io.Folder.sync_tree,
    io.Folder.make_folders,
    io.Folder.save,
    io.Folder.remove,
    io.Folder.remove_tree,
    io.Folder.remove_folder_if_empty,
    io.Folder.rename_new,
    permissions.copy_to_folder,
    file_details.make_hard_link_in,
    split.write_pieces,
  ]

  var workspace = Workspace.open(site) else {
    report.say("there's no old tree to retire")
    return []
  }

  if not workspace.is_switched { fail site.refusal(site.tree, "it hasn't been switched yet") }
  late.resume(edit workspace)  // This also makes the live tree durable.
  if site.home.exists(site.standby()) {
    problems = account_and_remove(edit workspace, discards_hidden, drops_acls)
    if not problems.is_empty() {
      report.say("not retired, and what's left of the old tree is in {site.shown(site.standby())}")
      return problems
    }
  }

  workspace.close()
  report.say("retired the old tree")
  []
}

// Removes nothing unless every file is accounted for.
fn account_and_remove(
  edit workspace: Workspace,
  discards_hidden: Bool,
  drops_acls: Bool,
) -> List<Problem> {
  require workspace.is_switched

  var problems = put_back(workspace)
  trees = workspace.trees()
  listing = trees.list_old()
  prove every path in listing.hidden {
    is_hidden_path(path, (old workspace).state.settings.folder_keys.size)
  }

  var reconciled = Map<Text, Reconciled>()
  problems += include_and_reconcile(edit workspace, trees, listing, edit reconciled, drops_acls)
  problems += listing.problems()

  // A pattern may have matched data by mistake, and the old tree has the only copy.
  problems += listing.excluded.map(path => Problem {
    path,
    reason: "it's excluded, so the new tree lacks it: move it or delete it",
  })

  for at, path in listing.hidden {
    invariant if problems.is_empty() {
      (discards_hidden or at == 0)
        and listing.doubtful.is_empty()
        and listing.excluded.is_empty()
        and catch_up.is_all_reconciled(listing, reconciled)
    }

    if not discards_hidden {
      problems.push(Problem { path, reason: "it's hidden, so move it or pass --discard-hidden" })
    } else if trees.old_tree.is_open_for_writing(path) == some(true) {
      problems.push(Problem { path, reason: "it's open for writing" })
    }
  }

  late.warn_of_misplaced(workspace)
  if not problems.is_empty() { return problems }

  prove is_all_accounted_for(workspace.site, discards_hidden)
  report.say(reconcile.summary(reconciled, listing))
  late.confirm(edit workspace)
  remove_files(workspace, reconciled)
  for path in listing.hidden { trees.old_tree.remove(path, durable: false) }
  put_back(workspace) + remove_folders(workspace)
}

// Returns the data files that aren't accounted for.
fn include_and_reconcile(
  edit workspace: Workspace,
  trees: Trees,
  listing: Listing,
  edit reconciled: Map<Text, Reconciled>,
  drops_acls: Bool,
) -> List<Problem> {
  require workspace.is_switched and reconciled.is_empty()
  proved require listing.leaves_out(workspace.state.settings.exclusions)
  claim if succeeds and result.is_empty() { catch_up.is_all_reconciled(listing, reconciled) }

  left_out = late.include(edit workspace, listing, edit reconciled, drops_acls)
  left_out + trees.reconcile_rest(workspace.state, listing, edit reconciled)
}

// A writer could replace a file between a look at it and its removal. So the files are first moved
// to where no writer can open them by name, and looked at there.
fn remove_files(workspace: Workspace, reconciled: Map<Text, Reconciled>) {
  require workspace.is_switched
  claim before io.Folder.rename_new(folder, _, _, _, into) {
    workspace.site.is_folder(folder, "standby")
      and into is some(to)
      and workspace.site.is_folder(to, "removing")
  }

  old_tree = workspace.old_tree()
  removing = workspace.removing()
  for path, _ in reconciled {
    name = "{workspace.state.records[path].serial}"
    old_tree.rename_new(
      path,
      name,
      durable: false,
      into: removing,
    ) catch io.Error { reason: :missing, .. } {}
  }

  for path, file in reconciled {
    remove_if_unchanged(removing, "{workspace.state.records[path].serial}", file)
  }
}

fn remove_if_unchanged(removing: io.Folder, name: Str, file: Reconciled) {
  claim before io.Folder.remove(_, removed, _) {
    last listing.require_settled(_, removed, file.stamp) returned _
  }

  claim before io.Folder.remove(folder, removed, _) {
    folder.name == removing.name and was_settled(folder, removed, file.stamp)
  }

  listing.require_settled(removing, name, file.stamp) catch listing.Unsettled(_) { return }
  removing.remove(name, durable: false)
}

// Returns to the old tree the files that were moved out of it and not removed.
fn put_back(workspace: Workspace) -> List<Problem> {
  claim before io.Folder.rename_new(folder, _, _, _, _) {
    workspace.site.is_folder(folder, "removing")
  }

  claim before io.Folder.remove(folder, path, _) {
    workspace.site.is_folder(folder, "removing") and new_tree.is_second_name(folder, path)
  }

  old_tree = workspace.old_tree()
  removing = workspace.removing()
  left = Set.of(removing.list_names())
  var problems = List<Problem>()
  for path, record in workspace.state.records {
    name = "{record.serial}"
    if not left.has(name) { continue }
    folder = names.folder_of(path)
    if not folder.is_empty() { old_tree.make_folders(folder) }
    new_tree.move_new(removing, name, old_tree, path) catch io.Error { reason: :exists, .. } {
      kept = workspace.site.shown("{workspace.site.removing()}/{name}")
      problems.push(Problem {
        path,
        reason: "it has been made again, and the earlier one is {kept}",
      })
    }
  }

  if not left.is_empty() { old_tree.sync_tree() }
  removing.sync()
  problems
}

// The system won't remove a folder that isn't empty, so this can't lose a file that has just come.
fn remove_folders(workspace: Workspace) -> List<Problem> {
  old_tree = workspace.old_tree()
  for _, folder in reverse Listing.of(old_tree, []).folders {
    _ = old_tree.remove_folder_if_empty(folder, durable: false)
  }

  if workspace.site.home.remove_folder_if_empty(workspace.site.standby()) { return [] }
  left = Listing.of(old_tree, [])
  paths = left.files.keys() + left.hidden + left.doubtful.keys()
  (if paths.is_empty() { [workspace.site.shown(workspace.site.standby())] } else { paths }).map(
    path => {
      Problem { path, reason: "it arrived or changed while the old tree was being removed" }
    }
  )
}
