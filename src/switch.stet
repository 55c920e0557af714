// Puts the new tree in the old one's place.
import file_details
import io
import ./acls
import ./catch_up
import ./late
import ./listing { Listing }
import ./permissions { Rights }
import ./reconcile { Reconciled }
import ./report { Problem }
import ./split
import ./workspace { Site, Workspace }

// Whether the trees have been exchanged, by this run or an earlier one.
spec fn is_exchanged() -> Bool {
  Workspace.swap_trees returned _ or any Workspace.open returned some(opened) { opened.is_switched }
}

pub fn run(site: Site, drops_acls: Bool) -> List<Problem> {
  claim before Workspace.swap_trees(_) {
    last catch_up.run returned progress
      and progress.problems.is_empty()
      and progress.listing.doubtful.is_empty()
      and catch_up.is_all_reconciled(progress.listing, progress.reconciled)
  }

  // Nor are they exchanged if a folder of that listing was found to have an ACL, except on request.
  claim before Workspace.swap_trees(_) {
    drops_acls or (last catch_up.run returned progress and acls.were_none_in(progress.listing))
  }

  claim before late.include(_, _, _, drops) { drops == drops_acls }

  // Until then it changes only the work folder, as a build does.
  claim before io.Folder.make_folders(folder, path, _, _) {
    is_exchanged() or site.leads_to_work(folder, path)
  }

  claim before io.Folder.save(folder, path, _, _, _) {
    is_exchanged() or site.leads_to_work(folder, path)
  }

  claim before io.Folder.remove(folder, path, _) {
    is_exchanged() or site.leads_to_work(folder, path)
  }

  claim before io.Folder.remove_tree(folder, path, _) {
    is_exchanged() or site.leads_to_work(folder, path)
  }

  claim before io.Folder.remove_folder_if_empty(folder, path, _) {
    is_exchanged() or site.leads_to_work(folder, path)
  }

  claim before io.Folder.rename_new(folder, _, _, _, into) {
    is_exchanged()
      or (site.is_in_work(folder.name) and into is some(to) and site.is_in_work(to.name))
  }

  claim before permissions.copy_to_folder(_, to) { is_exchanged() or site.is_in_work(to.name) }
  claim before permissions.make_private(folder, _) { site.is_in_work(folder.name) }
  claim before file_details.make_hard_link_in(folder, _, link) {
    is_exchanged() or site.leads_to_work(folder, link)
  }

  claim before split.write_pieces(_, _, into, _, _, _) {
    is_exchanged() or site.is_in_work(into.name)
  }

  // From then on it moves, removes and replaces only its own files, and none of either tree.
  claim before io.Folder.save(folder, path, _, _, _) { site.is_bookkeeping(folder, path) }
  claim before io.Folder.rename_new(folder, _, _, _, _) { site.is_folder(folder, "staging") }
  claim before io.Folder.remove_tree(folder, _, _) { site.is_folder(folder, "staging") }
  claim before io.Folder.remove(folder, path, _) {
    not is_exchanged() or site.is_bookkeeping(folder, path)
  }

  claim never uses files except [
    files.read,
    io.Folder.lock,
    io.Folder.sync,
    io.Folder.sync_tree,
    io.Folder.make_folders,
    io.Folder.save,
    io.Folder.remove,
    io.Folder.remove_tree,
    io.Folder.remove_folder_if_empty,
    io.Folder.rename_new,
    permissions.copy_to_folder,
    permissions.make_private,
    file_details.make_hard_link_in,
    split.write_pieces,
    Workspace.swap_trees,
  ]

  var workspace = Workspace.open(site) else fail site.refusal(site.tree, "build a new tree first")
  var reconciled = Map<Text, Reconciled>(), problems = List<Problem>()
  if workspace.is_switched {
    late.resume(edit workspace)
  } else {
    progress = catch_up.run(edit workspace, drops_acls)
    progress.summarize(workspace.state)
    if not progress.problems.is_empty() {
      report.say("not switched")
      return progress.problems
    }

    workspace.swap_trees()
    reconciled = progress.reconciled
    problems += acls_set_meanwhile(workspace, progress.listing, drops_acls)
    problems += owners_set_meanwhile(workspace)

    // The work folder now holds the old tree, which has its ACLs, and which writers may still need.
    // It's in neither tree, so it needn't keep the top's owner.
    _ = permissions.copy_to_folder(workspace.old_tree(), workspace.work())
  }

  report.say("switched, and the old tree is in {site.shown(site.standby())}")

  // Whatever came between the last look and the swap is in the old tree now.
  trees = workspace.trees()
  listing = trees.list_old()
  reconciled.retain((path, file) => listing.files.get(path) == some(file.stamp))
  problems += late.include(edit workspace, listing, edit reconciled, drops_acls)
  late.warn_of_misplaced(workspace)
  problems + trees.reconcile_rest(workspace.state, listing, edit reconciled) + listing.problems()
}

// No system call both looks for ACLs and exchanges the trees, so one can come between the two.
fn acls_set_meanwhile(workspace: Workspace, listing: Listing, drops_acls: Bool) -> List<Problem> {
  top = workspace.site.shown(workspace.site.tree)
  var folders = List<Text>()
  if Rights.of(workspace.site.home, workspace.old_path())?.acl != workspace.state.top_rights?.acl {
    folders.push(top)
  }

  if not drops_acls {
    for problem in acls.at_risk(workspace.old_tree(), top, listing) {
      folders.push_unique(problem.path)
    }
  }

  folders.map(path => Problem {
    path,
    reason: "its ACL changed just as the trees were switched, so the live tree lacks that",
  })
}

// So can a new owner, for the top or a split file.
fn owners_set_meanwhile(workspace: Workspace) -> List<Problem> {
  old_tree = workspace.old_tree()
  var paths = List<Text>()
  if some(file_details.metadata_of(old_tree).user) != workspace.state.top_rights?.user {
    paths.push(workspace.site.shown(workspace.site.tree))
  }

  for path, record in workspace.state.records {
    if record.placement.is_linked() { continue }
    :done(some(owner)) = report.attempt(() => permissions.owner_of(old_tree, path)) else continue
    if some(owner) != record.rights?.user { paths.push(path) }
  }

  paths.map(path => Problem {
    path,
    reason: "its owner changed just as the trees were switched, so the live tree lacks that",
  })
}
