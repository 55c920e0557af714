// Builds the new tree beside the old one.
import file_details
import io
import ./catch_up
import ./data_file { Settings }
import ./key_search
import ./listing { Listing }
import ./new_tree
import ./permissions
import ./report { Problem }
import ./split
import ./workspace { Site, Workspace }

fn open_or_begin(site: Site, settings: Settings) -> Workspace {
  workspace = Workspace.open(site) else {
    tree = site.home.subfolder(site.tree)
    listing = Listing.of(tree, settings.folder_keys, settings.exclusions)
    key_search.require_all_found(tree, listing, settings)
    return Workspace.begin(site, settings)
  }

  if workspace.is_switched {
    fail site.refusal(site.tree, "it has been switched, so retire the old tree first")
  }

  if workspace.state.settings != settings {
    fail site.refusal(site.tree, "a build with other options has begun, so abandon that first")
  }

  workspace
}

pub fn run(site: Site, settings: Settings) -> List<Problem> {
  // It changes only the work folder, whatever fails. So the old tree is untouched, except that its
  // files gain links.
  claim before io.Folder.make_folders(folder, path, _, _) { site.leads_to_work(folder, path) }
  claim before io.Folder.save(folder, path, _, _, _) { site.leads_to_work(folder, path) }
  claim before io.Folder.remove(folder, path, _) { site.leads_to_work(folder, path) }
  claim before io.Folder.remove_tree(folder, path, _) { site.leads_to_work(folder, path) }
  claim before io.Folder.remove_folder_if_empty(folder, path, _) {
    site.leads_to_work(folder, path)
  }

  claim before io.Folder.rename_new(folder, _, _, _, into) {
    site.is_in_work(folder.name) and into is some(to) and site.is_in_work(to.name)
  }

  claim before permissions.copy_to_folder(_, to) { site.is_in_work(to.name) }
  claim before permissions.make_private(folder, _) { site.is_in_work(folder.name) }
  claim before file_details.make_hard_link_in(folder, _, link) { site.leads_to_work(folder, link) }
  claim before split.write_pieces(_, _, into, _, _, _) { site.is_in_work(into.name) }
  claim never uses files except [
    files.read,
    io.Folder.lock,
    io.Folder.sync,
    io.Folder.sync_tree,
    io.Folder.make_folders,
    io.Folder.save,
    io.Folder.remove,
    io.Folder.remove_tree,
    io.Folder.remove_folder_if_empty,
    io.Folder.rename_new,
    permissions.copy_to_folder,
    permissions.make_private,
    file_details.make_hard_link_in,
    split.write_pieces,
  ]

  var workspace = open_or_begin(site, settings)
  progress = catch_up.run(edit workspace, drops_acls: false)
  progress.summarize(workspace.state)
  report.say("the new tree is in {site.shown(site.standby())}")
  progress.problems
}

// Removes the new tree.
pub fn abandon(site: Site) {
  // Like a build, it changes only the work folder.
  claim before io.Folder.make_folders(folder, path, _, _) { site.leads_to_work(folder, path) }
  claim before io.Folder.remove(folder, path, _) { site.leads_to_work(folder, path) }
  claim before io.Folder.remove_tree(folder, path, _) { site.leads_to_work(folder, path) }
  claim before io.Folder.remove_folder_if_empty(folder, path, _) {
    site.leads_to_work(folder, path)
  }

  claim before io.Folder.rename_new(folder, _, _, _, into) {
    site.is_in_work(folder.name) and into is some(to) and site.is_in_work(to.name)
  }

  claim before permissions.copy_to_folder(_, to) { site.is_in_work(to.name) }

  // It writes no file, since the build may have filled the disk.
  claim never uses files except [
    files.read,
    io.Folder.lock,
    io.Folder.sync,
    io.Folder.sync_tree,
    io.Folder.make_folders,
    io.Folder.remove,
    io.Folder.remove_tree,
    io.Folder.remove_folder_if_empty,
    io.Folder.rename_new,
    permissions.copy_to_folder,
  ]

  var workspace = Workspace.open(site) else return report.say("there's no new tree to abandon")
  if workspace.is_switched {
    fail site.refusal(site.tree, "it has been switched, so the new tree is in use")
  }

  new_tree.forget(edit workspace, workspace.state.records.keys())
  new_tree.publish(workspace)  // With no records left, this drops whatever is staged.
  workspace.close()
  report.say("abandoned the new tree")
}
