// The new tree's folders. Each mixes files from several old ones, so they all get the top's rights.
//
// Only root can give a folder to another user. A build goes on without the top's owner, so that
// root has only to mend the folders, and `lost_owner` holds up the switch until then.
import io
import ./listing { Listing }
import ./names
import ./permissions { Owner, OwnerLost }
import ./report
import ./workspace { Workspace }

pub const staged_name = "folder"

// A folder is staged as a file is, so that it never appears with the wrong permissions.
fn stage(new_tree: io.Folder, staging: io.Folder) -> Owner {
  staging.make_folders(staged_name, mode: 0o700, durable: false)
  permissions.copy_to_folder(new_tree, staging.subfolder(staged_name))
}

// Whether this user can give a folder the new top's owner and group. It finds out by trying, on a
// staged one that `new_tree.publish` drops.
pub fn can_be_made(new_tree: io.Folder, staging: io.Folder) -> Bool {
  report.attempt(() => stage(new_tree, staging)) is :done(:kept)
}

// Makes the folder and those above it, where they're missing.
pub fn make(new_tree: io.Folder, path: Str, staging: io.Folder) {
  claim before io.Folder.make_folders(folder, _, _, _) { folder.name == staging.name }
  claim before permissions.copy_to_folder(_, to) {
    to.name == workspace.joined(staging.name, staged_name)
  }

  claim before io.Folder.rename_new(folder, _, _, _, into) {
    folder.name == staging.name and into is some(to) and to.name == new_tree.name
  }

  if path.is_empty() or new_tree.exists(path) { return }
  make(new_tree, names.folder_of(path), staging)

  // The file that needs it is recorded already, so it's too late to hold back just that one.
  if stage(new_tree, staging) is :lost { fail new_tree.error("", :denied) }
  staging.rename_new(staged_name, path, durable: false, into: new_tree)
}

// Gives the new folders the old top's rights again, if those have changed or the owner is wrong.
pub fn follow_top(edit workspace: Workspace) {
  require not workspace.is_switched

  // An earlier release saved `top_rights` even if the owner was lost, so the new top is asked too.
  rights = workspace.site.top_rights()
  new_owner = permissions.owner_of(workspace.site.home, workspace.new_path())
  if workspace.state.top_rights == some(rights) and new_owner == some(rights.user) { return }

  // If this is cut short, the new top may look right while the folders below it aren't.
  workspace.state.top_rights = none
  workspace.save()

  top = workspace.old_tree()
  new_tree = workspace.new_tree()
  if copy_to_all(top, new_tree) is :lost { return }
  new_tree.sync_tree()
  workspace.state.top_rights = rights
  workspace.save()
}

// Stops at the first folder that can't be given the owner.
fn copy_to_all(top: io.Folder, new_tree: io.Folder) -> Owner {
  if permissions.copy_to_folder(top, new_tree) is :lost { return :lost }
  for folder in Listing.of(new_tree, []).folders {
    if permissions.copy_to_folder(top, new_tree.subfolder(folder)) is :lost { return :lost }
  }

  :kept
}

// Returns the old top's owner, unless the new folders have all been given to them. The top is
// looked at afresh, since it may have changed hands since `follow_top`.
pub fn lost_owner(workspace: Workspace) -> OwnerLost? {
  user = workspace.site.top_rights().user
  if workspace.state.top_rights?.user == some(user) { none } else { OwnerLost { user } }
}
