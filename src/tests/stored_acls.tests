// ACLs for the simulated disk.
import io
import system { OpenFile }
import unix { FileControl, FileInfo }
import server/scenarios
import /src/main
import ./helpers { on_disk }
import ./samples { sales_files }

// The simulated disk stores only attributes that begin with `user.`, so this keeps ACLs as those.
// Nothing enforces or inherits them. test/acls.py has real ones.
type StoredAcls {}

StoredAcls is FileInfo {
  fn get_attribute(self, file: OpenFile, name: Str) -> FileInfo.get_attribute {
    FileInfo.get_attribute(file, "user.{name}")
  }

  fn read_attributes(self, file: OpenFile) -> FileInfo.read_attributes {
    match FileInfo.read_attributes(file) {
      :ok(stored) => :ok(stored.map(name => copy name["user.".size..]))
      :failed(reason) => :failed(reason)
    }
  }

  forward stat, stat_of, id_of, open_parent, read_folder, read_names, read_link_in, disk_space
  forward check_access, has_writer_in, real_path_of, take_cause, forget_causes
  forward are_new_files_private
}

StoredAcls is FileControl {
  fn set_attribute(self, file: OpenFile, name: Str, data: [u8]) -> FileControl.set_attribute {
    FileControl.set_attribute(file, "user.{name}", data)
  }

  forward reopen, check_write_access_in, open_append, append, set_crash_log, set_crash_file
  forward make_pipe_in, remove_in, remove_folder_in, rename_new_in, swap_in, link_in, symlink_in
  forward any_link_in, chmod_in, chown_in, set_times_in, flock, sync_filesystem, send_to_drive
  forward clone_file
}

fn main_with_acls() -> u8 {
  with FileInfo, FileControl = StoredAcls {} { main.main() }
}

pub fn with_acls(scene: fn()) {
  scenarios.run(main_with_acls, autostart: false, files: sales_files, scene)
}

pub table Acl | attribute: Str {
  access      | "system.posix_acl_access"
  default     | "system.posix_acl_default"
}

// Returns Linux's form of the mode 0755, with one user shut out.
fn acl_against(user: u32) -> List<u8> {
  var acl = List<u8>()
  acl.put_le32(2)
  for (tag, rights) in [(1, 7), (2, 0), (4, 5), (16, 5), (32, 5)] {
    acl.put_le16(u16(tag))
    acl.put_le16(u16(rights))
    acl.put_le32(if tag == 2 { user } else { 0xffff_ffff })
  }

  acl
}

fn handle_of(path: Str) -> OpenFile {
  here = io.Folder.open_to_edit(".")
  if here.stat(path)?.kind == some(:folder) { return here.subfolder(path).into_handle() }
  here.open_to_write(path, create: false).into_handle()
}

pub fn set_acl(path: Str, kind: Acl = :access, user: u32 = 1234) {
  acl = acl_against(user)
  expect on_disk(() => FileControl.set_attribute(handle_of(path), "user.{kind.attribute}", acl))
    == :done
}

pub fn has_acl_against(path: Str, user: u32) -> Bool {
  on_disk(() => FileInfo.get_attribute(handle_of(path), "user.{Acl.access.attribute}"))
    == :ok(acl_against(user))
}
