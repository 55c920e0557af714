// Reads the mode, owner, group and access ACL of a file or folder, and copies them to another.
import file_details
import io
import unix { FileInfo, Metadata }
import ./acls
import ./report

pub data Rights { mode: Int, user: Int, group: Int, acl: List<u8>? = none }

// Returns none if nothing has that path, or it can't be opened.
pub fn Rights.of(folder: io.Folder, path: Str) -> Rights? {
  metadata = try file_details.metadata_in(folder, path)
  :done(acl) = report.attempt(() => acl_of(folder, path, metadata)) else return none
  Rights { mode: metadata.mode, user: metadata.user, group: metadata.group, acl }
}

// Returns none if nothing has that path.
pub fn owner_of(folder: io.Folder, path: Str) -> Int? {
  file_details.metadata_in(folder, path)?.user
}

fn acl_of(folder: io.Folder, path: Str, metadata: Metadata) -> List<u8>? {
  handle = if metadata.kind is :folder {
    folder.subfolder(path).into_handle()
  } else {
    folder.open(path).into_handle()
  }

  match FileInfo.get_attribute(handle, acls.access_acl) {
    :ok(acl) => acl
    :failed(:missing | :unsupported) => none
    :failed(reason) => fail folder.error(path, reason)
  }
}

pub data OwnerLost { user: Int }

pub OwnerLost is Shown {
  fn text(self) -> Text {
    "its owner can't be kept, since only root may give what's new to user {@user}, so run this as root"
  }
}

pub type Owner = kept | lost

// The library's copy passes over an owner that this user may not set, and doesn't say so.
fn Owner.after_copy(from: Metadata, to: Metadata) -> Owner {
  if to.user == from.user { :kept } else { :lost }
}

// `from` is in the old tree, so this changes only `to`.
pub fn copy_to_file(from: io.File, to: io.File) {
  claim before file_details.copy_permissions<io.File, io.File>(_, changed, _) {
    changed.name == to.name
  }

  claim never uses files except [files.read, file_details.copy_permissions]

  is_copied = file_details.copy_permissions(from, to)
  wanted = file_details.metadata_of(from)
  if Owner.after_copy(wanted, file_details.metadata_of(to)) is :lost {
    fail OwnerLost { user: wanted.user }
  }

  if not is_copied { fail from.error(:denied) }
}

// The same, for a folder. A piece can be made again, but a folder has to be mended where it is. So
// a lost owner is an answer here and not a failure, and the rest is still copied if it can be.
pub fn copy_to_folder(from: io.Folder, to: io.Folder) -> Owner {
  claim before file_details.copy_permissions<io.Folder, io.Folder>(_, changed, _) {
    changed.name == to.name
  }

  claim before file_details.set_metadata<io.Folder>(changed, _, _, _, _, _, _) {
    changed.name == to.name
  }

  claim never uses files except [
    files.read,
    file_details.copy_permissions,
    file_details.set_metadata,
  ]

  is_copied = file_details.copy_permissions(from, to) catch io.Error { reason: :denied, .. } {
    false
  }

  wanted = file_details.metadata_of(from)

  // That left out the set-group-ID and sticky bits.
  if is_copied { file_details.set_metadata(to, mode: wanted.mode) }
  owner = Owner.after_copy(wanted, file_details.metadata_of(to))
  if owner is :kept and not is_copied { fail from.error("", :denied) }
  owner
}

// Shuts everyone but `user` out of the folder. With this mode, an ACL grants nothing either.
pub fn make_private(folder: io.Folder, user: Int) {
  claim before file_details.set_metadata<io.Folder>(changed, _, _, _, _, _, _) {
    changed.name == folder.name
  }

  claim never uses files except [files.read, file_details.set_metadata]

  file_details.set_metadata(folder, mode: 0o700, user: user)
}
