// Gives what's new the same readers and writers as what it replaces.
import file_details
import io
import unix { FileInfo, Metadata }
import ./acls
import ./names
import ./report

pub data Rights { mode: Int, user: Int, group: Int, acl: List<u8>? = none }

// Returns none if nothing has that path, or it can't be opened.
pub fn Rights.of(folder: io.Folder, path: Str) -> Rights? {
  metadata = try file_details.metadata_in(folder, path)
  :done(acl) = report.attempt(() => acl_of(folder, path, metadata)) else return none
  Rights { mode: metadata.mode, user: metadata.user, group: metadata.group, acl }
}

// Returns none if nothing has that path.
pub fn owner_of(folder: io.Folder, path: Str) -> Int? {
  file_details.metadata_in(folder, path)?.user
}

fn acl_of(folder: io.Folder, path: Str, metadata: Metadata) -> List<u8>? {
  handle = if metadata.kind is :folder {
    folder.subfolder(path).into_handle()
  } else {
    folder.open(path).into_handle()
  }

  match FileInfo.get_attribute(handle, acls.access_acl) {
    :ok(acl) => acl
    :failed(:missing | :unsupported) => none
    :failed(reason) => fail folder.error(path, reason)
  }
}

pub data OwnerLost { user: Int }

pub OwnerLost is Shown {
  fn text(self) -> Text {
    "its owner can't be kept, since only root may give what's new to user {@user}, so run this as root"
  }
}

// The library's copy passes over an owner that this user may not set, and doesn't say so.
fn require_same_owner(from: Metadata, to: Metadata) {
  if to.user != from.user { fail OwnerLost { user: from.user } }
}

// `from` is in the old tree, so this changes only `to`.
pub fn copy_to_file(from: io.File, to: io.File) {
  claim before file_details.copy_permissions<io.File, io.File>(_, changed, _) {
    changed.name == to.name
  }

  claim never uses files except [files.read, file_details.copy_permissions]

  is_copied = file_details.copy_permissions(from, to)
  require_same_owner(file_details.metadata_of(from), file_details.metadata_of(to))
  if not is_copied { fail from.error(:denied) }
}

// The same, for a folder. If just the owner is lost, the rest has been copied.
pub fn copy_to_folder(from: io.Folder, to: io.Folder) {
  claim before file_details.copy_permissions<io.Folder, io.Folder>(_, changed, _) {
    changed.name == to.name
  }

  claim before file_details.set_metadata<io.Folder>(changed, _, _, _, _, _, _) {
    changed.name == to.name
  }

  claim never uses files except [
    files.read,
    file_details.copy_permissions,
    file_details.set_metadata,
  ]

  is_copied = file_details.copy_permissions(from, to) catch io.Error { reason: :denied, .. } {
    false
  }

  wanted = file_details.metadata_of(from)

  // That left out the set-group-ID and sticky bits.
  if is_copied { file_details.set_metadata(to, mode: wanted.mode) }
  require_same_owner(wanted, file_details.metadata_of(to))
  if not is_copied { fail from.error("", :denied) }
}

// Shuts everyone but `user` out of the folder. With this mode, an ACL grants nothing either.
pub fn make_private(folder: io.Folder, user: Int) {
  claim before file_details.set_metadata<io.Folder>(changed, _, _, _, _, _, _) {
    changed.name == folder.name
  }

  claim never uses files except [files.read, file_details.set_metadata]

  file_details.set_metadata(folder, mode: 0o700, user: user)
}

const may_read = 4
const may_enter = 1

// Whether the mode gives this right to someone who isn't the owner, and is in just these groups.
fn allows(metadata: Metadata, groups: [Int], right: Int) -> Bool {
  bits = if groups.has(metadata.group) { metadata.mode >> 3 } else { metadata.mode }
  (bits & right) != 0
}

// Returns each choice of these groups that a reader could be in.
fn memberships(groups: [Int]) -> List<List<Int>> {
  var choices: List<List<Int>> = [[]]
  for group in groups { choices += choices.map(chosen => chosen + [group]) }
  choices
}

pub data Exposed { folder: Text }

pub Exposed is Shown {
  fn text(self) -> Text {
    "only the mode of {@folder} keeps others from reading it, so restrict the file itself"
  }
}

// The new folders all get the top's permissions, since each mixes files from several old ones. So
// this fails for a file that only a stricter folder protects.
pub fn require_not_exposed(tree: io.Folder, path: Str) {
  top = file_details.metadata_of(tree)
  file = file_details.metadata_in(tree, path) else fail tree.error(path, :missing)
  var folder = names.folder_of(path)
  while not folder.is_empty() {
    between = file_details.metadata_in(tree, folder) else fail tree.error(folder, :missing)
    for groups in memberships([top.group, between.group, file.group]) {
      could_read = allows(top, groups, may_enter) and allows(file, groups, may_read)
      if could_read and not allows(between, groups, may_enter) { fail Exposed { folder } }
    }

    folder = names.folder_of(folder)
  }
}
