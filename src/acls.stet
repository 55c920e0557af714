// The POSIX ACLs that the new tree doesn't get: those of lower folders, since each new folder mixes
// files from several old ones, and the top's default ACL.
import file_details
import io
import ./listing { Listing }
import ./names
import ./report { Problem }

pub const access_acl: Str = "system.posix_acl_access"
const default_acl: Str = "system.posix_acl_default"

fn has_acl(folder: io.Folder, kinds: [Str]) -> Bool {
  attributes = file_details.attributes(folder) catch io.Error { reason: :unsupported, .. } {
    return false
  }

  attributes.any(name => kinds.any(kind => name == kind.bytes))
}

// Returns the folders that have an ACL, and one of these files beneath them. The top isn't one.
pub fn folders_above(tree: io.Folder, files: [Text]) -> List<Text> {
  var folders = Set<Text>()
  for path in files {
    for folder in names.folders_of(path) {
      if folders.has(folder) { break }  // Those above it have been added too.
      folders.add(folder)
    }
  }

  folders.keys().sorted().filter(folder => {
    // If a writer has taken the folder away, its files are reported instead.
    opened = tree.subfolder(folder) catch io.Error { reason: :missing | :not_folder | :link, .. } {
      return false
    }

    has_acl(opened, [access_acl, default_acl])
  })
}

// Whether this listing's folders have been looked at, and none had an ACL to lose.
pub spec fn were_none_in(listing: Listing) -> Bool {
  any at_risk(_, _, listed) returned found { identical(listed, listing) and found.is_empty() }
}

// Names each folder whose ACL a switch would lose. `top` is what to call the tree itself.
pub fn at_risk(tree: io.Folder, top: Str, listing: Listing) -> List<Problem> {
  risk = "that would be lost, so switch needs --drop-folder-acls"
  var problems = List<Problem>()
  if has_acl(tree, [default_acl]) {
    problems.push(Problem { path: top, reason: "it has a default ACL {risk}" })
  }

  for path in folders_above(tree, listing.files.keys()) {
    problems.push(Problem { path, reason: "it has an ACL {risk}" })
  }

  problems
}
