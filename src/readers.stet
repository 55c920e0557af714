// Searches for someone who could read a file in the new tree, and whom a folder's mode kept from it
// in the old one. It says nothing of writers, or of ACLs.
import file_details
import io
import unix { Metadata }
import ./names

const root = 0
const may_read = 4
const may_enter = 1

// Whom a mode lets into a folder, or lets read a file.
data Gate { user: Int, group: Int, admits_owner: Bool, admits_group: Bool, admits_others: Bool }

fn Gate.of(metadata: Metadata) -> Gate {
  right = if metadata.kind is :folder { may_enter } else { may_read }
  Gate {
    user: metadata.user,
    group: metadata.group,
    admits_owner: ((metadata.mode >> 6) & right) != 0,
    admits_group: ((metadata.mode >> 3) & right) != 0,
    admits_others: (metadata.mode & right) != 0,
  }
}

fn Gate.at(tree: io.Folder, path: Str) -> Gate {
  Gate.of(file_details.metadata_in(tree, path) else fail tree.error(path, :missing))
}

// A `user` of none is someone who owns nothing.
fn Gate.admits(self, user: Int?, is_member: Bool) -> Bool {
  if user == some(@user) {
    @admits_owner
  } else if is_member {
    @admits_group
  } else {
    @admits_others
  }
}

// Whether this user could pass all of `gates` and be stopped by `guard`. Anyone may be in any
// group, and each group matters only to its own gates.
fn could_be_stopped(user: Int?, gates: [Gate], guard: Gate) -> Bool {
  claim every reader: Int, groups: Set<Int> {
    if stands_for(user, reader, gates, guard) and is_stopped(reader, groups, gates, guard) {
      result
    }
  }

  (gates.map(gate => gate.group) + [guard.group]).all(group => {
    [false, true].any(is_member => {
      gates.all(gate => gate.group != group or gate.admits(user, is_member))
        and (guard.group != group or not guard.admits(user, is_member))
    })
  })
}

pub data Exposed { folder: Text, user: Int?, is_own_file: Bool }

pub Exposed is Shown {
  fn text(self) -> Text {
    (whom, advice) = match @user {
      none => (copy "others", "restrict the file itself")
      some(user) if not @is_own_file => ("user {user}", "restrict the file itself")
      some(user) =>
        ("its owner, user {user},", "restrict the file and give it to root, or open up the folder")
    }

    "only the mode of {@folder} keeps {whom} from reading it, so {advice}"
  }
}

// Linux's rule, for a user who is in just these groups.
spec fn Gate.lets_through(self, user: Int, groups: Set<Int>) -> Bool {
  if user == @user { return @admits_owner }
  if groups.has(@group) { @admits_group } else { @admits_others }
}

spec fn is_stopped(user: Int, groups: Set<Int>, gates: [Gate], guard: Gate) -> Bool {
  (every gate in gates { gate.lets_through(user, groups) }) and not guard.lets_through(user, groups)
}

spec fn stands_for(user: Int?, reader: Int, gates: [Gate], guard: Gate) -> Bool {
  user == some(reader)
    or (user is none and reader != guard.user and every gate in gates { gate.user != reader })
}

// Looks for someone who could read the file by way of `new_folders`, and whom one of `old_folders`
// keeps out.
fn exposure(file: Gate, new_folders: [Gate], old_folders: [(Text, Gate)]) -> Exposed? {
  // If it finds nobody, then no user but root gains the file, whichever groups they're in.
  claim every user: Int, groups: Set<Int> {
    if result is none
        and user != 0
        and file.lets_through(user, groups)
        and (every gate in new_folders { gate.lets_through(user, groups) }) {
      every folder in old_folders { folder.1.lets_through(user, groups) }
    }
  }

  gates = [file] + new_folders

  // The file's owner comes first, since restricting the file doesn't stop them.
  users = [some(file.user), none]
    + new_folders.map(gate => some(gate.user))
    + old_folders.map(((_, guard)) => some(guard.user))
  for at, user in users {
    invariant every tried in users[..at] {
      tried == some(root)
        or every folder in old_folders { not could_be_stopped(tried, gates, folder.1) }
    }

    if user == some(root) { continue }
    for (folder, guard) in old_folders {
      if could_be_stopped(user, gates, guard) {
        return Exposed { folder, user, is_own_file: user == some(file.user) }
      }
    }
  }

  none
}

// Until the switch, the new folders all have the old top's permissions. So this fails for a file
// that only a stricter folder protects.
pub fn require_not_exposed_under_old_top(tree: io.Folder, path: Str) {
  top = Gate.of(file_details.metadata_of(tree))
  if exposure(Gate.at(tree, path), [top], guards_of(tree, path)) is some(exposed) { fail exposed }
}

// After the switch, the live tree's folders can differ from the old top and from each other. So
// this goes by the ones on the way to `new_path`. Any that's yet to be made will be like the top.
pub fn require_not_exposed_in_live_tree(
  live_tree: io.Folder,
  new_path: Str,
  new_file: Metadata,
  old_tree: io.Folder,
  old_path: Str,
) {
  lower =
    names.folders_of(new_path).filter_map(folder => file_details.metadata_in(live_tree, folder))
  new_folders = ([file_details.metadata_of(live_tree)] + lower).map(folder => Gate.of(folder))
  if exposure(Gate.of(new_file), new_folders, guards_of(old_tree, old_path)) is some(exposed) {
    fail exposed
  }
}

fn guards_of(tree: io.Folder, path: Str) -> List<(Text, Gate)> {
  names.folders_of(path).map(folder => (copy folder, Gate.at(tree, folder)))
}
