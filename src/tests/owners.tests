// Who owns the new tree, whoever runs each step.
import server/scenarios { CommandResult, main_host, run_command, write_file }
import ./helpers {
  files_in, inode_of, named_in, owner_of, owners_in, rights_of, set_rights, with_empty_disk,
  with_files,
}
import ./samples { split_source, standby, with_small_sales }
import ./steps { Step, interrupt_at_each_moment, run_steps }

const tree_owner = 1001
const member = 1002
const team = 50

// Runs a command as a member of the team. Only root may give a file away.
fn run_as(user: Int, command: Str) -> CommandResult {
  main_host().edit_disk(disk => (disk.user, disk.group) = (user, team))
  result = run_command(command)
  main_host().edit_disk(disk => (disk.user, disk.group) = (0, 0))
  result
}

fn with_team_tree(scene: fn()) {
  files: [(Str, [u8])] = [("s/day=1/a.csv", "id,region\n1,eu\n2,us\n")]
  with_files(files, () => {
    for folder in ["s", "s/day=1"] { set_rights(folder, 0o770, team, tree_owner) }
    set_rights("s/day=1/a.csv", 0o640, team, tree_owner)
    scene()
  })
}

const owner_lost =
  "its owner can't be kept, since only root may give what's new to user 1001, so run this as root"

test "a member of the group can't take the tree from its owner, and root can finish the job"
    with scenarios {
  with_team_tree(() => {
    for command in ["build s --by region", "switch s"] {
      result = run_as(member, command)
      expect result.exit_code == 1
      expect result.stderr == "reshape: day=1/a.csv: {owner_lost}\nreshape: /here/s: {owner_lost}\n"
    }

    expect files_in("s").keys() == ["day=1/a.csv"]
    for command in ["switch s", "retire s"] { expect run_command(command).exit_code == 0 }
    for folder in ["s", "s/region=eu"] { expect rights_of(folder) == (0o770, tree_owner, team) }
    expect rights_of("s/region=eu/day=1,a.csv") == (0o640, tree_owner, team)
  })
}

test "the top's owner can link someone else's file, but can't split it" with scenarios {
  with_team_tree(() => {
    for folder in ["s", "s/day=1"] { set_rights(folder, 0o770, team, member) }
    result = run_as(member, "build s --by region")
    expect result.exit_code == 1 and result.stderr == "reshape: day=1/a.csv: {owner_lost}\n"
    for command in ["abandon s", "build s --by day", "switch s", "retire s"] {
      expect run_as(member, command).exit_code == 0
    }

    expect owner_of("s/day=1/a.csv") == tree_owner
  })
}

test "whoever runs each step, the owners are kept, and only a step that would lose one is held up"
    with scenarios {
  set_time_limit(10m)
  (top_owner, file_owner) = (each(tree_owner, member), each(tree_owner, member))
  (rows, is_split, needs_folder) =
    each(("x", false, false), ("z", false, true), ("x\ny", true, false), ("x\nz", true, true))
  (arrival, runners) = (each(Step.all), Step.all.map(_ => each(0, member)))
  file_needs_root = (is_split and file_owner != member) or (needs_folder and top_owner != member)
  with_empty_disk(() => {
    for key in ["x", "y"] { write_file("sales/k={key}/a", "id\n1\n") }
    for folder in ["", "/k=x", "/k=y"] { set_rights("sales{folder}", 0o775, team, top_owner) }
    _ = run_as(member, "build sales --by k")  // This lets both users into the work folder.

    var waits_for_root = top_owner != member
    for at, command in ["build sales --by k", "switch sales", "retire sales"] {
      old_tree = if Step.all[at] is :retire { standby } else { "sales" }
      if Step.all[at] == arrival {
        write_file("{old_tree}/b", "k\n{rows}\n")
        set_rights("{old_tree}/b", 0o664, team, file_owner)
        if file_needs_root { waits_for_root = true }
      }

      before = files_in(old_tree)
      if runners[at] == 0 { waits_for_root = false }
      expect run_as(runners[at], command).exit_code == if waits_for_root { 1 } else { 0 }
      if waits_for_root and Step.all[at] is not :build {
        expect files_in(old_tree) == before and run_command(command).exit_code == 0
        waits_for_root = false
      }
    }

    expect files_in("sales").size == if is_split { 4 } else { 3 }
    for path, owner in owners_in("sales") {
      expect owner == match path.last_bytes(2) {
        "/a" => 0
        "/b" => file_owner
        else => top_owner
      }
    }
  })
}

// A build by an earlier release can have left it like this.
test "a new tree with the wrong owners isn't switched until they've been mended" with scenarios {
  are_pieces = each(true, false)  // or else the folders
  with_team_tree(() => {
    _ = run_as(member, "build s --by region")
    expect run_command("build s --by region").exit_code == 0
    for path, _ in owners_in("s.reshape/standby") {
      if path.ends_with(".csv") == are_pieces { set_rights(path, rights_of(path).0, team, member) }
    }

    if each(false, true) {
      expect run_as(member, "switch s").exit_code == 1 and files_in("s").has("day=1/a.csv")
    }

    expect run_command("switch s").exit_code == 0
    expect owners_in("s").all((_, owner) => owner == tree_owner)
  })
}

test "an owner that changes at any moment before the exchange is kept or named" with scenarios {
  set_time_limit(10m)
  (changed, carrier) =
    each(("", ""), ("/{split_source}", "/region=eu/month=2027-02/day=2027-02-01,c.csv"))
  with_small_sales(() => {
    run_steps([:build])
    (raced, was_changed) = interrupt_at_each_moment("switch sales", () => {
      if inode_of("sales/{split_source}") is none { return false }
      set_rights("sales{changed}", rights_of("sales{changed}").0, 0, tree_owner)
      true
    })

    if not was_changed { return }
    if raced.exit_code == 0 {
      expect owner_of("sales{carrier}") == tree_owner
    } else {
      expect raced.exit_code == 1
        and named_in(raced) == [if changed == "" { "/here/sales" } else { split_source }]
    }
  })
}
