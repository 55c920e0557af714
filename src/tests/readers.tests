// Nobody gains a file that a folder's mode kept from them.
import file_details
import io
import server/scenarios { main_host, run_command, write_file }
import /src/names
import ./helpers {
  files_in, inode_of, named_in, on_disk, owners_in, rights_of, set_rights, with_empty_disk,
  with_files,
}
import ./samples {
  late_payroll, reshaped_sales, split_source, standby, with_late_payroll, with_sales,
  with_small_sales,
}
import ./steps { build_sales, interrupt_at_each_moment, kill_at_each_moment, run_steps }

test "a file that only its folder keeps private isn't exposed" with scenarios {
  with_sales(() => {
    on_disk(() => file_details.chmod("sales/day=2027-01-05", each(0o700, 0o750)))
    result = run_command(build_sales)
    expect result.exit_code == 1
      and result.stderr.contains("a.csv: only the mode of day=2027-01-05 ")
    expect not files_in(standby).any((path, _) => path.ends_with("a.csv"))
    on_disk(() => file_details.chmod("sales/day=2027-01-05/region=eu/a.csv", 0o600))
    expect run_command(build_sales).exit_code == 0 and files_in(standby) == reshaped_sales
  })
}

test "a file isn't exposed to its own group either" with scenarios {
  with_sales(() => {
    on_disk(() => {
      file_details.chown("sales/day=2027-01-06/b.csv", none, 50)
      file_details.chmod("sales/day=2027-01-06/b.csv", 0o640)
      file_details.chmod("sales/day=2027-01-06", 0o750)
    })

    expect run_command(build_sales).stderr.contains("b.csv: only the mode of day=2027-01-06 ")
  })
}

test "a file isn't exposed to someone who's in two groups" with scenarios {
  with_sales(() => {
    set_rights("sales", 0o750, 50)
    set_rights("sales/day=2027-01-06", 0o700, 50)
    set_rights("sales/day=2027-01-06/b.csv", 0o640, 51)
    expect run_command(build_sales).stderr.contains("b.csv: only the mode of day=2027-01-06 ")
  })
}

test "a file that's made private after the build stays private" with scenarios {
  with_sales(() => {
    run_steps([:build])
    set_rights("sales/day=2027-02-01/c.csv", 0o600, 0)
    run_steps([:switch])
    expect rights_of("sales/region=eu/month=2027-02/day=2027-02-01,c.csv") == (0o600, 0, 0)
  })
}

test "permissions have the same effect whether they change before the build or after"
    with scenarios {
  changed = each("", "/k=x", "/k=x/linked", "/split")
  (mode, user, group) = each((0o700, 0, 0), (0o775, 0, 0), (0o755, 7, 0), (0o755, 0, 50))
  with_empty_disk(() => {
    outcomes = ["before", "after"].map(tree => {
      write_file("{tree}/k=x/linked", "id\n1\n")
      write_file("{tree}/split", "k\nx\ny\n")
      set_rights("{tree}{changed}", 0o755, 0)
      if tree == "after" { expect run_command("build {tree} --by k").exit_code == 0 }
      set_rights("{tree}{changed}", mode, group, user)
      if tree == "before" { _ = run_command("build {tree} --by k") }
      result = run_command("switch {tree}")
      paths = ["", ".reshape", "/k=x"].map(path => "{tree}{path}")
        + files_in(tree).keys().map(path => "{tree}/{path}")
      (result.exit_code, result.stderr, paths.map(path => rights_of(path)))
    })

    expect outcomes[0] == outcomes[1]
  })
}

table Audience | mode: Int {
  everyone     | 0o755
  members      | 0o750
  nobody       | 0o700
  outsiders    | 0o705
}

fn Audience.admits(self, is_member: Bool) -> Bool {
  self is :everyone or self == if is_member { :members } else { :outsiders }
}

test "a switch is held up just when it would give a file a new reader" with scenarios {
  // These are for the top, a folder and its file.
  audiences = [each(Audience.all), each(Audience.all), each(Audience.all)]
  groups = [0, each(0..2), each(0..3)]
  with_small_sales(() => {
    paths: List<Text> = ["sales", "sales/{names.folder_of(split_source)}", "sales/{split_source}"]
    for at, path in paths { set_rights(path, audiences[at].mode, groups[at]) }
    _ = run_command(build_sales)

    // A reader has a bit for each group that they're in.
    var has_new_reader = false
    for reader in 0..8 {
      passes = List.filled_by(3, at => audiences[at].admits(((reader >> groups[at]) & 1) == 1))
      if passes == [true, false, true] { has_new_reader = true }
    }

    expect run_command("switch sales").exit_code == if has_new_reader { 1 } else { 0 }
  })
}

fn with_payroll(scene: fn()) {
  files: [(Str, [u8])] = [("s/region=eu/a.csv", "id\n1\n"), ("s/region=hr/pay.csv", "id\n2\n")]
  with_files(files, () => {
    set_rights("s/region=hr", 0o700, 0)
    scene()
  })
}

// Each command has to report pay.csv for this reason, until it's root's alone.
fn check_payroll_is_held(reason: Str) {
  for command in ["plan s --by region", "build s --by region", "switch s"] {
    result = run_command(command)
    expect result.exit_code == 1
    expect result.stderr == "reshape: region=hr/pay.csv: only the mode of region=hr {reason}\n"
  }

  set_rights("s/region=hr/pay.csv", 0o600, 0)
  expect run_command("switch s").exit_code == 0
}

test "the top's owner doesn't gain a file that root's folder kept from them" with scenarios {
  with_payroll(() => {
    set_rights("s", 0o700, 0, 1001)
    set_rights("s/region=hr/pay.csv", 0o644, 0)
    check_payroll_is_held("keeps user 1001 from reading it, so restrict the file itself")
  })
}

test "a file's owner doesn't gain it if root's folder kept it from them" with scenarios {
  with_payroll(() => {
    set_rights("s", 0o755, 0)
    set_rights("s/region=hr/pay.csv", each(0o600, 0o644), 0, 1002)
    check_payroll_is_held(
      "keeps its owner, user 1002, from reading it, so restrict the file and give it to root, or open up the folder"
    )
  })
}

// Returns the readers who may enter each of these folders and read this file. A reader is one of
// the users 1 to 3, with a bit for each of the groups 0 and 1 that they're in.
fn readers_of(folders: [Str], file: Str) -> Set<(Int, Int)> {
  steps = folders.map(folder => (rights_of(folder), 1)) + [(rights_of(file), 4)]
  var readers = Set<(Int, Int)>()
  for user in 1..=3 {
    for groups in 0..4 {
      passes = steps.all((((mode, owner, group), right)) => {
        shift = if user == owner { 6 } else if ((groups >> group) & 1) == 1 { 3 } else { 0 }
        ((mode >> shift) & right) != 0
      })

      if passes { readers.add((user, groups)) }
    }
  }

  readers
}

test "whoever owns what, a switch is held up just when someone would gain a file, and the advice works"
    with scenarios {
  set_time_limit(10m)
  (top_mode, top_owner) = (each(0o755, 0o750, 0o700), each(0..2))
  (folder_mode, folder_owner) = (each(0o755, 0o750, 0o700, 0o075), each(0..3))
  (file_mode, file_owner, file_group) = (each(0o644, 0o640, 0o600, 0o044), each(0..3), each(0..2))
  with_files([("s/k=x/a", "id\n1\n")], () => {
    main_host().edit_disk(disk => disk.ignores_modes = true)
    set_rights("s", top_mode, 0, top_owner)
    set_rights("s/k=x", folder_mode, 0, folder_owner)
    set_rights("s/k=x/a", file_mode, file_group, file_owner)
    before = readers_of(["s", "s/k=x"], "s/k=x/a")
    built = run_command("build s --by k")
    expect built.exit_code == if before.has_all(readers_of(["s"], "s/k=x/a")) { 0 } else { 1 }
    if built.exit_code == 1 {
      expect run_command("switch s").stdout.ends_with("not switched\n")
      owner = if built.stderr.contains("give it to root") { 0 } else { file_owner }
      set_rights("s/k=x/a", file_mode & 0o700, file_group, owner)
    }

    expect run_command("switch s").exit_code == 0
    expect before.has_all(readers_of(["s", "s/k=x"], "s/k=x/a"))
  })
}

test "a private late file isn't made public when the old tree is closed and the live one is open"
    with scenarios {
  with_late_payroll(each(0o755, 0o700), () => {
    set_rights("s.reshape/standby", 0o700, 0)
    set_rights("s", 0o755, 0)
    write_file("s.reshape/standby/region=eu/b.csv", "id\n3\n")
    result = run_command(each("switch s", "retire s"))
    expect result.exit_code == 1 and inode_of(late_payroll) is not none
    expect result.stderr
      == "reshape: region=hr/pay.csv: only the mode of region=hr keeps others from reading it, so restrict the file itself\n"
    expect files_in("s").keys() == ["region=eu/a.csv", "region=eu/b.csv"]
  })
}

test "a late file is held back just when someone would gain it in the live tree as that is now"
    with scenarios {
  set_time_limit(10m)
  (old_mode, live_mode, live_owner) = (each(0o755, 0o700), each(0o755, 0o750, 0o700), each(0..2))
  (folder_mode, file_mode, file_owner) = (each(0o755, 0o750, 0o700), each(0o644, 0o600), each(0, 2))
  target = each(none, some((0o755, 0)), some((0o750, 0)), some((0o700, 0)), some((0o700, 1)))
  keys = each(["y"][..], ["z", "y"][..])
  with_files([("s/k=z/j=1/a", "id\n1\n")], () => {
    for command in ["build s --by k,j", "switch s"] { expect run_command(command).exit_code == 0 }
    (folder, late) = ("s.reshape/standby/j=1", "s.reshape/standby/j=1/b")
    write_file(late, "k\n{keys.join("\n")}\n")
    set_rights(late, file_mode, 0, file_owner)
    set_rights(folder, folder_mode, 0)
    set_rights("s.reshape/standby", old_mode, 0)
    set_rights("s", live_mode, 0, live_owner)

    // Nobody can read the piece for z, so only the way to the one for y matters.
    set_rights("s/k=z/j=1", 0o700, 0)
    var way_in: List<Str> = ["s"]
    if target is some((mode, owner)) {
      on_disk(() => io.make_folders("s/k=y"))
      set_rights("s/k=y", mode, 0, owner)
      way_in.push("s/k=y")
    }

    before = readers_of([folder], late)
    is_safe = before.has_all(readers_of(way_in, late))
    result = run_command("retire s")
    if is_safe {
      expect result.exit_code == 0
      expect before.has_all(readers_of(["s", "s/k=y", "s/k=y/j=1"], "s/k=y/j=1/b"))
    } else {
      expect result.exit_code == 1 and named_in(result) == ["j=1/b"]
      expect files_in("s").size == 1 and inode_of(late) is not none
    }
  })
}

test "a late file isn't made public by a live tree that's opened up after a killed retire"
    with scenarios {
  set_time_limit(10m)
  with_late_payroll(0o700, () => {
    _ = kill_at_each_moment("retire s")
    if inode_of("s/region=hr/pay.csv") is not none { return }
    for path, _ in owners_in("s") { set_rights(path, 0o755, 0) }
    result = run_command(each("switch s", "retire s"))
    expect result.exit_code == 1 and named_in(result) == ["region=hr/pay.csv"]
    expect files_in("s").size == 1 and inode_of(late_payroll) is not none
  })
}

test "a top that's opened up at any moment of a switch gives nobody a private file" with scenarios {
  set_time_limit(10m)
  with_payroll(() => {
    set_rights("s", 0o700, 0)
    expect run_command("build s --by region").exit_code == 0
    old_inode = inode_of("s")
    _ = interrupt_at_each_moment("switch s", () => {
      if inode_of("s") != old_inode { return false }
      set_rights("s", 0o755, 0)
      true
    })

    expect readers_of(["s", "s/region=hr"], "s/region=hr/pay.csv").is_empty()
  })
}
