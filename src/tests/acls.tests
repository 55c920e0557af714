// The ACLs that are carried over, and those that hold up the switch.
import io
import server/scenarios { CommandResult, run_command, write_file }
import ./helpers { files_in, inode_of, named_in, on_disk, rights_of, set_rights }
import ./samples {
  linked_source, reshaped_sales, sales_reconciled, sales_summary, standby, switched,
  with_small_sales,
}
import ./steps { Step, build_sales, interrupt_at_each_moment, pause_at_each_moment, run_steps }
import ./stored_acls { Acl, has_acl_against, set_acl, with_acls }

test "a folder's ACL holds up the switch until it's dropped" with scenarios {
  with_acls(() => {
    before = files_in("sales")
    set_acl("sales/day=2027-01-05/region=eu")
    set_acl("sales", :default)
    expect run_command(build_sales) == CommandResult {
      exit_code: 1,
      stdout: "{sales_summary}{sales_reconciled}the new tree is in /here/{standby}\n",
      stderr: """
        reshape: /here/sales: it has a default ACL that would be lost, so switch needs --drop-folder-acls
        reshape: day=2027-01-05/region=eu: it has an ACL that would be lost, so switch needs --drop-folder-acls

        """,
    }

    expect run_command("switch sales").exit_code == 1 and files_in("sales") == before
    expect run_command("switch sales --drop-folder-acls")
      == CommandResult { stdout: "{sales_summary}{sales_reconciled}{switched}" }
    run_steps([:switch, :retire])
    expect files_in("sales") == reshaped_sales
  })
}

test "a late file beneath an ACL is kept until that's dropped" with scenarios {
  with_acls(() => {
    run_steps([:build, :switch])
    for day in ["01-05/region=eu", "01-06"] {
      write_file("{standby}/day=2027-{day}/d.csv", "id\n8\n")
    }

    set_acl("{standby}/day=2027-01-05", each(Acl.all))
    set_acl(standby, :default)
    command = each("switch sales", "retire sales")
    result = run_command(command)
    expect result.exit_code == 1 and named_in(result) == ["day=2027-01-05/region=eu/d.csv"]
    expect files_in("sales").size == reshaped_sales.size + 1
    expect run_command("{command} --drop-folder-acls").exit_code == 0
    run_steps([:retire])
    expect files_in("sales")["region=eu/month=2027-01/day=2027-01-05,d.csv"] == "id\n8\n"
  })
}

test "each ACL that a switch would lose is named once, and no other" with scenarios {
  folders: List<Text> = ["", "day=2027-01-05", "day=2027-01-05/region=eu", "day=2027-03-01"]
  kinds = folders.map(_ => each(List<Acl>(), [:access], [:default], [:access, :default]))
  is_built_first = each(false, true)
  with_acls(() => {
    write_file("sales/day=2027-01-05/region=eu/d.csv", "id\n8\n")
    write_file("sales/day=2027-03-01/_SUCCESS", "")  // This folder has no data file.
    if is_built_first { run_steps([:build]) }
    for at, folder in folders {
      for kind in kinds[at] { set_acl("sales/{folder}".trim_suffix("/"), kind) }
    }

    lower = [1, 2].filter(at => not kinds[at].is_empty()).map(at => copy folders[at])
    is_lost = kinds[0].has(:default) or not lower.is_empty()
    for step in if is_built_first { Step.all[1..2] } else { Step.all[..2] } {
      result = run_command(step.command)
      expect result.exit_code == if is_lost { 1 } else { 0 }
      expect named_in(result)
        == if kinds[0].has(:default) { ["/here/sales"] + lower } else { copy lower }
      expect result.stdout.contains("8 rows reconciled, in 4 of 4 files")
    }

    expect files_in("sales").has("day=2027-01-06/b.csv") == is_lost
  })
}

test "an ACL that's set at any moment before the exchange is kept or named" with scenarios {
  set_time_limit(10m)
  (folder, kind) =
    each(("sales", Acl.default), ("sales", Acl.access), ("sales/day=2027-01-06", Acl.access))
  with_acls(() => {
    on_disk(() => for day in ["01-05", "02-01"] { io.remove_tree("sales/day=2027-{day}") })
    run_steps([:build])
    (raced, was_set) = interrupt_at_each_moment("switch sales", () => {
      if inode_of("sales/day=2027-01-06") is none { return false }
      set_acl(folder, kind)
      true
    })

    if not was_set { return }
    if folder == "sales" and kind is :access and raced.exit_code == 0 {
      expect has_acl_against("sales", 1234) and has_acl_against("sales/region=us", 1234)
      return
    }

    expect raced.exit_code == 1 and named_in(raced) is [named] and "/here/{folder}".ends_with(named)
  })
}

test "--drop-folder-acls excuses nothing else" with scenarios {
  with_acls(() => {
    set_acl("sales/day=2027-01-06")
    _ = run_command(build_sales)
    set_rights("sales/day=2027-01-06", 0o700, 0)
    result = run_command("switch sales --drop-folder-acls")
    expect named_in(result) == ["day=2027-01-06/b.csv"]
      and result.stdout.ends_with("not switched\n")
    set_rights("sales/day=2027-01-06", 0o755, 0)
    expect run_command("switch sales --drop-folder-acls").exit_code == 0
    write_file("{standby}/day=2027-01-06/_SUCCESS", "")
    expect named_in(run_command("retire sales --drop-folder-acls")) == ["day=2027-01-06/_SUCCESS"]
  })
}

test "an ACL that the top gets after the build is kept" with scenarios {
  with_acls(() => {
    run_steps([:build])
    set_acl("sales")
    run_steps([:switch])
    expect has_acl_against("sales", 1234)
  })
}

test "the ACLs that are carried over are the latest ones" with scenarios {
  (changed, carriers) = each(
    ("s", ["s", "s/k=x", "s/k=y"][..]),
    ("s/linked", ["s/k=x/linked"][..]),
    ("s/split", ["s/k=x/split", "s/k=y/split"][..]),
  )

  with_acls(() => {
    write_file("s/linked", "k\nx\n")
    write_file("s/split", "k\nx\ny\n")
    if each(false, true) { set_acl(changed, user: 1) }
    expect run_command("build s --by k").exit_code == 0
    set_acl(changed, user: 2)
    expect run_command("switch s{each("", " --drop-folder-acls")}").exit_code == 0
    expect carriers.all(path => has_acl_against(path, 2))
  })
}

// Only root, who runs these commands, may then enter. The group's bits also limit any ACL.
fn is_work_private() -> Bool { rights_of("sales.reshape") is (0o700, 0, _) }

test "the unswitched tree is no way around an ACL" with scenarios {
  with_acls(() => {
    set_acl("sales/day=2027-01-06")
    expect run_command(build_sales).exit_code == 1 and is_work_private()
    expect run_command("switch sales").exit_code == 1 and is_work_private()
    expect run_command("switch sales --drop-folder-acls").exit_code == 0
    expect rights_of("sales.reshape") == rights_of("sales")
  })
}

// An ACL can be set while no command is running, and can shut out the top's owner.
test "nobody else can ever enter the unswitched tree, whoever owns the top" with scenarios {
  set_time_limit(10m)
  step = each(Step.build, :switch)
  with_small_sales(() => {
    run_steps(Step.all[..Int(step)])
    set_rights("sales", 0o775, 50, 7)
    (_, was_safe) = pause_at_each_moment(step.command, _ => {
      inode_of(standby) is none or inode_of("sales/{linked_source}") is none or is_work_private()
    })

    expect was_safe != some(false)
  })
}

test "a work folder that was left open is closed by the next command" with scenarios {
  with_acls(() => {
    run_steps([:build])
    set_rights("sales.reshape", 0o755, 50, 7)
    set_acl("sales/day=2027-01-06")
    expect run_command(each(build_sales, "switch sales")).exit_code == 1 and is_work_private()
  })
}
