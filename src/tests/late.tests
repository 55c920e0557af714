// Files that reach the old tree, or change there, after the switch.
import io
import server/scenarios { CommandResult, remove_file, run_command, write_file }
import ./helpers { files_in, inode_of, on_disk, said_of_keys }
import ./samples {
  late_payroll, reshaped_sales, standby, switched, with_late_payroll, with_switched_sales,
}
import ./steps { kill_at_each_moment }

test "a late file is added to the live tree, and replaces nothing there" with scenarios {
  with_switched_sales(() => {
    write_file("sales/region=eu/month=2027-03/day=2027-03-01,d.csv", "id\n8\n")
    write_file("{standby}/day=2027-03-01/d.csv", "id,region\n9,eu\n10,us\n")
    expect run_command("switch sales")
      == CommandResult { stdout: "{switched}included day=2027-03-01/d.csv, which arrived late\n" }
    live = files_in("sales")
    expect live["region=eu/month=2027-03/day=2027-03-01,d.csv"] == "id\n8\n"
    expect live["region=eu/month=2027-03/day=2027-03-01,d~2.csv"] == "id,region\n9,eu\n"
    expect live["region=us/month=2027-03/day=2027-03-01,d.csv"] == "id,region\n10,us\n"
  })
}

test "a file that's renamed late isn't added a second time" with scenarios {
  with_switched_sales(() => {
    on_disk(() => io.rename("{standby}/day=2027-01-06/b.csv", "{standby}/day=2027-01-06/z.csv"))
    result = run_command("switch sales")
    expect result.exit_code == 1
      and result.stderr.contains("z.csv: it arrived late, and may repeat")
    expect files_in("sales") == reshaped_sales
  })
}

test "a renamed file isn't added again when its old name is reused" with scenarios {
  with_switched_sales(() => {
    on_disk(() => io.rename("{standby}/day=2027-01-06/b.csv", "{standby}/day=2027-01-06/z.csv"))
    write_file("{standby}/day=2027-01-06/b.csv", "id,region\n")
    result = run_command(each("switch sales", "retire sales"))
    expect result.exit_code == 1 and files_in("sales") == reshaped_sales
    expect result.stderr.contains("z.csv: it arrived late, and may be day=2027-01-06/b.csv under")
  })
}

test "a file that's copied and then emptied isn't added a second time" with scenarios {
  with_switched_sales(() => {
    on_disk(() => {
      io.copy_file("{standby}/day=2027-02-01/c.csv", "{standby}/day=2027-02-01/z.csv")
      io.open_to_write("{standby}/day=2027-02-01/c.csv").resize(0)
    })

    result = run_command(each("switch sales", "retire sales"))
    expect files_in("sales") == reshaped_sales
    expect result.exit_code == 1
      and result.stderr.contains("z.csv: it arrived late, and may repeat")
  })
}

test "a writer that still uses the old nesting is noticed" with scenarios {
  with_switched_sales(() => {
    write_file("sales/day=2027-03-01/region=eu/d.csv", "id\n8\n")
    expect run_command("switch sales").stderr
      .contains("d.csv: it's in the live tree but not in its")
  })
}

test "retire first includes a late file" with scenarios {
  with_switched_sales(() => {
    write_file("{standby}/day=2027-03-01/region=eu/d.csv", "id\n8\n")
    expect run_command("retire sales").exit_code == 0
    expect files_in("sales")["region=eu/month=2027-03/day=2027-03-01,d.csv"] == "id\n8\n"
  })
}

test "a late file gets the warnings about its keys" with scenarios {
  with_switched_sales(() => {
    write_file("{standby}/region=eu/late.csv", "id,region\n8,us\n")
    result = run_command(each("switch sales", "retire sales"))
    expect result.exit_code == 0
    expect result.stderr == "reshape: the path overrules a cell that disagrees with it in 1 row\n"
    expect result.stdout.contains("late.csv, which arrived late\nmonth is missing in 1 row\n")
    expect not result.stdout.contains("region is")
  })
}

test "a merged file is reported if its originals go after it was included" with scenarios {
  with_switched_sales(() => {
    merged = "{standby}/day=2027-01-06/merged.csv"
    write_file(merged, "id,region\n3,us\n8,us\n")
    expect run_command("switch sales").exit_code == 0
    remove_file("{standby}/day=2027-01-06/b.csv")
    result = run_command("retire sales")
    expect result.exit_code == 1 and result.stderr.contains("merged.csv: it was included late")
    expect result.stderr.contains("region=us/month=2027-01/day=2027-01-06,merged.csv")
    remove_file(merged)
    expect run_command("retire sales").exit_code == 0
  })
}

test "rows added to a linked file after the switch are in both trees" with scenarios {
  with_switched_sales(() => {
    on_disk(() => io.append_lines("{standby}/day=2027-01-05/region=eu/a.csv", "8\n"))
    expect run_command("retire sales").exit_code == 0
    expect files_in("sales")["region=eu/month=2027-01/day=2027-01-05,a.csv"] == "id\n1\n2\n8\n"
  })
}

test "a late file that a killed command didn't get in gets its warnings from the next"
    with scenarios {
  set_time_limit(10m)
  with_late_payroll(0o700, () => {
    write_file(late_payroll, "id,region\n2,us\n")
    _ = kill_at_each_moment("retire s")
    if inode_of("s/region=hr/pay.csv") is not none { return }
    result = run_command(each("switch s", "retire s"))
    expect result.exit_code == 0 and result.stdout.count("included region=hr/pay.csv") == 1
    expect said_of_keys(result)
      == ["reshape: the path overrules a cell that disagrees with it in 1 row"]
  })
}
