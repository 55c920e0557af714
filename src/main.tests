// The main job of each command. These tests run the real main on a simulated machine, and so do
// those in tests/, which has a file for each other subject.
import file_details
import io
import server/scenarios { CommandResult, main_host, remove_file, run_command, write_file }
import ./tests/helpers { files_in, inode_of, on_disk, stopped }
import ./tests/samples {
  reshaped_sales, sales_reconciled, sales_summary, standby, switched, with_sales,
  with_switched_sales,
}
import ./tests/steps { build_sales }

test "mistakes on the command line are refused" with scenarios {
  with_sales(() => {
    expect run_command("plan sales --by region,month")
      == stopped(2, "no path or header has the key month (for a date's, write month:KEY)")
    expect run_command("plan none --by region") == stopped(3, "none: no such file or folder")
    for options in ["--by a,a", "--by day --from a=b", "--by day --delimiter ab"] {
      expect run_command("plan sales {options}").exit_code == 2
    }
  })
}

test "build links the files that fit whole, and splits the rest" with scenarios {
  with_sales(() => {
    before = files_in("sales")
    for _ in 0..2 {
      expect run_command(build_sales) == CommandResult {
        stdout: "{sales_summary}{sales_reconciled}the new tree is in /here/{standby}\n",
      }

      expect files_in(standby) == reshaped_sales and files_in("sales") == before
    }

    expect inode_of("{standby}/region=eu/month=2027-01/day=2027-01-05,a.csv")
      == inode_of("sales/day=2027-01-05/region=eu/a.csv")
    expect inode_of("{standby}/region=us/month=2027-01/day=2027-01-06,b.csv")
      == inode_of("sales/day=2027-01-06/b.csv")
  })
}

test "a file can be split by the month of a column that's called month" with scenarios {
  with_sales(() => {
    write_file("raw/a.csv", "id,month\n1,2027-01-01\n2,2027-02-01\n")
    expect run_command("build raw --by month:month").exit_code == 0
    expect files_in("raw.reshape/standby").keys() == ["month=2027-01/a.csv", "month=2027-02/a.csv"]
  })
}

test "a build keeps the options that it began with" with scenarios {
  with_sales(() => {
    expect run_command("build sales --by regoin").exit_code == 2
    expect run_command("build ./sales/ --by region").exit_code == 0
    expect run_command(build_sales)
      == stopped(2, "/here/sales: a build with other options has begun, so abandon that first")
    expect run_command("build / --by region") == stopped(2, "the root folder can't be reshaped")
  })
}

test "another build follows what has arrived, changed and gone" with scenarios {
  with_sales(() => {
    expect run_command(build_sales).exit_code == 0
    write_file("sales/day=2027-03-01/region=eu/d.csv", "id\n8\n")
    on_disk(() => io.append_lines("sales/day=2027-01-06/b.csv", "9,eu\n"))
    remove_file("sales/day=2027-02-01/c.csv")
    expect run_command(build_sales).exit_code == 0
    expect files_in(standby) == Map.of_pairs([
      ("region=eu/month=2027-01/day=2027-01-05,a.csv", "id\n1\n2\n"),
      ("region=us/month=2027-01/day=2027-01-06,b.csv", "id,region\n3,us\n"),
      ("region=eu/month=2027-01/day=2027-01-06,b.csv", "id,region\n9,eu\n"),
      ("region=eu/month=2027-03/day=2027-03-01,d.csv", "id\n8\n"),
    ])
    expect inode_of("{standby}/region=") is none
  })
}

test "a damaged piece is noticed, and made again" with scenarios {
  with_sales(() => {
    expect run_command(build_sales).exit_code == 0
    write_file("{standby}/region=/month=2027-02/day=2027-02-01,c.csv", "id,region\n")
    result = run_command(build_sales)
    expect result.exit_code == 0 and files_in(standby) == reshaped_sales
    expect result.stderr.starts_with(
      "reshape: day=2027-02-01/c.csv: it has 4 rows, and the new tree has 3"
    )
  })
}

test "someone else's file in the new tree is reported, and kept" with scenarios {
  with_sales(() => {
    expect run_command(build_sales).exit_code == 0
    write_file("{standby}/early.csv", "id\n8\n")
    result = run_command(build_sales)
    expect result.exit_code == 1 and result.stderr.contains("early.csv: it isn't from the old tree")
    expect files_in(standby).has("early.csv")
  })
}

test "a top folder that's read-only is refused before anything is made" with scenarios {
  with_sales(() => {
    on_disk(() => file_details.chmod("sales", 0o555))
    expect run_command(build_sales) == stopped(2, "/here/sales: its owner may not write in it")
    expect inode_of("sales.reshape") is none
  })
}

test "switch exchanges the trees, and only once" with scenarios {
  with_sales(() => {
    before = files_in("sales")
    expect run_command("switch sales") == stopped(2, "/here/sales: build a new tree first")
    expect run_command(build_sales).exit_code == 0
    expect run_command("switch sales")
      == CommandResult { stdout: "{sales_summary}{sales_reconciled}{switched}" }
    expect run_command("switch sales") == CommandResult { stdout: switched }
    expect run_command(build_sales)
      == stopped(2, "/here/sales: it has been switched, so retire the old tree first")
    expect files_in("sales") == reshaped_sales and files_in(standby) == before
  })
}

test "nothing is switched while a file is left out" with scenarios {
  with_sales(() => {
    expect run_command(build_sales).exit_code == 0
    if each(true, false) {
      write_file("sales/x.csv", "id\n\"")
    } else {
      on_disk(() => file_details.make_symlink("day=2027-01-06/b.csv", "sales/x.csv"))
    }

    before = files_in("sales")
    result = run_command("switch sales")
    expect result.exit_code == 1 and result.stdout.ends_with("not switched\n")
    expect result.stderr.starts_with("reshape: x.csv: ") and files_in("sales") == before
  })
}

test "a disk that can't swap folders is refused" with scenarios {
  with_sales(() => {
    before = files_in("sales")
    main_host().edit_disk(disk => disk.supports_swaps = false)
    expect run_command(build_sales).exit_code == 0
    expect run_command("switch sales").exit_code == 2 and files_in("sales") == before
  })
}

test "retire leaves only the new tree" with scenarios {
  with_sales(() => {
    expect run_command(build_sales).exit_code == 0
    expect run_command("retire sales") == stopped(2, "/here/sales: it hasn't been switched yet")
    expect run_command("switch sales").exit_code == 0
    expect run_command("retire sales")
      == CommandResult { stdout: "{sales_reconciled}retired the old tree\n" }
    expect run_command("retire sales")
      == CommandResult { stdout: "there's no old tree to retire\n" }
    expect files_in("sales") == reshaped_sales and inode_of("sales.reshape") is none
  })
}

test "retire removes nothing while a row is only in the old tree" with scenarios {
  with_switched_sales(() => {
    match each(0..5) {
      0 => on_disk(() => io.append_lines("{standby}/day=2027-02-01/c.csv", "8,eu\n"))
      1 => on_disk(() => io.save("{standby}/day=2027-01-06/b.csv", "id,region\n8,us\n"))
      2 => remove_file("sales/region=/month=2027-02/day=2027-02-01,c.csv")
      3 => write_file("{standby}/day=never/d.csv", "id\n8\n")
      else => write_file("{standby}/.d.csv.part", "id\n8\n")
    }

    before = files_in(standby)
    result = run_command("retire sales")
    expect result.exit_code == 1 and result.stderr.lines().size == 1 and files_in(standby) == before
  })
}

test "abandon removes the new tree, but not after the switch" with scenarios {
  with_sales(() => {
    before = files_in("sales")
    expect run_command("build sales --by region").exit_code == 0
    expect run_command("abandon sales") == CommandResult { stdout: "abandoned the new tree\n" }
    expect files_in("sales") == before and inode_of("sales.reshape") is none
    expect run_command(build_sales).exit_code == 0 and run_command("switch sales").exit_code == 0
    expect run_command("abandon sales").exit_code == 2 and files_in(standby) == before
  })
}

test "status says what's left to do" with scenarios {
  with_sales(() => {
    expect run_command("status sales").stdout == "no reshape in progress\n"
    expect run_command(build_sales).exit_code == 0
    write_file("sales/d.csv", "id\n8\n")
    write_file("sales/day=2027-01-06/b.csv", "id\n")
    remove_file("sales/day=2027-02-01/c.csv")
    expect run_command("status sales").stdout.lines() == [
      "building by region,month:day",
      "to add: d.csv",
      "changed: day=2027-01-06/b.csv",
      "gone: day=2027-02-01/c.csv",
    ]
    expect run_command("switch sales").exit_code == 0
    expect run_command("status sales").stdout.starts_with("switched to region,month:day")
  })
}
