// Kills, power cuts, disks that fail or fill, and two commands at once.
import gzip
import io
import tasks
import server/scenarios { CommandResult, main_host, run_command, write_file }
import ./helpers { files_in, ids_in, inode_of, on_disk }
import ./samples {
  reshaped_sales, split_source, standby, with_sales, with_small_sales, with_switched_sales,
}
import ./steps { Step, build_sales, run_steps }

// Tries a kill, a power cut and a failing disk at the step's file operations.
fn check_failures_in(failing: Step) {
  with_sales(() => {
    before = files_in("sales")
    run_steps(Step.all[..Int(failing)])
    if simulate(() => run_command(failing.command)).exit_code == 0 {
      scenarios.power_loss()
      if failing is not :build { expect files_in("sales") == reshaped_sales }
    }

    live = files_in("sales")
    expect (live == before and failing is not :retire)
      or (live == reshaped_sales and failing is not :build)
    run_steps(Step.all[Int(failing)..])
    scenarios.power_loss()
    expect files_in("sales") == reshaped_sales and inode_of("sales.reshape") is none
  })
}

test "whatever fails in a build, the old tree is whole and the reshape can go on" with scenarios {
  check_failures_in(:build)
}

test "whatever fails in a switch, the live tree is one or the other" with scenarios {
  check_failures_in(:switch)
}

test "whatever fails in a retire, the new tree is whole" with scenarios {
  check_failures_in(:retire)
}

test "whatever fails while a build catches up, no stale row is left" with scenarios {
  with_sales(() => {
    final = files_in("sales")["day=2027-02-01/c.csv"]
    write_file("sales/day=2027-02-01/c.csv", "id,region\n8,eu\n9,asia\n")
    run_steps([:build])
    on_disk(() => io.save("sales/day=2027-02-01/c.csv", final))
    _ = simulate(() => run_command(build_sales))
    run_steps([:switch, :retire])
    expect files_in("sales") == reshaped_sales and inode_of("sales/region=asia") is none
  })
}

test "whatever fails, a late file is included once" with scenarios {
  with_switched_sales(() => {
    on_disk(() => io.save("{standby}/day=2027-02-01/d.csv", "id,region\n8,eu\n9,asia\n"))
    _ = simulate(() => run_command("retire sales"))
    run_steps([:retire])
    scenarios.power_loss()
    var expected = copy reshaped_sales
    expected["region=eu/month=2027-02/day=2027-02-01,d.csv"] = "id,region\n8,eu\n"
    expected["region=asia/month=2027-02/day=2027-02-01,d.csv"] = "id,region\n9,asia\n"
    expect files_in("sales") == expected
  })
}

test "whatever fails while twins trade places, a file's rows are there once" with scenarios {
  with_small_sales(() => {
    text = files_in("sales")[split_source]
    run_steps([:build])
    on_disk(() => {
      io.save("sales/day=2027-02-01/c.csv.gz", gzip.compress(text))
      io.remove("sales/day=2027-02-01/c.csv")
    })

    _ = simulate(() => run_command(build_sales))
    outputs = files_in(standby).keys()
    expect not (outputs.any(path => path.ends_with("c.csv"))
      and outputs.any(path => path.ends_with(".gz")))
    run_steps([:switch, :retire])
    expect ids_in("sales") == [3, 4, 5]
  })
}

test "whatever fails, a build can be abandoned" with scenarios {
  with_sales(() => {
    before = files_in("sales")
    simulate(() => {
      _ = run_command(build_sales)
      _ = run_command("abandon sales")
    })

    expect run_command("abandon sales").exit_code == 0
    expect files_in("sales") == before and inode_of("sales.reshape") is none
  })
}

test "a build that has filled the disk can be abandoned" with scenarios {
  with_sales(() => {
    write_file("sales/large.csv", "id,region\n{"8,eu\n9,us\n".repeat(1000)}")
    main_host().edit_disk(disk => disk.free_bytes = 8000)
    expect run_command(build_sales).exit_code == 3
    expect run_command("abandon sales") == CommandResult { stdout: "abandoned the new tree\n" }
    expect inode_of("sales.reshape") is none
  })
}

test "wherever the disk fills, the command that frees it works" with scenarios {
  with_sales(() => {
    before = files_in("sales")
    room = 100 * each(0..=40)
    main_host().edit_disk(disk => disk.free_bytes = room)
    is_built = run_command(build_sales).exit_code == 0
    if room == 4000 { expect is_built }
    goes_on = is_built and each(false, true)
    main_host().edit_disk(disk => disk.free_bytes = 0)
    if goes_on {
      run_steps([:switch, :retire])
    } else {
      expect run_command("abandon sales").exit_code == 0
    }

    expect files_in("sales") == if goes_on { reshaped_sales } else { before }
    expect inode_of("sales.reshape") is none
  })
}

test "two commands at once do no harm" (first: Step, abandons: Bool) with scenarios {
  with_sales(() => {
    before = files_in("sales")
    run_steps(Step.all[..Int(first)])
    commands: [Str] = [first.command, if abandons { "abandon sales" } else { first.command }]
    results = simulate(only: [], () => tasks.map_index(2, index => run_command(commands[index])))
    expect results.all(result => result.exit_code is 0 | 2)
    if files_in("sales") == before { run_steps([:build, :switch]) }
    run_steps([:retire])
    expect files_in("sales") == reshaped_sales and inode_of("sales.reshape") is none
  })
}
