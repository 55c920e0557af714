// Gzipped files, their damage and their twins, and --gzip.
import gzip
import io
import server/scenarios { CommandResult, remove_file, run_command, write_file }
import ./helpers {
  cut_short, files_in, ids_in, inode_of, named_in, on_disk, with_empty_disk, with_files, write_data,
  write_gzipped,
}
import ./samples {
  linked_source, old_sales, reshaped_sales, sales_files, sales_reconciled, sales_summary,
  split_source, standby, with_sales, with_small_sales, with_switched_sales,
}
import ./steps { Step, build_sales, interrupt_at_each_moment, run_steps }

fn with_gzipped_sales(scene: fn()) {
  with_empty_disk(() => {
    for (path, text) in sales_files { write_file("{path}.gz", gzip.compress(text)) }
    scene()
  })
}

const gzipped_sales: Map<Text, Text> =
  Map.of_pairs(reshaped_sales.map((path, text) => ("{path}.gz", copy text)))

test "a gzipped file is linked, or split into gzipped pieces" with scenarios {
  with_gzipped_sales(() => {
    inode = inode_of("sales/day=2027-01-06/b.csv.gz")
    expect run_command(build_sales) == CommandResult {
      stdout: "{sales_summary}{sales_reconciled}the new tree is in /here/{standby}\n",
    }

    run_steps([:switch, :retire])
    expect files_in("sales") == gzipped_sales
    expect inode_of("sales/region=us/month=2027-01/day=2027-01-06,b.csv.gz") == inode
  })
}

test "a late file is unpacked too" with scenarios {
  with_switched_sales(() => {
    write_gzipped("{standby}/day=2027-03-01/d.tsv.gz", "id\tregion\n8\teu\n9\tus\n")
    run_steps([each(Step.switch, :retire)])
    live = files_in("sales")
    expect live["region=eu/month=2027-03/day=2027-03-01,d.tsv.gz"] == "id\tregion\n8\teu\n"
    expect live["region=us/month=2027-03/day=2027-03-01,d.tsv.gz"] == "id\tregion\n9\tus\n"
  })
}

const linked_eu = """
  link region=eu/a.csv
    region=eu/a.csv (1 row)
  1 row in 1 folder
  1 file: 1 linked, 0 split into 0 pieces

  """

test "a .gz file that isn't gzip is reported, and the others go on" with scenarios {
  with_files([("t/region=eu/a.csv", "id\n1\n")], () => {
    write_file("t/region=us/b.csv.gz", "id\n2\n3\n")
    expect run_command("plan t --by region") == CommandResult {
      exit_code: 1,
      stdout: linked_eu,
      stderr: "reshape: region=us/b.csv.gz: the gzip data is corrupt\n",
    }
  })
}

test "a .gz file with no bytes is reported, unless it's hidden" with scenarios {
  with_files([("t/region=eu/a.csv", "id\n1\n")], () => {
    write_file("t/region=eu/_log.gz", "not data\n")
    write_file("t/region=eu/b.csv.gz", "")
    expect run_command("plan t --by region") == CommandResult {
      exit_code: 1,
      stdout: "{linked_eu}1 hidden file left out\n",
      stderr: "reshape: region=eu/b.csv.gz: the gzip data is truncated\n",
    }
  })
}

test "a damaged file gives no rows, holds up the switch, and is kept by retire" with scenarios {
  with_gzipped_sales(() => {
    (path, is_late) = ("day=2027-03-01/{each("", "region=eu/")}d.csv.gz", each(false, true))
    if is_late { run_steps([:build, :switch]) }
    (old_tree, new_tree) = if is_late { (standby, "sales") } else { ("sales", standby) }
    write_file("{old_tree}/{path}", cut_short("id,region\n8,eu\n9,us\n"))
    before = files_in(old_tree)
    for step in if is_late { Step.all[1..] } else { Step.all[..2] } {
      result = run_command(step.command)
      expect result.exit_code == 1
        and result.stderr == "reshape: {path}: the gzip data is truncated\n"
      if not is_late { expect result.stdout.starts_with(sales_summary) }
      expect files_in(old_tree) == before and files_in(new_tree) == gzipped_sales
    }
  })
}

test "a damaged piece is made again, or after the switch, keeps its source" with scenarios {
  with_gzipped_sales(() => {
    piece = "region=/month=2027-02/day=2027-02-01,c.csv.gz"
    message =
      "day=2027-02-01/c.csv.gz: its rows were put in {piece}, where the gzip data is truncated"
    run_steps([:build])
    write_file("{standby}/{piece}", cut_short(gzipped_sales[piece]))
    result = run_command("switch sales")
    expect result.exit_code == 0 and result.stderr == "reshape: {message}, so it's done again\n"
    expect files_in("sales") == gzipped_sales

    write_file("sales/{piece}", cut_short(gzipped_sales[piece]))
    result_after = run_command("retire sales")
    expect result_after.exit_code == 1 and result_after.stderr == "reshape: {message}\n"
    expect files_in(standby).size == 3
  })
}

test "a linked file that's damaged after the switch doesn't reconcile" with scenarios {
  with_gzipped_sales(() => {
    run_steps([:build, :switch])
    on_disk(() => io.open_to_write("{standby}/day=2027-01-06/b.csv.gz").add("x"))
    result = run_command("retire sales")
    expect result.exit_code == 1 and named_in(result) == ["day=2027-01-06/b.csv.gz"]
    expect result.stderr.contains("gzip") and files_in(standby).size == 3
  })
}

test "a name is taken with or without .gz" with scenarios {
  (first, second, numbered) = each(
    ("a.csv", "a.csv.gz", "a~2.csv.gz"),
    ("a.csv.gz", "a.csv", "a~2.csv"),
    ("a.csv.gz", "a.csv.gz", "a~2.csv.gz"),
    ("a.gz.gz", "a.gz", "a~2.gz"),
  )

  with_empty_disk(() => {
    write_data("t/{first}", "id,k\n1,x\n")
    write_data("t/k=x/{second}", "id\n2\n")
    expect run_command("plan t --by k").stdout.contains("\n  k=x/{numbered} (1 row)\n")
    expect run_command("build t --by k").exit_code == 0
    expect files_in("t.reshape/standby").keys() == ["k=x/{first}", "k=x/{numbered}"]
  })
}

test "a late file doesn't become the twin of someone else's live file" with scenarios {
  with_switched_sales(() => {
    (live, late) = each((".gz", ""), ("", ".gz"))
    write_data("sales/region=eu/month=2027-03/day=2027-03-01,d.csv{live}", "id\n8\n")
    write_data("{standby}/day=2027-03-01/region=eu/d.csv{late}", "id\n9\n")
    run_steps([:retire])
    expect files_in("sales")["region=eu/month=2027-03/day=2027-03-01,d~2.csv{late}"] == "id\n9\n"
  })
}

test "a name with no room for .gz can still be linked" with scenarios {
  with_sales(() => {
    name = "n".repeat(each(252..=255))
    write_file("t/{name}", "k\nx\n")
    expect run_command("build t --by k").exit_code == 0
    expect files_in("t.reshape/standby").keys() == ["k=x/{name}"]
  })
}

test "a gzipped twin is reported, whatever it holds" with scenarios {
  with_files([("t/region=eu/a.csv", "id\n1\n")], () => {
    write_file("t/region=eu/a.csv.gz", each(copy "id\n1\n".bytes, gzip.compress("id\n2\n")))
    expect run_command("plan t --by region") == CommandResult {
      exit_code: 1,
      stdout: linked_eu,
      stderr: "reshape: region=eu/a.csv.gz: it may be a gzipped copy of region=eu/a.csv, so remove one of them\n",
    }
  })
}

test "only data files in one folder are twins" with scenarios {
  with_empty_disk(() => {
    for path in ["a", "k=x/a.gz", "k=x.gz", "_b", "_b.gz", "c", "c.gz", "c.gz.gz"] {
      write_data("t/{path}", "k\nx\n")
    }

    expect named_in(run_command("build t --by k")) == ["c.gz", "c.gz.gz"]
  })
}

test "twins hold up the switch until one has gone, whichever came first" with scenarios {
  source = each(linked_source, split_source)
  (first, second) = each(("", ".gz"), (".gz", ""))
  (kept, removed) = each(("", ".gz"), (".gz", ""))
  with_sales(() => {
    text = files_in("sales")[source]
    remove_file("sales/{source}")
    write_data("sales/{source}{first}", text)
    run_steps([:build])
    write_data("sales/{source}{second}", text)
    result = run_command("switch sales")
    expect result.exit_code == 1 and named_in(result) == ["{source}.gz"]
    expect result.stdout.ends_with("not switched\n") and files_in(standby) == reshaped_sales

    remove_file("sales/{source}{removed}")
    run_steps([:switch, :retire])
    expect files_in("sales") == Map.of_pairs(reshaped_sales.map((path, rows) => {
      (if path.ends_with(source.last_bytes(5)) { "{path}{kept}" } else { copy path }, copy rows)
    }))
  })
}

test "a late twin of an included file is reported and kept, even if that has gone" with scenarios {
  (included, late) = each(("", ".gz"), (".gz", ""))
  with_sales(() => {
    path = "day=2027-03-01/d.csv"
    write_data("sales/{path}{included}", "id,region\n8,eu\n9,us\n")
    run_steps([:build, :switch])
    live = files_in("sales")
    write_data("{standby}/{path}{late}", "id,region\n8,eu\n9,us\n")
    if each(false, true) { remove_file("{standby}/{path}{included}") }
    before = files_in(standby)
    result = run_command(each("switch sales", "retire sales"))
    expect result.exit_code == 1 and files_in("sales") == live and files_in(standby) == before
    expect result.stderr.ends_with(
      "reshape: {path}{late}: it arrived late, and may be a gzipped or unpacked copy of {path}{included}\n"
    )

    remove_file("{standby}/{path}{late}")
    run_steps([:retire])
  })
}

test "of two late twins, only the plain one is included" with scenarios {
  with_switched_sales(() => {
    path = "day=2027-03-01/region=eu/d.csv"
    for suffix in ["", ".gz"] { write_data("{standby}/{path}{suffix}", "id\n8\n") }
    for step in Step.all[1..] {
      result = run_command(step.command)
      expect result.exit_code == 1 and named_in(result) == ["{path}.gz"]
      expect files_in("sales").keys().filter(output => not reshaped_sales.has(output))
        == ["region=eu/month=2027-03/day=2027-03-01,d.csv"]
    }
  })
}

test "--gzip adds .gz to pieces, and not to links" with scenarios {
  with_empty_disk(() => {
    write_file("t/day=2027-01-05/a.csv", "id,region\n1,eu\n2,us\n3,eu\n")
    write_file("t/day=2027-01-06/b.csv", "id,region\n4,eu\n")
    expect run_command("plan t --by region,month:day --gzip") == CommandResult {
      stdout: """
        split day=2027-01-05/a.csv
          region=eu/month=2027-01/day=2027-01-05,a.csv.gz (2 rows)
          region=us/month=2027-01/day=2027-01-05,a.csv.gz (1 row)
        link day=2027-01-06/b.csv
          region=eu/month=2027-01/day=2027-01-06,b.csv (1 row)
        4 rows in 2 folders
        2 files: 1 linked, 1 split into 2 pieces

        """,
    }
  })
}

test "--gzip adds .gz to any name" with scenarios {
  with_empty_disk(() => {
    write_file("t/a.tsv", "id\tregion\n1\teu\n2\tus\n")
    write_file("t/part", "id,region\n1,eu\n2,us\n3,eu\n")
    expect run_command("plan t --by region --gzip") == CommandResult {
      stdout: """
        split a.tsv
          region=eu/a.tsv.gz (1 row)
          region=us/a.tsv.gz (1 row)
        split part
          region=eu/part.gz (2 rows)
          region=us/part.gz (1 row)
        5 rows in 2 folders
        2 files: 0 linked, 2 split into 4 pieces

        """,
    }
  })
}

test "--gzip numbers a taken name before its .gz" with scenarios {
  with_empty_disk(() => {
    write_file("t/kind=web/part.csv", "id,region\n1,eu\n2,us\n3,eu\n")
    write_file("t/part.csv", "region,kind\neu,web\neu,app\n")
    expect run_command("plan t --by region,kind --gzip") == CommandResult {
      stdout: """
        split kind=web/part.csv
          region=eu/kind=web/part.csv.gz (2 rows)
          region=us/kind=web/part.csv.gz (1 row)
        split part.csv
          region=eu/kind=web/part~2.csv.gz (1 row)
          region=eu/kind=app/part.csv.gz (1 row)
        5 rows in 3 folders
        2 files: 0 linked, 2 split into 4 pieces

        """,
    }
  })
}

test "--gzip never makes twins of a piece and a link" with scenarios {
  with_empty_disk(() => {
    write_file("t/a.csv", "id,region\n1,eu\n2,us\n3,eu\n")
    write_file("t/region=eu/a.csv", "id\n4\n")
    write_file("t/region=us/z.csv", "id\n5\n")
    write_file("t/z.csv", "id,region\n1,eu\n2,us\n3,eu\n")
    expect run_command("plan t --by region --gzip") == CommandResult {
      stdout: """
        split a.csv
          region=eu/a.csv.gz (2 rows)
          region=us/a.csv.gz (1 row)
        link region=eu/a.csv
          region=eu/a~2.csv (1 row)
        link region=us/z.csv
          region=us/z.csv (1 row)
        split z.csv
          region=eu/z.csv.gz (2 rows)
          region=us/z~2.csv.gz (1 row)
        8 rows in 2 folders
        4 files: 2 linked, 2 split into 4 pieces

        """,
    }
  })
}

test "the .gz that --gzip adds counts toward the limit on a name" with scenarios {
  (fitting, too_long) = ("{"m".repeat(248)}.csv", "{"n".repeat(249)}.csv")
  with_empty_disk(() => {
    for name in [fitting, too_long] { write_file("t/{name}", "id,region\n1,eu\n2,us\n3,eu\n") }
    problem = "its new path would have a name that's too long: region=eu/{too_long}.gz"
    expect run_command("plan t --by region --gzip") == CommandResult {
      exit_code: 1,
      stdout: """
        split {fitting}
          region=eu/{fitting}.gz (2 rows)
          region=us/{fitting}.gz (1 row)
        3 rows in 2 folders
        1 file: 0 linked, 1 split into 2 pieces

        """,
      stderr: "reshape: {too_long}: {problem}\n",
    }

    expect named_in(run_command("build t --by region --gzip")) == [too_long]
    expect files_in("t.reshape/standby").keys()
      == ["region=eu/{fitting}.gz", "region=us/{fitting}.gz"]
  })
}

test "a build remembers --gzip, for late files too" with scenarios {
  with_sales(() => {
    expect run_command("{build_sales} --gzip").exit_code == 0
    expect run_command(build_sales).exit_code == 2
    run_steps([:switch])
    for name in ["d.csv", "e.csv.gz"] {
      write_data("{standby}/day=2027-03-01/{name}", "id,region\n8,eu\n9,us\n")
    }

    run_steps([:retire])
    var expected = Map.of_pairs(reshaped_sales.map((path, text) => {
      (if path.ends_with("c.csv") { "{path}.gz" } else { copy path }, copy text)
    }))

    for name in ["d.csv.gz", "e.csv.gz"] {
      expected["region=eu/month=2027-03/day=2027-03-01,{name}"] = "id,region\n8,eu\n"
      expected["region=us/month=2027-03/day=2027-03-01,{name}"] = "id,region\n9,us\n"
    }

    expect files_in("sales") == expected
  })
}

test "a file that's gzipped at any moment is in the new tree once" with scenarios {
  set_time_limit(10m)
  (step, keeps_original) = (each(Step.all), each(false, true))
  with_small_sales(() => {
    (text, old_inode) = (files_in("sales")[split_source], inode_of("sales"))
    run_steps(Step.all[..Int(step)])
    (_, wrote) = interrupt_at_each_moment(step.command, () => {
      source = "{old_sales(old_inode)}/{split_source}"
      if inode_of(source) is none { return false }
      write_gzipped("{source}.gz", text)
      if not keeps_original { remove_file(source) }
      true
    })

    if not wrote { return }
    _ = run_command("switch sales")
    is_switched = inode_of("sales") != old_inode
    expect is_switched or keeps_original
    expect ids_in(if is_switched { "sales" } else { standby }) == [3, 4, 5]
    if not is_switched { return }
    retired = run_command("retire sales")
    expect ids_in("sales") == [3, 4, 5]
    if not files_in("sales").any((path, _) => path.ends_with(".gz")) {
      expect retired.exit_code == 1 and files_in(standby).has("{split_source}.gz")
    }
  })
}
