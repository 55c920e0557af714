// --exclude, and the files that it leaves out.
import file_details
import io
import server/scenarios { CommandResult, remove_file, run_command, write_file }
import ./helpers {
  files_in, ids_in, inode_of, named_in, on_disk, set_rights, with_empty_disk, with_files,
  write_gzipped,
}
import ./samples {
  draft_text, old_sales, reshaped_sales, sales_reconciled, sales_summary, standby, switched,
  with_sales, with_small_sales,
}
import ./steps { Step, build_sales, interrupt_at_each_moment, retire_all, run_steps }
import ./stored_acls { set_acl, with_acls }

test "plan lists the excluded files, and a pattern that misses leaves its file as data"
    with scenarios {
  with_empty_disk(() => {
    write_file("t/README.md", "# Sales\n\nOne folder a day.\n")
    write_file("t/day=2027-01-05/_SUCCESS", "")
    write_file("t/day=2027-01-05/manifest.json", "\{\n\"rows\": 2\n}\n")
    write_file("t/day=2027-01-05/part.csv", "id,region\n1,eu\n2,us\n")
    entries = """
      split day=2027-01-05/part.csv
        region=eu/month=2027-01/day=2027-01-05,part.csv (1 row)
        region=us/month=2027-01/day=2027-01-05,part.csv (1 row)
      exclude README.md
      """
    summary = "2 rows in 2 folders\n1 file: 0 linked, 1 split into 2 pieces\n1 hidden file left out"
    expect run_command("plan t --by region,month:day --exclude 'README.md,*.json'")
      == CommandResult {
        stdout: """
          {entries}
          exclude day=2027-01-05/manifest.json
          {summary}
          2 excluded files left out

          """,
      }

    missed = run_command("plan t --by region,month:day --exclude '*.md,*.JSON,manifest,*.txt'")
    expect missed.exit_code == 1 and named_in(missed) == ["day=2027-01-05/manifest.json"]
    expect missed.stdout == "{entries}\n{summary}\n1 excluded file left out\n"
  })
}

test "only a star is special in a pattern" with scenarios {
  with_empty_disk(() => {
    for at, name in ["a.txt", "aba", "log.md"] {
      write_file("t/region=eu/{name}", "id\n{at + 1}\n")
    }

    for name in ["abba", "abbaba", "log.1.md"] { write_file("t/region=eu/{name}", "notes\n") }
    expect run_command("plan t --by region --exclude 'ab*ba,?.txt,log*.*.md'") == CommandResult {
      stdout: """
        link region=eu/a.txt
          region=eu/a.txt (1 row)
        link region=eu/aba
          region=eu/aba (1 row)
        link region=eu/log.md
          region=eu/log.md (1 row)
        exclude region=eu/abba
        exclude region=eu/abbaba
        exclude region=eu/log.1.md
        3 rows in 1 folder
        3 files: 3 linked, 0 split into 0 pieces
        3 excluded files left out

        """,
    }
  })
}

test "no folder is excluded, and a hidden file stays just hidden" with scenarios {
  with_empty_disk(() => {
    write_file("t/docs/schema.json", "\{\n\"id\": \"int\"\n}\n")
    write_file("t/format=x.json/_meta.json", "\{}\n")
    write_file("t/format=x.json/a.csv", "id\n1\n")
    expect run_command("plan t --by format --exclude '*.json'") == CommandResult {
      stdout: """
        link format=x.json/a.csv
          format=x.json/a.csv (1 row)
        exclude docs/schema.json
        1 row in 1 folder
        1 file: 1 linked, 0 split into 0 pieces
        1 hidden file left out
        1 excluded file left out

        """,
    }
  })
}

test "an excluded file is no other file's twin" with scenarios {
  with_empty_disk(() => {
    write_file("t/region=eu/a.csv", "id\n1\n2\n")
    write_file("t/region=eu/a.csv.gz", "not gzip\n")
    expect run_command("plan t --by region --exclude '*.gz'") == CommandResult {
      stdout: """
        link region=eu/a.csv
          region=eu/a.csv (2 rows)
        exclude region=eu/a.csv.gz
        2 rows in 1 folder
        1 file: 1 linked, 0 split into 0 pieces
        1 excluded file left out

        """,
    }

    write_gzipped("t/region=eu/a.csv.gz", "id\n3\n")
    expect run_command("build t --by region --exclude '*.csv'").exit_code == 0
    expect files_in("t.reshape/standby") == Map.of_pairs([("region=eu/a.csv.gz", "id\n3\n")])
  })
}

test "an empty pattern, or one with a slash, is refused" with scenarios {
  with_files([("t/a.csv", "id\n1\n")], () => {
    refused = each("*.md,", "docs/*.md", "", ",a", "a,,b", "a,b/")
    result = run_command("{each("plan", "build")} t --by id --exclude '{refused}'")
    expect result.exit_code == 2 and result.stdout == "" and result.stderr.contains("--exclude")
    expect inode_of("t.reshape") is none
  })
}

const build_without_notes = "{build_sales} --exclude 'README.md,*.json'"

test "a build remembers --exclude, and nothing that matches holds up the switch" with scenarios {
  with_acls(() => {
    write_file("sales/README.md", "# Sales\n")
    summary = "{sales_summary}1 excluded file left out\n{sales_reconciled}"
    expect run_command("{build_without_notes} --from day")
      == CommandResult { stdout: "{summary}the new tree is in /here/{standby}\n" }
    expect run_command("{build_sales} --from day{each("", " --exclude README.md")}").exit_code == 2

    // Each of these would be reported if it weren't excluded.
    write_file("sales/day=2027-01-06/quote.json", "\"")
    write_file("sales/_other/doubtful.json", "")
    write_file("sales/day=2027-03-01/guarded.json", "")
    set_acl("sales/day=2027-03-01")
    set_rights("sales/day=2027-03-01", 0o700, 0)
    on_disk(() => file_details.make_symlink("day=2027-01-06/b.csv", "sales/link.json"))

    before = files_in("sales")
    expect run_command("status sales").stdout == "building by region,month:day\n"
    expect run_command("switch sales") == CommandResult {
      stdout: "{sales_summary}5 excluded files left out\n{sales_reconciled}{switched}",
    }

    expect files_in("sales") == reshaped_sales and files_in(standby) == before
  })
}

test "a second --exclude adds to the first" with scenarios {
  with_sales(() => {
    for name in ["README.md", "a.json"] { write_file("sales/{name}", "notes\n") }
    expect run_command("{build_sales} --exclude README.md --exclude '*.json'").exit_code == 0
    expect files_in(standby) == reshaped_sales and run_command(build_without_notes).exit_code == 0
  })
}

test "a file that's renamed to an excluded name leaves the new tree" with scenarios {
  with_small_sales(() => {
    expect run_command(build_without_notes).exit_code == 0
    on_disk(() => io.rename("sales/day=2027-02-01/c.csv", "sales/day=2027-02-01/c.json"))
    run_steps([:switch])
    expect ids_in("sales") == [3]
  })
}

test "retire removes nothing until the excluded files have been moved or deleted" with scenarios {
  with_sales(() => {
    write_file("sales/README.md", "# Sales\n")
    expect run_command(build_without_notes).exit_code == 0
    run_steps([:switch])
    write_file("{standby}/day=2027-01-06/late.json", "id,region\n8,eu\n")
    expect run_command("switch sales") == CommandResult { stdout: switched }

    before = files_in(standby)
    expect run_command(each("retire sales", retire_all)) == CommandResult {
      exit_code: 1,
      stdout: "not retired, and what's left of the old tree is in /here/{standby}\n",
      stderr: """
        reshape: README.md: it's excluded, so the new tree lacks it: move it or delete it
        reshape: day=2027-01-06/late.json: it's excluded, so the new tree lacks it: move it or delete it

        """,
    }

    expect files_in(standby) == before and files_in("sales") == reshaped_sales
    on_disk(() => io.rename("{standby}/README.md", "README.md"))
    remove_file("{standby}/day=2027-01-06/late.json")
    write_file("{standby}/_hidden.json", "")
    expect run_command(retire_all).exit_code == 0 and inode_of("sales.reshape") is none
  })
}

test "an excluded file that arrives at any moment holds up only retire, which keeps it"
    with scenarios {
  set_time_limit(10m)
  step = each(Step.all)
  with_small_sales(() => {
    (path, old_inode) = ("day=2027-02-01/d.json", inode_of("sales"))
    commands: List<Text> = [build_without_notes, "switch sales", retire_all]
    for command in commands[..Int(step)] { expect run_command(command).exit_code == 0 }
    (raced, wrote) = interrupt_at_each_moment(commands[Int(step)], () => {
      old_tree = old_sales(old_inode)
      if inode_of("{old_tree}/day=2027-02-01") is none { return false }
      write_file("{old_tree}/{path}", draft_text)
      true
    })

    if not wrote { return }
    expect raced.exit_code == if step is :retire { 1 } else { 0 }
    if step is :build { run_steps([:switch]) }
    retired = run_command(retire_all)
    expect retired.exit_code == 1 and named_in(retired).has(path)
    expect files_in(standby).get(path) == some(draft_text) and ids_in("sales") == [3, 4, 5]
  })
}

test "an excluded file can be put in the new tree, before the switch or after" with scenarios {
  with_sales(() => {
    for name in ["README.md", "a.json"] { write_file("sales/{name}", "notes\n") }
    expect run_command(build_without_notes).exit_code == 0
    on_disk(() => io.rename("sales/README.md", "{standby}/README.md"))
    expect run_command("switch sales") is CommandResult { exit_code: 0, stderr: "", .. }
    on_disk(() => io.rename("{standby}/a.json", "sales/a.json"))
    expect run_command("retire sales") is CommandResult { exit_code: 0, stderr: "", .. }
    expect files_in("sales").keys().filter(path => not reshaped_sales.has(path))
      == ["README.md", "a.json"]
  })
}

test "an excluded file in the new tree isn't replaced, and is no twin there either" with scenarios {
  with_files([("t/z", "k\nz\n")], () => {
    expect run_command("build t --by k --gzip --exclude '*.gz'").exit_code == 0
    for name in ["a.gz", "b.gz"] { write_gzipped("t.reshape/standby/k=x/{name}", "notes\n") }
    write_file("t/a", "k\nx\n")
    write_file("t/b", "k\nx\ny\n")
    expect run_command("switch t").exit_code == 0
    expect files_in("t") == Map.of_pairs([
      ("k=x/a", "k\nx\n"),
      ("k=x/a.gz", "notes\n"),
      ("k=x/b.gz", "notes\n"),
      ("k=x/b~2.gz", "k\nx\n"),
      ("k=y/b.gz", "k\ny\n"),
      ("k=z/z", "k\nz\n"),
    ])
  })
}

test "a piece whose new name matches a pattern is still data" with scenarios {
  with_files([("t/a", "k\nx\ny\n")], () => {
    expect run_command("build t --by k --gzip --exclude '*.gz'").exit_code == 0
    write_file("t/k=x/a", "id\n1\n")
    for command in ["switch t", "retire t"] { expect run_command(command).exit_code == 0 }
    expect files_in("t")
      == Map.of_pairs([("k=x/a.gz", "k\nx\n"), ("k=x/a~2", "id\n1\n"), ("k=y/a.gz", "k\ny\n")])
  })
}
