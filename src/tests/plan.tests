// How rows are read and placed, as a plan shows it.
import server/scenarios { CommandResult, run_command, write_file }
import ./helpers { files_in, run_on, stopped, with_empty_disk, with_files }
import ./samples { sales_summary, with_sales }

test "plan shows what would be linked and split" with scenarios {
  with_sales(() => {
    expect run_command("plan sales --by region,month:day") == CommandResult {
      stdout: """
        link day=2027-01-05/region=eu/a.csv
          region=eu/month=2027-01/day=2027-01-05,a.csv (2 rows)
        link day=2027-01-06/b.csv
          region=us/month=2027-01/day=2027-01-06,b.csv (1 row)
        split day=2027-02-01/c.csv
          region=eu/month=2027-02/day=2027-02-01,c.csv (2 rows)
          region=/month=2027-02/day=2027-02-01,c.csv (1 row)
          region=__HIVE_DEFAULT_PARTITION__/month=2027-02/day=2027-02-01,c.csv (1 row)
        {sales_summary}
        """,
    }
  })
}

test "plan reports every file that can't be placed" with scenarios {
  with_sales(() => {
    write_file("sales/day=soon/a.csv", "id\n1\n")
    write_file("sales/old/a.csv", "id\n1\n")
    write_file("sales/x.csv", "region\n\"eu\n")
    write_file("sales/y.csv", "region\n{"e".repeat(249)}\n")
    result = run_command("plan sales --by region,month:day")
    expect result.exit_code == 1 and result.stdout.ends_with(sales_summary)
    expect result.stderr.lines().map(line => line.first_bytes(75)) == [
      "reshape: day=soon/a.csv: day isn't a date such as 2027-01-31",
      "reshape: old/a.csv: the folder old isn't KEY=VALUE, so name its key with --",
      "reshape: x.csv: line 2: a quote is never closed",
      "reshape: y.csv: its new path would have a name that's too long: region=eeee",
    ]
  })
}

test "the options say how the tree is read, and a taken name gets a number" with scenarios {
  with_sales(() => {
    write_file("raw/eu/a", "\"1|us\n")
    write_file("raw/region=eu/a", "2|eu\n")
    write_file("raw/eu/_SUCCESS", "")
    options = "--from region --delimiter '|' --no-quotes --columns id,region"
    expect run_command("plan raw --by region {options}") == CommandResult {
      stdout: """
        link eu/a
          region=eu/a (1 row)
        link region=eu/a
          region=eu/a~2 (1 row)
        2 rows in 1 folder
        2 files: 2 linked, 0 split into 0 pieces
        1 hidden file left out

        """,
      stderr: "reshape: the path overrules a cell that disagrees with it in 1 row\n",
    }
  })
}

test "an empty cell, a missing one and values that look like them get their own folders"
    with scenarios {
  text = "id,region\n1,\n2,\"\"\n3\n4,NULL\n5,__HIVE_DEFAULT_PARTITION__\n6,\"a/b,c\"\n"
  expect run_on([("t/a.csv", text)], "plan t --by region") == CommandResult {
    stdout: """
      split a.csv
        region=/a.csv (2 rows)
        region=__HIVE_DEFAULT_PARTITION__/a.csv (1 row)
        region=NULL/a.csv (1 row)
        region=%5F_HIVE_DEFAULT_PARTITION__/a.csv (1 row)
        region=a%2Fb%2Cc/a.csv (1 row)
      6 rows in 5 folders
      1 file: 0 linked, 1 split into 5 pieces
      region is empty in 2 rows
      region is missing in 1 row

      """,
  }
}

test "a key moves between a folder and the file's name, and overrules the rows" with scenarios {
  path = "region=eu/month=2027-01/day=2027-01-05,a.csv"
  expect run_on([("t/{path}", "id,region\n1,eu\n2,us\n")], "plan t --by day,region")
    == CommandResult {
      stdout: """
        link {path}
          day=2027-01-05/region=eu/month=2027-01,a.csv (2 rows)
        2 rows in 1 folder
        1 file: 1 linked, 0 split into 0 pieces

        """,
      stderr: "reshape: the path overrules a cell that disagrees with it in 1 row\n",
    }
}

test "a date is taken as it's written, and one that doesn't exist is reported" with scenarios {
  files: [(Str, [u8])] = [
    ("t/a.csv", "id,ts\n1,2026-12-31T23:30:00-05:00\n2,2028-02-29 00:00\n3,2026-12-31\n"),
    ("t/b.csv", "id,ts\n4,2027-01-05\n5,2027-02-29\n"),
  ]
  expect run_on(files, "plan t --by year:ts,day:ts") == CommandResult {
    exit_code: 1,
    stdout: """
      split a.csv
        year=2026/day=2026-12-31/a.csv (2 rows)
        year=2028/day=2028-02-29/a.csv (1 row)
      3 rows in 2 folders
      1 file: 0 linked, 1 split into 2 pieces

      """,
    stderr: "reshape: b.csv: line 3: ts isn't a date such as 2027-01-31\n",
  }

  expect run_on(files, "plan t --by month")
    == stopped(2, "no path or header has the key month (for a date's, write month:KEY)")
}

test "with --no-quotes, a quote is part of a value" with scenarios {
  command = "plan t --by region --columns id,region --delimiter '|' --no-quotes"
  expect run_on([("t/part", "\"1|eu\n2|\"us\"\n3|eu")], command) == CommandResult {
    stdout: """
      split part
        region=eu/part (2 rows)
        region=%22us%22/part (1 row)
      3 rows in 2 folders
      1 file: 0 linked, 1 split into 2 pieces

      """,
  }
}

test "a blank line is no row, and extra cells matter only if a key comes from the rows"
    with scenarios {
  files: [(Str, [u8])] = [
    ("t/a.csv", "\u{feff}region,id\r\neu,1\r\n\r\neu,2\r\n"),
    ("t/b.csv", "id,region\n"),
    ("t/c.csv", "id,region\n3,000,eu\n"),
    ("t/region=us/d.csv", "id\n4,000\n"),
  ]
  expect run_on(files, "plan t --by region") == CommandResult {
    exit_code: 1,
    stdout: """
      link a.csv
        region=eu/a.csv (2 rows)
      link b.csv
        region=__HIVE_DEFAULT_PARTITION__/b.csv (0 rows)
      link region=us/d.csv
        region=us/d.csv (1 row)
      3 rows in 3 folders
      3 files: 3 linked, 0 split into 0 pieces

      """,
    stderr: "reshape: c.csv: line 2: it has more cells than there are columns\n",
  }
}

const stray_quotes = "region\tnote\neu\t\"big\nus\tx\nap\t12\"\n"

const joined_lines =
  "line 2: a quoted cell has a line break, so pass --no-quotes, or --quotes if that's meant"

test "a tab-delimited file's lines are joined only with --quotes" with scenarios {
  with_empty_disk(() => {
    write_file("s/day=2027-01-05/a.tsv", stray_quotes)
    write_file("s/day=2027-01-05/b.tsv", "region\tnote\n\"us\"\t\"a\tb\"\n")
    write_file("s/day=2027-01-05/c.csv", "region,note\nus,\"two\nlines\"\n")
    others = """
      link day=2027-01-05/b.tsv
        region=us/day=2027-01-05,b.tsv (1 row)
      link day=2027-01-05/c.csv
        region=us/day=2027-01-05,c.csv (1 row)
      """
    expect run_command("plan s --by region") == CommandResult {
      exit_code: 1,
      stdout: "{others}\n2 rows in 1 folder\n2 files: 2 linked, 0 split into 0 pieces\n",
      stderr: "reshape: day=2027-01-05/a.tsv: {joined_lines}\n",
    }

    expect run_command("plan s --by region --quotes") == CommandResult {
      stdout: """
        link day=2027-01-05/a.tsv
          region=eu/day=2027-01-05,a.tsv (1 row)
        {others}
        3 rows in 2 folders
        3 files: 3 linked, 0 split into 0 pieces

        """,
    }

    both = run_command("{each("plan", "build")} s --by region --quotes --no-quotes")
    expect both.exit_code == 2 and both.stdout == "" and both.stderr.contains("can't both")
  })
}

test "a build remembers --quotes" with scenarios {
  with_files([("s/a.tsv", stray_quotes)], () => {
    expect run_command("build s --by region --quotes").exit_code == 0
    expect run_command("build s --by region").exit_code == 2
    for command in ["switch s", "retire s"] { expect run_command(command).exit_code == 0 }
    expect files_in("s") == Map.of_pairs([("region=eu/a.tsv", stray_quotes)])
  })
}

test "--delimiter tab joins no lines either" with scenarios {
  with_empty_disk(() => {
    write_file("s/a.txt", stray_quotes)
    write_file("s/b.txt", "region\tnote\neu\tx\n")
    expect run_command("plan s --by region --delimiter tab") == CommandResult {
      exit_code: 1,
      stdout: """
        link b.txt
          region=eu/b.txt (1 row)
        1 row in 1 folder
        1 file: 1 linked, 0 split into 0 pieces

        """,
      stderr: "reshape: a.txt: {joined_lines}\n",
    }
  })
}
