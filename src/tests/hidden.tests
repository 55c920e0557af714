// Hidden files, and folders that look hidden but could be values of a --from key.
import io
import server/scenarios { CommandResult, run_command, write_file }
import ./helpers { files_in, inode_of, on_disk, with_empty_disk, with_files }
import ./samples { reshaped_sales, standby, with_sales, with_switched_sales }

test "hidden files are discarded on request" with scenarios {
  with_switched_sales(() => {
    write_file("{standby}/_SUCCESS", "")
    write_file("{standby}/.cache/a.csv", "id\n8\n")
    expect run_command("retire sales --discard-hidden").exit_code == 0
    expect files_in("sales") == reshaped_sales and inode_of("sales.reshape") is none
  })
}

test "a bare folder for a missing key isn't discarded as hidden" with scenarios {
  with_sales(() => {
    write_file("raw/2027-01-05/__HIVE_DEFAULT_PARTITION__/a.csv", "id\n1\n")
    write_file("raw/2027-01-05/__HIVE_DEFAULT_PARTITION__/_SUCCESS", "")
    write_file("raw/2027-01-05/_temporary/a.csv", "id\n2\n")
    expect run_command("build raw --by region,day --from day,region").exit_code == 0
    expect run_command("switch raw").exit_code == 0
    expect run_command("retire raw --discard-hidden").exit_code == 0
    expect files_in("raw")
      == Map.of_pairs([("region=__HIVE_DEFAULT_PARTITION__/day=2027-01-05/a.csv", "id\n1\n")])
  })
}

const by_bare_folders = "--from day,region --by region,month:day"

test "a folder that could be a value is reported, and isn't counted as hidden" with scenarios {
  with_empty_disk(() => {
    write_file("s/2027-01-05/eu/a.csv", "id\n1\n")
    write_file("s/2027-01-05/eu/_SUCCESS", "")
    for name in ["_other/b.csv", ".NET/c.csv"] { write_file("s/2027-01-05/{name}", "id\n2\n3\n") }
    expect run_command("plan s {by_bare_folders}") == CommandResult {
      exit_code: 1,
      stdout: """
        link 2027-01-05/eu/a.csv
          region=eu/month=2027-01/day=2027-01-05,a.csv (1 row)
        1 row in 1 folder
        1 file: 1 linked, 0 split into 0 pieces
        1 hidden file left out

        """,
      stderr: """
        reshape: 2027-01-05/.NET/c.csv: the folder .NET may be a value, so rename it to region=.NET or move it out of the tree
        reshape: 2027-01-05/_other/b.csv: the folder _other may be a value, so rename it to region=_other or move it out of the tree

        """,
    }
  })
}

test "_temporary, a hidden name and a deeper folder still hide a file" with scenarios {
  with_empty_disk(() => {
    write_file("s/2027-01-05/eu/a.csv", "id\n1\n")
    write_file("s/_temporary/0/b.csv", "id\n2\n3\n")
    write_file("s/2027-01-05/_other/_SUCCESS", "")
    write_file("s/2027-01-05/eu/_tmp/c.csv", "id\n2\n3\n")
    expect run_command("plan s {by_bare_folders}") == CommandResult {
      stdout: """
        link 2027-01-05/eu/a.csv
          region=eu/month=2027-01/day=2027-01-05,a.csv (1 row)
        1 row in 1 folder
        1 file: 1 linked, 0 split into 0 pieces
        3 hidden files left out

        """,
    }
  })
}

test "a folder that could be a value is data once it's renamed" with scenarios {
  with_empty_disk(() => {
    write_file("s/2027-01-05/eu/a.csv", "id\n1\n")
    write_file("s/2027-01-05/_other/b.csv", "id\n2\n3\n")
    expect run_command("build s {by_bare_folders}").exit_code == 1
    expect run_command("switch s").stdout.ends_with("not switched\n")
    on_disk(() => io.rename("s/2027-01-05/_other", "s/2027-01-05/region=_other"))
    expect run_command("plan s {by_bare_folders}") == CommandResult {
      stdout: """
        link 2027-01-05/eu/a.csv
          region=eu/month=2027-01/day=2027-01-05,a.csv (1 row)
        link 2027-01-05/region=_other/b.csv
          region=_other/month=2027-01/day=2027-01-05,b.csv (2 rows)
        3 rows in 2 folders
        2 files: 2 linked, 0 split into 0 pieces

        """,
    }

    for command in ["switch s", "retire s"] { expect run_command(command).exit_code == 0 }
    expect files_in("s")["region=_other/month=2027-01/day=2027-01-05,b.csv"] == "id\n2\n3\n"
  })
}

// What a folder's name does to the files beneath it, at a depth that --from names, and below those.
table FolderName | text: Str                    | if_named: Fate | if_deeper: Fate {
  key            | "k=v"                        | :kept          | :kept
  missing        | "__HIVE_DEFAULT_PARTITION__" | :kept          | :reported
  underscore     | "_other"                     | :reported      | :discarded
  dot            | ".k=v"                       | :reported      | :discarded
  temporary      | "_temporary"                 | :discarded     | :discarded
  like_temporary | "_temporary2"                | :reported      | :discarded
}

type Fate = kept | reported | discarded

test "whatever a file's folders are called, it's discarded only if it can't be data"
    with scenarios {
  folders = [each(FolderName.all), each(FolderName.all)]
  (named_depths, name, is_late) = (each(0..=2), each("b", "_b"), each(false, true))
  fates = List.filled_by(2, at => {
    if at < named_depths { folders[at].if_named } else { folders[at].if_deeper }
  })

  is_hidden = name == "_b" or fates.has(:discarded)
  is_reported = not is_hidden and fates.has(:reported)
  path = "{folders[0].text}/{folders[1].text}/{name}"
  with_files([("s/a", "id\n1\n")], () => {
    if not is_late { write_file("s/{path}", "id\n2\n") }
    _ = run_command("build s --by id {["", "--from x", "--from x,y"][named_depths]}")
    if is_late {
      expect run_command("switch s").exit_code == 0
      write_file("s.reshape/standby/{path}", "id\n2\n")
    }

    for command in ["switch s", "retire s --discard-hidden"] {
      result = run_command(command)
      expect result.exit_code == if is_reported { 1 } else { 0 }
      expect result.stderr.starts_with("reshape: {path}: ") == is_reported
      if is_reported and not is_late {
        expect files_in("s").has(path)
        return
      }
    }

    expect files_in("s").size == if is_hidden or is_reported { 1 } else { 2 }
    if is_reported { expect files_in("s.reshape/standby").has(path) }
  })
}
