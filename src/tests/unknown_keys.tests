// A key of --by that no file is found to have.
import file_details
import server/scenarios { CommandResult, run_command, write_file }
import ./helpers {
  cut_short, inode_of, on_disk, run_on, set_rights, stopped, with_empty_disk, with_files,
  write_gzipped,
}

const no_other_has_region = "reshape: no other file has the key region\n"

test "a folder that needs --from is named, and its file's key isn't called a slip" with scenarios {
  with_empty_disk(() => {
    write_file("t/2027-01-05/region=eu/a.csv", "id\n1\n")
    write_file("t/README.md", "# Sales\n")
    reason = "the folder 2027-01-05 isn't KEY=VALUE, so name its key with --from"
    expect run_command("plan t --by region") == CommandResult {
      exit_code: 1,
      stderr: "reshape: 2027-01-05/region=eu/a.csv: {reason}\n{no_other_has_region}",
    }

    expect run_command("plan t --by region --from day --exclude README.md") == CommandResult {
      stdout: """
        link 2027-01-05/region=eu/a.csv
          region=eu/day=2027-01-05,a.csv (1 row)
        exclude README.md
        1 row in 1 folder
        1 file: 1 linked, 0 split into 0 pieces
        1 excluded file left out

        """,
    }
  })
}

test "a faulty header is named, and its file's key isn't called a slip" with scenarios {
  (path, text, reason) = each(
    ("day=2/region=eu/b.csv", "id\r2\r", "line 1: a carriage return isn't followed by a line feed"),
    ("day=2/b.csv", "id,region,region\n2,eu,eu\n", "it has two columns called region"),
  )

  with_files([("t/day=1/a.csv", "id\n1\n")], () => {
    write_file("t/{path}", text)
    expect run_command("plan t --by region")
      == CommandResult { exit_code: 1, stderr: "reshape: {path}: {reason}\n{no_other_has_region}" }
  })
}

test "a folder that could be a value puts a key in doubt" with scenarios {
  files: [(Str, [u8])] = [("t/_other/b.csv", "id,region\n2,eu\n"), ("t/web/a.csv", "id\n1\n")]
  reason =
    "the folder _other may be a value, so rename it to shop=_other or move it out of the tree"
  with_files(files, () => {
    expect run_command("plan t --from shop --by region") == CommandResult {
      exit_code: 1,
      stderr: "reshape: _other/b.csv: {reason}\n{no_other_has_region}",
    }

    expect run_command("status t") == CommandResult { stdout: "no reshape in progress\n" }
  })
}

test "gzip damage beyond a readable header puts no key in doubt" with scenarios {
  files: [(Str, [u8])] = [("t/a.gz", cut_short("id\n{"1\n".repeat(500_000)}")), ("t/b", "id\n2\n")]
  expect run_on(files, "plan t --by k") == stopped(2, "no path or header has the key k")
}

test "no build begins while a key may be a slip" with scenarios {
  with_files([("t/day=1/a.csv", "id,region\n1,eu\n")], () => {
    write_file("t/day=2/b.csv.gz", "not gzip\n")
    expect run_command("build t --by regoin") == stopped(
      1,
      "day=2/b.csv.gz: the gzip data is corrupt\nreshape: no other file has the key regoin",
    )
    expect run_command("switch t") == stopped(2, "/here/t: build a new tree first")
  })
}

test "a slip is still refused beside a faulty row, or a hidden or excluded file" with scenarios {
  with_empty_disk(() => {
    write_file("t/day=1/a.csv", "id,region\n1,eu\n")
    write_file("t/day=2/b.csv", "id,region\n2,eu\n3,\"us\n")
    expect run_command("plan t --by regoin") == stopped(2, "no path or header has the key regoin")

    write_file("u/day=1/a.csv", "id\n1\n")
    write_file("u/day=1/_log.gz", "not gzip\n")
    write_file("u/docs/schema.json", "\{\"region\": 1}\n")
    expect run_command("plan u --by region --exclude '*.json'")
      == stopped(2, "no path or header has the key region")
  })
}

// Files that don't show the key k. Some could have it, in a path or header that can't be read.
table Oddity    | path: Str      | text: Str       | hides_keys: Bool {
  bare_folder   | "x=1/y/a"      | "k\n1\n"        | true
  two_values    | "x=1/x=2/b"    | "k\n1\n"        | true
  may_be_value  | "_x/c"         | "k\n1\n"        | true
  open_quote    | "d"            | "\"k\n1\n"      | true
  utf16         | "e"            | "k\u{0}\n\u{0}" | true
  not_gzip      | "f.gz"         | "k\n1\n"        | true
  doubly_faulty | "x=1/y/g.gz"   | ""              | true
  unreadable    | "h"            | "k\n1\n"        | true
  link          | "i"            | ""              | true
  faulty_row    | "j"            | "id\n1\n\"2\n"  | false
  hidden        | "_l.gz"        | "k\n1\n"        | false
  excluded      | "x=1/y/m.json" | "\"k\n"         | false
}

test "a key is called a slip just when every path and header could be read" with scenarios {
  oddities = Set.of([each(Oddity.all), each(Oddity.all)]).keys()
  with_files([("t/sound", "id\n1\n")], () => {
    for oddity in oddities {
      path = "t/{oddity.path}"
      if oddity is :link {
        on_disk(() => file_details.make_symlink("sound", "t/i"))
      } else {
        write_file(path, oddity.text)
      }

      if oddity is :unreadable { set_rights(path, 0, 0) }
    }

    (command, options) = (each("plan", "build"), "--from x --exclude '*.json'")
    faulty = oddities.filter(oddity => oddity.hides_keys).map(oddity => oddity.path)
    reports = run_command("{command} t --by id {options}").stderr
      .lines()
      .filter(line => faulty.any(path => line.starts_with("reshape: {path}: ")))
      .map(line => copy line)
    expect reports.size == faulty.size and run_command("abandon t").exit_code == 0

    result = run_command("{command} t --by id,k {options}")
    expect inode_of("t.reshape") is none
    if faulty.is_empty() {
      expect result == stopped(2, "no path or header has the key k")
    } else {
      expect result.exit_code == 1 and result.stdout == ""
      named = result.stderr.strip_suffix("reshape: no other file has the key k\n")
      expect named is some(text)
        and text.lines().map(line => copy line).sorted() == reports.sorted()
    }
  })
}

test "damage isn't taken for a typing mistake, and doesn't hide one" with scenarios {
  with_empty_disk(() => {
    command = each("plan", "build")
    write_file("t/a.gz", cut_short("regiom\neu\n"))
    expect run_command("{command} t --by region").stderr
      == "reshape: a.gz: the gzip data is truncated\n"

    write_file("u/day=1/a.gz", "")
    write_gzipped("u/b.gz", "id\n1\n")
    expect run_command("{command} u --by dya") == stopped(
      1,
      "day=1/a.gz: the gzip data is truncated\nreshape: no other file has the key dya",
    )
    expect run_command("{command} u --by day").stderr
      == "reshape: day=1/a.gz: the gzip data is truncated\n"
  })
}

test "an excluded file doesn't show that a key exists" with scenarios {
  with_files([("t/a.csv", "id\n1\n")], () => {
    write_file("t/{each("", "region=eu/")}columns.txt", "region\nWhere it was sold\n")
    expect run_command("{each("plan", "build")} t --by region --exclude columns.txt")
      == stopped(2, "no path or header has the key region")
  })
}
