// Whole reshapes of drawn trees, compared with what a model says of them.
import file_details
import io
import server/scenarios { remove_file, run_command, write_file }
import /src/names
import ./helpers {
  files_in, inode_of, named_in, on_disk, said_of_keys, with_empty_disk, with_files, write_data,
  write_gzipped,
}
import ./model { DrawnFile, DrawnRow, DrawnTree, Nesting }
import ./samples { linked_source, standby, with_switched_sales }
import ./steps { Step, run_steps }

// How a region is written in a cell and in a path.
table Region   | cell: Str                     | spelling: Str {
  eu           | ",eu"                         | "eu"
  odd          | ",\"a/\"\"b\"\",\n\""         | "a%2F%22b%22%2C%0A"
  empty        | ","                           | ""
  quoted_empty | ",\"\""                       | ""
  like_missing | ",__HIVE_DEFAULT_PARTITION__" | "%5F_HIVE_DEFAULT_PARTITION__"
  missing      | ""                            | "__HIVE_DEFAULT_PARTITION__"
}

table Day | date: Str    | month: Str {
  first   | "2027-01-01" | "2027-01"
  last    | "2027-01-31" | "2027-01"
  next    | "2027-02-01" | "2027-02"
  empty   | ""           | ""
}

data ModelFile { day: Day, in_path: Region?, rows: List<Region> }

type ModelTree = List<ModelFile> where it.size <= 5

// Returns the ids of the rows in each folder. Only a row's first line begins with its id.
fn ids_by_folder() -> Map<Text, List<Int>> {
  var ids = Map<Text, List<Int>>()
  for path, text in files_in("sales") {
    for id in text.lines().filter_map(line => line.cut(',').0.to_int()) {
      edit found = ids.get_or_insert(names.folder_of(path), [])
      found.push(id)
      found.sort()
    }
  }

  ids
}

test "there and back, each row is once under its keys" (tree: ModelTree) with scenarios {
  with_files([("sales/day=/z.csv", "id,region\n")], () => {
    var there = Map<Text, List<Int>>(), back = Map<Text, List<Int>>(), whole = List<Int?>(), id = 0
    for index, file in tree {
      var text = "id,region\n", regions = Set<Text>()
      for in_row in file.rows {
        id += 1
        text.add("{id}{in_row.cell}\n")
        region = (file.in_path else in_row).spelling
        regions.add(region)
        there.get_or_insert("region={region}/month={file.day.month}", []).push(id)
        back.get_or_insert("day={file.day.date}/region={region}", []).push(id)
      }

      folder = if file.in_path is some(region) { "region={region.spelling}/" } else { "" }
      path = "sales/day={file.day.date}/{folder}{index}.csv"
      write_file(path, text)
      if regions.size <= 1 { whole.push(inode_of(path)) }
    }

    run_steps(Step.all)
    expect ids_by_folder() == there
    inodes = files_in("sales").keys().map(path => inode_of("sales/{path}"))
    expect whole.all(inode => inodes.has(inode))

    expect run_command("build sales --by day,region").exit_code == 0
    run_steps([:switch, :retire])
    expect ids_by_folder() == back
  })
}

test "late files get just the warnings that a plan of them alone would" (tree: ModelTree)
    with scenarios {
  with_switched_sales(() => {
    write_file("alone/day=2027-01-01/region=eu/z.csv", "")  // So that the plan knows both keys.
    for index, file in tree {
      folder = if file.in_path is some(region) { "region={region.spelling}/" } else { "" }
      rows = file.rows.map(region => "1{region.cell}\n").join("")
      for top in [standby, "alone"] {
        write_file("{top}/day={file.day.date}/{folder}{index}.csv", "id,region\n{rows}")
      }
    }

    // This one is held back, so its row isn't counted.
    write_gzipped("{standby}/{linked_source}.gz", "id\n1\n")
    expected = said_of_keys(run_command("plan alone --by region,month:day"))
    command = each("switch sales", "retire sales")
    expect said_of_keys(run_command(command)) == expected
    expect said_of_keys(run_command(command)).is_empty()
  })
}

// Reshapes the tree by each nesting in turn. Each time, it has to have just the model's files, byte
// for byte, and those that fit whole have to be links. Excluded files have to stay in the old one.
fn check_against_model(tree: DrawnTree, nestings: [Nesting], exclusion: model.Exclusion? = none) {
  with_empty_disk(() => {
    var files = tree.written()
    for file in files { write_data("sales/{file.path}", file.text) }

    // A spare link keeps a retired file's inode from being given to a piece of the next reshape.
    on_disk(
      () => for at, file in files {
        file_details.make_hard_link_in(
          io.Folder.open_to_edit("."),
          "sales/{file.path}",
          "spare-{at}",
        )
      }
    )

    drawn_paths = Map.of(files, file => (inode_of("sales/{file.path}"), file.path))
    for nesting in nestings {
      before = files_in("sales")
      var options = "--by {nesting.by}{tree.options()}"
      var excluded = List<Text>()
      if exclusion is some(chosen) {
        options.add(" --exclude '{chosen.patterns}'")
        excluded = before.keys().filter(path => chosen.covers(path))
        files.retain(file => not chosen.covers(file.path))
      }

      joined = files.filter(file => file.needs_quotes())
      if not joined.is_empty() {
        reported = run_command("plan sales {options}").stderr.lines().filter_map(line => {
          if line.contains("a quoted cell has a line break") {
            line.cut_text(": line ").0
          } else {
            none
          }
        })

        expect reported.map(start => model.unnumbered(start)).sorted()
          == joined.map(file => "reshape: {model.unnumbered(file.path)}").sorted()
        options.add(" --quotes")
      }

      expect run_command("build sales {options}").exit_code == 0
      expect files_in("sales") == before
      run_steps([:switch])
      if not excluded.is_empty() {
        expect named_in(run_command("retire sales")) == excluded and files_in(standby) == before
        for path in excluded { remove_file("{standby}/{path}") }
      }

      run_steps([:retire])

      files = files.flat_map(file => file.reshaped(nesting, tree.uses_gzip))
      expected =
        files.map(file => (model.unnumbered(file.path), file.text, file.link_to else "a piece"))
      found = files_in("sales").map((path, text) => {
        (model.unnumbered(path), text, drawn_paths.get(inode_of("sales/{path}")) else "a piece")
      })

      expect found.sorted() == expected.sorted()
      paths = files_in("sales").keys()
      expect not paths.any(path => paths.has("{path}.gz"))
    }
  })
}

test "two reshapes in a row give the model's files" (
  tree: model.SmallTree,
  first: Nesting,
  second: Nesting,
) with scenarios {
  check_against_model(tree, [first, second])
}

test "with --exclude, they give the model's files for the rest of the tree" (
  tree: model.SmallTree,
  first: Nesting,
  second: Nesting,
  exclusion: model.Exclusion,
) with scenarios {
  check_against_model(tree, [first, second], exclusion)
}

// A drawn tree seldom has all of these at once.
test "an awkward tree gives the model's files, under each option" with scenarios {
  rows: List<DrawnRow> = [
    DrawnRow { has_crlf: true },
    DrawnRow { date: :timed, region: :odd, shop: :empty, has_crlf: true },
    DrawnRow { lacks: 4 },
    DrawnRow { date: :empty, region: :like_missing, lacks: 1 },
    DrawnRow { date: :far, region: :empty, shop: :accented, lacks: 2 },
    DrawnRow { region: :quoted_eu },
  ]
  var files: List<DrawnFile> = [
    DrawnFile {
      header: :key_first,
      has_mark: true,
      header_has_crlf: true,
      has_namesake: true,
      lacks_last_ending: true,
      rows,
    },
    DrawnFile { name: :numbered, has_namesake: true, rows: rows[..1] },
    DrawnFile { name: :like_key, has_namesake: true, rows: rows[..1] },
    DrawnFile {
      date: (:next, :bare_folder),
      region: (:accented, :bare_folder),
      header: :one_column,
      rows,
    },
    DrawnFile { date: (none, :bare_folder), region: (none, :folder), shop: (none, :in_name), rows },
    DrawnFile { date: (:timed, :in_name), shop: (:odd, :folder), name: :tabbed, rows },
  ]
  files += files.map(file => DrawnFile { ..file, is_gzipped: true, shop: (:eu, :in_name) })
  tree = DrawnTree {
    files,
    uses_from: each(false, true),
    uses_gzip: each(false, true),
    columns: each(none, some(model.Header.key_first)),
  }

  check_against_model(tree, [each(Nesting.all), :every_key])
}
