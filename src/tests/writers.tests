// Writers that act in the old tree while a command runs, or between two commands.
import io
import server/scenarios { main_host, remove_file, run_command, write_file }
import /src/names
import ./helpers { files_in, ids_in, inode_of, on_disk }
import ./samples {
  draft_text, linked_source, old_sales, reshaped_sales, split_source, standby, with_sales,
  with_small_sales,
}
import ./steps { Step, interrupt_at_each_moment, kill_at_each_moment, retire_all, run_steps }

// Has a writer that's working in the old tree save c.csv with one more row, or a new file with that
// row, just before each of the step's file operations. The row has to be included or reported.
fn check_writer_during(racing: Step, name: Str) {
  with_sales(() => {
    // One file is enough, and takes fewer operations.
    on_disk(() => for day in ["05", "06"] { io.remove_tree("sales/day=2027-01-{day}") })
    path = "day=2027-02-01/{name}"
    text = "{files_in("sales").get(path) else "id,region\n"}8,asia\n"
    run_steps(Step.all[..Int(racing)])
    (raced, wrote) = interrupt_at_each_moment(racing.command, () => {
      main_host().edit_disk(disk => {
        tree = if disk.is_folder("sales/day=2027-02-01") { "sales" } else { standby }
        if not disk.is_folder("{tree}/day=2027-02-01") { return false }
        disk.write_file("{tree}/{path}", text)
        true
      })
    })

    if not wrote { return }
    expect raced.exit_code is 0 | 1
    if raced.exit_code == 1 { expect raced.stderr.contains("reshape: {path}: ") }
    if racing is :build or raced.stdout.ends_with("not switched\n") { run_steps([:switch]) }
    retired = run_command("retire sales")
    var expected = copy reshaped_sales
    expected.retain((output, _) => output.ends_with("c.csv"))
    if retired.exit_code == 0 {
      expected["region=asia/month=2027-02/day=2027-02-01,{name}"] = "id,region\n8,asia\n"
    } else {
      expect retired.exit_code == 1 and retired.stderr.contains("reshape: {path}: ")
      expect files_in(standby).get(path) == some(text)

      // A change is only reported if it missed the switch, and a new file if removal had begun.
      expect racing is :retire or (racing is :switch and name == "c.csv")
    }

    expect files_in("sales") == expected
  })
}

test "a file that arrives at any moment is included or reported" with scenarios {
  set_time_limit(10m)
  check_writer_during(each(Step.all), "d.csv")
}

test "a file that changes at any moment is included or reported" with scenarios {
  set_time_limit(10m)
  check_writer_during(each(Step.all), "c.csv")
}

// What else a writer does. `path` is the file that then has to be included or reported.
table Act        | path: Str? {
  publish        | "day=2027-02-01/d.csv"
  replace_split  | "day=2027-02-01/c.csv"
  replace_linked | "day=2027-01-06/b.csv"
  new_folder     | "day=2027-04-01/region=asia/d.csv"
  move_back      | "day=2027-01-06/c.csv"
  move_on        | "day=2027-02-01/b.csv"
  rotate         | "day=2027-02-01/z.csv"
  copy_away      | "day=2027-02-01/z.csv"
  remove_file    | none
  remove_folder  | none
}

const draft = "day=2027-02-01/.draft"

fn Act.has_draft(self) -> Bool { self is :publish | :replace_split | :replace_linked }

fn with_writer(act: Act, scene: fn()) {
  with_small_sales(() => {
    if act.has_draft() { write_file("sales/{draft}", draft_text) }
    scene()
  })
}

// Acts in the old tree, wherever that is. Returns false if what it needs has already been retired.
fn Act.carry_out(self, old_inode: Int?) -> Bool {
  old_path = old_sales(old_inode)
  on_disk(() => {
    {
      tree = io.Folder.open_to_edit(".").subfolder(old_path)
      path = @path else ""
      match self {
        :publish | :replace_split | :replace_linked => tree.rename(draft, path)
        :new_folder => {
          tree.make_folders(names.folder_of(path))
          tree.save(path, draft_text)
        }
        :move_back => tree.rename(split_source, path)
        :move_on => tree.rename(linked_source, path)
        :rotate => {
          tree.rename(split_source, path)
          tree.save(split_source, draft_text)
        }
        :copy_away => {
          tree.copy_file(split_source, path)
          reused = tree.open_to_write(split_source)
          reused.resize(0)
          reused.add(draft_text)
        }
        :remove_file => tree.remove(split_source)
        :remove_folder => tree.remove_tree(names.folder_of(split_source))
      }
    } catch io.Error { reason: :missing, .. } {
      return false
    }

    true
  })
}

// Returns the new tree for these files, none of which has two rows in one region.
fn reshaped(files: Map<Text, Text>) -> Map<Text, Text> {
  var outputs = Map<Text, Text>()
  for path, text in files {
    (day, name) = (path[4..14], path.last_bytes(5))
    for row in text.lines()[1..] {
      outputs["region={row[2..]}/month={day[..7]}/day={day},{name}"] = "id,region\n{row}\n"
    }
  }

  outputs
}

// Returns the old tree's data files, as the act leaves them.
fn Act.applied_to(self, before: Map<Text, Text>) -> Map<Text, Text> {
  var files = copy before
  taken = match self {
    :move_on => files.swap_remove(linked_source)
    :move_back | :rotate | :copy_away | :remove_file | :remove_folder =>
      files.swap_remove(split_source)
    else => none
  }

  if @path is some(path) { files[path] = taken else draft_text }
  if self is :rotate | :copy_away { files[split_source] = draft_text }
  files
}

// Finishes the reshape after an act. If that came too late for the switch, it may be reported and
// left out. Otherwise the live tree has to have followed it. No row may be lost or doubled.
fn check_outcome(act: Act, before: Map<Text, Text>, may_be_left_out: Bool) {
  after = act.applied_to(before)
  retired = run_command(retire_all)
  live = files_in("sales")
  if live == reshaped(after) {
    expect retired.exit_code == 0 and inode_of("sales.reshape") is none
    return
  }

  expect live == reshaped(before)
  expect may_be_left_out
  if act.path is some(path) {
    expect retired.exit_code == 1 and retired.stderr.contains("reshape: {path}: ")
    kept = files_in(standby)
    expect after.all((name, text) => before.get(name) == some(text) or kept.get(name) == some(text))
  } else {
    expect retired.exit_code == 0
  }
}

fn data_files_in_sales() -> Map<Text, Text> {
  var files = files_in("sales")
  _ = files.swap_remove(draft)
  files
}

// Has the writer act just before each file operation of each step.
fn check_at_every_moment(act: Act) {
  racing = each(Step.all)
  with_writer(act, () => {
    (before, old_inode) = (data_files_in_sales(), inode_of("sales"))
    run_steps(Step.all[..Int(racing)])
    command = if racing is :retire { retire_all } else { racing.command }
    (raced, acted) = interrupt_at_each_moment(command, () => act.carry_out(old_inode))

    if not acted { return }
    if raced.exit_code != 0 {
      after = act.applied_to(before)
      touched = (before.keys() + after.keys()).filter(path => before.get(path) != after.get(path))
      expect raced.exit_code == 1
      expect touched.any(path => raced.stderr.contains("reshape: {path}: "))
    }

    is_in_time = racing is :build or raced.stdout.ends_with("not switched\n")
    if is_in_time { run_steps([:switch]) }

    // A new file is only left out once the removal has begun.
    is_addition = act is :publish | :new_folder
    check_outcome(act, before, racing is :retire or not (is_in_time or is_addition))
  })
}

test "a writer renames a hidden file into place at any moment" with scenarios {
  set_time_limit(10m)
  check_at_every_moment(each(Act.publish, :replace_split, :replace_linked))
}

test "a writer makes a new folder at any moment" with scenarios {
  set_time_limit(10m)
  check_at_every_moment(:new_folder)
}

test "a writer renames a data file at any moment" with scenarios {
  set_time_limit(10m)
  check_at_every_moment(each(Act.move_back, :move_on, :rotate))
}

test "a writer copies a file's rows away and reuses it at any moment" with scenarios {
  set_time_limit(10m)
  check_at_every_moment(:copy_away)
}

test "a writer removes a file or a folder at any moment" with scenarios {
  set_time_limit(10m)
  check_at_every_moment(each(Act.remove_file, :remove_folder))
}

test "a writer acts between a killed retire and the next" with scenarios {
  set_time_limit(10m)
  act = each(Act.all)
  with_writer(act, () => {
    (before, old_inode) = (data_files_in_sales(), inode_of("sales"))
    run_steps([:build, :switch])
    first = kill_at_each_moment(retire_all)
    has_begun_removing = before.any((path, _) => inode_of("{standby}/{path}") is none)
    if not act.carry_out(old_inode) { return }
    expect first.exit_code == 137
    check_outcome(act, before, has_begun_removing or act is not :publish | :new_folder)
  })
}

test "rows that move in two steps are reported, or are in the live tree once" with scenarios {
  with_small_sales(() => {
    before = data_files_in_sales()
    run_steps([:build, :switch])
    source = each(linked_source, split_source)
    write_file("{standby}/{names.folder_of(source)}/z.csv", before[source])

    // A hidden file holds up a retire, once it has included the copy.
    write_file("{standby}/_SUCCESS", "")
    _ = run_command(each("status sales", "switch sales", "retire sales"))
    on_disk(() => {
      tree = io.Folder.open_to_edit(".").subfolder(standby)
      match each(0..4) {
        0 => tree.remove(source)
        1 => tree.rename(source, ".trash")
        2 => tree.save(source, "id,region\n")
        else => tree.open_to_write(source).resize(0)
      }
    })

    for _ in 0..2 {
      result = run_command(retire_all)
      expect result.exit_code == 1 or (result.exit_code == 0 and ids_in("sales") == [3, 4, 5])
    }
  })
}
