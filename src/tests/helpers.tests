// Starts a simulated machine, reads and changes its disk, and reads what a command printed.
import file_details
import gzip
import io
import server/scenarios { CommandResult, main_host, run_command, write_file }
import /src/main

// Runs the scene on a simulated machine that has the real main, and just these files.
pub fn with_files(files: [(Str, [u8])], scene: fn()) {
  scenarios.run(main.main, autostart: false, files: files, scene)
}

pub fn with_empty_disk(scene: fn()) { with_files([], scene) }

pub fn on_disk<R>(f: fn() -> R fails io.Error) -> R {
  main_host().run_function(() => f() catch e { panic("{e}") })
}

// Returns the text of each file below a folder, unpacked if it's gzipped.
pub fn files_in(folder: Str) -> Map<Text, Text> {
  on_disk(() => {
    tree = io.Folder.open_to_read(".").subfolder(folder)
    files = tree.walk(enter: _ => true).filter(entry => entry.stat.kind is :file)
    Map.of(files, file => {
      if not file.name.ends_with(".gz") { return (file.name, tree.read_text(file.name)) }
      text = gzip.decompress(tree.read(file.name)).into_text() catch _ { none }
      (file.name, text else "damaged")
    })
  })
}

// Returns the ids of the rows in a tree.
pub fn ids_in(tree: Str) -> List<Int> {
  files_in(tree)
    .values()
    .flat_map(text => { text.lines().filter_map(line => line.cut(',').0.to_int()) })
    .sorted()
}

pub fn inode_of(path: Str) -> Int? { on_disk(() => io.Folder.open_to_read(".").stat(path)?.inode) }

pub fn write_gzipped(path: Str, text: Str) { write_file(path, gzip.compress(text)) }

// Writes a file that's gzipped if its name says so.
pub fn write_data(path: Str, text: Str) {
  if path.ends_with(".gz") { write_gzipped(path, text) } else { write_file(path, text) }
}

// Returns a gzip that has all of the text, and lacks only the last byte of its length.
pub fn cut_short(text: Str) -> List<u8> {
  var packed = gzip.compress(text)
  _ = packed.pop()
  packed
}

pub fn set_rights(path: Str, mode: Int, group: Int, user: Int = 0) {
  on_disk(
    () => file_details.set_metadata(
      io.Folder.open_to_edit("."),
      path,
      mode,
      user: user,
      group: group,
    )
  )
}

// Returns the mode, the owner and the group.
pub fn rights_of(path: Str) -> (Int, Int, Int) {
  found = on_disk(() => file_details.metadata_in(io.Folder.open_to_read("."), path))
  metadata = found else panic("{path} is missing")
  (metadata.mode, metadata.user, metadata.group)
}

pub fn owner_of(path: Str) -> Int { rights_of(path).1 }

// Returns the owners of a tree's top and of everything below it, by path.
pub fn owners_in(tree: Str) -> Map<Text, Int> {
  entries = on_disk(() => io.Folder.open_to_read(".").subfolder(tree).walk(enter: _ => true))
  paths: List<Text> = [copy tree] + entries.map(entry => "{tree}/{entry.name}")
  Map.of(paths, path => (copy path, owner_of(path)))
}

pub fn stopped(exit_code: Int, message: Str) -> CommandResult {
  CommandResult { exit_code, stderr: "reshape: {message}\n" }
}

// Returns the path that each line of standard error is about.
pub fn named_in(result: CommandResult) -> List<Text> {
  result.stderr.lines().map(line => copy line.trim_prefix("reshape: ").cut_text(": ").0)
}

// Returns what a command said about keys, on either stream.
pub fn said_of_keys(result: CommandResult) -> List<Text> {
  (result.stdout.lines() + result.stderr.lines())
    .filter(
      line => ["is missing in", "is empty in", "overrules"].any(words => line.contains(words))
    )
    .map(line => copy line)
}

// Runs a command on a machine that has just these files.
pub fn run_on(files: [(Str, [u8])], command: Str) -> CommandResult {
  var result = CommandResult {}
  with_files(files, () => { result = run_command(command) })
  result
}
