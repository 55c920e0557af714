// The command line, and the exit codes.
import cli
import io
import ./build
import ./data_file { Settings }
import ./key_search { KeyInDoubt }
import ./layout { Layout }
import ./names
import ./plan
import ./report { Problem, Refusal }
import ./retire
import ./status
import ./switch
import ./workspace { Site }

// Only a switch exchanges the trees.
claim never uses io.Folder.swap except [switch.run]

// Rebuilds a tree of delimited text files under a different nesting of keys.
type Command =
  | plan(tree: cli.File, Options)   // show what would be linked and split, and change nothing
  | build(tree: cli.File, Options)  // build the new tree beside the old, or bring it up to date
  // catch up, reconcile the rows, and exchange the two trees
  | switch(tree: cli.File, SwitchOptions)
  | retire(tree: cli.File, RetireOptions)  // remove the old tree, once its rows are accounted for
  | abandon(tree: cli.File)                // remove a new tree that hasn't been switched to
  | status(tree: cli.File)                 // say how far the reshape has got

data Options {
  by: Layout,               // the new nesting, such as region,month:day
  from: KeyNames?,          // the keys of folders that hold only a value, from the top down
  delimiter: Delimiter?,    // one character, or "tab" (by default a comma, or a tab in .tsv files)
  no_quotes: Bool,          // treat " as an ordinary character
  quotes: Bool,             // let a quoted cell have line breaks, even where the delimiter is a tab
  columns: Text?,           // the columns of files that have no header row
  gzip: Bool,               // gzip the pieces of plain files too
  exclude: List<Patterns>,  // leave out the files with these names, such as 'README.md,*.json'
} where not (quotes and no_quotes), "--quotes and --no-quotes can't both be given"

data SwitchOptions {
  drop_folder_acls: Bool,  // go ahead, though the new tree lacks the old folders' ACLs
}

data RetireOptions {
  discard_hidden: Bool,    // also remove hidden files, such as _SUCCESS, which the new tree lacks
  drop_folder_acls: Bool,  // include a late file, though one of its folders has an ACL
}

type KeyNames = Text
  where it.split(',').all(name => names.is_key_name(name)), "must be keys with commas between them"

type Patterns = Text
  where it.split(',').all(pattern => not (pattern.is_empty() or pattern.has('/'))),
    "must be patterns with commas between them, and none may be empty or have a /"

type Delimiter = Text
  where it == "tab" or (it.size == 1 and it is not "\"" | "\n" | "\r"),
    "must be one ASCII character, or tab"

Command is cli.Cli

Options is cli.Cli {
  by as "--by KEYS"
  from as "--from KEYS"
  delimiter as "--delimiter CHAR"
  columns as "--columns NAMES"
  exclude as "--exclude PATTERNS"
}

fn comma_separated(text: Str) -> List<Text> { text.split(',').map(name => copy name) }

fn Options.settings(self) -> Settings {
  Settings {
    layout: @by,
    folder_keys: if @from is some(keys) { comma_separated(keys) } else { [] },
    delimiter: @delimiter.map(text => if text == "tab" { u8('\t') } else { text[0] }),
    has_quotes: not @no_quotes,
    are_quotes_meant: @quotes,
    columns: @columns.map(text => comma_separated(text)),
    gzips_all_pieces: @gzip,
    exclusions: @exclude.flat_map(patterns => comma_separated(patterns)),
  }
}

// The trees are swapped by name, so the work is done from the folder above. If the operand is a
// symbolic link, that's the folder above its target, so the link leads to the new tree afterward.
fn site_of(tree: Path) -> Site {
  real_path = io.real_path(tree)
  if real_path == "/" { fail Refusal { reason: "the root folder can't be reshaped" } }
  (home_path, some(name)) = real_path.cut_last('/') else panic("a real path is absolute")
  Site { home: io.Folder.open_to_edit("{tree}/.."), home_path, tree: name }
}

fn run(command: Command) -> List<Problem> {
  // Each command changes files only by its own function, whose claims say how.
  claim before switch.run(_, drops) {
    command is :switch(_, options) and drops == options.drop_folder_acls
  }

  claim before retire.run(_, discards, drops) {
    command is :retire(_, options)
      and discards == options.discard_hidden
      and drops == options.drop_folder_acls
  }

  claim before build.run(_, _) { command is :build(_, _) }
  claim before build.abandon(_) { command is :abandon(_) }
  claim never uses files except [
    files.read,
    io.Folder.open_to_edit,
    build.run,
    build.abandon,
    switch.run,
    retire.run,
  ]

  match command {
    :plan(tree, options) => plan.run(io.Folder.open_to_read(tree.path()), options.settings())
    :build(tree, options) => build.run(site_of(tree.path()), options.settings())
    :switch(tree, options) => switch.run(site_of(tree.path()), options.drop_folder_acls)
    :retire(tree, options) =>
      retire.run(site_of(tree.path()), options.discard_hidden, options.drop_folder_acls)
    :abandon(tree) => {
      build.abandon(site_of(tree.path()))
      []
    }
    :status(tree) => {
      status.run(site_of(tree.path()))
      []
    }
  }
}

fn warn_of(problems: [Problem]) {
  for problem in problems { report.warn("{problem.path}: {problem.reason}") }
}

pub fn main() -> u8 {
  command = cli.read<Command>("reshape") catch e { return cli.report(e) }
  problems = run(command) catch e {
    match e {
      Refusal(refusal) => {
        report.warn(refusal.reason)
        return 2
      }
      KeyInDoubt(doubt) => {
        warn_of(doubt.unread)
        report.warn(doubt.reason)
        return 1
      }
      io.Error(error) => {
        report.warn(error.unquoted())
        return 3
      }
    }
  }

  warn_of(problems)
  if problems.is_empty() { 0 } else { 1 }
}
