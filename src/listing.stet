// What a tree holds at one moment.
import io
import system
import ./names
import ./patterns
import ./report { Problem }

// A file's stamp changes when it's written or replaced, but not when it gains a link. It leaves out
// the device, whose number can change at a reboot.
pub data Stamp { inode: Int, size: Int, modified: system.FileTime }

pub fn Stamp.of(stat: io.Stat) -> Stamp {
  Stamp { inode: stat.inode, size: stat.size, modified: stat.modified }
}

// Paths are relative to the tree, and sorted.
pub data Listing {
  files: Map<Text, Stamp> = Map(),    // the data files
  hidden: List<Text> = [],            // what readers pass over, such as _SUCCESS
  excluded: List<Text> = [],          // what the user says isn't data
  doubtful: Map<Text, Text> = Map(),  // what may or may not be data, and why
  folders: List<Text> = [],
}

// The scratch folder of Hadoop and Spark, which is never taken for a value.
const scratch_folder: Str = "_temporary"

// Down to `value_depth`, a folder's name may be just a value, and so proves nothing.
pub spec fn is_hidden_path(path: [u8], value_depth: Int) -> Bool {
  parts = path.parts('/')
  any at, name in parts {
    names.looks_hidden(name)
      and (at == parts.size - 1
        or (not names.is_missing_folder(name) and (at >= value_depth or name == "_temporary")))
  }
}

fn is_hiding_folder(name: Str) -> Bool {
  names.is_hidden(name) and not names.is_missing_folder(name)
}

fn is_hidden(path: Str, value_depth: Size) -> Bool {
  claim result == is_hidden_path(path, value_depth)

  parts = path.split('/').list()
  for depth, name in parts {
    if is_hiding_folder(name) and (depth >= value_depth or name == scratch_folder) { return true }
  }

  names.is_hidden(parts[parts.size - 1])
}

// Returns what to do about a file that isn't hidden, if one of its folders looks as if it were.
fn doubt_about(path: Str, folder_keys: [Text]) -> Text? {
  proved require not is_hidden_path(path, folder_keys.size)
  claim (result is none) == not is_hidden_path(path, 0)

  parts = path.split('/').list()
  depth = try parts.find_where(name => is_hiding_folder(name))
  renamed = names.spell_key(folder_keys[depth], :present(system.raw_name_bytes(parts[depth])))
  "the folder {parts[depth]} may be a value, so rename it to {renamed} or move it out of the tree"
}

spec fn Listing.has_all(self, entries: [io.Entry]) -> Bool {
  every entry in entries {
    entry.stat.kind is :folder
      or @files.has(entry.name)
      or @hidden.has(entry.name)
      or @excluded.has(entry.name)
      or @doubtful.has(entry.name)
  }
}

pub spec fn Listing.leaves_out(self, exclusions: [Text]) -> Bool {
  (every path, _ in @files { not patterns.is_excluded(path, exclusions) })
    and (every path, _ in @doubtful { not patterns.is_excluded(path, exclusions) })
}

// `folder_keys` names the keys of folders that hold only a value, from the top down.
pub fn Listing.of(tree: io.Folder, folder_keys: [Text], exclusions: [Text] = []) -> Listing {
  claim if succeeds {
    any io.Folder.walk(walked, _, _, _) returned found {
      walked.name == tree.name and result.has_all(found)
    }
  }

  claim if succeeds {
    every path in result.hidden { is_hidden_path(path, folder_keys.size) }
  }

  claim if succeeds {
    every path, _ in result.files { not is_hidden_path(path, 0) }
  }

  // Just the files that match are excluded, unless they're hidden. None is data or is reported.
  claim if succeeds {
    every path in result.excluded {
      patterns.is_excluded(path, exclusions) and not is_hidden_path(path, folder_keys.size)
    }
  }

  claim if succeeds { result.leaves_out(exclusions) }

  var listing = Listing {}
  entries = tree.walk(enter: _ => true)
  for at, entry in entries {
    invariant listing.has_all(entries[..at])

    if entry.stat.kind is :folder {
      listing.folders.push(entry.name)
    } else if is_hidden(entry.name, folder_keys.size) {
      listing.hidden.push(entry.name)
    } else if patterns.excludes(exclusions, entry.name) {
      listing.excluded.push(entry.name)
    } else if doubt_about(entry.name, folder_keys) is some(reason) {
      listing.doubtful[entry.name] = reason
    } else if entry.stat.kind is :file {
      listing.files[entry.name] = Stamp.of(entry.stat)
    } else {
      // A symbolic link may lead to rows, so it can't just be left out.
      listing.doubtful[entry.name] = "it isn't a regular file"
    }
  }

  listing
}

// Returns the data file that this one may be a gzipped copy of.
pub fn Listing.plain_twin_of(self, path: Str) -> Text? {
  claim every other: Text {
    (result == some(other)) == (@files.has(other) and other + ".gz" == path)
  }

  plain = try path.strip_suffix(".gz")
  if @files.has(plain) { plain } else { none }
}

pub spec fn Listing.has_no_twins(self) -> Bool {
  every path, _ in @files {
    every other, _ in @files { not names.are_twins(path, other) }
  }
}

// Makes each gzipped file doubtful if it has a plain twin. That's only right before the switch,
// since afterward the gzipped one may be the one that's included.
pub fn Listing.without_twins(take self) -> Listing {
  claim result.has_no_twins()

  // No file goes unreported, and no other is set aside.
  claim every path, _ in (old self).doubtful { result.doubtful.has(path) }
  claim every path, stamp in result.files { (old self).files.get(path) == some(stamp) }
  claim every path, _ in (old self).files {
    if (old self).plain_twin_of(path) is none {
      result.files.has(path)
    } else {
      result.doubtful.has(path)
    }
  }

  var twins = Map<Text, Text>()
  for path, _ in @files {
    invariant every seen: Text {
      twins.has(seen)
        == (@files.has(seen) and not _rest.has(seen) and @plain_twin_of(seen) is not none)
    }

    if @plain_twin_of(path) is some(plain) { twins[path] = plain }
  }

  @files.retain((path, _) => not twins.has(path))
  for path, plain in twins {
    @doubtful[path] = "it may be a gzipped copy of {plain}, so remove one of them"
  }

  self
}

pub fn Listing.problems(self) -> List<Problem> {
  @doubtful.map((path, reason) => Problem { path, reason })
}

pub table Unsettled | message: Str {
  being_written     | "it's open for writing"
  changed           | "it changed while it was being read"
}

pub Unsettled is Shown {
  fn text(self) -> Text { @message }
}

// Fails unless the file still has this stamp, and nobody is known to have it open for writing.
pub fn require_settled(tree: io.Folder, path: Str, stamp: Stamp) {
  claim if succeeds {
    any io.Folder.stat(folder, name) returned some(stat) {
      folder.name == tree.name
        and name == path
        and (stat.inode, stat.size, stat.modified) == (stamp.inode, stamp.size, stamp.modified)
    }
  }

  claim before io.Folder.stat(_, _) {
    last io.Folder.is_open_for_writing(_, path) returned answer and answer != some(true)
  }

  // In this order, a writer can't finish unseen between the two questions.
  if tree.is_open_for_writing(path) == some(true) { fail Unsettled.being_written }
  if tree.stat(path).map(stat => Stamp.of(stat)) != some(stamp) { fail Unsettled.changed }
}
