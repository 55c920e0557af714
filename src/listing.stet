// What a tree holds at one moment.
import io
import system
import ./names
import ./report { Problem }

// A file's stamp changes when it's written or replaced, but not when it gains a link. It leaves out
// the device, whose number can change at a reboot.
pub data Stamp { inode: Int, size: Int, modified: system.FileTime }

pub fn Stamp.of(stat: io.Stat) -> Stamp {
  Stamp { inode: stat.inode, size: stat.size, modified: stat.modified }
}

// Paths are relative to the tree, and sorted.
pub data Listing {
  files: Map<Text, Stamp> = Map(),  // the data files
  hidden: List<Text> = [],          // what readers pass over, such as _SUCCESS
  irregular: List<Text> = [],       // symbolic links, pipes and the like
  folders: List<Text> = [],
}

pub spec fn is_hidden_path(path: [u8]) -> Bool {
  parts = path.parts('/')
  any at, name in parts {
    names.looks_hidden(name) and (at == parts.size - 1 or not names.is_missing_folder(name))
  }
}

fn is_hidden(path: Str) -> Bool {
  claim result == is_hidden_path(path)

  parts = path.split('/').list()
  names.is_hidden(parts[parts.size - 1])
    or parts.any(name => names.is_hidden(name) and not names.is_missing_folder(name))
}

spec fn Listing.has_all(self, entries: [io.Entry]) -> Bool {
  every entry in entries {
    entry.stat.kind is :folder
      or @files.has(entry.name)
      or @hidden.has(entry.name)
      or @irregular.has(entry.name)
  }
}

pub fn Listing.of(tree: io.Folder) -> Listing {
  claim if succeeds {
    any io.Folder.walk(walked, _, _, _) returned found {
      walked.name == tree.name and result.has_all(found)
    }
  }

  claim if succeeds {
    every path in result.hidden { is_hidden_path(path) }
  }

  claim if succeeds {
    every path, _ in result.files { not is_hidden_path(path) }
  }

  var listing = Listing {}
  entries = tree.walk(enter: _ => true)
  for at, entry in entries {
    invariant listing.has_all(entries[..at])

    if entry.stat.kind is :folder {
      listing.folders.push(entry.name)
    } else if is_hidden(entry.name) {
      listing.hidden.push(entry.name)
    } else if entry.stat.kind is :file {
      listing.files[entry.name] = Stamp.of(entry.stat)
    } else {
      listing.irregular.push(entry.name)
    }
  }

  listing
}

// A symbolic link may lead to rows, so it can't just be left out.
pub fn Listing.problems(self) -> List<Problem> {
  @irregular.map(path => Problem { path, reason: "it isn't a regular file" })
}

pub table Unsettled | message: Str {
  being_written     | "it's open for writing"
  changed           | "it changed while it was being read"
}

pub Unsettled is Shown {
  fn text(self) -> Text { @message }
}

// Fails unless the file still has this stamp, and nobody is known to have it open for writing.
pub fn require_settled(tree: io.Folder, path: Str, stamp: Stamp) {
  claim if succeeds {
    any io.Folder.stat(folder, name) returned some(stat) {
      folder.name == tree.name
        and name == path
        and (stat.inode, stat.size, stat.modified) == (stamp.inode, stamp.size, stamp.modified)
    }
  }

  claim before io.Folder.stat(_, _) {
    last io.Folder.is_open_for_writing(_, path) returned answer and answer != some(true)
  }

  // In this order, a writer can't finish unseen between the two questions.
  if tree.is_open_for_writing(path) == some(true) { fail Unsettled.being_written }
  if tree.stat(path).map(stat => Stamp.of(stat)) != some(stamp) { fail Unsettled.changed }
}
