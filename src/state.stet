// What's saved between commands.
import json { Json }
import ./data_file { Settings }
import ./listing { Listing, Stamp }
import ./names
import ./patterns
import ./permissions { Rights }
import ./placement { Placement }

// A file of the old tree whose rows have been put in the new one. No two have the same serial.
pub data Record {
  serial: Int,
  stamp: Stamp,
  placement: Placement,
  rights: Rights? = none,        // from just before it was linked or split
  is_provisional: Bool = false,  // It came after the switch, and may yet prove to repeat rows.
}

pub data State {
  settings: Settings,
  old_inode: Int,  // of the old tree's top folder
  new_inode: Int,
  top_rights: Rights? = none,  // of the old top, once every new folder has them, owner and all
  next_serial: Int = 0,
  records: Map<Text, Record> = Map(),  // by path in the old tree
}

pub State is Json { is_saved = true }

pub type Phase = building | switched | abandoned

// The switch is one system call, and no file can record it in that same step. So the phase is read
// from where the two trees are: at the tree's own name, and at the standby's. Returns none if
// someone has moved them.
pub fn State.phase(self, live_inode: Int, standby_inode: Int?) -> Phase? {
  if live_inode == @new_inode { return :switched }
  if live_inode != @old_inode { return none }
  standby = standby_inode else return :abandoned
  if standby == @new_inode { :building } else { none }
}

pub fn State.placements(self) -> List<Placement> { @records.map((_, record) => record.placement) }

pub fn State.output_paths(self) -> Set<Text> {
  var paths = Set<Text>()
  for _, record in @records {
    for output in record.placement.outputs { paths.add(output.path) }
  }

  paths
}

// Whether none of these files has a twin among the others, or among those in the new tree.
pub spec fn State.gains_no_twin(self, added: Map<Text, Stamp>) -> Bool {
  every path, _ in added {
    (every other, _ in added { not names.are_twins(path, other) })
      and (every other, _ in @records { not names.are_twins(path, other) })
  }
}

pub spec fn State.excludes_none_of(self, added: Map<Text, Stamp>) -> Bool {
  every path, _ in added { not patterns.is_excluded(path, @settings.exclusions) }
}

// Returns the listing's data files that aren't in the new tree.
pub fn State.unrecorded(self, listing: Listing) -> Map<Text, Stamp> {
  claim every path: Text {
    result.get(path) == if @records.has(path) { none } else { listing.files.get(path) }
  }

  var files = copy listing.files
  files.retain((path, _) => not @records.has(path))
  files
}

// Returns the recorded files that have changed or gone.
pub fn State.outdated(self, listing: Listing) -> List<Text> {
  claim every path, _ in @records { listing.files.has(path) or result.has(path) }

  @records.filter_map((path, record) => {
    if listing.files.get(path) == some(record.stamp) { none } else { copy path }
  })
}
