// Reads a data file's text a chunk at a time, and unpacks it if the file is gzipped.
import gzip
import io
import system
import ./names

pub type Contents {
  pub readonly file: io.File,
  unpacker: gzip.Decompressor?,
  at: Size = 0,  // in the file
  pub readonly has_ended: Bool = false,
}
  claim if @has_ended and @unpacker is some(unpacker) { unpacker.is_complete() }

pub spec fn Contents.is_unpacked(self) -> Bool { @unpacker is not none }

pub fn Contents.open(tree: io.Folder, path: Str) -> Contents {
  claim if succeeds {
    result.is_unpacked() == path.ends_with(".gz") and not result.has_ended
  }

  file = tree.open(path)
  if not names.is_gzipped(path) { return Contents { file, unpacker: none } }
  Contents { file, unpacker: gzip.Decompressor.new(:gzip, system.no_limit) }
}

// Returns none at the end. A checksum comes last, so until then a gzipped file's text may be wrong.
pub fn Contents.next(edit self) -> List<u8>? {
  claim @is_unpacked() == (old self).is_unpacked()
  claim if succeeds { @has_ended == (result is none) }
  claim if @has_ended and not old @has_ended { io.File.next_at returned none }

  if @has_ended { return none }
  chunk = if edit @unpacker is some(unpacker) {
    unpacker.next(() => @file.next_at(edit @at))
  } else {
    @file.next_at(edit @at)
  }

  @has_ended = chunk is none
  chunk
}

// Fails if the file is gzipped and damaged. A plain one isn't read.
pub fn require_sound(tree: io.Folder, path: Str) {
  if not names.is_gzipped(path) { return }
  var contents = Contents.open(tree, path)
  while contents.next() is not none {}
}
