// Splits a file whose rows belong in several folders.
import file_details
import gzip
import io
import ./data_file { DataFile }
import ./permissions

// What hasn't been written to each piece yet.
type Pending { pieces: List<List<u8>>, is_gzipped: Bool, size: Size = 0 }

fn Pending.add(edit self, piece: Size, row: [u8]) {
  claim @pieces.size == (old @pieces).size
  claim every index, bytes in @pieces {
    bytes == if index == piece { (old @pieces)[index] + row } else { (old @pieces)[index] }
  }

  @pieces[piece].extend(row)
  @size += row.size
}

// A piece is open only while it's written, so there can be more pieces than file descriptors.
// Likewise each write is a whole gzip member, so that no piece keeps a compressor in memory.
fn Pending.flush(edit self, into: io.Folder, names: [Text]) {
  for index, name in names {
    bytes = replace(edit @pieces[index], [])
    if bytes.is_empty() { continue }
    piece = into.open_to_write(name, create: false)
    piece.add(if @is_gzipped { gzip.compress(bytes) } else { bytes })
    piece.close()
  }

  @size = 0
}

spec fn is_piece(file: io.File) -> Bool {
  any io.Folder.open_to_write returned piece { piece.name == file.name }
}

// Writes the rows that belong in `folders[i]` to the new file `names[i]`, after the file's header.
// The folders come from a survey of the file. The pieces get its permissions and its time, as a
// link would, and aren't synced.
pub fn write_pieces(
  take file: DataFile,
  folders: [Text],
  into: io.Folder,
  names: [Text],
  is_gzipped: Bool,
  buffer_size: Size = 1 << 24,
) {
  require names.size == folders.size

  // It changes only files that it has just made. One that was already there could be a link to a
  // file of the old tree.
  claim before io.Folder.create_new(folder, _, _, _, _) { folder.name == into.name }
  claim before io.Folder.open_to_write(folder, name, _, _, _) {
    folder.name == into.name and io.Folder.create_new(_, name) returned _
  }

  claim before permissions.copy_to_file(_, to) { is_piece(to) }
  claim before file_details.set_metadata<io.File>(changed, _, _, _, _, _, _) { is_piece(changed) }
  claim never uses files except [
    files.read,
    io.Folder.create_new,
    io.Folder.open_to_write,
    io.File.add,
    io.File.close,
    permissions.copy_to_file,
    file_details.set_metadata,
  ]

  for at, name in names {
    invariant every made in names[..at] { io.Folder.create_new(_, made) returned _ }

    into.create_new(name, replacing: none, mode: 0o600).close()
  }

  var piece_of = Map<Text, Size>()
  for index, folder in folders { piece_of[folder] = index }
  var pending = Pending { pieces: List.filled(folders.size, file.preamble), is_gzipped }
  while file.next() {
    pending.add(piece_of.get(file.folder()) else fail file.handle().error(:changed), file.row())
    if pending.size >= buffer_size { pending.flush(into, names) }
  }

  pending.flush(into, names)
  modified = file.handle().stat().modified
  for name in names {
    piece = into.open_to_write(name, create: false)
    permissions.copy_to_file(file.handle(), piece)
    file_details.set_metadata(piece, modified: modified)
  }
}
