import system { FakeDisk }
import ./data_file { Settings }
import ./layout { Layout }

with Fs, Disk, FileInfo, FileControl = FakeDisk.new()

fn split_by_k(folders: [Text], buffer_size: Size = 1000, is_gzipped: Bool = false) -> List<Text> {
  here = io.Folder.open_to_edit(".")
  settings = Settings { layout: Layout.read("k") else panic("not a layout") }
  file = DataFile.open(here, "source", settings)
  write_pieces(file, folders, here, folders, is_gzipped, buffer_size)
  folders.map(name => {
    bytes = here.read(name)
    (if is_gzipped { gzip.decompress(bytes) } else { bytes }).utf8_lossy()
  })
}

test "each piece has the header and its own rows, byte for byte" {
  io.save("source", "\u{feff}id,k\r\n1,x\r\n\"2\n\",\"y\"\n\n3,\"x\"")
  expect split_by_k(["k=x", "k=y"], each(1, 8, 1000), is_gzipped: each(false, true))
    == ["\u{feff}id,k\r\n1,x\r\n3,\"x\"", "\u{feff}id,k\r\n\"2\n\",\"y\"\n"]
}

test "a piece has its source's mode and time" {
  io.save("source", "k\nx\ny\n")
  file_details.set_times("source", system.FileTime.from_seconds(9), system.FileTime.from_seconds(9))
  file_details.chmod("source", 0o440)
  _ = split_by_k(["k=x", "k=y"])
  expect file_details.metadata("k=y", follow: false) is some(piece)
    and piece.mode == 0o440
    and piece.modified.seconds == 9
}

test "a row that the survey didn't see isn't dropped" {
  io.save("source", "k\nx\ny\nz\n")
  expect split_by_k(["k=x", "k=y"]) fails io.Error { reason: :changed, .. }
}

test "a piece is never written through a link that has its name" {
  io.save("source", "k\nx\ny\n")
  io.save("other", "k\nz\n")
  file_details.make_hard_link("other", "k=y")
  expect split_by_k(["k=x", "k=y"]) fails io.Error { reason: :exists, .. }
  expect io.read_text("other") == "k\nz\n"
}
