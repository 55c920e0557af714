import file_details
import system { FakeDisk }
import ./layout { Layout }
import ./placement { Output, Placement }

with Fs, Disk, FileInfo, FileControl = FakeDisk.new()

// Reconciles old/a with these files of the new tree, and returns its rows.
fn rows_in(outputs: [Text]) -> Int {
  trees = Trees {
    old_tree: io.Folder.open_to_read("old"),
    new_tree: io.Folder.open_to_read("new"),
    settings: Settings { layout: Layout.read("k") else panic("not a layout") },
  }

  stamp = Stamp.of(io.stat("old/a") else panic("the test wrote it"))
  placement = Placement {
    outputs: outputs.map(path => Output { path, rows: 0 }),
    disagreeing_rows: 0,
  }

  trees.reconcile("a", stamp, Record { serial: 0, stamp, placement }).rows
}

fn write_split(x_piece: Str = "id,k\n1,x\n3,x\n") {
  Fs.write_file("old/a", "id,k\n1,x\n2,y\n3,x\n")
  Fs.write_file("new/k=x/a", x_piece)
  Fs.write_file("new/k=y/a", "id,k\n2,y\n")
}

test "pieces that hold each row once are accepted" {
  write_split()
  expect rows_in(["k=x/a", "k=y/a"]) == 3
}

test "a row that's lost, doubled or altered is noticed" {
  write_split(each("id,k\n1,x\n", "id,k\n1,x\n3,x\n3,x\n", "id,k\n1,x\n4,x\n"))
  expect rows_in(["k=x/a", "k=y/a"]) fails Mismatch.unbalanced(3, _)
}

test "a piece that's lost or doubled is noticed" {
  write_split()
  expect rows_in(["k=x/a"]) fails Mismatch.unbalanced(3, 2)
  expect rows_in(["k=x/a", "k=y/a", "k=y/a"]) fails Mismatch.unbalanced(3, 4)
  expect rows_in(["k=x/a", "k=y/b"]) fails Mismatch.gone("k=y/b")
}

test "a link is accepted only while all its rows belong in its folder" {
  Fs.write_file("old/a", "id,k\n1,x\n")
  io.make_folders("new/k=x")
  file_details.make_hard_link("old/a", "new/k=x/a")
  expect rows_in(["k=x/a"]) == 1
  io.append_lines("old/a", "2,y\n")
  expect rows_in(["k=x/a"]) fails Mismatch.misplaced("k=x/a")
}
