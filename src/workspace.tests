import file_details
import system { FakeDisk }
import ./layout { Layout }

with Fs, Disk, FileInfo, FileControl = FakeDisk.new()

fn new_site() -> Site {
  io.make_folders("sales")
  Site { home: io.Folder.open_to_edit("."), home_path: "/here", tree: "sales" }
}

fn settings() -> Settings {
  Settings { layout: Layout.read("k") else panic("not a layout") }
}

test "a workspace lasts from its beginning until it's closed" {
  site = new_site()
  expect Workspace.open(site) is none
  _ = Workspace.begin(site, settings())
  workspace = Workspace.open(site) else panic("it was begun")
  expect workspace.state.settings == settings() and workspace.new_path() == "sales.reshape/standby"
  workspace.close()
  expect io.list_names(".") == ["sales"]
}

test "only one command at a time has the workspace" {
  site = new_site()
  _held = Workspace.begin(site, settings())
  expect Workspace.open(site) fails Refusal { .. }
}

test "the new tree has the old one's mode" {
  site = new_site()
  file_details.chmod("sales", 0o2750)
  expect file_details.metadata_of(Workspace.begin(site, settings()).new_tree()).mode == 0o2750
}

test "the phase follows the trees, and a tree that was replaced is noticed" {
  site = new_site()
  _ = Workspace.begin(site, settings())
  expect io.swap("sales", "sales.reshape/standby")
  expect Workspace.open(site) is some(workspace) and workspace.new_path() == "sales"
  io.rename("sales", "moved")
  io.make_folders("sales")
  expect Workspace.open(site) fails Refusal { .. }
}

test "a standby tree isn't removed when the state is lost or damaged" {
  site = new_site()
  _ = Workspace.begin(site, settings())
  io.save("sales.reshape/standby/a", "rows")
  if each(true, false) {
    io.remove("sales.reshape/state.json")
  } else {
    io.save("sales.reshape/state.json", "[")
  }

  expect Workspace.open(site) fails Refusal { .. }
  expect io.read_text("sales.reshape/standby/a") == "rows"
}
