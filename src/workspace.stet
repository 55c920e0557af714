// The folder beside TREE that holds a reshape in progress:
//
//     TREE.reshape/standby     the new tree, and after the switch, the old one
//     TREE.reshape/state.json  the settings, and where each file's rows went
//     TREE.reshape/staging     links and pieces on their way into the new tree
//     TREE.reshape/removing    files on their way out of the old tree
import file_details
import file_trees
import io
import json
import ./data_file { Settings }
import ./permissions { Rights }
import ./reconcile { Trees }
import ./report { Refusal }
import ./state { Phase, State }

// A tree, and the folder that it's in. Each path here is relative to `home`.
pub data Site { home: io.Folder, home_path: Text, tree: Text }

pub fn Site.work(self) -> Text { "{@tree}.reshape" }
pub fn Site.standby(self) -> Text { "{@work()}/standby" }
pub fn Site.staging(self) -> Text { "{@work()}/staging" }
pub fn Site.removing(self) -> Text { "{@work()}/removing" }
fn Site.state_file(self) -> Text { "{@work()}/state.json" }

// Whether an open file or folder with this name is the work folder, or is below it.
pub spec fn Site.is_in_work(self, name: [u8]) -> Bool {
  is_within(name, joined(@home.name, @tree + ".reshape"))
}

// The same, for a path from an open folder. Such a path can't hold `..` or follow a link.
pub spec fn Site.leads_to_work(self, folder: io.Folder, path: [u8]) -> Bool {
  @is_in_work(folder.name) or (folder.name == @home.name and is_within(path, @tree + ".reshape"))
}

// Whether this is in staging, or is the work folder itself, the state or an unfinished save.
pub spec fn Site.is_bookkeeping(self, folder: io.Folder, path: Str) -> Bool {
  if @is_folder(folder, "staging") { return true }
  work = @tree + ".reshape"
  if folder.name != @home.name or not is_within(path, work) { return false }
  if path.size == work.size { return true }
  name = path.bytes[work.size + 1..]
  name == "state.json" or (name.size <= Size.max_items() and file_trees.is_unfinished(name))
}

// Whether this is the work folder's own folder of that name.
pub spec fn Site.is_folder(self, folder: io.Folder, name: [u8]) -> Bool {
  folder.name == name_in_work(@home.name, @tree, name)
}

spec fn name_in_work(home: [u8], tree: [u8], name: [u8]) -> [u8] {
  opaque

  joined(home, tree + ".reshape/" + name)
}

spec fn is_within(path: [u8], folder: [u8]) -> Bool {
  folder.is_prefix_of(path) and (path.size == folder.size or path[folder.size] == '/')
}

// The name of what is opened at `path`, below the folder with this name.
pub spec fn joined(folder: [u8], path: [u8]) -> [u8] {
  if folder == "." {
    path
  } else if folder.last() == some('/') {
    folder + path
  } else {
    folder + "/" + path
  }
}

// Returns the whole path, for a message.
pub fn Site.shown(self, path: Str) -> Text { "{@home_path}/{path}" }

pub fn Site.refusal(self, path: Str, reason: Str) -> Refusal {
  Refusal { reason: "{@shown(path)}: {reason}" }
}

fn Site.moved(self) -> Refusal {
  @refusal(@work(), "the trees have been moved or replaced since this was made")
}

fn Site.busy(self) -> Refusal { @refusal(@tree, "another reshape is working on it") }

fn Site.lock(self) -> io.Lock {
  work = @home.subfolder(@work()) catch io.Error { reason: :missing, .. } { fail @busy() }
  lock = work.lock(wait: 0s) catch io.Error { reason: :busy, .. } { fail @busy() }

  // The command that held the lock may have removed the folder.
  if @home.stat(@work())?.inode != work.stat()?.inode { fail @busy() }
  lock
}

fn Site.inode_of(self, path: Str) -> Int {
  (@home.subfolder(path).stat() else fail @home.error(path, :missing)).inode
}

pub fn Site.top_rights(self) -> Rights {
  rights = Rights.of(@home, @tree) else fail @home.error(@tree, :missing)

  // The new folders get the same mode, and could then be neither filled nor removed.
  if (rights.mode & 0o200) == 0 { fail @refusal(@tree, "its owner may not write in it") }
  rights
}

// Returns none if no reshape has been started.
pub fn Site.load(self) -> (State, Phase)? {
  live_inode = @inode_of(@tree)
  saved = @home.read(@state_file()) catch io.Error { reason: :missing, .. } { return none }
  state = json.decode_saved<State>(saved) catch e {
    fail @refusal(@state_file(), "it's damaged: {e}")
  }

  // An empty folder is no tree at all, unless it's the new tree before its first file.
  var standby_inode = @home.stat(@standby())?.inode
  if standby_inode is some(inode) and inode != state.new_inode and live_inode == state.old_inode {
    if @home.list_names(@standby()).is_empty() { standby_inode = none }
  }

  phase = state.phase(live_inode, standby_inode) else fail @moved()
  (state, phase)
}

// Empties the work folder, but only of what holds no rows.
fn Site.clear(self) {
  claim before io.Folder.remove(folder, path, _) { @is_bookkeeping(folder, path) }

  for folder in [@staging(), @removing(), @standby()] {
    if not @home.remove_folder_if_empty(folder) and @home.exists(folder) {
      fail @refusal(folder, "it holds files that reshape can't account for")
    }
  }

  @home.sync(@work())  // An earlier run may have removed the folders and then been killed.
  for name in @home.list_names(@work()) {
    if name == "state.json" or file_trees.is_unfinished(name) { @home.remove("{@work()}/{name}") }
  }
}

fn Site.remove_work(self) {
  @clear()
  @home.remove(@work())
}

// Only one command at a time has a tree's workspace.
pub type Workspace {
  pub readonly site: read Site,
  pub state: State,
  pub readonly is_switched: Bool,
  lock: io.Lock,
}

// Returns none if no reshape is in progress, after removing any traces of the last one.
pub fn Workspace.open(site: Site) -> Workspace? {
  claim if succeeds and result is some(opened) { identical(opened.site, site) }

  _ = site.home.subfolder(site.tree)

  // The last command may have been killed between a change here, such as the swap, and its sync.
  site.home.sync()
  if not site.home.exists(site.work()) { return none }
  lock = site.lock()
  if site.load() is some((state, phase)) and phase is not :abandoned {
    for folder in [site.staging(), site.removing()] { site.home.make_folders(folder, mode: 0o700) }
    site.home.sync(site.work())
    return Workspace { site, state, is_switched: phase is :switched, lock }
  }

  site.remove_work()
  none
}

pub fn Workspace.begin(site: Site, settings: Settings) -> Workspace {
  claim if succeeds { identical(result.site, site) and not result.is_switched }

  top_rights = site.top_rights()
  site.home.make_folders(site.work(), mode: 0o700)
  lock = site.lock()
  if site.home.exists(site.state_file()) { fail site.busy() }

  site.clear()
  for folder in [site.staging(), site.removing(), site.standby()] {
    site.home.make_folders(folder, mode: 0o700)
  }

  top = site.home.subfolder(site.tree)
  owner = permissions.copy_to_folder(top, site.home.subfolder(site.standby()))
  site.home.sync(site.standby())

  state = State {
    settings,
    old_inode: site.inode_of(site.tree),
    new_inode: site.inode_of(site.standby()),
    top_rights: if owner is :kept { top_rights } else { none },
  }

  workspace = Workspace { site, state, is_switched: false, lock }
  workspace.save()
  workspace
}

pub fn Workspace.save(self) { @site.home.save(@site.state_file(), json.encode(@state)) }

// The new tree lacks the ACLs of the old one's folders, which can get one at any time. So until the
// switch, only the user who made staging may enter the work folder.
pub fn Workspace.keep_private(self) {
  require not @is_switched

  work = @work()
  permissions.make_private(work, file_details.metadata_of(@staging()).user)
  work.sync()
}

// Exchanges the two trees in one step, so a reader always finds one of them at the tree's name.
pub fn Workspace.swap_trees(edit self) {
  require not @is_switched
  claim if succeeds { io.Folder.swap returned true }
  claim never uses files except [files.read, io.Folder.swap]

  if @state.phase(@site.inode_of(@site.tree), @site.inode_of(@site.standby())) != some(:building) {
    fail @site.moved()
  }

  if not @site.home.swap(@site.standby(), @site.tree) {
    fail @site.refusal(@site.tree, "its file system can't exchange two folders in one step")
  }

  @is_switched = true
}

// Ends the reshape. The standby tree has to be empty.
pub fn Workspace.close(take self) { @site.remove_work() }

pub fn Workspace.old_path(self) -> Text {
  if @is_switched { @site.standby() } else { @site.tree }
}

pub fn Workspace.new_path(self) -> Text {
  if @is_switched { @site.tree } else { @site.standby() }
}

pub fn Workspace.old_tree(self) -> io.Folder {
  claim if succeeds and @is_switched { @site.is_folder(result, "standby") }

  @site.home.subfolder(@old_path())
}

pub fn Workspace.new_tree(self) -> io.Folder {
  claim if succeeds and not @is_switched { @site.is_in_work(result.name) }

  @site.home.subfolder(@new_path())
}

pub fn Workspace.work(self) -> io.Folder {
  claim if succeeds { @site.is_in_work(result.name) }

  @site.home.subfolder(@site.work())
}

pub fn Workspace.staging(self) -> io.Folder {
  claim if succeeds {
    @site.is_in_work(result.name) and @site.is_folder(result, "staging")
  }

  @site.home.subfolder(@site.staging())
}

pub fn Workspace.removing(self) -> io.Folder {
  claim if succeeds { @site.is_folder(result, "removing") }

  @site.home.subfolder(@site.removing())
}

pub fn Workspace.trees(self) -> Trees {
  claim if succeeds and @is_switched { @site.is_folder(result.old_tree, "standby") }
  claim if succeeds { result.settings.folder_keys == @state.settings.folder_keys }
  claim if succeeds { result.settings.exclusions == @state.settings.exclusions }

  Trees { old_tree: @old_tree(), new_tree: @new_tree(), settings: @state.settings }
}
