// Files that reach the old tree too late for the switch: in the instant before it, or afterward
// from a writer that still has one of its folders open. The new tree is live by then, so rows are
// only ever added to it. Each rule that's just for these files is here.
import file_details
import io
import ./acls
import ./listing { Listing, Stamp }
import ./names
import ./new_tree
import ./placement
import ./readers { Exposed }
import ./reconcile { Reconciled, Trees }
import ./report { Problem }
import ./state { Record, State }
import ./workspace { Workspace }

spec fn has_no_acl_above(path: Text) -> Bool {
  any acls.folders_above(_, files) returned found { files.has(path) and found.is_empty() }
}

// Adds the listing's new files to the live tree. Returns the ones that it couldn't add, or that
// perhaps shouldn't have been added. Earlier files that it reconciles on the way go in
// `reconciled`.
pub fn include(
  edit workspace: Workspace,
  listing: Listing,
  edit reconciled: Map<Text, Reconciled>,
  drops_acls: Bool,
) -> List<Problem> {
  require workspace.is_switched
  proved require listing.leaves_out(workspace.state.settings.exclusions)
  claim if reconcile.is_current(old reconciled, listing) {
    reconcile.is_current(reconciled, listing)
  }

  claim if succeeds and result.is_empty() {
    every path, _ in listing.files { workspace.state.records.has(path) }
  }

  // A file that's in the live tree already isn't added again under another name.
  claim before new_tree.add(_, added, _) {
    every path, record in (old workspace).state.records {
      listing.files.has(path) and every _, stamp in added { stamp.inode != record.stamp.inode }
    }
  }

  // Nor are rows that have left such a file.
  claim before new_tree.add(_, _, _) {
    any Trees.reconcile_rest(_, _, _, checked) returned _ {
      every path, _ in (old workspace).state.records { checked.has(path) }
    }
  }

  // Nor is the twin of such a file, or of another that's being added.
  claim before new_tree.add(into, added, _) { into.state.gains_no_twin(added) }

  // Nor is an excluded file.
  claim before new_tree.add(into, added, _) { into.state.excludes_none_of(added) }

  // Nor is a file beneath a folder with an ACL, except on request.
  claim before new_tree.add(_, added, _) {
    drops_acls or every path, _ in added { has_no_acl_above(path) }
  }

  var arrived = workspace.state.unrecorded(listing)
  var problems = hold_back_twins(edit arrived, workspace.state, listing)
  prove every path, _ in arrived { listing.files.has(path) }
  prove workspace.state.gains_no_twin(arrived)

  gone = gone_files(workspace.state, listing)
  if not gone.is_empty() {
    return problems + hold_back_for_gone(arrived, gone, workspace.state, listing)
  }

  problems += hold_back_renamed_or_guarded(edit arrived, workspace, drops_acls)
  if arrived.is_empty() { return problems }
  prove workspace.state.gains_no_twin(arrived)

  if first_unreconciled(workspace, listing, edit reconciled) is some(earlier) {
    return problems + hold_back_all(arrived, "may repeat the rows of {earlier}")
  }

  problems += new_tree.add(edit workspace, arrived, objection: exposure_of)
  announce(workspace.state, arrived.keys().filter(path => workspace.state.records.has(path)))
  problems
}

// Finishes including the files that an earlier command was cut short on. The live tree may have
// been opened up since, so one that would now be exposed is forgotten.
pub fn resume(edit workspace: Workspace) {
  require workspace.is_switched

  (safe, exposed) = left_in_staging(workspace)
  if not exposed.is_empty() {
    workspace.state.records.retain((source, _) => not exposed.has(source))
    workspace.save()
  }

  new_tree.publish(workspace)
  announce(workspace.state, safe)
}

// Returns the recorded files that are still staged: those that can go in, and those that can't.
fn left_in_staging(workspace: Workspace) -> (List<Text>, Set<Text>) {
  claim never uses files except [files.read]

  staged = Set.of(workspace.staging().list_names())
  var safe = List<Text>(), exposed = Set<Text>()
  for source, record in workspace.state.records {
    pieces = record.placement.outputs.size
    waiting = List
      .filled_by(pieces, at => new_tree.staged_name(record.serial, at))
      .count(name => staged.has(name))
    if waiting == 0 { continue }
    if waiting == pieces and has_become_exposed(workspace, source, record) {
      exposed.add(source)
    } else {
      safe.push(source)
    }
  }

  (safe, exposed)
}

fn announce(state: State, included: [Text]) {
  for path in included { report.say("included {path}, which arrived late") }
  placement.warn_of_keys(included.map(path => state.records[path].placement))
}

// Accepts the late files for good. This comes just before the old tree is removed, since a file
// that's gone after that says nothing about them.
pub fn confirm(edit workspace: Workspace) {
  if not workspace.state.records.any((_, record) => record.is_provisional) { return }
  for _, edit record in workspace.state.records { record.is_provisional = false }
  workspace.save()
}

// A writer that still uses the old nesting now puts its files in the live tree. They're safe there,
// but readers won't find them under their keys.
pub fn warn_of_misplaced(workspace: Workspace) {
  for path, _ in Listing.of(workspace.new_tree(), [], workspace.state.settings.exclusions).files {
    if not workspace.state.settings.layout.fits(names.folder_of(path)) {
      report.warn(
        "{path}: it's in the live tree but not in its layout, which another reshape will mend"
      )
    }
  }
}

// The reasons to hold a file back, in the order that they're tried

fn held_back(path: Str, risk: Str) -> Problem {
  Problem { path, reason: "it arrived late, and {risk}" }
}

fn hold_back_all(arrived: Map<Text, Stamp>, risk: Str) -> List<Problem> {
  claim result.size == arrived.size

  arrived.map((path, _) => held_back(path, risk))
}

// Takes out the files that have an included twin, or a plain one that's late too, and reports them.
fn hold_back_twins(
  edit arrived: Map<Text, Stamp>,
  state: State,
  listing: Listing,
) -> List<Problem> {
  claim every path, stamp in arrived { (old arrived).get(path) == some(stamp) }
  claim if result.is_empty() {
    every path, _ in old arrived { arrived.has(path) }
  }

  claim every path, _ in arrived {
    listing.plain_twin_of(path) is none
      and every other, _ in state.records { not names.are_twins(path, other) }
  }

  var problems = List<Problem>(), twins = Set<Text>()
  for path, _ in arrived {
    invariant if problems.is_empty() { twins.is_empty() }

    included = names.twins_of(path).filter(twin => state.records.has(twin))
    twin: Text = included.first() else listing.plain_twin_of(path) else continue
    twins.add(path)
    problems.push(held_back(path, "may be a gzipped or unpacked copy of {twin}"))
  }

  arrived.retain((path, _) => not twins.has(path))
  problems
}

// Returns the included files that are no longer in the old tree.
fn gone_files(state: State, listing: Listing) -> List<Text> {
  state.records.keys().filter(path => not listing.files.has(path))
}

// A writer may have renamed the files that have gone, or merged them into any of the late ones.
fn hold_back_for_gone(
  arrived: Map<Text, Stamp>,
  gone: [Text],
  state: State,
  listing: Listing,
) -> List<Problem> {
  require not gone.is_empty()
  claim result.size >= arrived.size

  report.warn(
    "the live tree keeps the rows of {report.count(gone.size, "file")} that a writer or an earlier retire took from the old tree, such as {gone[0]}"
  )

  provisional_files(state, listing)
    + hold_back_all(arrived, "may repeat the rows of a file that has gone")
}

// A writer that merges files may remove the originals only after its new file has been included.
fn provisional_files(state: State, listing: Listing) -> List<Problem> {
  state.records.filter_map((path, record) => {
    if not (record.is_provisional and listing.files.has(path)) { return none }
    outputs = record.placement.outputs.map(output => output.path).join(" and ")
    Problem {
      path,
      reason: "it was included late, and may repeat the rows of a file that has gone, so check {outputs}",
    }
  })
}

// Takes out the files that have either of the two risks below. One loop asks about both, so that
// the reports are in the order of the paths.
fn hold_back_renamed_or_guarded(
  edit arrived: Map<Text, Stamp>,
  workspace: Workspace,
  drops_acls: Bool,
) -> List<Problem> {
  claim every path, stamp in arrived { (old arrived).get(path) == some(stamp) }
  claim if succeeds and result.is_empty() {
    every path, _ in old arrived { arrived.has(path) }
  }

  claim if succeeds and not drops_acls {
    every path, _ in arrived { has_no_acl_above(path) }
  }

  by_inode =
    Map.of(workspace.state.records.entry_list(), entry => (entry.value.stamp.inode, entry.key))
  var problems = List<Problem>(), kept = Map<Text, Stamp>()
  for path, stamp in arrived {
    invariant every passed, seen in kept { arrived.get(passed) == some(seen) }
    invariant if problems.is_empty() {
      every done, _ in arrived { _rest.has(done) or kept.has(done) }
    }

    first_risk = risk_of_rename(stamp, by_inode) else risk_to_acl(workspace, path, drops_acls)
    if first_risk is some(risk) { problems.push(held_back(path, risk)) } else { kept[path] = stamp }
  }

  arrived = kept
  problems
}

// A renamed file's old name can still be listed, if it's in use again or the listing saw both.
fn risk_of_rename(stamp: Stamp, included_by_inode: Map<Int, Text>) -> Text? {
  "may be {try included_by_inode.get(stamp.inode)} under a new name"
}

fn risk_to_acl(workspace: Workspace, path: Text, drops_acls: Bool) -> Text? {
  if drops_acls { return none }
  folders = acls.folders_above(workspace.old_tree(), [path])
  "would lose the ACL of {try folders.first()}, so pass --drop-folder-acls"
}

// Reconciles the included files, and returns the first that doesn't match. A writer may have moved
// its rows into the late ones, and kept its name.
fn first_unreconciled(
  workspace: Workspace,
  listing: Listing,
  edit reconciled: Map<Text, Reconciled>,
) -> Text? {
  _ = workspace.trees().reconcile_rest(workspace.state, listing, edit reconciled)
  for earlier, _ in workspace.state.records {
    if not reconciled.has(earlier) { return earlier }
  }

  none
}

// This is asked last, since who could read a file depends on the live folders that it's bound for.
fn exposure_of(workspace: Workspace, source: Str, record: Record) -> Text? {
  claim never uses files except [files.read]

  :failed(reason) =
    report.attempt(() => require_staged_not_exposed(workspace, source, record)) else return none
  reason
}

// The same question, for a file that an earlier command recorded and left in staging.
fn has_become_exposed(workspace: Workspace, source: Str, record: Record) -> Bool {
  // A power cut can leave a file both staged and live, and then it's too late.
  if record.placement.outputs.any(output => workspace.new_tree().exists(output.path)) {
    return false
  }

  require_staged_not_exposed(workspace, source, record) catch e {
    match e {
      Exposed(_) => return true

      // If its old folder has gone, staging may have the only copy.
      io.Error(error) => if error.reason is not :missing { fail error }
    }
  }

  false
}

// Fails if one of this file's staged outputs would have a new reader in the live tree.
fn require_staged_not_exposed(workspace: Workspace, source: Str, record: Record) {
  old_tree = workspace.old_tree()
  live_tree = workspace.new_tree()
  staging = workspace.staging()
  for index, output in record.placement.outputs {
    name = new_tree.staged_name(record.serial, index)
    staged = file_details.metadata_in(staging, name) else fail staging.error(name, :missing)
    readers.require_not_exposed_in_live_tree(live_tree, output.path, staged, old_tree, source)
  }
}
