// Checks the new tree against the old by reading both. It takes only the outputs' paths from the
// state, and none of its counts.
import cores
import gzip
import io
import ./data_file { Settings, Survey, Tally }
import ./listing { Listing, Stamp }
import ./names
import ./report { Outcome, Problem }
import ./state { Record, State }

// What a file in the new tree holds, and the folder that it's in.
data Found { folder: Text, tally: Tally }

// Whether each folder got the rows that belong in it, once, and nothing else.
fn is_balanced(expected: Map<Text, Tally>, found: [Found]) -> Bool {
  claim result
    == ((every output in found { expected.get(output.folder) == some(output.tally) })
      and (every folder, _ in expected { found.count(output => output.folder == folder) == 1 }))

  var seen = Set<Text>()
  for at, output in found {
    invariant every earlier in found[..at] { expected.get(earlier.folder) == some(earlier.tally) }
    invariant every folder: Text {
      found[..at].count(earlier => earlier.folder == folder) == if seen.has(folder) { 1 } else { 0 }
    }

    if seen.has(output.folder) or expected.get(output.folder) != some(output.tally) { return false }
    seen.add(output.folder)
  }

  expected.all((folder, _) => seen.has(folder))
}

pub type Mismatch =
  | gone(Text)
  | damaged(Text, gzip.Error)
  | misplaced(Text)
  | unbalanced(old_rows: Int, new_rows: Int)

pub Mismatch is Shown {
  fn text(self) -> Text {
    match self {
      :gone(output) => "its rows were put in {output}, which is gone"
      :damaged(output, cause) => "its rows were put in {output}, where {cause}"
      :misplaced(output) => "{output} holds rows that belong elsewhere"
      :unbalanced(old_rows, new_rows) => "it has {report.count(old_rows, "row")}, and the new tree has {new_rows} for it, which aren't the same"
    }
  }
}

fn found_in(output: Str, survey: Survey) -> Found {
  if not survey.fits_whole() { fail Mismatch.misplaced(output) }
  folder = names.folder_of(output)
  Found { folder, tally: survey.by_folder.get(folder) else fail Mismatch.misplaced(output) }
}

// Shows that a file of the old tree, while it had this stamp, had all its rows in the new one.
pub type Reconciled { pub readonly stamp: Stamp, pub readonly rows: Int }

// Whether each of these files was reconciled as the listing shows it.
pub spec fn is_current(reconciled: Map<Text, Reconciled>, listing: Listing) -> Bool {
  every path, file in reconciled { listing.files.get(path) == some(file.stamp) }
}

pub data Trees { old_tree: io.Folder, new_tree: io.Folder, settings: Settings }

pub fn Trees.list_old(self) -> Listing {
  Listing.of(@old_tree, @settings.folder_keys, @settings.exclusions)
}

// Returns what an output holds, given its source's stamp and survey.
fn Trees.inspect(self, output: Str, stamp: Stamp, expected: Survey) -> Found {
  // It's read from the new tree, unless it's a link to the source.
  claim if succeeds {
    was_read(@new_tree, output) or any io.Folder.stat(tree, path) returned some(stat) {
      tree.name == @new_tree.name and path == output and stat.inode == stamp.inode
    }
  }

  stat = @new_tree.stat(output) else fail Mismatch.gone(output)
  if stat.inode == stamp.inode { return found_in(output, expected) }
  survey = Survey.of(@new_tree, output, @settings) catch gzip.Error(cause) {
    fail Mismatch.damaged(output, cause)
  }

  found_in(output, survey)
}

spec fn was_read(tree: io.Folder, path: Str) -> Bool {
  any Survey.of(folder, name, _) returned _ { folder.name == tree.name and name == path }
}

// Fails unless the record's outputs hold just the rows of `source`, each in its right folder.
pub fn Trees.reconcile(self, source: Str, stamp: Stamp, record: Record) -> Reconciled {
  claim if succeeds { result.stamp == stamp and is_balanced returned true }
  claim if succeeds { listing.require_settled(_, source, stamp) returned _ }
  claim if succeeds {
    was_read(@old_tree, source) and every output in record.placement.outputs {
      Trees.inspect(_, output.path, stamp) returned _
    }
  }

  expected = Survey.of(@old_tree, source, @settings)
  var found = List<Found>()
  for output in record.placement.outputs { found.push(@inspect(output.path, stamp, expected)) }

  listing.require_settled(@old_tree, source, stamp)
  rows = expected.by_folder.values().sum(tally => tally.rows)
  if not is_balanced(expected.by_folder, found) {
    fail Mismatch.unbalanced(rows, found.sum(output => output.tally.rows))
  }

  Reconciled { stamp, rows }
}

fn Trees.try_to_reconcile(self, source: Str, stamp: Stamp, record: Record) -> Outcome<Reconciled> {
  claim if succeeds and result is :done(file) { file.stamp == stamp }

  report.attempt(() => @reconcile(source, stamp, record))
}

pub fn Trees.require_settled(self, source: Str, reconciled: Reconciled) {
  listing.require_settled(@old_tree, source, reconciled.stamp)
}

// Reconciles each recorded file of the listing that isn't in `reconciled` yet, and adds it there.
// Returns the ones that don't match.
pub fn Trees.reconcile_rest(
  self,
  state: State,
  listing: Listing,
  edit reconciled: Map<Text, Reconciled>,
) -> List<Problem> {
  claim if is_current(old reconciled, listing) { is_current(reconciled, listing) }
  claim if succeeds and result.is_empty() {
    every path, _ in listing.files {
      if state.records.has(path) { reconciled.has(path) }
    }
  }

  sources =
    listing.files.keys().filter(path => state.records.has(path) and not reconciled.has(path))
  outcomes = cores.map(sources, source => {
    @try_to_reconcile(source, listing.files[source], state.records[source])
  })

  prove every index, source in sources {
    if outcomes[index] is :done(file) { some(file.stamp) == listing.files.get(source) }
  }

  var problems = List<Problem>()
  for index, path in sources {
    invariant if is_current(old reconciled, listing) { is_current(reconciled, listing) }
    invariant every earlier, _ in old reconciled { reconciled.has(earlier) }
    invariant if problems.is_empty() {
      every done in sources[..index] { reconciled.has(done) }
    }

    match outcomes[index] {
      :done(proven) => reconciled[path] = proven
      :failed(reason) => problems.push(Problem { path, reason })
    }
  }

  problems
}

pub fn summary(reconciled: Map<Text, Reconciled>, listing: Listing) -> Text {
  rows = report.count(reconciled.values().sum(file => file.rows), "row")
  "{rows} reconciled, in {reconciled.size.with_commas()} of {report.count(listing.files.size, "file")}"
}
