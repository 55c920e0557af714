// Puts files of the old tree into the new one. Their links and pieces are first made in staging,
// then recorded in the state, and only then moved into place. So the new tree never has part of a
// file, or a file that the state doesn't know of, and a command that was killed can be run again.
import cores
import file_details
import io
import ./data_file { DataFile, Survey }
import ./listing { Stamp }
import ./names
import ./new_folders
import ./permissions { Rights }
import ./placement
import ./readers
import ./report { Problem }
import ./split
import ./state { Record }
import ./workspace { Workspace }

data Job { source: Text, stamp: Stamp, rights: Rights?, serial: Int }

pub fn staged_name(serial: Int, output: Size) -> Text { "{serial}-{output}" }

fn stage(workspace: Workspace, old_tree: io.Folder, staging: io.Folder, job: Job) -> Survey {
  claim before file_details.make_hard_link_in(folder, _, link) {
    workspace.site.leads_to_work(folder, link)
  }

  listing.require_settled(old_tree, job.source, job.stamp)

  // Until the switch, every new folder is like the top, so a file's new readers are known before
  // it's read. Afterward they depend on where it lands, so `late` looks once it has been placed.
  if not workspace.is_switched {
    readers.require_not_exposed_under_old_top(old_tree, job.source)
  }

  settings = workspace.state.settings
  survey = Survey.of(old_tree, job.source, settings)
  if survey.fits_whole() {
    link = "{workspace.site.staging()}/{staged_name(job.serial, 0)}"
    file_details.make_hard_link_in(workspace.site.home, "{workspace.old_path()}/{job.source}", link)
  } else {
    folders = survey.by_folder.keys()
    pieces = List.filled_by(folders.size, output => staged_name(job.serial, output))
    file = DataFile.open(old_tree, job.source, settings)
    is_gzipped = settings.gzips_all_pieces or names.is_gzipped(job.source)
    split.write_pieces(file, folders, staging, pieces, is_gzipped)
  }

  listing.require_settled(old_tree, job.source, job.stamp)
  survey
}

// Adds these files, which have no records yet. Returns the ones that it couldn't add. Once a file
// has been staged and placed, `objection` may give a reason to leave it out.
pub fn add(
  edit workspace: Workspace,
  sources: Map<Text, Stamp>,
  objection: fn(Workspace, Str, Record) -> Text? fails io.Error,
) -> List<Problem> {
  claim every path, _ in (old workspace).state.records { workspace.state.records.has(path) }
  claim if succeeds and result.is_empty() {
    every path, _ in sources { workspace.state.records.has(path) }
  }

  if sources.is_empty() { return [] }
  old_tree = workspace.old_tree()
  var jobs = List<Job>()
  for source, stamp in sources {
    invariant every path, _ in sources {
      _rest.has(path) or any job in jobs { job.source == path }
    }

    rights = Rights.of(old_tree, source)
    jobs.push(Job { source, stamp, rights, serial: workspace.state.next_serial })
    workspace.state.next_serial += 1
  }

  staging = workspace.staging()
  surveys = cores.map(jobs, job => {
    report.attempt(() => stage(workspace, old_tree, staging, job))
  })

  new_tree = workspace.new_tree()
  can_add_folders = new_folders.can_be_made(new_tree, staging)
  var taken = workspace.state.output_paths(), problems = List<Problem>()
  for index, job in jobs {
    invariant every path, _ in (old workspace).state.records { workspace.state.records.has(path) }
    invariant if problems.is_empty() {
      every done in jobs[..index] { workspace.state.records.has(done.source) }
    }

    // After the switch, others may have added files to the new tree.
    outcome = placement.place(job.source, surveys[index], workspace.state.settings, taken, path => {
      new_tree.exists(path)
    })

    match outcome {
      :failed(reason) => problems.push(Problem { path: job.source, reason })
      :done(placed) => {
        record = Record {
          serial: job.serial,
          stamp: job.stamp,
          placement: placed,
          rights: job.rights,
          is_provisional: workspace.is_switched,
        }

        obstacle = obstacle_to(workspace, record, can_add_folders)
          else objection(workspace, job.source, record)
        if obstacle is some(reason) {
          problems.push(Problem { path: job.source, reason })
          continue
        }

        for output in record.placement.outputs { taken.add(output.path) }
        workspace.state.records[job.source] = record
      }
    }
  }

  staging.sync_tree()
  workspace.save()
  publish(workspace)
  problems
}

// Returns why a file that has been staged and placed can't go in after all.
fn obstacle_to(workspace: Workspace, record: Record, can_add_folders: Bool) -> Text? {
  claim never uses files except [files.read]

  if can_add_folders or record.placement.outputs.all(output => {
    workspace.new_tree().exists(names.folder_of(output.path))
  }) {
    return none
  }

  "it needs a new folder, which can't be given the top's owner and group, so run this as root"
}

// Moves the staged files that the state records into the new tree, and drops the others. Their
// records have to be saved already.
pub fn publish(workspace: Workspace) {
  claim before io.Folder.remove(folder, _, _) { workspace.site.is_folder(folder, "staging") }
  claim before permissions.copy_to_folder(_, to) { workspace.site.is_in_work(to.name) }

  staging = workspace.staging()
  staging.remove_tree(new_folders.staged_name, durable: false)
  staged = Set.of(staging.list_names())
  var moves = Map<Text, Text>()
  for _, record in workspace.state.records {
    for index, output in record.placement.outputs {
      name = staged_name(record.serial, index)
      if staged.has(name) { moves[name] = output.path }
    }
  }

  // The folders have to be durable first, or a power cut could take one away with files in it.
  new_tree = workspace.new_tree()
  for _, path in moves { new_folders.make(new_tree, names.folder_of(path), staging) }
  new_tree.sync_tree()
  staging.sync()

  for name, path in moves { move_new(staging, name, new_tree, path) }
  new_tree.sync_tree()
  for name in staging.list_names() { staging.remove(name, durable: false) }
  staging.sync()
}

// Moves a file, and replaces nothing. A power cut during an earlier try can have left it with both
// names, which makes it the same file at each.
pub fn move_new(from: io.Folder, name: Str, into: io.Folder, path: Str) {
  claim before io.Folder.remove(folder, removed, _) {
    folder.name == from.name and is_second_name(folder, removed)
  }

  from.rename_new(name, path, durable: false, into: into) catch e {
    if e.reason is not :exists or from.stat(name)?.inode != into.stat(path)?.inode { fail e }
    into.sync(names.folder_of(path))
    from.remove(name, durable: false)
  }
}

// Whether a move of this file was refused, and the same file was found to be at its target already.
pub spec fn is_second_name(folder: io.Folder, name: Str) -> Bool {
  any io.Folder.rename_new(_, moved, path, _, into) failed _ {
    moved == name and into is some(target) and any inode: Int? {
      was_seen(folder, name, inode) and was_seen(target, path, inode)
    }
  }
}

spec fn was_seen(folder: io.Folder, path: Str, inode: Int?) -> Bool {
  any io.Folder.stat(asked, name) returned stat {
    asked.name == folder.name and name == path and stat?.inode == inode
  }
}

// Takes these files' rows out of the new tree, along with any folders that this empties. The state
// isn't saved, since a record that outlives its rows only fails to reconcile and is done again.
pub fn forget(edit workspace: Workspace, sources: [Text]) {
  require not workspace.is_switched
  claim if succeeds {
    every path, _ in workspace.state.records {
      (old workspace).state.records.has(path) and not sources.has(path)
    }
  }

  if sources.is_empty() { return }
  new_tree = workspace.new_tree()
  for source in sources {
    record = workspace.state.records.swap_remove(source) else continue
    for output in record.placement.outputs {
      new_tree.remove(output.path, durable: false)
      for folder in names.folders_of(output.path) {
        _ = new_tree.remove_folder_if_empty(folder, durable: false)
      }
    }
  }

  new_tree.sync_tree()
}
