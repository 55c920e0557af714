// Where one file's rows go in the new tree.
import io
import system
import ./data_file { Settings, Survey }
import ./listing { Listing }
import ./names
import ./patterns
import ./report { Outcome }

pub data Output { path: Text, rows: Int }

// A file with one output is linked, and a file with more is split.
pub data Placement { outputs: List<Output>, disagreeing_rows: Int }

pub fn Placement.is_linked(self) -> Bool { @outputs.size == 1 }

pub fn Placement.rows(self) -> Int { @outputs.sum(output => output.rows) }

const max_name_bytes = 255  // Linux's limit

fn is_too_long(path: Str) -> Bool {
  path.split('/').any(name => system.raw_name_bytes(name).size > max_name_bytes)
}

pub data NameTooLong { path: Text }

pub NameTooLong is Shown {
  fn text(self) -> Text { "its new path would have a name that's too long: {@path}" }
}

// Gives the rows of each folder in the survey a path that's free. The outputs are in the survey's
// order. `taken` has the other files' outputs, and `exists` looks for anyone's file in the new
// tree.
pub fn place(
  source: Str,
  surveyed: Outcome<Survey>,
  settings: Settings,
  taken: Set<Text>,
  exists: fn(Str) -> Bool fails io.Error,
) -> Outcome<Placement> {
  match surveyed {
    :failed(reason) => :failed(reason)
    :done(survey) => report.attempt(() => choose_paths(source, survey, settings, taken, exists))
  }
}

fn choose_paths(
  source: Str,
  survey: Survey,
  settings: Settings,
  taken: Set<Text>,
  exists: fn(Str) -> Bool fails io.Error,
) -> Placement {
  claim if succeeds {
    name = settings.layout.carried(names.parse(source, settings.folder_keys))
    folders = survey.by_folder.entry_list()
    adds_gz = settings.gzips_all_pieces and folders.size != 1 and not source.ends_with(".gz")
    result.outputs.size == folders.size and every at, output in result.outputs {
      any attempt: Int {
        name.path_in(folders[at].key, attempt, adds_gz) == output.path
      }
    }
  }

  carried = settings.layout.carried(names.parse(source, settings.folder_keys))
  gains_gz = settings.gzips_all_pieces and not (survey.fits_whole() or names.is_gzipped(source))
  var outputs = List<Output>()
  for folder, tally in survey.by_folder {
    var attempt = 1
    loop {
      path = carried.path_in(folder, attempt, gains_gz)
      if is_too_long(path) { fail NameTooLong { path } }

      // Twins would look like the same rows to a reader, and to the next reshape.
      has_twin = names.twins_of(path).any(twin => {
        if is_too_long(twin) { return false }
        taken.has(twin) or (exists(twin) and not patterns.excludes(settings.exclusions, twin))
      })

      if not (has_twin or taken.has(path) or exists(path)) {
        outputs.push(Output { path, rows: tally.rows })
        break
      }

      attempt += 1
    }
  }

  Placement { outputs, disagreeing_rows: survey.disagreeing_rows }
}

// Prints the totals, and anything about the keys that could be a surprise.
pub fn summarize(placements: [Placement], listing: Listing) {
  var rows = 0, linked = 0, pieces = 0, folders = Set<Text>()
  for placement in placements {
    rows += placement.rows()
    if placement.is_linked() { linked += 1 } else { pieces += placement.outputs.size }
    for output in placement.outputs { folders.add(names.folder_of(output.path)) }
  }

  split = "{placements.size - linked} split into {report.count(pieces, "piece")}"
  report.say("{report.count(rows, "row")} in {report.count(folders.size, "folder")}")
  report.say("{report.count(placements.size, "file")}: {linked} linked, {split}")
  warn_of_keys(placements)
  for (kind, count) in [("hidden", listing.hidden.size), ("excluded", listing.excluded.size)] {
    if count > 0 { report.say("{report.count(count, "{kind} file")} left out") }
  }
}

// Counts the rows whose keys are missing or empty, or were overruled by their paths.
pub fn warn_of_keys(placements: [Placement]) {
  var without_value = Map<Text, Int>()
  for placement in placements {
    for output in placement.outputs {
      for label in valueless_keys(names.folder_of(output.path)) {
        without_value.get_or_insert(label, 0) += output.rows
      }
    }
  }

  for label, count in without_value {
    if count > 0 { report.say("{label} in {report.count(count, "row")}") }
  }

  disagreeing = placements.sum(placement => placement.disagreeing_rows)
  if disagreeing > 0 {
    report.warn(
      "the path overrules a cell that disagrees with it in {report.count(disagreeing, "row")}"
    )
  }
}

fn valueless_keys(folder: Str) -> List<Text> {
  folder.split('/').filter_map(name => {
    key = try names.read_key(name)
    match key.value {
      :missing => "{key.name} is missing"
      :present(bytes) => if bytes.is_empty() { "{key.name} is empty" } else { none }
    }
  })
}
