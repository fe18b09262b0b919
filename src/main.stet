// real-copies --drive FOLDER PLACE ... --catalog FILE PLACE ...
// real-copies --make-catalog FOLDER
import cli
import io
import unicode
import ./batches { batches_of, carry_out, have_new_folders }
import ./catalogs
import ./disks
import ./drives { Drive, first_spelling }
import ./ledger { Ledger, Target }
import ./names
import ./plan { Plan }
import ./recall { PlacedCatalog, Recalled, catalog_of, recall }
import ./records
import ./report
import ./script { write_script }
import ./specimens { sort_by_specimen, specimen_of }
import ./spots { Seen, look_along }
import ./survey { Survey }

// Counts the independent copies of each record on an expedition's drives, shows what the loss of
// one truck or tent would take with it, and proposes copies that fit. It only reads the drives.
data Options {
  drives: List<(cli.File, Text)>,    // a drive's folder, and the truck or tent that it travels in
  catalogs: List<(cli.File, Text)>,  // a drive's catalog, and where the drive is if it's away
  specimens: Text = "*",             // what specimens' folders are called, such as 'MOR-*'
  all: Bool,                         // list the safe records too
  script: Bool,                      // print a shell script that makes the proposed copies
  same_paths: Bool,                  // give each copy its file's own path, unless that's taken
  pretend_separate: Bool,            // treat folders on one disk as separate drives, for a trial
  make_catalog: cli.File?,           // print one drive's catalog, with no other option
}
  where not (drives.is_empty() and catalogs.is_empty() and make_catalog is none),
    "name each drive, as in --drive /media/red truck",
    (drives + catalogs).all(((_, place)) => not unicode.trim(place).is_empty()),
    "a place can't be blank",
    // If a place is forgotten, cli takes the next option for it.
    (drives + catalogs).all(((_, place)) => not place.starts_with("-")),
    "each drive needs a place after its folder, and a place can't begin with a dash"

Options is cli.Cli {
  drives as "-d --drive FOLDER PLACE",
  catalogs as "--catalog FILE PLACE",
  specimens as "--specimens PATTERN",
  make_catalog as "--make-catalog FOLDER"
}

fn read_options() -> Options {
  options = cli.read<Options>("real-copies")
  if options.make_catalog is none { return options }

  // The options don't show one that was repeated, or given with its default.
  words = Env.args()
  if words.size > if words[0] == "--make-catalog" { 2 } else { 1 } {
    fail cli.invalid("real-copies", "--make-catalog takes one folder, and no other option")
  }

  options
}

// Drives only need names if a catalog is given.
fn recall_drives(options: Options, drives: [Drive], folders: [Path]) -> Recalled {
  claim if options.catalogs.is_empty() { succeeds and result == Recalled {} }
  claim if succeeds and not options.catalogs.is_empty() {
    any recall(_, _, _) returned recalled { recalled == result }
  }

  claim if succeeds {
    every drive in result.away { drive.is_away() }
  }

  // No two plugged-in drives have one name, and no two catalogs do.
  claim before recall(surveyed, their_names, given) {
    surveyed == drives
      and names.read_names(drives, folders) returned their_names
      and names.are_distinct(their_names)
      and names.are_distinct(given.map(each => each.catalog.name))
  }

  // Each catalog was whole, and is in the place that went with it.
  claim before recall(_, _, given) {
    given.size == options.catalogs.size and every at, (file, place) in options.catalogs {
      given[at].place == place and any catalogs.load(path, _) returned catalog {
        path == file.path() and catalog == given[at].catalog
      }
    }
  }

  if options.catalogs.is_empty() { return Recalled {} }
  plugged_in = names.read_names(drives, folders)
  names.check_distinct(plugged_in, drives.map(drive => drive.folder))
  given = options.catalogs.map(((file, place)) => {
    PlacedCatalog { catalog: catalogs.load(file.path(), file.text()), place }
  })

  files = options.catalogs.map(((file, _)) => "{file.text()}")
  names.check_distinct(given.map(each => each.catalog.name), files)
  recall(drives, plugged_in, given)
}

fn survey_drives(options: Options) -> Survey {
  claim if succeeds {
    any survey.take_survey(_, _, _) returned found { found == result }
  }

  claim if succeeds {
    options.pretend_separate
      or disks.are_on_separate_disks(result.drives.first_items(options.drives.size))
  }

  claim if succeeds {
    every at, drive in result.drives { drive.is_away() == (at >= options.drives.size) }
  }

  claim before survey.take_survey(drives, folders, recalled) {
    recall_drives(options, drives, folders) returned recalled
  }

  // No drive is read until something has been seen on each, so none is a bare mount point.
  claim before survey.take_survey(_, folders, _) {
    options.pretend_separate or every folder in folders { disks.has_shown_a_name(folder) }
  }

  // Each drive is read at the folder that the leader gave, and is in the place that went with it.
  claim before survey.take_survey(drives, folders, _) {
    drives.size == options.drives.size and every at, (folder, place) in options.drives {
      folders.get(at) == folder.path()
        and drives[at].place == first_spelling(place, options.drives.map(each => each.1))
    }
  }

  folders = options.drives.map(((folder, _)) => folder.path())
  places = options.drives.map(((_, place)) => place)
  drives = options.drives.map(((folder, place)) => {
    disks.examine(folder.path(), folder.text(), first_spelling(place, places))
  })

  // The prover can find this by itself, but slowly.
  prove every drive in drives { not drive.is_away() }

  disks.check_separate(drives, folders, options.pretend_separate)
  if not options.pretend_separate { disks.check_plugged_in(drives, folders) }
  survey.take_survey(drives, folders, recall_drives(options, drives, folders))
}

// Free space is measured after the survey, which may have taken hours.
fn plan_copies(found: Survey, options: Options) -> Plan {
  claim plan.is_plan_for(result, found.to_copy(), result.ledger.targets)
  claim plan.is_only_for(result, found.to_copy())
  claim every record in result.no_room {
    plan.has_no_room(record, result.ledger, options.specimens)
  }

  // The ledger numbers the drives as the survey does, and each that's plugged in was measured at
  // its own folder.
  claim result.ledger.targets.map(target => target.drive) == found.drives
  claim every at, target in result.ledger.targets {
    if target.drive.is_away() {
      target.room is :away
    } else {
      any disks.measure(_, folder) returned measured {
        measured == target and at < options.drives.size and folder == options.drives[at].0.path()
      }
    }
  }

  // A copy goes to a place that has no file of its record.
  claim every proposal in result.ledger.proposals {
    any record in found.records {
      record.files.has(proposal.file) and every file in record.files {
        not records.is_in(file, found.drives[proposal.to].place, found.drives)
      }
    }
  }

  // It's in a specimen's folder if any plugged-in file of its record is.
  claim every proposal in result.ledger.proposals {
    specimen_of(proposal.file.path, options.specimens) is not none or any record in found.records {
      record.files.has(proposal.file) and every file in record.files {
        found.drives[file.drive].is_away() or specimen_of(file.path, options.specimens) is none
      }
    }
  }

  targets = List.filled_by(found.drives.size, at => {
    drive = found.drives[at]
    if drive.is_away() { return Target { drive, room: :away } }
    disks.measure(drive, options.drives[at].0.path())
  })

  prove every at, target in targets { target.room is not :away or found.drives[at].is_away() }
  plan.propose(found.to_copy(), targets, options.specimens)
}

// Looks at the paths that the copies would keep on each drive. Where nothing is seen, they go into
// a new folder.
fn look_for_spots(ledger: Ledger, options: Options) -> List<Seen> {
  claim options.same_paths or every seen in result { seen.is_empty() }
  claim every to, seen in result {
    seen.is_empty()
      or (any look_along(_, drive, folder) returned answer {
        answer == seen
          and drive == ledger.targets[to].drive
          and to < options.drives.size
          and folder == options.drives[to].0.path()
      })
  }

  List.filled_by(ledger.targets.size, to => {
    target = ledger.targets[to]
    if not options.same_paths or target.room is not :free(_) { return Seen {} }
    paths = ledger.proposals.filter(each => each.to == to).map(each => each.file.path)
    look_along(paths, target.drive, options.drives[to].0.path()) catch _ { Seen {} }
  })
}

fn real_paths_of(options: Options) -> List<Text> {
  claim if succeeds {
    result.size == options.drives.size and every at, real_path in result {
      any io.real_path(path) returned real {
        path == options.drives[at].0.path() and real == real_path
      }
    }
  }

  var paths = List<Text>()
  for (folder, _) in options.drives { paths.push(io.real_path(folder.path())) }

  paths
}

data Outcome { output: List<u8>, exit_code: u8 }

fn make_report(options: Options) -> Outcome {
  // The verdict and the report's first line come from the same survey.
  claim survey_drives.calls.size <= 1
  claim if succeeds {
    any survey_drives(_) returned found {
      result.exit_code == (if found.is_safe() { 0 } else { 1 })
        and if options.script {
          result.output.starts_with("#!/bin/sh\n# Safe: ") == found.is_safe()
        } else {
          report.opens_with_verdict(result.output, found)
        }
    }
  }

  // One plan is made for that survey, and it's the one in the report and in the script.
  claim plan_copies.calls.size <= 1 and report.describe.calls.size <= 1
  claim before report.describe(described, _, proposed, _, _) {
    survey_drives returned described and plan_copies(described, options) returned proposed
  }

  claim before report.describe(described, specimens, _, _, _) {
    sort_by_specimen(described, options.specimens) returned specimens
  }

  // Its copies are placed by what was seen on the drives, and only keep their paths if I ask.
  claim before report.describe(described, _, proposed, batches, _) {
    any look_for_spots(ledger, _) returned seen {
      ledger == proposed.ledger and batches_of(ledger, seen, described.records) returned batches
    }
  }

  claim before report.describe(_, _, _, batches, _) {
    options.same_paths or every batch in batches { batch.folder is not none }
  }

  claim before write_script(text, batches, drives, real_paths) {
    report.describe(batches: batches) returned text
      and (any plan_copies(found, _) returned proposed {
        carry_out(batches, proposed.ledger)
          and have_new_folders(batches, proposed.ledger)
          and drives == found.drives
      })
      and real_paths_of(options) returned real_paths
  }

  claim if succeeds {
    if options.script {
      any write_script(_, _, _, _) returned script { result.output == script }
    } else {
      any report.describe(_, _, _, _, _) returned text { result.output == text.bytes }
    }
  }

  real_paths = real_paths_of(options)
  found = survey_drives(options)
  proposed = plan_copies(found, options)
  batches = batches_of(proposed.ledger, look_for_spots(proposed.ledger, options), found.records)
  text = report.describe(
    found,
    sort_by_specimen(found, options.specimens),
    proposed,
    batches,
    options.all,
  )
  output = if options.script {
    write_script(text, batches, found.drives, real_paths)
  } else {
    text.into_bytes()
  }

  Outcome { output, exit_code: if found.is_safe() { 0 } else { 1 } }
}

fn make_catalog(folder: cli.File) -> Outcome {
  claim if succeeds { result.exit_code == 0 }
  claim before survey.take_survey(_, folders, _) {
    every each in folders { disks.has_shown_a_name(each) }
  }

  // A drive is only given its place when its catalog is used.
  drives = [disks.examine(folder.path(), folder.text(), place: "")]
  folders = [folder.path()]
  disks.check_plugged_in(drives, folders)
  name = names.read_names(drives, folders)[0]
  made = Clock.now()
  catalog = catalog_of(survey.take_survey(drives, folders), name, made)
  Outcome { output: catalogs.encode(catalog), exit_code: 0 }
}

fn run(options: Options) -> Outcome {
  claim make_report.calls.size + make_catalog.calls.size <= 1
  claim if succeeds {
    if options.make_catalog is some(folder) {
      make_catalog(folder) returned result
    } else {
      make_report(options) returned result
    }
  }

  if options.make_catalog is some(folder) { make_catalog(folder) } else { make_report(options) }
}

fn main() -> u8 {
  claim never uses files except [files.read]
  claim never uses Stdout except [io.write_stdout, cli.read, cli.report]

  // The outcome of one run is what's printed, and what decides the exit code.
  claim run.calls.size <= 1 and io.write_stdout.calls.size <= 1
  claim before io.write_stdout(output) {
    any run(_) returned outcome { output == outcome.output }
  }

  claim every run(_) returned outcome {
    result == if io.write_stdout failed _ { 3 } else { outcome.exit_code }
  }

  claim not run returned _ or io.write_stdout called

  // With no outcome it's 2, unless the command line was refused or asked for help.
  claim run returned _ or result == 2 or read_options failed _

  options = read_options() catch e { return cli.report(e) }
  outcome = run(options) catch e { return io.report(2, "real-copies: {e}") }
  io.write_stdout(outcome.output) catch e {
    return io.report(3, "real-copies: the output is incomplete: {e}")
  }

  outcome.exit_code
}
