// real-copies --drive FOLDER PLACE --drive FOLDER PLACE ...
import cli
import io
import unicode
import ./batches { batches_of }
import ./disks
import ./plan { Plan }
import ./report
import ./script { write_script }
import ./specimens { sort_by_specimen }
import ./survey { Survey }

// Counts the independent copies of each record on an expedition's drives, shows what the loss of
// one truck or tent would take with it, and proposes copies that fit. It only reads the drives.
data Options {
  drives: List<(cli.File, Text)>,  // a drive's folder, and the truck or tent that it travels in
  specimens: Text = "*",           // what specimens' folders are called, such as 'MOR-*'
  all: Bool,                       // list the safe records too
  script: Bool,                    // print a shell script that makes the proposed copies
  pretend_separate: Bool,          // treat folders on one disk as separate drives, for a trial
}
  where not drives.is_empty(), "name each drive, as in --drive /media/red truck",
    drives.all(((_, place)) => not unicode.trim(place).is_empty()), "a place can't be blank"

Options is cli.Cli {
  drives as "-d --drive FOLDER PLACE", specimens as "--specimens PATTERN"
}

// "Truck" and "truck" are one place, or a slip in typing would pass for an independent copy.
fn first_spelling(place: Str, options: Options) -> Text {
  key = unicode.name_key(place)
  first = options.drives.first_where(((_, other)) => unicode.name_key(other) == key)
    else panic("the place is one of the options")
  unicode.trim(first.1)
}

fn survey_drives(options: Options) -> Survey {
  folders = options.drives.map(((folder, _)) => folder.path())
  drives = options.drives.map(((folder, place)) => {
    disks.examine(folder.path(), folder.text(), first_spelling(place, options))
  })

  disks.check_separate(drives, folders, options.pretend_separate)
  survey.take_survey(drives, folders)
}

// Free space is measured after the survey, which may have taken hours.
fn plan_copies(found: Survey, options: Options) -> Plan {
  targets = List.filled_by(found.drives.size, at => {
    disks.measure(found.drives[at], options.drives[at].0.path())
  })

  plan.propose(found.at_risk(), targets)
}

data Outcome { output: List<u8>, is_safe: Bool }

fn run(options: Options) -> Outcome {
  // The verdict and the report's first line come from the same survey.
  claim survey_drives.calls.size <= 1
  claim if succeeds {
    any survey_drives(_) returned found {
      result.is_safe == found.is_safe()
        and (options.script or report.opens_with_verdict(result.output, found))
    }
  }

  real_paths = options.drives.map(((folder, _)) => io.real_path(folder.path()))
  found = survey_drives(options)
  proposed = plan_copies(found, options)
  text = report.describe(found, sort_by_specimen(found, options.specimens), proposed, options.all)
  output = if options.script {
    write_script(text, batches_of(proposed.ledger), found.drives, real_paths)
  } else {
    text.into_bytes()
  }

  Outcome { output, is_safe: found.is_safe() }
}

fn main() -> u8 {
  claim never uses files except [files.read]
  claim never uses Stdout except [io.write_stdout, cli.read, cli.report]

  // The outcome of one run is what's printed, and what decides the exit code.
  claim run.calls.size <= 1 and io.write_stdout.calls.size <= 1
  claim before io.write_stdout(output) {
    any run(_) returned outcome { output == outcome.output }
  }

  claim every run(_) returned outcome {
    result == if io.write_stdout failed _ { 3 } else if outcome.is_safe { 0 } else { 1 }
  }

  claim not run returned _ or io.write_stdout called

  // With no outcome it's 2, unless the command line was refused or asked for help.
  claim run returned _ or result == 2 or cli.read failed _

  options = cli.read<Options>("real-copies") catch e { return cli.report(e) }
  outcome = run(options) catch e { return io.report(2, "real-copies: {e}") }
  io.write_stdout(outcome.output) catch e {
    return io.report(3, "real-copies: the output is incomplete: {e}")
  }

  if outcome.is_safe { 0 } else { 1 }
}
