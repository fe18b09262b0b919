// Writes the proposed copies as a shell script, for the leader to read and then run.
import codec { hex }
import shlex { quote }
import system
import ./batches { Batch }
import ./drives { Drive }
import ./records { File }

const helpers: [u8] = embed "helpers.sh"
const in_place_helpers: [u8] = embed "in_place.sh"

// The report goes at the top, as comments, so that one survey gives both. `real_paths` has the
// absolute path of each drive's folder.
pub fn write_script(
  report: Str,
  batches: [Batch],
  drives: [Drive],
  real_paths: [Text],
) -> List<u8> {
  claim result == script_of(
    comments_for(report),
    more_helpers_for(batches),
    commands_for(batches, drives, real_paths),
  )

  claim agrees_on_safety(result, report)

  commands = system.raw_name_bytes(commands_for(batches, drives, real_paths))
  concat([
    comments_for(report),
    "\n",
    helpers,
    more_helpers_for(batches),
    commands,
    "\nexit \"$status\"\n",
  ])
}

fn more_helpers_for(batches: [Batch]) -> [u8] {
  if batches.any(batch => batch.folder is none) { in_place_helpers } else { [] }
}

// The script says "Safe" at its top exactly when the report does. `lines` would drop a byte order
// mark, which no report has.
spec fn agrees_on_safety(script: [u8], report: [u8]) -> Bool {
  report.size == 0
    or report[0] >= 128
    or script.starts_with("#!/bin/sh\n# Safe: ") == report.starts_with("Safe: ")
}

spec fn script_of(comments: Str, more_helpers: [u8], commands: Str) -> [u8] {
  comments.bytes
    + "\n"
    + helpers
    + more_helpers
    + system.raw_name_bytes(commands)
    + "\nexit \"$status\"\n"
}

spec fn commented(line: [u8]) -> [u8] {
  if line.size == 0 { "#\n" } else { "# " + line + "\n" }
}

fn comments_for(report: Str) -> Text {
  claim result.bytes == "#!/bin/sh\n" + report.lines().flat_map(line => commented(line))
  claim agrees_on_safety(result, report), result.ends_with("\n")

  // No line of the report can be run, whatever the names in it are.
  claim every at in 1..result.size { result[at - 1] != '\n' or result[at] == '#' }

  var comments = "#!/bin/sh\n"
  lines = report.lines()

  for done, line in lines {
    invariant comments.bytes == "#!/bin/sh\n" + lines[..done].flat_map(each => commented(each))
    invariant comments.ends_with("\n")
    invariant if done == 0 {
      comments == "#!/bin/sh\n"
    } else {
      comments.starts_with("#!/bin/sh\n# Safe: ") == lines[0].starts_with("Safe: ")
    }

    comments.add(if line.is_empty() { "#\n" } else { "# {line}\n" })
  }

  comments
}

fn copier(batch: Batch) -> Str {
  if batch.folder is none { "copy_in_place" } else { "copy" }
}

spec fn file_command(batch: Batch, file: File) -> [u8] {
  "{copier(batch)} {quote(file.path)} {file.contents.size} {hex(file.contents.digest)}\n"
}

// A batch begins with its two drives and their disks, and has one `copy` for each of its files,
// with the contents that were surveyed.
spec fn batch_commands(batch: Batch, drives: [Drive], real_paths: [Text]) -> [u8] {
  from = real_paths.get(batch.from) else return []
  to = real_paths.get(batch.to) else return []
  from_disk = drives.get(batch.from)?.disk else return []
  to_disk = drives.get(batch.to)?.disk else return []
  begin = if batch.folder is some(folder) {
    "\nbegin {quote(from)} {from_disk} {quote(to)} {to_disk} {folder}\n"
  } else {
    "\nbegin_in_place {quote(from)} {from_disk} {quote(to)} {to_disk}\n"
  }

  begin.bytes + batch.files.flat_map(file => file_command(batch, file)) + "finish\n"
}

fn commands_for(batches: [Batch], drives: [Drive], real_paths: [Text]) -> Text {
  claim result.bytes == batches.flat_map(batch => batch_commands(batch, drives, real_paths))

  var commands = ""
  for done, batch in batches {
    invariant commands.bytes
      == batches[..done].flat_map(each => batch_commands(each, drives, real_paths))

    (from, to) = (quote(real_paths[batch.from]), quote(real_paths[batch.to]))
    from_disk = drives[batch.from].disk else panic("copies only come from plugged-in drives")
    to_disk = drives[batch.to].disk else panic("copies only go to drives that are plugged in")
    if batch.folder is some(folder) {
      commands.add("\nbegin {from} {from_disk} {to} {to_disk} {folder}\n")
    } else {
      commands.add("\nbegin_in_place {from} {from_disk} {to} {to_disk}\n")
    }

    spec begun = commands.bytes
    for at, file in batch.files {
      invariant commands.bytes
        == begun + batch.files[..at].flat_map(each => file_command(batch, each))

      commands.add(
        "{copier(batch)} {quote(file.path)} {file.contents.size} {hex(file.contents.digest)}\n"
      )
    }

    commands.add("finish\n")
  }

  commands
}
