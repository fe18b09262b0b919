// Writes the proposed copies as a shell script, for the leader to read and then run.
import shlex { quote }
import system
import ./batches { Batch }
import ./drives { Drive }

const helpers: [u8] = embed "helpers.sh"

// The report goes at the top, as comments, so that one survey gives both. `real_paths` has the
// absolute path of each drive's folder.
pub fn write_script(
  report: Str,
  batches: [Batch],
  drives: [Drive],
  real_paths: [Text],
) -> List<u8> {
  var comments = "#!/bin/sh\n", commands = ""
  for line in report.lines() {
    comments.add(if line.is_empty() { "#\n" } else { "# {line}\n" })
  }

  for batch in batches {
    (from, to) = (quote(real_paths[batch.from]), quote(real_paths[batch.to]))
    commands.add("\nbegin {from} {to} {drives[batch.to].disk} {batch.folder}\n")
    for file in batch.files { commands.add("copy {quote(file.path)}\n") }
    commands.add("finish\n")
  }

  concat([comments, "\n", helpers, system.raw_name_bytes(commands), "\nexit \"$status\"\n"])
}
