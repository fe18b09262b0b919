// Each drive has to be plugged in, and on a disk of its own.
import file_details
import io
import sim
import server/scenarios { CommandResult, main_host, run_command }
import ./helpers { both, has_line, is_all_clear, is_empty_message, with_drives, with_safe_skull }

test "two folders on one disk aren't two drives" with scenarios {
  with_drives([("red/one/a", "skull"), ("red/two/a", "skull")], () => {
    refused = run_command("-d red/one truck -d red/two tent")
    expect refused.exit_code == 2 and refused.stderr.contains("are on one disk")
    trial = run_command("-d red/one truck -d red/two tent --pretend-separate")
    expect trial.exit_code == 0
    expect has_line(trial, "Only a trial: some of these folders are really on one disk.")
  })
}

test "one folder can't be named twice" with scenarios {
  with_drives([("red/rex/a", "skull")], () => {
    file_details.make_symlink("red", "alias")
    other = each("red", "red/", "alias", "red/rex")
    refused = run_command("-d red truck -d {other} tent --pretend-separate")
    expect refused.exit_code == 2 and refused.stderr.contains("are the same folder, or")
  })
}

test "a drive whose folder is empty is refused, until it has a folder" with scenarios {
  with_safe_skull([], () => {
    io.remove_tree("green/photos")
    all = "{both} -d green jeep"
    expect run_command(each(all, "{all} --script"))
      == CommandResult { exit_code: 2, stderr: "real-copies: green {is_empty_message}\n" }

    expect is_all_clear(run_command("{all} --pretend-separate"), "1 record")
    io.make_folders("green/photos")
    expect is_all_clear(run_command(all), "1 record")
  })
}

test "a hidden name is enough to show that a drive is plugged in" with scenarios {
  with_safe_skull([(each("green/.nomedia", "green/.Trash-1000/a"), "")], () => {
    io.remove_tree("green/photos")
    expect is_all_clear(run_command("{both} -d green jeep"), "1 record")
  })
}

test "the other refusals come before that of an empty folder" with scenarios {
  with_safe_skull([], () => {
    io.remove_tree("green/photos")
    file_details.chmod("blue", each(0, 0o111))
    (others, message) = each(
      ("-d pink tent", "no such file or folder"),
      ("-d red/rex truck -d red/photos tent", "are on one disk"),
      ("-d green/ tent", "are the same folder"),
      ("-d blue tent", "access is denied"),
    )

    refused = run_command("-d green jeep {others}")
    expect refused.exit_code == 2 and refused.stderr.contains(message)
  })
}

// The laptop's own disk may be one of the drives, or not.
test "whenever a drive is unplugged, there's no all-clear for what only it holds" with scenarios {
  other = each("laptop", "blue")
  files: List<(Str, [u8])> = [("red/a", "skull"), ("{other}/a", "skull"), ("media/pink/b", "femur")]
  with_drives(files, () => {
    main_host().edit_disk(disk => disk.mount("media/pink"))
    operation = each(1..=120)
    (result, unplugged) = sim.pause_at_file_operation(
      operation,
      1m,
      () => run_command("-d red truck -d {other} tent -d media/pink jeep"),
      _ => {
        io.rename("media", "elsewhere")
        io.make_folders("media/pink")
      },
    )

    if result.exit_code == 2 {
      expect result.stdout == "" and result.stderr.contains("media/pink")
    } else {
      expect result.exit_code == 1 and result.stdout.starts_with("At risk: 1 of 2 records ")
    }

    // The last run ends first, so every moment has been tried.
    if operation == 120 { expect unplugged is none and result.exit_code == 1 }
  })
}
