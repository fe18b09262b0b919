// Tests of the command line and of lost output. The other tests of the whole program are in
// scenes/, with a file for each rule.
import server/scenarios { CommandResult, run_command, start_command }
import ./scenes/helpers { both, with_drives }

test "mistakes in the command line" with scenarios {
  with_drives([("note", "")], () => {
    expect run_command("-d red truck -d pink tent")
      == CommandResult { exit_code: 2, stderr: "real-copies: \"pink\": no such file or folder\n" }

    refused = run_command(each("", "-d red", "-d red ' '", "-d note truck"))
    expect refused.exit_code == 2 and refused.stdout == ""
  })
}

test "an option isn't taken for a place that was left out" with scenarios {
  with_drives([("red/rex/a", "skull"), ("blue/rex/a", "skull")], () => {
    refused = run_command("-d red truck -d blue --all")
    expect refused.exit_code == 2 and refused.stdout == ""
    expect refused.stderr.contains("each drive needs a place")
  })
}

// An empty shell variable drops a word in the same way.
test "with any one word left out, drives that travel together get no all-clear" with scenarios {
  with_drives([("red/rex/a", "skull"), ("blue/rex/a", "skull")], () => {
    // The options come from the help, so that a new one is tried too.
    options = run_command("--help").stdout
      .split_in(ascii_set(" ,[]\n"))
      .filter(word => { word.starts_with("-") })

    expect options.has("--script")
    for option in options + ["--", "--specimens=rex"] {
      words = "-d red truck {option} -d blue truck {option}".words().list()
      for left_out in 0..words.size {
        result = run_command((words[..left_out] + words[left_out + 1..]).join(" "))
        expect not result.stdout.contains("Safe: ")
      }
    }
  })
}

test "lost output is reported" with scenarios {
  with_drives([], () => {
    process = start_command(both)
    process.close_output()
    expect process.wait_for_exit(1m) == 3
  })
}
