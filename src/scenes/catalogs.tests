// A catalog holds one drive's survey, and is only used if it's whole.
import file_details
import io
import system
import server/scenarios { CommandResult, run_command }
import ../catalogs
import ../catalog_model { Season, slot_name }
import ../report_model { Color, rows_under }
import ./helpers {
  blue_away, is_empty_message, is_refused, save_catalog, with_drives, with_named_drives,
  with_safe_skull,
}

test "a catalog has what was counted and what wasn't, wherever its drive was" with scenarios {
  with_named_drives([("blue/rex/cut.jpg", "sku")], () => {
    made = run_command("--make-catalog {each("blue", "blue/", "/here/blue")}")
    expect made.exit_code == 0 and made.stderr == ""
    io.save("blue.cat", made.stdout)
    catalog = catalogs.load("blue.cat", "blue.cat")
    expect catalog.name == "blue"
    expect catalog.counted.map(each => (each.path, each.contents.size)) == [("rex/skull.jpg", 6)]
    expect catalog.left_out == [
      catalogs.LeftOut { path: ".drive-blue", reason: :empty },
      catalogs.LeftOut { path: "rex/cut.jpg", reason: :shortened(3, 6, "rex/skull.jpg") },
    ]
  })
}

test "a catalog is made with no other option" with scenarios {
  with_named_drives([], () => {
    other = each(
      "--script",
      "--all",
      "--same-paths",
      "--pretend-separate",
      "--specimens *",
      "-d blue tent",
      "--make-catalog blue",
    )

    option = each("--make-catalog red", "--make-catalog=red")
    expect run_command(option).exit_code == 0
    expect is_refused("{option} {other}", "no other option")
    expect is_refused("{other} {option}", "no other option")
  })
}

test "no catalog is made of a folder that's missing or empty" with scenarios {
  with_drives([], () => {
    io.remove_tree("green/photos")
    expect is_refused("--make-catalog green", "green {is_empty_message}")
    expect is_refused("--make-catalog pink", "no such file or folder")
  })
}

test "a catalog that's missing is refused with the system's reason" with scenarios {
  with_named_drives([], () => {
    stderr = "real-copies: \"blue.cat\": no such file or folder\n"
    expect run_command(blue_away) == CommandResult { exit_code: 2, stderr }
  })
}

test "a damaged catalog is refused, even if its drive is plugged in" with scenarios {
  with_named_drives([], () => {
    saved = run_command("--make-catalog blue").stdout
    lines = saved.lines().map(line => "{line}\n")
    options = each(blue_away, "{blue_away} --script", "{blue_away} --drive blue tent")
    cut = List.filled_by(lines.size, at => (lines[..at] + lines[at + 1..]).join(""))
    for damaged in cut + ["", saved.replace("skull", "skulk")] {
      io.save("blue.cat", damaged)
      expect is_refused(options, "blue.cat isn't a whole catalog")
    }
  })
}

test "the other refusals come before those of names and catalogs" with scenarios {
  with_safe_skull([("bad.cat", "")], () => {
    io.remove_tree("green/photos")
    file_details.chmod("blue", each(0, 0o111))
    (others, message) = each(
      ("-d pink tent", "no such file or folder"),
      ("-d red/ tent", "are the same folder"),
      ("-d green tent", is_empty_message),
      ("-d blue tent --pretend-separate", "access is denied"),
      ("--catalog bad.cat ' '", "a place can't be blank"),
      ("--catalog bad.cat --all", "a place can't begin with a dash"),
    )

    expect is_refused("--catalog bad.cat jeep -d red truck {others}", message)
  })
}

test "a survey with catalogs agrees with the model" (season: Season) with scenarios {
  with_drives([], () => {
    for color in Color.all {
      io.save("./{color}/.drive-{color}", "")
      io.make_folders("./{color}/rex")
    }

    paths = List.filled_by(season.slots.size, at => {
      system.any_path("{season.slots[at].drive}/{slot_name(at)}")
    })

    for at, slot in season.slots {
      if slot.then is some(words) { io.save(paths[at], words.name) }
    }

    for color in Color.all { save_catalog(color.name) }
    for at, slot in season.slots {
      if slot.now is some(words) { io.save(paths[at], words.name) } else { io.remove(paths[at]) }
    }

    result = run_command(season.options())
    (at_risk, total, gone) = (season.at_risk().size, season.records().size, season.gone_paths())
    is_safe = total > 0 and at_risk == 0 and gone.is_empty()
    expect result.exit_code == if is_safe { 0 } else { 1 }
    report = result.stdout
    expect report.starts_with("Safe: {total} record") == is_safe
    expect report.starts_with("At risk: {at_risk} of {total} record") == (total > 0 and not is_safe)
    expect rows_under("Gone since it was cataloged", report).map(row => row.1) == gone
    expect rows_under("Plug in to copy", report).map(row => row.1) == season.waiting_paths()
    expect rows_under("Proposed copies", report).size
      == at_risk
        - season.waiting_paths().size
        - rows_under("No room on any drive in another place", report).size

    // There's room on every drive, so it only takes two places with a plugged-in one.
    plugged_in = Color.all.filter(color => season.presences[Int(color)].is_plugged_in)
    can_copy = Set.of(plugged_in.map(color => season.places[Int(color)])).size > 1
    expect not report.contains(if can_copy { "No room" } else { "Proposed" })

    listed = rows_under("Not counted as copies", report).map(row => row.1)
    expect listed.filter(path => not path.contains("/.drive-"))
      == season.shortened().map(file => file.path)
  })
}
