// Only its name identifies a cataloged drive, and no drive counts twice.
import file_details
import io
import system
import server/scenarios { run_command }
import ../catalogs
import ../spelling_model { Phrase, spell }
import ./helpers {
  blue_away, both, both_away, has_line, is_all_clear, is_refused, save_catalog, with_named_drives,
  with_safe_skull,
}

type Misnaming = removed | second_name | not_empty | folder | link | further_down

fn misname_red(how: Misnaming) {
  if how != :second_name { io.remove("red/.drive-red") }
  match how {
    :removed => {}
    :second_name => io.save("red/.drive-pink", "")
    :not_empty => io.save("red/.drive-red", "skull\n")
    :folder => io.make_folders("red/.drive-red")
    :link => file_details.make_symlink("../blue/.drive-blue", "red/.drive-red")
    :further_down => io.save("red/rex/.drive-red", "")
  }
}

test "a drive needs one name, but only for catalogs" with scenarios {
  with_named_drives([], () => {
    save_catalog("blue")
    misname_red(each(Misnaming.all))
    expect is_refused(each(blue_away, "{blue_away} --script"), "red needs one name")
    expect is_refused("--make-catalog red", "red needs one name")
    expect is_all_clear(run_command(both), "1 record")
  })
}

test "one name in two spellings is one name" with scenarios {
  with_named_drives([("red/.Drive-RED", "")], () => save_catalog("red"))
}

test "two drives or two catalogs can't have one name" with scenarios {
  with_named_drives([], () => {
    save_catalog("blue")
    io.copy_file("blue.cat", "copy.cat")
    io.rename("green/.drive-green", "green/.drive-RED")
    (other, pair) = each(
      ("--catalog blue.cat tent", "blue.cat and blue.cat"),
      ("--catalog copy.cat jeep", "blue.cat and copy.cat"),
      ("--catalog copy.cat jeep --drive blue tent", "blue.cat and copy.cat"),
      ("--drive green jeep", "red and green"),
    )

    expect is_refused("{blue_away} {other} {each("", "--script")}", "{pair} have the same name")
    expect is_all_clear(run_command("{both} --drive green jeep"), "1 record")
  })
}

test "a plugged-in drive doesn't count again by its catalog" with scenarios {
  with_named_drives([("media/usb/rex/skull.jpg", "skull\n")], () => {
    save_catalog("red")
    io.remove("red/.drive-red")
    folder = each("red", "media/usb")
    io.save(system.any_path("{folder}/{each(".drive-red", ".drive-RED")}"), "")
    result = run_command("--drive {folder} truck --catalog red.cat jeep")
    expect result.exit_code == 1 and result.stdout.starts_with("At risk: 1 of 1 record ")
    expect result == run_command("--drive {folder} truck")
  })
}

test "a drive doesn't count again once its name is in Turkish capitals, or has another gap"
    with scenarios {
  // `saved` is the name as catalogs have always had it, so this covers the old ones too.
  (then, saved, now) = each(
    ("kırmızı", "kırmızı", "KIRMIZI"),
    ("İkinci", "i\u{307}kinci", "ikinci"),
    ("Red  1", "red  1", "red\u{a0}1"),
  )

  with_safe_skull([("red/.drive-{then}", "")], () => {
    save_catalog("red")
    expect catalogs.load("red.cat", "red.cat").name == saved
    expect run_command("--catalog red.cat jeep").stdout.contains("Away: [{saved}], ")

    if each(true, false) { io.rename("red/.drive-{then}", "red/.drive-{now}") }
    result = run_command("--drive red truck --catalog red.cat jeep")
    expect result.exit_code == 1 and result.stdout.starts_with("At risk: 1 of 1 record ")
    expect not result.stdout.contains("Away")
  })
}

test "wherever names are compared, it doesn't matter how they're typed" (phrase: Phrase)
    with scenarios {
  (first, second) = (".drive-{spell(phrase, 0)}", ".drive-{spell(phrase, 1)}")
  with_safe_skull([("red/{first}", ""), ("blue/{second}", ""), ("red/jaw.jpg", "jaw")], () => {
    save_catalog("red")
    save_catalog("blue")
    expect is_refused(both_away, "red.cat and blue.cat have the same name")
    expect is_refused("{both} --catalog red.cat jeep", "red and blue have the same name")

    // Blue is taken for red, which had a jaw.
    result = run_command("--drive blue tent --catalog red.cat jeep")
    expect result.stdout.starts_with("At risk: 1 of 1 ") and not result.stdout.contains("Away")
    expect has_line(result, "Unaccounted for: 1 record is gone.")

    io.save("red/{second}", "")
    save_catalog("red")
  })
}
