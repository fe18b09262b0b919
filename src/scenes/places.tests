// Drives in one place share one fate, however that place is typed.
import server/scenarios { run_command }
import ../spelling_model { Phrase, Sign, Typed, spell }
import ./helpers {
  both, has_line, is_all_clear, save_catalog, with_drives, with_named_drives, with_safe_skull,
}

test "copies in two places are safe, unless that's one place spelled two ways" with scenarios {
  with_drives([("red/rex/a", "skull"), ("blue/b", "skull")], () => {
    safe = run_command(both)
    expect safe.exit_code == 0 and safe.stdout.starts_with("Safe: ")
    unsafe = run_command("-d red Truck -d blue ' truck'")
    expect unsafe.exit_code == 1 and has_line(unsafe, "Truck 0 1 5 B 1")
  })
}

test "Turkish capitals, or another gap between its words, don't make a second place"
    with scenarios {
  (first, second) = each(
    ("çadır", "ÇADIR"),
    ("İkinci kamyon", "ikinci kamyon"),
    ("truck 1", "truck  1"),
    ("truck  1", "truck 1"),
    ("truck 1", "truck\t1"),
    ("truck 1", "truck\u{a0}1"),
  )

  with_safe_skull([], () => {
    result = run_command("-d red '{first}' -d blue '{second}'")
    expect result.exit_code == 1 and result.stdout.starts_with("At risk: 1 of 1 record ")
    expect result.stdout.contains("only in {first}\n") and not result.stdout.contains(second)
    expect is_all_clear(run_command("-d red 'truck 1' -d blue truck1"), "1 record")
  })
}

test "places are one exactly when they're the same words, however they're typed" (
  phrase: Phrase,
  other: Sign,
) with scenarios {
  changed = [Typed { ..phrase[0], sign: other }] + phrase[1..]
  with_named_drives([], () => {
    save_catalog("red")
    save_catalog("blue")
    for (red, blue) in [
      ("-d red", "-d blue"),
      ("-d red", "--catalog blue.cat"),
      ("--catalog red.cat", "--catalog blue.cat"),
    ] {
      options = "{red} '{spell(phrase, 0)}' {blue}"
      expect run_command("{options} '{spell(phrase, 1)}'").stdout.starts_with("At risk: 1 of 1 ")
      expect is_all_clear(run_command("{options} '{spell(changed, 1)}'"), "1 record")
        == (other != phrase[0].sign)
    }
  })
}
