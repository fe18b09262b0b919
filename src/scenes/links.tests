// A link is never a backup, and a stray one rules out an all-clear.
import file_details
import io
import system
import server/scenarios { main_host, run_command }
import ../link_model { Drawn, links_of }
import ./helpers {
  both, has_line, make_link, mount_skull_at, none_at_risk, with_drives, with_safe_skull,
}

test "a link to a folder isn't a backup" with scenarios {
  with_drives([("red/rex/a", "skull")], () => {
    file_details.make_symlink("../red/rex", "blue/rex")
    result = run_command(both)
    expect has_line(result, "truck 0 1 5 B 1")
      and has_line(result, "blue/rex only a link to ../red/rex")
  })
}

test "hard links on one drive are one copy" with scenarios {
  with_drives([("red/rex/a", "skull")], () => {
    file_details.make_hard_link("red/rex/a", "red/rex/b")
    expect has_line(run_command(both), "red truck 1 1 1.0 GB")
  })
}

test "a hard link isn't a backup, even when the folders pretend to be drives" with scenarios {
  with_drives([("red/one/a", "skull"), ("red/two/b", "femur")], () => {
    file_details.make_hard_link("red/one/a", "red/two/a")
    result = run_command("-d red/one truck -d red/two tent --pretend-separate")
    expect has_line(result, "truck 1 1 5 B 0")
    expect has_line(result, "red/two/a only a hard link to red/one/a")
  })
}

test "there's no all-clear when a photograph is left only as a link" with scenarios {
  with_safe_skull([], () => {
    make_link("blue/trike/horn.jpg", "../../red/trike/horn.jpg")
    result = run_command(both)
    expect result.exit_code == 1
    expect result.stdout.starts_with("""
      At risk: 0 of 1 record could be lost with one truck or tent.
      Unaccounted for: 1 link leads to nothing that was surveyed.

      """)
    reason = "only a link to ../../red/trike/horn.jpg, which leads to nothing that was surveyed"
    expect has_line(result, "blue/trike/horn.jpg {reason}")
    expect not result.stdout.contains("Proposed")
    expect run_command("{both} --script").exit_code == 1
  })
}

test "there's no all-clear when the drives only link to a folder on the laptop" with scenarios {
  with_safe_skull([("laptop/trike/horn.jpg", "horn")], () => {
    make_link("red/trike", "../laptop/trike")
    make_link("blue/trike", "../laptop/trike")
    result = run_command(both)
    expect result.exit_code == 1
    expect result.stdout.starts_with("""
      At risk: 0 of 1 record could be lost with one truck or tent.
      Unaccounted for: 2 links lead to nothing that was surveyed.

      """)

    // The cure is to give the missing drive.
    main_host().edit_disk(disk => disk.mount("laptop"))
    cured = run_command("{both} -d laptop jeep")
    expect cured.exit_code == 1 and cured.stdout.starts_with("At risk: 1 of 2 records ")
    expect not cured.stdout.contains("Unaccounted") and not cured.stdout.contains("to nothing")
    expect has_line(cured, "Proposed: 1 new copy, 4 B in all.")
    expect has_line(cured, "trike/horn.jpg 4 B")
  })
}

test "links to what was surveyed don't spoil an all-clear" with scenarios {
  with_safe_skull([], () => {
    make_link("blue/best.jpg", "/here/red/rex/skull.jpg")
    make_link("blue/again.jpg", "best.jpg")
    make_link("blue/all", "../red")
    make_link("./alias", "red")
    result = run_command("-d {each("red", "red/", "alias")} truck -d blue tent")
    expect result.exit_code == 0 and result.stdout.starts_with("Safe: 1 record found")
    expect result.stdout.ends_with("""
      Not counted as copies
        blue/again.jpg  only a link to best.jpg
        blue/all        only a link to ../red
        blue/best.jpg   only a link to /here/red/rex/skull.jpg

      """)
  })
}

test "links that loop or end in the trash are stray" with scenarios {
  with_safe_skull([("red/.Trash-1000/horn.jpg", "horn")], () => {
    make_link("blue/a", "b")
    make_link("blue/b", "a")
    make_link("blue/c", "../red/.Trash-1000/horn.jpg")
    result = run_command(both)
    expect result.exit_code == 1
    expect has_line(result, "Unaccounted for: 3 links lead to nothing that was surveyed.")
  })
}

test "a link is judged by where it ends, and not by how it's spelled" with scenarios {
  with_safe_skull([("red-old/horn.jpg", "horn")], () => {
    make_link("blue/horn.jpg", "../red-old/horn.jpg")
    make_link("blue/jaw.jpg", "../red/old/horn.jpg")
    make_link("red/old", "../red-old")
    result = run_command(both)
    expect result.exit_code == 1
    expect has_line(result, "Unaccounted for: 3 links lead to nothing that was surveyed.")
  })
}

test "a link to what couldn't be read is stray" with scenarios {
  (folder, file) = ("red/trike", "red/trike/horn.jpg")
  (target, locked, mode) = each((file, file, 0), (folder, folder, 0), (file, folder, 0o111))
  with_safe_skull([(file, "horn")], () => {
    make_link("blue/link", "../{target}")
    file_details.chmod(system.any_path(locked), mode)
    expect run_command(both).stdout.starts_with("""
      At risk: 0 of 1 record could be lost with one truck or tent.
      Incomplete: 1 file or folder couldn't be read, and may hold other records.
      Unaccounted for: 1 link leads to nothing that was surveyed.

      """)
  })
}

test "there's an all-clear exactly when every link leads to something that was surveyed" (
  drawn: List<Drawn>,
  is_stick_given: Bool,
) with scenarios {
  links = links_of(drawn)
  others: List<(Str, [u8])> = [("blue/.empty", ""), ("red-old/skull.jpg", "skull\n")]
  with_safe_skull(others, () => {
    io.make_folders("red/.Trash-1000")
    mount_skull_at("red/stick")
    file_details.make_hard_link("red/rex/skull.jpg", "red/.Trash-1000/skull.jpg")
    file_details.make_pipe("red/pipe", 0o600)
    for link in links { make_link(link.path, link.target) }

    result = run_command(if is_stick_given { "{both} -d red/stick truck" } else { both })
    on_drives = links.filter(link => link.folder.is_reached(is_stick_given))
    strays = on_drives.count(link => link.is_stray(links, is_stick_given))
    expect result.exit_code == if strays == 0 and is_stick_given { 0 } else { 1 }
    expect result.stdout.starts_with(
      if strays > 0 {
        "{none_at_risk}Unaccounted for: {strays} link"
      } else if is_stick_given {
        "Safe: 1 record found, and none would be lost with any one truck or tent.\n\n"
      } else {
        "{none_at_risk}Unaccounted for: 1 mounted disk wasn't surveyed.\n\n"
      }
    )

    for link in on_drives {
      is_stray = link.is_stray(links, is_stick_given)
      ending = if is_stray { ", which leads to nothing that was surveyed" } else { "" }
      shown = link.path.trim_prefix("/here/")
      expect has_line(result, "{shown} only a link to {link.target}{ending}")
    }
  })
}
