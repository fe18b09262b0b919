// A disk that's mounted inside a drive isn't part of it, and has to be surveyed for an all-clear.
import io
import system
import server/scenarios { main_host, run_command }
import ./helpers {
  both, has_line, is_all_clear, make_link, mount_skull_at, none_at_risk, with_drives,
  with_safe_skull,
}

test "a disk that's mounted inside a drive isn't part of it" with scenarios {
  with_drives([("red/stick/a", "skull")], () => {
    main_host().edit_disk(disk => disk.mount("red/stick"))
    result = run_command("-d red truck -d red/stick tent")
    expect has_line(result, "red truck 0 0 1.0 GB") and has_line(result, "tent 0 1 5 B 0")
    expect has_line(result, "red/stick/ on another disk that's mounted here")
  })
}

test "there's no all-clear until a disk that's mounted inside a drive is surveyed" with scenarios {
  with_safe_skull([], () => {
    mount_skull_at("red/stick")
    result = run_command(both)
    expect result.exit_code == 1 and not result.stdout.contains("Proposed")
    expect result.stdout.starts_with(
      "{none_at_risk}Unaccounted for: 1 mounted disk wasn't surveyed.\n\n"
    )

    expect is_all_clear(run_command("{both} --drive ./red/stick/ truck"), "1 record")
  })
}

// How a mounted disk's folder is given as a drive. With `only_part`, it's a folder on that disk.
type Given = left_out | only_part | plain | dotted | absolute | roundabout | by_link

test "there's an all-clear exactly when each disk that's listed was given as a drive" (
  given: [Given; 4],
) with scenarios {
  // The last is inside the first, so it's only listed if that's surveyed.
  folders: List<Text> = ["red/stick", "red/stick-2", "blue/rex/stick", "red/stick/card"]
  with_safe_skull([], () => {
    var options: Text = both
    for at, folder in folders {
      mount_skull_at(folder)
      io.make_folders(system.any_path("{folder}/part/photos"))
      make_link("./alias-{at}", folder)
      spelling: Text = match given[at] {
        :left_out => continue
        :only_part => "{folder}/part"
        :plain => folder
        :dotted => "./{folder}/"
        :absolute => "/here//{folder}"
        :roundabout => "{folder}/part/.."
        :by_link => "alias-{at}"
      }

      options.add(" -d {spelling} jeep")
    }

    is_missed = given.map(how => how is :left_out | :only_part)
    listed = folders.size - if is_missed[0] { 1 } else { 0 }
    count = is_missed[..listed].count(missed => missed)
    result = run_command(options)
    expect result.stdout.count("on another disk that's mounted here") == listed
    if count == 0 {
      expect is_all_clear(result, "1 record") and not result.stdout.contains("Unaccounted")
    } else {
      disks = if count == 1 { "1 mounted disk wasn't" } else { "{count} mounted disks weren't" }
      expect result.exit_code == 1
      expect result.stdout.starts_with("{none_at_risk}Unaccounted for: {disks} surveyed.\n\n")
    }
  })
}
