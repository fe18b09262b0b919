// Records are listed by specimen, and a copy keeps its specimen.
import file_details
import io
import system
import server/scenarios { run_command }
import ../report_model { Camp, Color, Stored, rows_under }
import ./helpers {
  both, has_line, make_copies, same_paths, save_catalog, with_camp, with_drives, with_named_drives,
  with_safe_skull,
}

test "a pattern finds specimens at any depth, and a record is under each of its own"
    with scenarios {
  files: List<(Str, [u8])> = [
    ("red/june/MOR-1/map.jpg", "map"),
    ("red/MOR-2/quarry.jpg", "map"),
    ("red/june/loose.jpg", "map"),
    ("red/MOR-2/jaw.jpg", "jaw"),
    ("green/dump/IMG_1.jpg", "jaw"),
    ("blue/IMG_1.jpg", "jaw"),
    ("blue/camp.jpg", "camp"),
  ]

  with_drives(files, () => {
    result = run_command("{both} -d green jeep --specimens MOR-* --all")
    expect result.stdout.contains("""
      All records
        MOR-1
          red/june/MOR-1/map.jpg  3 B  1 copy  only in truck
        MOR-2
          red/MOR-2/jaw.jpg     3 B  3 copies  in truck and tent and jeep
          red/MOR-2/quarry.jpg  3 B  1 copy    only in truck
        (no specimen)
          blue/camp.jpg  4 B  1 copy  only in tent
      """)
    expect has_line(result, "MOR-2 2 1 0 1 0")
  })
}

test "a record in four places is among those in three or more" with scenarios {
  with_drives(
    [("red/rex/a", "skull"), ("green/a", "skull"), ("blue/a", "skull"), ("pink/a", "skull")],
    () => {
      expect has_line(run_command("{both} -d green jeep -d pink mule"), "rex 1 0 0 1 0")
    },
  )
}

test "a specimen that has only links is shown with no records" with scenarios {
  with_drives([("red/rex/empty", "")], () => {
    file_details.make_symlink("gone", "red/rex/skull.jpg")
    expect has_line(run_command(both), "rex 0 0 0 0 2")
  })
}

test "a record is copied from its specimen's folder" with scenarios {
  (loose, filed, pattern) = each(
    ("DCIM/IMG_1.jpg", "MOR-7/tooth.jpg", "--specimens MOR-*"),
    ("IMG_1.jpg", "rex/tooth.jpg", ""),
  )

  with_safe_skull([("red/{loose}", "tooth\n"), ("red/{filed}", "tooth\n")], () => {
    report = run_command("{each(both, same_paths)} {pattern}").stdout
    expect report.ends_with(" (tent)\n    {filed}  6 B\n")
    expect rows_under("Proposed copies", report).size == 1
  })
}

test "a record is copied from a specimen's folder on a later drive, but not on one that's away"
    with scenarios {
  files: List<(Str, [u8])> = [
    ("red/DCIM/IMG_1.jpg", "tooth\n"),
    ("green/MOR-7/tooth.jpg", "tooth\n"),
  ]

  with_named_drives(files, () => {
    save_catalog("green")
    options = "{both} --specimens MOR-*"
    expect rows_under("Proposed copies", run_command("{options} -d green truck").stdout)
      == [("from green (truck) into blue/real-copies-1 (tent)", "MOR-7/tooth.jpg")]
    expect rows_under("Proposed copies", run_command("{options} --catalog green.cat truck").stdout)
      == [("from red (truck) into blue/real-copies-1 (tent)", "DCIM/IMG_1.jpg")]
  })
}

test "once the copies are made, no single loss leaves a copied record without its specimen" (
  drawn: Camp,
  keeps_paths: Bool,
) with scenarios {
  // Each photograph is also loose at the top of its drive.
  loose = drawn.files.map(file => Stored { ..file, folder: :top })
  camp = Camp { ..drawn, files: drawn.files + loose }
  with_camp(camp, options => {
    _ = make_copies(if keeps_paths { "{options} --same-paths" } else { options })
    for lost in camp.places {
      left = Color.all.filter(color => camp.places[Int(color)] != lost)
      if left.is_empty() { continue }
      report = run_command("{left.map(color => "-d {color} camp").join(" ")} --all").stdout
      filed = rows_under("All records", report)
        .filter(((specimen, _)) => specimen != "(no specimen)")
        .map(((_, path)) => io.read_text(system.any_path(path)))

      for photo in camp.lost_with(lost) {
        expect filed.has(photo.text()) == (camp.specimens_of(photo).size > 0)
      }
    }
  })
}

test "a record under two specimens gets one copy, and with no room is listed by its first file"
    with scenarios {
  paths: List<Str> = ["red/DCIM/IMG_1.jpg", "red/MOR-7/quarry.jpg", "red/MOR-8/map.jpg"]
  with_safe_skull(paths.map(path => (path, "chart\n".bytes)), () => {
    report = run_command("{both} --specimens MOR-*").stdout
    expect rows_under("Records at risk", report)
      == [("MOR-7", "red/MOR-7/quarry.jpg"), ("MOR-8", "red/MOR-8/map.jpg")]
    expect rows_under("Proposed copies", report).size == 1
    expect report.ends_with("    MOR-7/quarry.jpg  6 B\n")

    together = run_command("-d red truck -d blue truck --specimens MOR-*").stdout
    expect rows_under("No room on any drive in another place", together).map(row => row.1)
      == ["red/DCIM/IMG_1.jpg", "red/rex/skull.jpg"]
  })
}
