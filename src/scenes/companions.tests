// A copy never lands beside a companion that its original doesn't have.
import file_details
import io
import system
import server/scenarios { run_command }
import ../companions_model { Kind, Name, paths_kept_among, puts_of }
import ../report_model { copies_in }
import ./helpers { is_all_clear, make_copies, make_link, same_paths, with_drives, with_safe_skull }

// Like `with_safe_skull`, with 6 different bytes at each of these paths.
fn with_different_files(paths: [Str], scene: fn()) {
  with_safe_skull([("green/rex/skull.jpg", "skull\n")], () => {
    for at, path in paths { scenarios.write_file(path, "pic {at}\n") }
    scene()
  })
}

test "a journal stays with its own database" with scenarios {
  paths: List<Str> = [
    "red/rex/finds.db", "red/rex/finds.db-wal", "red/rex/tooth.jpg", "blue/rex/finds.db",
  ]
  with_different_files(paths, () => {
    report = run_command(same_paths).stdout
    expect report.starts_with("At risk: 4 of 5 records") and report.ends_with("""
      Proposed copies
        from blue (tent) into red/real-copies-1 (truck)
          rex/finds.db  6 B
        from red (truck) into blue (tent)
          rex/tooth.jpg  6 B
        from red (truck) into blue/real-copies-1 (tent)
          rex/finds.db      6 B
          rex/finds.db-wal  6 B

      """)

    _ = make_copies(same_paths)
    expect is_all_clear(run_command(same_paths), "5 records")
    io.save("red/rex/finds.db-wal", "later\n")
    expect make_copies(same_paths)
      == ["red/real-copies-2/real-copies-1/rex/finds.db-wal", "blue/real-copies-2/rex/finds.db-wal"]
  })
}

test "labels only land beside their own photograph" with scenarios {
  paths: List<Str> = [
    "red/rex/IMG_1.CR2", "red/rex/IMG_1.xmp", "red/rex/IMG_2.CR2", "red/rex/IMG_2.xmp",
  ]
  with_different_files(paths, () => {
    io.copy_file("red/rex/IMG_1.CR2", "blue/rex/IMG_1.CR2")
    if each(true, false) {
      expect make_copies(same_paths)
        == ["blue/rex/IMG_1.xmp", "blue/rex/IMG_2.CR2", "blue/rex/IMG_2.xmp"]
    } else {
      io.save("blue/rex/img_2.jpg", "other\n")
      expect make_copies(same_paths) == [
        "red/real-copies-1/rex/img_2.jpg",
        "blue/rex/IMG_1.xmp",
        "blue/real-copies-1/rex/IMG_2.CR2",
        "blue/real-copies-1/rex/IMG_2.xmp",
      ]
    }
  })
}

test "copies from two drives don't become companions" with scenarios {
  with_different_files(["red/rex/finds.db", "green/rex/finds.db", "green/rex/finds.db-wal"], () => {
    expect make_copies("-d red truck -d green truck -d blue tent --same-paths") == [
      "blue/rex/finds.db",
      "blue/real-copies-1/rex/finds.db",
      "blue/real-copies-1/rex/finds.db-wal",
    ]
  })
}

test "a copy keeps its path exactly when it would have no companion that its original lacks" (
  drawn: Map<Name, [Kind?; 3]>,
) with scenarios {
  puts = puts_of(drawn)
  with_drives([], () => {
    for put in puts {
      match put.kind {
        :own => scenarios.write_file(put.path(), "{put.path()}\n")
        :twin => scenarios.write_file(put.path(), "{put.name.path}\n")
        :repeat => scenarios.write_file(put.path(), "scale bar\n")
        :empty_file => scenarios.write_file(put.path(), "")
        :link => make_link(put.path(), "/here/red/{put.name.path}")
        :folder => io.make_folders(system.any_path(put.path()))
      }
    }

    options = "-d red truck -d green truck -d blue tent"
    copies = copies_in(run_command("{options} --script").stdout)
    landed = make_copies("{options} --same-paths")
    expect landed.size == copies.size
    expect landed.filter(path => not path.contains("real-copies")) == paths_kept_among(puts, copies)
  })
}

test "a pipe can be a companion, and a name with a second ending isn't one" with scenarios {
  paths: List<Str> = [
    "red/rex/IMG_1.CR2", "red/rex/IMG_1.CR2.xmp", "red/rex/jaw.jpg", "blue/rex/IMG_1.CR2",
  ]
  with_different_files(paths, () => {
    file_details.make_pipe("blue/rex/jaw.pipe", 0o600)
    expect run_command(same_paths).stdout.ends_with("""
      Proposed copies
        from blue (tent) into red/real-copies-1 (truck)
          rex/IMG_1.CR2  6 B
        from red (truck) into blue (tent)
          rex/IMG_1.CR2.xmp  6 B
        from red (truck) into blue/real-copies-1 (tent)
          rex/IMG_1.CR2  6 B
          rex/jaw.jpg    6 B

      """)
  })
}

test "a journal joins its database, though an earlier drive has another by that name"
    with scenarios {
  with_different_files(["red/rex/finds.db", "green/rex/finds.db", "green/rex/finds.db-wal"], () => {
    io.copy_file("green/rex/finds.db", "blue/rex/finds.db")
    expect make_copies("-d red truck -d green truck -d blue tent --same-paths")
      == ["blue/real-copies-1/rex/finds.db", "blue/rex/finds.db-wal"]
  })
}
