import ./ledger { Space, Target }
import ./samples { file_on, target_in }
import ./spots { Spots, folders_of }

type Name = rex | capital_rex | june | trash
data Wanted { is_from_jeep: Bool, names: [Name; 3] }

fn Wanted.path(self) -> Text {
  @names.map(name => if name == :capital_rex { "Rex" } else { "{name}" }).join("/")
}

// Returns how many files and folders the batches make on an empty drive, where trash is blocked.
fn inodes_used(ledger: Ledger) -> Int {
  var spots = Spots()
  for proposal in ledger.proposals {
    for path in folders_of(proposal.file.path) + [proposal.file.path] {
      spots[path] = if path.ends_with("trash") { :blocked } else { :vacant }
    }
  }

  var made = Set<Text>()
  for batch in batches_of(ledger, [Seen {}, Seen {}, Seen { spots }], []) {
    for file in batch.files {
      path = if batch.folder is some(folder) { "{folder}/{file.path}" } else { file.path }
      expect made.add(path)
      made.extend(folders_of(path))
    }
  }

  made.size
}

test "wherever they land, the copies fit the drive's free inodes" (wanted: List<Wanted>, free: u8) {
  inodes = Int(free) % 16
  space = Space { bytes: 1000, files: inodes, block_size: 1 }
  tent = Target { ..target_in("tent", 0), room: :free(space) }
  var ledger = Ledger([target_in("truck", 0), target_in("jeep", 0), tent])
  for each in Set.of(wanted) {
    file = file_on(if each.is_from_jeep { 1 } else { 0 }, each.path(), "x")
    _ = ledger.accept(Proposal { file, to: 2 })
  }

  expect inodes_used(ledger) <= inodes
}
