import ./samples { file_on, target_in }

fn to_tent(path: Str, size: Size) -> Proposal {
  Proposal { file: file_on(0, path, "x".repeat(size)), to: 1 }
}

test "a copy is charged for its blocks, its name, and each new folder once" {
  var ledger = Ledger([target_in("truck", 0), target_in("tent", 120, block_size: 10)])
  expect ledger.room_after(to_tent("rex/a", 11)) == 120 - 20 - 10 - 2 * 20
  expect ledger.accept(to_tent("rex/a", 11))
  expect ledger.room_after(to_tent("rex/b", 40)) == 0
  expect ledger.room_after(to_tent("rex/b", 41)) is none
  expect ledger.room_after(to_tent("trike/b", 20)) == 0
  expect not ledger.accept(to_tent("trike/b", 21)) and ledger.proposals.size == 1
}

test "a drive in the same place, or one that can't be written, takes nothing" {
  tent = target_in("tent", 1000)
  target = each(
    target_in("truck", 1000),
    Target { ..tent, room: :read_only },
    Target { ..tent, room: :unknown },
  )

  expect Ledger([target_in("truck", 0), target]).room_after(to_tent("a", 1)) is none
}

test "drives on one disk share its free space" {
  jeep = target_in("jeep", 100)
  tent = Target { ..jeep, drive: Drive { ..jeep.drive, place: "tent" } }
  var ledger = Ledger([target_in("truck", 0), tent, jeep])
  expect ledger.accept(to_tent("a", 60))
  expect not ledger.accept(Proposal { ..to_tent("b", 60), to: 2 })
}

test "a drive can run out of inodes before it runs out of bytes" {
  room: Room = :free(Space { bytes: 1000, files: 3, block_size: 1 })
  var ledger = Ledger([target_in("truck", 0), Target { ..target_in("tent", 0), room }])
  expect ledger.accept(to_tent("rex/a", 1))
  expect not ledger.accept(to_tent("rex/b", 1))
}
