import ./records { match_by_contents }
import ./samples { file_on, target_in }

// With blocks of one byte, each of these takes its size and 1, and a drive's first takes 2 more.
fn in_truck(sizes: [Size]) -> List<Record> {
  match_by_contents(List.filled_by(sizes.size, at => file_on(0, "{at}", "{at}".repeat(sizes[at]))))
}

fn sizes_sent(plan: Plan, to: Int) -> List<Int> {
  plan.ledger.proposals.filter(each => each.to == to).map(each => Int(each.file.contents.size))
}

test "with plenty of room, copies go to the emptiest drive in another place" {
  targets = [target_in("truck", 9000), target_in("tent", 100), target_in("jeep", 1000)]
  expect sizes_sent(propose(in_truck([10, 20]), targets, "*"), 2) == [20, 10]
}

test "with little room, they're packed tightly" {
  targets = [target_in("truck", 0), target_in("tent", 104), target_in("jeep", 63)]
  plan = propose(in_truck([50, 60, 50]), targets, "*")
  expect sizes_sent(plan, 1) == [50, 50] and sizes_sent(plan, 2) == [60]
}

test "with too little, several small records come before one large one" {
  plan = propose(in_truck([90, 30, 30, 30]), [target_in("truck", 0), target_in("tent", 100)], "*")
  expect sizes_sent(plan, 1) == [30, 30, 30]
  expect plan.no_room.map(record => record.contents.size) == [90]
}

test "with one place, or no records, nothing is proposed" {
  targets = [target_in("truck", 1000), target_in("truck", 1000)]
  expect propose(in_truck([5]), targets, "*").no_room.size == 1
  expect propose([], targets, "*").ledger.proposals.is_empty()
}

test "nothing is copied to or from a drive that's away" {
  var targets = [target_in("truck", 1000), target_in("tent", 1000)]
  targets[each(0, 1)].room = :away
  expect propose(in_truck([5]), targets, "*").ledger.proposals.is_empty()
}

type Place = truck | tent | jeep
type FileSize = Int where 1 <= it <= 60

test "a record goes without only if no drive elsewhere could still take it" (
  first: (Place, u8),
  others: List<(Place, u8)>,
  wanted: List<(u8, FileSize, Place)>,
) {
  targets = ([first] + others).map(((place, bytes)) => target_in(place.name, Int(bytes), 4))
  files = wanted.map(((drive, size, folder)) => {
    file_on(Int(drive) % targets.size, "{folder}/{size}", "x".repeat(size))
  })

  records = files.map(file => Record(file))
  plan = propose(records, targets, "*")
  for record in plan.no_room {
    for to in 0..targets.size {
      expect plan.ledger.room_after(Proposal { file: record.files[0], to }) is none
    }
  }
}
