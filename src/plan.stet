// Chooses a drive for one more copy of each record at risk.
import ./ledger { Ledger, Proposal, Target, can_take }
import ./records { Contents, File, Record }
import ./specimens { specimen_of }

pub data Plan { ledger: Ledger, no_room: List<Record> }

// The best packing is too slow to find, so these are tried in turn. The first leaves the most room
// on each drive, the second packs tightly, and the third saves many records when not all can be.
table Strategy | largest_first: Bool | prefers_room: Bool {
  spread       | true                | true
  pack         | true                | false
  save_most    | false               | false
}

pub spec fn is_plan_for(plan: Plan, at_risk: [Record], targets: [Target]) -> Bool {
  plan.ledger.targets == targets
    and plan.ledger.proposals.size + plan.no_room.size == at_risk.size
    and every record in at_risk {
      plan.no_room.has(record)
        or any proposal in plan.ledger.proposals { record.files.has(proposal.file) }
    }
}

// Nothing else is proposed or listed, and nothing twice.
pub spec fn is_only_for(plan: Plan, at_risk: [Record]) -> Bool {
  proposals = plan.ledger.proposals
  (every proposal in proposals {
    any record in at_risk { record.files.has(proposal.file) }
  })
    and (every record in plan.no_room { at_risk.has(record) })
    and every contents: Contents {
      proposals.count(proposal => proposal.file.contents == contents)
          + plan.no_room.count(record => record.contents == contents)
        == at_risk.count(record => record.contents == contents)
    }
}

// Whether it's a plugged-in file in a specimen's folder, or the first of a record that has none.
spec fn is_source(file: File, record: Record, targets: [Target], pattern: Str) -> Bool {
  record.files.has(file)
    and (is_filed(file, targets, pattern)
      or (file == record.files[0]
        and every other in record.files { not is_filed(other, targets, pattern) }))
}

spec fn is_filed(file: File, targets: [Target], pattern: Str) -> Bool {
  targets.get(file.drive)?.room != :away and specimen_of(file.path, pattern) is not none
}

// Whether no drive could take a copy of the record's source, beside those in the ledger.
pub spec fn has_no_room(record: Record, ledger: Ledger, pattern: Str) -> Bool {
  any file in record.files {
    is_source(file, record, ledger.targets, pattern) and every to in 0..ledger.targets.size {
      not can_take(ledger.proposals, ledger.targets, Proposal { file, to })
    }
  }
}

spec fn keep_specimens(ledger: Ledger, at_risk: [Record], pattern: Str) -> Bool {
  every proposal in ledger.proposals {
    any record in at_risk { is_source(proposal.file, record, ledger.targets, pattern) }
  }
}

// `pattern` is what the specimens' folders are called.
pub fn propose(at_risk: [Record], targets: [Target], pattern: Str) -> Plan {
  // Each record gets one proposal, or is reported as having no room.
  claim is_plan_for(result, at_risk, targets)
  claim is_only_for(result, at_risk)
  claim every record in result.no_room { has_no_room(record, result.ledger, pattern) }
  claim keep_specimens(result.ledger, at_risk, pattern)

  var best = propose_by(:spread, at_risk, targets, pattern)
  for strategy in [Strategy.pack, :save_most] {
    if best.no_room.is_empty() { break }
    plan = propose_by(strategy, at_risk, targets, pattern)
    if plan.no_room.size < best.no_room.size { best = plan }
  }

  best
}

fn propose_by(strategy: Strategy, at_risk: [Record], targets: [Target], pattern: Str) -> Plan {
  claim is_plan_for(result, at_risk, targets)
  claim is_only_for(result, at_risk)
  claim every record in result.no_room { has_no_room(record, result.ledger, pattern) }
  claim keep_specimens(result.ledger, at_risk, pattern)

  sign = if strategy.largest_first { -1 } else { 1 }
  queue = at_risk.sorted_by(record => sign * record.contents.size)
  var plan = Plan { ledger: Ledger(targets), no_room: [] }
  for at, record in queue {
    invariant is_plan_for(plan, queue[..at], targets)
    invariant is_only_for(plan, queue[..at])
    invariant every each in plan.no_room { has_no_room(each, plan.ledger, pattern) }

    is_placed = choose(strategy, record, plan.ledger, pattern) is some(proposal)
      and plan.ledger.accept(proposal)
    if not is_placed { plan.no_room.push(record) }
  }

  plan
}

fn choose(strategy: Strategy, record: Record, ledger: Ledger, pattern: Str) -> Proposal? {
  claim if result is some(proposal) { is_source(proposal.file, record, ledger.targets, pattern) }

  claim if result is some(proposal) { can_take(ledger.proposals, ledger.targets, proposal) }
  claim if result is none { has_no_room(record, ledger, pattern) }

  file = file_to_copy(record, ledger.targets, pattern)
  var best: Proposal? = none, best_room = 0
  for to in 0..ledger.targets.size {
    invariant best is not none or every tried in 0..to {
      not can_take(ledger.proposals, ledger.targets, Proposal { file, to: tried })
    }

    proposal = Proposal { file, to }
    room = ledger.room_after(proposal) else continue
    is_better = if strategy.prefers_room { room > best_room } else { room < best_room }
    if best is none or is_better { (best, best_room) = (proposal, room) }
  }

  best
}

// A copy has its file's path, and nothing else says which fossil it shows.
fn file_to_copy(record: Record, targets: [Target], pattern: Str) -> File {
  claim is_source(result, record, targets, pattern)

  record.files.first_where(file => {
    targets[file.drive].room is not :away and specimen_of(file.path, pattern) is not none
  }) else record.files[0]
}
