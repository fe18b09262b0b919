// Chooses a drive for one more copy of each record at risk.
import ./ledger { Ledger, Proposal, Target }
import ./records { Record }

pub data Plan { ledger: Ledger, no_room: List<Record> }

// The best packing is too slow to find, so these are tried in turn. The first leaves the most room
// on each drive, the second packs tightly, and the third saves many records when not all can be.
table Strategy | largest_first: Bool | prefers_room: Bool {
  spread       | true                | true
  pack         | true                | false
  save_most    | false               | false
}

spec fn is_plan_for(plan: Plan, at_risk: [Record], targets: [Target]) -> Bool {
  plan.ledger.targets == targets
    and plan.ledger.proposals.size + plan.no_room.size == at_risk.size
    and every record in at_risk {
      plan.no_room.has(record)
        or any proposal in plan.ledger.proposals { record.files.has(proposal.file) }
    }
}

pub fn propose(at_risk: [Record], targets: [Target]) -> Plan {
  // Each record gets one proposal, or is reported as having no room.
  claim is_plan_for(result, at_risk, targets)

  var best = propose_by(:spread, at_risk, targets)
  for strategy in [Strategy.pack, :save_most] {
    if best.no_room.is_empty() { break }
    plan = propose_by(strategy, at_risk, targets)
    if plan.no_room.size < best.no_room.size { best = plan }
  }

  best
}

fn propose_by(strategy: Strategy, at_risk: [Record], targets: [Target]) -> Plan {
  claim is_plan_for(result, at_risk, targets)

  sign = if strategy.largest_first { -1 } else { 1 }
  queue = at_risk.sorted_by(record => sign * record.contents.size)
  var plan = Plan { ledger: Ledger(targets), no_room: [] }
  for at, record in queue {
    invariant is_plan_for(plan, queue[..at], targets)

    is_placed =
      choose(strategy, record, plan.ledger) is some(proposal) and plan.ledger.accept(proposal)
    if not is_placed { plan.no_room.push(record) }
  }

  plan
}

fn choose(strategy: Strategy, record: Record, ledger: Ledger) -> Proposal? {
  claim if result is some(proposal) { record.files.has(proposal.file) }

  var best: Proposal? = none, best_room = 0
  for to in 0..ledger.targets.size {
    proposal = Proposal { file: record.files[0], to }
    room = ledger.room_after(proposal) else continue
    is_better = if strategy.prefers_room { room > best_room } else { room < best_room }
    if best is none or is_better { (best, best_room) = (proposal, room) }
  }

  best
}
