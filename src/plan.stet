// Chooses a drive for one more copy of each record at risk.
import ./ledger { Ledger, Proposal, Target, can_take }
import ./records { Contents, Record }

pub data Plan { ledger: Ledger, no_room: List<Record> }

// The best packing is too slow to find, so these are tried in turn. The first leaves the most room
// on each drive, the second packs tightly, and the third saves many records when not all can be.
table Strategy | largest_first: Bool | prefers_room: Bool {
  spread       | true                | true
  pack         | true                | false
  save_most    | false               | false
}

pub spec fn is_plan_for(plan: Plan, at_risk: [Record], targets: [Target]) -> Bool {
  plan.ledger.targets == targets
    and plan.ledger.proposals.size + plan.no_room.size == at_risk.size
    and every record in at_risk {
      plan.no_room.has(record)
        or any proposal in plan.ledger.proposals { record.files.has(proposal.file) }
    }
}

// Nothing else is proposed or listed, and nothing twice.
pub spec fn is_only_for(plan: Plan, at_risk: [Record]) -> Bool {
  proposals = plan.ledger.proposals
  (every proposal in proposals {
    any record in at_risk { record.files.has(proposal.file) }
  })
    and (every record in plan.no_room { at_risk.has(record) })
    and every contents: Contents {
      proposals.count(proposal => proposal.file.contents == contents)
          + plan.no_room.count(record => record.contents == contents)
        == at_risk.count(record => record.contents == contents)
    }
}

// Whether no drive could take a copy of the record's first file, beside those in the ledger.
pub spec fn has_no_room(record: Record, ledger: Ledger) -> Bool {
  every to in 0..ledger.targets.size {
    not can_take(ledger.proposals, ledger.targets, Proposal { file: record.files[0], to })
  }
}

pub fn propose(at_risk: [Record], targets: [Target]) -> Plan {
  // Each record gets one proposal, or is reported as having no room.
  claim is_plan_for(result, at_risk, targets)
  claim is_only_for(result, at_risk)
  claim every record in result.no_room { has_no_room(record, result.ledger) }

  var best = propose_by(:spread, at_risk, targets)
  for strategy in [Strategy.pack, :save_most] {
    if best.no_room.is_empty() { break }
    plan = propose_by(strategy, at_risk, targets)
    if plan.no_room.size < best.no_room.size { best = plan }
  }

  best
}

fn propose_by(strategy: Strategy, at_risk: [Record], targets: [Target]) -> Plan {
  claim is_plan_for(result, at_risk, targets)
  claim is_only_for(result, at_risk)
  claim every record in result.no_room { has_no_room(record, result.ledger) }

  sign = if strategy.largest_first { -1 } else { 1 }
  queue = at_risk.sorted_by(record => sign * record.contents.size)
  var plan = Plan { ledger: Ledger(targets), no_room: [] }
  for at, record in queue {
    invariant is_plan_for(plan, queue[..at], targets)
    invariant is_only_for(plan, queue[..at])

    is_placed =
      choose(strategy, record, plan.ledger) is some(proposal) and plan.ledger.accept(proposal)
    if not is_placed { plan.no_room.push(record) }
  }

  plan
}

fn choose(strategy: Strategy, record: Record, ledger: Ledger) -> Proposal? {
  claim if result is some(proposal) { record.files.has(proposal.file) }
  claim if result is some(proposal) { can_take(ledger.proposals, ledger.targets, proposal) }
  claim if result is none { has_no_room(record, ledger) }

  var best: Proposal? = none, best_room = 0
  for to in 0..ledger.targets.size {
    proposal = Proposal { file: record.files[0], to }
    room = ledger.room_after(proposal) else continue
    is_better = if strategy.prefers_room { room > best_room } else { room < best_room }
    if best is none or is_better { (best, best_room) = (proposal, room) }
  }

  best
}
