// Says where the proposed copies go. Unless its own path can be used, each goes below a new
// folder, so that it can't replace a file, or pass through a link to some other drive.
import ./arrivals { Arrivals, Split, collide }
import ./companions { are_unrelated, families_with_strangers, family_of, holdings_at, is_on_both }
import ./ledger { Ledger, Proposal }
import ./records { File, Record }
import ./spots { Seen, Spots, is_vacant_on_drive }

const folder_prefix = "real-copies-"

// `folder` is to be made at the top of the drive `to`. With none, the files keep their paths.
pub data Batch { from: Size, to: Size, folder: Text?, files: List<File> }

// How many times the batches copy this file from its own drive to the proposal's.
pub spec fn times_sent(batches: [Batch], proposal: Proposal) -> Int {
  batches.sum(batch => {
    if batch.to == proposal.to { batch.files.count_of(proposal.file) } else { 0 }
  })
}

// Each proposal is sent once, to the drive that was charged for it, and nothing else is.
pub spec fn carry_out(batches: [Batch], ledger: Ledger) -> Bool {
  (every proposal: Proposal {
    times_sent(batches, proposal) == ledger.proposals.count_of(proposal)
  })
    and every batch in batches {
      not batch.files.is_empty() and every file in batch.files { file.drive == batch.from }
    }
}

// The ledger charged for one new folder for each pair of drives. No two have the same name on one
// drive, and none has a name that was there already, in capitals or not.
pub spec fn have_new_folders(batches: [Batch], ledger: Ledger) -> Bool {
  every i, batch in batches {
    ledger.targets.get(batch.to) is some(target)
      and (every name in target.names { name.lower_ascii() != batch.folder })
      and every other in batches[..i] {
        if other.to == batch.to and other.folder is not none and batch.folder is not none {
          other.from != batch.from and other.folder != batch.folder
        }
      }
  }
}

// Each copy that keeps its path was seen to have a vacant one, and no new folder has the name that
// such a path begins with.
pub spec fn replace_nothing(batches: [Batch], seen: [Seen]) -> Bool {
  every batch in batches {
    seen.get(batch.to) is some(there)
      and if batch.folder is some(folder) {
        every path, _ in there.spots { path.has('/') or path.lower_ascii() != folder }
      } else {
        every file in batch.files { is_vacant_on_drive(file.path, there.spots) }
      }
  }
}

// Each companion that was seen where a copy keeps its path is also beside its original.
spec fn meets_no_stranger(batch: Batch, companions: [Text], records: [Record]) -> Bool {
  opaque
  every file in batch.files {
    every path in companions {
      if not are_unrelated(file.path, path) { is_on_both(path, batch.from, batch.to, records) }
    }
  }
}

spec fn meet_no_strangers(batches: [Batch], seen: [Seen], records: [Record]) -> Bool {
  every batch in batches {
    if batch.folder is none and seen.get(batch.to) is some(there) {
      meets_no_stranger(batch, there.companions, records)
    }
  }
}

// Copies from two drives never keep paths that collide, or that make them companions.
spec fn keep_apart(batches: [Batch]) -> Bool {
  every i, batch in batches {
    every other in batches[..i] {
      if other.to == batch.to and other.folder is none and batch.folder is none {
        every file in batch.files {
          every earlier in other.files {
            not collide(file.path, earlier.path) and are_unrelated(file.path, earlier.path)
          }
        }
      }
    }
  }
}

// `seen` has what was seen on each drive.
pub fn batches_of(ledger: Ledger, seen: [Seen], records: [Record]) -> List<Batch> {
  claim carry_out(result, ledger)
  claim have_new_folders(result, ledger)
  claim replace_nothing(result, seen)
  claim meet_no_strangers(result, seen, records)
  claim keep_apart(result)
  claim if every there in seen { there.spots.is_empty() } {
    every batch in result { batch.folder is not none }
  }

  holdings = holdings_at(Set.of(seen.flat_map(there => there.companions)), records)
  var batches = List<Batch>()
  for to, target in ledger.targets {
    Seen { spots, companions } = seen[to]
    var taken = taken_names(target.names, spots)
    var arrivals = Arrivals()
    for from in 0..ledger.targets.size {
      invariant every batch in batches {
        batch.to < to
          or (batch.to == to
            and batch.from < from
            and if batch.folder is some(folder) { taken.has(folder) })
      }

      invariant every name in target.names { taken.has(name.lower_ascii()) }
      invariant every path, _ in spots { path.has('/') or taken.has(path.lower_ascii()) }
      invariant have_new_folders(batches, ledger)
      invariant replace_nothing(batches, seen)
      invariant meet_no_strangers(batches, seen, records)
      invariant keep_apart(batches)
      invariant every batch in batches {
        if batch.to == to and batch.folder is none {
          every file in batch.files { arrivals.expects(file.path) }
        }
      }

      invariant every batch in batches {
        not batch.files.is_empty() and every file in batch.files { file.drive == batch.from }
      }

      invariant every proposal: Proposal {
        is_done = proposal.to < to or (proposal.to == to and proposal.file.drive < from)
        times_sent(batches, proposal)
          == if is_done { ledger.proposals.count_of(proposal) } else { 0 }
      }

      stranger_families = families_with_strangers(companions, from, to, holdings)

      // So a copy that joins no such family only meets companions that its original has.
      prove every path in companions {
        stranger_families.has(family_of(path)) or is_on_both(path, from, to, records)
      }

      Split { in_place, set_aside } =
        arrivals.admit(files_sent(ledger.proposals, from, to), spots, stranger_families)
      if not in_place.is_empty() {
        kept = Batch { from, to, folder: none, files: in_place }
        prove meets_no_stranger(kept, companions, records)
        batches.push(kept)
      }

      if set_aside.is_empty() { continue }
      folder = unused_folder(taken)
      taken.add(folder)
      batches.push(Batch { from, to, folder, files: set_aside })
    }
  }

  batches
}

// Returns the names that a new folder can't have, in lower case, since many drives ignore case.
fn taken_names(names: [Text], spots: Spots) -> Set<Text> {
  claim every name in names { result.has(name.lower_ascii()) }
  claim every path, _ in spots { path.has('/') or result.has(path.lower_ascii()) }

  var taken = Set.of(names.map(name => name.lower_ascii()))

  // A copy that keeps its path may bring an old real-copies-N with it.
  for path, _ in spots {
    if not path.has('/') { taken.add(path.lower_ascii()) }
  }

  taken
}

fn files_sent(proposals: [Proposal], from: Size, to: Size) -> List<File> {
  claim every file in result { file.drive == from }
  claim every proposal: Proposal {
    if proposal.to == to and proposal.file.drive == from {
      result.count_of(proposal.file) == proposals.count_of(proposal)
    }
  }

  proposals
    .filter(proposal => proposal.to == to and proposal.file.drive == from)
    .map(proposal => proposal.file)
    .sorted_by(file => file.path[..])
}

fn unused_folder(taken: Set<Text>) -> Text {
  claim not taken.has(result)

  var number = 1
  loop {
    name = "{folder_prefix}{number}"
    if not taken.has(name) { return name }
    number += 1
  }
}

// A later survey looks through these folders, to the specimens' folders inside them.
pub fn is_batch_folder(name: Str) -> Bool {
  name.strip_prefix(folder_prefix) is some(number) and number.to_u64() is not none
}
