// Says where the proposed copies go. Those from one drive to another keep their paths, below a new
// folder, so they can't replace a file, or pass through a link to some other drive.
import ./ledger { Ledger }
import ./records { File }

const folder_prefix = "real-copies-"

// `folder` is to be made at the top of the drive `to`.
pub data Batch { from: Size, to: Size, folder: Text, files: List<File> }

pub fn batches_of(ledger: Ledger) -> List<Batch> {
  var batches = List<Batch>()
  for to, target in ledger.targets {
    // Many portable drives ignore case.
    var taken = Set.of(target.names.map(name => name.lower_ascii()))
    for from in 0..ledger.targets.size {
      files = ledger.proposals
        .filter(proposal => proposal.to == to and proposal.file.drive == from)
        .map(proposal => proposal.file)

      if files.is_empty() { continue }
      folder = unused_folder(taken)
      taken.add(folder)
      batches.push(Batch { from, to, folder, files: files.sorted_by(file => file.path[..]) })
    }
  }

  batches
}

fn unused_folder(taken: Set<Text>) -> Text {
  claim not taken.has(result)

  var number = 1
  loop {
    name = "{folder_prefix}{number}"
    if not taken.has(name) { return name }
    number += 1
  }
}

// A later survey looks through these folders, to the specimens' folders inside them.
pub fn is_batch_folder(name: Str) -> Bool {
  name.strip_prefix(folder_prefix) is some(number) and number.to_u64() is not none
}
