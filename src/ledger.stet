// Keeps account of the proposed copies, and accepts one only if it fits. Whatever chooses them
// can't overfill a drive, since it has to come through here.
import ./drives { Drive }
import ./records { File }

pub type BlockSize = Size where it > 0

// What a drive has free. `files` is none if its file system has no limit on their number.
pub data Space { bytes: Size, files: Int?, block_size: BlockSize }

pub type Room = free(Space) | read_only | unknown

// A drive, as a place for new copies. `names` are those at the top of its folder.
pub data Target { drive: Drive, room: Room, names: List<Text> = [] }

// `to` is the position of the drive that gets a copy of `file`.
pub data Proposal { file: File, to: Size }

data Usage { bytes: Size = 0, files: Size = 0 }

pub type Ledger {
  pub readonly targets: List<Target>,
  pub readonly proposals: List<Proposal> = [],
  usage: Map<Int, Usage> = Map(),  // by disk, since drives that share one share its free space
  new_folders: Set<(Size, Size, Text)> = Set(),  // the target, the source, and the path there
}
  // No drive is overfilled, even when all the copies are made.
  claim every target in @targets {
    if target.room is :free(space) {
      bytes_sent(@proposals, @targets, target.drive.disk) <= space.bytes
    }
  }

  // Each copy goes to a drive that can be written, in another place than its source.
  claim every proposal in @proposals {
    proposal.to < @targets.size
      and proposal.file.drive < @targets.size
      and @targets[proposal.to].room is :free(_)
      and @targets[proposal.to].drive.place != @targets[proposal.file.drive].drive.place
  }

  claim every target in @targets {
    bytes_sent(@proposals, @targets, target.drive.disk)
      <= (@usage.get(target.drive.disk)?.bytes else 0)
  }

// The bytes that the proposed files fill on a disk, counting whole blocks.
pub spec fn bytes_sent(proposals: [Proposal], targets: [Target], disk: Int) -> Int {
  proposals.sum(proposal => {
    if targets.get(proposal.to) is some(target)
        and target.drive.disk == disk
        and target.room is :free(space) {
      proposal.file.contents.size.ceil_div(space.block_size) * space.block_size
    } else {
      0
    }
  })
}

pub fn Ledger.new(targets: [Target]) -> Ledger { Ledger { targets } }

// Returns the bytes that the drive would have left after the copy, or none if it can't take it.
pub fn Ledger.room_after(self, proposal: Proposal) -> Int? {
  usage = try @usage_after(proposal)
  :free(space) = @targets[proposal.to].room else return none
  space.bytes - usage.bytes
}

// Returns false, and changes nothing, if the drive can't take the copy.
pub fn Ledger.accept(edit self, proposal: Proposal) -> Bool {
  claim result == ((old self).room_after(proposal) is not none)
  claim @proposals == if result { old @proposals + [proposal] } else { old @proposals }
  claim @targets == old @targets

  usage = @usage_after(proposal) else return false
  folders = @missing_folders(proposal)
  @new_folders.extend(folders)
  @usage[@targets[proposal.to].drive.disk] = usage
  @proposals.push(proposal)
  true
}

fn Ledger.usage_after(self, proposal: Proposal) -> Usage? {
  target = @targets[proposal.to]
  :free(space) = target.room else return none
  if target.drive.place == @targets[proposal.file.drive].drive.place { return none }

  folders = @missing_folders(proposal).size
  before = @usage.get(target.drive.disk) else Usage {}
  bytes = before.bytes + bytes_needed(proposal.file.contents.size, folders, space.block_size)
  files = before.files + folders + 1

  // Drives on one disk are measured at different moments, so the least of their figures counts.
  for other in @targets {
    if other.drive.disk == target.drive.disk and other.room is :free(limit) {
      if bytes > limit.bytes or (limit.files is some(most) and files > most) { return none }
    }
  }

  Usage { bytes, files }
}

// A file fills whole blocks, and under 1% more for the file system's index of them. A new folder
// takes a block, and each new name may add one to the folder that it's in.
fn bytes_needed(size: Size, new_folders: Size, block_size: BlockSize) -> Int {
  claim result >= size.ceil_div(block_size) * block_size

  blocks = size.ceil_div(block_size)
  (blocks + blocks / 128 + 1 + 2 * new_folders) * block_size
}

// The copies from one drive to another keep their paths, below a new folder, which is "" here.
fn Ledger.missing_folders(self, proposal: Proposal) -> List<(Size, Size, Text)> {
  var missing = List<(Size, Size, Text)>(), path: Str = proposal.file.path
  while not path.is_empty() {
    path = path[..path.find_last('/') else 0]
    folder: (Size, Size, Text) = (proposal.to, proposal.file.drive, path)
    if @new_folders.has(folder) { break }
    missing.push(folder)
  }

  missing
}
