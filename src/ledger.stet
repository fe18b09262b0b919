// Keeps account of the proposed copies, and accepts one only if it fits. Whatever chooses them
// can't overfill a drive, since it has to come through here.
part proofs/ledger

import ./drives { Drive }
import ./records { File }

pub type BlockSize = Size where it > 0

// What a drive has free. `files` is none if its file system has no limit on their number.
pub data Space { bytes: Size, files: Int?, block_size: BlockSize }

pub type Room = free(Space) | read_only | unknown | away

// A drive, as a place for new copies. `names` are those at the top of its folder.
pub data Target { drive: Drive, room: Room, names: List<Text> = [] }

// `to` is the position of the drive that gets a copy of `file`.
pub data Proposal { file: File, to: Size }

data Usage { bytes: Size = 0, files: Size = 0 }

// The copies from one drive to another keep their paths, below a new folder, which is "" here.
// They're charged the same if they land among the drive's own folders.
data NewFolder { to: Size, from: Size, path: Text }

pub type Ledger {
  pub readonly targets: List<Target>,
  pub readonly proposals: List<Proposal> = [],
  usage: Map<Int?, Usage> = Map(),  // by disk, since drives that share one share its free space
  new_folders: Set<NewFolder> = Set(),
}
  // No drive is overfilled, even when all the copies are made.
  claim every target in @targets {
    if target.room is :free(space) {
      bytes_sent(@proposals, @targets, target.drive.disk) <= space.bytes
    }
  }

  // Nor is it once their names, new folders and inodes are counted too.
  claim every target in @targets {
    if target.room is :free(space) { fits(@proposals, @targets, target.drive.disk, space) }
  }

  // Each copy goes to a drive that can be written, in another place than its source, which is
  // plugged in.
  claim every proposal in @proposals {
    proposal.to < @targets.size
      and proposal.file.drive < @targets.size
      and @targets[proposal.to].room is :free(_)
      and @targets[proposal.file.drive].room is not :away
      and @targets[proposal.to].drive.place != @targets[proposal.file.drive].drive.place
  }

  // The running totals are exact.
  claim every disk: Int? {
    bytes_sent(@proposals, @targets, disk) <= (@usage.get(disk)?.bytes else 0)
      and bytes_charged(@proposals, @targets, disk) == (@usage.get(disk)?.bytes else 0)
      and inodes_charged(@proposals, @targets, disk) == (@usage.get(disk)?.files else 0)
  }

  claim every folder: NewFolder {
    @new_folders.has(folder) == is_made_by(@proposals, folder.to, folder.from, folder.path)
  }

// The bytes that the proposed files fill on a disk, counting whole blocks.
pub spec fn bytes_sent(proposals: [Proposal], targets: [Target], disk: Int?) -> Int {
  proposals.sum(proposal => {
    if targets.get(proposal.to) is some(target)
        and target.drive.disk == disk
        and target.room is :free(space) {
      proposal.file.contents.size.ceil_div(space.block_size) * space.block_size
    } else {
      0
    }
  })
}

// Whether a file's path leads through this folder. They all lead through "".
pub spec fn leads_through(path: [u8], folder: [u8]) -> Bool {
  folder.size < path.size
    and path[..folder.size] == folder
    and (folder.size == 0 or path[folder.size] == '/')
}

pub spec fn is_made_by(proposals: [Proposal], to: Int, from: Int, folder: [u8]) -> Bool {
  any proposal in proposals {
    proposal.to == to and proposal.file.drive == from and leads_through(proposal.file.path, folder)
  }
}

// Whether a copy's path has a folder that ends at `end`, and that no earlier copy has made.
pub spec fn is_new_folder(earlier: [Proposal], proposal: Proposal, end: Int) -> Bool {
  path = proposal.file.path.bytes
  0 <= end < path.size
    and leads_through(path, path[..end])
    and not is_made_by(earlier, proposal.to, proposal.file.drive, path[..end])
}

pub spec fn folders_made(earlier: [Proposal], proposal: Proposal) -> Int {
  range_list(0, proposal.file.path.size).count(end => is_new_folder(earlier, proposal, end))
}

// The space of the drive that a copy goes to, if that's on this disk.
pub spec fn space_on(disk: Int?, proposal: Proposal, targets: [Target]) -> Space? {
  target = targets.get(proposal.to) else return none
  if target.drive.disk == disk and target.room is :free(space) { space } else { none }
}

// Each copy takes whole blocks, one for every 128 of those as their index, one for its name, and
// two for each folder that it makes.
pub spec fn bytes_charged(proposals: [Proposal], targets: [Target], disk: Int?) -> Int {
  last = proposals.last() else return 0
  earlier = proposals[..proposals.size - 1]
  before = bytes_charged(earlier, targets, disk)
  space = space_on(disk, last, targets) else return before
  blocks = last.file.contents.size.ceil_div(space.block_size)
  before + (blocks + blocks / 128 + 1 + 2 * folders_made(earlier, last)) * space.block_size
}

// Each copy takes an inode, and so does each folder that it makes.
pub spec fn inodes_charged(proposals: [Proposal], targets: [Target], disk: Int?) -> Int {
  last = proposals.last() else return 0
  earlier = proposals[..proposals.size - 1]
  before = inodes_charged(earlier, targets, disk)
  if space_on(disk, last, targets) is none {
    before
  } else {
    before + 1 + folders_made(earlier, last)
  }
}

// A disk that reports fewer than no free inodes has none.
pub spec fn fits(proposals: [Proposal], targets: [Target], disk: Int?, space: Space) -> Bool {
  bytes_charged(proposals, targets, disk) <= space.bytes
    and if space.files is some(most) { inodes_charged(proposals, targets, disk) <= max(most, 0) }
}

// Whether one more copy would go from a plugged-in drive to a writable one in another place, and
// fit its disk.
pub spec fn can_take(earlier: [Proposal], targets: [Target], proposal: Proposal) -> Bool {
  targets.get(proposal.to) is some(to)
    and targets.get(proposal.file.drive) is some(from)
    and to.room is :free(_)
    and from.room is not :away
    and to.drive.place != from.drive.place
    and every target in targets {
      if target.drive.disk == to.drive.disk and target.room is :free(space) {
        fits(earlier + [proposal], targets, to.drive.disk, space)
      }
    }
}

pub fn Ledger.new(targets: [Target]) -> Ledger { Ledger { targets } }

// Returns the bytes that the drive would have left after the copy, or none if it can't take it.
pub fn Ledger.room_after(self, proposal: Proposal) -> Int? {
  claim (result is not none) == can_take(@proposals, @targets, proposal)

  usage = try @usage_after(proposal)
  :free(space) = @targets[proposal.to].room else return none
  space.bytes - usage.bytes
}

// Returns false, and changes nothing, if the drive can't take the copy.
pub fn Ledger.accept(edit self, proposal: Proposal) -> Bool {
  claim result == can_take(old @proposals, @targets, proposal)
  claim result == ((old self).room_after(proposal) is not none)
  claim @proposals == if result { old @proposals + [proposal] } else { old @proposals }
  claim @targets == old @targets

  // What didn't fit before still doesn't.
  claim every other: Proposal {
    if can_take(@proposals, @targets, other) { can_take(old @proposals, @targets, other) }
  }

  prove every other: Proposal {
    if can_take(@proposals + [proposal], @targets, other) { can_take(@proposals, @targets, other) }
  } by {
    room_only_shrinks(@proposals, @targets, proposal, other)
  }

  usage = @usage_after(proposal) else return false
  folders = @missing_folders(proposal)
  @new_folders.extend(folders)
  @usage[@targets[proposal.to].drive.disk] = usage
  @proposals.push(proposal)
  true
}

fn Ledger.usage_after(self, proposal: Proposal) -> Usage? {
  claim (result is not none) == can_take(@proposals, @targets, proposal)
  claim if result is some(usage) {
    disk = @targets[proposal.to].drive.disk
    usage.bytes == bytes_charged(@proposals + [proposal], @targets, disk)
      and usage.files == inodes_charged(@proposals + [proposal], @targets, disk)
  }

  target = @targets[proposal.to]
  :free(space) = target.room else return none
  source = @targets[proposal.file.drive]
  if source.room is :away or target.drive.place == source.drive.place { return none }

  folders = @missing_folders(proposal).size
  before = @usage.get(target.drive.disk) else Usage {}
  bytes = before.bytes + bytes_needed(proposal.file.contents.size, folders, space.block_size)
  files = before.files + folders + 1

  // Drives on one disk are measured at different moments, so the least of their figures counts.
  for other in @targets {
    if other.drive.disk == target.drive.disk and other.room is :free(limit) {
      if bytes > limit.bytes or (limit.files is some(most) and files > most) { return none }
    }
  }

  Usage { bytes, files }
}

// A file fills whole blocks, and under 1% more for the file system's index of them. A new folder
// takes a block, and each new name may add one to the folder that it's in.
fn bytes_needed(size: Size, new_folders: Size, block_size: BlockSize) -> Int {
  claim result >= size.ceil_div(block_size) * block_size

  blocks = size.ceil_div(block_size)
  (blocks + blocks / 128 + 1 + 2 * new_folders) * block_size
}

fn Ledger.missing_folders(self, proposal: Proposal) -> List<NewFolder> {
  claim result.size == folders_made(@proposals, proposal)
  claim every folder: NewFolder {
    (result.has(folder) or @new_folders.has(folder))
      == is_made_by(@proposals + [proposal], folder.to, folder.from, folder.path)
  }

  spec whole = proposal.file.path.bytes
  var missing = List<NewFolder>(), path: Str = proposal.file.path
  while not path.is_empty() {
    invariant path.bytes == whole or leads_through(whole, path)
    invariant missing.size
      == range_list(path.size, whole.size).count(end => is_new_folder(@proposals, proposal, end))
    invariant every folder: NewFolder {
      missing.has(folder)
        == (folder.to == proposal.to
          and folder.from == proposal.file.drive
          and folder.path.size >= path.size
          and leads_through(whole, folder.path))
    }

    path = path[..path.find_last('/') else 0]
    folder = NewFolder { to: proposal.to, from: proposal.file.drive, path }
    if @new_folders.has(folder) { break }
    missing.push(folder)
  }

  missing
}
