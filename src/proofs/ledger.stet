// Why a copy that doesn't fit now won't fit later.
part of ledger

proof fn room_only_shrinks(
  earlier: [Proposal],
  targets: [Target],
  added: Proposal,
  other: Proposal,
) {
  claim if can_take(earlier + [added], targets, other) { can_take(earlier, targets, other) }

  if targets.get(other.to) is some(to) {
    charge_only_grows(earlier, targets, added, other, to.drive.disk)
  }
}

// A copy may make folders that a later one would have been charged for, but then it pays for them.
proof fn charge_only_grows(
  earlier: [Proposal],
  targets: [Target],
  added: Proposal,
  other: Proposal,
  disk: Int?,
) {
  claim bytes_charged(earlier + [other], targets, disk)
    <= bytes_charged(earlier + [added] + [other], targets, disk)
  claim inodes_charged(earlier + [other], targets, disk)
    <= inodes_charged(earlier + [added] + [other], targets, disk)

  size = other.file.path.size
  later = earlier + [added]
  if added.to == other.to {
    prove range_list(0, size).count(end => is_new_folder(earlier, added, end))
      <= folders_made(earlier, added)
    prove folders_made(earlier, other) <= folders_made(later, other) + folders_made(earlier, added)
  } else {
    prove folders_made(earlier, other) == folders_made(later, other)
  }

  charge_of_one_more(earlier, targets, other, disk)
  charge_of_one_more(earlier, targets, added, disk)
  charge_of_one_more(later, targets, other, disk)
}

proof fn charge_of_one_more(earlier: [Proposal], targets: [Target], added: Proposal, disk: Int?) {
  claim if space_on(disk, added, targets) is some(space) {
    blocks = added.file.contents.size.ceil_div(space.block_size)
    bytes_charged(earlier + [added], targets, disk)
      == bytes_charged(earlier, targets, disk)
        + (blocks + blocks / 128 + 1 + 2 * folders_made(earlier, added)) * space.block_size
  } else {
    bytes_charged(earlier + [added], targets, disk) == bytes_charged(earlier, targets, disk)
  }
}
