// The rules that size a runway to its writer's pace.
//
// A file's pace is how much it has appended in the current round, and a round lasts until the whole
// volume has taken a certain amount. So each runway is a share of the spare space, in proportion to
// the file's share of the traffic. A file's goal is the size of runway that it asks for. Everything
// here is in whole blocks.
//
// Four words say how little a file writes. They all go by the traffic, and not by the time.
// - It's *quiet* if it wrote less than a quarter of its goal in a round, which halves the goal.
// - It's *silent* if it has had no append at all in this round.
// - It's *dormant* if it's silent, and has no bytes and no goal either. The end of a round can
//   usually skip such a file.
// - It has been *idle* since its last append, in whatever round that was. This only puts the files
//   in order, for their runways to be reclaimed.

// Returns the goal of a file that has run out of runway. It doubles if the file is busy.
pub fn goal_after_running_out(goal: Size, appended: Size) -> Size {
  claim if appended >= goal >= 1 { result == 2 * goal }
  claim if appended < goal { result == goal }

  // It never grows to more than twice what the file has really written.
  claim result == goal or goal < result <= 2 * appended

  if appended >= max(goal, 1) { max(goal * 2, 1) } else { goal }
}

// Returns a file's goal for the next round. It halves if the file was quiet. A file has to write
// four times that much to be busy, so a steady writer's goal doesn't go up and down.
pub fn goal_after_round(goal: Size, appended: Size, least: Size) -> Size {
  claim if appended * 4 < goal { result == max(goal / 2, least) }

  // A file that uses its runway doesn't lose any of it.
  claim if appended * 4 >= goal { result == max(goal, least) }

  max(if appended * 4 < goal { goal / 2 } else { goal }, least)
}

// Returns the goal of the quietest files. One block halves their pieces, but on a crowded volume
// those blocks would be most of the spare space, and busy files would be shredded across them.
pub fn least_goal(spare_blocks: Size, file_count: Size) -> Size {
  if spare_blocks >= 2 * file_count { 1 } else { 0 }
}

// Returns the most that the goals may add up to when a round begins: the least for each file, and
// half of the spare space that's left. If they don't all fit, busy files keep reclaiming each
// other's runways, and start a new piece with each block.
pub fn most_total_goal(spare_blocks: Size, file_count: Size) -> Size {
  // Halving can always get that low, and the round's own traffic still fits.
  claim least_goal(spare_blocks, file_count) * file_count <= result
  claim 4 * result <= 3 * spare_blocks

  (spare_blocks + least_goal(spare_blocks, file_count) * file_count) / 2
}

// Returns how much traffic the next round lasts for. Rounds get shorter as the volume fills, which
// shrinks the runways before they have to be reclaimed. Ending a round visits every file, so it
// lasts at least a block for every eight of them.
pub fn round_length(spare_blocks: Size, file_count: Size) -> Size {
  max(spare_blocks / 4, file_count / 8)
}

// A round can outlast the spare space, since a small file takes a block for a byte of traffic, and
// many files make for long rounds. The goals then stop fitting, and busy files take each other's
// runways with every block. So a round is cut short once this many of its appends have had to
// reclaim one. A few may do so without any harm, and each can cost a file a piece.
pub const reclaims_to_cut_round = 4

// Returns how much traffic a round lasts for even if it's cut short. A goal grows to at most twice
// what's written, so until then the runways that are fought over are under a tenth of the volume.
// This keeps a volume that's nearly full from visiting every file every few appends.
pub fn shortest_round(spare_blocks: Size, block_count: Size) -> Size {
  max(block_count / 10 - spare_blocks, 0) / 2
}
