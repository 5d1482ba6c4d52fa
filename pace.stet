// The rules that size a runway to its writer's pace.
//
// A file's pace is how much it has appended in the current round, and a round lasts until the whole
// volume has taken a certain amount. So each runway is a share of the spare space, in proportion to
// the file's share of the traffic. Everything here is in whole blocks.

// The size of runway that a file asks for.
pub type Goal = Size where it >= 1

// Returns the goal of a file that has run out of runway. It doubles if the file is busy.
pub fn goal_after_running_out(goal: Goal, appended: Size) -> Goal {
  if appended >= goal { goal * 2 } else { goal }
}

// Returns a file's goal for the next round. It halves if the file was quiet. The gap between this
// threshold and the one above keeps a steady writer's goal from going up and down.
pub fn goal_after_round(goal: Goal, appended: Size) -> Goal {
  if goal > 1 and appended * 4 < goal { goal / 2 } else { goal }
}

// Returns how much traffic the next round lasts for. Rounds get shorter as the volume fills, which
// shrinks the runways before they have to be reclaimed. Ending a round visits every file, so it
// lasts at least a block for each.
pub fn round_length(spare_blocks: Size, file_count: Size) -> Size {
  max(spare_blocks / 4, file_count)
}
