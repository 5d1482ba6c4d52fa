// Ends a round, by applying pace.stet's rules to all of the files.
part of runway

// Shrinks the runways of the files that were quiet, or of all if it has to, and starts another
// round.
fn Volume.end_round(edit self) {
  claim @changed_only(none, old self) and @has_totals_of(old self) and @can_meet_every_goal()
  claim @only_cut_to_goals(old self)

  blocks = @usage()
  spare_blocks = blocks.free_blocks + blocks.runway_blocks
  file_count = @files.by_id.size()
  least_goal = pace.least_goal(spare_blocks, file_count)
  most_total_goal = pace.most_total_goal(spare_blocks, file_count)
  @halve_quiet_goals(least_goal)

  // Nothing has been written since that pass, so each further one halves every goal.
  while @goals > most_total_goal {
    decreases @total_goal()
    invariant @is_all_silent() and @files.by_id.size() == file_count
    invariant @only_cut_to_goals(old self) and @has_goals_of_at_least(least_goal)

    @halve_quiet_goals(least_goal)
  }

  @round_end = @traffic + pace.round_length(spare_blocks, file_count) * @block_size
  shortest = pace.shortest_round(spare_blocks, @disk.size / @block_size)
  @earliest_round_end = @traffic + shortest * @block_size
  @reclaim_count = 0
}

// Makes one pass over the files. It halves each quiet one's goal, and starts its count again.
fn Volume.halve_quiet_goals(edit self, least_goal: Size) {
  spec follows_a_pass = (old self).is_all_silent() and (old self).has_goals_of_at_least(least_goal)

  claim @changed_only(none, old self) and @has_totals_of(old self)
  claim @only_cut_to_goals(old self) and @is_all_silent()
  claim @files.by_id.size() == (old @files).by_id.size()
  claim if follows_a_pass and (old self).total_goal() > least_goal * @files.by_id.size() {
    @total_goal() < (old self).total_goal()
  }

  claim every key: Id<File> {
    if @files.get(key) is some(file) {
      file.own_least_goal(least_goal, @block_size) <= file.goal
        and file.goal <= max((old self).files.at(key).goal, least_goal)
    }
  }

  // A round that's cut short can't pay for visiting any number of dormant files. While they're few,
  // as they are if the least goal is a block, it's faster to go through all of the files in order.
  skips_dormant = least_goal == 0 and @files.by_id.size() > 2 * @awake.size
  keys = if skips_dormant { @awake.keys() } else { @files.by_id.ids() }
  proof some_goal_is_above(self, least_goal)
  for position, key in keys {
    invariant @changed_only(none, old self) and @has_totals_of(old self)
    invariant @only_cut_to_goals(old self)
    invariant if follows_a_pass {
      @total_goal() <= (old self).total_goal()
        and (@total_goal() < (old self).total_goal()
          or every done in keys[..position] { (old self).files.at(done).goal <= least_goal })
    }

    invariant every other: Id<File> {
      if @files.get(other) is some(file) {
        if keys[..position].has(other) {
          file.own_least_goal(least_goal, @block_size) <= file.goal
            and file.goal <= max((old self).files.at(other).goal, least_goal)
            and file.is_silent()
        } else {
          identical(file, (old self).files.at(other))
        }
      }
    }

    edit file = @files.at(key)
    (was_dormant, old_goal) = (file.is_dormant(), file.goal)
    file.end_round(edit @free, least_goal, @block_size)
    @goals += file.goal - old_goal
    if file.is_dormant() { _ = @awake.swap_remove(key) } else if was_dormant { _ = @awake.add(key) }
  }
}

// The rest of this file defines the terms that the claims use, and isn't compiled.

// Whether the goals add up to at most three quarters of the space that holds no data, which is what
// a round leaves of it.
pub spec fn Volume.can_meet_every_goal(self) -> Bool {
  4 * @total_goal() <= 3 * ((@disk.size - @data_size()) / @block_size)
}

// Whether the round would end, if an append of `size` bytes were accepted.
pub spec fn Volume.would_end_round(self, id: FileId, size: Size) -> Bool {
  @traffic + size >= @round_end_after(id, size)
}

// When the round is due to end, which is sooner if `size` more bytes would be one reclaim too many.
spec fn Volume.round_end_after(self, id: FileId, size: Size) -> Int {
  if @files.get(id.key) is some(file)
      and file.growth(size, @block_size) > @free.total + file.runway_size(@block_size)
      and @reclaim_count + 1 >= pace.reclaims_to_cut_round {
    min(@round_end, @earliest_round_end)
  } else {
    @round_end
  }
}

spec fn Volume.total_goal(self) -> Int { @files.by_id.values.sum(file => file.goal) }

// Whether no file has had an append in this round.
spec fn Volume.is_all_silent(self) -> Bool {
  every key: Id<File> {
    if @files.get(key) is some(file) { file.is_silent() }
  }
}

// Whether each runway is what it was `before`, or its file's goal if that's less.
spec fn Volume.only_cut_to_goals(self, before: Volume) -> Bool {
  every id: FileId {
    if @files.get(id.key) is some(file) {
      @runway_of(id) == min(before.runway_of(id), file.goal * @block_size)
    }
  }
}

spec fn Volume.has_goals_of_at_least(self, least: Size) -> Bool {
  every key: Id<File> {
    if @files.get(key) is some(file) { file.goal >= file.own_least_goal(least, @block_size) }
  }
}
