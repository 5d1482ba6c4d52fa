// The ordinary appends, which never drop anything.
part of runway

// Adds all of `bytes` to the end of a file, or none of them. Returns the offset where they start.
pub fn Volume.append(edit self, id: FileId, bytes: [u8]) -> ignorable Size fails Problem {
  spec ends_round = (old self).would_end_round(id, bytes.size)

  claim terminates

  // It's refused only if the data can't fit, and only after every runway has been reclaimed.
  claim succeeds == (old self).could_hold(id, bytes.size)
  claim if (old self).contents(id) is none { identical(self, old self) }
  claim if fails and (old self).contents(id) is not none { fails :no_space }
  claim if fails :no_space {
    every other: FileId { @runway_of(other) == 0 }
  }

  // It adds the bytes at the offset that it returns, and changes no other byte of any file.
  claim if succeeds {
    (old self).contents(id) is some(was) and result == was.history.size
  }

  claim if succeeds and bytes.size > 0 {
    @only_appended(id, bytes, old @time, old self)
  } else {
    @changed_only(none, old self)
  }

  claim if succeeds {
    @held_size() == (old self).held_size() + bytes.size
      and @disk.size - @data_size() == (old self).spare_with(id, bytes.size)
  }

  // Another file loses its runway just when those of all the idler files wouldn't be enough.
  // Otherwise it keeps all of it, unless a round ends and its goal shrinks.
  claim every other: FileId {
    if succeeds and other != id and @files.get(other.key) is some(file) {
      @runway_of(other)
        == if (old self).needs_runway_of(other, id, bytes.size) {
          0
        } else if not ends_round {
          (old self).runway_of(other)
        } else {
          min((old self).runway_of(other), file.goal * @block_size)
        }
    }
  }

  // A new runway is as large as the goal, unless its gap ends first or the round does.
  claim if succeeds and bytes.size > (old self).files.at(id.key).room and not ends_round {
    @files.at(id.key).has_full_runway(@free, @block_size)
  }

  // If it ends a round, there's space for every file's goal at once.
  claim if succeeds and bytes.size > 0 and ends_round { @can_meet_every_goal() }

  @append_with_time(id, bytes, @time)
}

// Appends bytes that get `time` in place of the present time. It can't be in the future, or earlier
// than a byte that the file still holds. This isn't a parameter of `append` with a default, since a
// port that shares a volume would make every caller pass it.
pub fn Volume.append_with_time(edit self, id: FileId, bytes: [u8], time: Int) -> ignorable Size
    fails Problem {
  spec is_allowed = (old self).allows_time(id, bytes.size, time)
  spec ends_round = (old self).would_end_round(id, bytes.size)

  claim terminates

  // A refusal for its file or its time changes nothing at all.
  claim if not is_allowed { identical(self, old self) }

  // Otherwise it's refused only if the data can't fit, and only after every runway has been
  // reclaimed.
  claim succeeds == (is_allowed and (old self).could_hold(id, bytes.size))
  claim if fails and is_allowed { fails :no_space }
  claim if fails :no_space {
    every other: FileId { @runway_of(other) == 0 }
  }

  // It adds the bytes at the offset that it returns, and changes no other byte of any file.
  claim if succeeds {
    (old self).contents(id) is some(was) and result == was.history.size
  }

  claim if succeeds and bytes.size > 0 {
    @only_appended(id, bytes, time, old self)
  } else {
    @changed_only(none, old self)
  }

  claim if succeeds {
    @held_size() == (old self).held_size() + bytes.size
      and @disk.size - @data_size() == (old self).spare_with(id, bytes.size)
  }

  // Another file loses its runway just when those of all the idler files wouldn't be enough.
  // Otherwise it keeps all of it, unless a round ends and its goal shrinks.
  claim every other: FileId {
    if succeeds and other != id and @files.get(other.key) is some(file) {
      @runway_of(other)
        == if (old self).needs_runway_of(other, id, bytes.size) {
          0
        } else if not ends_round {
          (old self).runway_of(other)
        } else {
          min((old self).runway_of(other), file.goal * @block_size)
        }
    }
  }

  // A new runway is as large as the goal, unless its gap ends first or the round does.
  claim if succeeds and bytes.size > (old self).files.at(id.key).room and not ends_round {
    @files.at(id.key).has_full_runway(@free, @block_size)
  }

  // If it ends a round, there's space for every file's goal at once.
  claim if succeeds and bytes.size > 0 and ends_round { @can_meet_every_goal() }

  // The present time is always allowed, so most appends needn't look at the timeline.
  if time != @time { @check_time(id, bytes.size, time) }
  file = @files.get(id.key) else fail Problem.no_such_file
  offset = file.end
  proof room_is_enough(old self, id, bytes.size)
  if bytes.is_empty() { return offset }

  // This file's last mark won't have the present time, so its next append has to look.
  if time < @time { @marked_from = @traffic + bytes.size }

  // With a call of its own, the usual case doesn't look the file up again.
  if bytes.size <= file.room {
    @write(id, bytes, time)
  } else {
    @make_space(id, bytes.size)
    @write(id, bytes, time)
  }

  if @traffic >= @round_end { @end_round() }
  offset
}

// Adds bytes that there's space for, and does all of an append's bookkeeping. If they don't fit in
// the file's room, it gets a new runway after them.
inline fn Volume.write(edit self, id: FileId, bytes: [u8], time: Int) {
  proved require bytes.size > 0 and @allows_time(id, bytes.size, time)
  proved require bytes.size <= @files.at(id.key).room or @is_ready_to_grow(id, bytes.size)
  proved require time == @time or @traffic < @marked_from
  claim @only_appended(id, bytes, time, old self) and @traffic == old @traffic + bytes.size
  claim every other: FileId {
    other == id or @runway_of(other) == (old self).runway_of(other)
  }

  claim if bytes.size > (old self).files.at(id.key).room {
    @files.at(id.key).has_full_runway(@free, @block_size)
  }

  claim @held_size() == (old self).held_size() + bytes.size
  claim @disk.size - @data_size() == (old self).spare_with(id, bytes.size)

  edit file = @files.at(id.key)
  has_room = bytes.size <= file.room
  @used += file.space_needed(bytes.size, @block_size)
  is_marked = has_room and file.last_append >= @marked_from
  file.timeline.extend(file.end, bytes.size, time, is_marked)
  file.last_append = @traffic
  @traffic += bytes.size

  if has_room {
    file.write(edit @disk, bytes)
  } else {
    if file.start == file.end {
      _ = @awake.add(id.key)
      @by_age.move(id.key, from: none, to: time)
      frees_from = min(time, file.frees_from else time)
      @first_frees.move(id.key, from: file.frees_from, to: frees_from)
      file.frees_from = frees_from
    }

    if file.queued_at is none {
      file.queued_at = file.last_append
      _ = @idle_queue.put(file.last_append, id.key)
    }

    old_goal = file.goal
    file.grow_and_write(edit @free, edit @disk, bytes, @block_size)
    @goals += file.goal - old_goal
  }

  proof write_spares_others(old self, id.key, file, @disk)
}

// The rest of this file defines the terms that the claims use, and isn't compiled.

// Whether the disk is large enough for every file's data, if one had `size` more bytes.
pub spec fn Volume.could_hold(self, id: FileId, size: Size) -> Bool {
  @files.get(id.key) is some(file) and @data_size() + file.growth(size, @block_size) <= @disk.size
}

// Whether all that has happened since `before` is that `id` got `bytes` of the time `time`, and so
// is the least idle.
pub spec fn Volume.only_appended(self, id: FileId, bytes: [u8], time: Int, before: Volume) -> Bool {
  before.contents(id) is some(was)
    and @contents(id) == Contents {
      start: was.start,
      history: was.history + bytes,
      times: was.times + repeated(time, bytes.size),
      last_append: before.traffic,
    }
    and @changed_only(id, before)
}
