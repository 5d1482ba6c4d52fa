// The ordinary appends, which never drop anything.
part of runway

// Adds all of `bytes` to the end of a file, or none of them. Returns the offset where they start.
pub fn Volume.append(edit self, id: FileId, bytes: [u8]) -> ignorable Size fails Problem {
  claim terminates
  claim if (old self).contents(id) is none {
    fails and not fails :no_space and identical(self, old self)
  } else if (old self).could_hold(id, bytes.size) {
    succeeds and @accepted_append(id, bytes, old @time, result, old self)
  } else {
    fails :no_space and @refused_for_space(old self)
  }

  @append_with_time(id, bytes, @time)
}

// Appends bytes that get `time` in place of the present time. It can't be in the future, or earlier
// than a byte that the file still holds. This isn't a parameter of `append` with a default, since a
// port that shares a volume would make every caller pass it.
pub fn Volume.append_with_time(edit self, id: FileId, bytes: [u8], time: Int) -> ignorable Size
    fails Problem {
  claim terminates
  claim if not (old self).allows_time(id, bytes.size, time) {
    fails and not fails :no_space and identical(self, old self)
  } else if (old self).could_hold(id, bytes.size) {
    succeeds and @accepted_append(id, bytes, time, result, old self)
  } else {
    fails :no_space and @refused_for_space(old self)
  }

  // The present time is always allowed, so most appends needn't look at the timeline.
  if time != @time { @check_time(id, bytes.size, time) }
  file = @files.get(id.key) else fail Problem.no_such_file
  offset = file.end
  proof room_is_enough(old self, id, bytes.size)
  if bytes.is_empty() { return offset }

  // This file's last mark won't have the present time, so its next append has to look.
  if time < @time { @marked_from = @traffic + bytes.size }

  if bytes.size <= file.room {
    @write(id, bytes, time)
  } else {
    @make_space(id, bytes.size)
    @write_past_runway(id, bytes, time)
  }

  if @traffic >= @round_end { @end_round() }
  offset
}

// Keeps the rare case of `write` out of the usual append, which is a fifth slower with it inline.
fn Volume.write_past_runway(edit self, id: FileId, bytes: [u8], time: Int) {
  proved require @is_ready_to_write(id, bytes.size, time)
  claim @has_written(id, bytes, time, old self)

  @write(id, bytes, time)
}

// Adds bytes that there's space for, and does all of an append's bookkeeping. If they don't fit in
// the file's room, it gets a new runway after them.
inline fn Volume.write(edit self, id: FileId, bytes: [u8], time: Int) {
  proved require @is_ready_to_write(id, bytes.size, time)
  claim @has_written(id, bytes, time, old self)

  edit file = @files.at(id.key)
  (offset, has_room) = (file.end, bytes.size <= file.room)
  @used += file.space_needed(bytes.size, @block_size)

  if has_room {
    file.write(edit @disk, bytes)
  } else {
    if file.start == file.end {
      _ = @awake.add(id.key)
      @by_age.move(id.key, from: none, to: time)
      frees_from = min(time, file.frees_from else time)
      @first_frees.move(id.key, from: file.frees_from, to: frees_from)
      file.frees_from = frees_from
    }

    if file.queued_at is none {
      file.queued_at = @traffic
      _ = @idle_queue.put(@traffic, id.key)
    }

    old_goal = file.goal
    file.grow_and_write(edit @free, edit @disk, bytes, @block_size)
    @goals += file.goal - old_goal
  }

  proof write_spares_others(old self, id.key, file, @disk)
  is_marked = has_room and file.last_append >= @marked_from
  file.timeline.extend(offset, bytes.size, time, is_marked)
  file.last_append = @traffic
  @traffic += bytes.size
}

// The rest of this file defines the terms that the claims use, and isn't compiled.

// Whether the volume is as an ordinary append has to leave it, if that was accepted at `offset`.
pub spec fn Volume.accepted_append(
  self,
  id: FileId,
  bytes: [u8],
  time: Int,
  offset: Size,
  before: Volume,
) -> Bool {
  was = before.files.get(id.key) else return false
  size = Size.of(bytes.size) else return false
  ends_round = before.would_end_round(id, size)

  // It adds the bytes at the offset that it returns, and changes no other byte of any file.
  has_right_bytes = offset == was.history.size
    and if size > 0 { @only_appended(id, bytes, time, before) } else { @changed_only(none, before) }
  has_right_totals = @held_size() == before.held_size() + size
    and @disk.size - @data_size() == before.spare_with(id, size)

  // Another file loses its runway just when those of all the idler files wouldn't be enough.
  // Otherwise it keeps all of it, unless a round ends and its goal shrinks.
  reclaimed_in_order = every other: FileId {
    if other != id and @files.get(other.key) is some(file) {
      @runway_of(other)
        == if before.needs_runway_of(other, id, size) {
          0
        } else if not ends_round {
          before.runway_of(other)
        } else {
          min(before.runway_of(other), file.goal * @block_size)
        }
    }
  }

  // A new runway is as large as the goal, unless its gap ends first or the round does.
  has_right_runway = if size > was.room and not ends_round {
    @files.get(id.key) is some(file) and file.has_full_runway(@free, @block_size)
  }

  // If it ends a round, there's space for every file's goal at once.
  goals_fit = if size > 0 and ends_round { @can_meet_every_goal() }

  has_right_bytes and has_right_totals and reclaimed_in_order and has_right_runway and goals_fit
}

// Whether no byte has been written or dropped since `before`, and every runway has been reclaimed.
pub spec fn Volume.refused_for_space(self, before: Volume) -> Bool {
  @changed_only(none, before) and every id: FileId { @runway_of(id) == 0 }
}

// Whether the disk is large enough for every file's data, if one had `size` more bytes.
pub spec fn Volume.could_hold(self, id: FileId, size: Size) -> Bool {
  @files.get(id.key) is some(file) and @data_size() + file.growth(size, @block_size) <= @disk.size
}

// Whether all that has happened since `before` is that `id` got `bytes` of the time `time`, and so
// is the least idle.
pub spec fn Volume.only_appended(self, id: FileId, bytes: [u8], time: Int, before: Volume) -> Bool {
  before.contents(id) is some(was)
    and @contents(id) == Contents {
      start: was.start,
      history: was.history + bytes,
      times: was.times + repeated(time, bytes.size),
      last_append: before.traffic,
    }
    and @changed_only(id, before)
}

// Whether `size` bytes of the time `time` are allowed in a file, and have space waiting for them.
spec fn Volume.is_ready_to_write(self, id: FileId, size: Size, time: Int) -> Bool {
  @files.get(id.key) is some(file)
    and (0 < size <= file.room or @is_ready_to_grow(id, size))
    and @allows_time(id, size, time)
    and (time == @time or @traffic < @marked_from)
}

// Whether `id` has got `bytes` since `before`, and a new runway if it had no room for them, while
// the other files have kept theirs.
spec fn Volume.has_written(self, id: FileId, bytes: [u8], time: Int, before: Volume) -> Bool {
  was = before.files.get(id.key) else return false
  file = @files.get(id.key) else return false
  size = Size.of(bytes.size) else return false

  @only_appended(id, bytes, time, before)
    and @traffic == before.traffic + size
    and @held_size() == before.held_size() + size
    and @disk.size - @data_size() == before.spare_with(id, size)
    and (size <= was.room or file.has_full_runway(@free, @block_size))
    and every other: FileId { other == id or @runway_of(other) == before.runway_of(other) }
}
