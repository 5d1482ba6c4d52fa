// Takes runways back, starting with the longest idle, when an append needs their space.
part of runway

// Reclaims runways until there's enough free space for `size` bytes that a file has no room for.
fn Volume.make_space(edit self, id: FileId, size: Size) fails Problem {
  proved require @files.get(id.key) is some(file) and size > file.room
  claim @changed_only(none, old self) and @has_totals_of(old self) and @runway_of(id) == 0
  claim succeeds == (old self).could_hold(id, size)
  claim if succeeds { @round_end == (old self).round_end_after(id, size) }
  claim if succeeds {
    @is_ready_to_grow(id, size)
  } else {
    fails :no_space and every other: FileId { @runway_of(other) == 0 }
  }

  claim every other: FileId {
    if succeeds and other != id {
      @runway_of(other)
        == if (old self).needs_runway_of(other, id, size) { 0 } else { (old self).runway_of(other) }
    }
  }

  // Its own runway goes first. If the append is accepted, it gets those same blocks straight back.
  @files.at(id.key).trim_runway(edit @free, 0, @block_size)
  needed = @files.at(id.key).space_needed(size, @block_size)
  has_to_reclaim = @free.total < needed
  spec trimmed = self
  prove every other: FileId {
    if @files.get(other.key) is some(file) {
      (old self).needs_runway_of(other, id, size) == (@available(file.last_append) < needed)
    }
  }

  while @free.total < needed {
    decreases @queued_count()
    invariant every other: FileId {
      if other != id and @files.get(other.key) is some(file) {
        if @runway_of(other) > 0 {
          @runway_of(other) == (old self).runway_of(other)
            and @available(file.last_append) == trimmed.available(file.last_append)
        } else {
          (old self).runway_of(other) == 0 or trimmed.available(file.last_append) < needed
        }
      }
    }

    invariant @changed_only(none, old self) and @runway_of(id) == 0 and @has_totals_of(old self)
    invariant @disk.size == old @disk.size and size > @files.at(id.key).room

    if not @reclaim_longest_idle() {
      proof space_is_data_or_spare(self)
      fail Problem.no_space
    }
  }

  proof space_is_data_or_spare(self)
  prove every point: Size { @available(point) >= @free.total } by {
    available_is_free_or_idler(self, point)
  }

  // This step keeps the proof steady.
  prove every other: FileId {
    if other != id {
      @runway_of(other)
        == if (old self).needs_runway_of(other, id, size) { 0 } else { (old self).runway_of(other) }
    }
  } by {
    if @files.get(other.key) is some(file) {
      prove (old self).needs_runway_of(other, id, size)
        == (trimmed.available(file.last_append) < needed)
      prove file.is_valid(@block_size)
      prove file.runway_size(@block_size) >= 0
    }
  }

  if has_to_reclaim {
    @reclaim_count += 1
    if @reclaim_count >= pace.reclaims_to_cut_round {
      @round_end = min(@round_end, @earliest_round_end)
    }
  }
}

// Takes from the queue the file that has gone longest without an append, and frees its runway.
// Returns false if the queue is empty.
fn Volume.reclaim_longest_idle(edit self) -> Bool {
  claim @changed_only(none, old self) and @has_totals_of(old self)
  claim result or @free.total == old @free.total
  claim if result { @queued_count() < (old self).queued_count() }
  claim every other: FileId {
    @runway_of(other) == 0 or (result and @runway_of(other) == (old self).runway_of(other))
  }

  // No file that's idler than the one that loses its runway has one.
  claim every other: FileId {
    if (old self).runway_of(other) > 0 and @files.get(other.key) is some(file) {
      (old self).available(file.last_append)
        == if @runway_of(other) == 0 { old @free.total } else { @available(file.last_append) }
    }
  }

  while @idle_queue.pop_first() is some(entry) {
    decreases @files.by_id.values.count(file => file.queued_at != file.last_append)
    invariant @queued_count() == (old self).queued_count()
    invariant @free.total == old @free.total
    invariant every point: Size { @available(point) == (old self).available(point) }
    invariant @changed_only(none, old self) and @has_totals_of(old self)
    invariant every other: FileId { @runway_of(other) == (old self).runway_of(other) }

    edit file = @files.at(entry.value)
    if file.last_append == entry.key {
      prove every other: FileId {
        if other.key != entry.value and (old self).runway_of(other) > 0 {
          (old self).files.at(other.key).last_append > entry.key
        }
      }

      proof available_is_free_or_idler(old self, entry.key)
      prove (old self).available(entry.key) == old @free.total

      file.queued_at = none
      file.trim_runway(edit @free, 0, @block_size)
      prove every point: Size {
        if point > entry.key { @available(point) == (old self).available(point) }
      }

      return true
    }

    file.queued_at = file.last_append
    _ = @idle_queue.put(file.last_append, entry.value)
  }

  false
}

// The rest of this file defines the terms that the claims use, and isn't compiled.

// Whether `size` more bytes in `writer` take more than the free space, its own runway, and the
// runways of all the files that are idler than `other`.
pub spec fn Volume.needs_runway_of(self, other: FileId, writer: FileId, size: Size) -> Bool {
  @files.get(other.key) is some(victim)
    and @files.get(writer.key) is some(file)
    and file.growth(size, @block_size)
      > @available(victim.last_append)
        + if file.last_append < victim.last_append { 0 } else { file.runway_size(@block_size) }
}

// Whether a file needs more blocks for `size` bytes, has no runway, and enough are free.
spec fn Volume.is_ready_to_grow(self, id: FileId, size: Size) -> Bool {
  @files.get(id.key) is some(file)
    and size > file.room
    and file.runway_size(@block_size) == 0
    and file.growth(size, @block_size) <= @free.total
}

// The free space, and the runways of the files whose last append was before `point` in the traffic.
spec fn Volume.available(self, point: Int) -> Int {
  @free.total + @files.by_id.values.sum(file => if file.last_append < point {
    file.runway_size(@block_size)
  } else {
    0
  })
}

spec fn Volume.queued_count(self) -> Int {
  @files.by_id.values.count(file => file.queued_at is not none)
}
