// The calls that go by a volume's time.
part of runway

// The offsets `from..to` of a file, which can be given to `read`, `scan` or `pieces`.
pub data Offsets { from: Size, to: Size }

// Returns the present time. It starts at 0, and only `set_time` moves it.
pub fn Volume.now(self) -> Int { @time }

// Sets the time that appended bytes get, unless they're given one. It's in any unit, and can't go
// back.
pub fn Volume.set_time(edit self, time: Int) fails Problem {
  claim if time < old @time {
    fails :past_time(now) and now == @time and identical(self, old self)
  } else {
    succeeds and identical(self, Volume { ..old self, time, marked_from: @marked_from })
  }

  if time < @time { fail Problem.past_time(@time) }
  if time > @time { @marked_from = @traffic }
  @time = time
}

// Returns the oldest time of any byte still held, or none if there are no bytes.
pub fn Volume.oldest_time(self) -> Int? {
  claim every id: FileId, offset: Int {
    if @time_of(id, offset) is some(time) { result is some(oldest) and oldest <= time }
  }

  claim if result is some(oldest) {
    any id: FileId {
      @contents(id) is some(file) and @time_of(id, file.start) == oldest
    }
  }

  first = try @by_age.earliest()
  spec oldest_file = FileId { key: first.key }
  prove @contents(oldest_file) is some(file) and @time_of(oldest_file, file.start) == first.time
  first.time
}

// Finds a file's bytes whose time is at least `from` and less than `to`. If there are none, the
// range is empty, at the first later byte or else at the file's end.
pub fn Volume.span(self, id: FileId, from: Int, to: Int) -> Offsets fails Problem {
  claim terminates

  // It's refused rather than leave out a byte that has been dropped.
  claim succeeds
    == (@contents(id) is some(file)
      and from <= to
      and every offset in 0..file.start { file.times[offset] < from })

  // The bytes before it are just the earlier ones, and those after it are just the later ones.
  claim if succeeds {
    @contents(id) is some(file)
      and @has_range(id, result.from, result.to)
      and every offset in 0..file.history.size {
        (offset < result.from) == (file.times[offset] < from)
          and (offset >= result.to) == (file.times[offset] >= to)
      }
  }

  file = @files.get(id.key) else fail Problem.no_such_file
  if to < from { fail Problem.backward_range }
  if file.timeline.newest_dropped is some(time) and time >= from { fail Problem.dropped(time) }
  Offsets { from: file.offset_of(from), to: file.offset_of(to) }
}

// Drops every file's bytes of times before `cutoff`, as `drop_front` would. Returns how many there
// were.
pub fn Volume.expire(edit self, cutoff: Int) -> ignorable Size fails Problem {
  claim terminates
  claim if cutoff > @time {
    fails :future_cutoff(now) and now == @time and identical(self, old self)
  } else {
    succeeds and result == (old self).held_size() - @held_size() and @only_dropped(old self)
  }

  // It keeps just the bytes of the cutoff's time or later.
  claim if succeeds {
    every id: FileId {
      if (old self).files.get(id.key) is some(was) {
        @files.at(id.key).start == was.start_after_expiring(cutoff)
      }
    }
  }

  claim every later: Int {
    if later >= cutoff {
      @data_size_after_expiring(later) == (old self).data_size_after_expiring(later)
    }
  }

  // A file keeps its runway, unless it has no bytes left.
  claim every id: FileId {
    if @files.get(id.key) is some(file) and file.start < file.end {
      @runway_of(id) == (old self).runway_of(id)
    }
  }

  if cutoff > @time { fail Problem.future_cutoff(@time) }

  var dropped = 0
  while @by_age.earliest() is some(oldest) and oldest.time < cutoff {
    decreases @held_size()
    invariant dropped == (old self).held_size() - @held_size() and @only_dropped(old self)
    invariant every id: FileId {
      if @files.get(id.key) is some(file) {
        file.start <= (old self).files.at(id.key).start_after_expiring(cutoff)
          and (file.start == file.end or @runway_of(id) == (old self).runway_of(id))
      }
    }

    invariant every later: Int {
      if later >= cutoff {
        @data_size_after_expiring(later) == (old self).data_size_after_expiring(later)
      }
    }

    id = FileId { key: oldest.key }
    file = @files.at(id.key)
    offset = file.offset_of(cutoff)
    prove offset > file.start
    dropped += offset - file.start
    @drop_front(id, offset)
  }

  dropped
}

// Fails unless `size` bytes can be appended to a file with the time `time`.
fn Volume.check_time(self, id: FileId, size: Size, time: Int) fails Problem {
  claim succeeds == @allows_time(id, size, time) and not fails :no_space

  file = @files.get(id.key) else fail Problem.no_such_file
  if time > @time { fail Problem.future_time(@time) }

  // Behind a newer byte, they could neither be in one range with the rest of their span, nor be
  // dropped before that byte.
  if size > 0 and file.timeline.newest() is some(newest) and time < newest {
    fail Problem.out_of_order(newest)
  }
}

// The rest of this file defines the terms that the claims use, and isn't compiled.

// The time of a file's byte, or none if the volume doesn't hold that byte.
pub spec fn Volume.time_of(self, id: FileId, offset: Int) -> Int? {
  file = try @contents(id)
  if offset < file.start { none } else { file.times.get(offset) }
}

// Whether a file exists, and `size` more bytes of the time `time` would be neither in the future
// nor behind a newer byte.
pub spec fn Volume.allows_time(self, id: FileId, size: Size, time: Int) -> Bool {
  @contents(id) is some(file)
    and time <= @time
    and (size == 0 or every offset in file.start..file.times.size { file.times[offset] <= time })
}

// Whether all that has happened to any file since `before` is that some of its front was dropped.
pub spec fn Volume.only_dropped(self, before: Volume) -> Bool {
  every id: FileId {
    if before.contents(id) is some(was) {
      @contents(id) is some(file)
        and file == Contents { ..was, start: file.start }
        and file.start >= was.start
    } else {
      @contents(id) is none
    }
  }
}

// The size of the blocks that would hold data, if every byte from before `cutoff` were gone.
spec fn Volume.data_size_after_expiring(self, cutoff: Int) -> Int {
  @files.by_id.values.sum(file => file.data_size_after_expiring(cutoff, 0, @block_size))
}
