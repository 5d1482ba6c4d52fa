// The calls that go by a volume's time.
part of runway

// The offsets `from..to` of a file, which can be given to `read`, `scan` or `pieces`.
pub data Offsets { from: Size, to: Size }

// Returns the present time. It starts at 0, and only `set_time` moves it.
pub fn Volume.now(self) -> Int { @time }

// Sets the time that appended bytes get from now on. It's in any unit, and can't go back.
pub fn Volume.set_time(edit self, time: Int) fails Problem {
  if time < @time { fail Problem.past_time(@time) }
  if time > @time { @time_began = @traffic }
  @time = time
}

// Returns the oldest time of any byte still held, or none if there are no bytes.
pub fn Volume.oldest_time(self) -> Int? { (try @by_age.first()).key.0 }

// Finds a file's bytes whose time is at least `from` and less than `to`. If there are none, the
// range is empty, at the first later byte or else at the file's end.
pub fn Volume.span(self, id: FileId, from: Int, to: Int) -> Offsets fails Problem {
  file = @files.get(id.key) else fail Problem.no_such_file
  if to < from { fail Problem.backward_range }
  if file.timeline.newest_dropped is some(time) and time >= from { fail Problem.dropped(time) }
  Offsets { from: file.offset_of(from), to: file.offset_of(to) }
}

// Drops every file's bytes of times before `cutoff`, as `drop_front` would. Returns how many there
// were.
pub fn Volume.expire(edit self, cutoff: Int) -> ignorable Size fails Problem {
  if cutoff > @time { fail Problem.future_cutoff(@time) }

  var dropped = 0
  while @by_age.first() is some(oldest) and oldest.key.0 < cutoff {
    id = FileId { key: oldest.value }
    file = @files.at(id.key)
    offset = file.offset_of(cutoff)
    dropped += offset - file.start
    @drop_front(id, offset)
  }

  dropped
}
