// The rolling appends, which drop the oldest times to make room.
part of runway

// Where a rolling append put its bytes, and how many it dropped to make room.
pub data Appended { offset: Size, dropped: Size }

// Appends, but if that would leave under a tenth of the blocks spare, it first expires the oldest
// times until a fifth would be, or no later one would help. Bytes of time `cutoff` or later are
// protected. If the append wouldn't fit even without all of the others, it drops nothing.
pub fn Volume.append_rolling(edit self, id: FileId, bytes: [u8], cutoff: Int) -> ignorable Appended
    fails Problem {
  claim terminates
  claim if (old self).contents(id) is none or cutoff > old @time {
    fails and identical(self, old self)
  } else if (old self).spare_after_expiring(id, bytes.size, cutoff) >= 0 {
    succeeds and @accepted_rolling(id, bytes, cutoff, old @time, result, old self)
  } else {
    fails :no_space and @refused_for_space(old self)
  }

  // Unlike a late one, it never appends bytes of a time that it drops.
  claim every other: FileId, offset: Int {
    if @time_of_lost(other, offset, old self) is some(time) { @has_nothing_before(time + 1) }
  }

  @append_rolling_with_time(id, bytes, cutoff, @time)
}

// Makes a rolling append whose bytes get `time`, as in `append_with_time`. Any bytes that are newer
// than that are protected too, since older ones would be kept in their place.
pub fn Volume.append_rolling_with_time(
  edit self,
  id: FileId,
  bytes: [u8],
  cutoff: Int,
  time: Int,
) -> ignorable Appended fails Problem {
  spec kept_from = min(cutoff, time + 1)

  claim terminates
  claim if not (old self).allows_time(id, bytes.size, time) or cutoff > old @time {
    fails and identical(self, old self)
  } else if (old self).spare_after_expiring(id, bytes.size, kept_from) >= 0 {
    succeeds and @accepted_rolling(id, bytes, kept_from, time, result, old self)
  } else {
    fails :no_space and @refused_for_space(old self)
  }

  if not @files.has(id.key) { fail Problem.no_such_file }
  if cutoff > @time { fail Problem.future_cutoff(@time) }
  if time != @time { @check_time(id, bytes.size, time) }

  protected_from = if time < cutoff { time + 1 } else { cutoff }
  proof expiring_only_helps(self, id, bytes.size, protected_from)

  // Waiting until the volume is full would shred the busy files.
  is_crowded = not bytes.is_empty() and 10 * @compute_spare_with(id, bytes.size) < @disk.size
  var dropped = 0
  if is_crowded {
    survey = @survey(id, bytes.size, protected_from, most: @disk.size.ceil_div(5))
    @put_off(survey.too_early)

    // Putting files off changes nothing that the survey counted.
    prove @contents(id) == (old self).contents(id)
    prove @spare_with(id, bytes.size) == (old self).spare_with(id, bytes.size)
    prove every from: Int {
      @spare_after_expiring(id, bytes.size, from)
        == (old self).spare_after_expiring(id, bytes.size, from)
    }

    if survey.spare >= 0 {
      dropped = @expire_for(id, bytes.size, protected_from, survey.spare)
    }
  }

  prove @allows_time(id, bytes.size, time)
  prove @could_hold(id, bytes.size)
    == ((old self).spare_after_expiring(id, bytes.size, kept_from) >= 0)
  prove @only_dropped(old self)
  prove @lost_only_oldest(kept_from, old self)
  offset = @append_with_time(id, bytes, time)

  // The parts of `accepted_rolling` are too slow to prove all at once.
  prove @only_rolled(id, bytes, time, old self)
  prove @lost_only_oldest(kept_from, old self)
  prove @lost_only_to_reach((@disk.size + 4) / 5, id, bytes.size, old self)
  prove @lost_only_to_reach(@disk.size - @data_size(), id, bytes.size, old self)
  Appended { offset, dropped }
}

// Expires one time after another, until `size` more bytes in a file would leave `wanted` spare.
// Returns how many bytes it dropped.
fn Volume.expire_for(edit self, id: FileId, size: Size, cutoff: Int, wanted: Int) -> Size
    fails Problem {
  proved require @files.has(id.key) and cutoff <= @time
  proved require wanted <= @spare_after_expiring(id, size, cutoff)
  claim succeeds and result == (old self).held_size() - @held_size() and @only_dropped(old self)
  claim @lost_only_oldest(cutoff, old self) and @lost_only_to_reach(wanted, id, size, old self)
  claim wanted <= @spare_with(id, size) <= (old self).spare_after_expiring(id, size, cutoff)

  spec var expired_to = Int.min_value()
  var dropped = 0
  while @compute_spare_with(id, size) < wanted
      and @oldest_time() is some(oldest)
      and oldest < cutoff {
    decreases cutoff - expired_to
    invariant dropped == (old self).held_size() - @held_size() and @only_dropped(old self)
    invariant expired_to <= cutoff and @lost_only_to_reach(wanted, id, size, old self)
    invariant every other: FileId {
      if (old self).files.get(other.key) is some(was) {
        @files.at(other.key).start == was.start_after_expiring(expired_to)
      }
    }

    invariant every later: Int {
      if later >= expired_to {
        @data_size_after_expiring(later) == (old self).data_size_after_expiring(later)
      }
    }

    prove expired_to <= oldest and @has_nothing_before(oldest)
    proof expiring_only_helps(self, id, size, oldest)
    prove @spare_with(id, size) == (old self).spare_after_expiring(id, size, oldest)
    dropped += @expire(oldest + 1)
    spec expired_to = oldest + 1
  }

  proof expiring_only_helps(self, id, size, cutoff)
  dropped
}

// Works out `spare_with` from the running totals.
fn Volume.compute_spare_with(self, id: FileId, size: Size) -> Int {
  proved require @files.has(id.key)
  claim result == @spare_with(id, size)

  @disk.size - @used - @files.at(id.key).space_needed(size, @block_size)
}

// The space that expiring would leave spare, and the files that were found to have none to give.
data Survey { spare: Int, too_early: List<Id<File>> }

// Works out `spare_after_expiring`, but only counts up to `most`.
fn Volume.survey(self, id: FileId, size: Size, cutoff: Int, most: Int) -> Survey {
  proved require @files.has(id.key)
  claim result.spare == min(@spare_after_expiring(id, size, cutoff), most)
  claim every key in result.too_early { @files.has(key) }

  // What each file would free, in the order of their positions, until it has been counted.
  spec var uncounted = @gains(id, size, cutoff)
  var spare = @compute_spare_with(id, size), too_early = List<Id<File>>()
  for listing in @first_frees.before(cutoff) {
    invariant spare + uncounted.sum() == @spare_after_expiring(id, size, cutoff)
    invariant uncounted.size == @files.by_id.size() and every gain in uncounted { gain >= 0 }
    invariant every key: Id<File>, time: Int {
      if _rest.has(key, time) {
        @first_frees.has(key, time)
          and uncounted[@files.by_id.position_of(key)] == @gain(key, id, size, cutoff)
      }
    }

    invariant every i in 0..uncounted.size {
      uncounted[i] == 0
        or (@files.by_id.values[i].frees_from is some(time)
          and _rest.has(@files.by_id.id_at(i), time))
    }

    invariant every key in too_early { @files.has(key) }

    if spare >= most { break }
    freed = @compute_gain(listing.key, id, size, cutoff)
    spare += freed
    if freed == 0 { too_early.push(listing.key) }

    // These steps keep the proof quick.
    spec position = @files.by_id.position_of(listing.key)
    prove freed == uncounted[position]
    spec uncounted = uncounted.with_item_at(position, 0)
  }

  Survey { spare: min(spare, most), too_early }
}

// Works out `gain`, which is the space that one file would free by expiring.
fn Volume.compute_gain(self, key: Id<File>, writer: FileId, size: Size, cutoff: Int) -> Size {
  proved require @files.has(key)
  claim result == @gain(key, writer, size, cutoff)

  file = @files.at(key)
  var offset = file.offset_of(cutoff)

  // Even if the writer is emptied, it needs the block that its new bytes start in.
  if key == writer.key and size > 0 { offset = min(offset, file.end - file.end % @block_size) }
  if offset > file.start { file.space_before(offset, @block_size) } else { 0 }
}

// Brings some files' times in `first_frees` up to date, so that no survey looks at them again until
// they might have a block to give.
fn Volume.put_off(edit self, keys: [Id<File>]) {
  proved require every key in keys { @files.has(key) }
  claim @only_relisted(old self)

  for key in keys {
    invariant @only_relisted(old self)

    edit file = @files.at(key)
    frees_from = file.first_freeing_time(@block_size)
    @first_frees.move(key, from: file.frees_from, to: frees_from)
    file.frees_from = frees_from
  }
}

// The rest of this file defines the terms that the claims use, and isn't compiled.

// Whether the volume is as an accepted rolling append has to leave it, if the bytes of the time
// `kept_from` or later were protected.
pub spec fn Volume.accepted_rolling(
  self,
  id: FileId,
  bytes: [u8],
  kept_from: Int,
  time: Int,
  appended: Appended,
  before: Volume,
) -> Bool {
  was = before.contents(id) else return false
  size = Size.of(bytes.size) else return false
  spare = @disk.size - @data_size()

  // It adds the bytes at the offset that it returns, and otherwise only drops the oldest ones.
  has_right_bytes = appended.offset == was.history.size
    and appended.dropped == before.held_size() + size - @held_size()
    and @only_rolled(id, bytes, time, before)
    and @lost_only_oldest(kept_from, before)

  // It drops nothing while a tenth is spare. Otherwise it makes a fifth spare, or all that it can.
  has_right_spare = if size == 0 or 10 * before.spare_with(id, size) >= @disk.size {
    appended.dropped == 0 and @has_lost_nothing(before)
  } else {
    5 * spare >= @disk.size or spare == before.spare_after_expiring(id, size, kept_from)
  }

  // It never drops a byte if keeping that byte's time and all later ones would leave a fifth spare,
  // or as much as it does leave.
  dropped_none_in_vain = @lost_only_to_reach((@disk.size + 4) / 5, id, size, before)
    and @lost_only_to_reach(spare, id, size, before)

  has_right_bytes and has_right_spare and dropped_none_in_vain
}

// The space that would hold no data, if one file had `size` more bytes. It's negative if they don't
// fit.
pub spec fn Volume.spare_with(self, id: FileId, size: Size) -> Int {
  file = @files.get(id.key) else return 0
  @disk.size - @data_size() - file.growth(size, @block_size)
}

// The same, if every byte from before `cutoff` were gone as well.
pub spec fn Volume.spare_after_expiring(self, id: FileId, size: Size, cutoff: Int) -> Int {
  file = @files.get(id.key) else return 0
  growth = file.data_size_after_expiring(cutoff, size, @block_size)
    - file.data_size_after_expiring(cutoff, 0, @block_size)
  @disk.size - @data_size_after_expiring(cutoff) - growth
}

// Whether the volume is as it was `before`, in all that a rolling append's claims speak of.
spec fn Volume.only_relisted(self, before: Volume) -> Bool {
  @changed_only(none, before)
    and @has_totals_of(before)
    and @traffic == before.traffic
    and every cutoff: Int {
      @data_size_after_expiring(cutoff) == before.data_size_after_expiring(cutoff)
    }
}

// Whether all that has happened since `before` is that `id` got `bytes` of the time `time`, and
// fronts were dropped.
pub spec fn Volume.only_rolled(self, id: FileId, bytes: [u8], time: Int, before: Volume) -> Bool {
  every other: FileId {
    if before.contents(other) is some(was) {
      @contents(other) is some(file)
        and was.start <= file.start <= was.history.size
        and file
          == if other == id and bytes.size > 0 {
            Contents {
              start: file.start,
              history: was.history + bytes,
              times: was.times + repeated(time, bytes.size),
              last_append: before.traffic,
            }
          } else {
            Contents { ..was, start: file.start }
          }
    } else {
      @contents(other) is none
    }
  }
}

// The time of a byte that the volume held `before` and has dropped since, or none for any other.
pub spec fn Volume.time_of_lost(self, id: FileId, offset: Int, before: Volume) -> Int? {
  if @contents(id) is some(file) and offset >= file.start {
    none
  } else {
    before.time_of(id, offset)
  }
}

pub spec fn Volume.has_lost_nothing(self, before: Volume) -> Bool {
  every id: FileId, offset: Int { @time_of_lost(id, offset, before) is none }
}

pub spec fn Volume.has_nothing_before(self, cutoff: Int) -> Bool {
  every id: FileId, offset: Int {
    if @time_of(id, offset) is some(time) { time >= cutoff }
  }
}

// Whether every byte from before `cutoff` that the volume held `before` is gone.
pub spec fn Volume.kept_nothing_before(self, cutoff: Int, before: Volume) -> Bool {
  every id: FileId, offset: Int {
    if before.time_of(id, offset) is some(time) and time < cutoff { @time_of(id, offset) is none }
  }
}

// Whether each byte that has been lost is from before `cutoff`, and no older one is held, even one
// that was appended since. All the others of its own time have gone with it.
pub spec fn Volume.lost_only_oldest(self, cutoff: Int, before: Volume) -> Bool {
  every id: FileId, offset: Int {
    if @time_of_lost(id, offset, before) is some(time) {
      time < cutoff and @has_nothing_before(time) and @kept_nothing_before(time + 1, before)
    }
  }
}

// Whether keeping any lost byte's time, and all later ones, would have left less than `spare` once
// `writer` had `size` more bytes.
pub spec fn Volume.lost_only_to_reach(
  self,
  spare: Int,
  writer: FileId,
  size: Size,
  before: Volume,
) -> Bool {
  every id: FileId, offset: Int {
    if @time_of_lost(id, offset, before) is some(time) {
      before.spare_after_expiring(writer, size, time) < spare
    }
  }
}
