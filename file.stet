// One file: which offsets it has, and the blocks that it owns.
import ./proofs/blocks { aligned_multiple, aligned_sum, block_end, block_start, is_aligned }
import ./free_space { FreeSpace, Need }
import ./layout { Layout, Piece }
import ./pace
import ./timeline { Timeline, end_before }

// The file's bytes are at `start..end`, and the layout covers the blocks that they touch. Any
// blocks that it has beyond those are the runway, which is always the tail of the last piece.
pub type File {
  // Most appends use only the first five fields, which are together to share a cache line.
  pub readonly start: Size = 0,
  pub readonly end: Size = 0,

  // These repeat what the layout says, so that most appends needn't look at it.
  pub readonly room: Size = 0,  // How many bytes can be appended before it needs more blocks.
  next_address: Size = 0,       // Where the next byte goes, if there's room.

  // The volume keeps these. The first two are points in its traffic, and not times.
  pub last_append: Size = 0,
  pub queued_at: Size? = none,  // The file's key in the idle queue.
  pub timeline: Timeline = Timeline(),
  pub frees_from: Int? = none,  // The file's time in `first_frees`.

  pub readonly layout: Layout = Layout(),
  pub readonly goal: Size = 0,  // In blocks.
  end_before_round: Size = 0,

  // Every byte that was ever appended. Only proofs have this, and a build keeps none of them.
  pub readonly history: ProofOnly<List<u8>> = proof_only([]),
}

pub fn File.new() -> File { File {} }

pub fn File.runway(self, block_size: Size) -> Piece? {
  claim if @is_valid(block_size) { (result is none) == (@runway_size(block_size) == 0) }
  claim if @is_valid(block_size) and result is some(runway) {
    runway.size == @runway_size(block_size)
      and runway.offset == block_end(@end, block_size)
      and @layout.has_piece(runway)
  }

  last = try @layout.pieces.last()
  offset = @end.round_up(block_size)
  if offset == last.end() { return none }
  Piece { offset, address: last.address + (offset - last.offset), size: last.end() - offset }
}

// The offset of the first byte still held whose time is `time` or later, or else the file's end.
pub fn File.offset_of(self, time: Int) -> Size {
  proved require @matches_timeline()
  claim result == @start_after_expiring(time)

  @timeline.offset_of(time, @end)
}

// The first time whose expiry would free one of the file's blocks, or none if it has no bytes.
pub fn File.first_freeing_time(self, block_size: Size) -> Int? {
  proved require @matches_timeline() and block_size > 0
  claim if result is some(time) { @keeps_first_block(time, block_size) } else { @start == @end }

  if @start == @end { return none }
  @timeline.time_at(min(@start - @start % block_size + block_size, @end) - 1)
}

// Frees whatever the runway has beyond its first `kept` bytes.
pub fn File.trim_runway(edit self, edit free: FreeSpace, kept: Size, block_size: Size) {
  proved require @is_apart_from(free, block_size) and is_aligned(kept, block_size)
  claim @is_apart_from(free, block_size) and is_trade(old @layout, old free, @layout, free)
  claim @runway_size(block_size) == min((old self).runway_size(block_size), kept)
  claim identical(self, File { ..old self, layout: @layout, room: @room })
  claim every offset: Int, address: Int {
    if @layout.maps(offset, address) { (old @layout).maps(offset, address) }
  }

  proof aligned_sum(block_end(@end, block_size), kept, block_size)
  if @layout.cut_back(@end.round_up(block_size) + kept) is some(extent) {
    free.release(extent)
    @room -= extent.size
  }
}

// How much spare space it takes to append `size` bytes, from the runway or from elsewhere.
pub fn File.space_needed(self, size: Size, block_size: Size) -> Size {
  proved require @is_valid(block_size)
  claim result == @growth(size, block_size)

  if size <= @room % block_size { return 0 }  // They fit in the last block, as most appends do.
  first_new = if @start == @end { @end - @end % block_size } else { @end.round_up(block_size) }
  (@end + size).round_up(block_size) - first_new
}

// How much space would stop holding data if the bytes before `offset` were dropped.
pub fn File.space_before(self, offset: Size, block_size: Size) -> Size {
  proved require @is_valid(block_size) and @start < offset <= @end
  claim result == @data_size(block_size) - space_touched(offset, @end, block_size)

  kept_from = if offset == @end { @end.round_up(block_size) } else { offset - offset % block_size }
  kept_from - (@start - @start % block_size)
}

// Appends bytes that fit in the file's room.
pub fn File.write(edit self, edit disk: [u8], bytes: [u8]) {
  require bytes.size <= @room
  proved require @history.size == @end and (@room == 0 or @room_matches_layout())
  proved require @is_stored_on(disk) and every address: Int { @layout.uses(address) <= 1 }
  claim @history == old @history + bytes and @is_stored_on(disk) and @covers_changes(old disk, disk)
  claim @end == old @end + bytes.size and @room == old @room - bytes.size
  claim @next_address == old @next_address + bytes.size
  claim identical(self, File {
    ..old self,
    end: @end,
    history: @history,
    room: @room,
    next_address: @next_address,
  })

  claim every block_size: Int {
    if (old self).is_valid(block_size) { @is_valid(block_size) }
  }

  disk[@next_address..@next_address + bytes.size].copy_from(bytes)
  @history = proof_only(@history + bytes)
  @end += bytes.size
  @room -= bytes.size
  @next_address += bytes.size
}

// Appends bytes that don't fit in the file's room. There has to be enough free space for them, but
// the new runway is cut short if the last gap that they use has no more to give.
pub fn File.grow_and_write(
  edit self,
  edit free: FreeSpace,
  edit disk: [u8],
  bytes: [u8],
  block_size: Size,
) {
  proved require @is_apart_from(free, block_size) and bytes.size > @room
  proved require @is_stored_on(disk) and @runway_size(block_size) == 0
  proved require @growth(bytes.size, block_size) <= free.total
  claim @last_append == old @last_append and @queued_at == old @queued_at
  claim @history == old @history + bytes and @is_stored_on(disk) and @covers_changes(old disk, disk)
  claim @is_apart_from(free, block_size) and is_trade(old @layout, old free, @layout, free)
  claim @start == old @start and @end == old @end + bytes.size

  claim @has_full_runway(free, block_size)
  claim if @end < block_size and old @goal == 0 { @goal == 0 }

  new_end = @end + bytes.size
  @goal = pace.goal_after_running_out(@goal, (new_end - @end_before_round) / block_size)
  wanted_end = new_end.round_up(block_size) + @goal * block_size
  need = Need { blocks: (wanted_end - @first_unplaced(block_size)) / block_size }

  proof aligned_multiple(@goal, block_size)
  proof aligned_sum(block_end(new_end, block_size), @goal * block_size, block_size)

  var written = @room
  @write(edit disk, bytes[..written])
  while written < bytes.size {
    invariant @start == old @start and @end == old @end + written and written <= bytes.size
    invariant wanted_end == block_end(new_end, block_size) + @goal * block_size
    invariant written == bytes.size or @room == 0
    invariant @layout.is_aligned(block_size) and free.is_aligned(block_size)
    invariant if @start == @end {
      @layout.pieces.is_empty() and @room == 0
    } else {
      @room_matches_layout() and @layout.last().offset < @end and @starts_in_first_block(block_size)
    }

    invariant is_trade(old @layout, old free, @layout, free)

    // What's been written so far is on the disk, and there's enough space left for the rest.
    invariant @history == old @history + bytes[..written]
      and @is_stored_on(disk)
      and @covers_changes(old disk, disk)
      and block_end(new_end, block_size) - block_start(@start, block_size)
        <= @layout.size() + free.total

    invariant @end + @room <= wanted_end
    invariant if written == bytes.size {
      @end + @room == wanted_end or not free.has(@next_address + @room)
    }

    offset = @first_unplaced(block_size)
    prove is_aligned(offset, block_size) and offset <= @end < offset + block_size
    proof aligned_sum(wanted_end, offset, block_size)
    prove free.total > 0  // So the panic below is never reached.
    extent = free.allocate(wanted_end - offset, preferred: @layout.end_address(), need)
      else panic("the caller checked that there's enough free space")

    @layout.extend(offset, extent)
    skipped = @end - offset  // A file that was dropped to its end may resume in mid-block.
    @room = extent.size - skipped
    @next_address = extent.address + skipped

    part = bytes[written..].first_items(@room)
    @write(edit disk, part)
    written += part.size
  }
}

// Forgets the bytes before `offset`. If that leaves none, the file gives up all of its blocks, even
// one that it had only partly filled.
pub fn File.drop_front(edit self, edit free: FreeSpace, offset: Size, block_size: Size) {
  require @start <= offset <= @end
  proved require @is_apart_from(free, block_size)
  claim @is_apart_from(free, block_size) and is_trade(old @layout, old free, @layout, free)
  claim @runway_size(block_size)
    == if offset == @end { 0 } else { (old self).runway_size(block_size) }
  claim @start == offset and @end == old @end and @history == old @history
  claim if offset < @end { @layout.agrees_from(offset, old @layout) }

  @start = offset
  var kept_from = offset - offset % block_size
  prove kept_from == block_start(offset, block_size)
  if offset == @end {
    kept_from = @end + @room
    @room = 0
  }

  while @layout.cut_front(kept_from) is some(extent) {
    decreases @layout.size()
    invariant @layout.is_aligned(block_size) and free.is_aligned(block_size)
    invariant if offset < @end {
      @room_matches_layout()
        and @layout.last().offset < @end
        and @layout.pieces[0].offset <= kept_from
    }

    invariant @layout.pieces.is_empty() or @layout.last().end_offset() == @end + old @room
    invariant is_trade(old @layout, old free, @layout, free)

    free.release(extent)
  }
}

// Halves the goal if the file was quiet in this round, and cuts the runway down to it.
pub fn File.end_round(edit self, edit free: FreeSpace, least_goal: Size, block_size: Size) {
  proved require @is_apart_from(free, block_size)
  claim @is_apart_from(free, block_size) and is_trade(old @layout, old free, @layout, free)
  claim @runway_size(block_size) == min((old self).runway_size(block_size), @goal * block_size)

  claim @own_least_goal(least_goal, block_size) <= @goal and @is_silent()
  claim @goal <= max(old @goal, @own_least_goal(least_goal, block_size))
  claim if (old self).is_silent() {
    @goal == max(old @goal / 2, @own_least_goal(least_goal, block_size))
  }

  claim @start == old @start and @history == old @history
  claim every offset: Int, address: Int {
    if @layout.maps(offset, address) { (old @layout).maps(offset, address) }
  }

  least = @own_least_goal(least_goal, block_size)
  goal = pace.goal_after_round(@goal, (@end - @end_before_round) / block_size, least)
  if goal < @goal { @trim_runway(edit free, goal * block_size, block_size) }
  @goal = goal
  @end_before_round = @end
}

// Whether the file has no bytes, no goal and no append in this round. The end of a round leaves
// such a file as it is, unless the least goal is a block.
pub fn File.is_dormant(self) -> Bool { @start == @end and @goal == 0 and @end == @end_before_round }

// The least goal that a round leaves this file, if it leaves others `usual`. Files that have yet to
// write a block get none, since their runways would scatter the spare space in single blocks.
pub fn File.own_least_goal(self, usual: Size, block_size: Size) -> Size {
  if @end < block_size { 0 } else { usual }
}

// The offset of the next block that the file needs.
fn File.first_unplaced(self, block_size: Size) -> Size {
  @layout.end() else (@end - @end % block_size)
}

// The rest of this file defines the terms that the claims use, and isn't compiled.

// Whether the file holds just the blocks that its bytes touch, and a runway of at most its goal.
pub spec fn File.is_valid(self, block_size: Int) -> Bool {
  block_size > 0
    and @start <= @end
    and @history.size == @end
    and @layout.is_aligned(block_size)
    and @runway_size(block_size) <= @goal * block_size
    and if @start == @end {
      @layout.pieces.is_empty() and @room == 0
    } else {
      @room_matches_layout() and @layout.last().offset < @end and @starts_in_first_block(block_size)
    }
}

// Whether the timeline has a time for each byte, and knows which have been dropped.
pub spec fn File.matches_timeline(self) -> Bool {
  @timeline.start() == @start and @timeline.times.size == @end
}

// The time of the file's first byte, or none if it has none left.
pub spec fn File.oldest_time(self) -> Int? { @timeline.times.get(@start) }

// Where the file would start, if its bytes from before `cutoff` were gone.
pub spec fn File.start_after_expiring(self, cutoff: Int) -> Int {
  max(@start, end_before(@timeline.times, cutoff))
}

// Whether the last byte that the file has in its first block is from `cutoff` or later.
pub spec fn File.keeps_first_block(self, cutoff: Int, block_size: Int) -> Bool {
  require block_size > 0

  last = min(block_start(@start, block_size) + block_size, @end) - 1
  @timeline.times.get(last) is some(time) and time >= cutoff
}

// Whether the file has had no append in this round.
pub spec fn File.is_silent(self) -> Bool { @end_before_round == @end }

// Whether `room` and `next_address` describe what the last piece has after the file's end.
pub spec fn File.room_matches_layout(self) -> Bool {
  not @layout.pieces.is_empty()
    and @layout.last().offset <= @end
    and @room == @layout.last().end_offset() - @end
    and @next_address == @layout.last().address + (@end - @layout.last().offset)
}

spec fn File.starts_in_first_block(self, block_size: Int) -> Bool {
  not @layout.pieces.is_empty() and 0 <= @start - @layout.pieces[0].offset < block_size
}

// Whether the disk has each of the file's bytes, at the address that the layout gives for it.
pub spec fn File.is_stored_on(self, disk: [u8]) -> Bool {
  every offset: Int, address: Int {
    if @start <= offset < @history.size and @layout.maps(offset, address) {
      disk.get(address) == @history[offset]
    }
  }
}

// Whether a disk has only been written at the file's own addresses.
pub spec fn File.covers_changes(self, old_disk: [u8], disk: [u8]) -> Bool {
  every address: Int {
    if @layout.uses(address) == 0 { disk.get(address) == old_disk.get(address) }
  }
}

// Whether the file is valid, and none of its blocks is free or is in it twice.
pub spec fn File.is_apart_from(self, free: FreeSpace, block_size: Int) -> Bool {
  @is_valid(block_size)
    and free.is_aligned(block_size)
    and every address: Int { @layout.uses(address) + Int(free.has(address)) <= 1 }
}

// Whether space only went from a layout to the free space, or the other way.
pub spec fn is_trade(
  old_layout: Layout,
  old_free: FreeSpace,
  layout: Layout,
  free: FreeSpace,
) -> Bool {
  layout.size() + free.total == old_layout.size() + old_free.total and every address: Int {
    layout.uses(address) + Int(free.has(address))
      == old_layout.uses(address) + Int(old_free.has(address))
  }
}

// The size of the runway, in bytes.
pub spec fn File.runway_size(self, block_size: Int) -> Int {
  require block_size > 0

  if @start == @end { 0 } else { @end + @room - block_end(@end, block_size) }
}

// Whether the runway is as large as the goal, or else the block after it isn't free.
pub spec fn File.has_full_runway(self, free: FreeSpace, block_size: Int) -> Bool {
  require block_size > 0

  @runway_size(block_size) == @goal * block_size or not free.has(@next_address + @room)
}

// The size of the blocks that the file's bytes touch.
pub spec fn File.data_size(self, block_size: Int) -> Int {
  require block_size > 0

  space_touched(@start, @end, block_size)
}

// What that would be if its bytes from before `cutoff` were gone, and `more` had been appended.
pub spec fn File.data_size_after_expiring(self, cutoff: Int, more: Int, block_size: Int) -> Int {
  require block_size > 0

  space_touched(@start_after_expiring(cutoff), @end + more, block_size)
}

// The size of the blocks that the offsets `from..to` touch.
pub spec fn space_touched(from: Int, to: Int, block_size: Int) -> Int {
  require block_size > 0, from >= 0

  if from >= to { 0 } else { block_end(to, block_size) - block_start(from, block_size) }
}

// How much `data_size` would grow by, if `size` bytes were appended.
pub spec fn File.growth(self, size: Int, block_size: Int) -> Int {
  require block_size > 0, size >= 0

  if size == 0 { return 0 }
  block_end(@end + size, block_size) - block_start(@start, block_size) - @data_size(block_size)
}
