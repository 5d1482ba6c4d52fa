// One file: which offsets it has, and the blocks that it owns.
import ./free_space { FreeSpace }
import ./layout { Layout, Piece }
import ./pace

// The file's bytes are at `start..end`, and the layout covers the blocks that they touch. Any
// blocks that it has beyond those are the runway, which is always the tail of the last piece.
pub type File {
  pub readonly start: Size = 0,
  pub readonly end: Size = 0,
  pub readonly layout: Layout = Layout(),
  pub readonly goal: Size = 1,  // In blocks.
  end_before_round: Size = 0,

  // These repeat what the layout says, so that most appends needn't look at it.
  pub readonly room: Size = 0,  // How many bytes can be appended before it needs more blocks.
  next_address: Size = 0,       // Where the next byte goes, if there's room.

  // The volume keeps these, by its own clock.
  pub last_append: Size = 0,
  pub queued_at: Size? = none,  // The file's key in the idle queue.
}

pub fn File.new() -> File { File {} }

pub fn File.runway(self, block_size: Size) -> Piece? {
  last = try @layout.pieces.last()
  offset = @end.round_up(block_size)
  if offset == last.end() { return none }
  Piece { offset, address: last.address + (offset - last.offset), size: last.end() - offset }
}

// Frees whatever the runway has beyond its first `kept` bytes.
pub fn File.trim_runway(edit self, edit free: FreeSpace, kept: Size, block_size: Size) {
  if @layout.cut_back(@end.round_up(block_size) + kept) is some(span) {
    free.release(span)
    @room -= span.size
  }
}

// How much free space it takes to append `size` bytes, when they don't fit in the file's room.
pub fn File.space_needed(self, size: Size, block_size: Size) -> Size {
  (@end + size).round_up(block_size) - @first_unplaced(block_size)
}

// Appends bytes that fit in the file's room.
pub fn File.write(edit self, edit disk: [u8], bytes: [u8]) {
  require bytes.size <= @room

  disk[@next_address..@next_address + bytes.size].copy_from(bytes)
  @end += bytes.size
  @room -= bytes.size
  @next_address += bytes.size
}

// Appends bytes that don't fit in the file's room. There has to be enough free space for them, but
// the new runway is cut short if the last gap that they use has no more to give.
pub fn File.grow_and_write(
  edit self,
  edit free: FreeSpace,
  edit disk: [u8],
  bytes: [u8],
  block_size: Size,
) {
  new_end = @end + bytes.size
  @goal = pace.goal_after_running_out(@goal, (new_end - @end_before_round) / block_size)
  wanted_end = new_end.round_up(block_size) + @goal * block_size

  var written = @room
  @write(edit disk, bytes[..written])
  while written < bytes.size {
    offset = @first_unplaced(block_size)
    span = free.allocate(wanted_end - offset, preferred: @layout.end_address())
      else panic("the caller checked that there's enough free space")

    @layout.extend(offset, span)
    skipped = @end - offset  // A file that was dropped to its end may resume in mid-block.
    @room = span.size - skipped
    @next_address = span.address + skipped

    part = bytes[written..].first_items(@room)
    @write(edit disk, part)
    written += part.size
  }
}

// Forgets the bytes before `offset`. If that leaves none, the file gives up all of its blocks, even
// one that it had only partly filled.
pub fn File.drop_front(edit self, edit free: FreeSpace, offset: Size, block_size: Size) {
  require @start <= offset <= @end
  claim @start == offset and @end == old @end
  claim if offset < @end { @layout.agrees_from(offset, old @layout) }

  @start = offset
  var kept_from = offset - offset % block_size
  if offset == @end {
    kept_from = @end + @room
    @room = 0
  }

  while @layout.cut_front(kept_from) is some(span) { free.release(span) }
}

// Halves the goal if the file was quiet in this round, and cuts the runway down to it.
pub fn File.end_round(edit self, edit free: FreeSpace, least_goal: Size, block_size: Size) {
  @goal = pace.goal_after_round(@goal, (@end - @end_before_round) / block_size, least_goal)
  @end_before_round = @end
  @trim_runway(edit free, @goal * block_size, block_size)
}

// The offset of the next block that the file needs.
fn File.first_unplaced(self, block_size: Size) -> Size {
  @layout.end() else (@end - @end % block_size)
}
