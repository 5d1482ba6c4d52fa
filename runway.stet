// A file system for thousands of log files that grow at once, on simulated blocks.

pub module

part appending, reading, times, rolling, reclaiming, rounds, terms
part proofs/rules, proofs/volume, proofs/expiring

import idmap { Id, NamedIdMap }
import sorted { SortedMap }
import ./file { File, space_touched }
import ./free_space { FreeSpace }
import ./layout
import ./pace
import ./timeline { end_before, repeated }
import ./timetable { Timetable }

// Refers to a file until it's removed. Use it only with the volume that it came from.
pub type FileId { key: Id<File> }

FileId is Equal

pub type Piece = layout.Piece
pub type BlockSize = Size where it >= 1

// A call that fails leaves every file's contents as they were.
pub type Problem =
  | name_taken
  | no_such_file
  | no_space
  | before_start(Size)  // This holds the first offset that the file still has.
  | past_end(Size)      // This holds the file's end.
  | backward_range
  | past_time(Int)      // This holds the present time.
  | future_cutoff(Int)  // So does this.
  | dropped(Int)        // This holds the time of the file's newest dropped byte.
  | future_time(Int)    // This holds the present time.
  | out_of_order(Int)   // This holds the time of the newest byte that the file still has.

Problem is Shown {
  fn text(self) -> Text {
    match self {
      :name_taken => "a file already has that name"
      :no_such_file => "there's no such file"
      :no_space => "the volume has no space for the append"
      :before_start(start) => "the file has nothing before offset {start}"
      :past_end(end) => "the file ends at offset {end}"
      :backward_range => "the range ends before it starts"
      :past_time(now) => "the time is already {now}, and can't be set back"
      :future_cutoff(now) => "the cutoff is later than the present time, {now}"
      :dropped(time) => "the file has lost bytes from as late as time {time}"
      :future_time(now) => "the append's time is later than the present time, {now}"
      :out_of_order(time) => "the file already has bytes of a later time, {time}"
    }
  }
}

// Inside the package everything is measured in bytes. Space is only ever allocated and released in
// whole blocks, so every gap and every piece of a layout is aligned to them.
pub type Volume {
  pub readonly block_size: BlockSize,
  disk: List<u8>,
  free: FreeSpace,
  files: NamedIdMap<Text, File> = NamedIdMap(),
  used: Size = 0,  // The size of the blocks that hold data.

  // The time that appended bytes get, unless they're given one. It plays no part in pace or
  // idleness.
  time: Int = 0,

  // How many bytes have ever been appended. Pace and idleness go by this, and one of its values is
  // called a *point*, and never a time.
  traffic: Size = 0,

  // From this point on, every append has had the present time. A file that has had one of those has
  // a mark for the time already, so most appends needn't look at a timeline.
  marked_from: Size = 0,

  // The point at which this round ends.
  round_end: Size,

  // How many of this round's appends have had to reclaim a runway, and when it ends if too many do.
  reclaim_count: Size = 0,
  earliest_round_end: Size = 0,

  // Has each file that isn't dormant, and any that has become so since the last round ended.
  awake: Set<Id<File>> = Set(),
  goals: Size = 0,  // The sum of the files' goals.

  // Has each file that has a runway, under the point of one of its appends. Later appends leave the
  // entry alone, to stay fast, so it's brought up to date when it reaches the front.
  idle_queue: SortedMap<Size, Id<File>> = SortedMap(),

  // Has each file that holds a byte, under the time of its oldest.
  by_age: Timetable = Timetable(),

  // Has each file that holds a byte, under a time no later than the first whose expiry would free
  // one of its blocks. Appends and drops only make that later, so they leave the entry alone, and
  // a rolling append brings it up to date if it looks at the file in vain.
  first_frees: Timetable = Timetable(),
}
  claim @free.is_aligned(@block_size)
  // Each file has just the blocks that its bytes touch and its runway, as its `room` says.
  claim every key: Id<File> {
    if @files.get(key) is some(file) { file.is_valid(@block_size) }
  }
  // A file asks for no runway until a block's worth of bytes has been appended to it.
  claim every key: Id<File> {
    if @files.get(key) is some(file) and file.history.size < @block_size { file.goal == 0 }
  }
  // The disk has every byte that was appended and hasn't been dropped.
  claim every key: Id<File> {
    if @files.get(key) is some(file) { file.is_stored_on(@disk) }
  }
  // Nothing overlaps, and no block is lost: each address is free, or is in one file just once.
  claim every address: Int {
    Int(@free.has(address)) + @files.by_id.values.sum(file => file.layout.uses(address))
      == Int(0 <= address < @disk.size)
  }
  claim @free.total + @files.by_id.values.sum(file => file.layout.size()) == @disk.size
  claim @used == @data_size() and @goals == @total_goal()
  claim every key: Id<File> {
    if @files.get(key) is some(file) {
      file.is_dormant() or @awake.has(key)
    } else {
      not @awake.has(key)
    }
  }

  // The next append is later than any so far.
  claim every key: Id<File> {
    if @files.get(key) is some(file) and file.end > 0 { file.last_append < @traffic }
  }
  // The idle queue has every file that has a runway, at a point no later than its last append.
  claim @idle_queue.is_valid()
  claim every key: Id<File> {
    if @files.get(key) is some(file) {
      if file.queued_at is some(point) {
        @idle_queue.value_of(point) == key and point <= file.last_append < @traffic
      } else {
        file.runway_size(@block_size) == 0
      }
    }
  }
  claim every point: Size {
    if @idle_queue.value_of(point) is some(key) {
      @files.get(key) is some(file) and file.queued_at == point
    }
  }
  // Bringing an entry up to date never replaces another.
  claim every a: Id<File>, b: Id<File> {
    if a != b
        and @files.get(a) is some(first)
        and @files.get(b) is some(second)
        and first.queued_at is not none
        and second.queued_at is some(point) {
      first.last_append != point and first.last_append != second.last_append
    }
  }

  // Each byte has a time, which isn't in the future.
  claim every key: Id<File> {
    if @files.get(key) is some(file) {
      file.matches_timeline()
        and (file.timeline.newest_dropped else @time) <= @time
        and if file.timeline.times.last() is some(last) {
          last <= @time and (last == @time or file.last_append < @marked_from)
        }
    }
  }
  // The index by age has just the files that hold a byte, each under the time of its oldest.
  claim every key: Id<File> {
    if @files.get(key) is some(file) and file.oldest_time() is some(time) { @by_age.has(key, time) }
  }
  claim every key: Id<File>, time: Int {
    if @by_age.has(key, time) { @files.get(key) is some(file) and file.oldest_time() == time }
  }
  // No file would free a block by losing its bytes from before its time in `first_frees`.
  claim every key: Id<File>, time: Int {
    @first_frees.has(key, time) == (@files.get(key) is some(file) and file.frees_from == time)
  }
  claim every key: Id<File> {
    if @files.get(key) is some(file) and file.start < file.end {
      file.frees_from is some(time) and file.keeps_first_block(time, @block_size)
    }
  }

  claim every method except [set_time] { @time == old @time }
  claim every method {
    @disk.size == old @disk.size and @block_size == old @block_size
  }

// A file's bytes are at `start..end`. Its runway is the whole blocks that are set aside after them.
pub data Status {
  start: Size,
  end: Size,
  piece_count: Size,
  runway: Piece?,
  goal_blocks: Size,  // The size of runway that suits its pace. It never has a larger one.
}

// These add up to the number of blocks in the volume.
pub data Usage { data_blocks: Size, runway_blocks: Size, free_blocks: Size }

// Makes an empty volume, whose blocks are all kept in memory.
pub fn Volume.new(block_count: Size, block_size: BlockSize = 4096) -> Volume {
  claim result.block_size == block_size and result.disk.size == block_count * block_size
  claim every id: FileId { result.contents(id) is none }

  disk = List.filled(block_count * block_size, u8(0))
  round_end = pace.round_length(block_count, 0) * block_size
  Volume { block_size, free: FreeSpace(disk.size), disk, round_end }
}

// Makes an empty file, which takes no blocks until it's appended to.
pub fn Volume.create(edit self, name: Str) -> FileId fails Problem {
  claim succeeds == ((old self).find(name) is none)
  claim if succeeds {
    (old self).contents(result) is none
      and @contents(result) == Contents { start: 0, history: [], times: [], last_append: 0 }
      and @changed_only(result, old self)
  } else {
    @changed_only(none, old self)
  }

  claim every id: FileId { @runway_of(id) == (old self).runway_of(id) }

  key = @files.add(name, File()) else fail Problem.name_taken
  FileId { key }
}

pub fn Volume.find(self, name: Str) -> FileId? { FileId { key: try @files.find(name) } }

// Lists the files' names, in no particular order.
pub fn Volume.names(self) -> List<Text> { @files.by_id.ids().map(key => copy @files.name_of(key)) }

// Deletes a file, and frees its blocks and its name.
pub fn Volume.remove(edit self, id: FileId) fails Problem {
  claim terminates
  claim succeeds == ((old self).contents(id) is not none)
  claim @contents(id) is none and @changed_only(id, old self)
  claim every other: FileId {
    other == id or @runway_of(other) == (old self).runway_of(other)
  }

  if @files.get(id.key)?.end is some(end) { @drop_front(id, end) }

  spec before = @files.by_id
  file = @files.remove(id.key) else fail Problem.no_such_file
  prove identical(@files.by_id.values, before.values.swap_removed(before.position_of(id.key)))

  @goals -= file.goal
  _ = @awake.swap_remove(id.key)
  if file.queued_at is some(point) { _ = @idle_queue.remove(point) }
  @first_frees.move(id.key, from: file.frees_from, to: none)
}

pub fn Volume.status(self, id: FileId) -> Status fails Problem {
  claim succeeds == (@contents(id) is not none)
  claim if succeeds {
    @contents(id) is some(file) and result.start == file.start and result.end == file.history.size
  }

  claim if succeeds {
    (result.runway?.size else 0) == @runway_of(id) <= result.goal_blocks * @block_size
  }

  claim if succeeds and result.runway is some(runway) {
    runway.offset >= result.end and @has_piece(id, runway)
  }

  file = @files.get(id.key) else fail Problem.no_such_file
  Status {
    start: file.start,
    end: file.end,
    piece_count: file.layout.pieces.size,
    runway: file.runway(@block_size),
    goal_blocks: file.goal,
  }
}

// Counts the blocks of each kind.
pub fn Volume.usage(self) -> Usage {
  claim result.data_blocks == @data_size() / @block_size
  claim result.free_blocks + result.runway_blocks <= (@disk.size - @data_size()) / @block_size

  proof space_is_data_or_spare(self)
  Usage {
    data_blocks: @used / @block_size,
    runway_blocks: (@disk.size - @used - @free.total) / @block_size,
    free_blocks: @free.total / @block_size,
  }
}

// Forgets the bytes before `offset`, and frees the blocks that held nothing else. The rest keep
// their offsets. It does nothing if those bytes have been dropped already.
pub fn Volume.drop_front(edit self, id: FileId, offset: Int) fails Problem {
  spec before = (old self).files.get(id.key)

  claim terminates
  claim succeeds == (before is some(file) and offset <= file.end)
  claim @disk == old @disk
  claim if succeeds {
    (old self).contents(id) is some(was)
      and @contents(id) == Contents { ..was, start: max(was.start, offset) }
      and @changed_only(id, old self)
  } else {
    @changed_only(none, old self)
  }

  claim if succeeds and before is some(was) {
    @files.get(id.key) is some(now)
      and now.start == max(was.start, offset)
      and now.end == was.end
      and if now.start < now.end { now.layout.agrees_from(now.start, was.layout) }
  }

  // The file keeps its runway, unless it has no bytes left.
  claim @runway_of(id)
    == if before is some(file) and offset == file.end { 0 } else { (old self).runway_of(id) }
  claim every key: Id<File> {
    key == id.key or identical(@files.get(key), (old self).files.get(key))
  }

  // The sums over all of the files change as this one does.
  claim if succeeds and before is some(was) {
    @held_size() == (old self).held_size() - max(offset - was.start, 0)
  }

  claim every cutoff: Int {
    if before is some(was) and offset <= was.start_after_expiring(cutoff) {
      @data_size_after_expiring(cutoff) == (old self).data_size_after_expiring(cutoff)
    }
  }

  edit file = @files.get(id.key) else fail Problem.no_such_file
  if offset > file.end { fail Problem.past_end(file.end) }
  if offset <= file.start { return }

  was_oldest = file.timeline.oldest()
  @used -= file.space_before(offset, @block_size)
  file.drop_front(edit @free, offset, @block_size)
  file.timeline.drop_front(offset, file.end)
  @by_age.move(id.key, from: was_oldest, to: file.timeline.oldest())
}
