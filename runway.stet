// A file system for thousands of log files that grow at once, on simulated blocks.

pub module

part reclaiming, rounds, times
part proofs/rules, proofs/volume, proofs/expiring

import idmap { Id, NamedIdMap }
import sorted { SortedMap }
import ./file { File, space_touched }
import ./free_space { FreeSpace }
import ./layout
import ./pace
import ./timeline { end_before, repeated }
import ./timetable { Timetable }

// Refers to a file until it's removed. Use it only with the volume that it came from.
pub type FileId { key: Id<File> }

FileId is Equal

pub type Piece = layout.Piece
pub type BlockSize = Size where it >= 1

// A call that fails leaves every file's contents as they were.
pub type Problem =
  | name_taken
  | no_such_file
  | no_space
  | before_start(Size)  // This holds the first offset that the file still has.
  | past_end(Size)      // This holds the file's end.
  | backward_range
  | past_time(Int)      // This holds the present time.
  | future_cutoff(Int)  // So does this.
  | dropped(Int)        // This holds the time of the file's newest dropped byte.
  | future_time(Int)    // This holds the present time.
  | out_of_order(Int)   // This holds the time of the newest byte that the file still has.

Problem is Shown {
  fn text(self) -> Text {
    match self {
      :name_taken => "a file already has that name"
      :no_such_file => "there's no such file"
      :no_space => "the volume has no space for the append"
      :before_start(start) => "the file has nothing before offset {start}"
      :past_end(end) => "the file ends at offset {end}"
      :backward_range => "the range ends before it starts"
      :past_time(now) => "the time is already {now}, and can't be set back"
      :future_cutoff(now) => "the cutoff is later than the present time, {now}"
      :dropped(time) => "the file has lost bytes from as late as time {time}"
      :future_time(now) => "the append's time is later than the present time, {now}"
      :out_of_order(time) => "the file already has bytes of a later time, {time}"
    }
  }
}

// Inside the package everything is measured in bytes. Space is only ever allocated and released in
// whole blocks, so every gap and every piece of a layout is aligned to them.
pub type Volume {
  pub readonly block_size: BlockSize,
  disk: List<u8>,
  free: FreeSpace,
  files: NamedIdMap<Text, File> = NamedIdMap(),
  used: Size = 0,  // The size of the blocks that hold data.

  // The time that appended bytes get, unless they're given one. It plays no part in pace or
  // idleness.
  time: Int = 0,

  // From this point in the traffic on, every append has had the present time. A file that has had
  // one of those has a mark for the time already, so most appends needn't look at a timeline.
  time_began: Size = 0,

  // How many bytes have ever been appended. It's the clock for pace and idleness.
  traffic: Size = 0,
  round_end: Size,

  // How many of this round's appends have had to reclaim a runway, and when it ends if too many do.
  reclaim_count: Size = 0,
  earliest_round_end: Size = 0,

  // Has each file that isn't dormant, and any that has become so since the last round ended.
  awake: Set<Id<File>> = Set(),
  goals: Size = 0,  // The sum of the files' goals.

  // Has each file that has a runway, under the time of one of its appends. Later appends leave the
  // entry alone, to stay fast, so it's brought up to date when it reaches the front.
  idle_queue: SortedMap<Size, Id<File>> = SortedMap(),

  // Has each file that holds a byte, under the time of its oldest and the number of its id.
  by_age: SortedMap<(Int, u64), Id<File>> = SortedMap(),

  // Has each file that holds a byte, under a time no later than the first whose expiry would free
  // one of its blocks. Appends and drops only make that later, so they leave the entry alone, and
  // a rolling append brings it up to date if it looks at the file in vain.
  first_frees: Timetable = Timetable(),
}
  claim @free.is_aligned(@block_size)
  // Each file has just the blocks that its bytes touch and its runway, as its `room` says.
  claim every key: Id<File> {
    if @files.get(key) is some(file) { file.is_valid(@block_size) }
  }
  // A file asks for no runway until a block's worth of bytes has been appended to it.
  claim every key: Id<File> {
    if @files.get(key) is some(file) and file.history.size < @block_size { file.goal == 0 }
  }
  // The disk has every byte that was appended and hasn't been dropped.
  claim every key: Id<File> {
    if @files.get(key) is some(file) { file.is_stored_on(@disk) }
  }
  // Nothing overlaps, and no block is lost: each address is free, or is in one file just once.
  claim every address: Int {
    Int(@free.has(address)) + @files.by_id.values.sum(file => file.layout.uses(address))
      == Int(0 <= address < @disk.size)
  }
  claim @free.total + @files.by_id.values.sum(file => file.layout.size()) == @disk.size
  claim @used == @data_size() and @goals == @total_goal()
  claim every key: Id<File> {
    if @files.get(key) is some(file) {
      file.is_dormant() or @awake.has(key)
    } else {
      not @awake.has(key)
    }
  }

  // The next append is later than any so far.
  claim every key: Id<File> {
    if @files.get(key) is some(file) and file.end > 0 { file.last_append < @traffic }
  }
  // The idle queue has every file that has a runway, at a time no later than its last append.
  claim @idle_queue.is_valid()
  claim every key: Id<File> {
    if @files.get(key) is some(file) {
      if file.queued_at is some(time) {
        @idle_queue.value_of(time) == key and time <= file.last_append < @traffic
      } else {
        file.runway_size(@block_size) == 0
      }
    }
  }
  claim every time: Size {
    if @idle_queue.value_of(time) is some(key) {
      @files.get(key) is some(file) and file.queued_at == time
    }
  }
  // Bringing an entry up to date never replaces another.
  claim every a: Id<File>, b: Id<File> {
    if a != b
        and @files.get(a) is some(first)
        and @files.get(b) is some(second)
        and first.queued_at is not none
        and second.queued_at is some(time) {
      first.last_append != time and first.last_append != second.last_append
    }
  }

  // Each byte has a time, which isn't in the future.
  claim every key: Id<File> {
    if @files.get(key) is some(file) {
      file.matches_timeline()
        and (file.timeline.newest_dropped else @time) <= @time
        and if file.timeline.times.last() is some(last) {
          last <= @time and (last == @time or file.last_append < @time_began)
        }
    }
  }
  // The index by age has just the files that hold a byte, each under the time of its oldest.
  claim @by_age.is_valid()
  claim every key: Id<File> {
    if @files.get(key) is some(file) and file.oldest_time() is some(time) {
      @by_age.value_of((time, key.number())) == key
    }
  }
  claim every time: Int, number: u64 {
    if @by_age.value_of((time, number)) is some(key) {
      key.number() == number and @files.get(key) is some(file) and file.oldest_time() == time
    }
  }
  // No file would free a block by losing its bytes from before its time in `first_frees`.
  claim every key: Id<File> {
    if @files.get(key) is some(file) {
      file.start == file.end
        or (@first_frees.get(key) is some(time) and file.keeps_first_block(time, @block_size))
    } else {
      @first_frees.get(key) is none
    }
  }

  claim every method except [set_time] { @time == old @time }
  claim every method {
    @disk.size == old @disk.size and @block_size == old @block_size
  }

// A file's bytes are at `start..end`. Its runway is the whole blocks that are set aside after them.
pub data Status {
  start: Size,
  end: Size,
  piece_count: Size,
  runway: Piece?,
  goal_blocks: Size,  // The size of runway that suits its pace. It never has a larger one.
}

// These add up to the number of blocks in the volume.
pub data Usage { data_blocks: Size, runway_blocks: Size, free_blocks: Size }

// Makes an empty volume, whose blocks are all kept in memory.
pub fn Volume.new(block_count: Size, block_size: BlockSize = 4096) -> Volume {
  claim result.block_size == block_size and result.disk.size == block_count * block_size
  claim every id: FileId { result.contents(id) is none }

  disk = List.filled(block_count * block_size, u8(0))
  round_end = pace.round_length(block_count, 0) * block_size
  Volume { block_size, free: FreeSpace(disk.size), disk, round_end }
}

// Makes an empty file, which takes no blocks until it's appended to.
pub fn Volume.create(edit self, name: Str) -> FileId fails Problem {
  claim succeeds == ((old self).find(name) is none)
  claim if succeeds {
    (old self).contents(result) is none
      and @contents(result) == Contents { start: 0, history: [], times: [], last_append: 0 }
      and @changed_only(result, old self)
  } else {
    @changed_only(none, old self)
  }

  claim every id: FileId { @runway_of(id) == (old self).runway_of(id) }

  key = @files.add(name, File()) else fail Problem.name_taken
  FileId { key }
}

pub fn Volume.find(self, name: Str) -> FileId? { FileId { key: try @files.find(name) } }

// Lists the files' names, in no particular order.
pub fn Volume.names(self) -> List<Text> { @files.by_id.ids().map(key => copy @files.name_of(key)) }

// Deletes a file, and frees its blocks and its name.
pub fn Volume.remove(edit self, id: FileId) fails Problem {
  claim terminates
  claim succeeds == ((old self).contents(id) is not none)
  claim @contents(id) is none and @changed_only(id, old self)
  claim every other: FileId {
    other == id or @runway_of(other) == (old self).runway_of(other)
  }

  spec before = @files.by_id
  var file = @files.remove(id.key) else fail Problem.no_such_file
  prove identical(@files.by_id.values, before.values.swap_removed(before.position_of(id.key)))

  if file.start < file.end { @used -= file.space_before(file.end, @block_size) }
  file.drop_front(edit @free, file.end, @block_size)
  @goals -= file.goal
  _ = @awake.swap_remove(id.key)
  if file.queued_at is some(time) { _ = @idle_queue.remove(time) }
  if file.timeline.oldest() is some(time) { _ = @by_age.remove((time, id.key.number())) }
  @first_frees.set(id.key, none)
}

pub fn Volume.status(self, id: FileId) -> Status fails Problem {
  claim succeeds == (@contents(id) is not none)
  claim if succeeds {
    @contents(id) is some(file) and result.start == file.start and result.end == file.history.size
  }

  claim if succeeds {
    (result.runway?.size else 0) == @runway_of(id) <= result.goal_blocks * @block_size
  }

  claim if succeeds and result.runway is some(runway) {
    runway.offset >= result.end and @has_piece(id, runway)
  }

  file = @files.get(id.key) else fail Problem.no_such_file
  Status {
    start: file.start,
    end: file.end,
    piece_count: file.layout.pieces.size,
    runway: file.runway(@block_size),
    goal_blocks: file.goal,
  }
}

// Counts the blocks of each kind.
pub fn Volume.usage(self) -> Usage {
  claim result.data_blocks == @data_size() / @block_size
  claim result.free_blocks + result.runway_blocks <= (@disk.size - @data_size()) / @block_size

  proof space_is_data_or_spare(self)
  Usage {
    data_blocks: @used / @block_size,
    runway_blocks: (@disk.size - @used - @free.total) / @block_size,
    free_blocks: @free.total / @block_size,
  }
}

// Adds all of `bytes` to the end of a file, or none of them. Returns the offset where they start.
pub fn Volume.append(edit self, id: FileId, bytes: [u8]) -> ignorable Size fails Problem {
  spec ends_round = (old self).would_end_round(id, bytes.size)

  claim terminates

  // It's refused only if the data can't fit, and only after every runway has been reclaimed.
  claim succeeds == (old self).could_hold(id, bytes.size)
  claim if (old self).contents(id) is none { identical(self, old self) }
  claim if fails and (old self).contents(id) is not none { fails :no_space }
  claim if fails :no_space {
    every other: FileId { @runway_of(other) == 0 }
  }

  // It adds the bytes at the offset that it returns, and changes no other byte of any file.
  claim if succeeds {
    (old self).contents(id) is some(was) and result == was.history.size
  }

  claim if succeeds and bytes.size > 0 {
    @only_appended(id, bytes, old @time, old self)
  } else {
    @changed_only(none, old self)
  }

  claim if succeeds {
    @held_size() == (old self).held_size() + bytes.size
      and @disk.size - @data_size() == (old self).spare_with(id, bytes.size)
  }

  // Another file loses its runway just when those of all the idler files wouldn't be enough.
  // Otherwise it keeps all of it, unless a round ends and its goal shrinks.
  claim every other: FileId {
    if succeeds and other != id and @files.get(other.key) is some(file) {
      @runway_of(other)
        == if (old self).needs_runway_of(other, id, bytes.size) {
          0
        } else if not ends_round {
          (old self).runway_of(other)
        } else {
          min((old self).runway_of(other), file.goal * @block_size)
        }
    }
  }

  // A new runway is as large as the goal, unless its gap ends first or the round does.
  claim if succeeds and bytes.size > (old self).files.at(id.key).room and not ends_round {
    @files.at(id.key).has_full_runway(@free, @block_size)
  }

  // If it ends a round, there's space for every file's goal at once.
  claim if succeeds and bytes.size > 0 and ends_round { @can_meet_every_goal() }

  @append_with_time(id, bytes, @time)
}

// Appends bytes that get `time` in place of the present time. It can't be in the future, or earlier
// than a byte that the file still holds. This isn't a parameter of `append` with a default, since a
// port that shares a volume would make every caller pass it.
pub fn Volume.append_with_time(edit self, id: FileId, bytes: [u8], time: Int) -> ignorable Size
    fails Problem {
  spec is_allowed = (old self).allows_time(id, bytes.size, time)
  spec ends_round = (old self).would_end_round(id, bytes.size)

  claim terminates

  // A refusal for its file or its time changes nothing at all.
  claim if not is_allowed { identical(self, old self) }

  // Otherwise it's refused only if the data can't fit, and only after every runway has been
  // reclaimed.
  claim succeeds == (is_allowed and (old self).could_hold(id, bytes.size))
  claim if fails and is_allowed { fails :no_space }
  claim if fails :no_space {
    every other: FileId { @runway_of(other) == 0 }
  }

  // It adds the bytes at the offset that it returns, and changes no other byte of any file.
  claim if succeeds {
    (old self).contents(id) is some(was) and result == was.history.size
  }

  claim if succeeds and bytes.size > 0 {
    @only_appended(id, bytes, time, old self)
  } else {
    @changed_only(none, old self)
  }

  claim if succeeds {
    @held_size() == (old self).held_size() + bytes.size
      and @disk.size - @data_size() == (old self).spare_with(id, bytes.size)
  }

  // Another file loses its runway just when those of all the idler files wouldn't be enough.
  // Otherwise it keeps all of it, unless a round ends and its goal shrinks.
  claim every other: FileId {
    if succeeds and other != id and @files.get(other.key) is some(file) {
      @runway_of(other)
        == if (old self).needs_runway_of(other, id, bytes.size) {
          0
        } else if not ends_round {
          (old self).runway_of(other)
        } else {
          min((old self).runway_of(other), file.goal * @block_size)
        }
    }
  }

  // A new runway is as large as the goal, unless its gap ends first or the round does.
  claim if succeeds and bytes.size > (old self).files.at(id.key).room and not ends_round {
    @files.at(id.key).has_full_runway(@free, @block_size)
  }

  // If it ends a round, there's space for every file's goal at once.
  claim if succeeds and bytes.size > 0 and ends_round { @can_meet_every_goal() }

  // The present time is always allowed, so most appends needn't look at the timeline.
  if time != @time { @check_time(id, bytes.size, time) }
  edit file = @files.get(id.key) else fail Problem.no_such_file
  offset = file.end
  proof room_is_enough(old self, id, bytes.size)
  if bytes.is_empty() { return offset }

  // This file's last mark won't have the present time, so its next append has to look.
  if time < @time { @time_began = @traffic + bytes.size }

  if bytes.size <= file.room {
    @used += file.space_needed(bytes.size, @block_size)
    file.write(edit @disk, bytes)
    proof write_spares_others(old self, id.key, file, @disk)
    file.timeline.extend(offset, bytes.size, time, is_marked: file.last_append >= @time_began)
    file.last_append = @traffic
    @traffic += bytes.size
  } else {
    @make_space(id, bytes.size)
    @append_past_runway(id, bytes, time)
  }

  if @traffic >= @round_end { @end_round() }
  offset
}

// Forgets the bytes before `offset`, and frees the blocks that held nothing else. The rest keep
// their offsets. It does nothing if those bytes have been dropped already.
pub fn Volume.drop_front(edit self, id: FileId, offset: Int) fails Problem {
  spec before = (old self).files.get(id.key)

  claim terminates
  claim succeeds == (before is some(file) and offset <= file.end)
  claim @disk == old @disk
  claim if succeeds {
    (old self).contents(id) is some(was)
      and @contents(id) == Contents { ..was, start: max(was.start, offset) }
      and @changed_only(id, old self)
  } else {
    @changed_only(none, old self)
  }

  claim if succeeds and before is some(was) {
    @files.get(id.key) is some(now)
      and now.start == max(was.start, offset)
      and now.end == was.end
      and if now.start < now.end { now.layout.agrees_from(now.start, was.layout) }
  }

  // The file keeps its runway, unless it has no bytes left.
  claim @runway_of(id)
    == if before is some(file) and offset == file.end { 0 } else { (old self).runway_of(id) }
  claim every key: Id<File> {
    key == id.key or identical(@files.get(key), (old self).files.get(key))
  }

  // The sums over all of the files change as this one does.
  claim if succeeds and before is some(was) {
    @held_size() == (old self).held_size() - max(offset - was.start, 0)
  }

  claim every cutoff: Int {
    if before is some(was) and offset <= was.start_after_expiring(cutoff) {
      @data_size_after_expiring(cutoff) == (old self).data_size_after_expiring(cutoff)
    }
  }

  edit file = @files.get(id.key) else fail Problem.no_such_file
  if offset > file.end { fail Problem.past_end(file.end) }
  if offset <= file.start { return }

  was_oldest = file.timeline.oldest()
  @used -= file.space_before(offset, @block_size)
  file.drop_front(edit @free, offset, @block_size)
  file.timeline.drop_front(offset, file.end)
  if file.timeline.oldest() == was_oldest { return }

  if was_oldest is some(time) { _ = @by_age.remove((time, id.key.number())) }
  if file.timeline.oldest() is some(time) { _ = @by_age.put((time, id.key.number()), id.key) }
}

// Returns a copy of the bytes in `from..to`.
pub fn Volume.read(self, id: FileId, from: Int, to: Int) -> List<u8> fails Problem {
  claim terminates
  claim succeeds == @has_range(id, from, to)
  claim if succeeds {
    @contents(id) is some(file) and result == file.history[from..to]
  }

  var bytes = List<u8>()
  for piece in @walk(id, from, to) {
    invariant bytes == @files.at(id.key).history[from.._rest.offset]

    proof piece_holds_history(self, id.key, piece)
    bytes.extend(@bytes_in(piece))
  }

  bytes
}

// Lends `visit` the bytes in `from..to`, a piece at a time and without copying them.
pub fn Volume.scan<E>(self, id: FileId, from: Int, to: Int, visit: fn([u8]) fails E)
    fails E | Problem {
  for piece in @walk(id, from, to) { visit(@bytes_in(piece)) }
}

// Says where `from..to` is on the disk. Reading it takes one seek for each piece.
pub fn Volume.pieces(self, id: FileId, from: Int, to: Int) -> List<Piece> fails Problem {
  claim terminates
  claim succeeds == @has_range(id, from, to)
  claim if succeeds {
    @contents(id) is some(file)
      and result.flat_map(piece => @disk_at(piece)) == file.history[from..to]
  }

  claim if succeeds {
    every piece in result { @has_piece(id, piece) and piece.end_offset() <= to }
  }

  var pieces = List<Piece>()
  for piece in @walk(id, from, to) {
    invariant every done in pieces { @has_piece(id, done) and done.end_offset() <= to }
    invariant from <= _rest.offset
      and _rest.to == to
      and identical(_rest.layout, @files.at(id.key).layout)
    invariant pieces.flat_map(done => @disk_at(done))
      == @files.at(id.key).history[from.._rest.offset]

    proof piece_holds_history(self, id.key, piece)
    pieces.push(piece)
  }

  pieces
}

fn Volume.walk(self, id: FileId, from: Int, to: Int) -> layout.Walk fails Problem {
  claim succeeds == @has_range(id, from, to)
  claim if succeeds {
    identical(result.layout, @files.at(id.key).layout) and result.offset == from and result.to == to
  }

  file = @files.get(id.key) else fail Problem.no_such_file
  if to < from { fail Problem.backward_range }
  if from < file.start { fail Problem.before_start(file.start) }
  if to > file.end { fail Problem.past_end(file.end) }
  file.layout.walk(from, to)
}

fn Volume.bytes_in(self, piece: Piece) -> [u8] { @disk[piece.address..piece.address + piece.size] }

// Appends bytes that the file has no room for, and gives it a new runway after them.
fn Volume.append_past_runway(edit self, id: FileId, bytes: [u8], time: Int) {
  proved require @is_ready_to_grow(id, bytes.size) and @allows_time(id, bytes.size, time)
  proved require time == @time or @traffic < @time_began
  claim @only_appended(id, bytes, time, old self) and @traffic == old @traffic + bytes.size
  claim every other: FileId {
    other == id or @runway_of(other) == (old self).runway_of(other)
  }

  claim @files.at(id.key).has_full_runway(@free, @block_size)
  claim @held_size() == (old self).held_size() + bytes.size
  claim @disk.size - @data_size() == (old self).spare_with(id, bytes.size)

  edit file = @files.at(id.key)
  if file.start == file.end {
    _ = @awake.add(id.key)
    _ = @by_age.put((time, id.key.number()), id.key)
    is_listed = @first_frees.get(id.key) is some(listed) and listed <= time
    if not is_listed { @first_frees.set(id.key, time) }
  }

  file.timeline.extend(file.end, bytes.size, time)
  @used += file.space_needed(bytes.size, @block_size)
  old_goal = file.goal
  file.grow_and_write(edit @free, edit @disk, bytes, @block_size)
  @goals += file.goal - old_goal
  proof write_spares_others(old self, id.key, file, @disk)
  file.last_append = @traffic
  if file.queued_at is none {
    file.queued_at = @traffic
    _ = @idle_queue.put(@traffic, id.key)
  }

  @traffic += bytes.size
}

// The rest of this file defines the terms that the claims use, and isn't compiled.

// What claims take a file to be. Its history is all that was ever appended, dropped or not, and
// `times` has the time of each of those bytes.
pub spec data Contents { start: Int, history: List<u8>, times: List<Int>, last_append: Int }

pub spec fn Volume.contents(self, id: FileId) -> Contents? {
  file = try @files.get(id.key)
  Contents {
    start: file.start,
    history: file.history,
    times: file.timeline.times,
    last_append: file.last_append,
  }
}

// The size of a file's runway, in bytes.
pub spec fn Volume.runway_of(self, id: FileId) -> Int {
  if @files.get(id.key) is some(file) { file.runway_size(@block_size) } else { 0 }
}

// Whether the disk is large enough for every file's data, if one had `size` more bytes.
pub spec fn Volume.could_hold(self, id: FileId, size: Size) -> Bool {
  @files.get(id.key) is some(file) and @data_size() + file.growth(size, @block_size) <= @disk.size
}

// The size of the blocks that hold data.
spec fn Volume.data_size(self) -> Int {
  @files.by_id.values.sum(file => file.data_size(@block_size))
}

// Whether it holds as many bytes as it did `before`, in as many blocks.
spec fn Volume.has_totals_of(self, before: Volume) -> Bool {
  @held_size() == before.held_size() and @data_size() == before.data_size()
}

// Whether a file exists and has all of `from..to`.
pub spec fn Volume.has_range(self, id: FileId, from: Int, to: Int) -> Bool {
  @contents(id) is some(file) and file.start <= from <= to <= file.history.size
}

spec fn Volume.has_piece(self, id: FileId, piece: Piece) -> Bool {
  @files.get(id.key) is some(file) and file.layout.has_piece(piece)
}

// What the disk has where `piece` is, or nothing if that's outside it.
spec fn Volume.disk_at(self, piece: Piece) -> [u8] {
  if piece.address + piece.size <= @disk.size {
    @disk[piece.address..piece.address + piece.size]
  } else {
    []
  }
}

// Whether no file but `id` has been made, removed, appended to or dropped from since `before`.
pub spec fn Volume.changed_only(self, id: FileId?, before: Volume) -> Bool {
  every other: FileId { other == id or @contents(other) == before.contents(other) }
}

// Whether all that has happened since `before` is that `id` got `bytes` of the time `time`, and so
// is the least idle.
pub spec fn Volume.only_appended(self, id: FileId, bytes: [u8], time: Int, before: Volume) -> Bool {
  before.contents(id) is some(was)
    and @contents(id) == Contents {
      start: was.start,
      history: was.history + bytes,
      times: was.times + repeated(time, bytes.size),
      last_append: before.traffic,
    }
    and @changed_only(id, before)
}
