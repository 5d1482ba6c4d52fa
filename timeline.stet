// Keeps the time of each of a file's bytes. Those that it still holds are in order of time, but
// once it has been emptied, it may go on from an earlier one.

// The bytes from `offset` up to the next mark, or else the file's end, have the time `time`.
data Mark { time: Int, offset: Size }

// Has a mark for each time of which the file still holds a byte. It leaves the file to keep its
// own end, so some calls have to be given that.
pub type Timeline {
  marks: Deque<Mark> = Deque(),
  marks_cut: Size = 0,  // How many have been cut off the front since `marks` was last shrunk.

  // The time of the newest byte that has been dropped.
  pub readonly newest_dropped: Int? = none,

  // The time of every byte that was ever appended. Only proofs have this.
  pub readonly times: ProofOnly<List<Int>> = proof_only([]),
}
  claim 0 <= @start() <= @times.size
  claim never_go_back(@times, @start()) and @has_right_marks()
  claim @has_right_newest_dropped()

pub fn Timeline.new() -> Timeline {
  claim result.times == [] and result.start() == 0

  Timeline {}
}

// Returns the time of the first byte still held, or none if there isn't one.
pub fn Timeline.oldest(self) -> Int? {
  claim result == @times.get(@start())

  @marks.first()?.time
}

// Returns the time of the last byte still held, or none if there isn't one.
pub fn Timeline.newest(self) -> Int? {
  claim result == if @start() < @times.size { @times.last() } else { none }
  claim every offset in @start()..@times.size { result is some(time) and @times[offset] <= time }

  @marks.last()?.time
}

// Returns the offset of the first byte still held whose time is `time` or later, or else `end`.
pub fn Timeline.offset_of(self, time: Int, end: Size) -> Size {
  proved require end == @times.size
  claim result == max(@start(), end_before(@times, time))

  var low = 0, high = @marks.size
  while low < high {
    invariant low == 0 or @marks[low - 1].time < time
    invariant high == @marks.size or @marks[high].time >= time

    middle = (low + high) / 2
    if @marks[middle].time < time { low = middle + 1 } else { high = middle }
  }

  proof marks_ascend(self, low - 1)
  @marks.get(low)?.offset else end
}

// Returns the time of a byte that's still held.
pub fn Timeline.time_at(self, offset: Size) -> Int {
  proved require @start() <= offset < @times.size
  claim result == @times[offset]

  var low = 0, high = @marks.size
  while high - low > 1 {
    invariant @marks[low].offset <= offset < @end_of_mark(high - 1)

    middle = (low + high) / 2
    if @marks[middle].offset <= offset { low = middle } else { high = middle }
  }

  proof marks_ascend(self, low - 1)
  @marks[low].time
}

// Records that `size` bytes were appended at `offset`. If the caller knows that the last mark
// already has their time, this is inlined to nothing.
pub inline fn Timeline.extend(
  edit self,
  offset: Size,
  size: Size,
  time: Int,
  is_marked: Bool = false,
) {
  proved require offset == @times.size and size > 0
  proved require if @start() < offset { @times[offset - 1] <= time }
  proved require if is_marked { @start() < offset and @times.last() == time }
  claim @times == old @times + repeated(time, size) and @start() == (old self).start()

  if not is_marked and @newest() != time { @marks.push_back(Mark { time, offset }) }
  @times = proof_only(@times + repeated(time, size))
}

// Forgets the times of the bytes before `offset`, apart from the newest.
pub fn Timeline.drop_front(edit self, offset: Size, end: Size) {
  proved require @start() <= offset <= end and end == @times.size
  claim @start() == offset and @times == old @times

  // Emptying or removing a file doesn't cost a step for each of its times.
  if offset == end and @newest() is some(newest) {
    @newest_dropped = max(newest, @newest_dropped else newest)
    @marks_cut += @marks.size
    @marks.clear()
  }

  while @marks.first() is some(first) and first.offset < offset {
    decreases offset - @start()
    invariant @has_right_marks() and (old self).start() <= @start() <= offset
    invariant @has_right_newest_dropped()

    @newest_dropped = max(first.time, @newest_dropped else first.time)
    if offset < (@marks.get(1)?.offset else end) {
      @marks[0].offset = offset
    } else {
      @marks.pop_front()
      @marks_cut += 1
    }
  }

  // A Deque keeps its memory. Waiting for this many cuts makes the cost of each one constant.
  if @marks_cut > @marks.size + 8 {
    @marks.shrink_to_fit()
    @marks_cut = 0
  }
}

// The rest of this file defines the terms that the claims use, and isn't compiled.

// The offset of the first byte still held, or else the file's end.
pub spec fn Timeline.start(self) -> Int { @end_of_mark(-1) }

spec fn Timeline.end_of_mark(self, i: Int) -> Int { @marks.get(i + 1)?.offset else @times.size }

// Whether each mark has some bytes, and the first and last of those have its time.
spec fn Timeline.has_right_marks(self) -> Bool {
  every i in 0..@marks.size {
    @marks[i].offset < @end_of_mark(i) <= @times.size
      and @times[@marks[i].offset] == @marks[i].time
      and @times[@end_of_mark(i) - 1] == @marks[i].time
  }
}

// Whether `newest_dropped` is the greatest of the dropped bytes' times.
pub spec fn Timeline.has_right_newest_dropped(self) -> Bool {
  newest = @newest_dropped else return @start() == 0
  0 <= @start() <= @times.size
    and (any offset in 0..@start() { @times[offset] == newest })
    and every offset in 0..@start() { @times[offset] <= newest }
}

// Whether the times from the offset `start` on are in order.
pub spec fn never_go_back(times: [Int], start: Int) -> Bool {
  opaque

  every j in 0..times.size {
    every i in 0..j { i < start or times[i] <= times[j] }
  }
}

// The offset just after a file's last byte, dropped or not, that's from before `time`.
pub spec fn end_before(times: [Int], time: Int) -> Int {
  opaque

  claim 0 <= result <= times.size
  claim every offset in result..times.size { times[offset] >= time }
  claim every start: Int {
    if never_go_back(times, start) {
      every offset in 0..result { offset < start or times[offset] < time }
    }
  }

  (times.find_last_where(other => other < time) else -1) + 1
}

pub spec fn repeated(time: Int, count: Int) -> List<Int> {
  opaque

  decreases count
  claim result.size == max(count, 0)
  claim every i in 0..result.size { result[i] == time }

  if count <= 0 { [] } else { repeated(time, count - 1) + [time] }
}

proof fn marks_ascend(timeline: Timeline, i: Int) {
  require -1 <= i < timeline.marks.size
  decreases i + 1
  claim timeline.end_of_mark(i) > timeline.start() + i or i == -1

  if i >= 0 { marks_ascend(timeline, i - 1) }
}
