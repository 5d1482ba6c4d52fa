// Says when each of a file's bytes was appended.

// The bytes from `offset` up to the next mark, or else the file's end, were appended at `time`.
data Mark { time: Int, offset: Size }

// Has a mark for each time of which the file still holds a byte. It leaves the file to keep its
// own end, so some calls have to be given that.
pub type Timeline {
  marks: Deque<Mark> = Deque(),
  marks_cut: Size = 0,  // How many have been cut off the front since `marks` was last shrunk.

  // The time of the newest byte that has been dropped.
  pub readonly newest_dropped: Int? = none,
}

pub fn Timeline.new() -> Timeline { Timeline {} }

// Returns the time of the first byte still held, or none if there isn't one.
pub fn Timeline.oldest(self) -> Int? { @marks.first()?.time }

// Returns the offset of the first byte still held whose time is `time` or later, or else `end`.
pub fn Timeline.offset_of(self, time: Int, end: Size) -> Size {
  var low = 0, high = @marks.size
  while low < high {
    middle = (low + high) / 2
    if @marks[middle].time < time { low = middle + 1 } else { high = middle }
  }

  @marks.get(low)?.offset else end
}

// Records that the bytes from `offset` on were appended at `time`.
pub fn Timeline.extend(edit self, offset: Size, time: Int) {
  if @marks.last()?.time != time { @marks.push_back(Mark { time, offset }) }
}

// Forgets the times of the bytes before `offset`, apart from the newest.
pub fn Timeline.drop_front(edit self, offset: Size, end: Size) {
  while @marks.first() is some(first) and first.offset < offset {
    @newest_dropped = first.time
    if offset < (@marks.get(1)?.offset else end) {
      @marks[0].offset = offset
    } else {
      @marks.pop_front()
      @marks_cut += 1
    }
  }

  // A Deque keeps its memory. Waiting for this many cuts makes the cost of each one constant.
  if @marks_cut > @marks.size + 8 {
    @marks.shrink_to_fit()
    @marks_cut = 0
  }
}
