// Worked examples of the calls that go by time.
import runway { FileId, Offsets, Volume }

// Makes a volume of 20 blocks of 4 bytes, with three empty files.
fn three_files() -> (Volume, FileId, FileId, FileId) {
  var volume = Volume(20, block_size: 4)
  (a, b, c) = (volume.create("a"), volume.create("b"), volume.create("c"))
  (volume, a, b, c)
}

fn bytes(size: Size) -> Text { "x".repeat(size) }

fn append_at(edit volume: Volume, time: Int, log: FileId, size: Size) {
  volume.set_time(time)
  volume.append(log, bytes(size))
}

fn offsets(from: Size, to: Size) -> Offsets { Offsets { from, to } }

// Gives a file 3 bytes of time 5, 6 of time 7 and 2 of time 9.
fn append_at_three_times(edit volume: Volume, log: FileId) {
  append_at(edit volume, 5, log, 3)
  append_at(edit volume, 7, log, 4)
  volume.set_time(7)
  expect volume.set_time(6) fails :past_time(7)
  volume.append(log, bytes(2))
  append_at(edit volume, 9, log, 2)
}

test "a span is the bytes of its times, or is empty at the first later byte" {
  var (volume, a, b, _) = three_files()
  expect volume.now() == 0
  append_at_three_times(edit volume, a)
  expect volume.now() == 9
  expect volume.span(a, 5, 7) == offsets(0, 3)
  expect volume.span(a, 6, 9) == offsets(3, 9)
  expect volume.span(a, 8, 9) == offsets(9, 9)
  expect volume.span(a, 7, 7) == offsets(3, 3)
  expect volume.span(a, -1, 100) == offsets(0, 11)
  expect volume.span(a, 10, 20) == offsets(11, 11)
  expect volume.span(a, 9, 7) fails :backward_range
  expect volume.span(b, 0, 100) == offsets(0, 0)
}

test "a span is refused if the file has lost a byte of its first time or later" {
  var (volume, a, _, _) = three_files()
  append_at_three_times(edit volume, a)
  volume.drop_front(a, 4)
  expect volume.span(a, 7, 9) fails :dropped(7)
  expect volume.span(a, 0, 5) fails :dropped(7)
  expect volume.span(a, 5, 0) fails :backward_range
  expect volume.span(a, 8, 10) == offsets(9, 11)

  volume.remove(a)
  expect volume.span(volume.create("a"), 0, 100) == offsets(0, 0)
}

test "a file that's emptied and appended to at the same time has still lost bytes of that time" {
  var (volume, a, _, _) = three_files()
  append_at(edit volume, 1, a, 3)
  volume.drop_front(a, 3)
  volume.append(a, bytes(2))
  expect volume.span(a, 1, 2) fails :dropped(1)
  expect volume.span(a, 2, 3) == offsets(5, 5)
}

test "an empty or refused append leaves no trace in time" {
  var (volume, a, _, _) = three_files()
  append_at(edit volume, 1, a, 2)
  append_at(edit volume, 2, a, 0)
  expect append_at(edit volume, 3, a, 100) fails :no_space
  volume.drop_front(a, 2)
  expect volume.span(a, 2, 4) == offsets(2, 2)
}
