// Worked examples of the calls that go by time.
import runway { FileId, Offsets, Usage, Volume }

// Makes a volume of 20 blocks of 4 bytes, with three empty files.
fn three_files() -> (Volume, FileId, FileId, FileId) {
  var volume = Volume(20, block_size: 4)
  (a, b, c) = (volume.create("a"), volume.create("b"), volume.create("c"))
  (volume, a, b, c)
}

fn bytes(size: Size) -> Text { "x".repeat(size) }

fn append_at(edit volume: Volume, time: Int, log: FileId, size: Size) {
  volume.set_time(time)
  volume.append(log, bytes(size))
}

fn offsets(from: Size, to: Size) -> Offsets { Offsets { from, to } }

fn held(volume: Volume, log: FileId) -> Offsets {
  status = volume.status(log)
  Offsets { from: status.start, to: status.end }
}

fn usage(data_blocks: Size, runway_blocks: Size, free_blocks: Size) -> Usage {
  Usage { data_blocks, runway_blocks, free_blocks }
}

// Gives a file 3 bytes of time 5, 6 of time 7 and 2 of time 9.
fn append_at_three_times(edit volume: Volume, log: FileId) {
  append_at(edit volume, 5, log, 3)
  append_at(edit volume, 7, log, 4)
  volume.set_time(7)
  expect volume.set_time(6) fails :past_time(7)
  volume.append(log, bytes(2))
  append_at(edit volume, 9, log, 2)
}

test "a span is the bytes of its times, or is empty at the first later byte" {
  var (volume, a, b, _) = three_files()
  expect volume.now() == 0 and volume.oldest_time() is none
  append_at_three_times(edit volume, a)
  expect volume.now() == 9 and volume.oldest_time() == 5
  expect volume.span(a, 5, 7) == offsets(0, 3)
  expect volume.span(a, 6, 9) == offsets(3, 9)
  expect volume.span(a, 8, 9) == offsets(9, 9)
  expect volume.span(a, 7, 7) == offsets(3, 3)
  expect volume.span(a, -1, 100) == offsets(0, 11)
  expect volume.span(a, 10, 20) == offsets(11, 11)
  expect volume.span(a, 9, 7) fails :backward_range
  expect volume.span(b, 0, 100) == offsets(0, 0)
}

test "a span is refused if the file has lost a byte of its first time or later" {
  var (volume, a, _, _) = three_files()
  append_at_three_times(edit volume, a)
  volume.drop_front(a, 4)
  expect volume.span(a, 7, 9) fails :dropped(7)
  expect volume.span(a, 0, 5) fails :dropped(7)
  expect volume.span(a, 5, 0) fails :backward_range
  expect volume.span(a, 8, 10) == offsets(9, 11)
  expect volume.oldest_time() == 7

  volume.remove(a)
  expect volume.span(volume.create("a"), 0, 100) == offsets(0, 0)
  expect volume.oldest_time() is none
}

test "a file that's emptied and appended to at the same time has still lost bytes of that time" {
  var (volume, a, _, _) = three_files()
  append_at(edit volume, 1, a, 3)
  volume.drop_front(a, 3)
  volume.append(a, bytes(2))
  expect volume.span(a, 1, 2) fails :dropped(1)
  expect volume.span(a, 2, 3) == offsets(5, 5)
}

test "an empty or refused append leaves no trace in time" {
  var (volume, a, _, _) = three_files()
  append_at(edit volume, 1, a, 2)
  append_at(edit volume, 2, a, 0)
  expect append_at(edit volume, 3, a, 100) fails :no_space
  volume.drop_front(a, 2)
  expect volume.span(a, 2, 4) == offsets(2, 2)
}

test "expiring drops every file's bytes of earlier times, and the emptied files remain" {
  var (volume, a, b, c) = three_files()
  append_at(edit volume, 1, a, 6)
  append_at(edit volume, 1, b, 2)
  append_at(edit volume, 2, a, 4)
  expect volume.expire(3) fails :future_cutoff(2)
  expect volume.expire(1) == 0
  expect volume.expire(2) == 8
  expect held(volume, a) == offsets(6, 10) and held(volume, b) == offsets(2, 2)
  expect volume.usage() == usage(2, 0, 18)
  expect volume.span(b, 2, 3) == offsets(2, 2)
  expect volume.span(b, 1, 3) fails :dropped(1)
  expect volume.span(c, 1, 3) == offsets(0, 0)
}
