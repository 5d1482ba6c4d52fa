// Worked examples of the calls that go by time.
import runway { Appended, FileId, Offsets, Volume }
import ./small_helpers { three_files, usage }

fn bytes(size: Size) -> Text { "x".repeat(size) }

fn append_at(edit volume: Volume, time: Int, log: FileId, size: Size) {
  volume.set_time(time)
  volume.append(log, bytes(size))
}

fn offsets(from: Size, to: Size) -> Offsets { Offsets { from, to } }

fn held(volume: Volume, log: FileId) -> Offsets {
  status = volume.status(log)
  Offsets { from: status.start, to: status.end }
}

// Gives a file 3 bytes of time 5, 6 of time 7 and 2 of time 9.
fn append_at_three_times(edit volume: Volume, log: FileId) {
  append_at(edit volume, 5, log, 3)
  append_at(edit volume, 7, log, 4)
  volume.set_time(7)
  expect volume.set_time(6) fails :past_time(7)
  volume.append(log, bytes(2))
  append_at(edit volume, 9, log, 2)
}

test "a span is the bytes of its times, or is empty at the first later byte" {
  var (volume, a, b, _) = three_files(block_count: 20)
  expect volume.now() == 0 and volume.oldest_time() is none
  append_at_three_times(edit volume, a)
  expect volume.now() == 9 and volume.oldest_time() == 5
  expect volume.span(a, 5, 7) == offsets(0, 3)
  expect volume.span(a, 6, 9) == offsets(3, 9)
  expect volume.span(a, 8, 9) == offsets(9, 9)
  expect volume.span(a, 7, 7) == offsets(3, 3)
  expect volume.span(a, -1, 100) == offsets(0, 11)
  expect volume.span(a, 10, 20) == offsets(11, 11)
  expect volume.span(a, 9, 7) fails :backward_range
  expect volume.span(b, 0, 100) == offsets(0, 0)
}

test "a span is refused if the file has lost a byte of its first time or later" {
  var (volume, a, _, _) = three_files(block_count: 20)
  append_at_three_times(edit volume, a)
  volume.drop_front(a, 4)
  expect volume.span(a, 7, 9) fails :dropped(7)
  expect volume.span(a, 0, 5) fails :dropped(7)
  expect volume.span(a, 5, 0) fails :backward_range
  expect volume.span(a, 8, 10) == offsets(9, 11)
  expect volume.oldest_time() == 7

  volume.remove(a)
  expect volume.span(volume.create("a"), 0, 100) == offsets(0, 0)
  expect volume.oldest_time() is none
}

test "a file that's emptied and appended to at the same time has still lost bytes of that time" {
  var (volume, a, _, _) = three_files(block_count: 20)
  append_at(edit volume, 1, a, 3)
  volume.drop_front(a, 3)
  volume.append(a, bytes(2))
  expect volume.span(a, 1, 2) fails :dropped(1)
  expect volume.span(a, 2, 3) == offsets(5, 5)
}

test "an empty or refused append leaves no trace in time" {
  var (volume, a, _, _) = three_files(block_count: 20)
  append_at(edit volume, 1, a, 2)
  append_at(edit volume, 2, a, 0)
  expect append_at(edit volume, 3, a, 100) fails :no_space
  volume.drop_front(a, 2)
  expect volume.span(a, 2, 4) == offsets(2, 2)
}

test "expiring drops every file's bytes of earlier times, and the emptied files remain" {
  var (volume, a, b, c) = three_files(block_count: 20)
  append_at(edit volume, 1, a, 6)
  append_at(edit volume, 1, b, 2)
  append_at(edit volume, 2, a, 4)
  expect volume.expire(3) fails :future_cutoff(2)
  expect volume.expire(1) == 0
  expect volume.expire(2) == 8
  expect held(volume, a) == offsets(6, 10) and held(volume, b) == offsets(2, 2)
  expect volume.usage() == usage(2, 0, 18)
  expect volume.span(b, 2, 3) == offsets(2, 2)
  expect volume.span(b, 1, 3) fails :dropped(1)
  expect volume.span(c, 1, 3) == offsets(0, 0)
}

// Fills 17 of the 20 blocks over four times, and sets the time to 5. Returns the first file too.
fn nearly_full() -> (Volume, FileId) {
  var (volume, a, b, c) = three_files(block_count: 20)
  append_at(edit volume, 1, a, 4)
  append_at(edit volume, 2, a, 4)
  append_at(edit volume, 2, b, 4)
  append_at(edit volume, 3, b, 8)
  append_at(edit volume, 4, c, 48)
  volume.set_time(5)
  expect volume.usage() == usage(17, 0, 3)
  (volume, a)
}

test "a rolling append drops nothing while a tenth is spare, and then makes a fifth spare" {
  var (volume, a) = nearly_full()
  expect volume.append_rolling(a, bytes(4), 5) == Appended { offset: 8, dropped: 0 }
  expect volume.usage() == usage(18, 1, 1)
  expect volume.append_rolling(a, bytes(4), 5) == Appended { offset: 12, dropped: 12 }
  expect volume.usage() == usage(16, 0, 4) and volume.oldest_time() == 3
}

test "a rolling append fills the volume, and is then refused, before it drops a protected byte" {
  var (volume, a) = nearly_full()
  expect volume.append_rolling(a, bytes(8), 2) == Appended { offset: 8, dropped: 4 }
  expect volume.append_rolling(a, bytes(8), 2) == Appended { offset: 16, dropped: 0 }
  expect volume.usage() == usage(20, 0, 0)
  expect volume.append_rolling(a, "", 5) == Appended { offset: 24, dropped: 0 }
  expect volume.append_rolling(a, bytes(1), 2) fails :no_space
  expect volume.append_rolling(a, bytes(1), 6) fails :future_cutoff(5)
  expect volume.oldest_time() == 2
}

test "a rolling append drops nothing if dropping all that it may wouldn't be enough" {
  var (volume, a) = nearly_full()
  expect volume.append_rolling(a, bytes(33), 4) fails :no_space
  expect volume.usage() == usage(17, 0, 3) and volume.oldest_time() == 1
  expect volume.append_rolling(a, bytes(32), 4) == Appended { offset: 8, dropped: 20 }
  expect volume.usage() == usage(20, 0, 0) and volume.oldest_time() == 4
}

test "a rolling append that would empty its own file counts the block that it resumes in" {
  var volume = Volume(2, block_size: 4)
  a = volume.create("a")
  volume.append(a, bytes(7))
  volume.set_time(1)
  expect volume.append_rolling(a, bytes(6), 1) fails :no_space
  expect held(volume, a) == offsets(0, 7)
  expect volume.append_rolling(a, bytes(5), 1) == Appended { offset: 7, dropped: 7 }
  expect held(volume, a) == offsets(7, 12) and volume.usage() == usage(2, 0, 0)
}

test "a rolling append keeps its own file's old bytes if they're all in the block that it needs" {
  var volume = Volume(2, block_size: 4)
  a = volume.create("a")
  volume.append(a, bytes(3))
  volume.set_time(1)
  expect volume.append_rolling(a, bytes(6), 1) fails :no_space
  expect held(volume, a) == offsets(0, 3)
  expect volume.append_rolling(a, bytes(5), 1) == Appended { offset: 3, dropped: 0 }
  expect held(volume, a) == offsets(0, 8)
}

test "a rolling append that can't make a fifth spare stops after the last time that frees a block" {
  var (volume, a, b, c) = three_files(block_count: 20)
  append_at(edit volume, 1, a, 4)
  append_at(edit volume, 2, a, 1)
  append_at(edit volume, 2, b, 2)
  append_at(edit volume, 3, a, 1)
  append_at(edit volume, 3, b, 1)
  append_at(edit volume, 3, c, 60)
  volume.set_time(4)
  expect volume.append_rolling(c, bytes(4), 3) == Appended { offset: 60, dropped: 4 }
  expect volume.append_rolling(c, bytes(4), 3) == Appended { offset: 64, dropped: 0 }
  expect volume.oldest_time() == 2 and volume.span(a, 2, 3) == offsets(4, 5)
  expect volume.append_rolling(c, bytes(4), 4) == Appended { offset: 68, dropped: 65 }
  expect volume.oldest_time() == 4
}

test "a month of history is kept if dropping it would free no block" {
  var volume = Volume(10_000)
  logs = List.filled_by(9000, number => volume.create("device {number}"))
  alarm = bytes(100)
  for day in 0..30 {
    volume.set_time(day)
    for log in logs { volume.append_rolling(log, alarm, cutoff: day - 1) }
  }

  expect volume.append_rolling(volume.create("new"), alarm, cutoff: 28).dropped == 0
  expect volume.oldest_time() == 0 and volume.usage().data_blocks == 9001
  volume.set_time(30)
  for log in logs {
    expect volume.append_rolling(log, alarm, cutoff: 29).dropped == 0
  }
}

test "a rolling append only costs the runways if it's refused for space" {
  var (volume, a, b, _) = three_files(block_count: 20)
  volume.append(a, bytes(4))
  volume.remove(b)
  expect volume.append_rolling(b, bytes(100), 1) fails :no_such_file
  expect volume.append_rolling(a, bytes(100), 1) fails :future_cutoff(0)
  expect volume.append_rolling(a, "", 1) fails :future_cutoff(0)
  expect volume.usage() == usage(1, 1, 18)
  expect volume.append_rolling(a, bytes(100), 0) fails :no_space
  expect volume.usage() == usage(1, 0, 19)
}

test "a tenth and a fifth of the blocks aren't rounded down" {
  var volume = Volume(29, block_size: 1)
  log = volume.create("log")
  for time in 0..26 { append_at(edit volume, time, log, 1) }
  expect volume.append_rolling(log, "x", 25) == Appended { offset: 26, dropped: 4 }
}

test "times and cutoffs can be as large or as small as any Int" {
  var (volume, a, _, _) = three_files(block_count: 20)
  (earliest, latest) = (Int.min_value(), Int.max_value())
  expect volume.set_time(earliest) fails :past_time(0)
  append_at(edit volume, latest - 1, a, 80)
  volume.set_time(latest)
  expect volume.expire(earliest) == 0
  expect volume.append_rolling(a, "x", earliest) fails :no_space
  expect volume.span(a, earliest, latest) == offsets(0, 80)
  expect volume.append_rolling(a, "x", latest) == Appended { offset: 80, dropped: 80 }
  expect volume.span(a, latest, latest) == offsets(80, 80) and volume.oldest_time() == latest
}

test "bytes that are given a time are found under it, and the present time stays as it was" {
  var (volume, a, _, _) = three_files(block_count: 20)
  append_at(edit volume, 2, a, 3)
  volume.set_time(9)
  expect volume.append_with_time(a, bytes(4), time: 5) == 3
  expect volume.append_with_time(a, bytes(2), time: 7) == 7
  expect volume.append(a, bytes(2)) == 9
  expect volume.now() == 9
  expect volume.span(a, 2, 5) == offsets(0, 3)
  expect volume.span(a, 5, 6) == offsets(3, 7)
  expect volume.span(a, 6, 9) == offsets(7, 9)
  expect volume.span(a, 9, 10) == offsets(9, 11)
}

test "the oldest time and expiring go by the time that was given" {
  var (volume, a, b, _) = three_files(block_count: 20)
  append_at(edit volume, 6, a, 4)
  volume.append_with_time(b, bytes(4), time: 3)
  expect volume.oldest_time() == 3
  expect volume.expire(4) == 4
  expect volume.oldest_time() == 6
  expect volume.span(a, 0, 7) == offsets(0, 4)
  expect volume.span(b, 0, 7) fails :dropped(3)
}

test "a time in the future is refused even with no bytes, but the file is checked first" {
  var (volume, a, b, _) = three_files(block_count: 20)
  volume.set_time(4)
  size = each(2, 0)
  expect volume.append_with_time(a, bytes(size), time: 5) fails :future_time(4)
  expect volume.append_rolling_with_time(a, bytes(size), cutoff: 4, time: 5) fails :future_time(4)
  expect volume.append_with_time(a, "", time: 1) == 0
  expect volume.oldest_time() is none and volume.usage() == usage(0, 0, 20)
  expect volume.append_with_time(a, bytes(2), time: 4) == 0
  expect volume.span(a, 4, 5) == offsets(0, 2)
  volume.remove(b)
  expect volume.append_with_time(b, bytes(2), time: 5) fails :no_such_file
}

test "a time can be negative, and a negative cutoff is like any other" {
  var (volume, a, _, _) = three_files(block_count: 20)
  volume.append_with_time(a, bytes(3), time: -10)
  expect volume.oldest_time() == -10
  expect volume.span(a, -10, -9) == offsets(0, 3)
  expect volume.expire(-10) == 0
  expect volume.expire(-9) == 3
}

test "bytes are refused behind a newer one, and a refusal for their time costs no runway" {
  var (volume, a, _, _) = three_files(block_count: 20)
  append_at(edit volume, 5, a, 4)
  volume.set_time(9)
  size = each(1, 100)
  expect volume.append_with_time(a, bytes(size), time: 4) fails :out_of_order(5)
  expect volume.append_with_time(a, bytes(size), time: 10) fails :future_time(9)
  expect held(volume, a) == offsets(0, 4) and volume.usage() == usage(1, 1, 18)
  expect volume.append_with_time(a, "", time: 4) == 4
  expect volume.append_with_time(a, bytes(1), time: 5) == 4
  expect volume.span(a, 5, 6) == offsets(0, 5)
}

test "an emptied file accepts an earlier time, and still knows the newest that it has lost" {
  var (volume, a, _, _) = three_files(block_count: 20)
  append_at(edit volume, 7, a, 3)
  volume.set_time(9)
  volume.drop_front(a, 3)
  expect volume.append_with_time(a, bytes(2), time: 3) == 3
  expect volume.append_with_time(a, bytes(2), time: 8) == 5
  expect volume.oldest_time() == 3
  expect volume.span(a, 3, 4) fails :dropped(7)
  expect volume.span(a, 8, 9) == offsets(5, 7)
  expect volume.expire(4) == 2
  expect volume.span(a, 5, 9) fails :dropped(7)
}

test "a rolling append makes room for bytes that are given a time" {
  var (volume, a) = nearly_full()
  expect volume.append_rolling_with_time(a, bytes(8), cutoff: 5, time: 4)
    == Appended { offset: 8, dropped: 12 }
  expect volume.usage() == usage(16, 1, 3) and volume.oldest_time() == 3
  expect volume.span(a, 4, 5) == offsets(8, 16)
  expect volume.span(a, 5, 6) == offsets(16, 16)
}

test "a rolling append's cutoff goes by the times that were given" {
  var (volume, a, b, c) = three_files(block_count: 20)
  volume.set_time(10)
  volume.append_with_time(a, bytes(40), time: 2)
  volume.append(b, bytes(32))
  expect volume.append_rolling(c, bytes(8), 2) == Appended { offset: 0, dropped: 0 }
  expect volume.append_rolling(c, bytes(4), 3) == Appended { offset: 8, dropped: 40 }
  expect volume.oldest_time() == 10
}

test "a rolling append that's refused for its time drops nothing and costs no runway" {
  var (volume, a) = nearly_full()
  volume.append(a, bytes(4))
  size = each(8, 100)
  expect volume.append_rolling_with_time(a, bytes(size), cutoff: 6, time: 6) fails :future_cutoff(5)
  expect volume.append_rolling_with_time(a, bytes(size), cutoff: 5, time: 6) fails :future_time(5)
  expect volume.append_rolling_with_time(a, bytes(size), cutoff: 5, time: 4) fails :out_of_order(5)
  expect volume.usage() == usage(18, 1, 1) and volume.oldest_time() == 1
}

test "a late rolling append drops bytes of its own time, but none that are newer" {
  var (volume, _) = nearly_full()
  late = volume.create("late")
  expect volume.append_rolling_with_time(late, bytes(25), cutoff: 5, time: 2) fails :no_space
  expect volume.usage() == usage(17, 0, 3) and volume.oldest_time() == 1
  expect volume.append_rolling_with_time(late, bytes(24), cutoff: 5, time: 2)
    == Appended { offset: 0, dropped: 12 }
  expect volume.usage() == usage(20, 0, 0) and volume.span(late, 2, 3) == offsets(0, 24)
}

test "a rolling append finds the block of a file that was emptied and then given an earlier time" {
  var (volume, a, b, _) = three_files(block_count: 20)
  append_at(edit volume, 7, a, 4)
  volume.drop_front(a, 4)
  volume.append_with_time(a, bytes(4), time: 3)
  expect volume.append_rolling(b, bytes(80), cutoff: 3) fails :no_space
  expect volume.append_rolling(b, bytes(80), cutoff: 4) == Appended { offset: 0, dropped: 4 }
}

test "a rolling append can be given the earliest time or the latest" {
  var (volume, a, _, _) = three_files(block_count: 20)
  (earliest, latest) = (Int.min_value(), Int.max_value())
  volume.set_time(latest)
  volume.append_rolling_with_time(a, bytes(80), cutoff: latest, time: earliest)
  expect volume.span(a, earliest, earliest + 1) == offsets(0, 80)
  expect volume.append_rolling_with_time(a, "x", cutoff: earliest, time: latest) fails :no_space
  expect volume.append_rolling_with_time(a, "x", cutoff: latest, time: latest)
    == Appended { offset: 80, dropped: 80 }
}

test "a device that was cut off for a day has its alarms under that day" {
  var volume = Volume(1000, block_size: 4096)
  (steady, cut_off) = (volume.create("steady"), volume.create("cut off"))
  for minute in 0..4320 {
    append_at(edit volume, minute, steady, 100)
    if minute == 2880 {
      for missed in 1440..2880 { volume.append_with_time(cut_off, bytes(100), time: missed) }
    }

    if not (1440 <= minute < 2880) { volume.append(cut_off, bytes(100)) }
  }

  for log in [steady, cut_off] {
    expect volume.span(log, 1440, 2880) == offsets(144_000, 288_000)
    expect volume.span(log, 2880, 2881) == offsets(288_000, 288_100)
  }
}

test "a late rolling append can drop the alarm before it, and no span then finds the new one" {
  var (volume, a, b, _) = three_files(block_count: 20)
  append_at(edit volume, 5, b, 68)
  volume.set_time(100)
  expect volume.append_rolling_with_time(a, "1234", cutoff: 50, time: 4)
    == Appended { offset: 0, dropped: 0 }
  expect volume.append_rolling_with_time(a, "5678", cutoff: 50, time: 4)
    == Appended { offset: 4, dropped: 4 }
  expect volume.span(a, 4, 5) fails :dropped(4)
  expect volume.read(a, 4, 8) == "5678".bytes
  expect volume.oldest_time() == 4 and volume.span(b, 5, 6) == offsets(0, 68)
}

test "a rolling append drops a time that frees no block, on the way to one that does" {
  var (volume, a, b, _) = three_files(block_count: 20)
  for (time, size) in [(1, 2), (2, 2), (3, 1), (4, 1)] { append_at(edit volume, time, a, size) }
  volume.append(b, bytes(64))
  expect volume.append_rolling(b, bytes(4), cutoff: 4) == Appended { offset: 64, dropped: 4 }
  expect volume.oldest_time() == 3 and volume.span(a, 3, 5) == offsets(4, 6)
  expect volume.usage().data_blocks == 18
}

test "a problem's text gives the offset or the time that was in the way" {
  var (volume, a, _, _) = three_files(block_count: 20)
  append_at(edit volume, 5, a, 6)
  volume.drop_front(a, 2)
  volume.set_time(9)
  expect volume.read(a, 1, 6) fails problem
    and "{problem}" == "the file has nothing before offset 2"
  expect volume.read(a, 2, 7) fails problem and "{problem}" == "the file ends at offset 6"
  expect volume.set_time(8) fails problem
    and "{problem}" == "the time is already 9, and can't be set back"
  expect volume.expire(10) fails problem
    and "{problem}" == "the cutoff is later than the present time, 9"
  expect volume.append_with_time(a, "x", time: 10) fails problem
    and "{problem}" == "the append's time is later than the present time, 9"
  expect volume.append_with_time(a, "x", time: 4) fails problem
    and "{problem}" == "the file already has bytes of a later time, 5"
}
