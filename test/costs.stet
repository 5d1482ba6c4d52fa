// Checks that rolling appends which drop nothing are quick, however many files there are. Each run
// is timed against one that expires and appends instead, so a slow machine doesn't matter.
import random
import runway { FileId, Volume }
import ./large_helpers { check }

type Way = rolling | expiring

// Returns whether the append is accepted.
fn log_alarm(edit volume: Volume, way: Way, log: FileId, alarm: [u8], cutoff: Int) -> Bool {
  {
    if way is :rolling {
      volume.append_rolling(log, alarm, cutoff)
    } else {
      volume.expire(cutoff)
      volume.append(log, alarm)
    }

    true
  } catch :no_space {
    false
  }
}

// Each of 10,000 files gets an alarm in every minute, on a volume that can't hold the protected
// ones.
data Overload { block_count: Size, minutes: Int, protected: Int, shortest: Size, longest: Size }

// Returns how many alarms were refused in each minute.
fn Overload.run(self, way: Way, time_limit: Duration) -> List<Int> {
  start = Clock.monotonic()
  var volume = Volume(@block_count), rng = random.new(1), refused = List.filled(@minutes, 0)
  logs = List.filled_by(10_000, number => volume.create("device {number}"))
  text = List.filled(@longest, u8('!'))
  for minute in 0..@minutes {
    volume.set_time(minute)
    for log in logs {
      alarm = text[..rng.between(@shortest, @longest)]
      if not log_alarm(edit volume, way, log, alarm, minute - @protected) { refused[minute] += 1 }
    }

    check(Clock.monotonic() - start <= time_limit, "minute {minute} ends within {time_limit}")
  }

  refused
}

fn Overload.compare(self) -> List<Int> {
  start = Clock.monotonic()
  expected = @run(:expiring, time_limit: 1h)
  between = Clock.monotonic()
  refused = @run(:rolling, time_limit: (between - start) * 4 + 500ms)
  check(refused == expected, "as many are refused as by expiring and appending")
  Console.print(
    "{refused.sum()} refusals: {Clock.monotonic() - between}, against {between - start}"
  )
  refused
}

// Returns how many bytes a rolling append drops, whether or not it's accepted.
fn count_dropped(edit volume: Volume, log: FileId, size: Size, cutoff: Int, time: Int) -> Size {
  bytes = List.filled(size, u8('!'))
  volume.append_rolling_with_time(log, bytes, cutoff, time).dropped catch :no_space { 0 }
}

// Returns the mean nanoseconds of the calls that drop nothing, or stops once they pass `limit`. The
// volume is crowded with files that have bytes of many times in one block. It draws how many blocks
// are spare or could be freed, and each call's file, size, cutoff and lateness.
fn mean_cost(seed: Int, file_count: Size, limit: Int) -> Int {
  var rng = random.new(seed)
  (old_files, spare) = (rng.below(4), rng.below(2) * rng.below(file_count / 10))
  (longest_delay, most_protected) = (rng.below(3), rng.between(1, 4))
  var volume = Volume(file_count + old_files + spare, block_size: 32)
  for number in 0..old_files { volume.append(volume.create("old {number}"), "a") }
  logs = List.filled_by(file_count, number => volume.create("device {number}"))

  var spent = 0s, calls = 0
  for step in 1..=8 {
    for log in logs { _ = log_alarm(edit volume, :rolling, log, "a", cutoff: 0) }
    volume.set_time(step * 3)
    for log in logs { _ = log_alarm(edit volume, :rolling, log, "a", cutoff: 0) }

    // One file is behind the others. In some steps, all of the appends are too large to fit.
    late = volume.create("late {step}")
    least = rng.below(2) * 5 * volume.block_size
    for call in 0..10_000 {
      size = least + rng.below(2) * rng.below(4 * volume.block_size)
      cutoff = volume.now() - rng.below(most_protected)
      (log, time) = if call % 2 == 0 {
        (late, volume.now() - longest_delay)
      } else {
        (logs[rng.below(file_count)], volume.now())
      }

      start = Clock.monotonic()
      if count_dropped(edit volume, log, size, cutoff, time) > 0 { continue }
      spent += Clock.monotonic() - start
      calls += 1
      if spent.micros() * 1000 > limit * 80_000 { return spent.micros() * 1000 / calls }
    }
  }

  spent.micros() * 1000 / calls
}

// The limit allows for cache misses and a busy machine, but not for a nanosecond for each file.
fn compare_file_counts(seed: Int) {
  few = mean_cost(seed, file_count: 100, limit: 1_000_000)
  limit = 10 * few + 10_000
  many = mean_cost(seed, file_count: 20_000, limit)
  Console.print("seed {seed}: a call took {few} ns among few files, and {many} ns among many")
  check(many <= limit, "a call that drops nothing doesn't cost in proportion to the files")
}

// The volume has under a tenth spare, and each file has a month of alarms in one block.
fn log_a_month_in_first_blocks() {
  var volume = Volume(9999)
  logs = List.filled_by(9000, number => volume.create("device {number}"))
  alarm = List.filled(100, u8('!'))
  for day in 0..=30 {
    volume.set_time(day)
    start = Clock.monotonic()
    for log in logs { volume.append_rolling(log, alarm, cutoff: day - 1) }
    check(Clock.monotonic() - start < 500ms, "a day's alarms take well under a second")
  }

  check(volume.oldest_time() == 0, "nothing is dropped")
}

pub fn check_all() {
  log_a_month_in_first_blocks()
  for seed in 0..20 { compare_file_counts(seed) }

  brief = Overload { block_count: 20_000, minutes: 82, protected: 70, shortest: 100, longest: 100 }
  check(brief.compare() == List.filled(81, 0) + [10_000], "just minute 81's alarms are refused")

  day = Overload {
    block_count: 300_000,
    minutes: 1500,
    protected: 1440,
    shortest: 60,
    longest: 300,
  }

  check(day.compare().sum() == 7_807_244, "about half of the day's alarms are refused")
}
