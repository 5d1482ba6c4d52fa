// Checks that rolling appends which drop nothing are quick, however many files there are. Each run
// is timed against one that expires and appends instead, so a slow machine doesn't matter.
import random
import runway { FileId, Volume }

fn check(holds: Bool, what: Str) {
  if not holds { panic("expected that {what}") }
}

type Way = rolling | expiring

// Returns whether the append is accepted.
fn log_alarm(edit volume: Volume, way: Way, log: FileId, alarm: [u8], cutoff: Int) -> Bool {
  {
    if way is :rolling {
      volume.append_rolling(log, alarm, cutoff)
    } else {
      volume.expire(cutoff)
      volume.append(log, alarm)
    }

    true
  } catch :no_space {
    false
  }
}

// Each of 10,000 files gets an alarm in every minute, on a volume that can't hold the protected
// ones.
data Overload { block_count: Size, minutes: Int, protected: Int, shortest: Size, longest: Size }

// Returns how many alarms were refused in each minute.
fn Overload.run(self, way: Way, time_limit: Duration) -> List<Int> {
  start = Clock.monotonic()
  var volume = Volume(@block_count), rng = random.new(1), refused = List.filled(@minutes, 0)
  logs = List.filled_by(10_000, number => volume.create("device {number}"))
  text = List.filled(@longest, u8('!'))
  for minute in 0..@minutes {
    volume.set_time(minute)
    for log in logs {
      alarm = text[..rng.between(@shortest, @longest)]
      if not log_alarm(edit volume, way, log, alarm, minute - @protected) { refused[minute] += 1 }
    }

    check(Clock.monotonic() - start <= time_limit, "minute {minute} ends within {time_limit}")
  }

  refused
}

fn Overload.compare(self) -> List<Int> {
  start = Clock.monotonic()
  expected = @run(:expiring, time_limit: 1h)
  between = Clock.monotonic()
  refused = @run(:rolling, time_limit: (between - start) * 4 + 500ms)
  check(refused == expected, "as many are refused as by expiring and appending")
  Console.print(
    "{refused.sum()} refusals: {Clock.monotonic() - between}, against {between - start}"
  )
  refused
}

fn main() {
  brief = Overload { block_count: 20_000, minutes: 82, protected: 70, shortest: 100, longest: 100 }
  check(brief.compare() == List.filled(81, 0) + [10_000], "just minute 81's alarms are refused")

  day = Overload {
    block_count: 300_000,
    minutes: 1500,
    protected: 1440,
    shortest: 60,
    longest: 300,
  }

  check(day.compare().sum() == 7_807_244, "about half of the day's alarms are refused")
}
