// Counts the seeks that a busy device's day takes among steady ones, under rolling appends. The
// time is in minutes, and the last day is protected.
import cores
import random
import runway { FileId, Volume }

const day = 1440

fn check(holds: Bool, what: Str) {
  if not holds { panic("expected that {what}") }
}

// The rates are in alarms a minute. The steady devices share theirs at random, from day 0 on.
data Storm {
  block_count: Size,
  steady_files: Size,
  steady_rate: Size,
  busy_rate: Size,
  first_day: Size,
  days: Size,
  alarm_size: Size = 100,
  seed: Int = 1,
}

// The seeks of the busy device's worst day, and the mean of the steady devices' days.
data Seeks { worst: Int, steady_mean: F64 }

fn Storm.run(self) -> Seeks {
  var volume = Volume(@block_count), rng = random.new(@seed)
  var worst = 0, steady_seeks = List<Int>()
  steady = List.filled_by(@steady_files, number => volume.create("device {number}"))
  busy = volume.create("busy")
  alarm = List.filled(@alarm_size, u8('!'))
  for minute in 0..(@first_day + @days) * day {
    volume.set_time(minute)
    for _ in 0..@steady_rate {
      volume.append_rolling(steady[rng.below(@steady_files)], alarm, cutoff: minute - day)
    }

    if minute >= @first_day * day {
      for _ in 0..@busy_rate { volume.append_rolling(busy, alarm, cutoff: minute - day) }
    }

    check(10 * volume.usage().data_blocks <= 9 * @block_count, "a tenth is spare")
    if (minute + 1) % day == 0 {
      worst = max(worst, seeks_today(volume, busy))
      for log in steady { steady_seeks.push(seeks_today(volume, log)) }
    }
  }

  steady_mean = F64(steady_seeks.sum()) / F64(steady_seeks.count(seeks => seeks > 0))
  Console.print("{self}: at worst {worst} seeks, and {steady_mean.to_fixed(2)} for the others")
  Seeks { worst, steady_mean }
}

fn seeks_today(volume: Volume, log: FileId) -> Int {
  span = volume.span(log, volume.now() + 1 - day, volume.now() + 1)
  volume.pieces(log, span.from, span.to).size
}

const storm_after_a_month = Storm {
  block_count: 30_000,
  steady_files: 1000,
  steady_rate: 100,
  busy_rate: 150,
  first_day: 30,
  days: 40,
}

const large_storm = Storm {
  block_count: 100_000,
  steady_files: 10_000,
  steady_rate: 333,
  busy_rate: 500,
  first_day: 30,
  days: 10,
}

// Draws a storm that's within README.md's limits, on a volume that has been rolling for a while.
fn draw_storm(seed: Int) -> Storm {
  var rng = random.new(seed)
  (block_count, days_held) = (rng.between(10_000, 30_000), rng.between(7, 14))
  alarm_size = rng.between(200, 600)
  blocks_each = 30 << rng.below(5)
  steady_rate = block_count * 4096 * 85 / 100 / (days_held * day * alarm_size)
  Storm {
    block_count,
    steady_files: block_count / rng.between(blocks_each, 2 * blocks_each),
    steady_rate,
    busy_rate: rng.between(1, 2 * steady_rate),
    first_day: rng.between(days_held, 4 * days_held),
    days: 5,
    alarm_size,
    seed,
  }
}

fn main() {
  drawn = cores.map(List.filled_by(100, draw_storm), storm => storm.run().worst)
  check(drawn.all(worst => worst <= 70), "no storm within the limits takes over 70 seeks a day")
  check(10 * drawn.count(worst => worst > 25) <= drawn.size, "nine in ten take at most 25")

  // The steady devices may take a seek a day more than the 2.06 and 1.88 that best fit gives them.
  seeks = cores.map([storm_after_a_month, large_storm], storm => storm.run())
  check(seeks[0].worst <= 25 and seeks[1].worst <= 60, "a storm's day takes few seeks")
  check(seeks[0].steady_mean <= 3.06 and seeks[1].steady_mean <= 2.88, "the others take few too")
}
