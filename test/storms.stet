// Counts the seeks that a busy device's day takes among steady ones, under rolling appends. The
// time is in minutes, and the last day is protected.
import cores
import random
import runway { Volume }
import ./large_helpers { check, count_seeks, day, day_before, pick_device }

// What the caller expires at the start of each minute, besides what rolling appends do.
type Upkeep = nothing | all_unprotected | enough_for_a_third

// The rates are in alarms a minute. The steady devices share theirs at random, from day 0 on.
data Storm {
  block_count: Size,
  steady_files: Size,
  steady_rate: Size,
  busy_rate: Size,
  first_day: Size,
  days: Size,
  alarm_size: Size = 100,
  is_skewed: Bool = false,  // If so, the nth steady device sends about 1/n as much as the first.
  upkeep: Upkeep = :nothing,
  seed: Int = 1,
}

// The seeks of the busy device's worst day, and the mean of the steady devices' days.
data Seeks { worst: Int, steady_mean: F64 }

fn Storm.run(self) -> Seeks {
  var volume = Volume(@block_count), rng = random.new(@seed)
  var worst = 0, steady_seeks = List<Int>()
  steady = List.filled_by(@steady_files, number => volume.create("device {number}"))
  busy = volume.create("busy")
  alarm = List.filled(@alarm_size, u8('!'))
  for minute in 0..(@first_day + @days) * day {
    volume.set_time(minute)
    @keep_up(edit volume, cutoff: minute - day)
    for _ in 0..@steady_rate {
      log = steady[pick_device(edit rng, @steady_files, @is_skewed)]
      volume.append_rolling(log, alarm, cutoff: minute - day)
    }

    if minute >= @first_day * day {
      for _ in 0..@busy_rate { volume.append_rolling(busy, alarm, cutoff: minute - day) }
    }

    check(10 * volume.usage().data_blocks <= 9 * @block_count, "a tenth is spare")
    if (minute + 1) % day == 0 {
      worst = max(worst, count_seeks(volume, busy, day_before(volume, busy, minute + 1)))
      for log in steady {
        steady_seeks.push(count_seeks(volume, log, day_before(volume, log, minute + 1)))
      }
    }
  }

  steady_mean = F64(steady_seeks.sum()) / F64(steady_seeks.count(seeks => seeks > 0))
  Console.print("{self}: at worst {worst} seeks, and {steady_mean.to_fixed(2)} for the others")
  Seeks { worst, steady_mean }
}

fn Storm.keep_up(self, edit volume: Volume, cutoff: Int) {
  match @upkeep {
    :nothing => {}
    :all_unprotected => volume.expire(cutoff)
    :enough_for_a_third => while 3 * volume.usage().data_blocks > 2 * @block_count
        and volume.oldest_time() is some(oldest)
        and oldest < cutoff {
      volume.expire(oldest + 1)
    }
  }
}

const storm_after_a_month = Storm {
  block_count: 30_000,
  steady_files: 1000,
  steady_rate: 100,
  busy_rate: 150,
  first_day: 30,
  days: 40,
}

const large_storm = Storm {
  block_count: 100_000,
  steady_files: 10_000,
  steady_rate: 333,
  busy_rate: 500,
  first_day: 30,
  days: 10,
}

// Draws a storm that's within README.md's limits, on a volume with at least 30 blocks for each
// file.
fn draw_storm(seed: Int) -> Storm {
  var rng = random.new(seed)
  (block_count, days_held) = (rng.between(10_000, 30_000), rng.between(7, 14))
  alarm_size = rng.between(200, 600)
  blocks_each = 30 << rng.below(5)
  steady_rate = block_count * 4096 * 85 / 100 / (days_held * day * alarm_size)
  Storm {
    block_count,
    steady_files: block_count / rng.between(blocks_each, 2 * blocks_each),
    steady_rate,
    busy_rate: rng.between(1, 2 * steady_rate),
    first_day: rng.between(days_held, 4 * days_held),
    days: 5,
    alarm_size,
    seed,
  }
}

// Draws one with from 10 to 30 blocks for each file.
fn draw_crowded_storm(seed: Int) -> Storm {
  var storm = draw_storm(seed), rng = random.new(-seed)
  storm.steady_files = storm.block_count / rng.between(10, 30)
  storm
}

// Draws one that has 3 to 30 blocks for each file, or else mixed paces, and follows the advice.
fn draw_advised_storm(seed: Int) -> Storm {
  var storm = draw_storm(seed), rng = random.new(-seed)
  storm.upkeep = :enough_for_a_third
  storm.is_skewed = seed % 2 == 0
  if not storm.is_skewed { storm.steady_files = storm.block_count / rng.between(3, 30) }
  storm
}

// Each of these devices takes most of a week to fill a block.
const busy_among_slow = Storm {
  block_count: 30_000,
  steady_files: 10_000,
  steady_rate: 50,
  busy_rate: 100,
  first_day: 0,
  days: 20,
}

fn worst_days(storms: [Storm]) -> List<Int> { cores.map(storms, storm => storm.run().worst) }

pub fn check_limits_and_advice() {
  // These are the rows of README.md's table.
  roomy = worst_days(List.filled_by(100, draw_storm)).sorted()
  check(roomy[49] <= 10 and roomy[89] <= 25 and roomy[99] <= 70, "storms take few seeks a day")
  crowded = worst_days(List.filled_by(100, draw_crowded_storm)).sorted()
  check(crowded[49] <= 20 and crowded[89] <= 65 and crowded[99] <= 200, "most do among more files")

  advised = worst_days(List.filled_by(40, draw_advised_storm))
  check(advised.all(worst => worst <= 25), "with a third spare, the others take at most 25")

  among_slow = worst_days(Upkeep.all.map(upkeep => Storm { ..busy_among_slow, upkeep }))
  check(among_slow[0] <= 200, "a busy device among slow ones takes no more than README.md says")
  check(among_slow[1..].all(worst => worst <= 25), "it takes few seeks if more is expired")
}

pub fn check_long_storms() {
  // The steady devices may take a seek a day more than the 2.06 and 1.88 that best fit gave them.
  seeks = cores.map([storm_after_a_month, large_storm], storm => storm.run())
  check(seeks[0].worst <= 25 and seeks[1].worst <= 60, "a storm's day takes few seeks")
  check(seeks[0].steady_mean <= 3.06 and seeks[1].steady_mean <= 2.88, "the others take few too")
}
