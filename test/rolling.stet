// Has 1,000 devices log 70 alarms a minute for 30 days, on a volume that holds about nine.
import random
import runway { Volume }
import ./large_helpers { check, count_seeks, day, day_before }

const block_count = 30_000
const device_count = 1000

// Lists the running totals of the devices' shares. The nth device's goes as 1/n.
fn running_shares() -> List<Int> {
  var total = 0
  List.filled_by(device_count, number => {
    total += 1_000_000_000 / (number + 1)
    total
  })
}

// Returns the most seeks that one device's day took, from day 11 on.
fn run(seed: Int) -> Int {
  var volume = Volume(block_count, block_size: 4096), rng = random.new(seed), worst = 0
  logs = List.filled_by(device_count, number => volume.create("device {number}"))
  shares = running_shares()
  alarm = List.filled(300, u8('!'))
  for minute in 0..30 * day {
    for _ in 0..70 {
      drawn = rng.below(shares[device_count - 1])
      log = logs[shares.partition_point(total => total <= drawn)]
      volume.append_rolling(log, alarm[..rng.between(60, 300)], cutoff: minute - day)
      check(10 * (block_count - volume.usage().data_blocks) >= block_count, "a tenth is spare")
      check(
        volume.oldest_time() is some(oldest) and oldest <= max(minute - 5 * day, 0),
        "the last five days are held",
      )
    }

    volume.set_time(minute + 1)
    if volume.now() % day == 0 and volume.now() >= 11 * day {
      for log in logs {
        worst = max(worst, count_seeks(volume, log, day_before(volume, log, volume.now())))
      }
    }
  }

  worst
}

fn main() {
  for seed in 0..3 {
    worst = run(seed)
    Console.print("seed {seed}: a day took at most {worst} seeks")
    check(worst <= 25, "a day takes at most 25 seeks")
  }
}
