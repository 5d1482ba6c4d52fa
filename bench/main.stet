// Times appends from 10,000 devices, and counts the seeks that it takes to read a day's history.
import ../test/workload { Load }

fn main() {
  Console.print("traffic  full  ns per append  mean seeks  worst seeks")
  for is_skewed in [false, true] {
    for fill_percent in [50, 80, 95] {
      outcome = workload.run(Load {
        devices: 10_000,
        alarms_per_day: 1_000_000,
        days: 60,
        days_kept: 7,
        fill_percent,
        is_skewed,
      })

      traffic = if is_skewed { "skewed" } else { "even  " }
      nanoseconds = "{outcome.append_ns}".pad_start(15)
      mean = outcome.mean_seeks.to_fixed(1).pad_start(12)
      worst = "{outcome.worst_seeks}".pad_start(13)
      Console.print("{traffic}    {fill_percent}%{nanoseconds}{mean}{worst}")
    }
  }
}
