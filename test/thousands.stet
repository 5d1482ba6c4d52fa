// Runs thousands of appenders for months, and checks their data and the seeks that a day takes.
import ./workload { Load }

// The busiest device writes over 500 blocks a day, so without runways its day would take about that
// many seeks.
fn main() -> u8 {
  for fill_percent in [80, 97] {
    outcome = workload.run(Load {
      devices: 3000,
      alarms_per_day: 200_000,
      days: 60,
      days_kept: 7,
      fill_percent,
      is_skewed: true,
    })

    Console.print("{fill_percent}% full: {outcome}")
    if outcome.wrong_alarms > 0 or outcome.mean_seeks > 2.0 or outcome.worst_seeks > 20 { return 1 }
  }

  0
}
