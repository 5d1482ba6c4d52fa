// Three devices log alarms for two weeks, on a volume that only has space for some of those days.
import runway { FileId, Volume }

// The volume's time is in minutes, from the start of day 1.
const minutes_per_day = 24 * 60
const days_protected = 3

data Device { name: Text, minutes_apart: Int, log: FileId }

fn midnight_before(day: Int) -> Int { (day - 1) * minutes_per_day }

fn log_day(edit volume: Volume, devices: [Device], day: Int) {
  for minute in 0..minutes_per_day {
    volume.set_time(midnight_before(day) + minute)
    cutoff = volume.now() - days_protected * minutes_per_day
    time = "{(minute / 60).zero_pad(2)}:{(minute % 60).zero_pad(2)}"
    for device in devices {
      if minute % device.minutes_apart == 0 {
        volume.append_rolling(device.log, "day {day} {time} {device.name} link down\n", cutoff)
      }
    }
  }
}

fn report_day(volume: Volume, device: Device, day: Int) {
  span = volume.span(device.log, midnight_before(day), midnight_before(day + 1))
  alarms = volume.read(device.log, span.from, span.to).count(byte => byte == '\n')
  seeks = volume.pieces(device.log, span.from, span.to).size
  goal = volume.status(device.log).goal_blocks
  Console.print("{device.name}: day {day} has {alarms} alarms at {span.from}..{span.to}")
  Console.print(
    "  {seeks.with_noun("seek", "seeks")}, runways of {goal.with_noun("block", "blocks")}"
  )
}

fn main() {
  var volume = Volume(block_count: 1000, block_size: 512)
  devices = [("router", 1), ("switch", 10), ("sensor", 360)].map(((name, minutes_apart)) => {
    Device { name, minutes_apart, log: volume.create(name) }
  })

  for day in 1..=14 { log_day(edit volume, devices, day) }
  for device in devices { report_day(volume, device, 14) }

  if volume.oldest_time() is some(oldest) {
    Console.print("the oldest alarm is from day {oldest / minutes_per_day + 1}")
  }

  report_day(volume, devices[0], 1) catch problem { Console.print("day 1 is gone: {problem}") }
}
