// Three devices log alarms for a week, on a volume that only has space to keep a few days of them.
import runway { FileId, Volume }

const days_kept = 3

// `midnights` has the offset at which each day starts. They stay valid as old days are dropped.
data Device { name: Text, minutes_apart: Int, log: FileId, midnights: List<Int> = [0] }

fn log_day(edit volume: Volume, edit devices: [Device], day: Int) {
  for minute in 0..24 * 60 {
    time = "{(minute / 60).zero_pad(2)}:{(minute % 60).zero_pad(2)}"
    for device in devices {
      if minute % device.minutes_apart == 0 {
        volume.append(device.log, "day {day} {time} {device.name} link down\n")
      }
    }
  }

  for edit device in devices {
    device.midnights.push(volume.status(device.log).end)
    if day > days_kept {
      volume.drop_front(device.log, device.midnights[day - days_kept])
    }
  }
}

fn report_day(volume: Volume, device: Device, day: Int) {
  (from, to) = (device.midnights[day - 1], device.midnights[day])
  alarms = volume.read(device.log, from, to).count(byte => byte == '\n')
  seeks = volume.pieces(device.log, from, to).size
  goal = volume.status(device.log).goal_blocks
  Console.print("{device.name}: day {day} has {alarms} alarms at {from}..{to}")
  Console.print(
    "  {seeks.with_noun("seek", "seeks")}, runways of {goal.with_noun("block", "blocks")}"
  )
}

fn main() {
  var volume = Volume(block_count: 1000, block_size: 512)
  var devices = [("router", 1), ("switch", 10), ("sensor", 360)].map(((name, minutes_apart)) => {
    Device { name, minutes_apart, log: volume.create(name) }
  })

  for day in 1..=7 { log_day(edit volume, edit devices, day) }
  for device in devices { report_day(volume, device, 7) }

  _ = volume.read(devices[0].log, 0, 100) catch problem {
    Console.print("day 1 is gone: {problem}")
  }
}
