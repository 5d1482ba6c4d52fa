// A network operations center that logs alarms, and drops each device's oldest day at midnight.
import random
import runway { FileId, Offsets, Volume }
import ./large_helpers { count_seeks, pick_device }

const block_size = 4096
const alarm_size = 128

pub data Load {
  devices: Size,
  alarms_per_day: Size,
  days: Size,
  days_kept: Size,
  fill_percent: Size,  // How full the volume gets just before midnight.
  is_skewed: Bool,     // If so, the nth busiest device sends about 1/n as much as the busiest.
}

// The seeks are for reading one day of one device, over all of the days that are left at the end.
pub data Outcome { append_ns: Int, mean_seeks: F64, worst_seeks: Int, wrong_alarms: Int }

// `midnights` has the offset at which each day starts.
data Device { log: FileId, midnights: List<Int> = [0], alarm_count: Int = 0 }

pub fn run(load: Load) -> Outcome {
  peak_blocks = load.alarms_per_day * alarm_size * load.days_kept / block_size + load.devices
  var volume = Volume(peak_blocks * 100 / load.fill_percent, block_size), rng = random.new(1)
  var devices = List.filled_by(load.devices, n => Device { log: volume.create("device {n}") })
  var alarms = List.filled(load.alarms_per_day * alarm_size, u8('!')), append_time = 0s
  for day in 0..load.days {
    for device in devices {
      volume.drop_front(device.log, device.midnights[max(day + 1 - load.days_kept, 0)])
    }

    // Under a skewed load, other devices become the busy ones every 25 days.
    busiest = 1 + day / 25 * 997
    logs = List.filled_by(load.alarms_per_day, i => {
      number = pick_device(edit rng, load.devices, load.is_skewed, busiest)
      alarms.store_le64(i * alarm_size, stamp(number, devices[number].alarm_count))
      devices[number].alarm_count += 1
      devices[number].log
    })

    start = Clock.monotonic()
    for i, log in logs {
      volume.append(log, alarms[i * alarm_size..(i + 1) * alarm_size])
    }

    append_time += Clock.monotonic() - start
    for edit device in devices { device.midnights.push(device.alarm_count * alarm_size) }
  }

  seeks = devices.flat_map(device => {
    device.last_days(load.days_kept).map(offsets => count_seeks(volume, device.log, offsets))
  })

  Outcome {
    append_ns: append_time.micros() * 1000 / (load.alarms_per_day * load.days),
    mean_seeks: F64(seeks.sum()) / F64(seeks.size),
    worst_seeks: seeks.max() else 0,
    wrong_alarms: count_wrong_alarms(volume, devices),
  }
}

// Each alarm begins with a number that says whose it is, and how many came before it.
fn stamp(device: Size, earlier_alarms: Int) -> u64 { u64((device << 32) + earlier_alarms) }

// Lists the offsets of a device's last days, apart from those on which it sent nothing.
fn Device.last_days(self, count: Size) -> List<Offsets> {
  midnights = @midnights.last_items(count + 1)
  days = List.filled_by(count, i => Offsets { from: midnights[i], to: midnights[i + 1] })
  days.filter(day => day.from < day.to)
}

fn count_wrong_alarms(volume: Volume, devices: [Device]) -> Int {
  var wrong = 0
  for number, device in devices {
    first = volume.status(device.log).start / alarm_size
    bytes = volume.read(device.log, first * alarm_size, device.alarm_count * alarm_size)
    for i in first..device.alarm_count {
      if bytes.load_le64((i - first) * alarm_size) != stamp(number, i) { wrong += 1 }
    }
  }

  wrong
}
