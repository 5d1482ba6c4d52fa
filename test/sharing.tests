// Shares one volume between appenders that run at the same time, as README.md describes.
import cores
import runway { FileId, Volume }

locked port Logs = Volume {
  create,
  append,
  drop_front,
  read,
  now,
  set_time,
  append_rolling,
  append_with_time,
  append_rolling_with_time,
  span,
  status,
}

// Appends to a file of its own and to a common one, and returns where its common lines went.
fn log_alarms(device: Int, common: FileId) -> List<Int> {
  own = Logs.create("device {device}")
  var offsets = List<Int>()
  for alarm in 0..4 {
    line = "{device}:{alarm};"
    Logs.drop_front(own, Logs.append(own, line))
    offsets.push(Logs.append(common, line))
    expect Logs.read(own, alarm * 4, alarm * 4 + 4) == line.bytes
  }

  offsets
}

// At worst the data takes all 24 blocks: 12 for nine common lines, and 4 for each device before its
// last drop. So the appenders have to reclaim each other's runways.
test "appenders on several cores lose nothing, in whatever order they run" {
  with Logs = Volume(24, block_size: 3) {
    common = Logs.create("common")
    offsets = simulate(only: [], () => cores.map([0, 1, 2], device => log_alarms(device, common)))
    for device in 0..3 {
      for alarm, offset in offsets[device] {
        expect Logs.read(common, offset, offset + 4) == "{device}:{alarm};".bytes
      }
    }
  }
}

// Logs a line at each of the times 1 to 4, or later if another device has moved the time on.
// Returns how many bytes it dropped.
fn roll_alarms(device: Int, log: FileId) -> Int {
  var dropped = 0
  for time in 1..=4 {
    Logs.set_time(time) catch :past_time(_) {}
    dropped += Logs.append_rolling(log, "{device}:{time};", cutoff: time).dropped
  }

  dropped
}

// The 12 lines fit, but only just, and the 12 blocks of time 0 have to make way for them.
test "rolling appenders on several cores account for every byte, in whatever order they run" {
  with Logs = Volume(14, block_size: 4) {
    logs = [0, 1, 2].map(device => Logs.create("device {device}"))
    for log in logs { _ = Logs.append(log, "x".repeat(16)) }
    dropped = simulate(only: [], () => {
      cores.map([0, 1, 2], device => roll_alarms(device, logs[device]))
    })

    expect dropped.sum() == logs.sum(log => Logs.status(log).start)
    for device, log in logs {
      start = Logs.status(log).start
      lines = "{device}:1;{device}:2;{device}:3;{device}:4;"
      expect 16 <= start and Logs.read(log, start, 32) == lines.bytes[start - 16..]
      expect Logs.span(log, Logs.now(), 5).from <= 28
    }
  }
}

// Sends the lines of times 1 to 4 to a file of its own, and offers each to a common one. Returns
// how many of those came too late.
fn send_saved_alarms(device: Int, own: FileId, common: FileId) -> Int {
  var refused = 0
  for time in 1..=4 {
    _ = Logs.append_rolling_with_time(own, "{device}:{time};", cutoff: 9, time: time)
    _ = Logs.append_with_time(common, "{time}", time) catch :out_of_order(_) {
      refused += 1
      0
    }
  }

  refused
}

// The lines take up to 15 of the 20 blocks, so the 10 of time 0 have to make way for them.
test "late appenders on several cores keep their times, in whatever order they run" {
  with Logs = Volume(20, block_size: 4) {
    _ = Logs.append(Logs.create("old"), "x".repeat(40))
    Logs.set_time(9)
    common = Logs.create("common")
    logs = [0, 1, 2].map(device => Logs.create("device {device}"))
    refused = simulate(only: [], () => {
      cores.map([0, 1, 2], device => send_saved_alarms(device, logs[device], common))
    })

    expect Logs.now() == 9 and Logs.status(common).end == 12 - refused.sum()
    for time in 1..=4 {
      for device, log in logs { expect read_time(log, time) == "{device}:{time};".bytes }
      lines = read_time(common, time)
      expect not lines.is_empty() and lines.all(line => line.to_digit(10) == time)
    }
  }
}

fn read_time(log: FileId, time: Int) -> List<u8> {
  span = Logs.span(log, time, time + 1)
  Logs.read(log, span.from, span.to)
}
