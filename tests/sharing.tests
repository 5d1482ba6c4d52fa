// Shares one volume between appenders that run at the same time, as README.md describes.
import cores
import runway { FileId, Volume }

locked port Logs = Volume { create, append, drop_front, read }

// Appends to a file of its own and to a common one, and returns where its common lines went.
fn log_alarms(device: Int, common: FileId) -> List<Int> {
  own = Logs.create("device {device}")
  var offsets = List<Int>()
  for alarm in 0..4 {
    line = "{device}:{alarm};"
    Logs.drop_front(own, Logs.append(own, line))
    offsets.push(Logs.append(common, line))
    expect Logs.read(own, alarm * 4, alarm * 4 + 4) == line.bytes
  }

  offsets
}

// At worst the data takes all 24 blocks: 12 for nine common lines, and 4 for each device before its
// last drop. So the appenders have to reclaim each other's runways.
test "appenders on several cores lose nothing, in whatever order they run" {
  with Logs = Volume(24, block_size: 3) {
    common = Logs.create("common")
    offsets = simulate(only: [], () => cores.map([0, 1, 2], device => log_alarms(device, common)))
    for device in 0..3 {
      for alarm, offset in offsets[device] {
        expect Logs.read(common, offset, offset + 4) == "{device}:{alarm};".bytes
      }
    }
  }
}
