// Checks that a volume's memory follows what it holds now, and not what has passed through it.
import runway { FileId, Problem, Volume }
import tasks

// The volume needs under half of this. Remembering the old pieces would take several times more.
const limits = tasks.Limits { memory: 4 << 20 }
const gap_count = 1000
const file_count = 400

// Has each of many files in turn take every gap between a volume's stopped files, and then let go.
fn churn(let_go: fn(edit Volume, FileId) fails Problem) {
  var volume = Volume(2 * gap_count + file_count, block_size: 2)
  for number in 0..gap_count { volume.append(volume.create("stopped {number}"), "ab") }

  for number in 0..file_count {
    log = volume.create("busy {number}")
    spare_blocks = 2 * gap_count + file_count - volume.usage().data_blocks
    volume.append(log, List.filled(2 * spare_blocks, u8(0)))
    expect volume.status(log).piece_count > gap_count / 2
    let_go(edit volume, log)
  }
}

fn drop_all(edit volume: Volume, log: FileId) { volume.drop_front(log, volume.status(log).end) }

test "files that were once in many pieces take little memory after their data is dropped" {
  tasks.isolated(limits: limits, () => churn(drop_all))
}

test "they take little memory however their data goes, even if some of it stays" {
  (step_count, bytes_left) = (each(1, 50), each(0, 1))
  is_removed = each(false, true)
  tasks.isolated(limits: limits, () => churn((edit volume, log) => {
    dropped = volume.status(log).end - bytes_left
    for step in 1..=step_count { volume.drop_front(log, dropped * step / step_count) }
    if is_removed { volume.remove(log) }
  }))
}

const time_count = 300_000

test "times take no memory once their bytes are gone, or if they never had any" {
  way = each("rolling", "late", "expire", "drop_front", "no appends")
  tasks.isolated(limits: limits, () => {
    var volume = Volume(100, block_size: 2)
    log = volume.create("log")
    for time in 0..time_count {
      volume.set_time(time)
      match way {
        "rolling" => volume.append_rolling(log, "a", cutoff: time)
        "late" => volume.append_rolling_with_time(log, "a", cutoff: time, time: time - 1000)
        "expire" => {
          volume.append(log, "a")
          volume.expire(time)
        }
        "drop_front" => volume.drop_front(log, volume.append(log, "a"))
        else => {}
      }
    }

    expect volume.status(log).end == if way == "no appends" { 0 } else { time_count }
  })
}

test "files that once held many times take little memory after those are dropped" {
  bytes_left = each(0, 1)
  tasks.isolated(limits: limits, () => {
    times_each = time_count / file_count
    var volume = Volume(times_each + file_count, block_size: 2)
    for number in 0..file_count {
      log = volume.create("log {number}")
      for _ in 0..times_each {
        volume.set_time(volume.now() + 1)
        volume.append(log, "a")
      }

      volume.drop_front(log, times_each - bytes_left)
    }

    expect volume.usage().data_blocks == file_count * bytes_left
  })
}
