// Takes a volume through its worst cases at a size where quadratic work would never finish.
import runway { Usage, Volume }
import ./large_helpers { check }

const file_count = 300_000

fn shred_a_full_volume() {
  var volume = Volume(2 * file_count, block_size: 4)
  logs = List.filled_by(file_count, number => volume.create("device {number}"))
  for log in logs { volume.append(log, "abcd") }
  check(volume.usage().runway_blocks > 0, "the files have runways")

  // One append takes every block that's left between the other files.
  bytes = List.filled_by(4 * file_count, i => u8(i % 251))
  shredded = volume.create("shredded")
  volume.append(shredded, bytes)
  check(volume.usage().data_blocks == 2 * file_count, "every block holds data")
  check(volume.status(shredded).piece_count > file_count / 2, "the file is in many pieces")

  for log in logs {
    is_refused = {
      volume.append(log, "e")
      false
    } catch :no_space {
      true
    }

    check(is_refused, "a full volume refuses another block")
  }

  for offset, byte in bytes {
    check(volume.read(shredded, offset, offset + 1)[0] == byte, "each byte keeps its offset")
    volume.drop_front(shredded, offset + 1)
  }

  for log in logs {
    check(volume.read(log, 0, 4) == "abcd".bytes, "the other files are intact")
    volume.remove(log)
  }

  all_free = Usage { data_blocks: 0, runway_blocks: 0, free_blocks: 2 * file_count }
  check(volume.usage() == all_free, "every block is free again")
  volume.append(shredded, List.filled(8 * file_count, u8(0)))
  check(volume.status(shredded).piece_count == 1, "the free blocks have merged")
}

// Gives every append a time of its own. The volume has space for four from each file.
fn roll_through_many_files() {
  block_count = 4 * file_count
  var volume = Volume(block_count, block_size: 4)
  logs = List.filled_by(file_count, number => volume.create("device {number}"))
  for time in 0..block_count {
    volume.set_time(time)
    appended = volume.append_rolling(logs[time % file_count], "abcd", cutoff: 0)
    check(appended.dropped == 0, "nothing is dropped while everything is protected")
  }

  // The volume is full, and each append has just one unprotected time to take its place from.
  for time in block_count..block_count + file_count {
    volume.set_time(time)
    log = logs[time % file_count]
    cutoff = time - block_count + 1
    is_refused = {
      volume.append_rolling(log, "abcde", cutoff)
      false
    } catch :no_space {
      true
    }

    check(is_refused, "one unprotected block isn't enough for two")
    check(volume.append_rolling(log, "abcd", cutoff).dropped == 4, "the oldest block is dropped")
  }

  now = volume.now()
  appended = volume.append_rolling(logs[0], "abcd", cutoff: now)
  check(appended.dropped == 4 * (block_count / 5 + 1), "one append makes a fifth spare")
  volume.expire(now)
  check(volume.usage().data_blocks == 2 and volume.oldest_time() == now, "only the present is left")
}

// Rounds are cut short every few appends here, so they mustn't visit the files that are dormant.
fn roll_among_emptied_files() {
  var volume = Volume(100, block_size: 4)
  logs = List.filled_by(file_count, number => volume.create("device {number}"))
  for time in 0..10 * file_count {
    volume.set_time(time)
    log = if time < file_count { logs[time] } else { logs[time % 10] }
    volume.append_rolling(log, "abcd", cutoff: time)
  }

  check(80 <= volume.usage().data_blocks <= 90, "the newest times are kept")
}

// Every device was cut off from the start, and they all send what they saved at once. It's three
// times what the volume can hold.
fn catch_up_in_many_files() {
  block_count = 4 * file_count
  var volume = Volume(block_count, block_size: 4)
  logs = List.filled_by(file_count, number => volume.create("device {number}"))
  for time in -3 * block_count..0 {
    log = logs[time.floor_mod(file_count)]
    offset = volume.append_rolling_with_time(log, "abcd", cutoff: 0, time: time).offset
    span = volume.span(log, time, time + 1)
    check(span.from == offset and span.to == offset + 4, "each alarm is under its own time")
  }

  held = volume.usage().data_blocks
  check(volume.oldest_time() == -held and volume.now() == 0, "the newest times are kept")
  check(8 * block_count <= 10 * held <= 9 * block_count, "from a tenth to a fifth is spare")
}

pub fn check_all() {
  shred_a_full_volume()
  roll_through_many_files()
  roll_among_emptied_files()
  catch_up_in_many_files()
}
