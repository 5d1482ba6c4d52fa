// Takes a volume through its worst cases at a size where quadratic work would never finish.
import runway { Usage, Volume }

const file_count = 300_000

fn check(holds: Bool, what: Str) {
  if not holds { panic("expected that {what}") }
}

fn main() {
  var volume = Volume(2 * file_count, block_size: 4)
  logs = List.filled_by(file_count, number => volume.create("device {number}"))
  for log in logs { volume.append(log, "abcd") }
  check(volume.usage().runway_blocks > 0, "the files have runways")

  // One append takes every block that's left between the other files.
  bytes = List.filled_by(4 * file_count, i => u8(i % 251))
  shredded = volume.create("shredded")
  volume.append(shredded, bytes)
  check(volume.usage().data_blocks == 2 * file_count, "every block holds data")
  check(volume.status(shredded).piece_count > file_count / 2, "the file is in many pieces")

  for log in logs {
    is_refused = {
      volume.append(log, "e")
      false
    } catch :no_space {
      true
    }

    check(is_refused, "a full volume refuses another block")
  }

  for offset, byte in bytes {
    check(volume.read(shredded, offset, offset + 1)[0] == byte, "each byte keeps its offset")
    volume.drop_front(shredded, offset + 1)
  }

  for log in logs {
    check(volume.read(log, 0, 4) == "abcd".bytes, "the other files are intact")
    volume.remove(log)
  }

  all_free = Usage { data_blocks: 0, runway_blocks: 0, free_blocks: 2 * file_count }
  check(volume.usage() == all_free, "every block is free again")
  volume.append(shredded, List.filled(8 * file_count, u8(0)))
  check(volume.status(shredded).piece_count == 1, "the free blocks have merged")
}
