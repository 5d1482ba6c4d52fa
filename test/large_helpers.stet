// What the scripts and the benchmark have in common.
import random
import runway { FileId, Offsets, Volume }

// The tests that go by a volume's time count it in minutes.
pub const day = 1440

pub fn check(holds: Bool, what: Str) {
  if not holds { panic("expected that {what}") }
}

// Draws the number of the device that sends an alarm. If the load is skewed, the nth device from
// `busiest` on sends about 1/n as much as that one.
pub fn pick_device(edit rng: random.Rng, count: Size, is_skewed: Bool, busiest: Size = 0) -> Size {
  if not is_skewed { return rng.below(count) }
  rank = F64(count + 1).pow(rng.float()).to_int_clamped(1, count)
  (busiest + rank - 1) % count
}

// Finds a file's bytes of the day that ends at the time `midnight`.
pub fn day_before(volume: Volume, log: FileId, midnight: Int) -> Offsets {
  volume.span(log, midnight - day, midnight)
}

pub fn count_seeks(volume: Volume, log: FileId, offsets: Offsets) -> Int {
  volume.pieces(log, offsets.from, offsets.to).size
}
