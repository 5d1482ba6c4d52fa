// Checks that busy files stay in few pieces while a volume fills, however their runways are sized.
import random
import runway { FileId, Volume }

const block = "ab"

// A file's runways double about 15 times at these sizes, and it may start a piece in each round.
const few_pieces = 25

fn create_logs(edit volume: Volume, count: Size) -> List<FileId> {
  List.filled_by(count, number => volume.create("busy {number}"))
}

fn take_turns(edit volume: Volume, logs: [FileId], blocks: Size) {
  for turn in 0..blocks { volume.append(logs[turn % logs.size], block) }
}

fn most_pieces(volume: Volume, logs: [FileId]) -> Int {
  logs.map(log => volume.status(log).piece_count).max() else 0
}

test "ten files that take turns filling nine tenths of a volume stay in few pieces" {
  var volume = Volume(100_000, block.size)
  logs = create_logs(edit volume, 10)
  take_turns(edit volume, logs, 90_000)
  expect most_pieces(volume, logs) <= few_pieces
}

test "busy files stay in few pieces after one large append takes most of the spare space" {
  var volume = Volume(53_000, block.size)
  logs = create_logs(edit volume, 3)
  take_turns(edit volume, logs, 12_859)
  volume.append(volume.create("import"), block.repeat(33_086))
  take_turns(edit volume, logs, 1755)
  expect most_pieces(volume, logs) <= few_pieces
}

// Draws the volume's size, its busy and quiet files, their order, and a large append at any point.
// It leaves spare what README.md advises: a tenth of the volume, and a block for each quiet file.
test "busy files stay in few pieces, whatever else the volume holds" {
  var rng = random.new(each(0..60))
  block_count = rng.between(20_000, 40_000)
  var volume = Volume(block_count, block.size)
  quiet_files = rng.below(2) * rng.below(2000)
  for number in 0..quiet_files { volume.append(volume.create("quiet {number}"), "a") }

  var logs = create_logs(edit volume, rng.between(2, rng.between(2, 60)))
  if rng.below(2) == 0 { logs = List.filled_by(5000, _ => logs[rng.below(logs.size)]) }

  blocks = block_count * 9 / 10 - 2 * quiet_files
  imported = rng.below(2) * rng.below(blocks * 3 / 4)
  before_import = rng.below(blocks - imported)
  take_turns(edit volume, logs, before_import)
  volume.append(volume.create("import"), block.repeat(imported))
  take_turns(edit volume, logs, blocks - imported - before_import)
  expect most_pieces(volume, logs) <= few_pieces
}
