// Checks that busy files stay in few pieces while a volume fills, however their runways are sized.
import random
import runway { FileId, Volume }

const block = "ab"

// A file's runways double about 15 times at these sizes, and it may start a piece in each round.
const few_pieces = 25

fn create_logs(edit volume: Volume, count: Size) -> List<FileId> {
  List.filled_by(count, number => volume.create("busy {number}"))
}

// Makes files that have written one byte each.
fn create_small_files(edit volume: Volume, count: Size) -> List<FileId> {
  List.filled_by(count, number => {
    log = volume.create("small {number}")
    volume.append(log, "a")
    log
  })
}

fn take_turns(edit volume: Volume, logs: [FileId], blocks: Size) {
  bytes = "b".repeat(volume.block_size)
  for turn in 0..blocks { volume.append(logs[turn % logs.size], bytes) }
}

fn most_pieces(volume: Volume, logs: [FileId]) -> Int {
  logs.map(log => volume.status(log).piece_count).max() else 0
}

fn has_runways(volume: Volume, logs: [FileId]) -> Bool {
  logs.any(log => volume.status(log).runway is not none)
}

test "ten files that take turns filling nine tenths of a volume stay in few pieces" {
  var volume = Volume(100_000, block.size)
  logs = create_logs(edit volume, 10)
  take_turns(edit volume, logs, 90_000)
  expect most_pieces(volume, logs) <= few_pieces
}

test "busy files stay in few pieces after one large append takes most of the spare space" {
  var volume = Volume(53_000, block.size)
  logs = create_logs(edit volume, 3)
  take_turns(edit volume, logs, 12_859)
  volume.append(volume.create("import"), block.repeat(33_086))
  take_turns(edit volume, logs, 1755)
  expect most_pieces(volume, logs) <= few_pieces
}

test "ten busy files stay in few pieces among 40,000 small ones, which never have a runway" {
  var volume = Volume(100_000, 16)
  small = create_small_files(edit volume, 40_000)
  had_runways = has_runways(volume, small)
  logs = create_logs(edit volume, 10)
  for data_blocks in 50_000..=90_000 by 10_000 {
    take_turns(edit volume, logs, 10_000)
    expect volume.usage().data_blocks == data_blocks
    expect most_pieces(volume, logs) <= few_pieces
  }

  // A file only gets a runway by appending, so none of these can have had one in between.
  expect not had_runways and not has_runways(volume, small)
}

test "busy files stay in few pieces when small ones have taken most of the volume" {
  var volume = Volume(100_000, 16)
  _ = create_small_files(edit volume, 70_000)
  logs = create_logs(edit volume, 30)
  take_turns(edit volume, logs, 20_000)
  expect most_pieces(volume, logs) <= few_pieces
}

test "busy files stay in few pieces among more empty files than the volume has blocks" {
  var volume = Volume(10_000, 16)
  for number in 0..100_000 { _ = volume.create("empty {number}") }
  logs = create_logs(edit volume, 3)
  take_turns(edit volume, logs, 9000)
  expect most_pieces(volume, logs) <= few_pieces
}

// Draws the volume's size, its busy and small files, their order, and a large append at any point.
// It leaves spare what README.md advises: a tenth of the volume, and a block for each file that
// wrote a block and then stopped.
test "busy files stay in few pieces, whatever else the volume holds" {
  var rng = random.new(each(0..60))
  block_count = rng.between(20_000, 40_000)
  var volume = Volume(block_count, block.size)
  small_files = rng.below(2) * rng.below(block_count / 2)
  _ = create_small_files(edit volume, small_files)
  stopped_files = rng.below(2) * rng.below(2000)
  for number in 0..stopped_files { volume.append(volume.create("stopped {number}"), block) }

  var logs = create_logs(edit volume, rng.between(2, rng.between(2, 60)))
  if rng.below(2) == 0 { logs = List.filled_by(5000, _ => logs[rng.below(logs.size)]) }

  blocks = block_count * 9 / 10 - small_files - 2 * stopped_files
  imported = rng.below(2) * rng.below(blocks * 3 / 4)
  before_import = rng.below(blocks - imported)
  take_turns(edit volume, logs, before_import)
  volume.append(volume.create("import"), block.repeat(imported))
  take_turns(edit volume, logs, blocks - imported - before_import)
  expect most_pieces(volume, logs) <= few_pieces
}

// Draws a volume with no empty files, or with up to ten for each block.
fn draw_volume(edit rng: random.Rng, block_count: Size) -> Volume {
  var volume = Volume(block_count, rng.between(2, 64))
  for number in 0..rng.below(2) * rng.below(10 * block_count) {
    _ = volume.create("empty {number}")
  }

  volume
}

// The small files may take nearly all of the space, and arrive at once or between the busy appends.
test "busy files stay in few pieces, however many small ones there are and whenever they come" {
  var rng = random.new(each(0..100))
  block_count = rng.between(5000, 10_000)
  var volume = draw_volume(edit rng, block_count)
  logs = create_logs(edit volume, rng.between(1, rng.between(2, 30)))

  small_files = rng.below(block_count * 85 / 100)
  turns = block_count * 9 / 10 - small_files
  first_turn = rng.below(2) * rng.below(turns)
  span = 1 + rng.below(2) * rng.below(turns - first_turn)
  var arrivals = List.filled(turns, 0)
  for _ in 0..small_files { arrivals[first_turn + rng.below(span)] += 1 }

  for turn, count in arrivals {
    for number in 0..count { volume.append(volume.create("small {turn} {number}"), "a") }
    take_turns(edit volume, [logs[turn % logs.size]], 1)
  }

  expect volume.usage().data_blocks == block_count * 9 / 10
  expect most_pieces(volume, logs) <= few_pieces
}

// The volume may have been full just before, so that its round began with nothing spare.
test "a busy file's day takes few seeks among small ones, as old days are dropped" {
  var rng = random.new(each(0..40))
  block_count = rng.between(5000, 10_000)
  var volume = draw_volume(edit rng, block_count)
  small_files = rng.below(block_count * 8 / 10)
  _ = create_small_files(edit volume, small_files)
  if rng.below(2) == 0 {
    filler = volume.create("filler")
    volume.append(filler, "b".repeat((block_count - small_files) * volume.block_size))
    volume.remove(filler)
  }

  logs = create_logs(edit volume, rng.between(2, 30))
  days_kept = rng.between(1, 4)
  daily_blocks = (block_count * 9 / 10 - small_files) / logs.size / days_kept
  day_size = daily_blocks * volume.block_size
  for day in 0..10 {
    for log in logs { volume.drop_front(log, (day + 1 - days_kept) * day_size) }
    take_turns(edit volume, logs, daily_blocks * logs.size)
    for log in logs {
      expect volume.pieces(log, day * day_size, (day + 1) * day_size).size <= few_pieces
    }
  }
}

// Has devices send their backlogs one after another and then stop. Returns the sum of their goals.
fn send_backlogs(edit volume: Volume, file_count: Size, alarm_count: Size, alarm: Str) -> Int {
  var goals = 0
  for number in 0..file_count {
    log = volume.create("backlog {number}")
    for time in -alarm_count..0 { volume.append_with_time(log, alarm, time) }
    goals += volume.status(log).goal_blocks
  }

  goals
}

fn fill_with_alarms(edit volume: Volume, logs: [FileId], data_blocks: Int, alarm: Str) {
  var turn = 0
  while volume.usage().data_blocks < data_blocks {
    volume.append(logs[turn % logs.size], alarm)
    turn += 1
  }
}

test "busy files stay in few pieces after backlogs, if those files' goals are left spare too" {
  set_time_limit(120s)
  (file_count, alarm_count) = each((10_000, 150), (3000, 500))
  var volume = Volume(100_000)
  alarm = "!".repeat(100)
  goals = send_backlogs(edit volume, file_count, alarm_count, alarm)
  logs = create_logs(edit volume, 10)
  fill_with_alarms(edit volume, logs, 90_000 - goals, alarm)
  expect volume.usage().data_blocks >= 66_000
  expect most_pieces(volume, logs) <= few_pieces
}

test "they stay in few pieces by that advice, however many backlogs there are and however long" {
  var rng = random.new(each(0..40))
  block_count = rng.between(5000, 10_000)
  var volume = Volume(block_count, 16)
  alarm = "!".repeat(rng.between(4, 24))
  alarm_count = rng.between(1, 4 << rng.below(7))
  blocks_each = (alarm_count * alarm.size).ceil_div(volume.block_size)
  file_count = rng.between(1, block_count * 4 / 10 / blocks_each)
  goals = send_backlogs(edit volume, file_count, alarm_count, alarm)
  logs = create_logs(edit volume, rng.between(2, 30))
  fill_with_alarms(edit volume, logs, block_count * 9 / 10 - goals, alarm)
  expect most_pieces(volume, logs) <= few_pieces
}
