// Compares a volume with a plain version that's written from SPEC.md and README.md. It uses only
// the public calls.
import random
import runway { Appended, FileId, Offsets, Problem, Usage, Volume }

// The plain version keeps every byte that was ever appended, and has no disk.
data PlainFile {
  id: FileId,
  name: Text,
  history: List<u8> = [],
  times: List<Int> = [],  // The time of each byte of the history.
  start: Size = 0,
  goal: Int = 0,
  bytes_this_round: Int = 0,
}

type Trial {
  volume: Volume,
  block_count: Size,
  block_size: Size,
  files: List<PlainFile>,
  now: Int = 0,
  longest_idle_first: List<Size> = [],  // These are positions in `files`.
  bytes_left_in_round: Int,
  bytes_left_if_cut_short: Int = 0,
  reclaims_in_round: Int = 0,
  rounds_cut_short: Int = 0,
  bytes_rolled: Int = 0,
  after_last_large: Int = 0,  // The block after those that were last taken for a large need.
  rng: random.Rng = random.new(1),
}

fn Trial.new(block_count: Size, block_size: Size, file_count: Size) -> Trial {
  var volume = Volume(block_count, block_size), files = List<PlainFile>()
  for number in 0..file_count {
    name = "device {number}"
    files.push(PlainFile { id: volume.create(name), name })
  }

  Trial {
    volume,
    block_count,
    block_size,
    files,
    bytes_left_in_round: block_count / 4 * block_size,
  }
}

// Counts the blocks that the offsets `start..end` touch.
fn Trial.blocks_touched(self, start: Size, end: Size) -> Int {
  if start == end { 0 } else { (end - 1) / @block_size - start / @block_size + 1 }
}

fn Trial.data_blocks(self) -> Int {
  @files.sum(file => @blocks_touched(file.start, file.history.size))
}

fn append_to(edit volume: Volume, id: FileId, bytes: [u8], time: Int?) -> Size {
  given = time else return volume.append(id, bytes)
  volume.append_with_time(id, bytes, given)
}

fn roll_to(edit volume: Volume, id: FileId, bytes: [u8], cutoff: Int, time: Int?) -> Appended {
  given = time else return volume.append_rolling(id, bytes, cutoff)
  volume.append_rolling_with_time(id, bytes, cutoff, given)
}

// Says why `size` bytes can't be appended to a file with the time `time`, if they can't.
fn Trial.time_refusal(self, which: Size, size: Size, time: Int?) -> Problem? {
  given = try time
  if given > @now { return :future_time(@now) }
  file = @files[which]
  newest = try file.times[file.start..].max()
  if size > 0 and given < newest { :out_of_order(newest) } else { none }
}

// Counts the blocks that would be spare if a file had `size` more bytes.
fn Trial.spare_with(self, which: Size, size: Size) -> Int {
  start = @files[which].start
  end = @files[which].history.size
  @block_count - @data_blocks() + @blocks_touched(start, end) - @blocks_touched(start, end + size)
}

fn Trial.append(edit self, which: Size, size: Size, time: Int? = none) {
  id = @files[which].id
  bytes = @rng.bytes(size)
  if @time_refusal(which, size, time) is some(expected) {
    var refused = copy @volume
    expect append_to(edit refused, id, bytes, time) fails problem and problem == expected
    @adopt(refused)
  } else if @spare_with(which, size) < 0 {
    expect append_to(edit @volume, id, bytes, time) fails :no_space
    expect @runways().all(blocks => blocks == 0)
  } else {
    expected = @plain_append(which, bytes, time else @now)
    expect append_to(edit @volume, id, bytes, time) == expected.offset
    expect @volume.status(id).piece_count == expected.piece_count
    expect @runways() == expected.runways
  }
}

// Where an append puts its bytes, how many pieces the file then has, and every file's runway.
data Accepted { offset: Size, piece_count: Int, runways: List<Int> }

// Makes an append that fits, in just the plain version.
fn Trial.plain_append(edit self, which: Size, bytes: [u8], time: Int) -> Accepted {
  offset = @files[which].history.size
  new_blocks = @spare_with(which, 0) - @spare_with(which, bytes.size)
  var piece_count = @volume.status(@files[which].id).piece_count
  var runways = @reclaim(which, new_blocks)
  ran_out = new_blocks > runways[which]
  if not bytes.is_empty() { @record_append(which, bytes, time, ran_out) }
  piece_count += @take_blocks(which, new_blocks, edit runways)
  @end_round_if_due(bytes.size)
  for number, file in @files { runways[number] = min(runways[number], file.goal) }
  Accepted { offset, piece_count, runways }
}

// Returns the runways that are left once there's space for `new_blocks` of one file's data.
fn Trial.reclaim(edit self, which: Size, new_blocks: Int) -> List<Int> {
  var runways = @runways()
  var available = @block_count - @data_blocks() - runways.sum() + runways[which]
  for other in @longest_idle_first {
    if other != which and available < new_blocks { available += replace(edit runways[other], 0) }
  }

  if runways != @runways() { @reclaims_in_round += 1 }
  runways
}

// Has a file take `new_blocks` from its runway, or else grow. Returns how many pieces it gains.
fn Trial.take_blocks(edit self, which: Size, new_blocks: Int, edit runways: [Int]) -> Int {
  if new_blocks <= runways[which] {
    runways[which] -= new_blocks
    return 0
  }

  runways[which] = 0
  growth = @plan_growth(which, new_blocks, runways)
  runways[which] = growth.runway
  growth.new_pieces
}

data Growth { new_pieces: Int, runway: Int }
data Gap { first: Int, size: Int }

// Works out how a file takes `new_blocks` and a new runway, once the others have only `runways`.
fn Trial.plan_growth(edit self, which: Size, new_blocks: Int, runways: [Int]) -> Growth {
  var is_free = List.filled(@block_count, true), next_block: Int? = none
  for number, file in @files {
    blocks = @blocks_with_data(file)
    last = blocks.last() else continue
    for block in blocks { is_free[block] = false }
    is_free[last + 1..last + 1 + runways[number]].fill(false)
    if number == which { next_block = last + 1 }
  }

  var gaps = List<Gap>()
  for block, free in is_free {
    if not free { continue }
    if is_free.get(block - 1) != true { gaps.push(Gap { first: block, size: 0 }) }
    gaps[gaps.size - 1].size += 1
  }

  goal = @files[which].goal
  is_small = new_blocks + goal <= 4
  var left = new_blocks, new_pieces = 0
  loop {
    // It uses up the gap that follows it, before it looks for another.
    in_place = gaps.find_where(gap => gap.first == next_block)
    if in_place is none { new_pieces += 1 }
    gap = gaps.remove(in_place else if is_small { 0 } else { @choose_large_gap(gaps, left + goal) })
    taken = min(gap.size, left + goal)
    if not is_small { @after_last_large = gap.first + taken }
    if taken >= left { return Growth { new_pieces, runway: taken - left } }
    left -= taken
  }
}

// Of two gaps that are equally large, it takes the later.
fn Trial.choose_large_gap(self, gaps: [Gap], wanted: Int) -> Size {
  gaps.find_where(gap => gap.first == @after_last_large and gap.size >= wanted)
    else gaps.find_max_by(gap => (gap.size, gap.first))
    else panic("the append was found to fit")
}

// Asks the volume which blocks hold a file's bytes, in the order of their offsets.
fn Trial.blocks_with_data(self, file: PlainFile) -> List<Int> {
  status = @volume.status(file.id)
  var blocks = List<Int>()
  for piece in @volume.pieces(file.id, status.start, status.end) {
    last_block = (piece.address + piece.size - 1) / @block_size
    for block in piece.address / @block_size..=last_block { blocks.push(block) }
  }

  blocks
}

fn Trial.record_append(edit self, which: Size, bytes: [u8], time: Int, ran_out: Bool) {
  @longest_idle_first.retain(other => other != which)
  @longest_idle_first.push(which)

  edit writer = @files[which]
  writer.history.extend(bytes)
  writer.times.grow_by(bytes.size, time)
  writer.bytes_this_round += bytes.size
  is_busy = writer.bytes_this_round >= max(writer.goal, 1) * @block_size
  if ran_out and is_busy {
    writer.goal = if writer.goal == 0 { 1 } else { writer.goal * 2 }
  }

  @bytes_left_in_round -= bytes.size
  @bytes_left_if_cut_short -= bytes.size
}

fn Trial.end_round_if_due(edit self, appended: Size) {
  if appended > 0 and @bytes_left_in_round <= 0 {
    @end_round()
  } else if @reclaims_in_round >= 4 and @bytes_left_if_cut_short <= 0 {
    @rounds_cut_short += 1
    @end_round()
  }
}

fn Trial.end_round(edit self) {
  spare = @block_count - @data_blocks()
  @bytes_left_in_round = max(spare / 4, @files.size / 8) * @block_size
  @bytes_left_if_cut_short = (@block_count / 10 - spare) / 2 * @block_size
  @reclaims_in_round = 0
  least = if spare >= 2 * @files.size { 1 } else { 0 }
  for edit file in @files {
    if file.bytes_this_round / @block_size * 4 < file.goal { file.goal /= 2 }
    if file.history.size >= @block_size { file.goal = max(file.goal, least) }
    file.bytes_this_round = 0
  }

  while 2 * @files.sum(file => file.goal - least) > spare - least * @files.size {
    for edit file in @files {
      if file.history.size >= @block_size { file.goal = max(file.goal / 2, least) }
    }
  }
}

fn Trial.runway_blocks(self, file: PlainFile) -> Int {
  (@volume.status(file.id).runway?.size else 0) / @block_size
}

fn Trial.runways(self) -> List<Int> { @files.map(file => @runway_blocks(file)) }

fn Trial.drop_front(edit self, which: Size, size: Size) {
  edit file = @files[which]
  end = file.history.size
  expect @volume.drop_front(file.id, end + 1 + size) fails :past_end(end)
  file.start = min(file.start + size, end)
  @volume.drop_front(file.id, file.start)
  @volume.drop_front(file.id, file.start - size)  // This does nothing.
}

fn PlainFile.refusal(self, from: Int, to: Int) -> Problem? {
  if from > to { return :backward_range }
  if from < @start { return :before_start(@start) }
  if to > @history.size { return :past_end(@history.size) }
  none
}

// Tries each range between the file's edges, the offsets just outside them and one that's inside.
fn Trial.read(self, which: Size, skipped: Size) {
  file = @files[which]
  end = file.history.size
  offsets = [file.start - 1, file.start, min(file.start + skipped, end), end, end + 1]
  for from in offsets {
    for to in offsets { @read_range(file, from, to) }
  }
}

fn Trial.read_range(self, file: PlainFile, from: Int, to: Int) {
  if file.refusal(from, to) is some(expected) {
    expect @volume.read(file.id, from, to) fails problem and problem == expected
    expect @volume.pieces(file.id, from, to) fails problem and problem == expected
    expect @volume.scan(file.id, from, to, _ => {}) fails problem and problem == expected
    return
  }

  expect @volume.read(file.id, from, to) == file.history[from..to]

  var parts = List<List<u8>>()
  @volume.scan(file.id, from, to, part => parts.push(copy part))
  pieces = @volume.pieces(file.id, from, to)
  expect parts == pieces.map(piece => copy file.history[piece.offset..piece.offset + piece.size])
  expect parts.flat_map(part => part) == file.history[from..to]
  expect parts.all(part => not part.is_empty())
}

fn Trial.move_time(edit self, distance: Int) {
  if distance < 0 {
    expect @volume.set_time(@now + distance) fails :past_time(now) and now == @now
  } else {
    @now += distance
    @volume.set_time(@now)
  }
}

fn Trial.expire(edit self, cutoff: Int) {
  if cutoff > @now {
    expect @volume.expire(cutoff) fails :future_cutoff(now) and now == @now
    return
  }

  runways = @runways()
  dropped = @drop_before(cutoff)
  expect @volume.expire(cutoff) == dropped
  for number, file in @files {
    expect @runway_blocks(file) == if file.start < file.times.size { runways[number] } else { 0 }
  }
}

// Drops the plain version's bytes of earlier times, and counts them.
fn Trial.drop_before(edit self, cutoff: Int) -> Int {
  var dropped = 0
  for edit file in @files {
    while file.times.get(file.start) is some(time) and time < cutoff {
      file.start += 1
      dropped += 1
    }
  }

  dropped
}

// Expects a rolling append to leave a copy of the volume just as expiring and appending leave the
// volume itself. Those two are compared with the plain version in their turn.
fn Trial.append_rolling(edit self, which: Size, size: Size, cutoff: Int, time: Int? = none) {
  id = @files[which].id
  var rolled = copy @volume, rng = copy @rng
  bytes = rng.bytes(size)
  refusal: Problem? = if cutoff > @now {
    :future_cutoff(@now)
  } else {
    @time_refusal(which, size, time)
  }

  if refusal is some(expected) {
    expect roll_to(edit rolled, id, bytes, cutoff, time) fails problem and problem == expected
    @adopt(rolled)
    return
  }

  if @plan_roll(which, size, cutoff, time else @now) is some(roll) {
    offset = @files[which].history.size
    expect roll_to(edit rolled, id, bytes, cutoff, time)
      == Appended { offset, dropped: roll.dropped }
    for oldest in roll.times { @expire(oldest + 1) }
    @bytes_rolled += roll.dropped
  } else {
    expect roll_to(edit rolled, id, bytes, cutoff, time) fails :no_space
  }

  @append(which, size, time)
  @adopt(rolled)
}

// The times that a rolling append drops, oldest first, and how many bytes have them.
data Roll { times: List<Int> = [], dropped: Size = 0 }

// Works out what a rolling append should drop, or returns none if it should be refused for space.
fn Trial.plan_roll(self, which: Size, size: Size, cutoff: Int, time: Int) -> Roll? {
  // It may drop no protected byte, and none that's newer than those it will keep of its own.
  var droppable = Set.of(@files.flat_map(file => file.times[file.start..])).keys().sorted()
  droppable.retain(held => held < cutoff and held <= time)

  // It goes no further than the last time whose dropping leaves more blocks spare.
  var emptied = copy self, worth_dropping = 0
  for position, oldest in droppable {
    spare = emptied.spare_with(which, size)
    _ = emptied.drop_before(oldest + 1)
    if emptied.spare_with(which, size) > spare { worth_dropping = position + 1 }
  }

  if emptied.spare_with(which, size) < 0 { return none }
  if size == 0 or @spare_with(which, size) * 10 >= @block_count { return Roll {} }

  var rest = copy self, roll = Roll {}
  for oldest in droppable[..worth_dropping] {
    if rest.spare_with(which, size) * 5 >= @block_count { break }
    roll.times.push(oldest)
    roll.dropped += rest.drop_before(oldest + 1)
  }

  roll
}

// Goes on with another volume, which has to have the same files, runways and pieces.
fn Trial.adopt(edit self, take volume: Volume) {
  for file in @files {
    status = @volume.status(file.id)
    expect volume.status(file.id) == status
    expect volume.pieces(file.id, status.start, status.end)
      == @volume.pieces(file.id, status.start, status.end)
  }

  @volume = volume
}

fn Trial.oldest_time(self) -> Int? {
  @files.filter_map(file => file.times[file.start..].min()).min()
}

// Tries each span between the edges of time, the present, and two times that aren't long past.
fn Trial.find_spans(self, which: Size, age: Int) {
  times = [Int.min_value(), 0, @now - age, @now - age / 2, @now, @now + 1, Int.max_value()]
  for from in times {
    for to in times { @find_span(@files[which], from, to) }
  }
}

fn Trial.find_span(self, file: PlainFile, from: Int, to: Int) {
  if to < from {
    expect @volume.span(file.id, from, to) fails :backward_range
  } else if file.times[..file.start].max() is some(lost) and lost >= from {
    expect @volume.span(file.id, from, to) fails :dropped(lost)
  } else {
    first = file.times.find_where(time => time >= from) else file.times.size
    size = file.times.count(time => from <= time < to)
    expect @volume.span(file.id, from, to) == Offsets { from: first, to: first + size }
    expect file.times[first..first + size].all(time => from <= time < to)
  }
}

fn Trial.recreate(edit self, which: Size) {
  edit file = @files[which]
  removed = file.id
  expect @volume.create(file.name) fails :name_taken
  @volume.remove(removed)
  expect @volume.find(file.name) is none and not @volume.names().has(file.name)
  file = PlainFile { id: @volume.create(file.name), name: file.name }

  expect @volume.append(removed, "a") fails :no_such_file
  expect @volume.append(removed, "") fails :no_such_file
  expect @volume.append_with_time(removed, "", time: @now + 1) fails :no_such_file
  expect @volume.append_rolling(removed, "", @now + 1) fails :no_such_file
  expect @volume.append_rolling_with_time(removed, "", @now + 1, @now + 1) fails :no_such_file
  expect @volume.drop_front(removed, 0) fails :no_such_file
  expect @volume.read(removed, 0, 0) fails :no_such_file
  expect @volume.span(removed, 1, 0) fails :no_such_file
  expect @volume.status(removed) fails :no_such_file
  expect @volume.remove(removed) fails :no_such_file
}

// Expects every file to have the right name and bytes, and no block to have two owners.
fn Trial.audit(self) {
  expect @volume.names().sorted() == @files.map(file => copy file.name).sorted()

  expect @volume.now() == @now and @volume.oldest_time() == @oldest_time()

  var owners = List.filled(@block_count, 0)
  for file in @files {
    expect @volume.find(file.name) == file.id
    end = file.history.size
    status = @volume.status(file.id)
    expect status.start == file.start and status.end == end
    expect status.goal_blocks == file.goal and @runway_blocks(file) <= file.goal
    expect @volume.read(file.id, file.start, end) == file.history[file.start..]

    pieces = @volume.pieces(file.id, file.start, end)
    expect status.piece_count == pieces.size
    for block in @blocks_with_data(file) { owners[block] += 1 }

    runway = status.runway else continue
    last = pieces[pieces.size - 1]
    expect runway.address == (last.address + last.size).round_up(@block_size)
    for block in 0..@runway_blocks(file) { owners[runway.address / @block_size + block] += 1 }
  }

  expect owners.all(count => count <= 1)
  expect @volume.usage() == Usage {
    data_blocks: @data_blocks(),
    runway_blocks: owners.sum() - @data_blocks(),
    free_blocks: owners.count(count => count == 0),
  }
}

type Which = Int where 0 <= it < 4
type Amount = Int where 0 <= it <= 20
type Distance = Int where -1 <= it <= 3

type Step =
  | append(Which, Amount)
  | drop_front(Which, Amount)
  | read(Which, Amount)
  | recreate(Which)
  | move_time(Distance)
  | find_spans(Which, Amount)
  | expire(Distance)
  | append_rolling(Which, Amount, Distance)
  | append_late(Which, Amount, Distance)
  | roll_late(Which, Amount, Distance, Distance)

type BlockCount = Int where 0 <= it <= 24
type SmallBlock = Int where 1 <= it <= 5

test "a volume agrees with the plain version" (
  block_count: BlockCount,
  block_size: SmallBlock,
  steps: List<Step>,
) {
  var trial = Trial(block_count, block_size, 4)
  for step in steps {
    match step {
      :append(which, size) => trial.append(which, size)
      :drop_front(which, size) => trial.drop_front(which, size)
      :read(which, skipped) => trial.read(which, skipped)
      :recreate(which) => trial.recreate(which)
      :move_time(distance) => trial.move_time(distance)
      :find_spans(which, age) => trial.find_spans(which, age)
      :expire(age) => trial.expire(trial.now - age)
      :append_rolling(which, size, age) => trial.append_rolling(which, size, trial.now - age)
      :append_late(which, size, delay) => trial.append(which, size, time: trial.now - delay)
      :roll_late(which, size, age, delay) =>
        trial.append_rolling(which, size, trial.now - age, time: trial.now - delay)
    }

    trial.audit()
  }
}

// Generated lists are short, so this one keeps a volume near full for long enough to age it.
test "they still agree after a long run of busy and quiet writers" {
  var rng = random.new(each(0..3)), trial = Trial(each(40, 200), each(1, 3), 12)
  for _ in 0..1500 {
    which = rng.below(rng.between(1, 12))
    match rng.below(100) {
      0 => trial.recreate(which)
      1 => trial.append(which, rng.below(300))
      2..=14 => {
        trial.drop_front(which, rng.below(40))
        trial.read(which, rng.below(40))
      }
      else => trial.append(which, rng.below(7))
    }

    trial.audit()
  }
}

test "they still agree after a long run in which time passes" {
  var rng = random.new(each(0..2)), trial = Trial(each(40, 200), each(1, 3), 12)
  for _ in 0..1500 {
    which = rng.below(rng.between(1, 12))
    match rng.below(100) {
      0 => trial.recreate(which)
      1..=8 => trial.drop_front(which, rng.below(40))
      9..=14 => trial.find_spans(which, rng.below(40))
      15..=16 => trial.expire(trial.now - rng.between(-1, 60))
      17..=35 => trial.move_time(rng.between(-1, 3))
      else => trial.append(which, rng.below(7))
    }

    trial.audit()
  }
}

// Some of the cutoffs protect more than the volume can hold, and some appends need most of it.
test "they still agree after a long run of rolling appends" {
  var rng = random.new(each(0..2)), trial = Trial(each(13, 100), each(1, 4), 8)
  for _ in 0..800 {
    which = rng.below(rng.between(1, 8))
    cutoff = trial.now - rng.between(-1, rng.between(0, 80))
    match rng.below(100) {
      0 => trial.recreate(which)
      1..=3 => trial.drop_front(which, rng.below(20))
      4..=9 => trial.find_spans(which, rng.below(40))
      10..=29 => trial.move_time(rng.below(3))
      30..=34 => trial.append(which, rng.below(20))
      35..=39 =>
        trial.append_rolling(which, rng.below(trial.block_count * trial.block_size), cutoff)
      else => trial.append_rolling(which, rng.below(7), cutoff)
    }

    trial.audit()
  }

  expect trial.bytes_rolled > 3 * trial.block_count * trial.block_size
}

// Each device is behind by its own delay, give or take, so some times are out of order or in the
// future. A few appends have no time.
test "they still agree after a long run of late appends" {
  var rng = random.new(each(0..2)), trial = Trial(each(40, 200), each(1, 3), 8)
  for _ in 0..1500 {
    which = rng.below(8)
    time = trial.now - 4 * which + rng.between(-2, 2)
    match rng.below(100) {
      0 => trial.recreate(which)
      1..=10 => trial.drop_front(which, rng.below(40))
      11..=18 => trial.find_spans(which, rng.below(40))
      19..=20 => trial.expire(trial.now - rng.below(60))
      21..=44 => trial.move_time(rng.below(4))
      45..=49 => trial.append(which, rng.below(7))
      else => trial.append(which, rng.below(7), time)
    }

    trial.audit()
  }
}

// The slowest devices are further behind than the volume reaches back, so their own times limit
// what they may drop.
test "they still agree after a long run of late rolling appends" {
  var rng = random.new(each(0..2)), trial = Trial(each(13, 100), each(1, 4), 8)
  for _ in 0..800 {
    which = rng.below(8)
    cutoff = trial.now - rng.between(-1, rng.between(0, 40))
    time = trial.now - which * which + rng.between(-2, 1)
    match rng.below(100) {
      0 => trial.recreate(which)
      1..=3 => trial.drop_front(which, rng.below(20))
      4..=9 => trial.find_spans(which, rng.below(40))
      10..=29 => trial.move_time(rng.below(4))
      30..=32 => trial.append_rolling(which, rng.below(7), cutoff)
      33..=37 =>
        trial.append_rolling(which, rng.below(trial.block_count * trial.block_size), cutoff, time)
      else => trial.append_rolling(which, rng.below(7), cutoff, time)
    }

    trial.audit()
  }

  expect trial.bytes_rolled > 3 * trial.block_count * trial.block_size
}

// With few files, a round ends before four of its appends have had to reclaim a runway.
test "they still agree when many empty files make rounds long enough to be cut short" {
  var rng = random.new(each(0..2)), trial = Trial(100, each(1, 3), 800)
  for _ in 0..600 {
    which = rng.below(5)
    match rng.below(20) {
      0 => trial.drop_front(which, rng.below(50 * trial.block_size))
      1 => trial.append(which, rng.below(10 * trial.block_size))
      else => trial.append(which, rng.below(3 * trial.block_size))
    }

    trial.audit()
  }

  expect trial.rounds_cut_short > 0
}

// The least goal is a block just when the volume is nearly empty, so the emptied files keep losing
// their goals and getting them back.
test "they still agree when most files have been emptied, and some of them speak again" {
  var rng = random.new(each(0..3)), trial = Trial(100, each(1, 3), 40)
  for _ in 0..1000 {
    which = if rng.below(10) == 0 { rng.below(40) } else { rng.below(3) }
    trial.move_time(1)
    match rng.below(100) {
      0 => trial.recreate(which)
      1..=10 => trial.expire(trial.now - rng.below(40))
      else => trial.append(which, rng.below(4 * trial.block_size))
    }

    trial.audit()
  }
}

// The other volumes are too small for a goal to pass a few dozen blocks.
test "they still agree when runways are thousands of blocks long" {
  var rng = random.new(each(0..2)), trial = Trial(30_000, 1, 3), largest_goal = 0
  for _ in 0..100 {
    which = rng.below(3)
    goal = trial.files[which].goal
    if rng.below(8) == 0 {
      trial.drop_front(which, rng.below(10_000))
    } else {
      trial.append(which, goal + rng.below(goal + 2))
    }

    largest_goal = max(largest_goal, goal)
    trial.audit()
  }

  expect largest_goal >= 2048
}
