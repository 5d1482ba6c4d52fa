import ./test/small_helpers { three_files, usage }

test "files that grow in turn each read back their own bytes" {
  var volume = Volume(8, block_size: 4)
  router = volume.create("router")
  switch = volume.create("switch")
  expect volume.append(router, "link ") == 0
  expect volume.append(switch, "fan stopped") == 0
  expect volume.append(router, "down") == 5
  expect volume.read(router, 0, 9) == "link down".bytes
  expect volume.read(switch, 4, 8) == "stop".bytes
}

test "a name belongs to one file" {
  var volume = Volume(1)
  router = volume.create("router")
  expect volume.create("router") fails :name_taken
  expect volume.find("router") == router and volume.find("switch") is none
  expect volume.names() == ["router"]
}

test "a read has to be inside the file" {
  var volume = Volume(1)
  log = volume.create("log")
  volume.append(log, "abc")
  expect volume.read(log, 3, 3).is_empty()
  expect volume.read(log, 0, 4) fails :past_end(3)
  expect volume.read(log, 0, Int.max_value()) fails :past_end(3)
  expect volume.read(log, Int.min_value(), 1) fails :before_start(0)
  expect volume.read(log, 2, 1) fails :backward_range
}

test "an empty range has to be inside the file too" {
  var volume = Volume(1)
  log = volume.create("log")
  volume.append(log, "abcd")
  volume.drop_front(log, 2)
  expect volume.read(log, 1, 1) fails :before_start(2)
  expect volume.read(log, 2, 2).is_empty() and volume.read(log, 4, 4).is_empty()
  expect volume.read(log, 5, 5) fails :past_end(4)
}

test "an append that doesn't fit writes nothing, and the last byte of the disk can be used" {
  var volume = Volume(2, block_size: 4)
  log = volume.create("log")
  volume.append(log, "abc")
  expect volume.append(log, "defghi") fails :no_space
  expect volume.append(log, "DEFGH") == 3
  expect volume.read(log, 0, 8) == "abcDEFGH".bytes
  expect volume.pieces(log, 0, 8) == [Piece { offset: 0, address: 0, size: 8 }]
}

test "a volume with no blocks only takes empty appends" {
  var volume = Volume(0)
  log = volume.create("log")
  expect volume.append(log, "") == 0
  expect volume.append(log, "a") fails :no_space
}

data Stopped {}

test "a scan passes on its visitor's failure" {
  var volume = Volume(1)
  log = volume.create("log")
  volume.append(log, "abc")
  expect volume.scan(log, 0, 3, _ => fail Stopped {}) fails Stopped {}
}

test "dropping the front keeps later offsets, and frees blocks for other files" {
  var volume = Volume(3, block_size: 4)
  log = volume.create("log")
  other = volume.create("other")
  volume.append(log, "0123456789")
  volume.drop_front(log, 3)
  expect volume.append(other, "x") fails :no_space
  volume.drop_front(log, 6)
  expect volume.append(other, "wxyz") == 0
  expect volume.read(log, 6, 10) == "6789".bytes
  expect volume.read(log, 5, 10) fails :before_start(6)
  expect volume.append(log, "ab") == 10
}

test "a drop can be repeated, but can't go past the end" {
  var volume = Volume(1)
  log = volume.create("log")
  volume.append(log, "abc")
  volume.drop_front(log, 2)
  volume.drop_front(log, 1)
  volume.drop_front(log, Int.min_value())
  expect volume.drop_front(log, 4) fails :past_end(3)
  expect volume.read(log, 2, 3) == "c".bytes
}

test "a file that's dropped to its end holds no block, and goes on from the same offset" {
  var volume = Volume(1, block_size: 4)
  log = volume.create("log")
  other = volume.create("other")
  volume.append(log, "ab")
  volume.drop_front(log, 2)
  volume.append(other, "wxyz")
  volume.remove(other)
  expect volume.append(log, "cd") == 2
  expect volume.read(log, 2, 4) == "cd".bytes
}

test "a file that was dropped to its end in mid-block can't use the start of its next block" {
  var volume = Volume(1, block_size: 4)
  log = volume.create("log")
  volume.append(log, "ab")
  volume.drop_front(log, 2)
  expect volume.usage().free_blocks == 1
  expect volume.append(log, "cde") fails :no_space
}

test "a removed file's id doesn't reach the file that takes its name" {
  var volume = Volume(1)
  first = volume.create("log")
  volume.remove(first)
  second = volume.create("log")
  expect volume.append(first, "a") fails :no_such_file
  expect volume.read(first, 0, 0) fails :no_such_file
  expect volume.drop_front(first, 0) fails :no_such_file
  expect volume.status(first) fails :no_such_file
  expect volume.remove(first) fails :no_such_file
  expect volume.find("log") == second
}

fn Volume.runway_size(self, id: FileId) -> Size { @status(id).runway?.size else 0 }

test "a file grows into its runway, although another file was placed after it" {
  var volume = Volume(8, block_size: 4)
  log = volume.create("log")
  volume.append(log, "abcd")
  expect volume.status(log).runway == Piece { offset: 4, address: 4, size: 4 }
  volume.append(volume.create("other"), "x")
  volume.append(log, "efgh")
  expect volume.status(log).piece_count == 1
}

test "runways are reclaimed from the longest idle file first, and only as they're needed" {
  var volume = Volume(40, block_size: 16)
  logs = ["a", "b", "c", "d"].map(name => volume.create(name))
  for log in logs { volume.append(log, "it takes 2 blocks") }
  for number in 0..volume.usage().free_blocks {
    volume.append(volume.create("filler {number}"), "x")
  }

  volume.append(logs[0], "x")
  volume.append(logs[1], "")  // This doesn't count as activity.

  volume.append(volume.create("e"), "x")
  expect logs.map(log => volume.runway_size(log)) == [16, 0, 16, 16]
  volume.append(volume.create("f"), "it takes 2 blocks")
  expect logs.map(log => volume.runway_size(log)) == [16, 0, 0, 0]
}

test "a refusal leaves no runway, and files then grow in place again" {
  var volume = Volume(6, block_size: 4)
  logs = ["a", "b"].map(name => volume.create(name))
  for log in logs { volume.append(log, "1234") }
  expect volume.usage().runway_blocks == 2
  expect volume.append(logs[0], "x".repeat(17)) fails :no_space
  expect volume.usage() == usage(2, 0, 4)
  for log in reverse logs { volume.append(log, "5678") }
  expect logs.all(log => volume.status(log).piece_count == 1)
}

test "removed files leave nothing in the idle queue" {
  var volume = Volume(4)
  for _ in 0..10 {
    log = volume.create("log")
    volume.append(log, "x".repeat(volume.block_size))
    volume.remove(log)
  }

  expect volume.idle_queue.is_empty() and volume.usage().free_blocks == 4
}

test "a busy writer's runway doubles each time that it runs out" {
  var volume = Volume(1000, block_size: 1), sizes = List<Size>()
  log = volume.create("log")
  while sizes.size < 7 {
    had_runway = volume.runway_size(log) > 0
    volume.append(log, "x")
    if not had_runway { sizes.push(volume.runway_size(log)) }
  }

  expect sizes == [1, 2, 4, 8, 16, 32, 64]
}

test "a runway keeps doubling for as long as there's space" {
  var volume = Volume(1 << 22, block_size: 1)
  log = volume.create("log")
  for doublings in 0..=18 {
    volume.append(log, List.filled(volume.runway_size(log) + 1, u8('x')))
    expect volume.runway_size(log) == 1 << doublings
  }
}

test "a writer that goes quiet has its runway halved in each round, down to one block" {
  var volume = Volume(1000, block_size: 1)
  (quiet, busy) = (volume.create("quiet"), volume.create("busy"))
  while volume.runway_size(quiet) < 32 { volume.append(quiet, "x") }

  var sizes = List<Size>()
  for _ in 0..3000 {
    volume.drop_front(busy, volume.append(busy, "x"))
    sizes.push_unique(volume.runway_size(quiet))
  }

  expect sizes == [32, 16, 8, 4, 2, 1]
}

test "files that take turns a block at a time aren't shredded" {
  var volume = Volume(40_000, block_size: 1)
  logs = List.filled_by(20, number => volume.create("device {number}"))
  for _ in 0..1000 {
    for log in logs { volume.append(log, "x") }
  }

  // Each is a block and its runway. The tenth doesn't double, since a round has only just begun.
  expected = [2, 3, 5, 9, 17, 33, 65, 129, 257, 257, 223]
  for log in logs {
    expect volume.pieces(log, 0, 1000).map(piece => piece.size) == expected
  }
}

test "on a crowded volume, a quiet file gives up its last block of runway" {
  var volume = Volume(8, block_size: 4)
  (quiet, busy) = (volume.create("quiet"), volume.create("busy"))
  volume.append(quiet, "1234")
  volume.append(busy, "12345678")
  expect volume.runway_size(quiet) == 4
  volume.append(busy, "12345678")
  expect volume.runway_size(quiet) == 0 and volume.status(quiet).goal_blocks == 0
}

test "a file that outgrows its runway stays in place, even if an earlier gap is large enough" {
  var volume = Volume(100, block_size: 1)
  (removed, log) = (volume.create("removed"), volume.create("log"))
  volume.append(removed, "0123456789")
  volume.append(log, "a")
  volume.remove(removed)
  volume.append(log, "bcde")
  expect volume.pieces(log, 0, 5) == [Piece { offset: 0, address: 11, size: 5 }]
}

fn Volume.goal(self, id: FileId) -> Size { @status(id).goal_blocks }

test "a file has no runway until it runs out after writing a block" {
  var (volume, a, _, _) = three_files(block_count: 100)
  expect volume.goal(a) == 0
  for bytes in ["123", "4"] {
    volume.append(a, bytes)
    expect volume.goal(a) == 0 and volume.runway_size(a) == 0 and volume.usage() == usage(1, 0, 99)
  }

  volume.append(a, "5")
  expect volume.goal(a) == 1 and volume.status(a).piece_count == 1
  expect volume.usage() == usage(2, 1, 97)
}

test "the append that completes a file's first block can give it a runway" {
  var (volume, a, _, _) = three_files(block_count: 100)
  volume.append(a, "1234")
  expect volume.goal(a) == 1 and volume.runway_size(a) == 4
  volume.append(a, "12345678")
  expect volume.goal(a) == 2 and volume.status(a).piece_count == 1
  expect volume.usage() == usage(3, 2, 95)
}

test "the end of a round only gives a goal to files that have written a block" {
  var (volume, a, b, c) = three_files(block_count: 100)
  volume.append(a, "123")
  volume.append(b, "123")
  volume.append(b, "4")
  volume.append(c, "x".repeat(93))
  expect volume.goal(a) == 0 and volume.runway_size(a) == 0
  expect volume.goal(b) == 1 and volume.runway_size(b) == 0

  volume.append(a, "45")
  expect volume.goal(a) == 0 and volume.runway_size(a) == 0
  volume.append(b, "5")
  expect volume.runway_size(b) == 4
}

test "the append that completes a file's first block can end the round that gives it a goal" {
  var (volume, a, _, c) = three_files(block_count: 100)
  volume.append(a, "123")
  volume.append(c, "x".repeat(96))
  volume.append(a, "4")
  expect volume.goal(a) == 1 and volume.runway_size(a) == 0
}

test "dropped bytes count toward a file's first block, but a removed file's don't" {
  var (volume, a, _, _) = three_files(block_count: 100)
  volume.append(a, "123")
  volume.drop_front(a, 3)
  volume.append(a, "456")
  expect volume.goal(a) == 1 and volume.usage() == usage(2, 1, 97)

  volume.remove(a)
  again = volume.create("a")
  volume.append(again, "123")
  expect volume.goal(again) == 0 and volume.usage() == usage(1, 0, 99)
}

test "a refused append doesn't count toward a file's first block" {
  var (volume, a, b, c) = three_files(block_count: 100)
  for log in [a, b] { volume.append(log, "1234") }
  expect volume.usage() == usage(2, 2, 96)
  expect volume.append(c, "x".repeat(401)) fails :no_space
  expect volume.usage() == usage(2, 0, 98)
  volume.append(c, "123")
  expect volume.goal(c) == 0 and volume.usage() == usage(3, 0, 97)
}

test "the fourth append in a round that has to reclaim a runway ends it, and refusals don't count" {
  var volume = Volume(40, block_size: 16)
  logs = List.filled_by(6, number => volume.create("log {number}"))
  for log in logs { volume.append(log, "x".repeat(16)) }
  for number in 0..volume.usage().free_blocks + 3 {
    volume.append(volume.create("filler {number}"), "x")
  }

  expect logs.map(log => volume.runway_size(log)) == [0, 0, 0, 16, 16, 16]
  var refused = copy volume
  expect refused.append(logs[0], "x".repeat(1000)) fails :no_space
  refused.append(refused.create("last"), "x")
  expect logs.all(log => refused.goal(log) == 1)

  // Two blocks are spare, so the goals are halved until they add up to at most one.
  volume.append(volume.create("last"), "x")
  expect logs.all(log => volume.goal(log) == 0) and volume.usage() == usage(38, 0, 2)
}

// Makes a volume of 20 blocks, whose gaps are block 0, block 2 and all from block 4 on. Returns an
// empty file too.
fn two_small_gaps() -> (Volume, FileId) {
  var (volume, a, b, c) = three_files(block_count: 20)
  (d, e) = (volume.create("d"), volume.create("e"))
  for log in [a, b, c, d] { volume.append(log, "x") }
  for log in [a, c] { volume.remove(log) }
  (volume, e)
}

test "a need of four blocks takes the first gaps, and a scan is lent each piece in turn" {
  var (volume, log) = two_small_gaps()
  volume.append(log, "abcdefghijkl")
  expect volume.pieces(log, 0, 12).map(piece => (piece.address, piece.size))
    == [(0, 4), (8, 4), (16, 4)]
  expect volume.status(log).runway == Piece { offset: 12, address: 20, size: 4 }

  var parts = List<Text>()
  volume.scan(log, 3, 9, part => parts.push(part.utf8_lossy()))
  expect parts == ["d", "efgh", "i"]
}

test "a need of five blocks passes over the small gaps" {
  var (volume, log) = two_small_gaps()
  volume.append(log, "x".repeat(13))
  expect volume.pieces(log, 0, 13) == [Piece { offset: 0, address: 16, size: 13 }]
  expect volume.status(log).runway == Piece { offset: 16, address: 32, size: 4 }
}

test "of two gaps that are equally large, a large need takes the later" {
  var (volume, a, b, c) = three_files(block_count: 11)
  volume.append(a, "x".repeat(16))
  volume.append(b, "x")
  expect volume.pieces(b, 0, 1) == [Piece { offset: 0, address: 20, size: 1 }]
  volume.remove(a)
  volume.append(c, "x".repeat(16))
  expect volume.pieces(c, 0, 16) == [Piece { offset: 0, address: 24, size: 16 }]
  expect volume.usage() == usage(5, 1, 5)
}

test "a name can be any text, and is compared exactly" {
  var volume = Volume(20, block_size: 4)
  names: List<Text> = ["", "a", "A", "a ", "a/b"]
  logs = names.map(name => volume.create(name))
  expect volume.names().sorted() == names.sorted() and volume.usage() == usage(0, 0, 20)
  expect volume.find("") == logs[0] and volume.find("b") is none
  expect volume.create("") fails problem and "{problem}" == "a file already has that name"
}
