// The calls that give a file's bytes back, or say where they are.
part of runway

// Returns a copy of the bytes in `from..to`.
pub fn Volume.read(self, id: FileId, from: Int, to: Int) -> List<u8> fails Problem {
  claim terminates
  claim succeeds == @has_range(id, from, to)
  claim if succeeds {
    @contents(id) is some(file) and result == file.history[from..to]
  }

  var bytes = List<u8>()
  for piece in @walk(id, from, to) {
    invariant bytes == @files.at(id.key).history[from.._rest.offset]

    proof piece_holds_history(self, id.key, piece)
    bytes.extend(@bytes_in(piece))
  }

  bytes
}

// Lends `visit` the bytes in `from..to`, a piece at a time and without copying them.
pub fn Volume.scan<E>(self, id: FileId, from: Int, to: Int, visit: fn([u8]) fails E)
    fails E | Problem {
  for piece in @walk(id, from, to) { visit(@bytes_in(piece)) }
}

// Says where `from..to` is on the disk. Reading it takes one seek for each piece.
pub fn Volume.pieces(self, id: FileId, from: Int, to: Int) -> List<Piece> fails Problem {
  claim terminates
  claim succeeds == @has_range(id, from, to)
  claim if succeeds {
    @contents(id) is some(file)
      and result.flat_map(piece => @disk_at(piece)) == file.history[from..to]
  }

  claim if succeeds {
    every piece in result { @has_piece(id, piece) and piece.end_offset() <= to }
  }

  var pieces = List<Piece>()
  for piece in @walk(id, from, to) {
    invariant every done in pieces { @has_piece(id, done) and done.end_offset() <= to }
    invariant from <= _rest.offset
      and _rest.to == to
      and identical(_rest.layout, @files.at(id.key).layout)
    invariant pieces.flat_map(done => @disk_at(done))
      == @files.at(id.key).history[from.._rest.offset]

    proof piece_holds_history(self, id.key, piece)
    pieces.push(piece)
  }

  pieces
}

fn Volume.walk(self, id: FileId, from: Int, to: Int) -> layout.Walk fails Problem {
  claim succeeds == @has_range(id, from, to)
  claim if succeeds {
    identical(result.layout, @files.at(id.key).layout) and result.offset == from and result.to == to
  }

  file = @files.get(id.key) else fail Problem.no_such_file
  if to < from { fail Problem.backward_range }
  if from < file.start { fail Problem.before_start(file.start) }
  if to > file.end { fail Problem.past_end(file.end) }
  file.layout.walk(from, to)
}

fn Volume.bytes_in(self, piece: Piece) -> [u8] { @disk[piece.address..piece.address + piece.size] }

// The rest of this file defines the terms that the claims use, and isn't compiled.

// Whether a file exists and has all of `from..to`.
pub spec fn Volume.has_range(self, id: FileId, from: Int, to: Int) -> Bool {
  @contents(id) is some(file) and file.start <= from <= to <= file.history.size
}

spec fn Volume.has_piece(self, id: FileId, piece: Piece) -> Bool {
  @files.get(id.key) is some(file) and file.layout.has_piece(piece)
}

// What the disk has where `piece` is, or nothing if that's outside it.
spec fn Volume.disk_at(self, piece: Piece) -> [u8] {
  if piece.address + piece.size <= @disk.size {
    @disk[piece.address..piece.address + piece.size]
  } else {
    []
  }
}
