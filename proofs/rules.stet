// The harm that must never happen, in terms of what `status` and `pieces` tell a user.
part of runway

// Two files' runways never overlap.
pub proof fn runways_never_overlap(
  volume: Volume,
  a: FileId,
  b: FileId,
  first: Piece,
  second: Piece,
) {
  require a != b
  require volume.status(a) returns status and status.runway == first
  require volume.status(b) returns status and status.runway == second
  claim not overlap(first, second)

  pieces_are_apart(volume, a, first, b, second)
}

// A runway never overlaps any file's data, even that of its own file.
pub proof fn runway_never_overlaps_data(
  volume: Volume,
  a: FileId,
  runway: Piece,
  b: FileId,
  from: Int,
  to: Int,
  piece: Piece,
) {
  require volume.status(a) returns status and status.runway == runway
  require volume.pieces(b, from, to) returns pieces and pieces.has(piece)
  claim not overlap(runway, piece)

  pieces_are_apart(volume, a, runway, b, piece)
}

// No byte that can still be read is in the free space, whatever was dropped before it.
pub proof fn data_is_never_free(
  volume: Volume,
  id: FileId,
  from: Int,
  to: Int,
  piece: Piece,
  address: Int,
) {
  require volume.pieces(id, from, to) returns pieces and pieces.has(piece)
  require piece.address <= address < piece.address + piece.size
  claim not volume.free.has(address)

  prove volume.files.at(id.key).layout.maps(piece.offset + (address - piece.address), address)
}

// A file that has had less than a block appended to it sets no space aside.
pub proof fn small_file_has_no_runway(volume: Volume, id: FileId, status: Status) {
  require volume.status(id) returns given and given == status
  require status.end < volume.block_size
  claim status.runway is none and status.goal_blocks == 0
}

spec fn overlap(a: Piece, b: Piece) -> Bool {
  a.address < b.address + b.size and b.address < a.address + a.size
}
