// Maps a file's offsets to addresses on the disk.
import ./free_space { Span }

// Consecutive bytes of a file that are also consecutive on the disk, so one seek reads them all.
pub data Piece { offset: Size, address: Size, size: Size }

pub fn Piece.end(self) -> Size { @offset + @size }

// The pieces are in order, and each starts at the offset where the one before it ends. Each keeps
// its own offset, so that cutting off the front doesn't affect the others.
pub type Layout { pub readonly pieces: Deque<Piece> = Deque() }

pub fn Layout.new() -> Layout { Layout {} }

// The first offset that has no place on the disk yet, or none if the layout is empty.
pub fn Layout.end(self) -> Size? { (try @pieces.last()).end() }

// The address at which the layout could grow without gaining a piece.
pub fn Layout.end_address(self) -> Size? {
  last = try @pieces.last()
  last.address + last.size
}

// Gives the offsets from `offset` on a place in `span`.
pub fn Layout.extend(edit self, offset: Size, span: Span) {
  require span.size > 0
  require @pieces.is_empty() or @end() == offset

  if edit @pieces.last() is some(last) and last.address + last.size == span.address {
    last.size += span.size
  } else {
    @pieces.push_back(Piece { offset, address: span.address, size: span.size })
  }
}

// Removes what the first piece has before `offset`, and returns the space that it took up. Returns
// none once nothing is left before `offset`.
pub fn Layout.cut_front(edit self, offset: Size) -> Span? {
  claim @agrees_from(offset, old self)

  edit first = try @pieces.first()
  if offset <= first.offset { return none }

  cut = Span { address: first.address, size: min(offset - first.offset, first.size) }
  if cut.size == first.size {
    @pieces.pop_front()
    prove every i in 1..(old @pieces).size { (old @pieces)[i] == @pieces[i - 1] }
  } else {
    first = Piece { offset, address: cut.end(), size: first.size - cut.size }
  }

  cut
}

// Removes the offsets from `offset` on, and returns the space that they took up, if there were any.
// Part of the last piece has to remain.
pub fn Layout.cut_back(edit self, offset: Size) -> Span? {
  require @pieces.is_empty() or offset > @pieces[@pieces.size - 1].offset

  edit last = try @pieces.last()
  kept = offset - last.offset
  if kept >= last.size { return none }

  cut = Span { address: last.address + kept, size: last.size - kept }
  last.size = kept
  cut
}

// Visits the pieces of `from..to` in order, cut down to that range. It all has to be in the layout.
pub fn Layout.each_piece<E>(self, from: Size, to: Size, visit: fn(Piece) fails E) fails E {
  var offset = from, index = @index_of(from)
  while offset < to {
    piece = @pieces[index]
    size = min(piece.end(), to) - offset
    visit(Piece { offset, address: piece.address + (offset - piece.offset), size })
    offset += size
    index += 1
  }
}

// Returns the position of the first piece that ends after `offset`.
fn Layout.index_of(self, offset: Size) -> Size {
  var low = 0, high = @pieces.size
  while low < high {
    middle = (low + high) / 2
    if @pieces[middle].end() <= offset { low = middle + 1 } else { high = middle }
  }

  low
}

// Whether the byte at `offset` is kept at `address`.
pub spec fn Layout.maps(self, offset: Int, address: Int) -> Bool {
  any i in 0..@pieces.size {
    @pieces[i].offset <= offset < @pieces[i].offset + @pieces[i].size
      and address == @pieces[i].address + (offset - @pieces[i].offset)
  }
}

// Whether two layouts keep each byte from `start` on at the same address.
pub spec fn Layout.agrees_from(self, start: Int, other: Layout) -> Bool {
  every offset: Int, address: Int {
    if offset >= start { @maps(offset, address) == other.maps(offset, address) }
  }
}
