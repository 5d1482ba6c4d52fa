// Maps a file's offsets to addresses on the disk.
import ./proofs/blocks { aligned_shift, is_aligned }
import ./free_space { Extent }

// Consecutive bytes of a file that are also consecutive on the disk, so one seek reads them all.
pub data Piece { offset: Size, address: Size, size: Size }

pub fn Piece.end(self) -> Size { @offset + @size }

// Each piece keeps its own offset, so that cutting off the front doesn't affect the others.
pub type Layout {
  pub readonly pieces: Deque<Piece> = Deque(),
  pieces_cut: Size = 0,  // How many have been cut off the front since `pieces` was last shrunk.
}
  // The pieces are in order, and each starts at the offset where the one before it ends.
  claim every i in 0..@pieces.size { @pieces[i].size > 0 }
  claim every i in 1..@pieces.size { @pieces[i - 1].end_offset() == @pieces[i].offset }
  claim every j in 0..@pieces.size {
    every i in 0..j { @pieces[i].end_offset() <= @pieces[j].offset }
  }

pub fn Layout.new() -> Layout { Layout {} }

// The first offset that has no place on the disk yet, or none if the layout is empty.
pub fn Layout.end(self) -> Size? { (try @pieces.last()).end() }

// The address at which the layout could grow without gaining a piece.
pub fn Layout.end_address(self) -> Size? {
  last = try @pieces.last()
  last.address + last.size
}

// Gives the offsets from `offset` on a place in `extent`.
pub fn Layout.extend(edit self, offset: Size, extent: Extent) {
  require extent.size > 0
  require @pieces.is_empty() or @end() == offset
  claim not @pieces.is_empty() and @last().offset <= offset
  claim @last().end_offset() == offset + extent.size
  claim @last().address + @last().size == extent.address + extent.size
  claim @size() == (old self).size() + extent.size
  claim every address: Int {
    @uses(address) == (old self).uses(address) + Int(extent.has(address))
  }

  claim every at: Int, address: Int {
    @maps(at, address)
      == ((old self).maps(at, address)
        or (extent.has(address) and at - offset == address - extent.address))
  }

  claim every block_size: Int {
    if (old self).is_aligned(block_size)
        and is_aligned(offset, block_size)
        and extent.is_aligned(block_size) {
      @is_aligned(block_size)
    }
  }

  prove every block_size: Int {
    if is_aligned(offset, block_size) and extent.is_aligned(block_size) {
      is_aligned(offset + extent.size, block_size)
    }
  }

  if edit @pieces.last() is some(last) and last.address + last.size == extent.address {
    last.size += extent.size
  } else {
    @pieces.push_back(Piece { offset, address: extent.address, size: extent.size })
  }
}

// Removes what the first piece has before `offset`, and returns the space that it took up. Returns
// none once nothing is left before `offset`.
pub fn Layout.cut_front(edit self, offset: Size) -> Extent? {
  claim @agrees_from(offset, old self)
  claim (result is none) == ((old self).pieces.is_empty() or offset <= (old self).pieces[0].offset)
  claim if result is some(cut) { @lost(cut, old self) } else { identical(self, old self) }

  // It cuts nothing from `offset` on, and the last piece ends where it did.
  claim if result is some(cut) { (old self).pieces[0].offset + cut.size <= offset }
  claim if not @pieces.is_empty() {
    @last().end_offset() == (old self).last().end_offset()
      and @last().address + @last().size == (old self).last().address + (old self).last().size
      and @last().offset <= max((old self).last().offset, offset)
  }

  claim every block_size: Int {
    if (old self).is_aligned(block_size)
        and is_aligned(offset, block_size)
        and result is some(cut) {
      @is_aligned(block_size) and cut.is_aligned(block_size)
    }
  }

  edit first = try @pieces.first()
  if offset <= first.offset { return none }

  cut = Extent { address: first.address, size: min(offset - first.offset, first.size) }
  prove every block_size: Int {
    if first.is_aligned(block_size) and is_aligned(offset, block_size) {
      cut.is_aligned(block_size)
    }
  }

  if cut.size == first.size {
    @pieces.pop_front()

    // A Deque keeps its memory. Waiting for this many cuts makes the cost of each one constant.
    @pieces_cut += 1
    if @pieces_cut > @pieces.size + 8 {
      @pieces.shrink_to_fit()
      @pieces_cut = 0
    }

    prove every i in 1..(old @pieces).size { (old @pieces)[i] == @pieces[i - 1] }
  } else {
    first = Piece { offset, address: cut.end(), size: first.size - cut.size }
  }

  cut
}

// Removes the offsets from `offset` on, and returns the space that they took up, if there were any.
// Part of the last piece has to remain.
pub fn Layout.cut_back(edit self, offset: Size) -> Extent? {
  require @pieces.is_empty() or offset > @pieces[@pieces.size - 1].offset
  claim (result is none)
    == ((old self).pieces.is_empty() or offset >= (old self).last().end_offset())
  claim if result is some(cut) { @lost(cut, old self) } else { identical(self, old self) }
  claim if result is not none {
    not @pieces.is_empty()
      and @last().end_offset() == offset
      and @last().offset == (old self).last().offset
      and @last().address == (old self).last().address
  }

  claim every at: Int, address: Int {
    @maps(at, address) == (at < offset and (old self).maps(at, address))
  }

  claim every block_size: Int {
    if (old self).is_aligned(block_size)
        and is_aligned(offset, block_size)
        and result is some(cut) {
      @is_aligned(block_size) and cut.is_aligned(block_size)
    }
  }

  edit last = try @pieces.last()
  kept = offset - last.offset
  if kept >= last.size { return none }

  cut = Extent { address: last.address + kept, size: last.size - kept }
  prove every block_size: Int {
    if last.is_aligned(block_size) and is_aligned(offset, block_size) { cut.is_aligned(block_size) }
  } by {
    aligned_shift(last.offset, last.address, kept, block_size)
  }

  last.size = kept
  cut
}

// An iterator over the pieces of `offset..to`, in order and cut down to that range.
pub type Walk {
  pub readonly layout: read Layout,
  pub readonly offset: Size,
  pub readonly to: Size,
  index: Size,  // The position of the piece that has `offset`.
}
  claim @offset <= @to
  claim if @offset < @to {
    @index < @layout.pieces.size
      and @layout.pieces[@index].offset <= @offset < @layout.pieces[@index].end_offset()
      and @to <= @layout.last().end_offset()
  }

pub fn Layout.walk(self, from: Size, to: Size) -> Walk {
  proved require from == to
    or (not @pieces.is_empty() and @pieces[0].offset <= from < to <= @last().end_offset())
  claim identical(result.layout, self) and result.offset == from and result.to == to

  Walk { layout: self, offset: from, to, index: @index_of(from) }
}

pub Walk is Iterator {
  fn next(edit self) -> Piece? {
    claim identical(@layout, old @layout) and @to == old @to
    claim if result is some(piece) {
      piece.offset == old @offset and piece.end_offset() == @offset and @layout.has_piece(piece)
    } else {
      @offset == old @offset and @offset == @to
    }

    if @offset >= @to { return none }
    whole = @layout.pieces[@index]
    piece = Piece {
      offset: @offset,
      address: whole.address + (@offset - whole.offset),
      size: min(whole.end(), @to) - @offset,
    }

    @offset += piece.size
    @index += 1
    piece
  }
}

// Returns the position of the first piece that ends after `offset`.
fn Layout.index_of(self, offset: Size) -> Size {
  claim result <= @pieces.size
  claim every i in 0..@pieces.size { (i < result) == (@pieces[i].end_offset() <= offset) }

  var low = 0, high = @pieces.size
  while low < high {
    middle = (low + high) / 2
    if @pieces[middle].end() <= offset { low = middle + 1 } else { high = middle }
  }

  low
}

// Whether the byte at `offset` is kept at `address`.
pub spec fn Layout.maps(self, offset: Int, address: Int) -> Bool {
  any i in 0..@pieces.size {
    @pieces[i].offset <= offset < @pieces[i].offset + @pieces[i].size
      and address == @pieces[i].address + (offset - @pieces[i].offset)
  }
}

// Whether `piece` isn't empty, and says truly where each of its bytes is kept.
pub spec fn Layout.has_piece(self, piece: Piece) -> Bool {
  piece.size > 0 and every offset in piece.offset..piece.end_offset() {
    @maps(offset, piece.address + (offset - piece.offset))
  }
}

// Whether two layouts keep each byte from `start` on at the same address.
pub spec fn Layout.agrees_from(self, start: Int, other: Layout) -> Bool {
  every offset: Int, address: Int {
    if offset >= start { @maps(offset, address) == other.maps(offset, address) }
  }
}

// How many of the layout's offsets are kept at `address`.
pub spec fn Layout.uses(self, address: Int) -> Int {
  claim result >= 0

  @pieces.items().count(piece => piece.address <= address < piece.address + piece.size)
}

// How many offsets have a place on the disk.
pub spec fn Layout.size(self) -> Int {
  if @pieces.is_empty() { 0 } else { @last().end_offset() - @pieces[0].offset }
}

pub spec fn Layout.is_aligned(self, block_size: Int) -> Bool {
  every i in 0..@pieces.size { @pieces[i].is_aligned(block_size) }
}

pub spec fn Piece.is_aligned(self, block_size: Int) -> Bool {
  is_aligned(@offset, block_size)
    and is_aligned(@offset + @size, block_size)
    and is_aligned(@address, block_size)
    and is_aligned(@address + @size, block_size)
}

pub spec fn Layout.last(self) -> Piece {
  require not @pieces.is_empty()

  @pieces[@pieces.size - 1]
}

// Whether this layout takes up the same space as `before`, except for `extent`.
pub spec fn Layout.lost(self, extent: Extent, before: Layout) -> Bool {
  extent.size > 0 and @size() == before.size() - extent.size and every address: Int {
    @uses(address) == before.uses(address) - Int(extent.has(address))
  }
}

pub spec fn Piece.end_offset(self) -> Int { @offset + @size }

pub proof fn mapped_address_is_used(layout: Layout, offset: Int, address: Int) {
  about layout.maps(offset, address)
  claim if layout.maps(offset, address) { layout.uses(address) >= 1 }
}

pub proof fn shared_address_is_used_twice(layout: Layout, a: Int, b: Int, address: Int) {
  claim if a != b and layout.maps(a, address) and layout.maps(b, address) {
    layout.uses(address) >= 2
  }
}
