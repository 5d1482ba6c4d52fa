// Keeps track of the parts of a disk that nobody owns.
import sorted { SortedMap, SortedSet }

// Consecutive bytes of the disk.
pub data Span { address: Size, size: Size }

pub fn Span.end(self) -> Size { @address + @size }

// A gap is a free span with no free neighbor. Each is indexed twice: by address, to merge it with
// what's released beside it, and by size, to find the best fit.
pub type FreeSpace {
  size_by_address: SortedMap<Size, Size>,
  by_size: SortedSet<(Size, Size)>,  // Each is a size and an address.
  pub readonly total: Size,
}

pub fn FreeSpace.new(disk_size: Size) -> FreeSpace {
  var free = FreeSpace { size_by_address: SortedMap(), by_size: SortedSet(), total: 0 }
  free.release(Span { address: 0, size: disk_size })
  free
}

// Frees a span, no part of which may be free already.
pub fn FreeSpace.release(edit self, span: Span) {
  if span.size == 0 { return }

  var address = span.address, end = span.end()
  if @last_gap_before(end) is some(before) {
    if before.end() > address { panic("a span was freed twice") }
    if before.end() == address {
      @remove_gap(before)
      address = before.address
    }
  }

  if @gap_at(end) is some(after) {
    @remove_gap(after)
    end = after.end()
  }

  @add_gap(Span { address, size: end - address })
}

// Allocates up to `wanted` bytes in one span, or returns none if nothing is free. It uses the gap
// that starts at `preferred`, however small that is. If there's none, it uses the smallest gap
// that's large enough, or else the largest.
pub fn FreeSpace.allocate(edit self, wanted: Size, preferred: Size?) -> Span? {
  require wanted > 0

  gap = try @choose_gap(wanted, preferred)
  span = Span { address: gap.address, size: min(wanted, gap.size) }
  @remove_gap(gap)
  if gap.size > span.size {
    @add_gap(Span { address: span.end(), size: gap.size - span.size })
  }

  span
}

// Lists the gaps in order of address.
pub fn FreeSpace.gaps(self) -> List<Span> {
  @size_by_address.iter().map((address, size) => Span { address, size })
}

fn FreeSpace.choose_gap(self, wanted: Size, preferred: Size?) -> Span? {
  if preferred is some(start) and @gap_at(start) is some(gap) { return gap }

  (size, address) = @by_size.iter().at_least((wanted, 0)).first() else try @by_size.last()
  Span { address, size }
}

fn FreeSpace.gap_at(self, address: Size) -> Span? {
  Span { address, size: try @size_by_address.get(address) }
}

fn FreeSpace.last_gap_before(self, address: Size) -> Span? {
  entry = try @size_by_address.iter().less_than(address).descending().first()
  Span { address: entry.key, size: entry.value }
}

fn FreeSpace.add_gap(edit self, gap: Span) {
  _ = @size_by_address.put(gap.address, gap.size)
  _ = @by_size.add((gap.size, gap.address))
  @total += gap.size
}

fn FreeSpace.remove_gap(edit self, gap: Span) {
  _ = @size_by_address.remove(gap.address)
  _ = @by_size.remove((gap.size, gap.address))
  @total -= gap.size
}
