// Keeps track of the parts of a disk that nobody owns, and chooses which of them a file grows into.
import sorted { SortedMap }
import ./proofs/blocks { aligned_sum, is_aligned }

// Consecutive bytes of the disk.
pub data Extent { address: Size, size: Size }

pub fn Extent.end(self) -> Size { @address + @size }

pub spec fn Extent.has(self, address: Int) -> Bool { @address <= address < @address + @size }

pub spec fn Extent.is_aligned(self, block_size: Int) -> Bool {
  is_aligned(@address, block_size) and is_aligned(@address + @size, block_size)
}

// How many blocks an append needs for its new data and its file's goal together. It may take
// several allocations to get them, and each is given the whole need.
pub data Need { blocks: Size }

const most_small_blocks = 4

pub fn Need.is_small(self) -> Bool { @blocks <= most_small_blocks }

// A gap is a free extent with no free neighbor. Each is indexed twice: by address, to merge it with
// what's released beside it, and by size, to find the largest.
pub type FreeSpace {
  size_by_address: SortedMap<Size, Size>,
  by_size: SortedMap<(Size, Size), ()>,  // Each key is a size and an address.
  pub readonly total: Size,
  last_large_end: Size = 0,  // Where the last large allocation ended.
}
  claim @size_by_address.is_valid() and @by_size.is_valid()
  claim @total == @size_by_address.entries().sum(gap => gap.value)
  // The two indexes have the same gaps, and none is empty.
  claim every gap: Extent { @has_gap(gap) == @by_size.has((gap.size, gap.address)) }
  claim every gap: Extent {
    if @has_gap(gap) { gap.size > 0 }
  }
  // No two gaps overlap or touch.
  claim every a: Extent, b: Extent {
    if @has_gap(a) and @has_gap(b) and a != b { are_apart(a, b) }
  }

// Whether the byte at `address` is free.
pub spec fn FreeSpace.has(self, address: Int) -> Bool {
  any gap: Extent { @has_gap(gap) and gap.has(address) }
}

pub spec fn FreeSpace.has_gap(self, gap: Extent) -> Bool {
  @size_by_address.value_of(gap.address) == gap.size
}

pub spec fn FreeSpace.is_aligned(self, block_size: Int) -> Bool {
  every gap: Extent {
    if @has_gap(gap) { gap.is_aligned(block_size) }
  }
}

spec fn are_apart(a: Extent, b: Extent) -> Bool {
  a.address + a.size < b.address or b.address + b.size < a.address
}

pub fn FreeSpace.new(disk_size: Size) -> FreeSpace {
  claim result.total == disk_size
  claim every address: Int { result.has(address) == (0 <= address < disk_size) }
  claim every block_size: Int {
    if is_aligned(disk_size, block_size) { result.is_aligned(block_size) }
  }

  var free = FreeSpace { size_by_address: SortedMap(), by_size: SortedMap(), total: 0 }
  free.release(Extent { address: 0, size: disk_size })
  free
}

// Frees an extent, no part of which may be free already.
pub fn FreeSpace.release(edit self, extent: Extent) {
  proved require every address: Int {
    if extent.has(address) { not @has(address) }
  }

  claim @total == old @total + extent.size
  claim every address: Int {
    @has(address) == ((old self).has(address) or extent.has(address))
  }

  claim every block_size: Int {
    if (old self).is_aligned(block_size) and extent.is_aligned(block_size) {
      @is_aligned(block_size)
    }
  }

  if extent.size == 0 { return }

  var address = extent.address, end = extent.end()
  if @last_gap_before(end) is some(before) {
    if before.end() > address { panic("an extent was freed twice") }
    if before.end() == address {
      @remove_gap(before)
      address = before.address
    }
  }

  if @gap_at(end) is some(after) {
    @remove_gap(after)
    end = after.end()
  }

  @add_gap(Extent { address, size: end - address })
}

// Allocates up to `wanted` bytes from the start of one gap, or returns none if nothing is free.
pub fn FreeSpace.allocate(edit self, wanted: Size, preferred: Size?, need: Need) -> Extent? {
  require wanted > 0
  claim (result is none) == (old @total == 0)
  claim if result is none { identical(self, old self) }

  // It hands out only bytes that were free, and those are the only ones that stop being free.
  claim if result is some(extent) {
    0 < extent.size <= wanted
      and @total == old @total - extent.size
      and (every address: Int {
        if extent.has(address) { (old self).has(address) }
      })
      and every address: Int {
        @has(address) == ((old self).has(address) and not extent.has(address))
      }
  }

  // It only gives less than was wanted if the gap has no more.
  claim if result is some(extent) and extent.size < wanted {
    not @has(extent.address + extent.size)
  }

  // It takes the preferred gap if there is one. Otherwise a small allocation takes the first gap,
  // and a large one gets all that it wants if any gap has that much.
  claim every gap: Extent {
    if (old self).has_gap(gap) and result is some(extent) {
      if gap.address == preferred {
        extent.address == gap.address
      } else if need.is_small() {
        extent.address <= gap.address or extent.address == preferred
      } else if gap.size >= wanted {
        extent.size == wanted or extent.address == preferred
      }
    }
  }

  claim every block_size: Int {
    if (old self).is_aligned(block_size)
        and is_aligned(wanted, block_size)
        and result is some(extent) {
      @is_aligned(block_size) and extent.is_aligned(block_size)
    }
  }

  gap = try @choose_gap(wanted, preferred, need)
  extent = Extent { address: gap.address, size: min(wanted, gap.size) }
  prove every block_size: Int {
    if @is_aligned(block_size) and is_aligned(wanted, block_size) { extent.is_aligned(block_size) }
  }

  @remove_gap(gap)
  if gap.size > extent.size {
    @add_gap(Extent { address: extent.end(), size: gap.size - extent.size })
  }

  if not need.is_small() { @last_large_end = extent.end() }
  extent
}

// Chooses the gap that starts at `preferred`, however small that is.
//
// Otherwise it puts extents of about the same age side by side, since those are freed together and
// leave large gaps. A small need takes the first gap on the disk, whatever its size. That costs its
// file a seek or so a day, and keeps the large gaps for busier files. A large need follows the last
// large one if there's room, and otherwise takes the largest gap, or the last of those that tie.
fn FreeSpace.choose_gap(self, wanted: Size, preferred: Size?, need: Need) -> Extent? {
  claim if result is some(gap) { @has_gap(gap) } else { @total == 0 }
  claim every gap: Extent {
    if @has_gap(gap) and result is some(chosen) {
      if gap.address == preferred {
        chosen == gap
      } else if need.is_small() {
        chosen.address <= gap.address or chosen.address == preferred
      } else if gap.size >= wanted {
        chosen.size >= wanted or chosen.address == preferred
      }
    }
  }

  if preferred is some(start) and @gap_at(start) is some(gap) { return gap }

  proof if @size_by_address.entries().first() is some(first) {
    prove @has_gap(Extent { address: first.key, size: first.value })
  }

  if need.is_small() {
    first = try @size_by_address.first()
    return Extent { address: first.key, size: first.value }
  }

  if @gap_at(@last_large_end) is some(gap) and gap.size >= wanted { return gap }
  (size, address) = (try @by_size.last()).key
  Extent { address, size }
}

fn FreeSpace.gap_at(self, address: Size) -> Extent? {
  claim every gap: Extent {
    (result == gap) == (@has_gap(gap) and gap.address == address)
  }

  Extent { address, size: try @size_by_address.get(address) }
}

fn FreeSpace.last_gap_before(self, address: Size) -> Extent? {
  claim if result is some(gap) { @has_gap(gap) and gap.address < address }
  claim every gap: Extent {
    if @has_gap(gap) and gap.address < address {
      result is some(last) and gap.address <= last.address
    }
  }

  entry = try @size_by_address.iter().less_than(address).descending().first()
  Extent { address: entry.key, size: entry.value }
}

fn FreeSpace.add_gap(edit self, gap: Extent) {
  proved require gap.size > 0
  proved require every other: Extent {
    if @has_gap(other) { are_apart(gap, other) }
  }

  claim every other: Extent {
    @has_gap(other) == (other == gap or (old self).has_gap(other))
  }

  claim every address: Int {
    @has(address) == ((old self).has(address) or gap.has(address))
  }

  claim @total == old @total + gap.size

  proof if @size_by_address.value_of(gap.address) is some(size) {
    prove @has_gap(Extent { address: gap.address, size })
  }

  prove not @size_by_address.has(gap.address)
  _ = @size_by_address.put(gap.address, gap.size)
  _ = @by_size.put((gap.size, gap.address), ())
  @total += gap.size
}

fn FreeSpace.remove_gap(edit self, gap: Extent) {
  proved require @has_gap(gap)
  claim every other: Extent {
    @has_gap(other) == (other != gap and (old self).has_gap(other))
  }

  claim every address: Int {
    @has(address) == ((old self).has(address) and not gap.has(address))
  }

  claim @total == old @total - gap.size

  _ = @size_by_address.remove(gap.address)
  _ = @by_size.remove((gap.size, gap.address))
  @total -= gap.size
}
