fn extent_of(address: Size, size: Size) -> Extent { Extent { address, size } }

const small = Need { blocks: 4 }
const large = Need { blocks: 5 }

// Lists the gaps in order of address.
fn FreeSpace.gaps(self) -> List<Extent> {
  @size_by_address.iter().map((address, size) => Extent { address, size })
}

fn free_space_with(gaps: [Extent]) -> FreeSpace {
  var free = FreeSpace.new(0)
  for gap in gaps { free.release(gap) }
  free
}

test "a released extent merges with the gaps on both sides" {
  var free = free_space_with([extent_of(0, 2), extent_of(5, 3)])
  free.release(extent_of(2, 3))
  expect free.gaps() == [extent_of(0, 8)] and free.total == 8
}

test "a small allocation takes the preferred gap, or else the first" {
  var free = free_space_with([extent_of(0, 2), extent_of(10, 1), extent_of(20, 4)])
  expect free.allocate(4, preferred: 10, need: small) == extent_of(10, 1)
  expect free.allocate(4, preferred: 11, need: small) == extent_of(0, 2)
}

test "a large one takes the preferred gap, or else follows the last, or else takes the largest" {
  var free =
    free_space_with([extent_of(1, 9), extent_of(11, 1), extent_of(20, 4), extent_of(30, 7)])
  expect free.allocate(4, preferred: 11, need: large) == extent_of(11, 1)
  expect free.allocate(4, preferred: 12, need: large) == extent_of(1, 4)
  expect free.allocate(4, preferred: none, need: large) == extent_of(5, 4)
  expect free.allocate(50, preferred: none, need: large) == extent_of(30, 7)
}

// The plain version has a flag for each byte, and searches them from the start.
fn plain_gaps(is_free: [Bool]) -> List<Extent> {
  var gaps = List<Extent>()
  for address, free in is_free {
    if not free { continue }
    if address == 0 or not is_free[address - 1] { gaps.push(extent_of(address, 0)) }
    gaps[gaps.size - 1].size += 1
  }

  gaps
}

// `last_large_end` is none for a small allocation.
fn plain_choice(is_free: [Bool], wanted: Size, preferred: Size, last_large_end: Size?) -> Extent? {
  gaps = plain_gaps(is_free)
  chosen = gaps.first_where(gap => gap.address == preferred)
    else gaps.first_where(_ => last_large_end is none)
    else gaps.first_where(gap => gap.address == last_large_end and gap.size >= wanted)
    else try gaps.max_by(gap => (gap.size, gap.address))

  extent_of(chosen.address, min(wanted, chosen.size))
}

type Wanted = Int where 1 <= it <= 12
type Address = Int where 0 <= it <= 32
type Step = allocate(Wanted, Address, Bool) | release(u8)

test "it agrees with a flag for each byte" (steps: List<Step>) {
  var free = FreeSpace.new(32), is_free = [true; 32], held = List<Extent>(), last_large_end = 0
  for step in steps {
    match step {
      :allocate(wanted, preferred, is_small) => {
        follows: Size? = if is_small { none } else { last_large_end }
        expected = plain_choice(is_free, wanted, preferred, follows)
        expect free.allocate(wanted, preferred, if is_small { small } else { large }) == expected
        extent = expected else continue
        if not is_small { last_large_end = extent.end() }
        is_free[extent.address..extent.end()].fill(false)
        held.push(extent)
      }
      :release(pick) => if not held.is_empty() {
        extent = held.remove(Int(pick) % held.size)
        free.release(extent)
        is_free[extent.address..extent.end()].fill(true)
      }
    }

    expect free.gaps() == plain_gaps(is_free)
    expect free.total == is_free.count(flag => flag)
  }
}
