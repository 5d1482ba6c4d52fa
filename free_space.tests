fn span_of(address: Size, size: Size) -> Span { Span { address, size } }

fn free_space_with(gaps: [Span]) -> FreeSpace {
  var free = FreeSpace.new(0)
  for gap in gaps { free.release(gap) }
  free
}

test "a released span merges with the gaps on both sides" {
  var free = free_space_with([span_of(0, 2), span_of(5, 3)])
  free.release(span_of(2, 3))
  expect free.gaps() == [span_of(0, 8)] and free.total == 8
}

test "it takes the preferred gap, or else the best fit, or else the largest" {
  var free = free_space_with([span_of(0, 9), span_of(10, 1), span_of(20, 4), span_of(30, 6)])
  expect free.allocate(4, preferred: 10) == span_of(10, 1)
  expect free.allocate(5, preferred: 11) == span_of(30, 5)
  expect free.allocate(50, preferred: none) == span_of(0, 9)
}

// The plain version has a flag for each byte, and searches them from the start.
fn plain_gaps(is_free: [Bool]) -> List<Span> {
  var gaps = List<Span>()
  for address, free in is_free {
    if not free { continue }
    if address == 0 or not is_free[address - 1] { gaps.push(span_of(address, 0)) }
    gaps[gaps.size - 1].size += 1
  }

  gaps
}

fn plain_choice(is_free: [Bool], wanted: Size, preferred: Size) -> Span? {
  gaps = plain_gaps(is_free)
  large_enough = gaps.filter(gap => gap.size >= wanted)
  chosen = gaps.first_where(gap => gap.address == preferred)
    else large_enough.min_by(gap => (gap.size, gap.address))
    else try gaps.max_by(gap => (gap.size, gap.address))

  span_of(chosen.address, min(wanted, chosen.size))
}

type Wanted = Int where 1 <= it <= 12
type Address = Int where 0 <= it <= 32
type Step = allocate(Wanted, Address) | release(u8)

test "it agrees with a flag for each byte" (steps: List<Step>) {
  var free = FreeSpace.new(32), is_free = [true; 32], held = List<Span>()
  for step in steps {
    match step {
      :allocate(wanted, preferred) => {
        expected = plain_choice(is_free, wanted, preferred)
        expect free.allocate(wanted, preferred) == expected
        span = expected else continue
        is_free[span.address..span.end()].fill(false)
        held.push(span)
      }
      :release(pick) => if not held.is_empty() {
        span = held.remove(Int(pick) % held.size)
        free.release(span)
        is_free[span.address..span.end()].fill(true)
      }
    }

    expect free.gaps() == plain_gaps(is_free)
    expect free.total == is_free.count(flag => flag)
  }
}
