fn Layout.list(self, from: Size, to: Size) -> List<Piece> { @walk(from, to).list() }

test "a span that follows the last piece joins it" {
  var layout = Layout {}
  layout.extend(100, Span { address: 8, size: 4 })
  layout.extend(104, Span { address: 12, size: 4 })
  layout.extend(108, Span { address: 0, size: 4 })
  expect layout.list(101, 110)
    == [Piece { offset: 101, address: 9, size: 7 }, Piece { offset: 108, address: 0, size: 2 }]
}

type Small = Int where 0 <= it <= 8
type Step = extend(Small, Small) | cut_front(Small) | cut_back(Small)

fn addresses_in(span: Span) -> List<Int> { List.filled_by(span.size, i => span.address + i) }

// The plain version lists the address of each byte from `start` on.
test "it agrees with an address for each byte" (steps: List<Step>, skipped: Small) {
  var layout = Layout {}, start = 0, plain = List<Int>()
  for step in steps {
    match step {
      :extend(address, extra) => {
        span = Span { address, size: extra + 1 }
        layout.extend(start + plain.size, span)
        plain.append(addresses_in(span))
      }
      :cut_front(size) => {
        var cut = List<Int>()
        while layout.cut_front(start + size) is some(span) { cut.append(addresses_in(span)) }
        expect cut == plain.first_items(size)
        plain.remove_range(0, cut.size)
        start += cut.size
      }
      :cut_back(extra) => if layout.pieces.last() is some(last) {
        offset = last.offset + 1 + extra
        expected = plain.split_off(min(offset - start, plain.size))
        expect (layout.cut_back(offset).map(addresses_in) else []) == expected
      }
    }

    from = min(skipped, plain.size)
    pieces = layout.list(start + from, start + plain.size)
    expect pieces.flat_map(piece => addresses_in(Span { address: piece.address, size: piece.size }))
      == plain[from..]
  }
}
