fn Layout.list(self, from: Size, to: Size) -> List<Piece> { @walk(from, to).list() }

test "an extent that follows the last piece joins it" {
  var layout = Layout {}
  layout.extend(100, Extent { address: 8, size: 4 })
  layout.extend(104, Extent { address: 12, size: 4 })
  layout.extend(108, Extent { address: 0, size: 4 })
  expect layout.list(101, 110)
    == [Piece { offset: 101, address: 9, size: 7 }, Piece { offset: 108, address: 0, size: 2 }]
}

type Small = Int where 0 <= it <= 8
type Step = extend(Small, Small) | cut_front(Small) | cut_back(Small)

fn addresses_in(extent: Extent) -> List<Int> {
  List.filled_by(extent.size, i => extent.address + i)
}

// The plain version lists the address of each byte from `start` on.
test "it agrees with an address for each byte" (steps: List<Step>, skipped: Small) {
  var layout = Layout {}, start = 0, plain = List<Int>()
  for step in steps {
    match step {
      :extend(address, extra) => {
        extent = Extent { address, size: extra + 1 }
        layout.extend(start + plain.size, extent)
        plain.append(addresses_in(extent))
      }
      :cut_front(size) => {
        var cut = List<Int>()
        while layout.cut_front(start + size) is some(extent) { cut.append(addresses_in(extent)) }
        expect cut == plain.first_items(size)
        plain.remove_range(0, cut.size)
        start += cut.size
      }
      :cut_back(extra) => if layout.pieces.last() is some(last) {
        offset = last.offset + 1 + extra
        expected = plain.split_off(min(offset - start, plain.size))
        expect (layout.cut_back(offset).map(addresses_in) else []) == expected
      }
    }

    from = min(skipped, plain.size)
    pieces = layout.list(start + from, start + plain.size)
    expect pieces.flat_map(piece => addresses_in(Extent {
      address: piece.address,
      size: piece.size,
    })) == plain[from..]
  }
}
