// Lemmas about a whole volume.
part of runway

proof fn file_has_address_once(volume: Volume, key: Id<File>, address: Int) {
  require volume.files.has(key)
  claim volume.files.at(key).layout.uses(address) + Int(volume.free.has(address)) <= 1
}

proof fn files_are_apart(volume: Volume, a: Id<File>, b: Id<File>, address: Int) {
  require volume.files.has(a), volume.files.has(b), a != b
  claim volume.files.at(a).layout.uses(address)
      + volume.files.at(b).layout.uses(address)
      + Int(volume.free.has(address))
    <= 1
}

// A file that writes only to its own blocks, and to ones that were free, spoils no other file.
proof fn write_spares_others(before: Volume, key: Id<File>, writer: File, disk: [u8]) {
  require before.files.has(key), writer.covers_changes(before.disk, disk)
  require every address: Int {
    writer.layout.uses(address)
      <= before.files.at(key).layout.uses(address) + Int(before.free.has(address))
  }

  claim every other: Id<File> {
    if other != key and before.files.get(other) is some(file) { file.is_stored_on(disk) }
  } by {
    prove every address: Int {
      writer.layout.uses(address) == 0 or before.files.at(other).layout.uses(address) == 0
    } by {
      files_are_apart(before, key, other, address)
    }
  }
}

proof fn piece_holds_history(volume: Volume, key: Id<File>, piece: Piece) {
  require volume.files.get(key) is some(file)
    and file.layout.has_piece(piece)
    and file.start <= piece.offset
    and piece.end_offset() <= file.end
  claim piece.address + piece.size <= volume.disk.size
  claim volume.disk[piece.address..piece.address + piece.size]
    == volume.files.at(key).history[piece.offset..piece.end_offset()]
}

// The space that's neither free nor in a runway is just the blocks that hold data.
proof fn space_is_data_or_spare(volume: Volume) {
  spec runways = volume.files.by_id.values.sum(file => file.runway_size(volume.block_size))

  claim volume.data_size() + runways + volume.free.total == volume.disk.size
  claim runways >= 0
  claim every id: FileId { volume.runway_of(id) <= runways }
  claim if every id: FileId { volume.runway_of(id) == 0 } { runways == 0 }

  values_are_files(volume)
  prove every file in volume.files.by_id.values {
    file.runway_size(volume.block_size) >= 0
      and file.layout.size()
        == file.data_size(volume.block_size) + file.runway_size(volume.block_size)
  }
}

proof fn available_is_free_or_idler(volume: Volume, point: Int) {
  claim volume.available(point) >= volume.free.total
  claim every id: FileId {
    if volume.files.get(id.key) is some(file) and file.last_append < point {
      volume.available(point) >= volume.free.total + volume.runway_of(id)
    }
  }

  claim if every id: FileId {
    volume.runway_of(id) == 0 or volume.files.at(id.key).last_append >= point
  } {
    volume.available(point) == volume.free.total
  }

  values_are_files(volume)
}

// Relates the list that sums go over to the ids that the volume's claims go over.
proof fn values_are_files(volume: Volume) {
  spec files = volume.files.by_id

  claim every i in 0..files.values.size {
    files.values[i].is_valid(volume.block_size)
      and volume.runway_of(FileId { key: files.id_at(i) })
        == files.values[i].runway_size(volume.block_size)
      and identical(volume.files.get(files.id_at(i)), some(files.values[i]))
  }

  claim every file in files.values { file.runway_size(volume.block_size) >= 0 }
}

// Bytes that fit in a file's room fit in the volume, and cost no other file its runway.
proof fn room_is_enough(volume: Volume, id: FileId, size: Size) {
  require volume.files.has(id.key)

  spec file = volume.files.at(id.key)
  claim if size <= file.room { volume.could_hold(id, size) } by { space_is_data_or_spare(volume) }
  claim every other: FileId {
    if size <= file.room { not volume.needs_runway_of(other, id, size) }
  } by {
    if volume.files.get(other.key) is some(victim) {
      prove file.growth(size, volume.block_size) <= volume.runway_of(id)
      available_is_free_or_idler(volume, victim.last_append)
    }
  }
}

// Two pieces are apart on the disk if they're in different files, or the first has later offsets.
proof fn pieces_are_apart(volume: Volume, a: FileId, first: Piece, b: FileId, second: Piece) {
  require volume.has_piece(a, first), volume.has_piece(b, second)
  require a != b or second.end_offset() <= first.offset
  claim not overlap(first, second)

  if overlap(first, second) {
    address = max(first.address, second.address)
    in_first = first.offset + (address - first.address)
    in_second = second.offset + (address - second.address)
    prove volume.files.at(a.key).layout.maps(in_first, address)
    prove volume.files.at(b.key).layout.maps(in_second, address)
    if a == b {
      file_has_address_once(volume, a.key, address)
      layout.shared_address_is_used_twice(
        volume.files.at(a.key).layout,
        in_first,
        in_second,
        address,
      )
    } else {
      files_are_apart(volume, a.key, b.key, address)
    }
  }
}

// If the goals add up to more than `least` for each file, then one of them is larger than that.
proof fn some_goal_is_above(volume: Volume, least: Size) {
  claim if volume.total_goal() > least * volume.files.by_id.size() {
    any key: Id<File> { volume.files.get(key) is some(file) and file.goal > least }
  }

  if volume.files.by_id.values.find_where(file => file.goal > least) is some(position) {
    prove volume.files.at(volume.files.by_id.id_at(position)).goal > least
  }
}
