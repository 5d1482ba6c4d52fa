// Terms and lemmas about the space that expiring would free.
part of runway

// The space that one file would free by expiring, if `writer` had `size` more bytes.
spec fn Volume.gain(self, key: Id<File>, writer: FileId, size: Size, cutoff: Int) -> Int {
  file = @files.get(key) else return 0
  more = if key == writer.key { size } else { 0 }
  space_touched(file.start, file.end + more, @block_size)
    - file.data_size_after_expiring(cutoff, more, @block_size)
}

// Each file's gain, in the order of their positions.
spec fn Volume.gains(self, writer: FileId, size: Size, cutoff: Int) -> List<Int> {
  opaque

  require @files.has(writer.key)
  claim result.size == @files.by_id.size()
  claim every i in 0..result.size {
    result[i] == @gain(@files.by_id.id_at(i), writer, size, cutoff) and result[i] >= 0
  }

  claim @spare_with(writer, size) + result.sum() == @spare_after_expiring(writer, size, cutoff)

  @files.by_id.values
    .map(
      file => file.data_size(@block_size) - file.data_size_after_expiring(cutoff, 0, @block_size)
    )
    .with_item_at(@files.by_id.position_of(writer.key), @gain(writer.key, writer, size, cutoff))
}

// Expiring never leaves less space for an append, even if it empties the writer in mid-block.
proof fn expiring_only_helps(volume: Volume, id: FileId, size: Size, cutoff: Int) {
  require volume.files.has(id.key)

  spec gains = volume.gains(id, size, cutoff)
  claim volume.spare_with(id, size) <= volume.spare_after_expiring(id, size, cutoff)
  claim if volume.has_nothing_before(cutoff) {
    volume.spare_with(id, size) == volume.spare_after_expiring(id, size, cutoff)
  } by {
    prove every i in 0..gains.size { gains[i] == 0 } by {
      other = FileId { key: volume.files.by_id.id_at(i) }
      file = volume.files.at(other.key)
      prove volume.time_of(other, file.start) == file.oldest_time()
      prove file.start_after_expiring(cutoff) == file.start
    }
  }

  claim volume.spare_with(id, 0) >= 0

  prove gains.sum() >= 0
  space_is_data_or_spare(volume)
}
