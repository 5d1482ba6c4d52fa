// Lemmas about a whole volume.
part of runway

proof fn files_are_apart(volume: Volume, a: Id<File>, b: Id<File>, address: Int) {
  require volume.files.has(a), volume.files.has(b), a != b
  claim volume.files.at(a).layout.uses(address)
      + volume.files.at(b).layout.uses(address)
      + Int(volume.free.has(address))
    <= 1
}

// A file that writes only to its own blocks, and to ones that were free, spoils no other file.
proof fn write_spares_others(before: Volume, key: Id<File>, writer: File, disk: [u8]) {
  require before.files.has(key), writer.covers_changes(before.disk, disk)
  require every address: Int {
    writer.layout.uses(address)
      <= before.files.at(key).layout.uses(address) + Int(before.free.has(address))
  }

  claim every other: Id<File> {
    if other != key and before.files.get(other) is some(file) { file.is_stored_on(disk) }
  } by {
    prove every address: Int {
      writer.layout.uses(address) == 0 or before.files.at(other).layout.uses(address) == 0
    } by {
      files_are_apart(before, key, other, address)
    }
  }
}
