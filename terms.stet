// The terms that the claims of all the parts use. None of this is compiled.
part of runway

// What claims take a file to be. Its history is all that was ever appended, dropped or not, and
// `times` has the time of each of those bytes.
pub spec data Contents { start: Int, history: List<u8>, times: List<Int>, last_append: Int }

pub spec fn Volume.contents(self, id: FileId) -> Contents? {
  file = try @files.get(id.key)
  Contents {
    start: file.start,
    history: file.history,
    times: file.timeline.times,
    last_append: file.last_append,
  }
}

// Whether no file but `id` has been made, removed, appended to or dropped from since `before`.
pub spec fn Volume.changed_only(self, id: FileId?, before: Volume) -> Bool {
  every other: FileId { other == id or @contents(other) == before.contents(other) }
}

// The size of a file's runway, in bytes.
pub spec fn Volume.runway_of(self, id: FileId) -> Int {
  if @files.get(id.key) is some(file) { file.runway_size(@block_size) } else { 0 }
}

// How many bytes can still be read, in all of the files.
pub spec fn Volume.held_size(self) -> Int {
  claim result >= 0

  @files.by_id.values.sum(file => max(file.end - file.start, 0))
}

// The size of the blocks that hold data.
spec fn Volume.data_size(self) -> Int {
  @files.by_id.values.sum(file => file.data_size(@block_size))
}

// Whether it holds as many bytes as it did `before`, in as many blocks.
spec fn Volume.has_totals_of(self, before: Volume) -> Bool {
  @held_size() == before.held_size() and @data_size() == before.data_size()
}
