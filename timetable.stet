// Lists some of a volume's files by a time, from the earliest to the latest.
import idmap { Id }
import sorted { SortedMap }
import ./file { File }

// A file's time, and the number of its id to break ties.
type Place = (Int, u64)

// It leaves each file to keep its own time, which saves a lookup whenever one is moved.
pub type Timetable { in_order: SortedMap<Place, Id<File>> = SortedMap() }
  claim @in_order.is_valid()
  claim every time: Int, number: u64 {
    if @in_order.value_of((time, number)) is some(key) { key.number() == number }
  }

pub data Listing { key: Id<File>, time: Int }

pub fn Timetable.new() -> Timetable {
  claim every key: Id<File>, time: Int { not result.has(key, time) }

  Timetable {}
}

// Moves a file from one time to another. None means that it isn't listed. It's inline because
// most drops leave a file where it is.
pub inline fn Timetable.move(edit self, key: Id<File>, from: Int?, to: Int?) {
  proved require every time: Int { @has(key, time) == (time == from) }
  claim every other: Id<File>, time: Int {
    @has(other, time) == if other == key { time == to } else { (old self).has(other, time) }
  }

  if from == to { return }
  if from is some(time) { _ = @in_order.remove(place(key, time)) }
  if to is some(time) { _ = @in_order.put(place(key, time), key) }
}

pub fn Timetable.earliest(self) -> Listing? {
  claim if result is some(first) { @has(first.key, first.time) }
  claim every key: Id<File>, time: Int {
    if @has(key, time) { result is some(first) and first.time <= time }
  }

  first = try @in_order.first()
  Listing { key: first.value, time: first.key.0 }
}

// An iterator over the files that are listed before a cutoff, from the earliest on.
pub type Earlier { rest: sorted.Iter<Place, Id<File>>, cutoff: Int }
  claim @rest.is_valid() and sorted.is_ascending(@rest.entries()) and not @rest.is_reversed()
  claim every entry in @rest.entries() { entry.key.1 == entry.value.number() }

pub fn Timetable.before(self, cutoff: Int) -> Earlier {
  claim every key: Id<File>, time: Int {
    result.has(key, time) == (@has(key, time) and time < cutoff)
  }

  Earlier { rest: @in_order.iter(), cutoff }
}

pub Earlier is Iterator {
  fn next(edit self) -> Listing? {
    claim if result is some(next) { (old self).has(next.key, next.time) }
    claim every key: Id<File>, time: Int {
      if result is some(next) {
        @has(key, time) == ((old self).has(key, time) and (key != next.key or time != next.time))
      } else {
        not (old self).has(key, time) and not @has(key, time)
      }
    }

    entry = try @rest.next()
    if entry.key.0 >= @cutoff { return none }
    Listing { key: entry.value, time: entry.key.0 }
  }
}

fn place(key: Id<File>, time: Int) -> Place { (time, key.number()) }

// The rest of this file defines the terms that the claims use, and isn't compiled.

// Whether a file is listed under `time`.
pub spec fn Timetable.has(self, key: Id<File>, time: Int) -> Bool {
  @in_order.value_of((time, key.number())) == key
}

// Whether that listing is still to come.
pub spec fn Earlier.has(self, key: Id<File>, time: Int) -> Bool {
  time < @cutoff and any entry in @rest.entries() { entry.value == key and entry.key.0 == time }
}
