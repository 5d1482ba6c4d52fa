// Keeps a time for some of a volume's files, and lists them from the earliest to the latest.
import idmap { Id }
import sorted { SortedMap }
import ./file { File }

pub type Timetable {
  times: Map<Id<File>, Int> = Map(),

  // Has each of those files under its time and the number of its id.
  pub readonly in_order: SortedMap<(Int, u64), Id<File>> = SortedMap(),
}
  claim @in_order.is_valid()
  claim every key: Id<File> {
    if @times.get(key) is some(time) { @in_order.value_of((time, key.number())) == key }
  }
  claim every time: Int, number: u64 {
    if @in_order.value_of((time, number)) is some(key) {
      key.number() == number and @times.get(key) == time
    }
  }

pub fn Timetable.new() -> Timetable {
  claim every key: Id<File> { result.get(key) is none }

  Timetable {}
}

pub fn Timetable.get(self, key: Id<File>) -> Int? { @times.get(key) }

// Gives a file a time, or takes it out if that's none.
pub fn Timetable.set(edit self, key: Id<File>, time: Int?) {
  claim @get(key) == time
  claim every other: Id<File> { other == key or @get(other) == (old self).get(other) }

  if @times.swap_remove(key) is some(was) { _ = @in_order.remove((was, key.number())) }
  if time is some(given) {
    @times[key] = given
    _ = @in_order.put((given, key.number()), key)
  }
}
