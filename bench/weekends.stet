// A town holds one event after another, and the yard is trimmed after each. This prints how many
// bytes the process then takes, one to a line. It only runs on Linux.
import io
import railyard { Handle, Yard }
import ./event { Ring, event_size, town_size }

const event_count = 10

// This keeps no list of the rooms, so that all of the process's large allocations are the yard's.
fn add_event(edit yard: Yard, size: Size) -> Handle {
  first = yard.create(links: 3, bytes: 16)
  yard.add_root(first)
  var last = first
  for number in 1..size {
    room = yard.create(links: 3, bytes: 16)
    yard.contents(room).store_le64(0, u64(number))
    yard.set_link(last, 0, room)
    last = room
  }

  yard.set_link(last, 0, first)
  first
}

fn resident_bytes() -> Int {
  for line in io.read("/proc/self/status").utf8_lossy().lines() {
    if line.words().list() is ["VmRSS:", size, "kB"] and size.to_int() is some(kib) {
      return kib * 1024
    }
  }

  panic("Linux gives each process's size")
}

fn main() {
  var yard = Yard.new()
  town = Ring.new(edit yard, town_size)
  for _ in 0..event_count {
    first = add_event(edit yard, event_size)
    yard.collect_all()
    yard.remove_root(first)
    yard.collect_all()
    yard.trim()
    if yard.object_count() != town_size { panic("the count is wrong") }
    town.check_is_intact(yard)
    Console.print("{resident_bytes()}")
  }
}
