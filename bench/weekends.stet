// A town holds one event after another, and the yard is trimmed after each. This prints how many
// bytes the process then takes, one to a line. It only runs on Linux.
import cli
import io
import railyard { Handle, Yard }
import random
import ./event { Ring, event_size, town_size }

const event_count = 10

// Holds a series of events, and prints the size of the process after each.
data Options {
  seed: Int?,  // draws each event's size and kind, which are otherwise all alike
}

Options is cli.Cli

data Event { size: Size = event_size, bytes: Size = 16, is_watched: Bool = false }

// Its rooms take from 4 to 120 MB in all.
fn Event.draw(edit rng: random.Rng) -> Event {
  bytes = 16 << (3 * rng.below(3))
  size = (4_000_000 + rng.below(116_000_000)) / (24 + bytes)
  Event { size, bytes, is_watched: rng.below(3) == 0 }
}

// Returns the root. It keeps no list of the rooms, so that all the large allocations are the
// yard's.
fn Event.start(self, edit yard: Yard) -> Handle {
  first = yard.create(links: 3, bytes: @bytes)
  yard.add_root(first)
  var last = first
  for number in 1..@size {
    room = yard.create(links: 3, bytes: @bytes)
    yard.contents(room).store_le64(0, u64(number))
    yard.set_link(last, 0, room)
    if @is_watched { yard.watch(room, number) }
    last = room
  }

  yard.set_link(last, 0, first)
  first
}

fn resident_bytes() -> Int {
  for line in io.read("/proc/self/status").utf8_lossy().lines() {
    if line.words().list() is ["VmRSS:", size, "kB"] and size.to_int() is some(kib) {
      return kib * 1024
    }
  }

  panic("Linux gives each process's size")
}

fn main() -> u8 {
  options = cli.read<Options>("weekends") catch e { return cli.report(e) }
  var yard = Yard.new(), rng = random.new(options.seed else 0)
  town = Ring.new(edit yard, town_size)
  for _ in 0..event_count {
    kind = if options.seed is none { Event {} } else { Event.draw(edit rng) }
    first = kind.start(edit yard)
    yard.collect_all()
    yard.remove_root(first)
    yard.collect_all()
    while yard.take_notice() is not none {}
    yard.trim()
    if yard.object_count() != town_size { panic("the count is wrong") }
    town.check_is_intact(yard)
    Console.print("{resident_bytes()}")
  }

  0
}
