// A town holds one event after another, and the yard is trimmed after each. For each, this prints a
// line with how many bytes the process then takes, how far its peak has risen since it started, and
// how much of that rise came in this `trim`. It only runs on Linux.
import cli
import railyard { Yard }
import random
import ../rings { Layout, Ring, Room, usual_room }
import ./process
import ./world { event_size, town_size }

// Holds a series of events, and prints the size of the process after each.
data Options {
  events: Size = 10,
  rooms: Size = event_size,
  bytes: Size = 16,  // in each of an event's rooms
  watched: Bool = false,
  seed: Int?,  // draws each event's size and kind, in place of the three above
}

Options is cli.Cli

data Event { size: Size, bytes: Size, is_watched: Bool }

// Its rooms take from 4 to 120 MB in all.
fn Event.draw(edit rng: random.Rng) -> Event {
  bytes = 16 << (3 * rng.below(3))
  size = (4_000_000 + rng.below(116_000_000)) / (24 + bytes)
  Event { size, bytes, is_watched: rng.below(3) == 0 }
}

fn Event.layout(self) -> Layout {
  Layout { room: Room { ..usual_room, bytes: @bytes }, is_watched: @is_watched }
}

fn main() -> u8 {
  options = cli.read<Options>("event_series") catch e { return cli.report(e) }
  at_start = process.peak_bytes()
  usual = Event { size: options.rooms, bytes: options.bytes, is_watched: options.watched }
  var yard = Yard.new(), rng = random.new(options.seed else 0)
  town = Ring.new(edit yard, town_size)
  for _ in 0..options.events {
    kind = if options.seed is none { usual } else { Event.draw(edit rng) }
    first = rings.add_unlisted(edit yard, kind.size, kind.layout())
    yard.collect_all()
    yard.remove_root(first)
    yard.collect_all()
    while yard.take_notice() is not none {}
    before = process.peak_bytes()
    yard.trim()
    peak = process.peak_bytes()
    if yard.object_count() != town_size { panic("the count is wrong") }
    if yard.has(first) { panic("the event's first room is still there") }
    town.check_is_intact(yard)
    resident = process.resident_bytes()
    Console.print("resident={resident} peak_rise={peak - at_start} rise_in_trim={peak - before}")
  }

  0
}
