// Builds one large ring, and prints the time of each step as those move all of it. The options
// choose what memory was let go beforehand.
import cli
import railyard { Handle, Yard }
import ../rings { Layout, Ring, bare_room, spare }
import ./step_log { StepLog }

const popular_count = 8
const steps_per_car = 5
const earlier_ring_size = 300_000

type Count = Int where 1 <= it

// Times each step of one large ring.
data Options {
  objects: Count = 300_000,  // the number of objects in the ring
  saved_game: Size = 0,      // the bytes in a buffer that's first filled, read and let go
  earlier_yards: Size = 0,   // how many yards are first built, run and dropped
  scattered: Bool = false,   // link them in a random order, with one link and no contents each
}

Options is cli.Cli

fn run_in_order(size: Count) -> StepLog {
  var yard = Yard.new()
  ring = Ring.new(edit yard, size, Layout { is_two_way: true })
  for number, room in ring.rooms { yard.set_link(room, spare, popular_room(ring, number)) }
  log = time_moves(edit yard, ring)
  for number, room in ring.rooms {
    if yard.link(room, spare) != popular_room(ring, number) { panic("a popular room was lost") }
  }

  check_ring_goes(edit yard, ring)
  log
}

fn popular_room(ring: Ring, number: Size) -> Handle { ring.rooms[number % popular_count] }

fn run_scattered(size: Count) -> StepLog {
  var yard = Yard.new()
  ring = Ring.new(edit yard, size, Layout { room: bare_room, is_scattered: true })
  log = time_moves(edit yard, ring)
  check_ring_goes(edit yard, ring)
  log
}

fn time_moves(edit yard: Yard, ring: Ring) -> StepLog {
  var log = StepLog {}
  log.take_steps(edit yard, steps_per_car * yard.car_count())
  ring.check_is_intact(yard)
  log
}

fn check_ring_goes(edit yard: Yard, ring: Ring) {
  ring.unroot(edit yard)
  yard.collect_all()
  if yard.object_count() != 0 { panic("garbage was left") }
}

fn load_saved_game(size: Size) {
  buffer = List.filled_by(size, at => u8.wrap(at))

  // Logging the sum keeps the compiler from dropping the buffer.
  Log.line("loaded {size} bytes, which add up to {buffer.sum(byte => Int(byte))}")
}

fn main() -> u8 {
  options = cli.read<Options>("moving_ring") catch e { return cli.report(e) }
  load_saved_game(options.saved_game)
  for _ in 0..options.earlier_yards { _ = run_in_order(earlier_ring_size) }
  size = options.objects
  log = if options.scattered { run_scattered(size) } else { run_in_order(size) }
  log.print()
  0
}
