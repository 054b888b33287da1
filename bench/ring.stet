// Builds one large ring, and prints how many microseconds each of its steps takes, one to a line.
// Those steps move all of it, and the options choose what memory was let go beforehand.
import cli
import railyard { Handle, Yard }
import ./game { Count }

const popular_count = 8
const steps_per_car = 5
const earlier_ring_size = 300_000

// Times each step of one large ring.
data Options {
  objects: Count = 300_000,  // the number of objects in the ring
  saved_game: Size = 0,      // the bytes in a buffer that's first filled, read and let go
  earlier_yards: Size = 0,   // how many yards are first built, run and dropped
}

Options is cli.Cli

// The first object is the only root.
type Ring { yard: Yard, objects: List<Handle> }

fn Ring.new(size: Count) -> Ring {
  var yard = Yard.new()
  objects = List.filled_by(size, _ => yard.create(links: 3, bytes: 16))
  for number, object in objects {
    yard.contents(object).store_le64(0, u64(number))
    for index, target in targets(number, size) { yard.set_link(object, index, objects[target]) }
  }

  yard.add_root(objects[0])
  Ring { yard, objects }
}

fn targets(number: Size, size: Count) -> [Int; 3] {
  [(number + 1) % size, (number - 1).floor_mod(size), number % popular_count]
}

fn Ring.time_steps(edit self) -> List<Duration> {
  List.filled_by(steps_per_car * @yard.car_count(), _ => {
    start = Clock.monotonic()
    @yard.step()
    Clock.monotonic() - start
  })
}

fn Ring.is_intact(self) -> Bool {
  for number, object in @objects {
    if @yard.contents(object).load_le64(0) != number { return false }
    for index, target in targets(number, @objects.size) {
      if @yard.link(object, index) != @objects[target] { return false }
    }
  }

  true
}

fn run(size: Count) -> List<Duration> {
  var ring = Ring.new(size)
  times = ring.time_steps()
  if not ring.is_intact() { panic("a live object was damaged") }

  ring.yard.remove_root(ring.objects[0])
  ring.yard.collect_all()
  if ring.yard.object_count() != 0 { panic("garbage was left") }
  times
}

fn load_saved_game(size: Size) {
  buffer = List.filled_by(size, at => u8.wrap(at))

  // Logging the sum keeps the compiler from dropping the buffer.
  Log.line("loaded {size} bytes, which add up to {buffer.sum(byte => Int(byte))}")
}

fn main() -> u8 {
  options = cli.read<Options>("ring") catch e { return cli.report(e) }
  load_saved_game(options.saved_game)
  for _ in 0..options.earlier_yards { _ = run(earlier_ring_size) }
  for time in run(options.objects) { Console.print("{time.micros()}") }
  0
}
