// Builds one large ring, and prints how many microseconds each of its steps takes, one to a line.
// Those steps move all of it, and the options choose what memory was let go beforehand.
import cli
import railyard { Handle, Yard }
import random

const popular_count = 8
const steps_per_car = 5
const earlier_ring_size = 300_000

type Count = Int where 1 <= it

// Times each step of one large ring.
data Options {
  objects: Count = 300_000,  // the number of objects in the ring
  saved_game: Size = 0,      // the bytes in a buffer that's first filled, read and let go
  earlier_yards: Size = 0,   // how many yards are first built, run and dropped
  scattered: Bool = false,   // link them in a random order, with one link and no contents each
}

Options is cli.Cli

// The first object is the only root.
type Ring { yard: Yard, objects: List<Handle>, links: Size, bytes: Size }

fn Ring.new(size: Count, is_scattered: Bool) -> Ring {
  (links, bytes) = if is_scattered { (1, 0) } else { (3, 16) }
  var yard = Yard.new(), rng = random.new(1)
  var objects = List.filled_by(size, _ => yard.create(links, bytes))
  if is_scattered { rng.shuffle(edit objects) }
  for number, object in objects {
    if bytes > 0 { yard.contents(object).store_le64(0, u64(number)) }
    for index, target in targets(number, size)[..links] {
      yard.set_link(object, index, objects[target])
    }
  }

  yard.add_root(objects[0])
  Ring { yard, objects, links, bytes }
}

fn targets(number: Size, size: Count) -> [Int; 3] {
  [(number + 1) % size, (number - 1).floor_mod(size), number % popular_count]
}

fn Ring.time_steps(edit self) -> List<Duration> {
  List.filled_by(steps_per_car * @yard.car_count(), _ => {
    start = Clock.monotonic()
    @yard.step()
    Clock.monotonic() - start
  })
}

fn Ring.is_intact(self) -> Bool {
  for number, object in @objects {
    if @bytes > 0 and @yard.contents(object).load_le64(0) != number { return false }
    for index, target in targets(number, @objects.size)[..@links] {
      if @yard.link(object, index) != @objects[target] { return false }
    }
  }

  true
}

fn run(size: Count, is_scattered: Bool = false) -> List<Duration> {
  var ring = Ring.new(size, is_scattered)
  times = ring.time_steps()
  if not ring.is_intact() { panic("a live object was damaged") }

  ring.yard.remove_root(ring.objects[0])
  ring.yard.collect_all()
  if ring.yard.object_count() != 0 { panic("garbage was left") }
  times
}

fn load_saved_game(size: Size) {
  buffer = List.filled_by(size, at => u8.wrap(at))

  // Logging the sum keeps the compiler from dropping the buffer.
  Log.line("loaded {size} bytes, which add up to {buffer.sum(byte => Int(byte))}")
}

fn main() -> u8 {
  options = cli.read<Options>("moving_ring") catch e { return cli.report(e) }
  load_saved_game(options.saved_game)
  for _ in 0..options.earlier_yards { _ = run(earlier_ring_size) }
  for time in run(options.objects, options.scattered) { Console.print("{time.micros()}") }
  0
}
