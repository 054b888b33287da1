// Churns the made-up world, collects between its ticks, and reports the longest step.
import cli
import railyard { Handle, Yard }
import ./world { Count, World }

const rooms_per_city = 500
const trades_per_tick = 400
const ticks_per_resettlement = 10
const max_steps_per_tick = 20

// Churns a made-up world, and reports how its garbage collector did.
data Options {
  cities: Count = 100,  // the number of cities, each of 3,001 objects
  ticks: Count = 5000,  // how long the world runs
  seed: Int = 1,        // chooses what happens
}

Options is cli.Cli

// What has been seen of the collector so far.
data Tally {
  step_times: List<Duration> = [],
  most_bytes_moved: Int = 0,
  most_cars: Int = 0,
  reclaimed_objects: Int = 0,
  largest_drop: Int = 0,
}

fn Tally.time_step(edit self, edit yard: Yard) {
  start = Clock.monotonic()
  step = yard.step()
  @step_times.push(Clock.monotonic() - start)
  @most_bytes_moved = max(@most_bytes_moved, step.moved_bytes)
  @most_cars = max(@most_cars, yard.car_count())
  @reclaimed_objects += step.reclaimed_objects
  if step.action is :dropped_train { @largest_drop = max(@largest_drop, step.reclaimed_objects) }
}

fn Tally.print(self) {
  times = @step_times.sorted()
  print_count("objects reclaimed", @reclaimed_objects)
  print_count("most in one dropped train", @largest_drop)
  print_count("most cars in use", @most_cars)
  print_count("steps", times.size)
  print_count("most bytes moved in a step", @most_bytes_moved)
  print_count("median step, us", times[times.size / 2].micros())
  print_count("99.9th percentile step, us", times[times.size * 999 / 1000].micros())
  print_count("longest step, us", times[times.size - 1].micros())
}

fn print_count(label: Str, count: Int) {
  Console.print("{label.pad_end(28)}{count.with_commas().pad_start(12)}")
}

fn main() -> u8 {
  options = cli.read<Options>("demo") catch e { return cli.report(e) }
  start = Clock.monotonic()
  var world = World.new(options.cities, rooms_per_city, options.seed)
  print_count("live objects", world.live_objects())
  print_count("cars at the start", world.yard.car_count())

  var tally = Tally {}, abandoned = List<Handle>()
  for tick in 1..=options.ticks {
    for _ in 0..trades_per_tick { world.trade() }
    if tick % ticks_per_resettlement == 0 { abandoned.push(world.resettle()) }
    world.move_players()
    for _ in 0..min(world.yard.steps_due(), max_steps_per_tick) { tally.time_step(edit world.yard) }
  }

  print_count("link updates", world.link_updates)
  print_count("running time, ms", (Clock.monotonic() - start).ms())
  print_count("cities abandoned", abandoned.size)
  print_count("cities reclaimed", abandoned.count(city => not world.yard.has(city)))
  tally.print()

  world.yard.collect_all()
  if not world.is_intact() or world.yard.object_count() != world.live_objects() {
    Log.line("the collector damaged the world, or left garbage in it")
    return 1
  }

  Console.print("After a last full collection, the world is intact and no garbage is left.")
  0
}
