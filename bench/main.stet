// Times the yard on a game server's load. What has to be the same in every version of the yard goes
// to standard output, and the measurements go to standard error.
import cli
import railyard { CarSize, Yard, default_car_size }
import ./game { Count, Game, Load }
import ./timing { time_of }

// Times the yard on a game server's load.
data Options {
  cities: Count = 100,                   // the number of cities
  rooms: Count = 500,                    // the rooms in each city
  ticks: Count = 10_000,                 // how long the game runs
  car_size: CarSize = default_car_size,  // the bytes in a car
  seed: Int = 1,                         // chooses what happens
}

Options is cli.Cli

// Counts the steps that took each number of microseconds, since a list of them all would add to the
// memory that's being measured.
data StepTimes { counts: List<Int> = [], total: Duration = 0s }

fn StepTimes.add(edit self, time: Duration) {
  @counts.grow_to(time.micros() + 1, 0)
  @counts[time.micros()] += 1
  @total += time
}

// The microseconds that only one step in `rarity` exceeded.
fn StepTimes.exceeded_by_one_in(self, rarity: Int) -> Int {
  var allowed = @counts.sum() / rarity
  for micros, count in reverse @counts {
    allowed -= count
    if allowed < 0 { return micros }
  }

  0
}

fn main() -> u8 {
  options = cli.read<Options>("bench") catch e { return cli.report(e) }
  load = Load { cities: options.cities, rooms_per_city: options.rooms }
  start = Clock.monotonic()
  var game = Game.new(Yard.new(options.car_size), load, options.seed)
  var steps = StepTimes {}, most_cars = 0, first_cars = game.yard.car_count()
  for _ in 0..options.ticks {
    game.tick()
    for _ in 0..game.yard.steps_due() {
      steps.add(time_of(() => { game.yard.step() }))
    }

    most_cars = max(most_cars, game.yard.car_count())
  }

  Log.line("whole run {(Clock.monotonic() - start).ms()} ms, of which steps {steps.total.ms()} ms")
  for rarity in [2, 100, 1000, 10_000] {
    Log.line("one step in {rarity} took over {steps.exceeded_by_one_in(rarity)} us")
  }

  Log.line("the longest took {steps.counts.size - 1} us")
  Log.line("{first_cars} cars at the start, and {most_cars} at most")
  game.yard.collect_all()
  Console.print("{steps.counts.sum()} steps, {game.yard.object_count()} live objects")
  Console.print("digest {game.digest}")
  0
}
