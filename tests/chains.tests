// A step can't see the next object of a chain until it has fetched the one before. In a large world
// each is a wait for memory, which neither the bytes moved nor a count of work would show.
import railyard { CarSize, Yard, default_car_size }
import random

// Such a wait takes up to 0.6 us, so this many fit well within a step's 0.5 ms.
const max_waits = 300

type Chains { yard: Yard, count: Size, object_size: Size, object_count: Size }

// Fills about `car_count` cars with a few rooted chains, which lie forwards, backwards or anyhow.
fn Chains.new(car_size: CarSize, car_count: Size, edit rng: random.Rng) -> Chains {
  count = 1 + rng.below(1 << rng.below(7))
  object_size = min(16 + rng.below(1 << rng.below(9)), car_size)
  object_count = car_count * (car_size / object_size)

  var yard = Yard.new(car_size)
  var objects = List.filled_by(object_count, _ => yard.create(links: 1, bytes: object_size - 16))
  match rng.below(3) {
    0 => objects.reverse()
    1 => rng.shuffle(edit objects)
    else => {}
  }

  for at, object in objects { yard.set_link(object, 0, objects.get(at + count)) }
  for head in objects.first_items(count) { yard.add_root(head) }
  Chains { yard, count, object_size, object_count }
}

test "a step follows only so many links one after another" (seed: u32) {
  var rng = random.new(seed)
  var chains = Chains.new(default_car_size, 20, edit rng)
  for _ in 0..200 {
    // Those in the oldest car are fetched together.
    from_other_cars = (chains.yard.step().moved_bytes - default_car_size) / chains.object_size
    expect from_other_cars <= max_waits * chains.count
  }
}

// That's a lap to find their heads and then a quarter of a car a step, for each of two trains.
test "chains hold up the garbage behind them for at most ten steps a car" (seed: u32) {
  var rng = random.new(seed)
  car_size = 16 + rng.below(1 << rng.below(15))
  var chains = Chains.new(car_size, 100, edit rng)
  for _ in 0..2 {
    litter = chains.yard.create()
    for _ in 0..10 * 100 {
      if chains.yard.has(litter) { chains.yard.step() }
    }

    expect not chains.yard.has(litter) and chains.yard.object_count() == chains.object_count
  }
}
