// Checks on worlds of many shapes that garbage which the game keeps using holds up no other.
import railyard { Handle, Yard }
import random

// An object's first two links stay within its district, and its last may lead to another.
const link_count = 3
const outward = 2

// Garbage may have to wait while all that's ahead of it passes through each of the trains. The
// slowest of 100,000 worlds took under 8 steps a car.
const max_steps_per_car = 12

type Shape = loose | chain | ring | two_way_ring | tree | star | tangle

// The positions that the object at `at` links to. One that's outside the district is an empty link.
fn Shape.targets(self, at: Int, size: Size, edit rng: random.Rng) -> List<Int> {
  match self {
    :loose => []
    :chain => [at - 1]
    :ring => [(at + 1) % size]
    :two_way_ring => [(at + 1) % size, (at - 1).floor_mod(size)]
    :tree => [2 * at + 1, 2 * at + 2]
    :star => [0, at]
    :tangle => [rng.below(size), rng.below(size)]
  }
}

// What the game does to a piece of garbage, with a handle that it kept.
type Use = link_from_litter | link_from_log | link_from_lasting | link_briefly | root_briefly

// Links between districts only lead from `dead` to `lasting`, and from those to `live`.
type World {
  yard: Yard,
  rng: random.Rng,
  live: List<Handle>,
  lasting: List<Handle>,
  dead: List<Handle>,
  last_entry: Handle? = none,
}

fn World.new(seed: Int) -> World {
  var rng = random.new(seed)
  var yard = Yard.new((32 + rng.below(32)) << rng.below(9))

  // The districts are made in any order, and may share their cars.
  var turns = [0, 1, 2], districts = [List<Handle>(); 3]
  rng.shuffle(edit turns)
  var order = turns.flat_map(district => List.filled(1 + rng.below(2000 >> rng.below(4)), district))
  if rng.below(2) == 0 { rng.shuffle(edit order) }
  for district in order {
    districts[district].push(yard.create(link_count, rng.below(9)))
  }

  for edit district in districts { give_shape(edit yard, edit district, edit rng) }

  [live, lasting, dead] = districts
  for at, object in dead {
    yard.set_link(object, outward, lasting.get(at) else live[at % live.size])
  }

  for object in lasting {
    yard.set_link(object, outward, live.get(rng.below(10 * live.size)))
  }

  for object in live { yard.add_root(object) }

  // The others are abandoned at any point in the trains' progress.
  for object in lasting + dead { yard.add_root(object) }
  if rng.below(2) == 0 { yard.collect_all() }
  for _ in 0..rng.below(2 * yard.car_count()) { yard.step() }
  for object in lasting + dead { yard.remove_root(object) }
  World { yard, rng, live, lasting, dead }
}

// Links the objects in any shape, which lies forwards, backwards or anyhow in their cars.
fn give_shape(edit yard: Yard, edit objects: [Handle], edit rng: random.Rng) {
  match rng.below(3) {
    0 => objects.reverse()
    1 => rng.shuffle(edit objects)
    else => {}
  }

  shape = Shape.all[rng.below(Shape.all.size)]
  for at, object in objects {
    for index, target in shape.targets(at, objects.size, edit rng) {
      yard.set_link(object, index, objects.get(target))
    }
  }
}

fn World.use_garbage(edit self, use: Use, target: Handle) {
  if not @yard.has(target) { return }
  match use {
    :link_from_litter => @yard.set_link(@yard.create(links: 1), 0, target)
    :link_from_log => {
      entry = @yard.create(links: 2)
      @yard.set_link(entry, 0, target)
      if @last_entry is some(last) and @yard.has(last) { @yard.set_link(entry, 1, last) }
      @last_entry = entry
    }
    :link_from_lasting => {
      source = @lasting[@rng.below(@lasting.size)]
      if @yard.has(source) { @yard.set_link(source, outward, target) }
    }
    :link_briefly => {
      source = @live[@rng.below(@live.size)]
      @yard.set_link(source, outward, target)
      @yard.set_link(source, outward, none)
    }
    :root_briefly => {
      @yard.add_root(target)
      @yard.remove_root(target)
    }
  }
}

// The game uses a lasting object before every step, and then moves on by `stride` of them.
fn World.expect_dead_to_go(edit self, use: Use, stride: Int) {
  for tick in 0..max_steps_per_car * (@yard.car_count() + 1) {
    while @dead.last() is some(object) and not @yard.has(object) { _ = @dead.pop() }
    if @dead.is_empty() { break }
    @use_garbage(use, @lasting[tick * stride % @lasting.size])
    @yard.step()
  }

  expect @dead.size == 0
}

test "all other garbage goes while the game keeps using some" (seed: u32, use: Use) {
  var world = World.new(seed)
  stride = world.rng.below(3)
  world.expect_dead_to_go(use, stride)

  // So does garbage that's made in the meantime.
  world.dead = List.filled_by(100, _ => world.yard.create(link_count))
  give_shape(edit world.yard, edit world.dead, edit world.rng)
  world.expect_dead_to_go(use, stride)

  // The rest goes once the game leaves it alone.
  for _ in 0..max_steps_per_car * (world.yard.car_count() + 1) {
    if world.yard.object_count() > world.live.size { world.yard.step() }
  }

  expect world.yard.object_count() == world.live.size
  expect world.live.all(object => world.yard.has(object))
}
