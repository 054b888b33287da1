// Runs the shapes that are hardest on the train algorithm at full size, and prints how each went.
import railyard { Handle, Yard, default_car_size }
import random
import /bench/timing { time_of }

const object_count = 500_000

// Each is one ring, which points towards its oldest object. They differ in their second links.
type Shape = plain_ring | one_popular_object | a_car_of_popular_objects | random_tangle

fn second_target(shape: Shape, edit rng: random.Rng) -> Int? {
  match shape {
    :plain_ring => none
    :one_popular_object => 0
    :a_car_of_popular_objects => rng.below(500)
    :random_tangle => rng.below(object_count)
  }
}

data Watch { steps: Int = 0, longest: Duration = 0s }

// Steps until an object is reclaimed, which has to take a small number of steps for each car.
fn Watch.until_gone(edit self, edit yard: Yard, object: Handle) {
  for _ in 0..20 * yard.car_count() {
    var moved = 0
    @longest = max(@longest, time_of(() => { moved = yard.step().moved_bytes }))
    @steps += 1
    if moved >= 3 * default_car_size { panic("a step moved too much") }
    if not yard.has(object) { return }
  }

  panic("collection took too many steps")
}

fn run(shape: Shape) {
  var yard = Yard.new(), rng = random.new(1), watch = Watch {}
  objects = List.filled_by(object_count, _ => yard.create(links: 2, bytes: 4))
  targets = List.filled_by(object_count, _ => second_target(shape, edit rng).map(at => objects[at]))
  for at, object in objects {
    yard.contents(object).store_le32(0, u32(at))
    yard.set_link(object, 0, objects[(at - 1).floor_mod(object_count)])
    yard.set_link(object, 1, targets[at])
  }

  // New litter is only reached once everything ahead of it has moved.
  yard.add_root(objects[0])
  for _ in 0..2 {
    litter = yard.create()
    watch.until_gone(edit yard, litter)
  }

  for at, object in objects {
    is_intact = yard.contents(object).load_le32(0) == at
      and yard.link(object, 0) == objects[(at - 1).floor_mod(object_count)]
      and yard.link(object, 1) == targets[at]

    if not is_intact { panic("a live object was damaged") }
  }

  yard.remove_root(objects[0])
  watch.until_gone(edit yard, objects[0])
  if yard.object_count() != 0 { panic("the dead cycle wasn't dropped whole") }
  Console.print("{shape.name}: {watch.steps} steps, of which the longest took {watch.longest}")
}

fn main() {
  for shape in Shape.all { run(shape) }
}
