// Garbage may last while the game keeps rooting it or linking to it, but mustn't hold up the rest.
import railyard { Handle, Yard }
import ./shapes { add_city }

test "a dead city goes while the one that it leads to is still being linked to" {
  var yard = Yard.new()
  live = add_city(edit yard, 20_000)
  lasting = add_city(edit yard, 20_000)
  dead = add_city(edit yard, 20_000)
  yard.set_link(dead[5], 1, lasting[5])
  yard.collect_all()
  yard.remove_root(lasting[0])
  yard.remove_root(dead[0])

  // In a log, each new object links to the one before.
  is_log = each(false, true)
  var target = lasting[0]
  for tick in 1..=20_000 {
    litter = add_litter(edit yard, target)
    if is_log { target = litter }
    yard.step()
    if tick == 2000 { expect not dead.any(room => yard.has(room)) }
  }

  for _ in 0..2000 { yard.step() }
  expect yard.object_count() == 20_000 and live.all(room => yard.has(room))
}

// Creates an object that nothing leads to. It links to `target`, if that's still there.
fn add_litter(edit yard: Yard, target: Handle) -> ignorable Handle {
  litter = yard.create(links: 1)
  if yard.has(target) { yard.set_link(litter, 0, target) }
  litter
}

// An item leads nowhere, so each link takes just one object out of the city's train.
test "a dead city goes while the game links to, or roots, another of its items on each tick" {
  var yard = Yard.new()
  city = add_city(edit yard, 20_000)
  items = city.map(_ => yard.create(links: 3, bytes: 16))
  for at, room in city { yard.set_link(room, 1, items[at]) }
  yard.collect_all()
  yard.remove_root(city[0])

  is_rooting = each(false, true)
  for item in items[..2000] {
    if is_rooting and yard.has(item) {
      yard.add_root(item)
      yard.remove_root(item)
    } else {
      add_litter(edit yard, item)
    }

    yard.step()
  }

  expect not city.any(room => yard.has(room))
}
