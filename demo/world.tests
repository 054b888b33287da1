test "a small world stays intact while its abandoned cities are reclaimed" (seed: u32) {
  var world = World.new(3, 40, seed), abandoned = List<Handle>()
  for _ in 0..10 {
    abandoned.push(world.resettle())
    world.move_players()
    for _ in 0..world.yard.steps_due() {
      world.yard.step()
      for _ in 0..5 { world.trade() }
    }

    expect world.is_intact()
  }

  world.yard.collect_all()
  expect world.is_intact() and world.yard.object_count() == world.live_objects()
  expect not abandoned.any(city => world.yard.has(city))
}

test "an abandoned city lasts until the last player leaves" {
  var world = World.new(1, 40, 1)
  city = world.resettle()
  world.yard.collect_all()
  expect world.yard.has(city)

  world.move_players()
  world.yard.collect_all()
  expect not world.yard.has(city)
}
