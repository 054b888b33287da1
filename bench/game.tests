const small = Load {
  cities: 3,
  rooms_per_city: 10,
  players: 5,
  trades_per_tick: 8,
  effects_per_tick: 3,
}

test "what the game reads doesn't depend on collection" (seed: u32) {
  var collected = Game.new(Yard.new(256), small, seed), left = Game.new(Yard.new(256), small, seed)
  for _ in 0..40 {
    collected.tick()
    left.tick()
    for _ in 0..collected.yard.steps_due() { collected.yard.step() }
  }

  expect collected.digest == left.digest
  expect collected.yard.object_count() < left.yard.object_count()
}
