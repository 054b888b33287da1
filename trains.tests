test "a car is filled before another is coupled" {
  var trains = Trains.new(36)
  addresses = List.filled_by(4, _ => trains.add(12))
  expect addresses.map(address => address / 36) == [0, 0, 0, 1]
  expect trains.cars.in_use() == 2 and trains.object_count == 4
}

test "new objects keep out of the oldest train, and every train has a track" {
  var trains = Trains.new(12)
  for _ in 1..=10_000 {
    address = trains.add(12)
    expect trains.oldest < trains.newest()
    expect trains.tracks[trains.newest_track()].open_car.start == address
  }

  expect trains.cars.in_use() == 10_000 and trains.train_count == max_trains
}

test "a car is given back as its last object leaves early, even if more could have joined it" {
  var trains = Trains.new(36)
  count = each(1..=7)
  var addresses = List.filled_by(count, _ => trains.board(trains.oldest_track(), 12))
  if each(false, true) { addresses.reverse() }
  for done, at in addresses {
    trains.vacate(at, 12)
    occupied = Set.of(addresses[done + 1..].map(address => trains.cars.number(address)))
    expect trains.cars.in_use() == occupied.size
  }

  // Nothing may join a car that was given back.
  _ = trains.board(trains.oldest_track(), 12)
  expect trains.cars.in_use() == 1
}
