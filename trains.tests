test "a car is filled before another is coupled" {
  var trains = Trains.new(36)
  places = List.filled_by(4, index => trains.add(u32(index + 1), 0, 0))
  expect places.map(place => Int(place.car)) == [0, 0, 0, 1]
  expect trains.car_count() == 2 and trains.object_count == 4
}

test "new objects keep out of the oldest train, and every train has a track" {
  var trains = Trains.new(12)
  for id in 1..=10_000 {
    place = trains.add(u32(id), 0, 0)
    expect trains.oldest < trains.newest()
    expect trains.tracks[trains.newest_track()].cars.last() == place.car
  }

  expect trains.car_count() == 10_000 and trains.train_count == max_trains
}
