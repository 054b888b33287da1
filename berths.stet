// What the trains' claims say about each car that's in use. None of this is compiled.

part of trains

pub spec data Berth {
  track: Track,
  ticket: Int,              // Within a train, a car with a lower ticket is in front.
  filled: Int = 0,          // The bytes that objects have been put in.
  vacated: Int = 0,         // How many of those have left early.
  is_coupled: Bool = true,  // This is false while a step empties it.
}

pub type Berths = SpecMap<CarNumber, Berth>

spec data Tickets { next: Int = 0 }

// How many trains are in front of the one on a track. The scrap comes last of all.
pub spec fn rank(track: Track, oldest: Track) -> Int {
  if track >= oldest { track - oldest } else { track - oldest + track_count }
}

pub spec fn Trains.front(self) -> Track { @oldest.floor_mod(track_count) }

pub spec fn Trains.is_running(self, track: Track) -> Bool { rank(track, @front()) < @train_count }

// Whether the lines, the couplings, the open cars and the spares all agree with the berths.
pub spec fn Trains.is_valid(self) -> Bool {
  opaque
  @cars.is_stocked()
    and @has_valid_tracks()
    and (every track: Track { @has_valid_line(track) and @has_valid_open_car(track) })
    and every number, berth in @berths { @has_valid_berth(number, berth) }
}

pub spec fn Trains.has_valid_tracks(self) -> Bool {
  2 <= @train_count <= max_trains
    and rank(@scrap_track, @front()) == track_count - 1
    and @has_scrap == (@tracks[@scrap_track].line.size > 0)
    and @tracks[@scrap_track].limit == 0
}

spec fn Trains.has_valid_line(self, track: Track) -> Bool {
  order = @tracks[track].line.order
  @couplings.links(@tracks[track].line)
    and (every number in order {
      @berths.has(number) and @berths[number].is_coupled and @berths[number].track == track
    })
    and every at in 0..order.size {
      every earlier in 0..at { @berths[order[earlier]].ticket < @berths[order[at]].ticket }
    }
}

spec fn Trains.has_valid_open_car(self, track: Track) -> Bool {
  Train { line, open_car, limit, .. } = @tracks[track]
  if limit == 0 { return open_car == no_car }
  line.last == @cars.number_of(open_car.start)
    and @is_whole(open_car)
    and limit == open_car.start + @cars.car_size
}

spec fn Trains.has_valid_berth(self, number: CarNumber, berth: Berth) -> Bool {
  @cars.is_in_use(number)
    and 0 <= berth.filled <= @cars.car_size
    and berth.ticket < @tickets.next
    and number < @couplings.size()
    and @couplings.vacated(number) == berth.vacated
    and (not berth.is_coupled or @has_valid_coupling(number, berth))
}

spec fn Trains.has_valid_coupling(self, number: CarNumber, berth: Berth) -> Bool {
  if number >= @couplings.size() { return false }
  (car, train) = (@couplings.car(number), @tracks[berth.track])
  is_open = train.limit != 0 and train.line.last == number
  train.line.order.has(number)
    and (@is_running(berth.track) or berth.track == @scrap_track)
    and @cars.number_of(car.start) == number
    and @cars.offset_of(car.start) == 0
    and car.end - car.start == if is_open { 0 } else { berth.filled }
}

// Whether this is all of the filled part of a car that's in use.
pub spec fn Trains.is_whole(self, car: Car) -> Bool {
  @cars.offset_of(car.start) == 0
    and @berths.get(@cars.number_of(car.start)) is some(berth)
    and berth.filled == car.end - car.start
}

// Whether there are the same trains as `before`, though their cars may have changed.
pub spec fn Trains.runs_like(self, before: Trains) -> Bool {
  @has_cars_like(before) and @oldest == before.oldest and @train_count == before.train_count
}

pub spec fn Trains.has_cars_like(self, before: Trains) -> Bool {
  @cars.car_size == before.cars.car_size and @cars.offset_bits == before.cars.offset_bits
}

// Whether nothing has changed since `before` but the bytes in the cars.
pub spec fn Trains.has_only_rewritten(self, before: Trains) -> Bool {
  @cars.has_shape_of(before.cars) and identical(self, Trains { ..before, cars: @cars })
}

pub spec fn differ_only_at(berths: Berths, before: Berths, number: CarNumber) -> Bool {
  every other: CarNumber { other == number or berths.get(other) == before.get(other) }
}

// Whether the only change is that `size` free bytes were filled, at the very back of a train.
pub spec fn has_boarded(
  berths: Berths,
  before: Berths,
  track: Track,
  number: CarNumber,
  offset: Int,
  size: Int,
) -> Bool {
  berth = berths.get(number) else return false
  was = before.get(number) else Berth { track, ticket: berth.ticket }
  was.track == track
    and was.is_coupled
    and was.filled == offset
    and berth == Berth { ..was, filled: offset + size }
    and differ_only_at(berths, before, number)
    and every other, its in berths {
      other == number or not its.is_coupled or its.track != track or its.ticket < berth.ticket
    }
}

// Whether the only change is that this car was uncoupled, from the very front of a train.
pub spec fn has_uncoupled(berths: Berths, before: Berths, track: Track, number: CarNumber) -> Bool {
  was = before.get(number) else return false
  was.track == track
    and was.is_coupled
    and berths.get(number) == Berth { ..was, is_coupled: false }
    and differ_only_at(berths, before, number)
    and every _, its in berths {
      not its.is_coupled or its.track != track or was.ticket < its.ticket
    }
}

spec fn Trains.berth(self, number: CarNumber) -> Berth {
  @berths.get(number) else Berth { track: 0, ticket: 0 }
}

pub spec fn filled_by(berths: Berths, number: CarNumber, size: Int) -> Berths {
  berth = berths.get(number) else return berths
  if size == 0 { return berths }
  berths.with_entry(number, Berth { ..berth, filled: berth.filled + size })
}

// A train's room is the unfilled end of its last car.
pub proof fn room_is_free(trains: Trains, track: Track) {
  require trains.is_valid()

  spec start = trains.room(track).0
  spec limit = trains.room(track).1
  spec offset = trains.cars.offset_of(start)

  claim if start < limit {
    limit - start == trains.cars.car_size - offset
      and trains.tracks[track].line.last == trains.cars.number_of(start)
      and has_boarded(trains.berths, trains.berths, track, trains.cars.number_of(start), offset, 0)
  }

  prove trains.has_valid_open_car(track) and trains.has_valid_line(track)
  prove every number, berth in trains.berths {
    not berth.is_coupled or berth.track != track or trains.tracks[track].line.order.has(number)
  }

  if start < limit {
    cars.stays_in_car(trains.cars, trains.tracks[track].open_car.start, start)
  }
}

// What the other modules' proofs need of valid trains.
pub proof fn trains_are_in_order(trains: Trains) {
  require trains.is_valid()

  claim trains.has_valid_tracks() and trains.cars.is_stocked()
  claim every number, berth in trains.berths {
    number < trains.cars.bodies.size
      and trains.cars.bodies[number].size == trains.cars.car_size
      and 0 <= berth.filled <= trains.cars.car_size
      and (not berth.is_coupled
        or trains.is_running(berth.track)
        or (trains.has_scrap and berth.track == trains.scrap_track))
  }
}

pub proof fn room_fills_in_turn(
  berths: Berths,
  track: Track,
  car: CarNumber,
  start: Int,
  first: Size,
  size: Size,
) {
  require has_boarded(berths, berths, track, car, start, 0)

  claim has_boarded(
    filled_by(berths, car, first + size),
    filled_by(berths, car, first),
    track,
    car,
    start + first,
    size,
  )
}

pub proof fn bytes_dont_matter(before: Trains, after: Trains) {
  require before.is_valid(), after.has_only_rewritten(before)

  claim after.is_valid()
}

proof fn first_car_is_in_front(trains: Trains, track: Track) {
  require trains.is_valid()

  claim if trains.tracks[track].line.first is some(first) {
    trains.berths.has(first)
      and trains.berth(first).is_coupled
      and trains.berth(first).track == track
      and every number, berth in trains.berths {
        number == first
          or not berth.is_coupled
          or berth.track != track
          or trains.berth(first).ticket < berth.ticket
      }
  }

  // Tickets rise along a line, which has all of its train's coupled cars.
  prove trains.has_valid_line(track)
}
