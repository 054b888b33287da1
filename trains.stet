// Keeps cars in order, in trains that are themselves in order. Objects only ever join a train at
// its back.

part berths

import ./cars { Address, Car, CarNumber, CarSize, Cars, no_car }
import ./couplings { Couplings, Line }
import ./marks { Track, max_trains, track_after, track_count }

// The newest train is closed to new objects once it has this share of all the cars. A dead cycle is
// copied once for each train that it spans, so a large world needs longer trains and not more.
const cars_per_newest_train_car = 12

// Trains are numbered in the order that they were made, with no gaps.
pub type TrainNumber = Int

data Train {
  line: Line = Line.new(),

  // The car at the back, which objects are joining, and where its room runs out, or 0 for no car.
  // Its coupling shows it as empty until it's closed.
  open_car: Car = no_car,
  limit: Address = 0,

  object_count: Size = 0,
}

pub type Trains {
  pub cars: Cars,
  couplings: Couplings = Couplings.new(),
  pub readonly oldest: TrainNumber = 0,

  // There are always at least two, so that new objects never prolong the oldest train.
  pub readonly train_count: Int = 2,

  // The track before the oldest train's has the cars of a dropped train, until they're recycled.
  tracks: [Train; track_count] = [Train {}; track_count],
  pub readonly scrap_track: Track = track_count - 1,
  pub readonly has_scrap: Bool = false,
  pub readonly object_count: Size = 0,

  pub readonly berths: ProofOnly<Berths> = proof_only(SpecMap<CarNumber, Berth>()),
  tickets: ProofOnly<Tickets> = proof_only(Tickets {}),
}

pub fn Trains.new(car_size: CarSize) -> Trains {
  claim result.is_valid() and result.oldest == 0 and result.cars.car_size == car_size
  claim every number: CarNumber { not result.berths.has(number) }

  Trains { cars: Cars.new(car_size) }
}

pub fn Trains.newest(self) -> TrainNumber { @oldest + @train_count - 1 }

pub fn Trains.oldest_track(self) -> Track {
  claim result == @front()

  track_after(0, @oldest)
}

pub fn Trains.newest_track(self) -> Track {
  claim if @has_valid_tracks() { rank(result, @front()) == @train_count - 1 }

  track_after(0, @newest())
}

// Makes room for a new object in the newest train.
pub fn Trains.add(edit self, size: Size) -> Address {
  claim @cars.keeps_bodies(old @cars)
    and @oldest == old @oldest
    and @train_count >= old @train_count
  claim if (old self).is_valid() and 0 < size <= @cars.car_size {
    @is_valid()
      and has_boarded(
        @berths,
        old @berths,
        @newest_track(),
        @cars.number_of(result),
        @cars.offset_of(result),
        size,
      )
  }

  if not @tracks[@newest_track()].has_room(size) {
    if @needs_new_train() { @train_count += 1 }
    @couple_car(@newest_track())
    @cars.stock_spares()
  }

  @object_count += 1
  at = @tracks[@newest_track()].open_car.end
  proof if (old self).is_valid() and 0 < size <= @cars.car_size { prove @is_valid() }

  @fill_room(@newest_track(), 1, size)
  at
}

// Moves an object of the oldest train to the back of the train on `track`.
pub fn Trains.move(edit self, from: Address, size: Size, track: Track) -> Address {
  claim @runs_like(old self)
  claim if (old self).is_valid() and 0 < size <= @cars.car_size and @is_running(track) {
    @is_valid()
      and has_boarded(
        @berths,
        old @berths,
        track,
        @cars.number_of(result),
        @cars.offset_of(result),
        size,
      )
  }

  claim @cars.number_of(result) != @cars.number_of(from)
  claim cars.differ_only_in(
    @cars.bodies,
    old @cars.bodies,
    @cars.number_of(result),
    @cars.offset_of(result),
    size,
  )
  claim cars.is_copy(
    @cars.bodies[@cars.number_of(result)],
    @cars.offset_of(result),
    @cars.bodies[@cars.number_of(from)],
    @cars.offset_of(from),
    size,
  )

  @tracks[@oldest_track()].object_count -= 1
  to = @board(track, size)
  @cars.copy_object(from, to, size)
  to
}

// Notes that an object has moved out of a car that's still in the oldest train. The car is given
// back with its last object, or the heap would grow by a car for each one that left that way.
pub fn Trains.vacate(edit self, at: Address, size: Size) {
  spec car_number = (old @cars).number_of(at)

  claim @runs_like(old self)
  claim cars.differ_only_in(@cars.bodies, old @cars.bodies, car_number, @cars.offset_of(at), 4)
  claim if (old self).is_valid()
      and (old @berths).get(car_number) is some(was)
      and was.is_coupled
      and was.track == @front() {
    @is_valid()
      and differ_only_at(@berths, old @berths, car_number)
      and if was.vacated + size == was.filled {
        not @berths.has(car_number)
      } else {
        @berths.get(car_number) == Berth { ..was, vacated: was.vacated + size }
      }
  }

  @cars.vacate(at)
  (number, track) = (@cars.number(at), @oldest_track())
  open_car = @tracks[track].open_car
  is_open = @tracks[track].limit != 0 and @cars.number(open_car.start) == number
  car = if is_open { open_car } else { @couplings.car(number) }
  vacated = @couplings.vacate(number, size)
  @berths = proof_only(@berths.with_entry(number, Berth { ..@berth(number), vacated }))
  if vacated == car.end - car.start {
    if is_open { @close(track) }
    @give_back(@uncouple(track, number), 0)
  }
}

// Makes a spare of an uncoupled car, once the last `emptied` bytes of objects have been unloaded.
pub fn Trains.give_back(edit self, car: Car, emptied: Size) {
  require @couplings.vacated(@cars.number(car.start)) + emptied == car.end - car.start
  spec number = (old @cars).number_of(car.start)

  claim @runs_like(old self) and @cars.bodies == old @cars.bodies
  claim not @berths.has(number) and differ_only_at(@berths, old @berths, number)
  claim if (old self).is_valid()
      and (old self).is_whole(car)
      and (old @berths).get(number) is some(was)
      and not was.is_coupled {
    @is_valid() and was.vacated + emptied == was.filled
  }

  @cars.give_back(car)
  @berths = proof_only(@berths.without(number))
}

// Where the free part of a train's last car starts and ends.
pub fn Trains.room(self, track: Track) -> (Address, Address) {
  (@tracks[track].open_car.end, @tracks[track].limit)
}

// Notes that objects of the oldest train were copied into the first `size` bytes of that room.
pub fn Trains.count_moved(edit self, track: Track, count: Size, size: Size) {
  spec start = (old self).room(track).0
  spec limit = (old self).room(track).1

  claim identical(@berths, filled_by(old @berths, @cars.number_of(start), size))
  claim @runs_like(old self) and identical(@cars, old @cars)
  claim if (old self).is_valid() and start < limit and start + size <= limit {
    @is_valid()
      and has_boarded(
        @berths,
        old @berths,
        track,
        @cars.number_of(start),
        @cars.offset_of(start),
        size,
      )
  }

  @tracks[@oldest_track()].object_count -= count
  @fill_room(track, count, size)
}

// Counts objects that take the first `size` bytes of a train's room.
inline fn Trains.fill_room(edit self, track: Track, count: Size, size: Size) {
  spec start = (old self).room(track).0
  spec limit = (old self).room(track).1
  spec fits = (old self).is_valid() and start < limit and start + size <= limit

  claim identical(@berths, filled_by(old @berths, @cars.number_of(start), size))
  claim @runs_like(old self) and identical(@cars, old @cars)
  claim if fits {
    @is_valid()
      and has_boarded(
        @berths,
        old @berths,
        track,
        @cars.number_of(start),
        @cars.offset_of(start),
        size,
      )
  }

  @tracks[track].object_count += count
  @tracks[track].open_car.end += size
  @berths = proof_only(filled_by(@berths, @cars.number_of(start), size))
  proof if fits {
    room_is_free(old self, track)
    prove (old self).has_valid_open_car(track)
    prove every other: Track { @has_valid_line(other) and @has_valid_open_car(other) }

    prove every number, berth in @berths { @has_valid_berth(number, berth) } by {
      prove (old self).has_valid_berth(number, (old self).berth(number))
    }
  }
}

// Notes that an object of the oldest train was reclaimed.
pub fn Trains.count_reclaimed(edit self) {
  claim @runs_like(old self) and identical(@cars, old @cars) and identical(@berths, old @berths)
  claim if (old self).is_valid() { @is_valid() }

  @tracks[@oldest_track()].object_count -= 1
  @object_count -= 1
}

fn Trains.needs_new_train(self) -> Bool {
  is_long = @tracks[@newest_track()].line.size * cars_per_newest_train_car > @cars.in_use()
  is_long and @train_count < max_trains
}

// Counts one more object in a train, and returns where it has to go.
inline fn Trains.board(edit self, track: Track, size: Size) -> Address {
  claim @runs_like(old self) and @cars.keeps_bodies(old @cars)
  claim if (old self).is_valid() and 0 < size <= @cars.car_size and @is_running(track) {
    @is_valid()
      and has_boarded(
        @berths,
        old @berths,
        track,
        @cars.number_of(result),
        @cars.offset_of(result),
        size,
      )
  }

  if not @tracks[track].has_room(size) { @couple_car(track) }

  at = @tracks[track].open_car.end
  @fill_room(track, 1, size)
  at
}

fn Trains.couple_car(edit self, track: Track) {
  claim @runs_like(old self) and @cars.keeps_bodies(old @cars)
  claim if (old self).is_valid() and @is_running(track) {
    @is_valid()
      and @tracks[track].limit != 0
      and not (old @berths).has(@cars.number_of(@tracks[track].open_car.start))
      and has_boarded(
        @berths,
        old @berths,
        track,
        @cars.number_of(@tracks[track].open_car.start),
        0,
        0,
      )
  }

  @close(track)
  car = @cars.take_empty()
  number = @cars.number(car.start)
  edit train = @tracks[track]
  (train.open_car, train.limit) = (car, car.start + @cars.car_size)
  @couplings.couple(edit train.line, number, car)
  @berths = proof_only(@berths.with_entry(number, Berth { track, ticket: @tickets.next }))
  @tickets = proof_only(Tickets { next: @tickets.next + 1 })
}

// Stops objects from joining a train's last car.
fn Trains.close(edit self, track: Track) {
  claim identical(self, Trains { ..old self, tracks: @tracks, couplings: @couplings })
  claim @tracks[track].limit == 0
    and every other: Track { identical(@tracks[other].line, (old @tracks)[other].line) }
  claim if (old self).is_valid() { @is_valid() }

  edit train = @tracks[track]
  if train.limit != 0 {
    @couplings.car(@cars.number(train.open_car.start)) = train.open_car
  }

  (train.open_car, train.limit) = (no_car, 0)
}

// Takes the first car off the oldest train, so that nothing more boards it.
pub fn Trains.uncouple_oldest_car(edit self) -> Car {
  claim @runs_like(old self) and identical(@cars, old @cars)
  claim if (old self).is_valid() {
    @is_valid()
      and @is_whole(result)
      and has_uncoupled(@berths, old @berths, @front(), @cars.number_of(result.start))
  }

  track = @oldest_track()
  if @tracks[track].line.size == 1 { @close(track) }
  first = @tracks[track].line.first else panic("a train that's wanted has a car")
  proof if (old self).is_valid() { first_car_is_in_front(self, track) }
  @uncouple(track, first)
}

// Takes a closed car out of its train.
fn Trains.uncouple(edit self, track: Track, number: CarNumber) -> Car {
  spec train = (old @tracks)[track]

  claim @runs_like(old self) and identical(@cars, old @cars)
  claim differ_only_at(@berths, old @berths, number)
  claim @berths.get(number) == Berth { ..(old self).berth(number), is_coupled: false }
  claim if (old self).is_valid()
      and train.line.order.has(number)
      and (train.limit == 0 or train.line.last != number) {
    @is_valid() and @is_whole(result) and @cars.number_of(result.start) == number
  }

  @berths = proof_only(@berths.with_entry(number, Berth { ..@berth(number), is_coupled: false }))
  car = @couplings.uncouple(edit @tracks[track].line, number)
  @has_scrap = @tracks[@scrap_track].line.size > 0
  proof if (old self).is_valid()
      and train.line.order.has(number)
      and (train.limit == 0 or train.line.last != number) {
    prove (old self).has_valid_line(track) and (old self).has_valid_open_car(track)
    prove every other in train.line.order {
      other == number or @tracks[track].line.order.has(other)
    }

    prove train.limit == 0 or @tracks[track].line.last == train.line.last
    prove every other, berth in @berths { @has_valid_berth(other, berth) } by {
      prove (old self).has_valid_berth(other, (old self).berth(other))
    }

    // The other trains share no car with this one.
    prove every other: Track {
      other == track or @tracks[other].line.is_apart_from(train.line)
    }

    prove every other: Track { @has_valid_line(other) } by {
      prove (old self).has_valid_line(other)
    }

    prove every other: Track { @has_valid_open_car(other) }
  }

  car
}

// The car that's likely to be uncoupled next.
pub fn Trains.next_car(self) -> Car {
  if @tracks[@oldest_track()].line.first is some(first) { @couplings.car(first) } else { no_car }
}

// Turns the oldest train into scrap, without looking at any of its cars.
pub fn Trains.drop_oldest(edit self) {
  require not @has_scrap

  claim identical(@cars, old @cars) and identical(@berths, old @berths)
  claim @oldest == old @oldest + 1 and @train_count == max(old @train_count - 1, 2)
  claim if (old self).is_valid() { @is_valid() }

  @scrap_track = @oldest_track()
  @close(@scrap_track)
  edit train = @tracks[@scrap_track]
  @has_scrap = train.line.size > 0
  @object_count -= replace(edit train.object_count, 0)
  @oldest += 1
  @train_count = max(@train_count - 1, 2)
}

// Takes one car off the dropped train.
pub fn Trains.uncouple_scrap(edit self) -> Car {
  claim @runs_like(old self) and identical(@cars, old @cars)
  claim if (old self).is_valid() {
    @is_valid()
      and @is_whole(result)
      and has_uncoupled(@berths, old @berths, @scrap_track, @cars.number_of(result.start))
  }

  first = @tracks[@scrap_track].line.first else panic("the caller checks that there is scrap")
  @uncouple(@scrap_track, first)
}

pub fn Trains.trim(edit self) {
  claim identical(self, Trains { ..old self, cars: @cars }) and @cars.spare.size <= cars.max_spares
  claim @cars.has_only_dismantled(old @cars)
  claim if (old self).is_valid() {
    @is_valid()
      and every number, _ in @berths { @cars.bodies[number] == (old @cars).bodies[number] }
  }

  @cars.trim()
}

fn Train.has_room(self, size: Size) -> Bool { @open_car.end + size <= @limit }
