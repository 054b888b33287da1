// Keeps cars in order, in trains that are themselves in order. Objects only ever join a train at
// its back.

import ./car { Car, CarSize, ObjectId, Offset, object_size }
import ./marks { Track, max_trains, track_after, track_count }

// The newest train is closed to new objects once it has this share of all the cars. A dead cycle is
// copied once for each train that it spans, so a large world needs longer trains and not more.
const cars_per_newest_train_car = 8

// Trains are numbered in the order that they were made, with no gaps.
pub type TrainNumber = Int

pub type CarId = u32
pub data Place { car: CarId, offset: Offset }

data Train {
  cars: Deque<CarId> = Deque(),
  object_count: Size = 0,
  leaving_count: Size = 0,  // The objects that a later train or a root wants.
}

pub type Trains {
  pub readonly car_size: CarSize,
  pub readonly oldest: TrainNumber = 0,

  // There are always at least two, so that new objects never prolong the oldest train.
  train_count: Int = 2,

  // The track before the oldest train's has the cars of a dropped train, until they're recycled.
  tracks: List<Train> = List.filled(track_count, Train {}),
  cars: List<Car> = [],
  spare: List<CarId> = [],

  // How many cars at the front of the oldest train `next_unsurveyed_car` has yet to return.
  unsurveyed: Size = 0,
  pub readonly object_count: Size = 0,
}

pub fn Trains.new(car_size: CarSize) -> Trains { Trains { car_size } }

pub fn Trains.newest(self) -> TrainNumber { @oldest + @train_count - 1 }

pub fn Trains.oldest_track(self) -> Track { track_after(0, @oldest) }

pub fn Trains.newest_track(self) -> Track { track_after(0, @newest()) }

pub fn Trains.scrap_track(self) -> Track { track_after(@oldest_track(), -1) }

pub fn Trains.car_count(self) -> Size { @cars.size - @spare.size }

pub fn Trains.body(self, car: CarId) -> edit Car { @cars[car] }

pub fn Trains.leaving_count(self, track: Track) -> Size { @tracks[track].leaving_count }

pub fn Trains.count_leaving(edit self, track: Track) { @tracks[track].leaving_count += 1 }

// Whether any object is leaving the oldest train. If none is, the train is dead.
pub fn Trains.is_oldest_wanted(self) -> Bool { @leaving_count(@oldest_track()) > 0 }

// Adds a blank object to the newest train.
pub fn Trains.add(edit self, id: ObjectId, link_count: Size, content_size: Size) -> Place {
  size = object_size(link_count, content_size)
  car = @board(@open_track(size), size)
  @object_count += 1
  Place { car, offset: @cars[car].add(id, link_count, content_size) }
}

// Moves an object of the oldest train to the back of the train on `track`.
pub fn Trains.move(edit self, from: Place, track: Track) -> Place {
  @tracks[@oldest_track()].object_count -= 1
  if track != @oldest_track() { @tracks[@oldest_track()].leaving_count -= 1 }
  car = @board(track, @body(from.car).size_of(from.offset))
  offset = @cars.edit_two(from.car, car, (source, destination) => {
    source.move_to(from.offset, edit destination)
  })

  Place { car, offset }
}

// Notes that an object of the oldest train was reclaimed.
pub fn Trains.count_reclaimed(edit self) {
  @tracks[@oldest_track()].object_count -= 1
  @object_count -= 1
}

// Returns the newest train's track, after starting another if that one is long enough already.
fn Trains.open_track(edit self, size: Int) -> Track {
  is_long = @tracks[@newest_track()].cars.size * cars_per_newest_train_car > @car_count()
  if is_long and @train_count < max_trains and @last_car_with_room(@newest_track(), size) is none {
    @train_count += 1
  }

  @newest_track()
}

// Counts one more object in a train, and returns the car that it has to go in.
fn Trains.board(edit self, track: Track, size: Int) -> CarId {
  @tracks[track].object_count += 1
  @last_car_with_room(track, size) else { @couple_car(track) }
}

fn Trains.last_car_with_room(self, track: Track, size: Int) -> CarId? {
  car = try @tracks[track].cars.last()
  if @cars[car].room() >= size { car } else { none }
}

fn Trains.couple_car(edit self, track: Track) -> CarId {
  car = @spare.pop() else { @build_car() }
  @tracks[track].cars.push_back(car)
  car
}

fn Trains.build_car(edit self) -> CarId {
  @cars.push(Car.new(@car_size))
  u32(@cars.size - 1)
}

// Takes the first car off the oldest train, so that nothing more boards it.
pub fn Trains.uncouple_oldest_car(edit self) -> CarId {
  @unsurveyed = max(@unsurveyed - 1, 0)
  @tracks[@oldest_track()].cars.pop_front() else panic("a train that's wanted has a car")
}

// Returns each car that the oldest train had when it became the oldest and still has, last first.
pub fn Trains.next_unsurveyed_car(edit self) -> CarId? {
  if @unsurveyed == 0 { return none }
  @unsurveyed -= 1
  @tracks[@oldest_track()].cars[@unsurveyed]
}

// Makes an uncoupled car a spare.
pub fn Trains.recycle(edit self, car: CarId) {
  @cars[car].clear()
  @spare.push(car)
}

// Turns the oldest train into scrap, without looking at any of its cars.
pub fn Trains.drop_oldest(edit self) {
  require not @has_scrap()

  @object_count -= replace(edit @tracks[@oldest_track()].object_count, 0)
  @oldest += 1
  @train_count = max(@train_count - 1, 2)
  @unsurveyed = @tracks[@oldest_track()].cars.size
}

pub fn Trains.has_scrap(self) -> Bool { not @tracks[@scrap_track()].cars.is_empty() }

// Makes one car of the dropped train a spare, and calls `discard` with each of its objects.
pub fn Trains.recycle_scrap(edit self, discard: fn(ObjectId)) {
  car = @tracks[@scrap_track()].cars.pop_front() else panic("the caller checks that there is scrap")
  @cars[car].each_object((id, _) => discard(id))
  @recycle(car)
}
