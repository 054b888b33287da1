// Keeps cars in order, in trains that are themselves in order. Objects only ever join a train at
// its back.

import ./car { Car, CarSize, ObjectId, Offset, object_size }

// The newest train is closed to new objects once it has this share of all the cars. A dead cycle is
// copied once for each train that it spans, so a large world needs longer trains and not more.
const cars_per_newest_train_car = 8

// Trains are numbered in the order that they were made, from 1 and with no gaps.
pub type TrainNumber = Int

pub const no_train: TrainNumber = 0

pub type CarId = u32
pub data Place { car: CarId, offset: Offset }

// A car, and its position in the order of all cars: first by train, and then by `serial`.
data CoupledCar {
  body: Car,
  train: TrainNumber = no_train,
  serial: Int = 0,
  remembered: RememberedSet = RememberedSet {},
  wanted_at: Size = 0,  // Its position in its train's `wanted_cars`, while it's there.
}

// The objects of one car that have been referred to from behind it. Neither list has one twice.
pub data RememberedSet {
  leaving: List<ObjectId> = [],  // These are wanted by a later train or a root.
  staying: List<ObjectId> = [],  // These are wanted by a later car of the same train.
}

data Train {
  cars: Deque<CarId> = Deque(),
  object_count: Size = 0,
  wanted_cars: List<CarId> = [],  // Those that have objects that are leaving, in no order.
}

pub type Trains {
  pub readonly car_size: CarSize,
  pub readonly oldest: TrainNumber = 1,

  // There are always at least two, so that new objects never prolong the oldest train.
  trains: Deque<Train> = Deque.of([Train {}, Train {}]),
  cars: List<CoupledCar> = [],
  scrap: Deque<CarId> = Deque(),  // The cars of a dropped train that haven't been recycled yet.
  spare: List<CarId> = [],
  last_serial: Int = 0,
  pub readonly object_count: Size = 0,
}

pub fn Trains.new(car_size: CarSize) -> Trains { Trains { car_size } }

pub fn Trains.newest(self) -> TrainNumber { @oldest + @trains.size - 1 }

pub fn Trains.car_count(self) -> Size { @cars.size - @spare.size }

pub fn Trains.body(self, car: CarId) -> edit Car { @cars[car].body }

pub fn Trains.train_of(self, car: CarId) -> TrainNumber { @cars[car].train }

pub fn Trains.is_behind(self, car: CarId, other: CarId) -> Bool {
  (@cars[car].train, @cars[car].serial) > (@cars[other].train, @cars[other].serial)
}

pub fn Trains.remembered(self, car: CarId) -> read RememberedSet { @cars[car].remembered }

// Adds an object to its car's remembered set.
pub fn Trains.remember(edit self, car: CarId, id: ObjectId, wanted_by: TrainNumber) {
  train = @train_of(car)
  if wanted_by == train {
    @cars[car].remembered.staying.push(id)
  } else {
    if @cars[car].remembered.leaving.is_empty() { @list_as_wanted(car) }
    @cars[car].remembered.leaving.push(id)
  }
}

pub fn Trains.take_leaving(edit self, car: CarId) -> ObjectId? {
  id = try @cars[car].remembered.leaving.pop()
  if @cars[car].remembered.leaving.is_empty() { @unlist_as_wanted(car) }
  id
}

pub fn Trains.take_staying(edit self, car: CarId) -> ObjectId? {
  @cars[car].remembered.staying.pop()
}

// A car of the oldest train that has an object that's leaving. If there's none, the train is dead.
pub fn Trains.wanted_car(self) -> CarId? { @train(@oldest).wanted_cars.last() }

fn Trains.list_as_wanted(edit self, car: CarId) {
  train = @train_of(car)
  @cars[car].wanted_at = @train(train).wanted_cars.size
  @train(train).wanted_cars.push(car)
}

fn Trains.unlist_as_wanted(edit self, car: CarId) {
  (train, at) = (@train_of(car), @cars[car].wanted_at)
  @train(train).wanted_cars.swap_remove(at)
  if @train(train).wanted_cars.get(at) is some(swapped) { @cars[swapped].wanted_at = at }
}

fn Trains.train(self, number: TrainNumber) -> edit Train { @trains[number - @oldest] }

// Adds a blank object to the newest train.
pub fn Trains.add(edit self, id: ObjectId, link_count: Size, content_size: Size) -> Place {
  size = object_size(link_count, content_size)
  car = @board(@open_train(size), size)
  Place { car, offset: @cars[car].body.add(id, link_count, content_size) }
}

// Moves an object of the oldest train to the back of `train`.
pub fn Trains.move(edit self, from: Place, train: TrainNumber) -> Place {
  @leave_oldest(1)
  car = @board(train, @body(from.car).size_of(from.offset))
  offset = @cars.edit_two(from.car, car, (source, destination) => {
    source.body.move_to(from.offset, edit destination.body)
  })

  Place { car, offset }
}

// Returns the newest train, after starting another if that one is long enough already.
fn Trains.open_train(edit self, size: Int) -> TrainNumber {
  is_long = @train(@newest()).cars.size * cars_per_newest_train_car > @car_count()
  if is_long and @last_car_with_room(@newest(), size) is none { @trains.push_back(Train {}) }
  @newest()
}

// Counts one more object in a train, and returns the car that it has to go in.
fn Trains.board(edit self, train: TrainNumber, size: Int) -> CarId {
  @train(train).object_count += 1
  @object_count += 1
  @last_car_with_room(train, size) else { @couple_car(train) }
}

fn Trains.leave_oldest(edit self, count: Size) {
  @train(@oldest).object_count -= count
  @object_count -= count
}

fn Trains.last_car_with_room(self, train: TrainNumber, size: Int) -> CarId? {
  car = try @train(train).cars.last()
  if @cars[car].body.room() >= size { car } else { none }
}

fn Trains.couple_car(edit self, train: TrainNumber) -> CarId {
  car = @spare.pop() else { @build_car() }
  @last_serial += 1
  @cars[car].train = train
  @cars[car].serial = @last_serial
  @train(train).cars.push_back(car)
  car
}

fn Trains.build_car(edit self) -> CarId {
  @cars.push(CoupledCar { body: Car.new(@car_size) })
  u32(@cars.size - 1)
}

// Takes the first car off the oldest train, so that nothing more boards it. It keeps its position
// in the order of cars until it's passed to `recycle_uncoupled`.
pub fn Trains.uncouple_oldest_car(edit self) -> CarId {
  @train(@oldest).cars.pop_front() else panic("a train that's wanted has a car")
}

// Makes the car a spare, and calls `discard` with each object that was left in it.
pub fn Trains.recycle_uncoupled(edit self, car: CarId, discard: fn(ObjectId)) {
  var count = 0
  @recycle(car, id => {
    discard(id)
    count += 1
  })

  @leave_oldest(count)
}

// Turns the oldest train into scrap, without looking at any of its cars.
pub fn Trains.drop_oldest(edit self) {
  require not @has_scrap()

  train = @trains.pop_front() else panic("there are always two trains")
  @oldest += 1
  @object_count -= train.object_count
  @scrap = take train.cars
  if @trains.size < 2 { @trains.push_back(Train {}) }
}

pub fn Trains.has_scrap(self) -> Bool { not @scrap.is_empty() }

// Makes one car of the dropped train a spare, and calls `discard` with each of its objects.
pub fn Trains.recycle_scrap(edit self, discard: fn(ObjectId)) {
  @recycle(@scrap.pop_front() else panic("the caller checks that there is scrap"), discard)
}

fn Trains.recycle(edit self, car: CarId, discard: fn(ObjectId)) {
  @cars[car].body.clear(discard)

  // A dropped train has no objects that are leaving, but its cars may still want each other's.
  @cars[car].remembered.staying.clear()
  @spare.push(car)
}
