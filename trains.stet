// Keeps cars in order, in trains that are themselves in order. Objects only ever join a train at
// its back.

import ./cars { Address, Car, CarSize, Cars, no_car }
import ./couplings { Couplings, Line }
import ./marks { Track, max_trains, track_after, track_count }

// The newest train is closed to new objects once it has this share of all the cars. A dead cycle is
// copied once for each train that it spans, so a large world needs longer trains and not more.
const cars_per_newest_train_car = 12

// Trains are numbered in the order that they were made, with no gaps.
pub type TrainNumber = Int

data Train {
  line: Line = Line.new(),

  // The car at the back, which objects are joining, and where its room runs out, or 0 for no car.
  // Its coupling shows it as empty until it's closed.
  open_car: Car = no_car,
  limit: Address = 0,

  object_count: Size = 0,
}

pub type Trains {
  pub cars: Cars,
  couplings: Couplings = Couplings.new(),
  pub readonly oldest: TrainNumber = 0,

  // There are always at least two, so that new objects never prolong the oldest train.
  train_count: Int = 2,

  // The track before the oldest train's has the cars of a dropped train, until they're recycled.
  tracks: [Train; track_count] = [Train {}; track_count],
  pub readonly scrap_track: Track = track_count - 1,
  pub readonly has_scrap: Bool = false,
  pub readonly object_count: Size = 0,
}

pub fn Trains.new(car_size: CarSize) -> Trains { Trains { cars: Cars.new(car_size) } }

pub fn Trains.newest(self) -> TrainNumber { @oldest + @train_count - 1 }

pub fn Trains.oldest_track(self) -> Track { track_after(0, @oldest) }

pub fn Trains.newest_track(self) -> Track { track_after(0, @newest()) }

// Makes room for a new object in the newest train.
pub fn Trains.add(edit self, size: Size) -> Address {
  if not @tracks[@newest_track()].has_room(size) {
    if @needs_new_train() { @train_count += 1 }
    @couple_car(@newest_track())
    @cars.stock_spares()
  }

  @object_count += 1
  @board(@newest_track(), size)
}

// Moves an object of the oldest train to the back of the train on `track`.
pub fn Trains.move(edit self, from: Address, size: Size, track: Track) -> Address {
  @tracks[@oldest_track()].object_count -= 1
  to = @board(track, size)
  @cars.copy_object(from, to, size)
  to
}

// Notes that an object has moved out of a car that's still in the oldest train. The car is given
// back with its last object, or the heap would grow by a car for each one that left that way.
pub fn Trains.vacate(edit self, at: Address, size: Size) {
  @cars.vacate(at)
  (number, track) = (@cars.number(at), @oldest_track())
  open_car = @tracks[track].open_car
  is_open = @tracks[track].limit != 0 and @cars.number(open_car.start) == number
  car = if is_open { open_car } else { @couplings.car(number) }
  if @couplings.vacate(number, size) == car.end - car.start {
    if is_open { @close(track) }
    @cars.give_back(@couplings.uncouple(edit @tracks[track].line, number))
  }
}

// Where the free part of a train's last car starts and ends.
pub fn Trains.room(self, track: Track) -> (Address, Address) {
  (@tracks[track].open_car.end, @tracks[track].limit)
}

// Notes that objects of the oldest train were copied into the first `size` bytes of that room.
pub fn Trains.count_moved(edit self, track: Track, count: Size, size: Size) {
  @tracks[@oldest_track()].object_count -= count
  @tracks[track].object_count += count
  @tracks[track].open_car.end += size
}

// Notes that an object of the oldest train was reclaimed.
pub fn Trains.count_reclaimed(edit self) {
  @tracks[@oldest_track()].object_count -= 1
  @object_count -= 1
}

fn Trains.needs_new_train(self) -> Bool {
  is_long = @tracks[@newest_track()].line.size * cars_per_newest_train_car > @cars.in_use()
  is_long and @train_count < max_trains
}

// Counts one more object in a train, and returns where it has to go.
inline fn Trains.board(edit self, track: Track, size: Size) -> Address {
  if not @tracks[track].has_room(size) { @couple_car(track) }

  edit train = @tracks[track]
  train.object_count += 1
  replace(edit train.open_car.end, train.open_car.end + size)
}

fn Trains.couple_car(edit self, track: Track) {
  @close(track)
  edit train = @tracks[track]
  train.open_car = @cars.take_empty()
  train.limit = train.open_car.start + @cars.car_size
  @couplings.couple(edit train.line, @cars.number(train.open_car.start), train.open_car)
}

// Stops objects from joining a train's last car.
fn Trains.close(edit self, track: Track) {
  edit train = @tracks[track]
  if train.limit != 0 {
    @couplings.car(@cars.number(train.open_car.start)) = train.open_car
  }

  (train.open_car, train.limit) = (no_car, 0)
}

// Takes the first car off the oldest train, so that nothing more boards it.
pub fn Trains.uncouple_oldest_car(edit self) -> Car {
  track = @oldest_track()
  if @tracks[track].line.size == 1 { @close(track) }
  first = @tracks[track].line.first else panic("a train that's wanted has a car")
  @couplings.uncouple(edit @tracks[track].line, first)
}

// The car that's likely to be uncoupled next.
pub fn Trains.next_car(self) -> Car {
  if @tracks[@oldest_track()].line.first is some(first) { @couplings.car(first) } else { no_car }
}

// Turns the oldest train into scrap, without looking at any of its cars.
pub fn Trains.drop_oldest(edit self) {
  require not @has_scrap

  @scrap_track = @oldest_track()
  @close(@scrap_track)
  edit train = @tracks[@scrap_track]
  @has_scrap = train.line.size > 0
  @object_count -= replace(edit train.object_count, 0)
  @oldest += 1
  @train_count = max(@train_count - 1, 2)
}

// Takes one car off the dropped train.
pub fn Trains.uncouple_scrap(edit self) -> Car {
  edit scrap = @tracks[@scrap_track].line
  first = scrap.first else panic("the caller checks that there is scrap")
  @has_scrap = scrap.size > 1
  @couplings.uncouple(edit scrap, first)
}

fn Train.has_room(self, size: Size) -> Bool { @open_car.end + size <= @limit }
