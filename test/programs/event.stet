// A town of 30,000 rooms holds an event that needs 2,970,000 more, and then the yard is trimmed.
// test/trim.sh weighs what it holds afterwards. `main` holds a second event, and prints how many
// microseconds each step then takes, one to a line.
import railyard { Handle, Yard }
import random

pub const town_size = 30_000
pub const event_size = 2_970_000
const step_count = 40_000

pub type Ring { pub readonly rooms: List<Handle> }

pub fn Ring.new(
  edit yard: Yard,
  size: Size,
  is_watched: Bool = false,
  is_scattered: Bool = false,
) -> Ring {
  var rooms = List.filled_by(size, _ => yard.create(links: 3, bytes: 16)), rng = random.new(1)
  if is_scattered { rng.shuffle(edit rooms) }
  for number, room in rooms {
    yard.contents(room).store_le64(0, u64(number))
    yard.set_link(room, 0, rooms[(number + 1) % size])
    if is_watched { yard.watch(room, number) }
  }

  yard.add_root(rooms[0])
  Ring { rooms }
}

pub fn Ring.abandon(self, edit yard: Yard) {
  yard.remove_root(@rooms[0])
  yard.collect_all()
}

pub fn Ring.check_is_intact(self, yard: Yard) {
  for number, room in @rooms {
    is_intact = yard.contents(room).load_le64(0) == number
      and yard.link(room, 0) == @rooms[(number + 1) % @rooms.size]

    if not is_intact { panic("a live room was damaged") }
  }
}

fn Ring.check_notices(self, edit yard: Yard) {
  var is_noticed = List.filled(@rooms.size, false)
  while yard.take_notice() is some(notice) {
    if @rooms.get(notice.tag) != notice.handle { panic("a notice isn't a room's own") }
    if replace(edit is_noticed[notice.tag], true) { panic("a room gave two notices") }
  }

  if is_noticed.has(false) { panic("a room gave no notice") }
}

type World { yard: Yard, town: Ring, event: Ring }

// The event is over and has been collected.
fn World.new(is_watched: Bool = false, is_event_first: Bool = false) -> World {
  var yard = Yard.new()
  first = Ring.new(edit yard, if is_event_first { event_size } else { town_size }, is_watched)
  second = Ring.new(edit yard, if is_event_first { town_size } else { event_size }, is_watched)
  (town, event) = if is_event_first { (second, first) } else { (first, second) }
  yard.collect_all()
  event.abandon(edit yard)
  World { yard, town, event }
}

fn World.trim(edit self) {
  @yard.trim()
  if @yard.object_count() != town_size or @yard.car_count() != 74 { panic("the counts are wrong") }
  @town.check_is_intact(@yard)
}

// The town's watches have to have lasted too.
fn World.check_town_gives_notices(self) {
  var yard = copy @yard
  @town.abandon(edit yard)
  @town.check_notices(edit yard)
}

pub type Case = unwatched | notices_taken | notices_waiting | event_first | town_abandoned_too

fn trimmed_yard(case: Case) -> Yard {
  var world = World.new(
    is_watched: case is :notices_taken | :notices_waiting,
    is_event_first: case is :event_first | :town_abandoned_too,
  )

  if case == :notices_taken { world.event.check_notices(edit world.yard) }
  world.trim()
  match case {
    :unwatched | :event_first => {}
    :notices_taken => world.check_town_gives_notices()
    :notices_waiting => {
      world.event.check_notices(edit world.yard)
      world.trim()
      world.check_town_gives_notices()
    }
    :town_abandoned_too => {
      world.town.abandon(edit world.yard)
      world.yard.trim()
    }
  }

  take world.yard
}

pub fn hold_with_ballast(case: Case, ballast_size: Size) {
  add_ballast(trimmed_yard(case), ballast_size)
}

// With enough ballast, the heap is at its peak at the end, and the rest of that peak is what the
// yard holds.
pub fn add_ballast(yard: Yard, ballast_size: Size) {
  ballast = List.filled(ballast_size, u8(0))
  if ballast[yard.car_count()] > yard.object_count() { panic("this only keeps both alive") }
}

fn main() {
  var world = World.new()
  world.trim()
  second_event = Ring.new(edit world.yard, event_size)
  times = List.filled_by(step_count, _ => {
    start = Clock.monotonic()
    world.yard.step()
    Clock.monotonic() - start
  })

  if world.yard.object_count() != town_size + event_size { panic("the count is wrong") }
  world.town.check_is_intact(world.yard)
  second_event.check_is_intact(world.yard)
  if world.event.rooms.any(room => world.yard.has(room)) { panic("an old room came back") }
  for time in times { Console.print("{time.micros()}") }
}
