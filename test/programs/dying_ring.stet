// Abandons a huge ring whose rooms are all watched, and which a crowd of players remember by weak
// links. It prints how many microseconds each step then takes, one to a line, and checks the
// outcome.
import railyard { Handle, Yard }

const room_count = 3_000_000
const player_count = 300_000
const step_count = 40_000

type World { yard: Yard, rooms: List<Handle>, players: List<Handle> }

fn World.new() -> World {
  var yard = Yard.new()
  rooms = List.filled_by(room_count, _ => yard.create(links: 3, bytes: 16))
  for number, room in rooms {
    yard.set_link(room, 0, rooms[(number + 1) % room_count])
    yard.watch(room, number)
  }

  yard.add_root(rooms[0])
  players = List.filled_by(player_count, _ => yard.create(weak_links: 1))
  for player in players {
    yard.add_root(player)
    yard.set_weak_link(player, 0, rooms[0])
  }

  World { yard, rooms, players }
}

fn World.check_ring_is_gone(self) {
  if @rooms.any(room => @yard.has(room)) { panic("a room is still there") }
  if @players.any(player => @yard.weak_link(player, 0) is not none) {
    panic("a weak link isn't empty")
  }
}

fn World.check_notices(edit self) {
  var is_noticed = List.filled(room_count, false)
  while @yard.take_notice() is some(notice) {
    if @rooms.get(notice.tag) != notice.handle { panic("a notice isn't a room's own") }
    if replace(edit is_noticed[notice.tag], true) { panic("a room gave two notices") }
  }

  if is_noticed.has(false) { panic("a room gave no notice") }
}

fn main() {
  var world = World.new()
  world.yard.collect_all()
  world.yard.remove_root(world.rooms[0])
  times = List.filled_by(step_count, _ => {
    start = Clock.monotonic()
    world.yard.step()
    Clock.monotonic() - start
  })

  world.check_ring_is_gone()

  // These take slots that the rooms had, while the rooms' notices are waiting.
  for _ in 0..1000 { world.yard.add_root(world.yard.create()) }
  world.check_notices()
  world.check_ring_is_gone()
  for time in times { Console.print("{time.micros()}") }
}
