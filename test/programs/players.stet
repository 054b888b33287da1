// Players come and go while a town holds an event, and then the yard is trimmed. test/players.sh
// and test/turnover.sh weigh what it holds afterwards. `main` plays the game that never calls
// `collect_all`, and prints how many microseconds each of its steps takes, one to a line.
import railyard { Handle, Yard }
import ./event { Ring, event_size, town_size }

const tick_count = 100_000

// The players are in the order that they joined, and the first `left` of them have left.
type Server { yard: Yard, town: Ring, event: Ring, players: List<Handle> = [], left: Size = 0 }

fn Server.new(player_count: Size, is_scattered: Bool = false) -> Server {
  var yard = Yard.new()
  town = Ring.new(edit yard, town_size)
  rooms = Ring.new(edit yard, event_size, is_scattered: is_scattered)
  var server = Server { yard, town, event: rooms }
  for _ in 0..player_count { server.join() }
  server
}

fn Server.join(edit self) {
  player = @yard.create(links: 3, bytes: 16)
  @yard.add_root(player)
  @players.push(player)
}

fn Server.leave(edit self) {
  @yard.remove_root(@players[@left])
  @left += 1
}

// Replaces the oldest player on each tick, and returns the time of each step.
fn Server.play(edit self) -> List<Duration> {
  var times = List<Duration>()
  for _ in 0..tick_count {
    @leave()
    @join()
    for _ in 0..@yard.steps_due() {
      start = Clock.monotonic()
      @yard.step()
      times.push(Clock.monotonic() - start)
    }
  }

  times
}

fn Server.check_survivors(self) {
  @town.check_is_intact(@yard)
  if @event.rooms.any(room => @yard.has(room)) { panic("a room of the event is still there") }
  if not @players[@left..].all(player => @yard.has(player)) { panic("a player was lost") }
}

fn Server.check_all_who_left_are_gone(self) {
  if @players[..@left].any(player => @yard.has(player)) { panic("a player who left is there") }
  if @yard.object_count() != town_size + @players.size - @left { panic("the count is wrong") }
}

pub type Case =
  | joined_after
  | joined_after_scattered
  | stayed
  | replaced_once
  | replaced_often
  | never_collected

fn trimmed_yard(case: Case) -> Yard {
  (during, after) = match case {
    :joined_after => (0, 1000)
    :joined_after_scattered => (0, 1)
    :stayed | :replaced_once => (1, 0)
    :replaced_often | :never_collected => (100, 0)
  }

  var server = Server.new(during, is_scattered: case == :joined_after_scattered)
  if case != :never_collected { server.yard.collect_all() }
  server.yard.remove_root(server.event.rooms[0])
  if case != :never_collected { server.yard.collect_all() }
  for _ in 0..after { server.join() }
  match case {
    :joined_after | :joined_after_scattered | :stayed => {}
    :replaced_once => {
      server.yard.trim()
      server.leave()
      server.yard.collect_all()
      server.join()
    }
    :replaced_often => {
      server.yard.trim()
      _ = server.play()
      server.yard.collect_all()
    }
    :never_collected => _ = server.play()
  }

  server.yard.trim()
  server.check_survivors()
  if case != :never_collected { server.check_all_who_left_are_gone() }
  take server.yard
}

pub fn hold_with_ballast(case: Case, ballast_size: Size) {
  event.add_ballast(trimmed_yard(case), ballast_size)
}

fn main() {
  var server = Server.new(player_count: 100)
  server.yard.remove_root(server.event.rooms[0])
  times = server.play()
  server.check_survivors()
  for time in times { Console.print("{time.micros()}") }
}
