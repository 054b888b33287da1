// The game that the yard is tuned for, written as any caller would write it. Unlike the demo's
// world, its objects differ in size, and its players leave short-lived objects behind them.
import railyard { Handle, Yard }
import random

const items_per_room = 4
const kind_count = 8
const effects_per_player = 2

// The links of each sort of object. A room's items and a player's effects follow its other links.
const room_city = 0
const room_next = 1
const room_previous = 2
const room_owner = 3
const room_items = 4
const owner_home = 0
const item_room = 0
const item_owner = 1
const item_kind = 2
const player_room = 0
const player_effects = 1
const effect_room = 0
const effect_player = 1

pub type Count = Int where 1 <= it

// A trade changes six links and a move changes one, so a tick changes about 4,000.
pub data Load {
  cities: Count = 100,
  rooms_per_city: Count = 500,
  players: Count = 300,
  trades_per_tick: Size = 616,
  effects_per_tick: Size = 200,
}

pub type Game {
  pub yard: Yard,
  load: Load,
  rng: random.Rng,
  ticks: Int = 0,
  effects: Int = 0,

  // A digest of what the game has read. It doesn't depend on when anything is collected.
  pub readonly digest: u64 = 0,

  // These are the roots.
  kinds: List<Handle> = [],
  cities: List<Handle> = [],
  players: List<Handle> = [],
}

pub fn Game.new(take yard: Yard, load: Load, seed: Int) -> Game {
  var game = Game { yard, load, rng: random.new(seed) }
  for _ in 0..kind_count { game.kinds.push(game.create_root(links: 0)) }
  for _ in 0..load.cities { game.cities.push(game.found_city()) }
  for _ in 0..load.players {
    player = game.create_root(links: player_effects + effects_per_player)
    game.yard.set_link(player, player_room, game.any_room(game.any_city()))
    game.players.push(player)
  }

  game
}

// Plays one tick, apart from the collector's steps.
pub fn Game.tick(edit self) {
  @ticks += 1
  for at in 0..@players.size { @move(@players[at]) }
  for _ in 0..@load.trades_per_tick { @trade() }
  for _ in 0..@load.effects_per_tick { @leave_effect() }
  if @ticks % 10 == 0 {
    at = @rng.below(@cities.size)
    @yard.remove_root(@cities[at])
    @cities[at] = @found_city()
  }
}

// A player usually walks to the next room, and sometimes travels to another city.
fn Game.move(edit self, player: Handle) {
  room = if @rng.below(8) == 0 {
    @any_room(@any_city())
  } else {
    @follow(@follow(player, player_room), room_next)
  }

  @yard.set_link(player, player_room, room)
  @digest +%= @value(room)
}

// Swaps two items, within a city or between two, and changes what each is worth.
fn Game.trade(edit self) {
  city = @any_city()
  other_city = if @rng.below(2) == 0 { city } else { @any_city() }
  (here, there) = (@any_room(city), @any_room(other_city))
  shelf = room_items + @rng.below(items_per_room)
  (sold, bought) = (@follow(here, shelf), @follow(there, shelf))
  @shelve(sold, there, shelf)
  @shelve(bought, here, shelf)

  price = @value(sold) +% @value(bought)
  @yard.contents(sold).store_le64(0, price)
  @yard.contents(bought).store_le64(0, price >> 1)
  @digest +%= price
}

// Makes a small object, which takes the place of the one that its player made a few ticks ago.
fn Game.leave_effect(edit self) {
  player = @players[@effects % @players.size]
  slot = player_effects + @effects / @players.size % effects_per_player
  @effects += 1
  effect = @yard.create(links: 2, bytes: 8)
  @yard.set_link(effect, effect_room, @follow(player, player_room))
  @yard.set_link(effect, effect_player, player)
  @yard.set_link(player, slot, effect)
}

fn Game.found_city(edit self) -> Handle {
  room_count = @load.rooms_per_city
  city = @create_root(links: room_count)
  for number in 0..room_count { @yard.set_link(city, number, @build_room()) }
  for number in 0..room_count {
    (room, next) = (@follow(city, number), @follow(city, (number + 1) % room_count))
    @yard.set_link(room, room_city, city)
    @yard.set_link(room, room_next, next)
    @yard.set_link(next, room_previous, room)
  }

  city
}

fn Game.build_room(edit self) -> Handle {
  room = @create(links: room_items + items_per_room)
  owner = @create(links: 1)
  @yard.set_link(room, room_owner, owner)
  @yard.set_link(owner, owner_home, room)
  for shelf in room_items..room_items + items_per_room {
    item = @create(links: 3)
    @yard.set_link(item, item_kind, @kinds[@rng.below(kind_count)])
    @shelve(item, room, shelf)
  }

  room
}

fn Game.shelve(edit self, item: Handle, room: Handle, shelf: Int) {
  @yard.set_link(room, shelf, item)
  @yard.set_link(item, item_room, room)
  @yard.set_link(item, item_owner, @follow(room, room_owner))
}

// Makes an object with 8 to 64 bytes of contents, which start with its value.
fn Game.create(edit self, links: Size) -> Handle {
  object = @yard.create(links, bytes: 8 + @rng.below(57))
  value = @rng.next()
  @yard.contents(object).store_le64(0, value)
  object
}

fn Game.create_root(edit self, links: Size) -> Handle {
  object = @create(links)
  @yard.add_root(object)
  object
}

fn Game.any_city(edit self) -> Handle { @cities[@rng.below(@cities.size)] }

fn Game.any_room(edit self, city: Handle) -> Handle {
  number = @rng.below(@load.rooms_per_city)
  @follow(city, number)
}

fn Game.value(self, object: Handle) -> u64 { @yard.contents(object).load_le64(0) }

fn Game.follow(self, source: Handle, index: Int) -> Handle {
  @yard.link(source, index) else panic("this game follows no empty link")
}
