// A made-up world. A city lists its rooms, which form a ring. Each room has an owner and some
// items, and they all point back. Every item also points to one of a few kinds, which makes those
// popular.
import railyard { Handle, Yard }
import random

const items_per_room = 4
const kind_count = 8
const player_count = 200

// The links of each sort of object. A room's items follow its other links.
const room_city = 0
const room_next = 1
const room_previous = 2
const room_owner = 3
const room_items = 4
const owner_home = 0
const item_room = 0
const item_owner = 1
const item_kind = 2
const player_room = 0

// A room, its owner and its items each hold the room's address, for `is_intact` to compare.
const address_size = 8

pub type Count = Int where 1 <= it

pub type World {
  pub yard: Yard = Yard.new(),
  pub readonly link_updates: Int = 0,
  rng: random.Rng,
  rooms_per_city: Count,
  last_address: u64 = 0,

  // These are the roots.
  kinds: List<Handle> = [],
  cities: List<Handle> = [],
  players: List<Handle> = [],
}

pub fn World.new(city_count: Count, rooms_per_city: Count, seed: Int) -> World {
  var world = World { rng: random.new(seed), rooms_per_city }
  for _ in 0..kind_count { world.kinds.push(world.create_root(links: 0)) }
  for _ in 0..city_count { world.cities.push(world.found_city()) }
  for _ in 0..player_count { world.players.push(world.create_root(links: 1)) }
  world.move_players()
  world
}

// The number of objects that the roots lead to, once the players have left any abandoned city.
pub fn World.live_objects(self) -> Int {
  kind_count + player_count + @cities.size * (1 + @rooms_per_city * (2 + items_per_room))
}

pub fn World.move_players(edit self) {
  for at in 0..@players.size { @set_link(@players[at], player_room, @random_room()) }
}

// Swaps two items, which are usually in different cities.
pub fn World.trade(edit self) {
  (here, there) = (@random_room(), @random_room())
  shelf = room_items + @rng.below(items_per_room)
  (sold, bought) = (@follow(here, shelf), @follow(there, shelf))
  @shelve(sold, there, shelf)
  @shelve(bought, here, shelf)
}

// Founds a city in place of another, and returns the one that's abandoned, with its links
// untouched.
pub fn World.resettle(edit self) -> Handle {
  at = @rng.below(@cities.size)
  abandoned = @cities[at]
  @yard.remove_root(abandoned)
  @cities[at] = @found_city()
  abandoned
}

fn World.found_city(edit self) -> Handle {
  city = @create_root(links: @rooms_per_city)
  for number in 0..@rooms_per_city { @set_link(city, number, @build_room()) }
  for number in 0..@rooms_per_city {
    (room, next) = (@follow(city, number), @follow(city, (number + 1) % @rooms_per_city))
    @set_link(room, room_city, city)
    @set_link(room, room_next, next)
    @set_link(next, room_previous, room)
  }

  city
}

fn World.build_room(edit self) -> Handle {
  room = @yard.create(links: room_items + items_per_room, bytes: address_size)
  owner = @yard.create(links: 1, bytes: address_size)
  @last_address += 1
  for object in [room, owner] { @yard.contents(object).store_le64(0, @last_address) }
  @set_link(room, room_owner, owner)
  @set_link(owner, owner_home, room)
  for shelf in room_items..room_items + items_per_room {
    item = @yard.create(links: 3, bytes: address_size)
    @set_link(item, item_kind, @kinds[@rng.below(kind_count)])
    @shelve(item, room, shelf)
  }

  room
}

fn World.shelve(edit self, item: Handle, room: Handle, shelf: Int) {
  @set_link(room, shelf, item)
  @set_link(item, item_room, room)
  @set_link(item, item_owner, @follow(room, room_owner))
  address = @address(room)
  @yard.contents(item).store_le64(0, address)
}

// Whether every link and address in the living cities is as it should be.
pub fn World.is_intact(self) -> Bool {
  for city in @cities {
    for number in 0..@rooms_per_city {
      (room, next) = (@follow(city, number), @follow(city, (number + 1) % @rooms_per_city))
      is_in_ring = @follow(room, room_next) == next and @follow(next, room_previous) == room
      if not (is_in_ring and @follow(room, room_city) == city and @is_furnished(room)) {
        return false
      }
    }
  }

  true
}

fn World.is_furnished(self, room: Handle) -> Bool {
  owner = @follow(room, room_owner)
  for shelf in room_items..room_items + items_per_room {
    item = @follow(room, shelf)
    if @follow(item, item_room) != room or @follow(item, item_owner) != owner { return false }
    if @address(item) != @address(room) or not @kinds.has(@follow(item, item_kind)) { return false }
  }

  @follow(owner, owner_home) == room and @address(owner) == @address(room)
}

fn World.create_root(edit self, links: Size) -> Handle {
  object = @yard.create(links)
  @yard.add_root(object)
  object
}

fn World.random_room(edit self) -> Handle {
  city = @cities[@rng.below(@cities.size)]
  number = @rng.below(@rooms_per_city)
  @follow(city, number)
}

fn World.address(self, object: Handle) -> u64 { @yard.contents(object).load_le64(0) }

fn World.follow(self, source: Handle, index: Int) -> Handle {
  @yard.link(source, index) else panic("this world leaves no link empty")
}

fn World.set_link(edit self, source: Handle, index: Int, target: Handle) {
  @yard.set_link(source, index, target)
  @link_updates += 1
}
