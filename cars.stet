// A car is a fixed-size run of bytes, in which objects are laid end to end:
//
//     | id: u32 | link count: u32 | content size: u32 | links: u32 each | contents |
//
// A link holds its target's id, which stays the same when the target moves.
//
// All the cars share one list. That makes an object's place a single number, and a list that large
// gets huge pages, which makes it much quicker to read at random.

pub const header_size = 12
pub const link_size = 4

// Most objects are within these limits. It's quicker to copy this much of each, and some of what
// follows it, than to branch on its size.
pub const small_size = 128
pub const few_links = 8

const cache_line = 64

// How far ahead of itself a walk through a car prefetches.
const lookahead = 12 * cache_line

const link_count_at = 4
const content_size_at = 8

// A list that's made of zeros takes no memory until it's written, but one that grows does. So a
// yard of huge cars starts with as many as it takes to collect a world that doesn't fill one.
const huge_car_size = 1 << 20
const first_huge_cars = 3

// Steps give back about as many cars as they take, so a few spares are enough for any world.
const cars_per_spare = 8
const max_spares = 16

// An object's position in the handle table.
pub type ObjectId = u32

// Stands for an empty link, and in a header for an object that has moved out.
pub const no_object: ObjectId = 0

// A position among the bytes of all the cars. No machine gives a program more than 256 TiB.
pub type Address = Int where 0 <= it < 1 << 48

// A car has room for at least a header, and each of its objects' counts fits in 32 bits.
pub type CarSize = Int where header_size <= it <= 0xffff_ffff

// The part of a car that objects have been put in.
pub data Car { start: Address, end: Address }

pub const no_car = Car { start: 0, end: 0 }

pub type Cars {
  pub readonly car_size: CarSize,
  bytes: List<u8> = [],
  built: Size = 0,
  spare: List<Address> = [],
}

pub fn object_size(link_count: Size, content_size: Size) -> Int {
  header_size + link_count * link_size + content_size
}

pub fn Cars.new(car_size: CarSize) -> Cars { Cars { car_size } }

pub fn Cars.in_use(self) -> Size { @built - @spare.size }

pub fn Cars.take_empty(edit self) -> Car {
  start = @spare.pop() else { @build() }
  Car { start, end: start }
}

pub fn Cars.give_back(edit self, car: Car) { @spare.push(car.start) }

// Builds cars ahead of need, so that steps seldom have to wait for memory.
pub fn Cars.stock_spares(edit self) {
  while @spare.size < min(@in_use() / cars_per_spare, max_spares) {
    start = @build()
    @spare.push(start)
  }
}

fn Cars.build(edit self) -> Address {
  if @built == 0 and @car_size >= huge_car_size {
    @bytes = List.filled(first_huge_cars * @car_size, 0)
  }

  @built += 1
  @bytes.grow_to(@built * @car_size, 0)
  (@built - 1) * @car_size
}

// Writes an object whose links are empty and whose contents are zero.
pub fn Cars.write_blank(edit self, at: Address, id: ObjectId, link_count: u32, content_size: u32) {
  edit object = @bytes[at..at + object_size(link_count, content_size)]
  object.fill(0)
  object.store_le32(0, id)
  object.store_le32(link_count_at, link_count)
  object.store_le32(content_size_at, content_size)
}

pub fn Cars.copy_object(edit self, from: Address, to: Address, size: Size) {
  @bytes.copy_items(from, to, size)
}

pub inline fn Cars.can_copy_small(self, from: Address, to: Int) -> Bool {
  from <= @bytes.size - small_size and 0 <= to <= @bytes.size - small_size
}

// Copies a small object, and overwrites what follows its new place, up to `small_size` in all.
pub inline fn Cars.copy_small(edit self, from: Address, to: Address) {
  for offset in 0..small_size by 32 { @bytes.copy32(from + offset, to + offset) }
}

// Notes that an object has moved out. Its sizes stay behind, so that `each_object` can step over
// the gap.
pub fn Cars.vacate(edit self, at: Address) { @bytes.store_le32(at, no_object) }

pub inline fn Cars.prefetch_small(self, at: Int) {
  for offset in 0..small_size by cache_line { @bytes.prefetch(at + offset) }
}

pub fn Cars.prefetch_all(self, car: Car) {
  for at in car.start..car.end by cache_line { @bytes.prefetch(at) }
}

pub fn Cars.id(self, at: Address) -> ObjectId { @bytes.load_le32(at) }

// An object's id, its number of links and its size.
pub inline fn Cars.header(self, at: Address) -> (ObjectId, u32, Size) {
  header = @bytes[at..at + header_size]
  link_count = header.load_le32(link_count_at)
  (header.load_le32(0), link_count, object_size(link_count, header.load_le32(content_size_at)))
}

pub fn Cars.links(self, at: Address, link_count: u32) -> [u8] {
  @bytes[link_at(at, 0)..link_at(at, link_count)]
}

// A small object's links, and whatever follows them.
pub inline fn Cars.first_links(self, at: Address) -> [u8] {
  @bytes[link_at(at, 0)..link_at(at, few_links)]
}

// Calls `visit` with each object that's still in the car.
pub fn Cars.each_object(self, car: Car, visit: fn(ObjectId, Address)) {
  var at: Address = car.start
  while at < car.end {
    @bytes.prefetch(at + lookahead)
    (id, _, size) = @header(at)
    if id != no_object { visit(id, at) }
    at += size
  }
}

pub fn Cars.size_of(self, at: Address) -> Int { object_size(@link_count(at), @content_size(at)) }

pub fn Cars.link_count(self, at: Address) -> u32 { @bytes.load_le32(at + link_count_at) }

pub fn Cars.content_size(self, at: Address) -> u32 { @bytes.load_le32(at + content_size_at) }

pub fn Cars.link(self, at: Address, index: Size) -> ObjectId {
  @bytes.load_le32(link_at(at, index))
}

pub fn Cars.set_link(edit self, at: Address, index: Size, target: ObjectId) {
  @bytes.store_le32(link_at(at, index), target)
}

// The caller gives the counts, since it can usually get them without waiting for the header.
pub fn Cars.contents(self, at: Address, link_count: u32, content_size: u32) -> edit [u8] {
  start = link_at(at, link_count)
  @bytes[start..start + content_size]
}

fn link_at(at: Address, index: Size) -> Int { at + header_size + index * link_size }
