// A car is a fixed-size run of bytes, in which objects are laid end to end:
//
//     | id: u32 | link count: u32 | cargo size: u32 | links: u32 each | cargo |
//
// A link holds its target's id, which stays the same when the target moves. The cargo is the game's
// contents, followed by any weak links (weak.stet). A car doesn't tell those apart.
//
// Each car has a list of its own, which never grows. One list for them all would be quicker to
// read, but whichever call outgrew it might have to copy the whole world.

pub const header_size = 12
pub const link_size = 4

// Most objects are within these limits. It's quicker to copy this much of each, and some of what
// follows it, than to branch on its size.
pub const small_size = 128
pub const few_links = 8

const cache_line = 64

// How far ahead of itself a walk through a car prefetches.
const lookahead = 12 * cache_line

const link_count_at = 4
const cargo_size_at = 8

// Steps give back about as many cars as they take, so a few spares are enough for any world.
const cars_per_spare = 8
pub const max_spares = 16

// An object's position in the handle table.
pub type ObjectId = u32

// Stands for an empty link, and in a header for an object that has moved out.
pub const no_object: ObjectId = 0

// Cars are numbered in the order that they were first built.
pub type CarNumber = Size

// A car's number, above just enough bits for an offset in that car. No machine gives a program the
// memory to run out of these.
pub type Address = Int where 0 <= it < 1 << 48

// A car has room for at least a header, and each of its objects' counts fits in 32 bits.
pub type CarSize = Int where header_size <= it <= 0xffff_ffff

pub type OffsetBits = Int where 0 <= it <= 32

// The part of a car that objects have been put in.
pub data Car { start: Address, end: Address }

pub const no_car = Car { start: 0, end: 0 }

pub type Cars {
  pub readonly car_size: CarSize,
  pub readonly offset_bits: OffsetBits,
  offset_mask: u32,
  pub readonly bodies: List<List<u8>> = [],
  pub readonly spare: List<Address> = [],

  // The cars whose bytes `trim` has let go. `build` uses their numbers before any new one.
  pub readonly dismantled: List<CarNumber> = [],
}
  claim @offset_mask == (1 << @offset_bits) - 1 and @car_size <= 1 << @offset_bits
  claim every at, number in @dismantled {
    number < @bodies.size
      and @bodies[number].size == 0
      and every earlier in 0..at { @dismantled[earlier] != number }
  }

pub fn object_size(link_count: Size, cargo_size: Size) -> Int {
  header_size + link_count * link_size + cargo_size
}

pub fn Cars.new(car_size: CarSize) -> Cars {
  claim result.car_size == car_size and result.bodies == [] and result.spare == []
  claim result.dismantled == []

  offset_bits: OffsetBits = u32(car_size - 1).bit_width()
  Cars { car_size, offset_bits, offset_mask: u32((1 << offset_bits) - 1) }
}

pub fn Cars.in_use(self) -> Size { @bodies.size - @spare.size - @dismantled.size }

pub fn Cars.bytes_in_bodies(self) -> Int { (@in_use() + @spare.size) * @car_size }

pub fn Cars.take_empty(edit self) -> Car {
  claim @keeps_bodies(old self) and result.end == result.start
  claim if (old self).is_stocked() {
    @is_stocked()
      and @offset_of(result.start) == 0
      and @is_in_use(@number_of(result.start))
      and not (old self).is_in_use(@number_of(result.start))
      and @uses_all_of(old self)
  }

  start = @spare.pop() else { @build() }
  Car { start, end: start }
}

pub fn Cars.give_back(edit self, car: Car) {
  claim @keeps_bodies(old self)
  claim if (old self).is_stocked()
      and @offset_of(car.start) == 0
      and (old self).is_in_use(@number_of(car.start)) {
    @is_stocked()
  }

  claim every number: CarNumber {
    @is_in_use(number) == ((old self).is_in_use(number) and number != @number_of(car.start))
  }

  @spare.push(car.start)
}

// Builds cars ahead of need, so that steps seldom have to wait for memory.
pub fn Cars.stock_spares(edit self) {
  claim @keeps_bodies(old self) and @uses_all_of(old self)
  claim if (old self).is_stocked() { @is_stocked() }

  while @spare.size < @spares_wanted() {
    start = @build()
    @spare.push(start)
  }
}

// Lets go of the bytes of any more spares than `stock_spares` would build.
pub fn Cars.trim(edit self) {
  claim @spare.size <= max_spares and @has_only_dismantled(old self)
  claim if (old self).is_stocked() { @is_stocked() }

  wanted = @spares_wanted()
  while @spare.size > wanted {
    number = @number(@spare.remove(@spare.size - 1))
    if @bodies[number].is_empty() { panic("a spare car has its bytes") }
    @bodies[number] = []
    @dismantled.push(number)
  }
}

fn Cars.spares_wanted(self) -> Size { min(@in_use() / cars_per_spare, max_spares) }

fn Cars.build(edit self) -> Address {
  spec number_used = (old @dismantled).last() else (old @bodies).size

  claim @number_of(result) == number_used and @offset_of(result) == 0

  claim @keeps_bodies(old self) and @spare == old @spare
  claim @bodies.size == max((old @bodies).size, number_used + 1)
    and @bodies[number_used].size == @car_size
  claim @dismantled == (old @dismantled)[..max((old @dismantled).size - 1, 0)]
  claim every other, body in old @bodies { other == number_used or @bodies[other] == body }

  number = @dismantled.pop() else @bodies.size
  if number == @bodies.size { @bodies.push([]) }
  @bodies[number] = List.filled(@car_size, 0)
  number << @offset_bits
}

pub fn Cars.number(self, at: Address) -> CarNumber {
  claim result == @number_of(at)

  at >> @offset_bits
}

pub fn Cars.offset(self, at: Address) -> Size {
  claim result == @offset_of(at)

  u32.wrap(at) & @offset_mask
}

// All the bytes of the car that an address is in.
pub inline fn Cars.body(self, at: Address) -> edit [u8] { @bodies[@number(at)] }

// The bytes from an address to the end of its car.
inline fn Cars.bytes_from(self, at: Address) -> edit [u8] { @body(at)[@offset(at)..] }

pub inline fn Cars.bytes_in(self, car: Car) -> [u8] {
  if car.start < car.end { @bytes_from(car.start)[..car.end - car.start] } else { [] }
}

// Writes an object whose links are empty and whose cargo is zero.
pub fn Cars.write_blank(edit self, at: Address, id: ObjectId, link_count: u32, cargo_size: u32) {
  spec number = (old self).number_of(at)
  spec offset = (old self).offset_of(at)

  claim @differs_only_in(old self, at, object_size(link_count, cargo_size))
  claim has_header(@bodies[number], offset, id, link_count, cargo_size)
  claim every byte in offset + header_size..offset + object_size(link_count, cargo_size) {
    @bodies[number][byte] == 0
  }

  edit object = @bytes_from(at)[..object_size(link_count, cargo_size)]
  object.fill(0)
  object.store_le32(0, id)
  object.store_le32(link_count_at, link_count)
  object.store_le32(cargo_size_at, cargo_size)
}

// Copies an object to another car.
pub fn Cars.copy_object(edit self, from: Address, to: Address, size: Size) {
  claim @differs_only_in(old self, to, size) and @number_of(from) != @number_of(to)
  claim is_copy(
    @bodies[@number_of(to)],
    @offset_of(to),
    @bodies[@number_of(from)],
    @offset_of(from),
    size,
  )

  (source_at, target_at) = (@offset(from), @offset(to))
  @bodies.edit_two(@number(from), @number(to), (source, target) => {
    target[target_at..target_at + size].copy_from(source[source_at..source_at + size])
  })
}

// Lets `fill` write the rest of a car from `at` on, while it reads any of the others. A loop in it
// can then find its cars once, and not for each object.
pub inline fn Cars.fill_from(edit self, at: Address, fill: fn(edit [u8], Cars)) {
  number = @number(at)
  var body = @bodies[number].take()
  fill(edit body[@offset(at)..], self)
  @bodies[number] = body
}

// Notes that an object has moved out. Its sizes stay behind, so that `each_object` can step over
// the gap.
pub fn Cars.vacate(edit self, at: Address) {
  claim @differs_only_in(old self, at, 4)

  @bytes_from(at).store_le32(0, no_object)
}

pub inline fn Cars.prefetch_object(self, at: Address) { prefetch_small(@body(at), @offset(at)) }

pub inline fn prefetch_small(bytes: [u8], at: Int) {
  for offset in 0..small_size by cache_line { bytes.prefetch(at + offset) }
}

pub fn Cars.prefetch_all(self, car: Car) {
  bytes = @bytes_in(car)
  for at in 0..bytes.size by cache_line { bytes.prefetch(at) }
}

pub fn Cars.id(self, at: Address) -> ObjectId { @bytes_from(at).load_le32(0) }

// An object's id, its number of links and its size.
pub inline fn Cars.header(self, at: Address) -> (ObjectId, u32, Size) {
  read_header(@bytes_from(at))
}

pub inline fn read_header(object: [u8]) -> (ObjectId, u32, Size) {
  claim object.size >= header_size
  claim has_header(object, 0, result.0, result.1, result.2 - header_size - result.1 * link_size)

  header = object[..header_size]
  link_count = header.load_le32(link_count_at)
  (header.load_le32(0), link_count, object_size(link_count, header.load_le32(cargo_size_at)))
}

pub fn Cars.links(self, at: Address, link_count: u32) -> [u8] {
  @body(at)[link_at(@offset(at), 0)..link_at(@offset(at), link_count)]
}

// A small object's links, and whatever follows them.
pub inline fn first_links(object: [u8]) -> [u8] { object[link_at(0, 0)..link_at(0, few_links)] }

// Calls `visit` with the id and the address of each object that's still in the car. The address is
// a plain Int, since a closure's invariant can name no other kind of parameter.
pub fn Cars.each_object(self, car: Car, visit: fn(ObjectId, Int)) {
  bytes = @bytes_in(car)
  var offset = 0
  while offset < bytes.size {
    bytes.prefetch(offset + lookahead)
    (id, _, size) = read_header(bytes[offset..])
    if id != no_object { visit(id, car.start + offset) }
    offset += size
  }
}

pub fn Cars.size_of(self, at: Address) -> Int { object_size(@link_count(at), @cargo_size(at)) }

pub fn Cars.link_count(self, at: Address) -> u32 { @bytes_from(at).load_le32(link_count_at) }

pub fn Cars.cargo_size(self, at: Address) -> u32 { @bytes_from(at).load_le32(cargo_size_at) }

pub inline fn Cars.link(self, at: Address, index: Size) -> ObjectId {
  @body(at).load_le32(link_at(@offset(at), index))
}

pub inline fn Cars.set_link(edit self, at: Address, index: Size, target: ObjectId) {
  spec number = (old self).number_of(at)
  spec start = (old self).offset_of(at) + header_size + index * link_size

  claim @has_shape_of(old self) and differ_only_in(@bodies, old @bodies, number, start, link_size)
  claim word(@bodies[number], start) == target

  offset = link_at(@offset(at), index)
  @body(at).store_le32(offset, target)
}

// The caller gives the counts, since it can usually get them without waiting for the header.
pub inline fn Cars.cargo(self, at: Address, link_count: u32, cargo_size: u32) -> edit [u8] {
  start = link_at(@offset(at), link_count)
  @body(at)[start..start + cargo_size]
}

fn link_at(offset: Size, index: Size) -> Int { offset + header_size + index * link_size }

// The targets of the first `count` links in these bytes.
pub spec fn targets_in(links: [u8], count: Int) -> [ObjectId] {
  opaque

  require 0 <= count * link_size <= links.size

  claim result.size == count
  claim every index in 0..count { result[index] == word(links, index * link_size) }

  range_list(0, count).map(index => word(links, index * link_size))
}

// The little-endian u32 at an offset.
pub spec fn word(bytes: [u8], at: Int) -> u32 {
  if not 0 <= at <= bytes.size - 4 { return 0 }
  u32(bytes[at] + bytes[at + 1] * 0x100 + bytes[at + 2] * 0x1_0000 + bytes[at + 3] * 0x100_0000)
}

pub spec fn has_header(body: [u8], at: Int, id: Int, link_count: Int, cargo_size: Int) -> Bool {
  word(body, at) == id
    and word(body, at + link_count_at) == link_count
    and word(body, at + cargo_size_at) == cargo_size
}

// Whether the `size` bytes from `at` on are the same as those of `source` from `source_at` on.
pub spec fn is_copy(bytes: [u8], at: Int, source: [u8], source_at: Int, size: Int) -> Bool {
  0 <= at <= at + size <= bytes.size
    and 0 <= source_at <= source.size - size
    and bytes[at..at + size] == source[source_at..source_at + size]
}

pub spec fn Cars.number_of(self, at: Int) -> CarNumber { high_part(at, @offset_bits) }

pub spec fn Cars.offset_of(self, at: Int) -> Size { low_part(at, @offset_bits) }

pub spec fn high_part(at: Int, bits: OffsetBits) -> Size {
  opaque
  if 0 <= at < 1 << 48 { at >> bits } else { 0 }
}

pub spec fn low_part(at: Int, bits: OffsetBits) -> Size {
  opaque
  at.floor_mod(1 << bits)
}

// Moving along a car never carries into its number.
pub proof fn stays_in_car(cars: Cars, start: Address, at: Address) {
  spec offset = cars.offset_of(start) + at - start

  require start <= at, offset < cars.car_size

  claim cars.number_of(at) == cars.number_of(start) and cars.offset_of(at) == offset
}

pub spec fn Cars.is_in_use(self, number: CarNumber) -> Bool {
  @is_built(number) and every start in @spare { @number_of(start) != number }
}

pub spec fn Cars.is_built(self, number: CarNumber) -> Bool {
  number < @bodies.size and @bodies[number].size > 0
}

// Whether every car has all of its bytes or none, and the spares are different cars that have them.
pub spec fn Cars.is_stocked(self) -> Bool {
  (every body in @bodies { body.size == @car_size or body.size == 0 })
    and every at, start in @spare {
      @offset_of(start) == 0
        and @is_built(@number_of(start))
        and every earlier in 0..at { @number_of(@spare[earlier]) != @number_of(start) }
    }
}

pub spec fn Cars.uses_all_of(self, before: Cars) -> Bool {
  every number: CarNumber { not before.is_in_use(number) or @is_in_use(number) }
}

// Whether no byte has changed since `before`, though cars may have been built.
pub spec fn Cars.keeps_bodies(self, before: Cars) -> Bool {
  @car_size == before.car_size
    and @offset_bits == before.offset_bits
    and @bodies.size >= before.bodies.size
    and every number, body in before.bodies { body.size == 0 or @bodies[number] == body }
}

// Whether nothing has changed since `before` but that spares have been dismantled.
pub spec fn Cars.has_only_dismantled(self, before: Cars) -> Bool {
  @car_size == before.car_size
    and @offset_bits == before.offset_bits
    and @bodies.size == before.bodies.size
    and @spare.size + @dismantled.size == before.spare.size + before.dismantled.size
    and @spare.size <= before.spare.size
    and @spare == before.spare[..@spare.size]
    and every number: CarNumber {
      not before.is_in_use(number) or @bodies[number] == before.bodies[number]
    }
}

// Whether nothing has changed since `before` but the `size` bytes from `at` on.
pub spec fn Cars.differs_only_in(self, before: Cars, at: Address, size: Int) -> Bool {
  @has_shape_of(before)
    and differ_only_in(@bodies, before.bodies, @number_of(at), @offset_of(at), size)
}

// Whether nothing has changed since `before` but bytes.
pub spec fn Cars.has_shape_of(self, before: Cars) -> Bool {
  @car_size == before.car_size
    and @offset_bits == before.offset_bits
    and @spare == before.spare
    and @dismantled == before.dismantled
    and @bodies.size == before.bodies.size
    and every number, body in @bodies { body.size == before.bodies[number].size }
}

pub spec fn differ_only_in(
  bodies: [List<u8>],
  before: [List<u8>],
  number: CarNumber,
  offset: Int,
  size: Int,
) -> Bool {
  bodies.size >= before.size
    and number < bodies.size
    and 0 <= offset <= bodies[number].size - size
    and every other, body in before {
      (bodies[other].size == body.size or body.size == 0) and every at, byte in body {
        (other == number and offset <= at < offset + size) or bodies[other][at] == byte
      }
    }
}
