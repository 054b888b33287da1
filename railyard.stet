// A managed heap for a game's world, collected by the train algorithm one small car at a time.

pub module

part collector, promises, soundness, proofs/steps

import ./barrier { Barrier }
import ./cars {
  Address, Car, CarNumber, ObjectId, few_links, header_size, no_car, no_object, object_size,
  small_size,
}
import ./handles { HandleTable, Slot }
import ./images
import ./marks { Bin, Mark, Track, bin_count, not_leaving }
import ./plan { Plan, Seat }
import ./runtime_memory
import ./trains { Trains }
import ./watches
import ./weak

pub type Handle = handles.Handle

// The `handle` of a watched object that has been reclaimed, and its last `tag`.
pub type Notice = watches.Notice

// The number of bytes in a car, from 12 to 2^32 - 1.
pub type CarSize = cars.CarSize

pub const default_car_size = 16 * 1024

// Why a call was refused. A call that's refused changes nothing.
pub type Refusal =
  | reclaimed
  | no_such_link(index: Int, link_count: Int)
  | too_large(size: Int, car_size: Int)
  | out_of_handles
  | not_a_root
  | not_watched

pub Refusal is Shown {
  fn text(self) -> Text {
    match self {
      :reclaimed => "the object has been reclaimed"
      :no_such_link(index, link_count) => "there's no link {index} in an object with {link_count}"
      :too_large(size, car_size) => "an object of {size} bytes exceeds the car_size of {car_size}"
      :out_of_handles => "the yard has no handles left"
      :not_a_root => "the object isn't a root"
      :not_watched => "the object isn't watched"
    }
  }
}

// A heap of objects. Each has a fixed number of links to other objects, of weak links, and of bytes
// of contents.
pub type Yard {
  objects: HandleTable,
  trains: Trains,
  barrier: Barrier = Barrier.new(),
  siding: Siding = Siding {},

  // An object's first root is in its mark, and any more are counted here.
  extra_roots: Map<ObjectId, Int> = Map(),

  // The collection that new objects have called for, in bytes. A step pays off one car's size.
  debt: Int = 0,

  // Whether a step has left the oldest train with nothing that's wanted from outside it.
  has_oldest_died: Bool = false,

  // These are only for proofs, and plan.stet says what they mean.
  seats: ProofOnly<List<Seat>> = proof_only([Seat {}]),
  passed: ProofOnly<Size> = proof_only(0),
}
  // A call that's refused changes nothing.
  claim every pub method except [contents] {
    if fails { identical(self, old self) }
  }
  claim every pub method except [contents] { @car_size() == (old self).car_size() }
  // Only creating and collecting change what's owed.
  claim every pub method except [contents, create, step, collect_all] { @debt == old @debt }
  // promises.stet proves these two for a write to `contents` too.
  claim every pub method except [contents, watch, unwatch, take_notice] {
    if (old self).is_sound() {
      every notice: Notice { @owed(notice) == (old self).owed(notice) }
    }
  }
  claim every pub method except [contents] {
    if (old self).is_sound() { @is_sound() }
  }

// Each object has to fit in one car. For a world of a million objects or more, use at least 4 KiB.
// Smaller cars make most steps shorter, but each has a record of 100 to 200 bytes that `trim`
// keeps, and the step that doubles a list of those gets longer. README.md has measurements.
pub fn Yard.new(car_size: CarSize = default_car_size) -> Yard {
  claim result.is_sound() and result.car_size() == car_size and result.debt == 0
  claim every handle: Handle { not result.has(handle) }
  claim every notice: Notice { result.owed(notice) == 0 }

  Yard { objects: HandleTable.new(), trains: Trains.new(car_size) }
}

// Makes an object whose links are empty and whose contents are zero. In its car it takes 12 bytes,
// 4 more for each link, and its contents. Any weak links take 8 bytes each, and 4 for their count.
// To keep it, link to it or root it before the next step.
pub fn Yard.create(edit self, links: Size = 0, bytes: Size = 0, weak_links: Size = 0) -> Handle
    fails Refusal {
  spec needed = 12 + 4 * links + bytes + if weak_links > 0 { 4 + 8 * weak_links } else { 0 }

  claim if needed > (old self).car_size() {
    fails :too_large(_, _)
  } else if (old @objects).next_id() is none {
    fails :out_of_handles
  } else {
    succeeds
  }

  claim if succeeds { @debt == old @debt + 12 * needed }

  // It takes the lowest vacant slot, or one at most 1,024 above it.
  claim if succeeds {
    (old @objects).is_vacant(handles.id_in(result))
      and every id in 1..handles.id_in(result) - 1024 { not (old @objects).is_vacant(id) }
  }

  // The handle is new, its object is blank, and no other object changes or comes back.
  claim if succeeds and (old self).is_sound() {
    (old self).id_of(result) is none
      and not (old self).is_gone(result)
      and @id_of(result) is not none
      and @root_count(result) == 0
      and @seat_of(result).links.size == links
      and (every index in 0..links { @leads_to(result, index, none) })
      and @bytes_of(result).size == bytes
      and (every byte in @bytes_of(result) { byte == 0 })
      and @weak_targets(result).size == weak_links
      and (every target in @weak_targets(result) { target is none })
  }

  claim if succeeds and (old self).is_sound() {
    every other: Handle {
      other == result or (@leaves_alone(old self, other) and @keeps_roots(old self, other))
    }
  }

  size = object_size(links, bytes) + weak.size(weak_links)
  if size > @car_size() { fail :too_large(size, @car_size()) }
  id = @objects.next_id() else fail :out_of_handles
  @debt += size * steps_per_new_car
  at = @trains.add(size)
  spec boarded = @trains
  cargo_size = u32(bytes + weak.size(weak_links))
  @trains.cars.write_blank(at, id, u32(links), cargo_size)
  if weak_links > 0 {
    weak.set_count(edit @trains.cars.cargo(at, u32(links), cargo_size), u32(weak_links))
  }

  @barrier.add(id, @trains.newest_track(), @object_count())
  handle = @objects.add(at, @trains.newest_track(), u32(links), cargo_size, weak_links > 0)
  spec seat = Seat {
    is_taken: true,
    track: @trains.newest_track(),
    car: @trains.cars.number_of(at),
    offset: @trains.cars.offset_of(at),
    size,
    links: range_list(0, links).map(_ => no_object),
    has_weak_links: weak_links > 0,
  }

  @seats = proof_only(plan.with_seat(@seats, id, seat))
  proof if (old self).is_sound() {
    cars_are_in_trains(old self)
    trains.bytes_dont_matter(boarded, @trains)
    trains.trains_are_in_order(boarded)
    plan.adding_is_sound((old self).plan(), @plan(), id, seat)
    prove images.spells(@trains.cars.bodies[seat.car], seat.offset, id, seat)
    images.own_write_keeps_objects(
      @trains.cars.bodies,
      @seats,
      old @trains.cars.bodies,
      old @seats,
      id,
      seat.offset,
      size,
    )
    prove @id_of(handle) == id and @cargo_of(handle).size == cargo_size
    weak.new_cargo_is_blank(@cargo_of(handle), bytes, weak_links)
    prove every other: Handle { other == handle or @id_of(other) == (old self).id_of(other) }
    prove every other: Handle {
      other == handle or @cargo_of(other) == (old self).cargo_of(other)
    }

    prove every other: Handle { other == handle or @leaves_alone(old self, other) } by {
      if (old self).id_of(other) is some(its) { no_link_dangles(old self, its) }
    }
  }

  handle
}

// Whether the object is still there. An unreachable one is until a step reclaims it, and until then
// it can be linked or rooted again, with all that it leads to.
pub fn Yard.has(self, handle: Handle) -> Bool {
  claim if @is_sound() { result == (@id_of(handle) is not none) }

  @find(handle) is not none
}

// The object's own bytes and not a copy, so they can be changed in place.
pub inline fn Yard.contents(self, handle: Handle) -> edit [u8] fails Refusal {
  slot = @objects.slot(@resolve(handle))
  size = slot.content_size() else @read_content_size(slot)

  // The contents are at the start of the cargo.
  @trains.cars.cargo(slot.address(), slot.link_count, size)
}

pub fn Yard.link_count(self, handle: Handle) -> Size fails Refusal {
  claim if @has(handle) { succeeds } else { fails :reclaimed }
  claim if succeeds and @is_sound() { result == @seat_of(handle).links.size } by {
    object_is_sound(self, @id_of(handle) else never)
  }

  @objects.slot(@resolve(handle)).link_count
}

// Follows a link, or returns none if it's empty.
pub inline fn Yard.link(self, source: Handle, index: Int) -> Handle? fails Refusal {
  claim if not @has(source) {
    fails :reclaimed
  } else if not @has_link(source, index) {
    fails :no_such_link(_, _)
  } else {
    succeeds
  }

  claim if succeeds and @is_sound() { @leads_to(source, index, result) }

  id = @resolve_with_link(source, index)
  target = @trains.cars.link(@objects.slot(id).address(), index)
  proof if @is_sound() {
    object_is_sound(self, id)
    prove target == @seats[id].links[index]
    no_link_dangles(self, id)
  }

  if target == no_object { none } else { @objects.handle(target) }
}

// Points a link at `target`, or empties it if that's none.
pub inline fn Yard.set_link(edit self, source: Handle, index: Int, target: Handle?) fails Refusal {
  claim if (old self).has(source) and not (old self).has_link(source, index) {
    fails :no_such_link(_, _)
  } else if (old self).has(source) and (old self).has(target else source) {
    succeeds
  } else {
    fails :reclaimed
  }

  // That link changes, and nothing else does.
  claim if succeeds and (old self).is_sound() {
    @leads_to(source, index, target) and @has_relinked(old self, source, index)
  }

  source_id = @resolve_with_link(source, index)
  id = if target is some(handle) { @resolve(handle) } else { no_object }
  @write_link(source_id, index, id)
}

inline fn Yard.write_link(edit self, source_id: ObjectId, index: Size, id: ObjectId) {
  spec is_ready = (old self).is_sound()
    and (old self).plan().is_present(source_id)
    and index < (old @objects).slot(source_id).link_count
    and (id == no_object or (old self).plan().is_present(id))

  claim if is_ready { @is_sound() and @seats[source_id].links.get(index) == id }
  claim if is_ready {
    every source: Handle {
      (old self).id_of(source) != source_id or @has_relinked(old self, source, index)
    }
  }

  slot = @objects.slot(source_id)
  (at, track) = (slot.address(), slot.track())
  @trains.cars.set_link(at, index, id)
  @barrier.remember_link(track, id)
  @seats = proof_only(plan.relinked(@seats, source_id, index, id))
  proof if is_ready {
    seat = @seats[source_id]
    object_is_sound(old self, source_id)
    trains.bytes_dont_matter(old @trains, @trains)
    plan.noting_is_sound((old self).plan(), @barrier, track, [id])
    plan.linking_is_sound(
      Plan { ..(old self).plan(), barrier: @barrier },
      @plan(),
      source_id,
      index,
      id,
    )
    images.own_write_keeps_objects(
      @trains.cars.bodies,
      @seats,
      old @trains.cars.bodies,
      old @seats,
      source_id,
      seat.offset + header_size + index * cars.link_size,
      cars.link_size,
    )
    prove every other: Handle {
      @id_of(other) == (old self).id_of(other) and @keeps_roots(old self, other)
    }

    prove images.cargo(images.image(@trains.cars.bodies, seat), seat.links.size)
      == images.cargo(images.image(old @trains.cars.bodies, seat), seat.links.size)
  }
}

pub fn Yard.weak_link_count(self, handle: Handle) -> Size fails Refusal {
  claim if @has(handle) { succeeds } else { fails :reclaimed }
  claim if succeeds and @is_sound() { result == @weak_targets(handle).size } by {
    object_is_sound(self, @id_of(handle) else never)
  }

  @count_weak_links(@objects.slot(@resolve(handle)))
}

// Follows a weak link, or returns none if it's empty or its target has been reclaimed.
pub fn Yard.weak_link(self, source: Handle, index: Int) -> Handle? fails Refusal {
  claim if not @has(source) {
    fails :reclaimed
  } else if @is_sound() {
    if @has_weak_link(source, index) { succeeds } else { fails :no_such_link(_, _) }
  }

  // It gives what it was set to for just as long as that's there, and never anything else.
  claim if succeeds and @is_sound() {
    result == if @weak_targets(source)[index] is some(set) and @has(set) { set } else { none }
  }

  proof if @is_sound() and @id_of(source) is some(id) { object_is_sound(self, id) }
  slot = @objects.slot(@resolve_with_weak_link(source, index))
  target = try weak.target(@cargo(slot), index)
  if @has(target) { target } else { none }
}

// Points a weak link at `target`, or empties it if that's none. The barrier isn't told, so this
// neither keeps the target alive nor puts off its reclamation.
pub fn Yard.set_weak_link(edit self, source: Handle, index: Int, target: Handle?) fails Refusal {
  claim if (old self).is_sound() {
    if (old self).has(source) and not (old self).has_weak_link(source, index) {
      fails :no_such_link(_, _)
    } else if (old self).has(source) and (old self).has(target else source) {
      succeeds
    } else {
      fails :reclaimed
    }
  }

  // That weak link changes, and nothing else does.
  claim if succeeds and (old self).is_sound() {
    @weak_targets(source) == (old self).weak_targets(source).with_item_at(index, target)
      and @has_relinked_weakly(old self, source)
  }

  proof if @is_sound() and @id_of(source) is some(id) { object_is_sound(self, id) }
  slot = @objects.slot(@resolve_with_weak_link(source, index))
  if target is some(handle) and not @has(handle) { fail :reclaimed }
  weak.set_target(edit @cargo(slot), index, target)
  proof if (old self).is_sound() { cargo_write_is_sound(old self, self, source) }
}

// Keeps an object alive, along with all that its links lead to. Roots are counted, so an object
// that was added twice has to be removed twice.
pub fn Yard.add_root(edit self, handle: Handle) fails Refusal {
  claim if (old self).has(handle) { succeeds } else { fails :reclaimed }
  claim if succeeds and (old self).is_sound() {
    @root_count(handle) == (old self).root_count(handle) + 1
      and @is_root(handle)
      and @has_rerooted(old self, handle)
  }

  id = @resolve(handle)
  if marks.is_root(@barrier.mark(id)) {
    @extra_roots[id] = (@extra_roots.get(id) else 0) + 1
  } else {
    @barrier.add_root(id)
  }

  proof if (old self).is_sound() and not (old self).is_root(handle) {
    mark = marks.with_root((old @barrier).marks[id])
    plan.rooting_is_sound((old self).plan(), (old @barrier).with_mark(id, mark), @plan(), id, mark)
  }
}

pub fn Yard.remove_root(edit self, handle: Handle) fails Refusal {
  claim if (old self).has(handle) { succeeds or fails :not_a_root } else { fails :reclaimed }
  claim if (old self).is_sound() {
    succeeds == (old self).is_root(handle) and @has_rerooted(old self, handle)
  }

  claim if succeeds and (old self).is_sound() {
    @root_count(handle) == (old self).root_count(handle) - 1
  }

  id = @resolve(handle)
  if not marks.is_root(@barrier.mark(id)) { fail :not_a_root }
  match @extra_roots.get(id) {
    none => @barrier.remove_root(id)
    some(1) => _ = @extra_roots.swap_remove(id)
    some(count) => @extra_roots[id] = count - 1
  }

  proof if (old self).is_sound() and not (old @extra_roots).has(id) {
    plan.rooting_is_sound((old self).plan(), @barrier, @plan(), id, @barrier.marks[id])
  }
}

// Asks for a notice with this tag when the object is reclaimed, in place of any earlier tag. That
// neither keeps the object alive nor puts off its reclamation.
pub fn Yard.watch(edit self, handle: Handle, tag: Int) fails Refusal {
  claim if (old self).has(handle) { succeeds } else { fails :reclaimed }

  // The object is to give one notice, which has this tag. No other object's notices change.
  claim if succeeds and (old self).is_sound() {
    @has_only_rewatched(old self) and every notice: Notice {
      @owed(notice)
        == if notice.handle == handle { Int(notice.tag == tag) } else { (old self).owed(notice) }
    }
  }

  if not @has(handle) { fail :reclaimed }
  @objects.watch(handle, tag)
  proof if (old self).is_sound() { watching_is_sound(old self, self) }
}

// Cancels the notice of an object that's still there.
pub fn Yard.unwatch(edit self, handle: Handle) fails Refusal {
  claim if not (old self).has(handle) {
    fails :reclaimed
  } else if (old self).is_watched(handle) {
    succeeds
  } else {
    fails :not_watched
  }

  claim if succeeds and (old self).is_sound() {
    @has_only_rewatched(old self) and every notice: Notice {
      @owed(notice) == if notice.handle == handle { 0 } else { (old self).owed(notice) }
    }
  }

  proof handles.notices_follow_slots(@objects)
  id = @resolve(handle)
  if not @objects.watches.has(id) { fail :not_watched }
  @objects.unwatch(id)
  proof if (old self).is_sound() { watching_is_sound(old self, self) }
}

// Gives the next notice, or none if none is ready. Those of an earlier step come first. A dropped
// train's are made ready a car at a time, by the steps that recycle its cars.
pub fn Yard.take_notice(edit self) -> Notice? {
  claim result == (old self).ready_notices().first()

  // Only a notice that's owed is given, and only once its object is gone. It's then paid off.
  claim if result is some(notice) { (old self).owed(notice) > 0 and not @has(notice.handle) }
  claim every notice: Notice {
    @owed(notice) == (old self).owed(notice) - Int(result == notice)
  }

  claim if (old self).is_sound() { @has_only_rewatched(old self) }

  next = @objects.take_notice()
  proof if (old self).is_sound() { watching_is_sound(old self, self) }
  next
}

// Lets go of the memory that's being kept for reuse. It's no collection, and later steps do just
// what they would have. Its time grows with the world. Call it once the world has shrunk, since
// calling it on a timer makes a steady server larger. It needs room for copies of the tables that
// it keeps, and at most 64 MB more.
pub fn Yard.trim(edit self) {
  // Every object is as it was, with its roots, and none comes back. Notices keep their order.
  claim if (old self).is_sound() {
    every handle: Handle {
      @leaves_alone(old self, handle) and @keeps_roots(old self, handle)
    }
  }

  claim @ready_notices() == (old self).ready_notices()
  claim @object_count() == (old self).object_count()
    and @car_count() == (old self).car_count()
    and @steps_due() == (old self).steps_due()

  // There are only a few spare cars, and no slot after the last that holds an object.
  claim @trains.cars.spare.size <= 16
  claim @objects.size() == 1 or @objects.is_taken(@objects.size() - 1)

  @flush()
  spec flushed = self
  held = @bytes_in_cars_and_slots()
  @objects.trim()

  // allow(slow-guard): it looks at each mark that goes just once.
  @barrier.trim(@objects.size(), @object_count())
  @seats = proof_only(@seats[..min(@seats.size, @objects.size())])

  // The cars go after the tables, since Stet's runtime then gives more back to the system.
  @trains.trim()
  @siding = Siding {}
  @extra_roots.shrink_to_fit()
  runtime_memory.return_to_system(held - @bytes_in_cars_and_slots())
  proof if (old self).is_sound() {
    prove flushed.is_sound()
    prove every handle: Handle {
      flushed.leaves_alone(old self, handle) and flushed.keeps_roots(old self, handle)
    }

    trimming_is_sound(flushed, self)
  }
}

fn Yard.bytes_in_cars_and_slots(self) -> Int {
  @trains.cars.bytes_in_bodies() + @objects.bytes_in_slots() + @barrier.bytes_in_marks()
}

// The number of objects that haven't been reclaimed, whether or not they're reachable.
pub fn Yard.object_count(self) -> Size { @trains.object_count }

// The number of cars in use.
pub fn Yard.car_count(self) -> Size { @trains.cars.in_use() }

fn Yard.car_size(self) -> CarSize { @trains.cars.car_size }

// A dropped train's objects keep their handles until their cars are recycled. They have to vanish
// together, or the game could revive one whose neighbours had already gone.
inline fn Yard.find(self, handle: Handle) -> ObjectId? {
  claim if @is_sound() and @is_gone(handle) { result is none }
  claim if @is_sound() { result == @id_of(handle) } by { cars_are_in_trains(self) }

  id = try @objects.find(handle)
  if @trains.has_scrap and @objects.slot(id).track() == @trains.scrap_track { none } else { id }
}

inline fn Yard.resolve(self, handle: Handle) -> ObjectId fails Refusal {
  @find(handle) else fail :reclaimed
}

// The id of an object, which has to have a link with that index.
inline fn Yard.resolve_with_link(self, handle: Handle, index: Int) -> ObjectId fails Refusal {
  id = @resolve(handle)
  link_count = @objects.slot(id).link_count
  if not 0 <= index < link_count { fail :no_such_link(index, link_count) }
  id
}

inline fn Yard.resolve_with_weak_link(self, handle: Handle, index: Int) -> ObjectId fails Refusal {
  id = @resolve(handle)
  link_count = @count_weak_links(@objects.slot(id))
  if not 0 <= index < link_count { fail :no_such_link(index, link_count) }
  id
}

// An object's contents, followed by any weak links.
inline fn Yard.cargo(self, slot: Slot) -> edit [u8] {
  @trains.cars.cargo(slot.address(), slot.link_count, @trains.cars.cargo_size(slot.address()))
}

inline fn Yard.count_weak_links(self, slot: Slot) -> u32 {
  if slot.has_weak_links() { weak.count(@cargo(slot)) } else { 0 }
}

// The size of an object's contents, for when its slot doesn't have that.
fn Yard.read_content_size(self, slot: Slot) -> u32 {
  u32(if slot.has_weak_links() { weak.content_size(@cargo(slot)) } else { @cargo(slot).size })
}

spec fn Yard.has_link(self, source: Handle, index: Int) -> Bool {
  @find(source) is some(id) and 0 <= index < @objects.slot(id).link_count
}

spec fn Yard.has_weak_link(self, source: Handle, index: Int) -> Bool {
  0 <= index < @weak_targets(source).size
}
