// The rules that make collection safe, stated on a plan of the yard: where each object sits, what
// it links to, and what the barrier knows of that. None of this is compiled. The lemmas in the
// parts show that each thing which the game or a step can do keeps the rules.

part proofs/game, proofs/moves, proofs/reclaiming

import ./barrier { Barrier }
import ./cars { Address, CarNumber, ObjectId, OffsetBits, header_size, link_size, no_object }
import ./handles { Handle, HandleTable }
import ./marks { Mark, Track, max_trains }
import ./trains { Berth, Berths, rank }

// Where the object with an id is, if there is one.
pub spec data Seat {
  is_taken: Bool = false,
  track: Track = 0,
  car: CarNumber = 0,
  offset: Int = 0,
  size: Int = 0,
  links: List<ObjectId> = [],
  has_weak_links: Bool = false,
}

pub spec data Plan {
  seats: List<Seat>,
  berths: Berths,
  objects: HandleTable,
  barrier: Barrier,
  front: Track,
  train_count: Int,
  offset_bits: OffsetBits,

  // The offset of the last object that was reclaimed from the car that's being emptied.
  passed: Int,
}

pub spec fn Plan.is_sound(self) -> Bool {
  2 <= @train_count <= max_trains
    and @barrier.oldest == @front
    and @seats.size == @objects.size()
    and @seats.size == @barrier.marks.size
    and @seats_fit()
    and are_apart(@seats)
    and @slots_agree()
    and @wants_can_be_met()
    and @roots_are_remembered()
    and @links_are_safe()
}

// Each object is in the filled part of one of its train's cars.
pub spec fn Plan.seats_fit(self) -> Bool {
  opaque
  every seat in @seats { not seat.is_taken or @fits(seat) }
}

pub spec fn Plan.fits(self, seat: Seat) -> Bool {
  @berths.has(seat.car)
    and @berth(seat.car).track == seat.track
    and seat.offset >= 0
    and seat.cargo_size() >= 0
    and seat.offset + seat.size <= @berth(seat.car).filled
}

// No two objects share a byte.
pub spec fn are_apart(seats: [Seat]) -> Bool {
  opaque
  every id, seat in seats {
    every other, its in seats {
      id == other
        or not seat.is_taken
        or not its.is_taken
        or seat.car != its.car
        or seat.offset + seat.size <= its.offset
        or its.offset + its.size <= seat.offset
    }
  }
}

// Each object's slot has its address, its counts and its track, and its mark has that track too.
pub spec fn Plan.slots_agree(self) -> Bool {
  opaque
  every id, seat in @seats {
    @objects.is_taken(id) == seat.is_taken and (not seat.is_taken or @describes(id, seat))
  }
}

pub spec fn Plan.describes(self, id: Int, seat: Seat) -> Bool {
  if not 0 <= id < min(@objects.size(), @barrier.marks.size) { return false }
  slot = @objects.slot(u32(id))
  @is_address_of(slot.address(), seat)
    and slot.track() == seat.track
    and slot.link_count == seat.links.size
    and slot.has_size(seat.cargo_size(), seat.has_weak_links)
    and marks.track(@barrier.marks[id]) == seat.track
}

// Nothing is wanted by a train that won't exist when it has to move.
pub spec fn Plan.wants_can_be_met(self) -> Bool {
  opaque
  (every id, mark in @barrier.marks { not @is_present(id) or @can_meet(mark) })
    and every source: Track {
      every id: ObjectId { not @barrier.is_waiting(source, id) or @may_want(source, id) }
    }
}

pub spec fn Plan.can_meet(self, mark: Mark) -> Bool {
  marks.lead(mark) <= 2 or @rank(marks.track(mark)) + marks.lead(mark) <= @train_count
}

// A root in the newest train is wanted by one that doesn't exist yet.
pub spec fn Plan.may_want(self, source: Track, id: ObjectId) -> Bool {
  @rank(source) < @train_count
    or (@rank(source) == @train_count
      and id < @barrier.marks.size
      and @rank(marks.track(@barrier.marks[id])) == @train_count - 1)
}

pub spec fn Plan.roots_are_remembered(self) -> Bool {
  opaque
  every id, mark in @barrier.marks {
    not @is_root(id) or @barrier.remembers(marks.root_source(marks.track(mark)), id)
  }
}

// Each link leads to an object that's present. The barrier remembers it, or else its source will
// move before its target's turn comes. An object that a step has passed over is let off, since that
// step then finds bytes unaccounted for, and doesn't return.
pub spec fn Plan.links_are_safe(self) -> Bool {
  opaque
  every id, seat in @seats {
    every target in seat.links {
      not @is_present(id) or @is_passed_over(seat) or @is_safe(seat, target)
    }
  }
}

pub spec fn Plan.is_safe(self, source: Seat, target: ObjectId) -> Bool {
  target == no_object
    or (@is_present(target)
      and (@barrier.remembers(source.track, target) or @is_in_front(source, @seats[target])))
}

pub spec fn Plan.is_in_front(self, seat: Seat, other: Seat) -> Bool {
  if seat.car == other.car { return seat.offset <= other.offset }
  seat.track == other.track
    and not @is_loose(other.car)
    and (@is_loose(seat.car) or @berth(seat.car).ticket < @berth(other.car).ticket)
}

pub spec fn Plan.is_passed_over(self, seat: Seat) -> Bool {
  @is_loose(seat.car) and seat.offset < @passed
}

// A dropped train's objects have seats, but aren't present.
pub spec fn Plan.is_present(self, id: Int) -> Bool {
  0 <= id < @seats.size and @seats[id].is_taken and @rank(@seats[id].track) < @train_count
}

pub spec fn Plan.is_root(self, id: Int) -> Bool {
  @is_present(id) and id < @barrier.marks.size and marks.is_root(@barrier.marks[id])
}

pub spec fn Plan.rank(self, track: Track) -> Int { rank(track, @front) }

pub spec fn Plan.berth(self, car: CarNumber) -> Berth {
  @berths.get(car) else Berth { track: 0, ticket: 0 }
}

// Whether a step has uncoupled the car, and is emptying it.
pub spec fn Plan.is_loose(self, car: CarNumber) -> Bool { not @berth(car).is_coupled }

pub spec fn Plan.is_address_of(self, at: Int, seat: Seat) -> Bool {
  cars.high_part(at, @offset_bits) == seat.car and cars.low_part(at, @offset_bits) == seat.offset
}

pub spec fn Seat.cargo_size(self) -> Int { @size - header_size - @links.size * link_size }

// Whether the two seats are for the same size of object, with the same links.
pub spec fn Seat.is_like(self, other: Seat) -> Bool {
  @is_taken
    and other.is_taken
    and @size == other.size
    and @links == other.links
    and @has_weak_links == other.has_weak_links
}

pub spec fn Seat.misses(self, car: CarNumber, offset: Int, size: Int) -> Bool {
  @car != car or @offset + @size <= offset or offset + size <= @offset
}

// The bytes of the objects that are in a car.
pub spec fn load(seats: [Seat], car: CarNumber) -> Int {
  opaque
  seats.sum(seat => seat.bytes_in(car))
}

spec fn Seat.bytes_in(self, car: CarNumber) -> Int {
  if @is_taken and @car == car { @size } else { 0 }
}

// The bytes that have left a car, and haven't been counted as vacated.
pub spec fn Plan.uncounted(self, car: CarNumber) -> Int {
  @berth(car).filled - @berth(car).vacated - load(@seats, car)
}

// Whether every car's count is exact.
pub spec fn Plan.counts_all(self) -> Bool {
  every car: CarNumber { @uncounted(car) == 0 }
}

// The same, except that `bytes` more have left this car.
pub spec fn Plan.counts_all_but(self, car: CarNumber, bytes: Int) -> Bool {
  every other: CarNumber {
    @uncounted(other) == if other == car { bytes } else { 0 }
  }
}

// Whether each car belongs to a train or is scrap.
pub spec fn Plan.has_no_stray_cars(self) -> Bool {
  every _, berth in @berths {
    @rank(berth.track) < @train_count or @rank(berth.track) == marks.track_count - 1
  }
}

// Whether this is the only car that's loose, or none is.
pub spec fn Plan.is_emptying(self, car: CarNumber?) -> Bool {
  every other: CarNumber { @is_loose(other) == (car == other) }
}

// Whether collection could have led here: nothing came back, no root went, and each handle finds
// the slot that it did, unless it has expired for good.
pub spec fn Plan.follows(self, before: Plan) -> Bool {
  opaque
  @seats.size == before.seats.size
    and (every id in 0..@seats.size {
      (before.is_present(id) or not @is_present(id)) and @is_root(id) == before.is_root(id)
    })
    and @objects.has_only_lost(before.objects)
}

// Whether `bytes` more have left this car uncounted, and the loose cars are as they were.
pub spec fn Plan.has_unloaded(self, before: Plan, car: CarNumber, bytes: Int) -> Bool {
  every other: CarNumber {
    @uncounted(other) == before.uncounted(other) + (if other == car { bytes } else { 0 })
      and @is_as_loose_as(before, other)
  }
}

// Whether no more bytes have left any car uncounted, and the loose cars are as they were.
pub spec fn Plan.has_unloaded_nothing(self, before: Plan) -> Bool {
  every car: CarNumber {
    @uncounted(car) == before.uncounted(car) and @is_as_loose_as(before, car)
  }
}

// Whether the car is still coupled, or is still loose and has the same berth.
spec fn Plan.is_as_loose_as(self, before: Plan, car: CarNumber) -> Bool {
  @is_loose(car) == before.is_loose(car)
    and (not @is_loose(car) or @berths.get(car) == before.berths.get(car))
}

pub spec fn reseated(
  seats: [Seat],
  id: ObjectId,
  track: Track,
  car: CarNumber,
  offset: Int,
) -> [Seat] {
  with_seat(seats, id, Seat { ..(seats.get(id) else Seat {}), track, car, offset })
}

pub spec fn with_seat(seats: [Seat], id: ObjectId, seat: Seat) -> [Seat] {
  if id < seats.size {
    seats.with_item_at(id, seat)
  } else {
    seats + range_list(seats.size, id).map(_ => Seat {}) + [seat]
  }
}

pub spec fn relinked(seats: [Seat], id: ObjectId, index: Int, target: ObjectId) -> [Seat] {
  seat = seats.get(id) else return seats
  if not 0 <= index < seat.links.size { return seats }
  seats.with_item_at(id, Seat { ..seat, links: seat.links.with_item_at(index, target) })
}
