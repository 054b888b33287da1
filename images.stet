// Ties the plan's seats to the bytes in the cars. None of this is compiled.

import ./cars { CarNumber, ObjectId, differ_only_in, has_header, header_size, link_size, word }
import ./plan { Seat }

// All of an object's bytes: its header, its links and its cargo.
pub spec fn image(bodies: [List<u8>], seat: Seat) -> [u8] {
  if is_inside(bodies, seat) { bodies[seat.car][seat.offset..seat.offset + seat.size] } else { [] }
}

// The part of an image that follows its links.
pub spec fn cargo(bytes: [u8], link_count: Int) -> [u8] {
  start = header_size + link_count * link_size
  if 0 <= start <= bytes.size { bytes[start..] } else { [] }
}

pub spec fn is_inside(bodies: [List<u8>], seat: Seat) -> Bool {
  seat.car < bodies.size and 0 <= seat.offset <= seat.offset + seat.size <= bodies[seat.car].size
}

// Whether the bytes from `at` on have the header and the links of this object.
pub spec fn spells(bytes: [u8], at: Int, id: Int, seat: Seat) -> Bool {
  seat.cargo_size() >= 0
    and 0 <= at <= bytes.size - seat.size
    and has_header(bytes, at, id, seat.links.size, seat.cargo_size())
    and every index, target in seat.links {
      word(bytes, at + header_size + index * link_size) == target
    }
}

// Whether each object is written at its seat.
pub spec fn hold(bodies: [List<u8>], seats: [Seat]) -> Bool {
  opaque
  every id, seat in seats {
    not seat.is_taken or spells(image(bodies, seat), 0, id, seat)
  }
}

// Whether each object has the bytes that it had before, wherever it was then.
pub spec fn are_intact(
  bodies: [List<u8>],
  seats: [Seat],
  old_bodies: [List<u8>],
  old_seats: [Seat],
) -> Bool {
  opaque
  seats.size == old_seats.size and every id, seat in seats {
    not seat.is_taken
      or (seat.is_like(old_seats[id]) and image(bodies, seat) == image(old_bodies, old_seats[id]))
  }
}

// Whether each object that has changed its seat has its bytes in `copies`, which will be at
// `start`.
pub spec fn are_copied(
  copies: [u8],
  car: CarNumber,
  start: Int,
  seats: [Seat],
  old_bodies: [List<u8>],
  old_seats: [Seat],
) -> Bool {
  opaque
  seats.size == old_seats.size and every id, seat in seats {
    seat == old_seats[id]
      or (seat.is_like(old_seats[id])
        and seat.car == car
        and start <= seat.offset <= seat.offset + seat.size <= start + copies.size
        and copies[seat.offset - start..seat.offset - start + seat.size]
          == image(old_bodies, old_seats[id]))
  }
}

// Whether no object has any of these bytes.
pub spec fn are_free(seats: [Seat], car: CarNumber, offset: Int, size: Int) -> Bool {
  every seat in seats { not seat.is_taken or seat.misses(car, offset, size) }
}

pub proof fn object_is_written(bodies: [List<u8>], seats: [Seat], id: Int) {
  require hold(bodies, seats), 0 <= id < seats.size, seats[id].is_taken

  spec seat = seats[id]

  claim is_inside(bodies, seat) and spells(bodies[seat.car], seat.offset, id, seat)
}

// An object's links can be read from its bytes, whatever is read along with them.
pub proof fn links_are_written(bytes: [u8], at: Int, end: Int, id: Int, seat: Seat) {
  require spells(bytes, at, id, seat),
    at + header_size + seat.links.size * link_size <= end <= bytes.size

  claim cars.targets_in(bytes[at + header_size..end], seat.links.size) == seat.links
}

// Copies may be followed by any bytes at all, so long as all that's written was free.
pub proof fn copying_keeps_objects(
  bodies: [List<u8>],
  seats: [Seat],
  old_bodies: [List<u8>],
  old_seats: [Seat],
  car: CarNumber,
  start: Int,
  copied: Int,
  written: Int,
) {
  require hold(old_bodies, old_seats),
    differ_only_in(bodies, old_bodies, car, start, written),
    0 <= copied <= written
  require are_free(old_seats, car, start, written)
  require are_copied(bodies[car][start..start + copied], car, start, seats, old_bodies, old_seats)

  claim are_intact(bodies, seats, old_bodies, old_seats) and hold(bodies, seats)
}

pub proof fn intact_objects_are_held(
  bodies: [List<u8>],
  seats: [Seat],
  old_bodies: [List<u8>],
  old_seats: [Seat],
) {
  require hold(old_bodies, old_seats), are_intact(bodies, seats, old_bodies, old_seats)

  claim hold(bodies, seats)
}

pub proof fn one_copy_keeps_objects(
  bodies: [List<u8>],
  old_bodies: [List<u8>],
  old_seats: [Seat],
  id: Int,
  seat: Seat,
) {
  require hold(old_bodies, old_seats), 0 <= id < old_seats.size, seat.is_like(old_seats[id])

  spec was = old_seats[id]
  spec seats = old_seats.with_item_at(id, seat)

  require differ_only_in(bodies, old_bodies, seat.car, seat.offset, seat.size),
    are_free(old_seats, seat.car, seat.offset, seat.size)
  require was.car < bodies.size,
    cars.is_copy(bodies[seat.car], seat.offset, bodies[was.car], was.offset, seat.size)

  claim are_intact(bodies, seats, old_bodies, old_seats) and hold(bodies, seats)
  claim spells(bodies[was.car], was.offset, id, was)

  object_is_written(old_bodies, old_seats, id)
}

pub proof fn free_write_keeps_objects(
  bodies: [List<u8>],
  old_bodies: [List<u8>],
  seats: [Seat],
  car: CarNumber,
  offset: Int,
  size: Int,
) {
  require hold(old_bodies, seats),
    differ_only_in(bodies, old_bodies, car, offset, size),
    size >= 0,
    are_free(seats, car, offset, size)

  claim are_intact(bodies, seats, old_bodies, seats) and hold(bodies, seats)
}

// No proof names this, but a step's proofs need it. Its `about` has the prover apply it for them.
pub proof fn staying_intact_adds_up(
  bodies: [List<u8>],
  seats: [Seat],
  old_bodies: [List<u8>],
  old_seats: [Seat],
  first_bodies: [List<u8>],
  first_seats: [Seat],
) {
  require are_intact(old_bodies, old_seats, first_bodies, first_seats),
    are_intact(bodies, seats, old_bodies, old_seats)

  about are_intact(old_bodies, old_seats, first_bodies, first_seats),
    are_intact(bodies, seats, old_bodies, old_seats)

  claim are_intact(bodies, seats, first_bodies, first_seats)
}

// A write inside one object leaves all the others as they were.
pub proof fn own_write_keeps_objects(
  bodies: [List<u8>],
  seats: [Seat],
  old_bodies: [List<u8>],
  old_seats: [Seat],
  id: ObjectId,
  offset: Int,
  size: Int,
) {
  require hold(old_bodies, old_seats), plan.are_apart(seats), id < seats.size

  spec seat = seats[id]

  require seat.is_taken,
    seats == plan.with_seat(old_seats, id, seat),
    differ_only_in(bodies, old_bodies, seat.car, offset, size)
  require seat.offset <= offset,
    offset + size <= seat.offset + seat.size,
    spells(bodies[seat.car], seat.offset, id, seat)

  claim hold(bodies, seats)
  claim every other, its in seats {
    other == id or not its.is_taken or image(bodies, its) == image(old_bodies, its)
  }
}

// Cars that have no object in them may lose their bytes, and vacant seats may go.
pub proof fn trimming_keeps_objects(
  bodies: [List<u8>],
  seats: [Seat],
  old_bodies: [List<u8>],
  old_seats: [Seat],
) {
  require hold(old_bodies, old_seats), seats.size <= old_seats.size, bodies.size == old_bodies.size
  require seats == old_seats[..seats.size]
  require every seat in seats {
    not seat.is_taken or (seat.car < bodies.size and bodies[seat.car] == old_bodies[seat.car])
  }

  claim hold(bodies, seats)
  claim every seat in seats {
    not seat.is_taken or image(bodies, seat) == image(old_bodies, seat)
  }
}
