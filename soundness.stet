// The words that a yard's claims use. None of this does any work at run time.

part of railyard

// Whether all of the rules hold. They do in a new yard, and every call keeps them.
pub spec fn Yard.is_sound(self) -> Bool { @is_at_rest() and @has_counted_roots() }

spec fn Yard.is_at_rest(self) -> Bool { @is_between_cars() and @siding.is_empty() }

// Only a root has extra roots, so none is left behind for the next object with its id.
spec fn Yard.has_counted_roots(self) -> Bool {
  every id, count in @extra_roots { count > 0 and @plan().is_root(id) }
}

spec fn Yard.is_between_cars(self) -> Bool {
  @is_consistent() and @plan().is_emptying(none) and @plan().counts_all()
}

// These are the rules that hold even while a step is emptying a car.
spec fn Yard.is_consistent(self) -> Bool {
  @trains.is_valid()
    and @plan().is_sound()
    and images.hold(@trains.cars.bodies, @seats)
    and every track: Track { @barrier.miscount(track) == 0 }
}

spec fn Yard.plan(self) -> Plan {
  Plan {
    seats: @seats,
    berths: @trains.berths,
    objects: @objects,
    barrier: @barrier,
    front: @trains.front(),
    train_count: @trains.train_count,
    offset_bits: @trains.cars.offset_bits,
    passed: @passed,
  }
}

// Whether the only change is that objects have moved, or have been reclaimed and weren't roots.
spec fn Yard.follows(self, before: Yard) -> Bool {
  @plan().follows(before.plan())
    and identical(@extra_roots, before.extra_roots)
    and @trains.has_cars_like(before.trains)
    and images.are_intact(@trains.cars.bodies, @seats, before.trains.cars.bodies, before.seats)
}

// Whether the only change is that `bytes` of objects have moved out of this car, or been reclaimed.
spec fn Yard.has_unloaded(self, before: Yard, car: CarNumber, bytes: Int) -> Bool {
  @follows_with_same_trains(before) and @plan().has_unloaded(before.plan(), car, bytes)
}

spec fn Yard.has_unloaded_nothing(self, before: Yard) -> Bool {
  @follows_with_same_trains(before) and @plan().has_unloaded_nothing(before.plan())
}

// Whether a step has kept the rules since `before`, and has dropped no train.
spec fn Yard.follows_with_same_trains(self, before: Yard) -> Bool {
  @is_consistent() and @follows(before) and @trains.runs_like(before.trains)
}

// Whether a step is emptying the car that an address is in, and hasn't passed over that address.
spec fn Yard.awaits(self, at: Address, car: CarNumber) -> Bool {
  @trains.cars.number_of(at) == car
    and @plan().is_loose(car)
    and @trains.cars.offset_of(at) >= @passed
}

spec fn Yard.awaits_bin(self, bin: Bin, first: Int, car: CarNumber) -> Bool {
  every index in max(first, 0)..@siding.bins[bin].size { @awaits(@siding.bins[bin][index], car) }
}

// The car of the object at a position in a bin.
spec fn Yard.car_at(self, bin: Bin, index: Int) -> CarNumber {
  @trains.cars.number_of(@siding.bins[bin].get(index) else 0)
}

spec fn Siding.is_empty(self) -> Bool {
  every bin in @bins { bin.size == 0 }
}

// Whether the bins only have addresses in this car, and those that aren't leaving are in order.
spec fn Siding.sorts(self, car: Car) -> Bool {
  (every bin in 0..not_leaving { @bins[bin].size == 0 })
    and (every bin in @bins {
      every at in bin { car.start <= at < car.end }
    })
    and is_rising(@bins[not_leaving])
}

spec fn is_rising(addresses: [Address]) -> Bool {
  every index in 0..addresses.size {
    every earlier in 0..index { addresses[earlier] < addresses[index] }
  }
}

// Whether this car alone is uncoupled, and a step has unloaded `bytes` of objects from it.
spec fn Yard.is_emptying(self, car: Car, bytes: Int) -> Bool {
  number = @trains.cars.number_of(car.start)
  @is_consistent()
    and @trains.is_whole(car)
    and @plan().is_emptying(number)
    and @plan().counts_all_but(number, bytes)
}

// The same, and the only objects that are still sorted are this car's in the `not_leaving` bin.
spec fn Yard.has_rest_of(self, car: Car, bytes: Int) -> Bool {
  @is_emptying(car, bytes)
    and @awaits_bin(not_leaving, 0, @trains.cars.number_of(car.start))
    and @siding.sorts(car)
    and every bin: Bin { bin == not_leaving or @siding.bins[bin].size == 0 }
}

// Gives an object that has moved its new seat.
inline fn reseat(
  edit seats: ProofOnly<List<Seat>>,
  all: cars.Cars,
  id: ObjectId,
  to: Address,
  track: Track,
) {
  seats = proof_only(plan.reseated(seats, id, track, all.number_of(to), all.offset_of(to)))
}

// The id of a handle's object, if that's present.
spec fn Yard.id_of(self, handle: Handle) -> ObjectId? {
  if @objects.find(handle) is some(id) and @plan().is_present(id) { id } else { none }
}
