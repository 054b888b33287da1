// Keeps each train's cars in order, as a doubly linked list. All the trains share one record for
// each car, so moving cars between them allocates nothing.

import ./cars { Car, CarNumber, no_car }

// One train's cars.
pub type Line {
  pub readonly first: CarNumber? = none,
  pub readonly last: CarNumber? = none,
  pub readonly size: Size = 0,
  pub readonly order: ProofOnly<List<CarNumber>> = proof_only([]),
}

pub fn Line.new() -> Line {
  claim result.order == [] and result.has_its_ends()

  Line {}
}

data Coupling {
  car: Car = no_car,
  vacated: Size = 0,  // The bytes that have moved out since it was coupled.
  ahead: CarNumber? = none,
  behind: CarNumber? = none,
}

pub type Couplings { by_car: List<Coupling> = [] }

pub fn Couplings.new() -> Couplings { Couplings {} }

pub fn Couplings.car(self, number: CarNumber) -> edit Car { @by_car[number].car }

// Puts a car that's in no line at the back of this one.
pub fn Couplings.couple(edit self, edit line: Line, number: CarNumber, car: Car) {
  claim line.order == old line.order + [number]
  claim if (old self).links(old line) and not (old line.order).has(number) {
    @links(line) and @keeps_lines_apart_from(line, old self)
  }

  claim @size() == max((old self).size(), number + 1)
    and @car(number) == car
    and @vacated(number) == 0
  claim every other in 0..(old self).size() { other == number or @has_same_car(old self, other) }

  @by_car.grow_to(number + 1, Coupling {})
  @by_car[number] = Coupling { car, ahead: line.last }
  if line.last is some(last) { @by_car[last].behind = number } else { line.first = number }
  line.last = number
  line.size += 1
  line.order = proof_only(line.order + [number])
}

pub fn Couplings.vacated(self, number: CarNumber) -> Size { @by_car[number].vacated }

// Notes that `size` bytes have moved out of a car, and returns how many have in all.
pub fn Couplings.vacate(edit self, number: CarNumber, size: Size) -> Size {
  claim result == @vacated(number) and result == (old self).vacated(number) + size
  claim @size() == (old self).size() and @car(number) == (old self).car(number)
  claim every other in 0..@size() { other == number or @has_same_car(old self, other) }
  claim every line: Line {
    if (old self).links(line) { @links(line) }
  }

  @by_car[number].vacated += size
  @by_car[number].vacated
}

// Takes a car out of its line, from any position.
pub fn Couplings.uncouple(edit self, edit line: Line, number: CarNumber) -> Car {
  claim if (old self).links(old line) and (old line.order).find(number) is some(at) {
    line.order == (old line.order).without(at)
      and @links(line)
      and @keeps_lines_apart_from(old line, old self)
  }

  claim @size() == (old self).size() and result == @car(number)
  claim every other in 0..@size() { @has_same_car(old self, other) }

  Coupling { car, ahead, behind, .. } = @by_car[number]
  if ahead is some(other) { @by_car[other].behind = behind } else { line.first = behind }
  if behind is some(other) { @by_car[other].ahead = ahead } else { line.last = ahead }
  line.size -= 1
  line.order = proof_only(
    if line.order.find(number) is some(at) { line.order.without(at) } else { line.order }
  )
  car
}

pub spec fn Couplings.size(self) -> Int { @by_car.size }

// Whether each car of the line is coupled to its neighbours in the line's order, and to no others.
pub spec fn Couplings.links(self, line: Line) -> Bool {
  line.has_its_ends() and every at, number in line.order {
    number < @by_car.size
      and @by_car[number].ahead == line.order.get(at - 1)
      and @by_car[number].behind == line.order.get(at + 1)
      and every earlier in 0..at { line.order[earlier] != number }
  }
}

pub spec fn Line.has_its_ends(self) -> Bool {
  @size == @order.size and @first == @order.first() and @last == @order.last()
}

// Whether every line that shares no car with this one is still linked, if it was `before`.
pub spec fn Couplings.keeps_lines_apart_from(self, line: Line, before: Couplings) -> Bool {
  every other: Line {
    not (before.links(other) and other.is_apart_from(line)) or @links(other)
  }
}

pub spec fn Couplings.has_same_car(self, before: Couplings, number: Int) -> Bool {
  0 <= number < min(@size(), before.size())
    and @by_car[number].car == before.by_car[number].car
    and @vacated(number) == before.vacated(number)
}

pub spec fn Line.is_apart_from(self, other: Line) -> Bool {
  every mine in @order {
    every theirs in other.order { mine != theirs }
  }
}
