// Keeps each train's cars in order, as a doubly linked list. All the trains share one record for
// each car, so moving cars between them allocates nothing.

import ./cars { Car, CarNumber, no_car }

// One train's cars.
pub type Line {
  pub readonly first: CarNumber? = none,
  last: CarNumber? = none,
  pub readonly size: Size = 0,
}

pub fn Line.new() -> Line { Line {} }

data Coupling {
  car: Car = no_car,
  vacated: Size = 0,  // The bytes that have moved out since it was coupled.
  ahead: CarNumber? = none,
  behind: CarNumber? = none,
}

pub type Couplings { by_car: List<Coupling> = [] }

pub fn Couplings.new() -> Couplings { Couplings {} }

pub fn Couplings.car(self, number: CarNumber) -> edit Car { @by_car[number].car }

// Puts a car that's in no line at the back of this one.
pub fn Couplings.couple(edit self, edit line: Line, number: CarNumber, car: Car) {
  @by_car.grow_to(number + 1, Coupling {})
  @by_car[number] = Coupling { car, ahead: line.last }
  if line.last is some(last) { @by_car[last].behind = number } else { line.first = number }
  line.last = number
  line.size += 1
}

// Notes that `size` bytes have moved out of a car, and returns how many have in all.
pub fn Couplings.vacate(edit self, number: CarNumber, size: Size) -> Size {
  @by_car[number].vacated += size
  @by_car[number].vacated
}

// Takes a car out of its line, from any position.
pub fn Couplings.uncouple(edit self, edit line: Line, number: CarNumber) -> Car {
  Coupling { car, ahead, behind, .. } = @by_car[number]
  if ahead is some(other) { @by_car[other].behind = behind } else { line.first = behind }
  if behind is some(other) { @by_car[other].ahead = ahead } else { line.last = ahead }
  line.size -= 1
  car
}
