type FewCars = Int where 0 <= it < 6

fn Couplings.order(self, line: Line) -> List<CarNumber> {
  var numbers = List<CarNumber>(), next = line.first
  while next is some(number) {
    numbers.push(number)
    next = @by_car[number].behind
  }

  numbers
}

// Each move takes a car out of its line, or puts it in the first or the second if it's in neither.
test "two lines keep their cars in the order that plain lists would" (
  moves: List<(FewCars, Bool)>,
) {
  var couplings = Couplings.new(), lines = [Line.new(); 2], lists = [List<CarNumber>(); 2]
  for (number, is_second) in moves {
    car = Car { start: 16 * number, end: 16 * number + 12 }
    if lists.find_where(list => list.has(number)) is some(at) {
      expect couplings.uncouple(edit lines[at], number) == car
      lists[at].retain(other => other != number)
    } else {
      couplings.couple(edit lines[Int(is_second)], number, car)
      lists[Int(is_second)].push(number)
    }

    for at, line in lines {
      expect couplings.order(line) == lists[at]
      expect line.size == lists[at].size and line.last == lists[at].last()
    }
  }
}
