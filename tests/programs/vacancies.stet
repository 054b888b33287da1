// Fills vacant slots that are as far apart as they can be, so that test/work.sh can count the work.
import railyard { Yard }

// Only the first and the last slot are vacant when it creates `more` objects.
pub fn fill(slot_count: Size, more: Size) {
  var yard = Yard.new(car_size: 256)
  for number in 1..=slot_count {
    object = yard.create()
    if 1 < number < slot_count { yard.add_root(object) }
  }

  yard.collect_all()
  for _ in 0..more { _ = yard.create() }
}
