// Leaves a vacant slot with just one more object to serve, as 2^31 - 2 of them would.
pub fn wear_down(edit table: HandleTable, id: ObjectId) {
  table.slots[id].generation = last_generation - 2
}

// Whether a slot is taken, even by an object of a dropped train.
pub fn holds_object(table: HandleTable, id: Size) -> Bool { table.slots[id].is_taken() }
