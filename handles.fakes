// Leaves a vacant slot with just one more object to serve, as 2^31 - 2 of them would.
pub fn wear_down(edit table: HandleTable, id: ObjectId) {
  table.slots[id].generation = last_generation - 2
}
