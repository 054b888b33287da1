test "the lowest is that of a plain set, as the room grows through several summaries" (
  changes: List<(Bool, u32, u8)>,
) {
  var set = IdSet.new(), plain = Set<Size>()
  for (is_added, number, shift) in changes {
    id = Int(number) >> (10 + shift % 23)
    set.make_room(id + 1)
    if is_added {
      set.add(id)
      plain.add(id)
    } else {
      set.remove(id)
      _ = plain.swap_remove(id)
    }

    expect set.lowest() == plain.keys().min()
  }

  for id in plain.keys().sorted() {
    expect set.lowest() == id
    set.remove(id)
  }

  expect set.lowest() is none
}
