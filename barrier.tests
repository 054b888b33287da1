import sim

test "every object can start leaving the oldest train, and nothing is allocated" {
  var barrier = Barrier.new()
  count = each(1, 1024, 1025, 5000)
  for id in 1..=count { barrier.add(u32(id), 0, object_count: id) }

  // The room for the objects that have gone is let go, and comes back as their ids are used again.
  if each(false, true) {
    barrier.trim(count + 1, object_count: 1)
    for id in 1..count { barrier.add(u32(id), 0, object_count: id + 1) }
  }

  asked = sim.bytes_allocated(() => {
    for source in 1..=2 {
      for id in 1..=count { barrier.remember_link(source, u32(id)) }
    }

    barrier.flush()
  })

  expect asked == 0 and barrier.leaving_count(0) == count
}
