test "a stack gives back what a list would, across blocks and after it's cleared" {
  var stack = IdStack.new(), list = List<ObjectId>(), next: ObjectId = 1
  for _ in 0..2 {
    for (pushes, pops) in [
      (block_size, 1),
      (2, 3),
      (2 * block_size, block_size),
      (1, 5000),
      (7, 2),
    ] {
      for _ in 0..pushes {
        stack.push(next)
        list.push(next)
        next += 1
      }

      for _ in 0..pops { expect stack.pop() == list.pop() }
      expect stack.is_empty() == list.is_empty()
    }

    stack.clear()
    list.clear()
    expect stack.pop() is none
  }
}

test "trim keeps the ids in a stack, and the room that's asked for" {
  var stack = IdStack.new()
  stack.make_room(10 * block_size)
  (size, count, blocks) = each((0, 0, 0), (block_size + 1, 0, 2), (1, 3 * block_size, 3))
  for id in 0..size { stack.push(u32(id)) }
  stack.trim(count)
  expect stack.blocks.size == blocks
  for id in reverse 0..size { expect stack.pop() == u32(id) }
}
