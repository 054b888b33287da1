test "a stack gives back what a list would, across blocks and after it's cleared" {
  var stack = IdStack.new(), list = List<ObjectId>(), next: ObjectId = 1
  for _ in 0..2 {
    for (pushes, pops) in [
      (block_size, 1),
      (2, 3),
      (2 * block_size, block_size),
      (1, 5000),
      (7, 2),
    ] {
      for _ in 0..pushes {
        stack.push(next)
        list.push(next)
        next += 1
      }

      for _ in 0..pops { expect stack.pop() == list.pop() }
      expect stack.is_empty() == list.is_empty()
    }

    stack.clear()
    list.clear()
    expect stack.pop() is none
  }
}
