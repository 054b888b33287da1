// Stet's runtime may keep freed memory, and has no call to give it back to the system. But it does
// give it back once it has been asked for enough large blocks. That was found by experiment, and
// test/process_shrinks.sh checks that it's still so.

// This has to leave the runtime some of the 64 MB that `trim` may need. But blocks of 32 MiB or
// less make the runtime keep more, not less.
const block_size = 34_000_000

const least_worth_returning = 4_000_000

// Asks for as many bytes as have just been freed, and uses none of them. Each block counts against
// a limit on memory, so it's dropped before the next.
pub fn return_to_system(freed: Size) {
  if freed < least_worth_returning { return }
  for _ in 0..freed.ceil_div(block_size) {
    var block = List<u8>()
    block.reserve(block_size)
  }
}
