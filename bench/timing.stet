// Times a step, for the benchmark and for the tests' programs.

pub inline fn time_of(step: fn()) -> Duration {
  start = Clock.monotonic()
  step()
  Clock.monotonic() - start
}
