// Keeps the time of each step, for a script to judge.
import railyard { Yard }
import /bench/timing { time_of }

pub data StepLog { times: List<Duration> = [] }

pub fn StepLog.take_steps(edit self, edit yard: Yard, count: Size) {
  for _ in 0..count {
    @times.push(time_of(() => { yard.step() }))
  }
}

// Prints the microseconds, one to a line.
pub fn StepLog.print(self) {
  for time in @times { Console.print("{time.micros()}") }
}
