#!/bin/sh
# Checks that a step does no more work for a huge dead city than for a small one, and nor does `create`
# for a huge handle table. `stet eval --cost` counts all work, even if it moves and allocates nothing,
# and gives the same count in every run.
. test/checks.inc

# Takes a program in tests/programs, and a call.
work_of() {
  stet eval "tests/programs/$1.stet" --cost "$2" |
    awk '/=> ok/ { is_ok = 1 } is_ok && sub(/ units of work.*/, "") { print $NF }' | grep .
}

# Takes a program, a call in which MORE stands for a number of steps or objects, and that number.
# Prints the work that they add.
added_work() {
  before=$(work_of "$1" "$(echo "$2" | sed s/MORE/0/)") &&
    after=$(work_of "$1" "$(echo "$2" | sed "s/MORE/$3/")") && echo $((after - before))
}

# Takes the same, where SIZE in the call stands for the size of the world.
check() {
  small=$(added_work "$1" "$(echo "$2" | sed s/SIZE/2000/)" "$3")
  large=$(added_work "$1" "$(echo "$2" | sed s/SIZE/200000/)" "$3")
  echo "$2: $small units of work for a size of 2,000, and $large for 200,000"
  [ "$small" -gt 0 ] && [ "$large" -le $((small * 3 / 2)) ] || status=1
}

for stage in last_gathering drop first_recycling last_recycling; do
  check dead_city "run_to(:$stage, SIZE, MORE)" 1
done

check vacancies "fill(SIZE, MORE)" 2
exit $status
