#!/bin/sh
# Checks that a step does no more work for a huge dead city than for a small one, and nor does `create`
# for a huge handle table. `stet eval --cost` counts all work, even if it moves and allocates nothing,
# and gives the same count in every run.
set -e
status=0

run_work() {
  stet eval "$1" --cost "$2" |
    awk '/=> ok/ { is_ok = 1 } is_ok && sub(/ units of work.*/, "") { print $NF }' | grep .
}

# A step's work is the difference between a run that stops before it and one that stops after it.
step_work() {
  before=$(run_work test/programs/dead_city.stet "run_to(:$1, $2, 0)") &&
    after=$(run_work test/programs/dead_city.stet "run_to(:$1, $2, 1)") && echo $((after - before))
}

fill_work() {
  before=$(run_work test/programs/vacancies.stet "fill($1, 0)") &&
    after=$(run_work test/programs/vacancies.stet "fill($1, 2)") && echo $((after - before))
}

for stage in last_gathering drop first_recycling last_recycling; do
  small=$(step_work $stage 2000)
  large=$(step_work $stage 200000)
  echo "$stage: $small units of work for 2,000 rooms, and $large for 200,000"
  [ "$small" -gt 0 ] && [ "$large" -le $((small * 3 / 2)) ] || status=1
done

small=$(fill_work 2000)
large=$(fill_work 200000)
echo "filling two slots: $small units of work among 2,000, and $large among 200,000"
[ "$small" -gt 0 ] && [ "$large" -le $((small * 3 / 2)) ] || status=1

exit $status
