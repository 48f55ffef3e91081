#!/bin/sh
# Makes every one of the 39,996 puzzles, and checks that hints alone lead to its solution.
# It takes several minutes, so the gate doesn't run it.
set -eu
cd "$(dirname "$0")/.."

jobs=""
for building in cottage guesthouse hotel tower; do
  address="Address { building: :$building, number: each(1..10000) }"
  stet eval site/src/rules/hint.tests --for 60m "expect is_solved_by_hints(puzzle_at($address))" &
  jobs="$jobs $!"
done

status=0
for job in $jobs; do wait "$job" || status=1; done
exit "$status"
