#!/bin/sh
# Makes every one of the 39,996 puzzles, solves it by trial, by hand and by hints, reads those
# hints' words, with notes and without, and tries its taps. It takes about twenty minutes, so the
# gate doesn't run it.
set -eu
cd "$(dirname "$0")/.."

jobs=""
for building in cottage guesthouse hotel tower; do
  address="Address { building: :$building, number: each(1..10000) }"
  stet eval site/src/rules/audit.tests --for 60m "expect audit($address) succeeds" &
  jobs="$jobs $!"
done

status=0
for job in $jobs; do wait "$job" || status=1; done
exit "$status"
