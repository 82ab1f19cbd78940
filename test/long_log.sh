#!/bin/sh
# Reads a log that has several milestones, which are 4 MB apart, from many starting points.
set -eu

padding=$(printf '%0200d' 0)
"$PROGRAM" init
seq -f "%03g-$padding not php" 100 | "$PROGRAM" load -

# Each run adds 3 MB, so most of them have to carry on from an earlier run's milestones.
for run in 1 2 3 4 5; do
  seq -f "{\"id\":\"$run-%g\",\"skills\":[]}" 150 | "$PROGRAM" record >> recorded
done

test "$(wc -l < recorded)" -eq 75000
test "$(wc -c < standing-store/matches)" -gt $((3 * 4 * 1024 * 1024))
"$PROGRAM" log | cmp recorded -
for after in 1 99 100 $(seq 4999 5000 74999) 75000 75001; do
  tail -n "+$((after + 1))" recorded > expected
  "$PROGRAM" log --after "$after" > out
  cmp expected out
done
