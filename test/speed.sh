#!/bin/sh
# With a mistake, the built program, $PROGRAM, may take twice as long as without, plus two seconds.
set -eu
. "$(dirname "$0")/helpers.sh"

now_ms() { echo $(($(date +%s%N) / 1000000)); }

# Prints how many operations each example has in the report $1. An example's workload runs from its
# capacity, which isn't an operation, to the heading "Before". A line of insertions has one for each
# key, and any other line has just one.
example_sizes() {
  awk '
    /^    capacity / { size = 0; next }
    /^    insert / { size += NF - 1; next }
    /^    [a-z]/ { size += 1 }
    /^  Before / { print size }
  ' "$1"
}

# Runs the workload $1 with the mistake $2. It has to give one example for each size that follows,
# with at most that many operations. Going over the time limit gives the exit code 124.
expect_examples() {
  workload=$1 mistake=$2
  shift 2

  # With no example there's no fault, so the run passes.
  if [ $# = 0 ]; then due_code=0; else due_code=1; fi
  expect_exit $due_code timeout "${limit_ms}e-3" "$PROGRAM" "$workload" --mistake "$mistake"

  test "$(grep -c '^Example:' out)" = $#
  for size in $(example_sizes out); do
    test "$size" -le "$1"
    shift
  done
}

# Sets the time limit from a run of the workload $1 without a mistake.
set_limit() {
  start=$(now_ms)
  "$PROGRAM" "$1" > out
  limit_ms=$((2 * ($(now_ms) - start) + 2000))
}

{ echo capacity 4000; echo insert $(seq 4001); echo open a 4001; echo delete 1 2; } > wide
set_limit wide
expect_examples wide short-copy 7 8
expect_examples wide stale-cursor 7

{ echo insert $(seq 5000 -1 1); echo open a 5; echo delete 2 1; } > falling
set_limit falling
expect_examples falling short-copy 7 9
expect_examples falling stale-cursor 7

{
  echo insert 0 1 2
  seq 10 50009 | awk '{ print "insert", $1; print "delete", $1 }'
  echo insert 60000 60001
  echo delete 0 1
} > churn
set_limit churn
expect_examples churn short-copy 7
expect_examples churn stale-cursor
