#!/bin/sh
# With a mistake, the built program, $PROGRAM, may take twice as long as without, plus two seconds.
set -eu

now_ms() { echo $(($(date +%s%N) / 1000000)); }

# Runs the workload $1 with the mistake $2. Its examples may have at most the sizes that follow.
expect_examples() {
  workload=$1 mistake=$2
  shift 2
  code=0
  timeout "${limit_ms}e-3" "$PROGRAM" "$workload" --mistake "$mistake" > out || code=$?
  if [ $code != $(($# > 0)) ]; then
    echo "$workload with $mistake: exit code $code, where 124 means over $limit_ms ms"
    exit 1
  fi

  test "$(grep -c '^Example:' out)" = $#
  for size in $(awk '
    /^    capacity / { size = 0 }
    /^    [a-z]/ { size += $1 == "insert" ? NF - 1 : $1 != "capacity" }
    /^  Before / { print size }
  ' out); do
    test "$size" -le "$1"
    shift
  done
}

set_limit() {
  start=$(now_ms)
  "$PROGRAM" "$1" > out
  limit_ms=$((2 * ($(now_ms) - start) + 2000))
}

{ echo capacity 4000; echo insert $(seq 4001); echo open a 4001; echo delete 1 2; } > wide
set_limit wide
expect_examples wide short-copy 7 8
expect_examples wide stale-cursor 7

{ echo insert $(seq 5000 -1 1); echo open a 5; echo delete 2 1; } > falling
set_limit falling
expect_examples falling short-copy 7 9
expect_examples falling stale-cursor 7

{
  echo insert 0 1 2
  seq 10 50009 | awk '{ print "insert", $1; print "delete", $1 }'
  echo insert 60000 60001
  echo delete 0 1
} > churn
set_limit churn
expect_examples churn short-copy 7
expect_examples churn stale-cursor
