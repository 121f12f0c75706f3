#!/bin/sh
# Runs the built program, $PROGRAM, on workloads far larger than a class would write.
set -eu
. "$(dirname "$0")/helpers.sh"

# Prints a workload that inserts $2 keys in a scattered order, and deletes them all in another,
# while two scans are open.
workload() {
  awk -v capacity="$1" -v keys="$2" 'BEGIN {
    print "capacity", capacity
    for (i = 0; i < keys; i++) print "insert", i * 7919 % keys
    print "open a"
    print "open b", int(keys / 2)
    for (i = 0; i < keys; i++) {
      print "delete", i * 104729 % keys
      if (i % 10 == 0) print "next a\nnext b"
    }
  }'
}

for capacity in 2 5 64 65535; do
  workload $capacity 2000 | "$PROGRAM" > out
  grep -qx '4,402 operations' out
done

# A fault among large pages still comes down to a few keys in small ones.
workload 64 2000 | expect_exit 1 "$PROGRAM" --mistake stale-separator --draw off
grep -qx '    insert 1 2 3 4 5' out

# So does one under a scan that has been read almost to the end.
awk 'BEGIN {
  for (i = 1; i <= 1000; i++) print "insert", i
  print "open a"
  for (i = 1; i <= 996; i++) print "next a"
  print "delete 1000 999 998"
}' > far
expect_exit 1 "$PROGRAM" far --mistake stale-cursor --draw off
grep -qx '    insert 1 2 3 4 5' out

# Prints a tree of 3^$1 leaves with nothing to spare, which hold the keys from 0 up.
tree() {
  awk -v height="$1" '
    function page(level,  slot) {
      if (level == 0) { printf "[%d %d]", key, key + 1; key += 2; return }
      printf "<"
      for (slot = 0; slot < 3; slot++) { if (slot > 0) printf " %d ", key; page(level - 1) }
      printf ">"
    }
    BEGIN { page(height); print "" }'
}

# A given tree of 118,098 keys is marked, and its faults come down to a few insertions.
tree 10 > given
{
  printf 'tree '; cat given
  printf 'check ann '; cat given
  printf 'open a 60003\ndelete 60000\ncheck bob '; cat given
} > exercise
expect_exit 1 "$PROGRAM" exercise --mistake short-copy --draw off
grep -q 'check ann  *passes  *same as both trees$' out
grep -q "bob's tree has key 60000 where it shouldn't" out
test "$(grep -c '^Example:' out)" = 2
test "$(grep -c '^    insert ' out)" = 2
test "$(wc -c < out)" -lt 5000

# The same tree is restored after each part, and a fault in the last part comes down as far.
{
  printf 'tree '; cat given
  printf 'open a 60002\nnext a\ninsert -1 -2 -3\nrestore\ninsert -1\nrestore\ncheck ann '; cat given
  printf 'delete 60000\nrestore\nnext a\n'
} > parts
expect_exit 1 "$PROGRAM" parts --mistake short-copy --draw off
test "$(grep -c 'restore  *restored  *same$' out)" = 3
grep -q 'check ann  *passes  *same as both trees$' out
grep -q 'next a  *60003  *same$' out
test "$(grep -c '^Example:' out)" = 2
test "$(grep -c '^    insert ' out)" = 2
test "$(wc -c < out)" -lt 5000

# A drawing that's nested absurdly deep just fails.
awk 'BEGIN {
  printf "check ann "
  for (i = 0; i < 20000; i++) printf "<"
  printf "[]"
  for (i = 0; i < 20000; i++) printf ">"
}' > deep
expect_exit 1 "$PROGRAM" deep --draw off
grep -q "ann's tree leaves p1 less than half full" out
