# Notes

## Rules that must always hold
1. Both trees hold exactly the same keys after every operation.
2. Every page except the root stays at least half full.
3. Pages merge only when borrowing is impossible.
4. An open scan never skips or repeats a surviving key.
5. A lost key or a misplaced cursor is never passed off as a harmless difference in shape.
6. A classroom example, run as it's printed, shows the fault that it's an example of.
7. Once it has its first pages, or has been given them again by `restore`, the old tree is changed by
   the C code alone. The new tree never uses the C deletion.
8. A drawing that loses or hides a key, or breaks a rule of shape, never passes, and a right one
   never fails, whichever way the student split a page.
9. Checks change nothing else. Every operation's row, diagram and example is as it would be without
   them, apart from line numbers, and no student's drawing affects another's mark.
10. Straight after `restore`, both trees have exactly the figure's pages, whatever came before it.
11. Once a key has been deleted in a part, a drawing that's unlike either tree never gets a plain pass
    there unless its merges were judged.

Rules 1 to 4 are for runs without `--mistake`.

## Other rules that a user would notice
### Keys, pages and scans
- A record is just its key. Inserting a key that's there, or deleting one that isn't, changes nothing.
- A leaf is half full with half its capacity in keys, rounded up. A branch is measured by its
  children, of which it holds one more than the capacity.
- Only the page directly to the left or right, under the same parent, can lend. Borrowing is
  impossible when neither has more than the minimum.
- Page numbers are no part of a tree's shape. A separator may be a key that has been deleted.
- A scan sees every key that's inserted or restored ahead of it, even once it has reached the end. It
  never goes back for a key that's behind it, even one that was deleted and has come back.

### Reading a workload
- The letters in a scan's or a student's name are A to Z, in either case. Any other refuses the workload.
- A workload is refused before any of it runs if a line is wrong, or uses a scan that isn't open.

### Faults
- For each operation and tree, the report names the worst fault in the pages, and every misplaced
  cursor. Of a lost key and an extra one, it names the first in the leaves, or the lost one if the
  extra key is just where that should be. A drawing's worst fault is chosen in the same way.
- A fault counts before any search or scan meets it. That goes for a cursor on the wrong record, and
  for an empty leaf that another links to, which is visible.
- A cursor is also misplaced if it's missing, or on the right key in a leaf that isn't under the root.
- A branch whose separators are out of order counts as a key that a search misses.
- After a fault, both trees are rebuilt by inserting the right keys in order, and their scans are put
  back. Their shapes start the same again. So until the next `restore`, the old tree is no longer the
  exercise's answer, and a right drawing may be unlike it. Rebuilt trees aren't judged until after the
  next operation, which is blamed for any fault in them.

### Diagrams
- Two pages match if they have the same keys, cursors and height, and their links are right, or wrong
  in the same way. A line that differs is never folded.
- Free pages don't count toward the 60 that are drawn in full.

### Examples
- There's one example for each symptom in each tree, made from the part in which it first shows, with
  the scans that were open as that part began. It shows the same symptom, but may have smaller pages,
  renumbered keys, deletions that the workload didn't have, and a scan that's opened at a key which the
  workload reached by reading. If the operations on the keys near the fault don't show it, or are too
  many to replay quickly, it's the shortest that a few other keys and a scan `a` give.
- An example has no checks and needs all of its operations. It stays short however large a given tree
  is, but may have more than 10. It begins with a `tree` line only if none of 10 operations or fewer was
  found without one, and then keeps a `restore` only if the fault doesn't show in its part alone.
- With `short-copy` or `stale-cursor`, making the examples leaves a run at most twice as long as it is
  without the mistake, plus two seconds. The cost of the faults themselves is under Limits.

### Drawings
- A drawing is never the same as a tree that has a broken link, or any other fault in its pages. A
  misplaced cursor doesn't count, since a drawing has no scans.
- A student may be checked many times, and each drawing gets its own mark. What counts for the merges
  of a deletion is their last drawing since the previous change of keys, and never a drawing or a
  deletion from before a `restore`, even one that changed no key. Inserting a key that's there, or
  deleting one that isn't, is no change of keys, and so isn't the first key deleted either.

## Limits
- Each fault costs a rebuild of both trees, and a diagram. So a workload in which nearly every deletion
  is a fault takes about three times as long as it does without the mistake.
- Making an example can take minutes for a fault that a few keys can't show. No planted mistake is
  known to give one.
- A crash in the C ends the report with a panic. It gets no label, summary or example.
- A tree whose brackets are nested some hundreds of thousands deep runs out of stack, which is a
  panic. No tree without a fault is deeper than 64.
