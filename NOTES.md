# Notes

## Open questions about the spec
- Does the time limit for `short-copy` and `stale-cursor` also cover a workload with thousands of
  faults? It's taken to be for making examples. The faults' own cost is under Limits.

## Rules that must always hold
1. Both trees hold exactly the same keys after every operation.
2. Every page except the root stays at least half full.
3. Pages merge only when borrowing is impossible.
4. An open scan never skips or repeats a surviving key.
5. A lost key or a misplaced cursor is never passed off as a harmless difference in shape.
6. A classroom example, run as it's printed, shows the fault that it's an example of.
7. Once it has its first pages, or has been given them again by `restore`, the old tree is changed by
   the C code alone. The new tree never uses the C deletion.
8. A drawing that loses or hides a key, or breaks a rule of shape, never passes, and a right one
   never fails, whichever way the student split a page.
9. Checks change nothing else. Every operation's row, diagram and example is as it would be without
   them, apart from line numbers, and no student's drawing affects another's mark.
10. Straight after `restore`, both trees have exactly the figure's pages, whatever came before it.
11. Once a key has been deleted in a part, a drawing that's unlike either tree never gets a plain pass
    there unless its merges were judged.

Rules 1 to 4 are for runs without `--mistake`. All of them hold for a run that starts from a given tree.

## Other rules that a user would notice
- As shipped, both deletions are right, so the two trees differ only in structure. Faults to teach
  with come from `--mistake`.
- A record is just its key. Inserting a key that's there, or deleting one that isn't, changes nothing.
- A leaf is half full with half its capacity in keys, rounded up. A branch is measured by its
  children, of which it holds one more than the capacity.
- Only the page directly to the left or right, under the same parent, can lend. Borrowing is
  impossible when neither has more than the minimum.
- A scan sees a key that's inserted ahead of it, even once it has reached the end. It never goes back
  for a key that's behind it, even one that was deleted and inserted again.
- A scan keeps how far it has come through a `restore`. It sees the restored keys that are ahead of
  it, and doesn't go back for those behind it.
- Page numbers are no part of a tree's shape. A separator may be a key that has been deleted.
- The letters in a scan's or a student's name are A to Z, in either case. Any other refuses the workload.
- A workload is refused before any of it runs if a line is wrong, or uses a scan that isn't open.
- A cursor is misplaced as soon as it's on the wrong record, whether or not the scan is read again.
  So is one that's on the right key in a leaf that isn't under the root, or that's missing.
- A branch whose separators are out of order counts as a key that a search misses.
- An empty leaf that another links to is visible, whether or not a scan has reached it yet.
- For each operation and tree, the report names the worst fault in the pages, and every misplaced cursor.
- Of a lost key and an extra one, the row names the first in the leaves. If the extra key is just
  where the lost one should be, it names the lost one.
- After a fault, both trees are rebuilt by inserting the right keys in order, and their scans are put
  back, so that later faults are found too. Their shapes start the same again. So until the next
  `restore`, the old tree is no longer the exercise's answer, and a right drawing may be unlike it.
- There's one example for each symptom in each tree, made from its first occurrence. It shows the same
  symptom, but may have smaller pages, renumbered keys, deletions that the workload didn't have, and
  a scan that's opened at a key which the workload reached by reading.
- An example needs all of its operations, but may have more than 10.
- Examples stay short however large a given tree is, and contain no checks. One begins with a `tree`
  line only if none of 10 operations or fewer was found without it.
- If the operations on the keys near the fault don't show it, or are too many to replay quickly, a few
  other keys and a scan `a` are tried, and the shortest example that they give is used.
- With `short-copy` or `stale-cursor`, a workload that has only a few faults takes at most twice as
  long as it does without the mistake, plus two seconds.
- An example is made from the part that its fault is in, with the scans that were open as that part
  began. It keeps a `restore` only if the fault doesn't show that way, and then has a `tree` line too.
- Two pages match in a diagram if they have the same keys, cursors and height, and their links are
  right, or wrong in the same way.
- A diagram never folds a line that differs. Free pages don't count toward the 60 that it draws in full.
- Rebuilt trees aren't judged until after the next operation, which is blamed for any fault in them.
- A check counts as something that `capacity` and `tree` have to come before.
- A drawing's worst fault is the one that would be named for a tree with those pages. A needless
  merge is named only if there's no other.
- A drawing is never the same as a tree that has a broken link, or any other fault in its pages. A
  misplaced cursor doesn't count, since a drawing has no scans.
- Inserting a key that's there, or deleting one that isn't, is no change of keys. So it doesn't alter
  what a drawing's merges are judged from, and isn't the first key deleted.
- A student may be checked many times. Each drawing gets its own mark, and the last before a deletion
  is the one that counts for the merges after it.
- No drawing or deletion from before a `restore` counts for the merges after it, even if the `restore`
  changed no key.

## Limits
- A workload may be any size, but every page is checked after every operation, so twice the keys take
  about four times as long. The C isn't trusted to say which pages changed.
- Each fault costs a rebuild of both trees, and a diagram. So a workload in which nearly every deletion
  is a fault takes about three times as long as it does without the mistake.
- Making an example can still take minutes for a fault that a few keys can't show. No planted mistake
  is known to give one.
- A crash in the C ends the report with a panic. It gets no label, summary or example.
- A tree whose brackets are nested some hundreds of thousands deep runs out of stack, which is a
  panic. No tree without a fault is deeper than 64.
