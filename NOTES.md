# Notes

## Open questions about the spec
- **Where do visible differences come from, if both trees keep the rules?** The spec asks for both.
  As shipped, both deletions are right, so a workload shows only structural differences. To have
  something to teach with, `--mistake` plants a well-known mistake in the new deletion. The rules
  below hold for every run without it.
- **Does a scan see a key that's inserted while it's open?** The spec only speaks of surviving keys.
  Here it does if the key is ahead of the scan, so that an answer never depends on a tree's shape.
- **Who can lend?** Only the page directly to the left or right under the same parent, as in the
  textbooks. Borrowing is impossible when neither has more than the minimum.
- **How large may a workload be?** Every page is checked after every operation, so twice the keys
  take about four times as long. Checking only the pages that changed would be far quicker, but would
  have to trust the C to say which those are.
- **Should a crash in the C be labeled, and reduced to an example?** Now the report ends there with a
  panic, and no summary. No workload is known to crash the C as it's shipped, but a changed copy of
  it may crash.
- **Does a carriage return alone end a line?** Here only LF and CR LF do. So a file with just CRs is
  one line, and if it begins with a comment, it passes as an empty workload.

## Rules that must always hold
1. Both trees hold exactly the same keys after every operation.
2. Every page except the root stays at least half full.
3. Pages merge only when borrowing is impossible.
4. An open scan never skips or repeats a surviving key.
5. A lost key or a misplaced cursor is never passed off as a harmless difference in shape.
6. A classroom example, run as it's printed, shows the fault that it's an example of.
7. The old tree is changed by the C code alone, and the new tree never uses the C deletion.

## Other rules that a user would notice
- A record is just its key. Inserting a key that's there, or deleting one that isn't, changes nothing.
- A leaf is half full with half its capacity in keys, rounded up. A branch is measured by its
  children, of which it holds one more than the capacity.
- A scan that has reached the end goes on if a larger key is inserted. It never goes back for a key
  that's behind it, even one that was deleted and inserted again.
- Page numbers are no part of a tree's shape. A separator may be a key that has been deleted.
- A workload is refused before any of it runs if a line is wrong, or uses a scan that isn't open.
- A cursor is misplaced as soon as it's on the wrong record, whether or not the scan is read again.
  So is one that's on the right key in a leaf that isn't under the root, or that's missing.
- A branch whose separators are out of order counts as a key that a search misses.
- An empty leaf that another links to is visible, whether or not a scan has reached it yet.
- For each operation and tree, the report names the worst fault in the pages, and every misplaced cursor.
- After a fault, both trees are rebuilt by inserting the right keys in order, and their scans are put
  back, so that later faults are found too. Their shapes start the same again.
- There's one example for each symptom in each tree, made from its first occurrence. It shows the same
  symptom, but may have smaller pages, renumbered keys, deletions that the workload didn't have, and
  a scan that's opened at a key which the workload reached by reading.
- Two pages match in a diagram if they have the same keys, cursors and height, and their links are
  right, or wrong in the same way.
- A diagram folds a long run of lines that match in both trees, and never a line that differs.
- Rebuilt trees aren't judged until after the next operation, which is blamed for any fault in them.
