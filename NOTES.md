# Notes

## Open questions about the spec
- **Where do visible differences come from, if both trees keep the rules?** The spec asks for both.
  As shipped, both deletions are right, so a workload shows only structural differences. To have
  something to teach with, `--mistake` plants a well-known mistake in the new deletion. The rules
  below hold for every run without it.
- **Does a scan see a key that's inserted while it's open?** The spec only speaks of surviving keys.
  Here it does if the key is ahead of the scan, so that an answer never depends on a tree's shape.
- **Who can lend?** Only the page directly to the left or right under the same parent, as in the
  textbooks. Borrowing is impossible when neither has more than the minimum.

## Rules that must always hold
1. Both trees hold exactly the same keys after every operation.
2. Every page except the root stays at least half full.
3. Pages merge only when borrowing is impossible.
4. An open scan never skips or repeats a surviving key.
5. A lost key or a misplaced cursor is never passed off as a harmless difference in shape.
6. A classroom example, run as it's printed, shows the fault that it's an example of.
7. The old tree is changed by the C code alone, and the new tree never uses the C deletion.
