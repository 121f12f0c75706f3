# Reviews

## 2027-01-07, after `restore` was added
One bug, which is about time. No wrong answer, label or mark was found, and no lost key.

### Bug: with large pages and an open scan, making an example takes minutes
    printf 'capacity 4000\ninsert %s\nopen a 4001\ndelete 1 2\n' "$(seq -s ' ' 4001)" > slow.txt
    out/twotrees slow.txt --mistake short-copy

- **Right answer:** the report in a second or so. The tree has only two leaves, and the workload
  takes 0.3 s without the mistake. With the mistake, it takes 0.2 s if the `open` line is left out,
  and also if the same two leaves are given by a `tree` line. README.md's only warning is that every
  page is checked after every operation, which those runs do too.
- **What it did:** the release build took 150 s, and then ended with a right example of 8 operations.
  The same workload took 15 s at capacity 1,000 and 53 s at 2,000. At 8,000 it was stopped after
  570 s, with nothing yet written to its pipe. The limit is 65,535. `--mistake stale-cursor` is slow
  too, with 104 s at 4,000.

### For the owner to decide
The first four follow from limits that README.md or NOTES.md gives, but could hurt a user. All were
seen.

1. **A right drawing fails if the student splits a leaf the other way, and wasn't asked to draw that.**
   ann splits into `[30 40 50]` and `[55 60]`, so she has to merge. She fails with "merges pages when
   a sibling could lend", since she's judged from the C's split. The same drawing passes if she's
   also checked after the insertion. Rule 8 in NOTES.md says that a right drawing never fails.

       tree <[10 20] 30 [30 40 50 60] 70 [70 80]>
       insert 55
       delete 80
       check ann <[10 20] 30 [30 40 50] 55 [55 60 70]>

2. **A row doesn't say when merges weren't judged.** This needless merge gets a plain `passes`, and
   exit code 0. It fails if the keys are deleted on two lines, with a right drawing by ann between
   them. But it passes even then if her name is spelled `Ann` the second time.

       tree <[1 2 3] 4 [4 5] 6 [6 7 8]>
       delete 8 5
       check ann <[1 2 3] 4 [4 6 7]>

3. **Counting pages misses some needless merges.** README.md names a drawing that also splits a page,
   and that does pass. So does any merge after an insertion. And so does this one, which splits
   nothing: it avoids the merge that was due, and merges the last two leaves instead.

       tree <[1 2] 3 [3 4] 5 [5 6 7] 8 [8 9] 10 [10 11]>
       delete 1
       check ann <[2 3] 4 [4 5] 6 [6 7] 8 [8 9 10 11]>

4. **In a file whose lines end in just CR, the first comment hides all that follows.** That's so even
   if the file doesn't begin with it. `printf 'insert 1 # c\rcheck a [2]\r'` gives exit code 0, and
   the wrong drawing isn't marked.

5. **Is an example of 15 operations short enough?** The tests allow 10, but no rule sets a limit for a
   workload without a `tree` line. With `--mistake stale-separator`, the workload below comes back
   uncut, although `insert 1 2 3 4 5` and `delete 1` show the same symptom. Fewer than 1 example in
   100 had over 10 operations, and none had over 15.

       capacity 3
       insert 1 2 3 4 5 6 7 8 9 10 11 12
       delete 1 2 3

### What was tried
- 1,660 generated workloads, against a separate model of both deletions, the scans and the marking.
  They had capacities from 2 to 100, given trees, restores, the extreme keys, and right and spoiled
  drawings. Every answer, label, pass or failure, and exit code agreed. Each was also run with all
  five mistakes, and every example showed its fault when it was run as printed.
- 3,000 more with keys in order, for long examples. In a tenth of them, each operation of each example
  was dropped in turn, and all were needed.
- 600 parts run after a `restore` and on their own. Their rows and diagrams were the same, page
  numbers included, with and without a mistake.
- Odd text: a byte order mark, CR LF, signs, bad bytes, brackets without spaces, a student named
  `tree`, and the report piped back in. Also a folder as the workload, and a full disk.
- Large input: capacity 65,535 with a given tree, 500 scans, 5,000 parts and 40,000 drawings. Each took
  a few seconds at most. A drawing nested 500,000 deep panics, as NOTES.md says.
