# Reviews
The bugs below are fixed, and the owner has settled the questions. README.md and NOTES.md have today's
rules.

## 2027-01-07, after `restore` was added
One bug, which is about time. No wrong answer, label or mark was found, and no lost key.

### Bug: with large pages and an open scan, making an example takes minutes
    printf 'capacity 4000\ninsert %s\nopen a 4001\ndelete 1 2\n' "$(seq -s ' ' 4001)" > slow.txt
    out/twotrees slow.txt --mistake short-copy

- **Right answer:** the report in a second or so. The tree has only two leaves, and the workload
  takes 0.3 s without the mistake. With the mistake, it takes 0.2 s if the `open` line is left out,
  and also if the same two leaves are given by a `tree` line. README.md's only warning is that every
  page is checked after every operation, which those runs do too.
- **What it did:** the release build took 150 s, and then ended with a right example of 8 operations.
  The same workload took 15 s at capacity 1,000 and 53 s at 2,000. At 8,000 it was stopped after
  570 s, with nothing yet written to its pipe. The limit is 65,535. `--mistake stale-cursor` is slow
  too, with 104 s at 4,000.

### For the owner to decide
The first four follow from limits that README.md or NOTES.md gives, but could hurt a user. All were
seen.

1. **A right drawing fails if the student splits a leaf the other way, and wasn't asked to draw that.**
   ann splits into `[30 40 50]` and `[55 60]`, so she has to merge. She fails with "merges pages when
   a sibling could lend", since she's judged from the C's split. The same drawing passes if she's
   also checked after the insertion. Rule 8 in NOTES.md says that a right drawing never fails.

       tree <[10 20] 30 [30 40 50 60] 70 [70 80]>
       insert 55
       delete 80
       check ann <[10 20] 30 [30 40 50] 55 [55 60 70]>

2. **A row doesn't say when merges weren't judged.** This needless merge gets a plain `passes`, and
   exit code 0. It fails if the keys are deleted on two lines, with a right drawing by ann between
   them. But it passes even then if her name is spelled `Ann` the second time.

       tree <[1 2 3] 4 [4 5] 6 [6 7 8]>
       delete 8 5
       check ann <[1 2 3] 4 [4 6 7]>

3. **Counting pages misses some needless merges.** README.md names a drawing that also splits a page,
   and that does pass. So does any merge after an insertion. And so does this one, which splits
   nothing: it avoids the merge that was due, and merges the last two leaves instead.

       tree <[1 2] 3 [3 4] 5 [5 6 7] 8 [8 9] 10 [10 11]>
       delete 1
       check ann <[2 3] 4 [4 5] 6 [6 7] 8 [8 9 10 11]>

4. **In a file whose lines end in just CR, the first comment hides all that follows.** That's so even
   if the file doesn't begin with it. `printf 'insert 1 # c\rcheck a [2]\r'` gives exit code 0, and
   the wrong drawing isn't marked.

5. **Is an example of 15 operations short enough?** The tests allow 10, but no rule sets a limit for a
   workload without a `tree` line. With `--mistake stale-separator`, the workload below comes back
   uncut, although `insert 1 2 3 4 5` and `delete 1` show the same symptom. Fewer than 1 example in
   100 had over 10 operations, and none had over 15.

       capacity 3
       insert 1 2 3 4 5 6 7 8 9 10 11 12
       delete 1 2 3

### What was tried
- 1,660 generated workloads, against a separate model of both deletions, the scans and the marking.
  They had capacities from 2 to 100, given trees, restores, the extreme keys, and right and spoiled
  drawings. Every answer, label, pass or failure, and exit code agreed. Each was also run with all
  five mistakes, and every example showed its fault when it was run as printed.
- 3,000 more with keys in order, for long examples. In a tenth of them, each operation of each example
  was dropped in turn, and all were needed.
- 600 parts run after a `restore` and on their own. Their rows and diagrams were the same, page
  numbers included, with and without a mistake.
- Odd text: a byte order mark, CR LF, signs, bad bytes, brackets without spaces, a student named
  `tree`, and the report piped back in. Also a folder as the workload, and a full disk.
- Large input: capacity 65,535 with a given tree, 500 scans, 5,000 parts and 40,000 drawings. Each took
  a few seconds at most. A drawing nested 500,000 deep panics, as NOTES.md says.

## 2027-01-07, a second look at the same code
One bug, which is again about time, and may be the one above in another form. No wrong answer, label,
mark or diagram was found.

### Bug: making an example can take minutes with the default pages too
    printf 'insert %s\nopen a 5\ndelete 2 1\n' "$(seq -s ' ' 10001 -1 1)" > slow.txt
    out/twotrees slow.txt --mistake short-copy --draw off

- **Right answer:** the report in about 30 s, which is what the workload takes without the mistake,
  or with the mistake and no `open` line. Both faults are in the first two leaves, and README.md only
  warns of the time that it takes to run the workload.
- **What it did:** the release build took 230 s, and ended with right examples of 7 and 9 operations.
  With 5,000 keys it took 56 s, against 6 s without the mistake and 10 s with the keys inserted in
  rising order. So a cure for large pages alone won't be enough. It's rare with small pages, and
  depends on just where the keys and the scan fall.
- **It needs neither a scan nor a large tree.** This one never holds more than 5 keys. It takes 3 s,
  and 42 s with `--mistake short-copy`:

      { echo insert 0 1 2; seq 10 50009 | sed 's/.*/insert &\ndelete &/'
        echo insert 60000 60001; echo delete 0 1; } > churn.txt

### For the owner to decide
Each of these keeps to the rules as they're written, but could hurt a user. All were seen.

1. **Folding can hide an exercise's answer.** When both trees agree and have 18 pages or more, only
   the first and last 6 are drawn, wherever the change was. Here the row says that p13 merges
   into p12, but p12 and its parent are among the "8 matching lines". No option shows them, not even
   `--draw always`. The ticket for `restore` asks for each part's answer to be drawn.

       tree <<[1 2] 3 [3 4] 5 [5 6] 7 [7 8]> 9 <[9 10] 11 [11 12] 13 [13 14] 15 [15 16]> 17 <[17 18] 19 [19 20] 21 [21 22] 23 [23 24]> 25 <[25 26] 27 [27 28] 29 [29 30] 31 [31 32]>>
       delete 17

2. **With `--mistake`, the old tree stops being the exercise's answer after a fault.** It's rebuilt
   too, with another shape. Without a mistake, ann is "same as both trees". With `short-copy`, she's
   "unlike either tree", and the old tree is drawn with four leaves, which these deletions can't give.

       tree <[1 2] 3 [3 4] 5 [5 6] 7 [7 8 9 10]>
       delete 1 9
       check ann <[2 3 4] 5 [5 6] 7 [7 8 10]>

3. **Is a lost key worse than an extra one?** A row names whichever comes first in the leaves. This
   drawing has lost 5, 6 and 7, but its row says only that it "has key 3 where it shouldn't".

       tree <[1 2] 3 [3 4] 5 [5 6 7]>
       delete 3
       check cy [1 2 3 4]

4. **A name with an accent refuses the whole class's file.** `check José [1 2]` gives exit code 2, and
   asks for "a letter, and then letters, digits or underscores". Nothing says that only A to Z count.

### What was tried
- 71,000 diagrams from 600 workloads, read back from the report. Their keys, links, cursors and scan
  lines were right. The kind of structural difference, whether any line had a `*`, and the notes on
  borrows and merges all agreed with the pages that were drawn.
- 4,178 examples from 5,000 workloads, half of them with a given tree. None hit another fault before
  its last operation, and none was longer than a workload of plain operations that it came from. None
  needed a `tree` line, so this didn't try the cutting down of a tree.
- 10,500 timed workloads of about 270 keys, inserted in five orders, with a scan near the deletions.
- The C alone, for 8 million operations against a plain array, with the address and undefined
  behavior sanitizers. They found no bad access or leak.
- Large input: a given tree of 2 million keys (9 s and 1.9 GB), a failing drawing beside a tree of
  198,000 keys, 30,000 restores at capacity 65,535, and 20,000 rebuilds.
- The command: repeated and odd options, links to the program and the workload, a pipe as the file,
  UTF-16, closed input and output, and a missing twotrees.foreign. A run was also paused, killed, and
  had its file replaced. None gave a wrong report or left a process running.
