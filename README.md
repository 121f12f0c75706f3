# Two Trees, One Workload

`twotrees` is for a database course that teaches with a B+ tree written in C. It replaces that tree's
deletion with a new one, written in Stet, and shows what the replacement changes.

You give it a *workload*, which is a text file of insertions, deletions, searches and scans. It runs
that on two copies of the tree. The *old tree* deletes in C, and the *new tree* borrows and merges in
Stet, through the C module's page calls. After each operation it says whether the trees differ only in
shape, which is harmless, or have a fault, such as a lost key or a misplaced cursor. It cuts each kind
of fault down to an example that fits on a blackboard. It can also start an exercise from a textbook's
figure, and mark students' drawings of what comes next.

## Comparing the two trees
Build the program first, which needs a C compiler. If you move it, keep the folder twotrees.foreign
beside it.

    stet release -o out/twotrees

The file workloads/borrow.txt fills a tree, opens a scan at the key 30, and then deletes that key:

    # Both trees borrow, but from different siblings. An open scan doesn't notice.
    capacity 4
    insert 10 20 30 40 50 60 70 80 5
    open a 30
    delete 30
    next a
    next a

Run it with `out/twotrees workloads/borrow.txt`, which prints this report:

    A page holds up to 4 keys. The old tree deletes in C, and the new one in Stet.

    line  operation       answer         difference
       3  insert 10       inserted       same
       3  insert 20       inserted       same
       3  insert 30       inserted       same
       3  insert 40       inserted       same
       3  insert 50       inserted       same
       3  insert 60       inserted       same
       3  insert 70       inserted       same
       3  insert 80       inserted       same
       3  insert 5        inserted       same
       4  open a 30       opened         same
       5  delete 30       deleted        structural: the leaves divide the keys differently
            in the new tree, p1 borrows 1 key from p3

           old tree                         new tree
        *  p2 <20 50>                       p2 <30 60>
        *  ├─ p0 [5 10] → p1                ├─ p0 [5 10 20] → p1
        *  ├─ p1 [20 a▸40] → p3             ├─ p1 [a▸40 50] → p3
        *  └─ p3 [50 60 70 80]              └─ p3 [60 70 80]
           scan a at key 40 (p1, slot 1)    scan a at key 40 (p1, slot 0)

       6  next a          40             structural: the leaves divide the keys differently
       7  next a          50             structural: the leaves divide the keys differently

           old tree                         new tree
        *  p2 <20 50>                       p2 <30 60>
        *  ├─ p0 [5 10] → p1                ├─ p0 [5 10 20] → p1
        *  ├─ p1 [20 40] → p3               ├─ p1 [40 50] → p3
        *  └─ p3 [50 a▸60 70 80]            └─ p3 [a▸60 70 80]
           scan a at key 60 (p3, slot 1)    scan a at key 60 (p3, slot 0)

    13 operations
      10 same
      3 structural

Each row has an operation's answer, and a label for how the trees then differ. Here they borrowed from
different siblings, so their shapes differ, but the scan returns 40 and then 50 in both.

In a diagram, `<…>` is a branch, and `[…] → p1` is a leaf and its link. `a▸` is at the key that scan `a`
returns next, and `*` marks the lines that differ.

### Options and exit codes
The command is `twotrees [--draw WHEN] [--mistake NAME] [WORKLOAD]`. If no file is named, it reads
standard input, as in `echo 'insert 1 2 3 4 5' | out/twotrees --draw always`.

By default, which is `--draw changes`, the trees are drawn when a new kind of difference appears, at
each fault, after the last operation before each `restore` and at the end. `--draw always` draws them
after every operation, and `--draw off` after none. `--mistake` is described under Planting a mistake.

The exit code is 0 if the run finds no fault, 1 if there's a fault in a tree or a drawing, and 2 for a
bad workload or option. A crash in the C, or output that can't be written, gives 101, and a closed pipe
gives 141.

## Writing a workload
| Line | What it does |
|-|-|
| `capacity 4` | Sets the most keys in a page, from 2 to 65535. It comes first, and is 4 if it's left out. |
| `tree <[5 10] 20 [20 30]>` | Starts both trees with just these pages. It may come once, after any capacity and before everything else, and counts as an operation. |
| `restore` | Puts both trees back to the `tree` line's pages, with the same numbers, to begin the next part. It may come any number of times after that line, and counts as an operation. Scans stay open, and the summary and the examples cover all the parts. |
| `insert 10 20`, `delete 10`, `find 20` | One operation for each key. Keys are whole numbers of 64 bits. |
| `open a`, `open a 15` | Opens the scan `a`, at the start or at the first key from 15 on. |
| `next a`, `close a` | Reads the scan's next key, or closes it. |
| `check ann <[5 10] 20 [20 30]>` | Marks ann's drawing against the keys that should be there now. Names are spelled like scans' names, and are independent of them. |

`#` begins a comment. LF, CR LF and a CR alone each end one line, in any mixture.
The file workloads/figure.txt is a sample that starts from a `tree` line.

In a tree, `[5 10]` is a leaf, and `<…>` is a branch: its children, with separators between them.
Spaces beside brackets are optional. Pages are numbered from p0 in the order of their opening
brackets, and leaves link from left to right. A `tree` with any fault refuses the workload, with its
line and the reason. So does any malformed line, including a drawing that can't be read.

## What the labels mean
| Label | Meaning |
|-|-|
| same | The trees have the same shape, keys and scans. |
| structural | Only their shapes differ, which no search or scan can notice. |
| structural, against the rules | The keys and scans are right, but a page is under half full or overfull, the root has one child, a merge was needless, a page leaked or the leaves are at different depths. |
| visible | A key is lost, extra or out of a search's reach, a link is broken, an empty leaf would stop a scan, a cursor is misplaced or an answer is wrong. |

The last two are faults. Each tree is judged against a sorted list, so the report says which one is
wrong.

## Planting a mistake
Both deletions are meant to be right, but they choose differently. The old one borrows a single key
and prefers its left sibling. The new one evens out with its fuller sibling, and merges to the right.
To see faults, plant a mistake in the new deletion, as in
`out/twotrees workloads/term.txt --mistake stale-cursor`.

| Mistake | What goes wrong |
|-|-|
| `short-copy` | A merge of two leaves copies one key too few. |
| `stale-cursor` | A borrow or a merge leaves the cursors where they were. |
| `stale-separator` | A borrow doesn't update the parent's separator. |
| `stale-link` | A merged leaf still links to the freed one. |
| `no-refill` | A page that's short of keys is left that way. |

The report then ends with a short workload for each kind of fault, and the pages before and after
its last operation. To run one, save it and pass the same `--mistake`. It begins with a `tree` line, cut
down to the pages that the fault needs, only if no short example was found without one.

## Marking drawings
A `check` line gives a student's drawing of the tree at that point. This is workloads/marking.txt:

    # Three students draw this tree as it should be once 20 is deleted.
    tree <[5 10] 20 [20 30] 50 [50 60 70 80]>
    delete 20
    check ann <[5 10] 20 [30 50] 60 [60 70 80]>
    check bob <[5 10] 30 [30 50] 55 [60 70 80]>
    check eve <[5 10] 20 [30 50] 60 [70 80]>

Run it with `out/twotrees workloads/marking.txt --draw off`. It prints this, and exits with 1:

    A page holds up to 4 keys. The old tree deletes in C, and the new one in Stet.

    line  operation       answer         difference
       2  tree            set            same
       3  delete 20       deleted        same
            in the new tree, p2 borrows 1 key from p3
       4  check ann       passes         same as both trees
       5  check bob       passes         structural: unlike either tree
       6  check eve       fails          visible: eve's tree has lost key 60

    2 operations
      2 same
    3 drawings
      1 same
      1 structural
      1 visible

Bob chose other separators than either tree has, but his tree is right, so he passes. Eve left out a key.

A drawing with a fault fails, and its row gives the worst one. Any other passes, and is compared with
the trees as the last operation left them, before any rebuild. One that fails is drawn beside the old
tree. `--draw always` draws every one, and `--draw off` none. A check isn't an operation: the summary
counts drawings separately, and they cause no rebuild and no example.

If the latest change of keys was a deletion, a needless merge is a fault too, the least of them. It's
judged from that student's last drawing between the deletion and the change before it. If there's
none, the trees just before it serve, but only if this is the first key deleted in this part, and no
insertion has split a page in it. A part runs from the last `restore`, or else from the start.

**Merges aren't judged if there's still nothing to judge from, if that drawing failed, or if the
latest change was an insertion.** Once a key has been deleted in this part, the row of such a drawing
ends `merges not judged` if it passes as unlike either tree. To have every deletion judged, ask for
a drawing after each key. A needless merge is found by counting pages, so it goes unnoticed in a
drawing that also splits another page, or that avoids a merge that was due.

## Limits
A workload may be any size. But the C isn't trusted to say which pages changed, so every page is checked
after every operation, and twice the keys take about four times as long. With pages of 4 keys,
inserting and deleting 1,000 keys takes half a second, and 5,000 keys about 15 seconds. A given
tree, or a `restore`, is one operation, so a few steps on one of 200,000 keys take a few seconds.
Making an example of a planted mistake usually adds less than a second, however long the workload is.

A diagram is drawn in full if neither tree has more than 60 pages. A larger one folds each long run of
matching lines, even if the operation changed those pages. NOTES.md has the rarer limits.

## What's proved, and what's only tested
What's *proved* holds for every input, and what's *tested* has only been tried on some. No proof covers
the C, reading a workload or printing the report. None rules out a panic, or says how long a run takes.

### The three rules in SPEC.md
The C isn't proved, so none of these rules is proved of a whole run. Each is proved of the steps that
the new deletion plans, and is checked in both trees after every operation.

1. **Both trees hold exactly the same keys after every operation.** It's proved that after the planned
   steps, a search finds the same keys as before, less the one that was deleted. It's also proved that
   the check calls an operation visible unless both trees hold exactly the right keys.
2. **Every page except the root stays at least half full, and pages merge only when borrowing is
   impossible.** It's proved that the planned steps leave the tree sound, and merge only when neither
   sibling can lend. It's also proved that the check finds a fault whenever such a page is under half
   full, or a deletion from a sound tree frees more pages than it had to.
3. **An open scan never skips or repeats a surviving key.** It's proved that the planned steps keep
   each cursor on its key, or move it to the next one if its own was deleted. It's also proved that the
   check calls an operation visible unless every open scan is on the key that's due.

A tree is *sound* if its keys are in order and a search finds each one, its leaves are linked and at
one depth, no page leaks or overflows, every page but the root is at least half full, and the root
hasn't just one child.

The proofs of the deletion hold for a sound tree of any size. They stop at the plan, so they don't
cover writing its steps to the C tree, or a `--mistake`. Both they and the checks assume that the C
reports its pages and cursors truly.

### What else is proved
**The right answers** come from a sorted list. It's proved to hold just the keys that the operations
call for, to say truly whether a key was there, and to give each scan the smallest key that's ahead of
it. No `restore`, and no operation on a key or on another scan, changes how far a scan has come.

**The check** is made on a fresh copy of the pages, once both trees have been given the operation.
- A wrong answer, a key that a search misses, a broken link and a link to an empty leaf are all visible.
- An overfull page and a root with one child are always faults, and no fault is classed as harmless.
- A cursor is never blamed if it's on the key that's due, in a leaf that's under the root, or at the
  end when no key is due.
- A run passes just when every operation was run, every drawing was marked, and none showed a fault.

**A drawing's mark** is proved from the point where its line has been read into pages.
- A drawing passes only if it holds exactly the right keys, a search finds each one, its leaves are at
  one depth, no page is under half full or overfull, and the root hasn't just one child.
- Where merges are judged, it never passes if it has freed more pages than the deletion had to. Apart
  from that, a sound drawing of the right keys always passes. The pages are counted from an earlier
  tree, which has to be sound, and choosing that tree is only tested.
- Once a key has been deleted in a part, a drawing that's unlike either tree gets a plain pass only if
  its merges were judged. It's never marked `merges not judged` if they were, or before that deletion.
- A drawing is never called the same as a tree that has a broken link.
- Marking one changes neither tree, nor any other student's drawings or what they're judged from.

**The calls to the C** keep the two trees apart. No operation writes to the old tree through the page
calls, except to load a figure, and none on the new tree calls the C deletion. Only a `tree` line or a
`restore` loads pages, and they're the `tree` line's. A `restore` always loads them, and makes no other
call that changes a page.

### What's only tested
- The C and its glue are only tested. That includes that it builds sound trees, reports them truly,
  carries out a plan as the proof says, and has just the figure's pages after a `tree` or a `restore`.
- Tests show that right pages and answers are never blamed, that a leaked page or uneven leaves are
  found in the two trees, and that "same" is told from "structural". They also cover rebuilding the
  trees after a fault, and which fault is the worst.
- In marking, tests show which drawing or tree a student's merges are judged from, and so that a right
  drawing passes however its student split, borrowed and merged. They also show that marking sees every
  operation, which tree a drawing is the same as, and that checks change nothing else in the report.
- Reading a workload, refusing a faulty `tree` line, the rows, the diagrams and the exit codes are only
  tested.
- So is that each example is short, is quick to make, shows its fault as it's printed, and needs every
  one of its operations.

`stet prove` checks the proofs, and `stet test --scripts` runs the tests.

## Where things are
| Files | What they do |
|-|-|
| course/ | This is the C module, and btree.h is its interface. |
| src/btree.stet, btree.c | They connect Stet to the C. |
| src/main.stet | It reads the options and the workload, and chooses the exit code. |
| src/workload.stet, figure.stet | They read and write a workload and its trees. |
| src/deletion.stet, rebalance.stet, mistake.stet | The first two are the new deletion, and the last spoils it on request. |
| src/comparison.stet, subject.stet, view.stet | They run both trees, and copy out their pages. |
| src/audit.stet, model.stet, fault.stet, shape.stet | They judge each tree against the sorted list, and compare the two shapes. |
| src/marking.stet | It marks students' drawings. |
| src/report.stet, report/, tally.stet, diagram.stet | They print the rows, the summary, the examples and the diagrams. |
| src/reduce.stet, reduce/, rewrite.stet, trim.stet | They cut a workload down to an example. |
| src/meaning.stet, soundness.stet, *_rules.stet | They define what the claims say. |
| src/proofs/ | It has the lemmas and invariants for the deletion, the walk of a tree and the audit. |
| src/*.tests, golden/ | These are the tests, and the reports that they expect. helpers.tests and sketch.tests have their helpers. |
| test/ | These scripts try the built program, with large workloads and against its time limit. |
| workloads/ | These are the sample workloads. |
| proofs/found/ | `stet prove` keeps its longer searches here. |
