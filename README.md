# Two Trees, One Workload

`twotrees` replaces the deletion in a course's C B+ tree, and shows what that changes. It runs a
workload on two copies of the tree. The old one deletes in C. The new one borrows and merges in
Stet, through the C module's page calls. After each operation it labels how they differ and, where
it's worth seeing, draws their pages. It cuts each kind of fault down to a classroom example. It can
also start each part of an exercise from a textbook's figure, and mark students' drawings of what
comes next.

    stet release -o out/twotrees
    out/twotrees workloads/borrow.txt
    out/twotrees workloads/figure.txt
    out/twotrees workloads/term.txt --mistake stale-cursor
    echo 'insert 1 2 3 4 5' | out/twotrees --draw always

Building needs a C compiler. Keep the folder twotrees.foreign beside the program.

## Workloads
| Line | What it does |
|-|-|
| `capacity 4` | Sets the most keys in a page, from 2 to 65535. It comes first, and is 4 if it's left out. |
| `tree <[5 10] 20 [20 30]>` | Starts both trees with just these pages. It may come once, after any capacity and before everything else, and counts as an operation. |
| `restore` | Puts both trees back to the `tree` line's pages, with the same numbers, to begin the next part. It may come any number of times after that line, and counts as an operation. Scans stay open, and the summary and the examples cover all the parts. |
| `insert 10 20`, `delete 10`, `find 20` | One operation for each key. Keys are whole numbers of 64 bits. |
| `open a`, `open a 15` | Opens the scan `a`, at the start or at the first key from 15 on. |
| `next a`, `close a` | Reads the scan's next key, or closes it. |
| `check ann <[5 10] 20 [20 30]>` | Marks ann's drawing against the keys that should be there now. Names are spelled like scans' names, and are independent of them. |

`#` begins a comment. LF, CR LF and a CR alone each end one line, in any mixture.

In a tree, `[5 10]` is a leaf, and `<…>` is a branch: its children, with separators between them.
Spaces beside brackets are optional. Pages are numbered from p0 in the order of their opening
brackets, and leaves link from left to right. A `tree` with any fault refuses the workload, with its
line and the reason. So does any malformed line, including a drawing that can't be read.

## The report
       5  delete 30       deleted        structural: the leaves divide the keys differently
            in the new tree, p1 borrows 1 key from p3

           old tree                         new tree
        *  p2 <20 50>                       p2 <30 60>
        *  ├─ p0 [5 10] → p1                ├─ p0 [5 10 20] → p1
        *  ├─ p1 [20 a▸40] → p3             ├─ p1 [a▸40 50] → p3
        *  └─ p3 [50 60 70 80]              └─ p3 [60 70 80]
           scan a at key 40 (p1, slot 1)    scan a at key 40 (p1, slot 0)

`<…>` is a branch, `[…] → p1` is a leaf and its link, `a▸` is the key that scan `a` returns next, and
`*` marks the lines that differ. The trees are drawn when a new kind of difference appears, at each
fault, after the last operation before each `restore` and at the end. `--draw always` and
`--draw off` change that. A diagram is drawn in full if neither tree has more than 60 pages. A larger
one folds each long run of matching lines, even if the operation changed those pages.

| Label | Meaning |
|-|-|
| same | The trees have the same shape, keys and scans. |
| structural | Only their shapes differ, which no search or scan can notice. |
| structural, against the rules | The keys and scans are right, but a page is under half full or overfull, the root has one child, a merge was needless, a page leaked or the leaves are at different depths. |
| visible | A key is lost, extra or out of a search's reach, a link is broken, an empty leaf would stop a scan, a cursor is misplaced or an answer is wrong. |

The last two are faults. Each tree is judged against a sorted list, so the report says which one is
wrong. The exit code is 1 if there's a fault in a tree or a drawing, 2 for a bad workload or option,
and 0 if the run finds no fault.
A crash in the C, or output that can't be written, gives 101, and a closed pipe 141.

Both deletions are meant to be right, but they choose differently. The old one borrows a single key
and prefers its left sibling. The new one evens out with its fuller sibling, and merges to the right.
To see faults, plant one in the new deletion with `--mistake`:

| Mistake | What goes wrong |
|-|-|
| `short-copy` | A merge of two leaves copies one key too few. |
| `stale-cursor` | A borrow or a merge leaves the cursors where they were. |
| `stale-separator` | A borrow doesn't update the parent's separator. |
| `stale-link` | A merged leaf still links to the freed one. |
| `no-refill` | A page that's short of keys is left that way. |

The report then ends with a short workload for each kind of fault, and the pages before and after
its last operation. To run one, save it and pass the same `--mistake`. It begins with a `tree` line, cut
down to the pages that the fault needs, only if no short example was found without one.

Every page is checked after every operation, so the time grows with both. With pages of 4 keys,
inserting and deleting 1,000 keys takes half a second, and 5,000 keys about 15 seconds. A given
tree, or a `restore`, is one operation, so a few steps on one of 200,000 keys take a few seconds.
Making an example of a planted mistake usually adds less than a second, however long the workload is.

## Marking drawings
       2  delete 20       deleted        same
       3  check ann       passes         same as both trees
       4  check bob       passes         structural: unlike either tree
       5  check eve       fails          visible: eve's tree has lost key 60

A drawing with a fault fails, and its row gives the worst one. Any other passes, and is compared with
the trees as the last operation left them, before any rebuild. One that fails is drawn beside the old
tree. `--draw always` draws every one, and `--draw off` none. A check isn't an operation: the summary
counts drawings separately, and they cause no rebuild and no example.

If the latest change of keys was a deletion, a needless merge is a fault too, the least of them. It's
judged from that student's last drawing between the deletion and the change before it. If there's
none, the trees just before it serve, but only if this is the first key deleted in this part, and no
insertion has split a page in it. A part runs from the last `restore`, or else from the start.

**Merges aren't judged if there's still nothing to judge from, if that drawing failed, or if the
latest change was an insertion.** Once a key has been deleted in this part, the row of such a drawing
ends `merges not judged` if it passes as unlike either tree. To have every deletion judged, ask for
a drawing after each key. A needless merge is found by counting pages, so it goes unnoticed in a
drawing that also splits another page, or that avoids a merge that was due.

## What's proved, and what isn't
No proof rules out a panic, or says how long a run takes. None covers the C, reading a workload or
printing the report.

A tree is *sound* if its keys are in order and a search finds each one, its leaves are linked and at
one depth, no page leaks or overflows, every page but the root is at least half full, and the root
hasn't just one child.

**Proved of the new deletion,** for a tree of any size. If the tree is sound, the steps that it plans:
- leave a tree in which a search finds the same keys, less the one that was deleted. There are no
  steps just when that key wasn't there.
- leave it sound.
- merge only when neither sibling can lend, among leaves and among branches.
- keep each cursor on its key, or move it to the next one if its own was deleted.

That assumes that the C reports its pages and cursors truly. It stops at the plan, so it doesn't
cover writing the steps to the C tree, or a `--mistake`.

**Proved of the sorted list** that both trees are judged against:
- After a `tree` line or a `restore`, it holds exactly the keys in the given tree's leaves.
- An insertion adds just its key, a deletion removes just its key, and each answer says whether the
  key was there.
- A scan returns the smallest key that's ahead of it, and then has only larger keys ahead. No
  `restore`, and no operation on a key or on another scan, changes how far it has come.

**Proved of the judging,** on a copy of the pages and cursors:
- Both trees are given each operation, and the copy is taken afresh after it. A rebuild leaves the
  list as it was.
- An operation is visible unless both trees gave the list's answer, their leaves hold exactly its
  keys, a search finds each of those, each leaf links to the next, no link leads to an empty leaf,
  and every open scan is on the key that's due, in a leaf that's under the root.
- A page that's under half full or overfull is always a fault, and so is a root with one child. So is
  a deletion from a sound tree that frees more pages than it had to, which is how a needless merge is
  found.
- A cursor is never blamed if it's on the key that's due, in a leaf that's under the root, or at the
  end when no key is due. That holds however damaged the rest of the tree is.

**Proved of the outcome:** a fault is always classed as "visible" or "structural, against the rules".
A run passes just when every operation was run, every drawing was marked, and there was no fault in
either tree or in any drawing.

**Proved of a drawing's mark,** once its line has been read into pages:
- It never passes unless its leaves hold exactly the right keys, in order and at one depth, a search
  finds each key, no page is under half full or overfull, and the root hasn't just one child. Where
  merges are judged, it never passes if it has freed more pages than the deletion had to.
- A sound drawing of the right keys always passes, unless it has freed too many pages. They're
  counted from the tree that its merges are judged from, and choosing that tree is only tested.
- Once a key has been deleted in this part, it never gets a plain pass as unlike either tree unless
  its merges were judged. It's never marked `merges not judged` if they were, or before that deletion.
- It's never called the same as a tree that has a broken link.
- Marking it leaves every other student's drawings, and what anyone's merges are judged from, as
  they were. It only reads the two trees, which the compiler enforces.

**Proved of the calls to the C:**
- Apart from loading a figure, no operation writes to the old tree through the page calls. None on
  the new tree calls the C deletion.
- Only a `tree` line or a `restore` asks the C to load pages, and only the `tree` line's pages.
- A `restore` always asks for that, for each tree, whatever came before it, even a rebuild. It makes
  no other call that changes a page.

**Checked after every operation, in both trees,** on the copy that the C gives: all that the judging
covers, and that no page leaks and the leaves are at one depth.

**Only tested:**
- All of the C and its glue, including that it builds sound trees, that its copies of pages and
  cursors are true, and that a plan's steps change it as the proof says.
- That both trees really have the figure's pages after a `tree` line or a `restore`, and number new
  pages in the same way each time.
- That an operation whose pages and answers are right is never blamed for them.
- Rebuilding the trees after a fault, and telling "same" from "structural".
- The two trees' checks for a leaked page and for leaves at different depths.
- Refusing a faulty `tree` line, which uses the check that's proved for drawings.
- Which drawing or tree a student's merges are judged from, in the first part or after a `restore`,
  and so that a right drawing passes whichever way its student split, borrowed and merged.
- That marking is told of every operation, which is how it knows that a key was deleted.
- Which fault is the worst, and which tree a drawing is the same as.
- That checks leave every operation's row, diagram and example as they were.
- Reading a workload, printing the right label on each row, the rest of the report, the diagrams, and
  turning a pass or a failure into an exit code.
- That each example is short, is quick to make, shows its fault as it's printed, and needs every one
  of its operations.

## Where things are
- course/ is the C module. btree.h is its interface, and src/btree.stet and src/btree.c connect it.
- src/deletion.stet and src/rebalance.stet are the new deletion, and src/mistake.stet spoils it.
- src/comparison.stet runs both trees, and src/audit.stet judges them against src/model.stet.
- src/workload.stet and src/figure.stet read a workload and its trees. src/marking.stet marks drawings.
- src/report.stet, src/diagram.stet, src/reduce.stet and src/trim.stet make the report.
- src/meaning.stet, src/soundness.stet and src/deletion_rules.stet define what the claims say, and
  src/proofs/ has the proofs of the deletion, and of why a sound drawing passes.
