# Two Trees, One Workload

`twotrees` replaces the deletion in a course's C B+ tree, and shows what that changes. It runs a
workload on two copies of the tree. The old one deletes in C. The new one borrows and merges in
Stet, through the C module's page calls. After each operation it labels how they differ and, where
it's worth seeing, draws their pages. It cuts each kind of fault down to a classroom example.

    stet release -o out/twotrees
    out/twotrees workloads/borrow.txt
    out/twotrees workloads/term.txt --mistake stale-cursor
    echo 'insert 1 2 3 4 5' | out/twotrees --draw always

Building needs a C compiler. Keep the folder twotrees.foreign beside the program.

## Workloads
| Line | What it does |
|-|-|
| `capacity 4` | Sets the most keys in a page, from 2 to 65535. It comes first, and is 4 if it's left out. |
| `insert 10 20`, `delete 10`, `find 20` | One operation for each key. Keys are whole numbers of 64 bits. |
| `open a`, `open a 15` | Opens the scan `a`, at the start or at the first key from 15 on. |
| `next a`, `close a` | Reads the scan's next key, or closes it. |

`#` begins a comment.

## The report
       5  delete 30       deleted        structural: the leaves divide the keys differently
            in the new tree, p1 borrows 1 key from p3

           old tree                         new tree
        *  p2 <20 50>                       p2 <30 60>
        *  ├─ p0 [5 10] → p1                ├─ p0 [5 10 20] → p1
        *  ├─ p1 [20 a▸40] → p3             ├─ p1 [a▸40 50] → p3
        *  └─ p3 [50 60 70 80]              └─ p3 [60 70 80]
           scan a at key 40 (p1, slot 1)    scan a at key 40 (p1, slot 0)

`<…>` is a branch, `[…] → p1` is a leaf and its link, `a▸` is the key that scan `a` returns next, and
`*` marks the lines that differ. The trees are drawn when a new kind of difference appears, at each
fault and at the end. `--draw always` and `--draw off` change that.

| Label | Meaning |
|-|-|
| same | The trees have the same shape, keys and scans. |
| structural | Only their shapes differ, which no search or scan can notice. |
| structural, against the rules | The keys and scans are right, but a page is under half full or overfull, the root has one child, a merge was needless, a page leaked or the leaves are at different depths. |
| visible | A key is lost, extra or out of a search's reach, a link is broken, an empty leaf would stop a scan, a cursor is misplaced or an answer is wrong. |

The last two are faults. Each tree is judged against a sorted list, so the report says which one is
wrong. The exit code is 1 if there's a fault, 2 for a bad workload or option, and 0 if the run
finds no fault. A crash in the C, or output that can't be written, gives 101, and a closed pipe 141.

Both deletions are meant to be right, but they choose differently. The old one borrows a single key
and prefers its left sibling. The new one evens out with its fuller sibling, and merges to the right.
To see faults, plant one in the new deletion with `--mistake`:

| Mistake | What goes wrong |
|-|-|
| `short-copy` | A merge of two leaves copies one key too few. |
| `stale-cursor` | A borrow or a merge leaves the cursors where they were. |
| `stale-separator` | A borrow doesn't update the parent's separator. |
| `stale-link` | A merged leaf still links to the freed one. |
| `no-refill` | A page that's short of keys is left that way. |

The report then ends with a short workload for each kind of fault, and the pages before and after
its last operation. To run one, save it and pass the same `--mistake`.

Every page is checked after every operation, so the time grows with both. With pages of 4 keys,
inserting and deleting 1,000 keys takes half a second, and 5,000 keys about 15 seconds.

## What's proved, and what isn't
Each proof is about the calls that return. None rules out a panic.

**Proved of the new deletion,** for a tree of any size. If the tree is sound, the steps that it plans:
- leave a tree in which a search finds the same keys, less the one that was deleted. There are no
  steps just when that key wasn't there.
- leave it sound: the keys are in order, the leaves are linked and at one depth, no page leaks or
  overflows, and every page but the root is at least half full.
- merge only when neither sibling can lend, among leaves and among branches.
- keep each cursor on its key, or move it to the next one if its own was deleted.

That assumes that the C reports its pages and cursors truly. It stops at the plan, so it doesn't
cover writing the steps to the C tree, or a `--mistake`.

**Proved of the sorted list** that both trees are judged against:
- An insertion adds just its key, a deletion removes just its key, and each answer says whether the
  key was there.
- A scan returns the smallest key that's ahead of it, and then has only larger keys ahead. No
  operation on a key or on another scan changes how far it has come.

**Proved of the judging,** on a copy of the pages and cursors:
- Both trees are given each operation, and the copy is taken afresh after it. A rebuild leaves the
  list as it was.
- An operation is visible unless both trees gave the list's answer, their leaves hold exactly its
  keys, a search finds each of those, each leaf links to the next, no link leads to an empty leaf,
  and every open scan is on the key that's due, in a leaf that's under the root.
- A page that's under half full or overfull is always a fault, and so is a root with one child. So is
  a deletion from a sound tree that frees more pages than it had to, which is how a needless merge is
  found.
- A cursor is never blamed if it's on the key that's due, in a leaf that's under the root, or at the
  end when no key is due. That holds however damaged the rest of the tree is.

A fault is never labeled "same" or "structural", and a run passes just when every operation was run
and none was a fault in either tree. That right pages are never blamed is only tested, and so is
printing the labels.

**Also proved:** an operation on the old tree makes no page call that writes, and one on the new
tree never calls the C deletion.

**Checked after every operation, in both trees,** whatever the C does: all that the judging covers,
and that no page leaks and the leaves are at one depth.

**Only tested:**
- All of the C and its glue, including that it builds sound trees, that its copies of pages and
  cursors are true, and that a plan's steps change it as the proof says.
- Rebuilding the trees after a fault, and telling "same" from "structural".
- The checks for a leaked page and for leaves at different depths.
- Reading a workload, the report, the diagrams, and turning a pass or a failure into an exit code.
- That each example is short, shows its fault as it's printed, and needs every one of its operations.

## Where things are
- course/ is the C module. btree.h is its interface, and src/btree.stet and src/btree.c connect it.
- src/deletion.stet and src/rebalance.stet are the new deletion, and src/mistake.stet spoils it.
- src/comparison.stet runs both trees, and src/audit.stet judges them against src/model.stet.
- src/report.stet, src/diagram.stet and src/reduce.stet make the report.
- src/meaning.stet, src/soundness.stet and src/deletion_rules.stet define what the claims say, and
  src/proofs/ has the deletion's proof.
