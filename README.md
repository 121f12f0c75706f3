# Two Trees, One Workload

`twotrees` replaces the deletion in a course's C B+ tree, and shows what that changes. It runs a
workload on two copies of the tree. The old one deletes in C. The new one borrows and merges in
Stet, through the C module's page calls. After each operation it labels how they differ and, where
it's worth seeing, draws their pages. It cuts each kind of fault down to a classroom example.

    stet release -o out/twotrees
    out/twotrees workloads/borrow.txt
    out/twotrees workloads/term.txt --mistake stale-cursor
    echo 'insert 1 2 3 4 5' | out/twotrees --draw always

Building needs a C compiler. Keep the folder twotrees.foreign beside the program.

## Workloads
| Line | What it does |
|-|-|
| `capacity 4` | Sets the most keys in a page, from 2 to 65535. It comes first, and is 4 if it's left out. |
| `insert 10 20`, `delete 10`, `find 20` | One operation for each key. Keys are whole numbers of 64 bits. |
| `open a`, `open a 15` | Opens the scan `a`, at the start or at the first key from 15 on. |
| `next a`, `close a` | Reads the scan's next key, or closes it. |

`#` begins a comment.

## The report
       5  delete 30       deleted        structural: the leaves divide the keys differently
            in the new tree, p1 borrows 1 key from p3

           old tree                         new tree
        *  p2 <20 50>                       p2 <30 60>
        *  ├─ p0 [5 10] → p1                ├─ p0 [5 10 20] → p1
        *  ├─ p1 [20 a▸40] → p3             ├─ p1 [a▸40 50] → p3
        *  └─ p3 [50 60 70 80]              └─ p3 [60 70 80]
           scan a at key 40 (p1, slot 1)    scan a at key 40 (p1, slot 0)

`<…>` is a branch, `[…] → p1` is a leaf and its link, `a▸` is the key that scan `a` returns next, and
`*` marks the lines that differ. The trees are drawn when a new kind of difference appears, at each
fault and at the end. `--draw always` and `--draw off` change that.

| Label | Meaning |
|-|-|
| same | The trees have the same shape, keys and scans. |
| structural | Only their shapes differ, which no search or scan can notice. |
| structural, against the rules | The keys and scans are right, but a page is under half full, a merge was needless, a page leaked or the leaves are at different depths. |
| visible | A key is lost, extra or out of a search's reach, a link is broken, a cursor is misplaced or an answer is wrong. |

The last two are faults. Each tree is judged against a sorted list, so the report says which one is
wrong. The exit code is 1 if there's a fault, 2 for a bad workload or option, and otherwise 0.

Both deletions are meant to be right, but they choose differently. The old one borrows a single key
and prefers its left sibling. The new one evens out with its fuller sibling, and merges to the right.
To see faults, plant one in the new deletion with `--mistake`:

| Mistake | What goes wrong |
|-|-|
| `short-copy` | A merge of two leaves copies one key too few. |
| `stale-cursor` | A borrow or a merge leaves the cursors where they were. |
| `stale-separator` | A borrow doesn't update the parent's separator. |
| `stale-link` | A merged leaf still links to the freed one. |
| `no-refill` | A page that's short of keys is left that way. |

The report then ends with a short workload for each kind of fault, and the pages before and after
its last operation. To run one, save it and pass the same `--mistake`.

Every page is checked after every operation, so the time grows with both. With pages of 4 keys,
inserting and deleting 1,000 keys takes half a second, and 5,000 keys about 15 seconds.

## What's proved, and what isn't
**Proved**
- When a page is one entry short and its siblings are sound, the new deletion merges exactly when
  neither sibling can lend. The resulting pages are at least half full, don't overflow, and have the
  same keys and children in the same order.
- The place that it works out for a cursor, after a removal, a borrow or a merge, has the same key.
  If that key was the one removed, it's the next key in the leaf, or the start of the next leaf.
- A scan of the sorted list is always due to return the smallest key that's ahead of it.
- An operation is labeled visible unless the keys in both trees' leaves are exactly the list's, and
  each scan is on the key that's due. Copying the pages out of C and walking them are only tested.
- An operation on the old tree makes no page call that writes, and one on the new tree never calls
  the C deletion.

**Checked after every operation, in both trees:** the keys, the answers, the cursors, the links, that
every page but the root is half full, and that no merge was needless.

**Only tested:** all of the C, the new deletion's path through the tree and its changes to a parent,
the list's insertions and deletions, the other checks, reading a workload, the diagrams, and that an
example needs every one of its operations.

## Where things are
- course/ is the C module. btree.h is its interface, and src/btree.stet and src/btree.c connect it.
- src/deletion.stet and src/rebalance.stet are the new deletion, and src/mistake.stet spoils it.
- src/comparison.stet runs both trees, and src/audit.stet judges them against src/model.stet.
- src/report.stet, src/diagram.stet and src/reduce.stet make the report.
