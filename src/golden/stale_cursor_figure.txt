A page holds up to 6 keys. The old tree deletes in C, and the new one in Stet.
A mistake is planted in the new tree: a borrow or a merge leaves the cursors where they were.

line  operation       answer         difference
   2  tree            set            same
   3  open b 14       opened         same
   4  delete 2        deleted        visible: the new tree has scan b at an empty slot instead of key 14
        in the new tree, p1 borrows 2 keys from p2
        before going on, both trees are rebuilt with the right keys and scans
   5  next b          14             same

4 operations
  3 same
  1 visible

Example: a misplaced cursor, first seen in the new tree at line 4

    capacity 4
    insert 1 2 3 4 5
    open b 4
    delete 1

  Before delete 1:

       old tree                        new tree
       p2 <3>                          p2 <3>
       ├─ p0 [1 2] → p1                ├─ p0 [1 2] → p1
       └─ p1 [3 b▸4 5]                 └─ p1 [3 b▸4 5]
       scan b at key 4 (p1, slot 1)    scan b at key 4 (p1, slot 1)

  After delete 1:
    in the new tree, p0 borrows 1 key from p1

       old tree                        new tree
       p2 <4>                          p2 <4>
       ├─ p0 [2 3] → p1                ├─ p0 [2 3] → p1
    *  └─ p1 [b▸4 5]                   └─ p1 [4 b▸5]
    *  scan b at key 4 (p1, slot 0)    scan b at key 5 (p1, slot 1)

  visible: the new tree has scan b at key 5 instead of key 4
