A page holds up to 3 keys. The old tree deletes in C, and the new one in Stet.
A mistake is planted in the new tree: a borrow doesn't update the parent's separator.

line  operation       answer         difference
   2  insert 10       inserted       same
   2  insert 20       inserted       same
   2  insert 30       inserted       same
   2  insert 40       inserted       same
   2  insert 50       inserted       same
   3  delete 10       deleted        visible: the new tree has key 30 in p0, where a search doesn't look
        in the new tree, p0 borrows 1 key from p1
        before going on, both trees are rebuilt with the right keys and scans
   4  find 30         found          same

7 operations
  6 same
  1 visible

Example: a key that a search misses, first seen in the new tree at line 3

    capacity 3
    insert 1 2 3 4 5
    delete 1

  Before delete 1:

       old tree            new tree
       p2 <3>              p2 <3>
       ├─ p0 [1 2] → p1    ├─ p0 [1 2] → p1
       └─ p1 [3 4 5]       └─ p1 [3 4 5]

  After delete 1:
    in the new tree, p0 borrows 1 key from p1

       old tree            new tree
    *  p2 <4>              p2 <3>
       ├─ p0 [2 3] → p1    ├─ p0 [2 3] → p1
       └─ p1 [4 5]         └─ p1 [4 5]

  visible: the new tree has key 3 in p0, where a search doesn't look
