A page holds up to 4 keys. The old tree deletes in C, and the new one in Stet.
A mistake is planted in the new tree: a borrow or a merge leaves the cursors where they were.

line  operation       answer         difference
   4  insert 41       inserted       same
   4  insert 17       inserted       same
   4  insert 88       inserted       same
   4  insert 23       inserted       same
   4  insert 65       inserted       same
   4  insert 52       inserted       same
   4  insert 9        inserted       same
   4  insert 74       inserted       same
   4  insert 36       inserted       same
   4  insert 95       inserted       same
   4  insert 58       inserted       same
   4  insert 12       inserted       same
   4  insert 81       inserted       same
   4  insert 29       inserted       same
   4  insert 47       inserted       same
   4  insert 63       inserted       same
   4  insert 5        inserted       same
   4  insert 70       inserted       same
   4  insert 33       inserted       same
   4  insert 91       inserted       same
   5  open roll       opened         same
   6  open late 50    opened         same
   7  next roll       5              same
   8  next roll       9              same
   9  delete 12       deleted        same
   9  delete 17       deleted        same
        in the new tree, p4 borrows 1 key from p9
   9  delete 52       deleted        same
  10  next late       58             same
  11  find 58         found          same
  12  delete 58       deleted        same
        in the new tree, p6 borrows 1 key from p3
  12  delete 63       deleted        same
        in the new tree, p3 merges into p6
        in the new tree, p7 borrows 1 key from p2
  12  delete 23       deleted        structural: the leaves divide the keys differently
        in the new tree, p9 merges into p4
        in the new tree, p7 merges into p2
        in the new tree, p2 becomes the root
  12  delete 29       deleted        structural: only the separators differ
  13  insert 60       inserted       structural: only the separators differ
  13  insert 15       inserted       structural: only the separators differ
  14  next roll       15             structural: only the separators differ
  15  next late       60             structural: only the separators differ
  16  delete 33       deleted        visible: the new tree has scan roll at key 15 instead of key 36
        in the new tree, p4 borrows 1 key from p0
        before going on, both trees are rebuilt with the right keys and scans
  16  delete 36       deleted        visible: the new tree has scan roll at an empty slot instead of key 41
        in the new tree, p3 merges into p1
        in the new tree, p7 merges into p2
        in the new tree, p2 becomes the root
        before going on, both trees are rebuilt with the right keys and scans
  16  delete 95       deleted        same
  16  delete 91       deleted        same
        in the new tree, p6 merges into p5
        in the new tree, p7 merges into p2
        in the new tree, p2 becomes the root
  16  delete 88       deleted        same
  17  next roll       41             same
  18  next late       65             same
  19  close late      closed         same
  20  delete 5        deleted        same
        in the new tree, p1 merges into p0
  20  delete 9        deleted        same
  20  delete 41       deleted        visible: the new tree has scan roll at an empty slot instead of key 47
        in the new tree, p3 merges into p0
        before going on, both trees are rebuilt with the right keys and scans
  20  delete 47       deleted        visible: the new tree has scan roll at an empty slot instead of key 60
        in the new tree, p1 merges into p0
        before going on, both trees are rebuilt with the right keys and scans
  21  next roll       60             same
  22  close roll      closed         same

51 operations
  41 same
  6 structural
  4 visible

Example: a misplaced cursor, first seen in the new tree at line 16

    capacity 4
    insert 1 2 3 5 6
    open late 4
    delete 2

  Before delete 2:

       old tree                           new tree
       p2 <3>                             p2 <3>
       ├─ p0 [1 2] → p1                   ├─ p0 [1 2] → p1
       └─ p1 [3 late▸5 6]                 └─ p1 [3 late▸5 6]
       scan late at key 5 (p1, slot 1)    scan late at key 5 (p1, slot 1)

  After delete 2:
    in the new tree, p0 borrows 1 key from p1

       old tree                           new tree
       p2 <5>                             p2 <5>
       ├─ p0 [1 3] → p1                   ├─ p0 [1 3] → p1
    *  └─ p1 [late▸5 6]                   └─ p1 [5 late▸6]
    *  scan late at key 5 (p1, slot 0)    scan late at key 6 (p1, slot 1)

  visible: the new tree has scan late at key 6 instead of key 5
