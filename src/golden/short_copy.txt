A page holds up to 4 keys. The old tree deletes in C, and the new one in Stet.
A mistake is planted in the new tree: a merge of two leaves copies one key too few.

line  operation       answer         difference
   1  insert 10       inserted       same
   1  insert 20       inserted       same
   1  insert 30       inserted       same
   1  insert 40       inserted       same
   1  insert 50       inserted       same
   1  insert 60       inserted       same
   1  insert 70       inserted       same
   2  open roll 40    opened         same
   3  delete 70       deleted        same
   3  delete 10       deleted        visible: the new tree has lost key 40
                                     visible: the new tree has scan roll at an empty slot instead of key 40
        in the new tree, p1 merges into p0
        before going on, both trees are rebuilt with the right keys and scans
   4  next roll       40             same

11 operations
  10 same
  1 visible

Example: a lost key, first seen in the new tree at line 3

    capacity 4
    insert 1 2 3 4 5
    delete 1
    delete 2

  Before delete 2:

       old tree            new tree
       p2 <4>              p2 <4>
       ├─ p0 [2 3] → p1    ├─ p0 [2 3] → p1
       └─ p1 [4 5]         └─ p1 [4 5]

  After delete 2:
    in the new tree, p1 merges into p0
    in the new tree, p0 becomes the root

       old tree      new tree
    *  p0 [3 4 5]    p0 [3 4]

  visible: the new tree has lost key 5

Example: a misplaced cursor, first seen in the new tree at line 3

    capacity 4
    insert 1 2 3 4 5
    delete 5
    open roll 4
    delete 1

  Before delete 1:

       old tree                           new tree
       p2 <3>                             p2 <3>
       ├─ p0 [1 2] → p1                   ├─ p0 [1 2] → p1
       └─ p1 [3 roll▸4]                   └─ p1 [3 roll▸4]
       scan roll at key 4 (p1, slot 1)    scan roll at key 4 (p1, slot 1)

  After delete 1:
    in the new tree, p1 merges into p0
    in the new tree, p0 becomes the root

       old tree                           new tree
    *  p0 [2 3 roll▸4]                    p0 [2 3]
    *  scan roll at key 4 (p0, slot 2)    scan roll at an empty slot (p0, slot 2)

  visible: the new tree has lost key 4
  visible: the new tree has scan roll at an empty slot instead of key 4
