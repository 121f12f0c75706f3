A page holds up to 4 keys. The old tree deletes in C, and the new one in Stet.
A mistake is planted in the new tree: a merged leaf still links to the freed one.

line  operation       answer         difference
   1  tree            set            same
   2  insert 70       inserted       same

       old tree              new tree
       p0 <30 50>            p0 <30 50>
       ├─ p1 [10 20] → p2    ├─ p1 [10 20] → p2
       ├─ p2 [30 40] → p3    ├─ p2 [30 40] → p3
       └─ p3 [50 60 70]      └─ p3 [50 60 70]

   3  restore         restored       same
   4  delete 10       deleted        visible: the new tree links p1 to p2 instead of p3
        in the new tree, p2 merges into p1
        before going on, both trees are rebuilt with the right keys and scans

       old tree                 new tree
       p0 <50>                  p0 <50>
    *  ├─ p1 [20 30 40] → p3    ├─ p1 [20 30 40] → p2 (free)
       └─ p3 [50 60]            └─ p3 [50 60]

   5  check ann       passes         same as the old tree

4 operations
  3 same
  1 visible
1 drawing
  1 same

Example: a broken link, first seen in the new tree at line 4

    capacity 4
    insert 1 2 3 4 5
    delete 1
    delete 2

  Before delete 2:

       old tree            new tree
       p2 <4>              p2 <4>
       ├─ p0 [2 3] → p1    ├─ p0 [2 3] → p1
       └─ p1 [4 5]         └─ p1 [4 5]

  After delete 2:
    in the new tree, p1 merges into p0
    in the new tree, p0 becomes the root

       old tree      new tree
    *  p0 [3 4 5]    p0 [3 4 5] → p1 (free)

  visible: the new tree links p0 to p1 instead of nothing
