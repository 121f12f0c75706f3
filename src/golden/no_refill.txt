A page holds up to 2 keys. The old tree deletes in C, and the new one in Stet.
A mistake is planted in the new tree: a page that's short of keys is left that way.

line  operation       answer         difference
   2  tree            set            same
   3  delete 20       deleted        visible: the new tree leaves p2 empty, and a scan can't get past it
        before going on, both trees are rebuilt with the right keys and scans
   4  restore         restored       same
   5  delete 10       deleted        structural, against the rules: the new tree leaves p1 less than half full
        before going on, both trees are rebuilt with the right keys and scans

4 operations
  2 same
  1 structural, against the rules
  1 visible

Example: an empty leaf that stops a scan, first seen in the new tree at line 3

    capacity 2
    insert 1 2 3 4
    delete 2

  Before delete 2:

       old tree          new tree
       p2 <2 3>          p2 <2 3>
       ├─ p0 [1] → p1    ├─ p0 [1] → p1
       ├─ p1 [2] → p3    ├─ p1 [2] → p3
       └─ p3 [3 4]       └─ p3 [3 4]

  After delete 2:

       old tree          new tree
    *  p2 <2 4>          p2 <2 3>
       ├─ p0 [1] → p1    ├─ p0 [1] → p1
    *  ├─ p1 [3] → p3    ├─ p1 [] → p3
    *  └─ p3 [4]         └─ p3 [3 4]

  visible: the new tree leaves p1 empty, and a scan can't get past it

Example: a page that's less than half full, first seen in the new tree at line 5

    capacity 2
    insert 1 2 3
    delete 1

  Before delete 1:

       old tree          new tree
       p2 <2>            p2 <2>
       ├─ p0 [1] → p1    ├─ p0 [1] → p1
       └─ p1 [2 3]       └─ p1 [2 3]

  After delete 1:

       old tree          new tree
    *  p2 <3>            p2 <2>
    *  ├─ p0 [2] → p1    ├─ p0 [] → p1
    *  └─ p1 [3]         └─ p1 [2 3]

  structural, against the rules: the new tree leaves p0 less than half full
