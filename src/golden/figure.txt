A page holds up to 4 keys. The old tree deletes in C, and the new one in Stet.

line  operation       answer         difference
   3  tree            set            same
   4  find 17         not there      same
   5  open a 20       opened         same
   6  delete 19       deleted        same
   6  delete 20       deleted        same
        in the new tree, p6 borrows 1 key from p7
   6  delete 24       deleted        same
        in the new tree, p7 merges into p6
        in the new tree, p5 merges into p1
        in the new tree, p1 becomes the root
   7  next a          22             same
   8  next a          27             same
   9  insert 17       inserted       same

       old tree                         new tree
       p1 <5 13 17 30>                  p1 <5 13 17 30>
       ├─ p2 [2 3] → p3                 ├─ p2 [2 3] → p3
       ├─ p3 [5 7 8] → p4               ├─ p3 [5 7 8] → p4
       ├─ p4 [14 16] → p6               ├─ p4 [14 16] → p6
       ├─ p6 [17 22 27 a▸29] → p8       ├─ p6 [17 22 27 a▸29] → p8
       └─ p8 [33 34 38 39]              └─ p8 [33 34 38 39]
       scan a at key 29 (p6, slot 3)    scan a at key 29 (p6, slot 3)

9 operations
  9 same
