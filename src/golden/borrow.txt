A page holds up to 4 keys. The old tree deletes in C, and the new one in Stet.

line  operation       answer         difference
   3  insert 10       inserted       same
   3  insert 20       inserted       same
   3  insert 30       inserted       same
   3  insert 40       inserted       same
   3  insert 50       inserted       same
   3  insert 60       inserted       same
   3  insert 70       inserted       same
   3  insert 80       inserted       same
   3  insert 5        inserted       same
   4  open a 30       opened         same
   5  delete 30       deleted        structural: the leaves divide the keys differently
        in the new tree, p1 borrows 1 key from p3

       old tree                         new tree
    *  p2 <20 50>                       p2 <30 60>
    *  ├─ p0 [5 10] → p1                ├─ p0 [5 10 20] → p1
    *  ├─ p1 [20 a▸40] → p3             ├─ p1 [a▸40 50] → p3
    *  └─ p3 [50 60 70 80]              └─ p3 [60 70 80]
       scan a at key 40 (p1, slot 1)    scan a at key 40 (p1, slot 0)

   6  next a          40             structural: the leaves divide the keys differently
   7  next a          50             structural: the leaves divide the keys differently

       old tree                         new tree
    *  p2 <20 50>                       p2 <30 60>
    *  ├─ p0 [5 10] → p1                ├─ p0 [5 10 20] → p1
    *  ├─ p1 [20 40] → p3               ├─ p1 [40 50] → p3
    *  └─ p3 [50 a▸60 70 80]            └─ p3 [a▸60 70 80]
       scan a at key 60 (p3, slot 1)    scan a at key 60 (p3, slot 0)

13 operations
  10 same
  3 structural
