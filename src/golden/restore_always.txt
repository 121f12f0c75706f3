A page holds up to 4 keys. The old tree deletes in C, and the new one in Stet.

line  operation       answer         difference
   1  tree            set            same

       old tree        new tree
       p0 [1 2 3 4]    p0 [1 2 3 4]

   2  insert 5        inserted       same

       old tree            new tree
       p2 <3>              p2 <3>
       ├─ p0 [1 2] → p1    ├─ p0 [1 2] → p1
       └─ p1 [3 4 5]       └─ p1 [3 4 5]

   3  restore         restored       same

       old tree        new tree
       p0 [1 2 3 4]    p0 [1 2 3 4]

3 operations
  3 same
