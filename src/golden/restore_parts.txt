A page holds up to 4 keys. The old tree deletes in C, and the new one in Stet.

line  operation       answer         difference
   2  tree            set            same
   4  delete 5        deleted        same
        in the new tree, p2 merges into p1

       old tree                 new tree
       p0 <40>                  p0 <40>
       ├─ p1 [10 20 30] → p3    ├─ p1 [10 20 30] → p3
       └─ p3 [40 50 60 70]      └─ p3 [40 50 60 70]

   5  restore         restored       same
   7  insert 80       inserted       same

       old tree              new tree
       p0 <20 40 60>         p0 <20 40 60>
       ├─ p1 [5 10] → p2     ├─ p1 [5 10] → p2
       ├─ p2 [20 30] → p3    ├─ p2 [20 30] → p3
       ├─ p3 [40 50] → p4    ├─ p3 [40 50] → p4
       └─ p4 [60 70 80]      └─ p4 [60 70 80]

4 operations
  4 same
