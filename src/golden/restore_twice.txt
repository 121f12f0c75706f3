A page holds up to 4 keys. The old tree deletes in C, and the new one in Stet.

line  operation       answer         difference
   1  tree            set            same
   2  delete 1        deleted        same
        in the new tree, p2 merges into p1
        in the new tree, p1 becomes the root

       old tree      new tree
       p1 [2 3 4]    p1 [2 3 4]

   3  check ann       passes         same as both trees
   4  restore         restored       same

       old tree            new tree
       p0 <3>              p0 <3>
       ├─ p1 [1 2] → p2    ├─ p1 [1 2] → p2
       └─ p2 [3 4]         └─ p2 [3 4]

   5  restore         restored       same

       old tree            new tree
       p0 <3>              p0 <3>
       ├─ p1 [1 2] → p2    ├─ p1 [1 2] → p2
       └─ p2 [3 4]         └─ p2 [3 4]

4 operations
  4 same
1 drawing
  1 same
