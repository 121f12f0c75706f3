A page holds up to 4 keys. The old tree deletes in C, and the new one in Stet.

line  operation       answer         difference
   1  insert 10       inserted       same
   1  insert 20       inserted       same
   1  insert 30       inserted       same
   1  insert 40       inserted       same
   1  insert 50       inserted       same
   2  open ann 40     opened         same
   3  delete 10       deleted        same
        in the new tree, p0 borrows 1 key from p1

       old tree                           new tree
       p2 <40>                            p2 <40>
       ├─ p0 [20 30] → p1                 ├─ p0 [20 30] → p1
       └─ p1 [ann▸40 50]                  └─ p1 [ann▸40 50]
       scan ann at key 40 (p1, slot 0)    scan ann at key 40 (p1, slot 0)

   4  check ann       fails          visible: ann's tree has key 30 in p1, where a search doesn't look

       old tree              ann's tree
    *  p2 <40>               p0 <30>
       ├─ p0 [20 30] → p1    ├─ p1 [20 30] → p2
       └─ p1 [40 50]         └─ p2 [40 50]

   5  check bob       passes         same as both trees

7 operations
  7 same
2 drawings
  1 same
  1 visible
