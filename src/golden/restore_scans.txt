A page holds up to 3 keys. The old tree deletes in C, and the new one in Stet.

line  operation       answer         difference
   2  tree            set            same
   3  open a 3        opened         same
   4  next a          3              same
   5  delete 4        deleted        same
        in the new tree, p3 merges into p2
        in the new tree, p1 borrows 1 key from p4
   5  delete 5        deleted        same
        in the new tree, p5 borrows 1 key from p2
   6  next a          6              same
   7  restore         restored       same
   8  next a          7              same
   9  open z 10       opened         same
  10  next z          9223372036854775807  same
  11  next z          the end        same
  12  close z         closed         same
  13  insert 8        already there  same
  14  delete 11       not there      same
  14  delete 7        deleted        structural: the leaves divide the keys differently
        in the new tree, p7 merges into p6

15 operations
  14 same
  1 structural
