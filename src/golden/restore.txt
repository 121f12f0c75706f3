A page holds up to 4 keys. The old tree deletes in C, and the new one in Stet.

line  operation       answer         difference
   1  tree            set            same
   2  delete 20       deleted        same
        in the new tree, p2 borrows 1 key from p3
   3  find 20         not there      same
   4  restore         restored       same
   5  find 20         found          same
   6  insert 25       inserted       same
   7  restore         restored       same
   8  find 25         not there      same
   9  delete 5        deleted        same
        in the new tree, p2 merges into p1

9 operations
  9 same
