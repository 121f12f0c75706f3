A page holds up to 4 keys. The old tree deletes in C, and the new one in Stet.

line  operation       answer         difference
   1  tree            set            same
   2  insert 55       inserted       same
   3  delete 80       deleted        same
        in the new tree, p3 borrows 1 key from p4
   4  check ann       passes         structural: unlike either tree, merges not judged

3 operations
  3 same
1 drawing
  1 structural
