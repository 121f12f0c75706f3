A page holds up to 4 keys. The old tree deletes in C, and the new one in Stet.

line  operation       answer         difference
   1  tree            set            same
   2  delete 9        not there      same
   3  check ann       passes         structural: unlike either tree
   4  delete 8        deleted        same
   5  check ann       passes         structural: unlike either tree
   6  insert 9        inserted       same
   7  check ann       passes         structural: unlike either tree, merges not judged
   8  restore         restored       same
   9  insert 9        inserted       same
  10  check ann       passes         structural: unlike either tree

6 operations
  6 same
4 drawings
  4 structural
