A page holds up to 4 keys. The old tree deletes in C, and the new one in Stet.

line  operation       answer         difference
   1  tree            set            same
   2  insert 55       inserted       same
   3  check ann       passes         structural: unlike either tree
   4  check bob       passes         same as both trees
   5  delete 80       deleted        same
        in the new tree, p3 borrows 1 key from p4
   6  check ann       passes         structural: unlike either tree
   7  check bob       fails          structural, against the rules: bob's tree merges pages when a sibling could lend
   8  check cy        passes         structural: unlike either tree, merges not judged
   9  restore         restored       same
  10  insert 15       inserted       same
  11  delete 80       deleted        structural: the leaves divide the keys differently
        in the new tree, p3 borrows 2 keys from p2
  12  check ann       passes         same as the new tree
  13  check bob       fails          structural, against the rules: bob's tree merges pages when a sibling could lend

6 operations
  5 same
  1 structural
7 drawings
  2 same
  3 structural
  2 structural, against the rules
