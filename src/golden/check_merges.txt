A page holds up to 4 keys. The old tree deletes in C, and the new one in Stet.

line  operation       answer         difference
   1  tree            set            same
   2  delete 5        deleted        structural: the leaves divide the keys differently
        in the new tree, p2 borrows 1 key from p3
   3  check ann       passes         same as the old tree
   4  check bob       passes         same as the new tree
   5  delete 1        deleted        structural: the leaves divide the keys differently
   6  check ann       passes         same as the old tree
   7  check bob       fails          structural, against the rules: bob's tree merges pages when a sibling could lend
   8  check cy        passes         same as the old tree

3 operations
  1 same
  2 structural
5 drawings
  4 same
  1 structural, against the rules
