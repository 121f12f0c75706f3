A page holds up to 4 keys. The old tree deletes in C, and the new one in Stet.

line  operation       answer         difference
   1  tree            set            same
   2  delete 50       deleted        same
        in the new tree, p3 merges into p2
   3  check ann       passes         same as both trees
   4  check bob       passes         same as both trees
   5  restore         restored       same
   6  delete 30       deleted        same
        in the new tree, p2 borrows 1 key from p1
   7  check ann       passes         same as both trees
   8  check bob       fails          structural, against the rules: bob's tree merges pages when a sibling could lend
   9  check eve       fails          visible: eve's tree has lost key 50

4 operations
  4 same
5 drawings
  3 same
  1 structural, against the rules
  1 visible
