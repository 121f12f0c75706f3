A page holds up to 4 keys. The old tree deletes in C, and the new one in Stet.

line  operation       answer         difference
   1  tree            set            same
   2  delete 20       deleted        same
        in the new tree, p2 borrows 1 key from p3
   3  check ann       passes         same as both trees
   4  check bob       passes         structural: unlike either tree
   5  check cy        fails          structural, against the rules: cy's tree merges pages when a sibling could lend
   6  check dee       fails          visible: dee's tree has key 50 in p2, where a search doesn't look
   7  check eve       fails          visible: eve's tree has lost key 60
   8  check flo       fails          structural, against the rules: flo's tree leaves p2 less than half full
   9  check cy        fails          structural, against the rules: cy's tree merges pages when a sibling could lend

2 operations
  2 same
7 drawings
  1 same
  1 structural
  3 structural, against the rules
  2 visible
