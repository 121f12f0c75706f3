A page holds up to 4 keys. The old tree deletes in C, and the new one in Stet.

line  operation       answer         difference
   1  tree            set            same
   2  delete 8        deleted        same
   2  delete 5        deleted        same
        in the new tree, p2 borrows 1 key from p1
   3  check ann       passes         structural: unlike either tree, merges not judged
   4  check bob       passes         same as both trees
   5  check eve       fails          visible: eve's tree has lost key 7

3 operations
  3 same
3 drawings
  1 same
  1 structural
  1 visible
