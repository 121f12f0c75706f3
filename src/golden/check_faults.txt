A page holds up to 2 keys. The old tree deletes in C, and the new one in Stet.

line  operation       answer         difference
   2  check a         passes         same as both trees
   3  insert 1        inserted       same
   3  insert 2        inserted       same
   3  insert 3        inserted       same
   4  check b         fails          structural, against the rules: b's tree has too many keys in p0
   5  check c         fails          structural, against the rules: c's tree keeps a root that has only one child
   6  check d         fails          structural, against the rules: d's tree has leaves at different depths
   7  check e         fails          visible: e's tree leaves p3 empty, and a scan can't get past it
   8  check f         fails          visible: f's tree has key 3 where it shouldn't
   9  check g         passes         structural: unlike either tree

3 operations
  3 same
7 drawings
  1 same
  1 structural
  3 structural, against the rules
  2 visible
