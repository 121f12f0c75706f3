A page holds up to 4 keys. The old tree deletes in C, and the new one in Stet.

line  operation       answer         difference
   1  insert 1        inserted       same
   1  insert 2        inserted       same
   1  insert 3        inserted       same
   1  insert 4        inserted       same
   1  insert 5        inserted       same
   2  delete 5        deleted        same
   3  check ann       passes         structural: unlike either tree, merges not judged
   4  check bob       passes         same as both trees

6 operations
  6 same
2 drawings
  1 same
  1 structural
