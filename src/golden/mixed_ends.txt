A page holds up to 4 keys. The old tree deletes in C, and the new one in Stet.

line  operation       answer         difference
   2  insert 1        inserted       same
   3  insert 2        inserted       same
   5  find 2          found          same
   6  check ann       passes         same as both trees

3 operations
  3 same
1 drawing
  1 same
