A page holds up to 4 keys. The old tree deletes in C, and the new one in Stet.

line  operation       answer         difference
   1  insert 1        inserted       same
   2  check a         fails          visible: a's tree has lost key 1

1 operation
  1 same
1 drawing
  1 visible
