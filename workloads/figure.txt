# A textbook's figure
capacity 4
tree <<[2 3] 5 [5 7 8] 13 [14 16]> 17 <[19 20 22] 24 [24 27 29] 30 [33 34 38 39]>>
find 17
open a 20
delete 19 20 24
next a
next a
insert 17
