# Three students draw this tree as it should be once 20 is deleted.
tree <[5 10] 20 [20 30] 50 [50 60 70 80]>
delete 20
check ann <[5 10] 20 [30 50] 60 [60 70 80]>
check bob <[5 10] 30 [30 50] 55 [60 70 80]>
check eve <[5 10] 20 [30 50] 60 [70 80]>
