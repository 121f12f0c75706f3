# A class list that fills up and then thins out, while two reports are being printed from it.
# Try it with each --mistake.
capacity 4
insert 41 17 88 23 65 52 9 74 36 95 58 12 81 29 47 63 5 70 33 91
open roll
open late 50
next roll
next roll
delete 12 17 52
next late
find 58
delete 58 63 23 29
insert 60 15
next roll
next late
delete 33 36 95 91 88
next roll
next late
close late
delete 5 9 41 47
next roll
close roll
