# Both trees borrow, but from different siblings. An open scan doesn't notice.
capacity 4
insert 10 20 30 40 50 60 70 80 5
open a 30
delete 30
next a
next a
