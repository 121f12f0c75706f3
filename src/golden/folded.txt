A page holds up to 4 keys. The old tree deletes in C, and the new one in Stet.

line  operation       answer         difference
   1  tree            set            same
   2  insert 0        inserted       same

       old tree                      new tree
       p0 <33 65>                    p0 <33 65>
       ├─ p1 <9 17 25>               ├─ p1 <9 17 25>
       │  ├─ p2 <3 5 7>              │  ├─ p2 <3 5 7>
       │  │  ├─ p3 [0 1 2] → p4      │  │  ├─ p3 [0 1 2] → p4
       │  │  ├─ p4 [3 4] → p5        │  │  ├─ p4 [3 4] → p5
       │  │  ├─ p5 [5 6] → p6        │  │  ├─ p5 [5 6] → p6
       ... 49 matching lines         ...
          │  ├─ p55 [81 82] → p56       │  ├─ p55 [81 82] → p56
          │  └─ p56 [83 84] → p58       │  └─ p56 [83 84] → p58
          └─ p57 <87 89>                └─ p57 <87 89>
             ├─ p58 [85 86] → p59          ├─ p58 [85 86] → p59
             ├─ p59 [87 88] → p60          ├─ p59 [87 88] → p60
             └─ p60 [89 90]                └─ p60 [89 90]

2 operations
  2 same
