A page holds up to 4 keys. The old tree deletes in C, and the new one in Stet.

line  operation       answer         difference
   1  tree            set            same
   2  delete 17       deleted        same
        in the new tree, p13 merges into p12

       old tree                      new tree
       p0 <9 17 25>                  p0 <9 17 25>
       ├─ p1 <3 5 7>                 ├─ p1 <3 5 7>
       │  ├─ p2 [1 2] → p3           │  ├─ p2 [1 2] → p3
       │  ├─ p3 [3 4] → p4           │  ├─ p3 [3 4] → p4
       │  ├─ p4 [5 6] → p5           │  ├─ p4 [5 6] → p5
       │  └─ p5 [7 8] → p7           │  └─ p5 [7 8] → p7
       ├─ p6 <11 13 15>              ├─ p6 <11 13 15>
       │  ├─ p7 [9 10] → p8          │  ├─ p7 [9 10] → p8
       │  ├─ p8 [11 12] → p9         │  ├─ p8 [11 12] → p9
       │  ├─ p9 [13 14] → p10        │  ├─ p9 [13 14] → p10
       │  └─ p10 [15 16] → p12       │  └─ p10 [15 16] → p12
       ├─ p11 <21 23>                ├─ p11 <21 23>
       │  ├─ p12 [18 19 20] → p14    │  ├─ p12 [18 19 20] → p14
       │  ├─ p14 [21 22] → p15       │  ├─ p14 [21 22] → p15
       │  └─ p15 [23 24] → p17       │  └─ p15 [23 24] → p17
       └─ p16 <27 29 31>             └─ p16 <27 29 31>
          ├─ p17 [25 26] → p18          ├─ p17 [25 26] → p18
          ├─ p18 [27 28] → p19          ├─ p18 [27 28] → p19
          ├─ p19 [29 30] → p20          ├─ p19 [29 30] → p20
          └─ p20 [31 32]                └─ p20 [31 32]

2 operations
  2 same
