const parent = Page { id: 9, keys: [20, 40], children: [1, 2, 3] }

// The middle leaf of three, in a tree with a capacity of 4, has only the key 20 left.
fn refill_between(left: [Int], right: [Int]) -> Refill {
  family = Family {
    parent,
    slot: 1,
    page: Page { id: 2, keys: [20], next: 3 },
    left: Page { id: 1, keys: left, next: 2 },
    right: Page { id: 3, keys: right, next: 4 },
  }

  family.refill(4)
}

test "a leaf evens out with its fuller sibling" {
  from_left = refill_between([1, 2, 3, 4], [40, 41, 42])
  expect from_left.after is :borrowed(pair)
    and pair.left.keys == [1, 2]
    and pair.right.keys == [3, 4, 20]
  expect from_left.parent.keys == [3, 40]

  expect refill_between([1, 2, 3], [40, 41, 42]).parent.keys == [20, 41]
}

test "a leaf merges with the right when neither sibling can lend" {
  refill = refill_between([1, 2], [40, 41])
  expect refill.after == :merged(Page { id: 2, keys: [20, 40, 41], next: 4 })
  expect refill.parent == Page { id: 9, keys: [20], children: [1, 2] }
}

test "a branch borrows through its parent's key" {
  family = Family {
    parent,
    slot: 0,
    page: Page { id: 1, keys: [], children: [10] },
    left: none,
    right: Page { id: 2, keys: [25, 30], children: [11, 12, 13] },
  }

  expect family.refill(2).after == :borrowed(Pair {
    left: Page { id: 1, keys: [20], children: [10, 11] },
    separator: 25,
    right: Page { id: 2, keys: [30], children: [12, 13] },
  })
}

test "a cursor follows its record" {
  borrow = refill_between([1, 2, 3, 4], [40, 41])
  expect borrow.follow(Place { page: 1, slot: 3 }) == Place { page: 2, slot: 1 }
  expect borrow.follow(Place { page: 2, slot: 0 }) == Place { page: 2, slot: 2 }
  expect borrow.follow(Place { page: 3, slot: 1 }) == Place { page: 3, slot: 1 }

  merge = refill_between([1, 2], [40, 41])
  expect merge.follow(Place { page: 3, slot: 1 }) == Place { page: 2, slot: 2 }
}
