// These tests call the real C code.
import ./helpers { SmallCapacity, SmallKey, expect_scans_survive, figure_of, outline, tree_of }

test "a full leaf splits, and the halves are linked" {
  expect outline(tree_of(4, [])) == "[]"
  expect outline(tree_of(4, [4, 2, 1, 3])) == "[1 2 3 4]"
  expect tree_of(4, [4, 2, 1, 3, 5]).snapshot().pages == [
    Page { id: 0, keys: [1, 2], next: 1 },
    Page { id: 1, keys: [3, 4, 5] },
    Page { id: 2, keys: [3], children: [0, 1] },
  ]
}

test "a full branch splits, and its middle key moves up" {
  expect outline(tree_of(2, [1, 2, 3, 4, 5])) == "<<[1] 2 [2]> 3 <[3] 4 [4 5]>>"
}

test "a key is found once it's inserted, and is inserted only once" (
  capacity: SmallCapacity,
  keys: List<SmallKey>,
) {
  var tree = Tree.create(capacity), held = Set<Int>()
  for key in keys {
    expect tree.insert(key) == not held.has(key)
    held.add(key)
  }

  for key in 0..40 { expect tree.find(key) == held.has(key) }
}

test "a scan starts at its bound, and crosses the leaves" (
  capacity: SmallCapacity,
  keys: List<SmallKey>,
  start: SmallKey,
  is_inclusive: Bool,
) {
  var tree = tree_of(capacity, keys)
  cursor = tree.open_cursor(Bound { key: start, is_inclusive })
  for key in (if is_inclusive { start } else { start + 1 })..40 {
    if keys.has(key) { expect tree.next(cursor) == key }
  }

  expect tree.next(cursor) is none
}

test "a scan keeps its place through splits, and sees only the new keys that are ahead of it" {
  var tree = tree_of(2, [10, 20, 30])
  cursor = tree.open_cursor(Bound { key: 20, is_inclusive: true })
  expect tree.next(cursor) == 20
  for key in [19, 25, 5, 22] { _ = tree.insert(key) }
  for key in [22, 25, 30] { expect tree.next(cursor) == key }
  expect tree.next(cursor) is none

  for key in [29, 31] { _ = tree.insert(key) }
  expect tree.next(cursor) == 31
}

test "a closed cursor is forgotten, and its id is used again" {
  var tree = tree_of(4, [1, 2])
  first = tree.open_cursor(Bound { key: 1, is_inclusive: true })
  second = tree.open_cursor(Bound { key: 1, is_inclusive: false })
  tree.close_cursor(first)
  expect tree.cursors() == [Cursor { id: second, place: Place { page: 0, slot: 1 } }]
  expect tree.open_cursor(Bound { key: 9, is_inclusive: true }) == first
}

fn after_deleting(capacity: Capacity, keys: [Int], deleted: [Int]) -> Text {
  var tree = tree_of(capacity, keys)
  for key in deleted { expect tree.delete(key) }
  outline(tree)
}

test "the old deletion borrows one key, and tries the left first" {
  keys = [10, 20, 30, 40, 50, 60, 70, 80]
  expect after_deleting(4, keys + [5], []) == "<[5 10 20] 30 [30 40] 50 [50 60 70 80]>"
  expect after_deleting(4, keys + [5], [30]) == "<[5 10] 20 [20 40] 50 [50 60 70 80]>"
  expect after_deleting(4, keys, [30]) == "<[10 20] 30 [40 50] 60 [60 70 80]>"
}

test "the old deletion merges to the left, and drops a root that has one child" {
  expect after_deleting(4, [1, 2, 3, 4, 5, 6, 7], [7, 3]) == "<[1 2 4] 5 [5 6]>"
  expect after_deleting(2, [1, 2, 3, 4, 5], [1]) == "<[2] 3 [3] 4 [4 5]>"
  expect after_deleting(2, [1, 2, 3, 4, 5], [1, 2, 3, 4, 5]) == "[]"
}

test "a scan survives the old deletion" (capacity: SmallCapacity, deleted: List<SmallKey>) {
  expect_scans_survive(capacity, deleted, (edit tree, key) => tree.delete(key))
}

test "a freed page is used again" {
  var tree = tree_of(2, [1, 2, 3])
  for key in [1, 2] { _ = tree.delete(key) }
  for key in [1, 2] { _ = tree.insert(key) }
  expect tree.snapshot().pages.size == 3
}

test "a tree that's loaded has just the given pages" {
  figure = figure_of(each("[]", "[1 2]", "<[1] 5 [6 7]>", "<<[1] 2 [2]> 3 <[3] 4 [4] 8 [9]>>"))
  expect Tree.load(2, figure.pages).snapshot() == figure.view().snapshot
}

test "the C carries on from a tree that's loaded" {
  var tree = Tree.load(2, figure_of("<[1] 5 [6 7]>").pages)
  expect tree.insert(5) and outline(tree) == "<[1] 5 [5] 6 [6 7]>"
  expect tree.read_page(2).next == 3
  expect tree.delete(1) and outline(tree) == "<[5] 6 [6 7]>"
}
