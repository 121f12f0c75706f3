// These tests call the real C code.
import ./helpers { SmallCapacity, SmallKey, outline, tree_of }

test "a full leaf splits, and the halves are linked" {
  expect outline(tree_of(4, [])) == "[]"
  expect outline(tree_of(4, [4, 2, 1, 3])) == "[1 2 3 4]"
  expect tree_of(4, [4, 2, 1, 3, 5]).snapshot().pages == [
    Page { id: 0, keys: [1, 2], next: 1 },
    Page { id: 1, keys: [3, 4, 5] },
    Page { id: 2, keys: [3], children: [0, 1] },
  ]
}

test "a full branch splits, and its middle key moves up" {
  expect outline(tree_of(2, [1, 2, 3, 4, 5])) == "(([1] 2 [2]) 3 ([3] 4 [4 5]))"
}

test "a key is found once it's inserted, and is inserted only once" (
  capacity: SmallCapacity,
  keys: List<SmallKey>,
) {
  var tree = Tree.create(capacity), held = Set<Int>()
  for key in keys {
    expect tree.insert(key) == not held.has(key)
    held.add(key)
  }

  for key in 0..40 { expect tree.find(key) == held.has(key) }
}
