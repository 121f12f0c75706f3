import ./btree { Bound }
import ./helpers { SmallCapacity, SmallKey, churn, expect_scans_survive, outline, tree_of }

fn delete(edit tree: Tree, capacity: Capacity, key: Int) -> List<Action> {
  steps = plan(tree, capacity, key)
  carry_out(edit tree, steps)
  steps.map(step => step.action)
}

test "a missing key changes nothing, and a leaf with keys to spare just loses one" {
  var tree = tree_of(4, [1, 2, 3, 4, 5])
  expect delete(edit tree, 4, 9) == []
  expect delete(edit tree, 4, 3) == [:remove(1)]
  expect outline(tree) == "<[1 2] 3 [4 5]>"
}

test "a borrow can move several keys" {
  var tree = tree_of(6, [1, 2, 3, 4, 5, 6, 7, 8, 9])
  expect delete(edit tree, 6, 1) == [:remove(0), :borrow(0, 1, 2)]
  expect outline(tree) == "<[2 3 4 5] 6 [6 7 8 9]>"
}

test "merges climb to the root, and their pages are freed" {
  var tree = tree_of(2, [1, 2, 3, 4, 5])
  expect delete(edit tree, 2, 1) == [:remove(0), :merge(0, 1), :merge(2, 5), :replace_root(2, 6)]
  expect outline(tree) == "<[2] 3 [3] 4 [4 5]>"
  expect tree.snapshot().pages.count(page => page is not none) == 4
}

test "a tree can be emptied and filled again" {
  var tree = tree_of(2, [1, 2, 3, 4, 5])
  for key in [3, 5, 1, 4, 2] { _ = delete(edit tree, 2, key) }
  expect outline(tree) == "[]"
  expect tree.insert(7) and outline(tree) == "[7]"
}

test "a scan survives the new deletion" (capacity: SmallCapacity, deleted: List<SmallKey>) {
  expect_scans_survive(
    capacity,
    deleted,
    (edit tree, key) => delete(edit tree, capacity, key) != [],
  )
}

// The proof of `plan` takes all of this for granted.
test "the C shows its pages truly, and a plan's steps change them as the proof says" (
  capacity: SmallCapacity,
  seed: u32,
) {
  var tree = Tree.create(capacity)
  for operation in churn(seed, 120, key_count: 20) {
    if operation is :insert(key) { _ = tree.insert(key) }
    if operation is :open(_, some(key)) { _ = tree.open_cursor(Bound { key, is_inclusive: true }) }
    :delete(key) = operation else continue

    before = tree.snapshot()
    open = tree.cursors()
    expect tree.root() == before.root
    for id, page in before.pages {
      if page is not none { expect tree.read_page(id) == page }
    }

    steps = plan(tree, capacity, key)
    carry_out(edit tree, steps)
    after = tree.snapshot()
    cursors = tree.cursors()
    claim has_distinct_ids(open) and after == carried_out(before, steps)
    claim cursors.size == open.size
      and every at, cursor in open { cursors[at] == cursor_after(cursor, steps) }
  }
}
