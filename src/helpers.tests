// What the tests of several modules share.
import ./btree { Bound, Capacity, PageId, Snapshot, Tree }

// With small pages and few keys, generated steps often meet, and trees grow several levels.
pub type SmallCapacity = Int where 2 <= it <= 5
pub type SmallKey = Int where 0 <= it < 40

pub fn tree_of(capacity: Capacity, keys: [Int]) -> Tree {
  var tree = Tree.create(capacity)
  for key in keys { _ = tree.insert(key) }
  tree
}

// Writes a tree on one line, such as "([1 2] 3 [3 4 5])".
pub fn outline(tree: Tree) -> Text {
  snapshot = tree.snapshot()
  outline_below(snapshot, snapshot.root)
}

fn outline_below(snapshot: Snapshot, id: PageId) -> Text {
  page = snapshot.pages[id] else return "free"
  if page.is_leaf() { return "[" + page.keys.map(key => "{key}").join(" ") + "]" }
  var text = "(" + outline_below(snapshot, page.children[0])
  for slot, key in page.keys {
    text.add(" {key} {outline_below(snapshot, page.children[slot + 1])}")
  }

  text + ")"
}

// Opens a scan at every key of a tree, deletes some keys, and then reads each scan to its end.
pub fn expect_scans_survive(
  capacity: Capacity,
  deleted: [Int],
  delete: fn(edit Tree, Int) -> Bool,
) {
  keys = List.filled_by(40, i => i * 7 % 40)
  var tree = tree_of(capacity, keys)
  cursors = List.filled_by(40, key => tree.open_cursor(Bound { key, is_inclusive: true }))
  for at, key in deleted { expect delete(edit tree, key) == not deleted[..at].has(key) }

  for start, cursor in cursors {
    for key in start..40 {
      if not deleted.has(key) { expect tree.next(cursor) == key }
    }

    expect tree.next(cursor) is none
  }
}
