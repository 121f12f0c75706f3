// A proof about sound trees says nothing unless the C builds them, so this checks that it does.
import ./btree { Tree }
import ./helpers { SmallCapacity, churn, random_figure }

fn label(edit spans: [Span], tree: Snapshot, id: PageId, low: i128, high: i128) {
  page = tree.pages[id] else panic("a child is in use")
  for slot, child in page.children {
    from = page.keys.get(slot - 1).map(key => i128(key)) else low
    to = page.keys.get(slot).map(key => i128(key)) else high
    label(edit spans, tree, child, from, to)
  }

  height = page.children.first().map(child => spans[child].height + 1) else 0
  spans[id] = Span { height, low, high }
}

test "the C code's trees are sound" (capacity: SmallCapacity, seed: u32, has_ends: Bool) {
  var tree = Tree.create(capacity)
  if has_ends { tree.insert_all([Int.min_value(), Int.max_value()]) }
  for operation in churn(seed, 150, key_count: 25) {
    if operation is :insert(key) { _ = tree.insert(key) }
    if operation is :delete(key) { _ = tree.delete(key) }
    snapshot = tree.snapshot()
    var spans = List.filled(snapshot.pages.size, Span { height: 0, low: 0, high: 0 })
    label(edit spans, snapshot, snapshot.root, lowest, beyond)
    claim is_ordered(snapshot, spans) and is_filled(snapshot, capacity)
  }
}

// So the proof that a sound drawing passes is about the trees that people write.
test "a right tree is sound as it's read from its brackets" (capacity: SmallCapacity, seed: u32) {
  snapshot = random_figure(seed, capacity).view().snapshot
  var spans = List.filled(snapshot.pages.size, Span { height: 0, low: 0, high: 0 })
  label(edit spans, snapshot, snapshot.root, lowest, beyond)
  claim is_ordered(snapshot, spans) and is_filled(snapshot, capacity)
}
