// The lemmas and the invariant that the audit's claims need.
part of audit

proof fn order_gives_chain(tree: Snapshot) {
  claim every spans: List<Span> {
    if is_ordered(tree, spans) { is_chained(tree) }
  } by {
    leaves_are_chained(tree, spans)
  }
}

proof fn only_a_root_is_empty(tree: Snapshot, capacity: Capacity) {
  claim if is_filled(tree, capacity) and all_leaves(tree).size > 1 {
    every id in 0..tree.pages.size {
      if is_leaf_at(tree, id) { keys_at(tree, id).size > 0 }
    }
  }
}

proof fn searches_find_all(tree: Snapshot, leaves: [Visit]) {
  require every leaf in leaves {
    is_leaf_at(tree, leaf.id)
      and leaf.depth < tree.pages.size
      and is_on_route(tree, leaf)
      and every key in keys_at(tree, leaf.id) { leaf.is_searched_for(key) }
  }

  claim every key in leaves.map(leaf => leaf.id).flat_map(id => keys_at(tree, id)) {
    finds(tree, key)
  }

  prove every leaf in leaves {
    every key in keys_at(tree, leaf.id) { finds(tree, key) }
  }
}

// The search for `deleted` has come down `levels` to the page `id`. The last `merges` branches on
// the way have to shrink if this page does, and no others.
spec fn counts_merges(
  tree: Snapshot,
  deleted: Int,
  capacity: Capacity,
  id: PageId,
  levels: Int,
  merges: Int,
) -> Bool {
  0 <= merges <= levels
    and if leaf_for(tree, deleted) is not none {
      left = tree.pages.size - levels
      shrinks = must_shrink(tree, id, deleted, capacity, left)
      leaf_below(tree, id, deleted, left) is not none
        and must_shrink(tree, tree.root, deleted, capacity, tree.pages.size)
          == (shrinks and merges == levels)
        and merges_below(tree, tree.root, deleted, capacity, tree.pages.size)
          == merges_below(tree, id, deleted, capacity, left) + if shrinks { merges } else { 0 }
    }
}
