// The lemmas that the audit's claims need.
part of audit

proof fn only_a_root_is_empty(tree: Snapshot, capacity: Capacity) {
  claim if is_filled(tree, capacity) and all_leaves(tree).size > 1 {
    every id in 0..tree.pages.size {
      if is_leaf_at(tree, id) { keys_at(tree, id).size > 0 }
    }
  }
}

proof fn searches_find_all(tree: Snapshot, leaves: [Visit]) {
  require every leaf in leaves {
    is_leaf_at(tree, leaf.id)
      and leaf.depth < tree.pages.size
      and is_on_route(tree, leaf)
      and every key in keys_at(tree, leaf.id) { leaf.is_searched_for(key) }
  }

  claim every key in leaves.map(leaf => leaf.id).flat_map(id => keys_at(tree, id)) {
    finds(tree, key)
  }

  prove every leaf in leaves {
    every key in keys_at(tree, leaf.id) { finds(tree, key) }
  }
}
