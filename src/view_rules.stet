// What `View.walk` is proved to find, which the audit's claims rely on.
part of view

pub spec fn leaves_among(tree: Snapshot, visits: [Visit]) -> [PageId] {
  visits.filter(visit => is_leaf_at(tree, visit.id)).map(visit => visit.id)
}

pub spec fn depths_among(tree: Snapshot, visits: [Visit]) -> [Int] {
  visits.filter(visit => is_leaf_at(tree, visit.id)).map(visit => visit.depth)
}

// Whether each visit is to a page that's in use, and `is_reached` marks only those pages.
spec fn is_record_of(tree: Snapshot, walk: Walk) -> Bool {
  walk.is_reached.size == tree.pages.size
    and walk.is_reached.count(is_reached => is_reached) == walk.visits.size
    and (every visit in walk.visits {
      page_at(tree, visit.id) is not none
        and 0 <= visit.depth < tree.pages.size
        and (visit.depth > 0 or visit.id == tree.root)
    })
    and every id, is_reached in walk.is_reached {
      if is_reached {
        any visit in walk.visits { visit.id == id }
      }
    }
}

// Whether a search for any key in the visit's range passes through its page.
pub spec fn is_on_route(tree: Snapshot, visit: Visit) -> Bool {
  every key: Int {
    if visit.is_searched_for(key) {
      leaf_for(tree, key) == leaf_below(tree, visit.id, key, tree.pages.size - visit.depth)
    }
  }
}

spec fn has_true_ranges(tree: Snapshot, walk: Walk) -> Bool {
  not walk.disordered.is_empty() or every visit in walk.visits { is_on_route(tree, visit) }
}

// What the audit relies on. A walk that meets no dead end has found every leaf, in order.
pub spec fn is_walk_of(tree: Snapshot, walk: Walk) -> Bool {
  is_record_of(tree, walk)
    and has_true_ranges(tree, walk)
    and if walk.dead_ends.is_empty() {
      is_intact(tree)
        and leaves_among(tree, walk.visits) == all_leaves(tree)
        and depths_among(tree, walk.visits) == depths_below(tree, tree.root, 0, tree.pages.size)
    }
}

// Whether the walk has marked every leaf that's under the root, even in a damaged tree.
pub spec fn reaches_every_leaf(tree: Snapshot, walk: Walk) -> Bool {
  every leaf in all_leaves(tree) { walk.is_reached.get(leaf) == true }
}
