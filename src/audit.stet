// Finds what's wrong with one tree. It shares no code with either deletion, so that it can't share
// their mistakes.
part audit_rules, proofs/audit

import ./btree { Capacity, Page, PageId, Snapshot }
import ./fault { Fault }
import ./meaning {
  all_keys, all_leaves, finds, forced_frees, is_chained, is_intact, is_leaf_at, is_level,
  is_scannable, key_at, keys_at, leaf_below, leaf_for, merged_needlessly, merges_below, must_shrink,
  page_at,
}
import ./model { Model }
import ./soundness { Span, is_filled, is_ordered, is_sound }
import ./view {
  Scan, Target, View, Visit, Walk, depths_among, is_on_route, is_smooth, is_walk_of, is_whole_walk,
  leaves_are_chained, leaves_among, reaches_every_leaf,
}

// Returns the worst fault in the pages, if they have any, and then one for each misplaced cursor.
pub fn audit(view: View, model: Model, capacity: Capacity) -> List<Fault> {
  // A lost or hidden key, a broken link or a misplaced cursor is never passed off as harmless.
  claim agrees(view, model) or result.any(fault => fault.symptom().is_visible)

  // Nor is a page of a size that the deletions don't expect.
  claim is_filled(view.snapshot, capacity) or not result.is_empty()

  // A cursor on the key that's due, in a leaf that's under the root, is never blamed.
  claim every fault in result { is_fair_to_cursors(fault, view, model) }

  walk = view.walk()
  var faults = List<Fault>()
  if page_fault(view, walk, model.keys, capacity) is some(fault) { faults.push(fault) }
  misplaced = view.scans.filter_map(scan => cursor_fault(view, walk, scan, model))
  prove every fault in misplaced { fault.symptom().is_visible }
  prove if misplaced.is_empty() and walk.dead_ends.is_empty() {
    every scan in view.scans { is_due(view.snapshot, scan, model) }
  }

  faults + misplaced + lost_scans(view, model)
}

// Returns the worst fault in the pages, and takes no notice of any scans.
pub fn fault_in_pages(view: View, keys: [Int], capacity: Capacity) -> Fault? {
  claim has_keys(view.snapshot, keys) or (result is some(fault) and fault.symptom().is_visible)
  claim (is_filled(view.snapshot, capacity) and is_level(view.snapshot)) or result is not none

  // A sound tree that has the right keys is never blamed.
  claim if is_sound(view.snapshot, capacity) and all_keys(view.snapshot) == keys { result is none }

  page_fault(view, view.walk(), keys, capacity)
}

fn page_fault(view: View, walk: Walk, keys: [Int], capacity: Capacity) -> Fault? {
  proved require is_walk_of(view.snapshot, walk)
  claim has_keys(view.snapshot, keys) or (result is some(fault) and fault.symptom().is_visible)
  claim (is_filled(view.snapshot, capacity) and is_level(view.snapshot)) or result is not none
  claim if not walk.dead_ends.is_empty() { result is some(fault) and fault.symptom().is_visible }
  claim if result is some(fault) { fault.symptom() != :misplaced_cursor }
  claim every spans: List<Span> {
    if is_whole_walk(view.snapshot, spans, walk)
        and is_filled(view.snapshot, capacity)
        and all_keys(view.snapshot) == keys {
      result is none
    }
  }

  leaves = leaves_of(view, walk)
  proof order_gives_chain(view.snapshot)
  proof only_a_root_is_empty(view.snapshot, capacity)
  visible = key_fault(keys_in(view, leaves), keys)
    else link_fault(view, walk, leaves)
    else search_fault(view, walk, leaves)
    else scan_fault(view, leaves)

  if visible is some(fault) { return fault }
  proof searches_find_all(view.snapshot, leaves)
  balance_fault(view, walk, leaves, capacity)
}

// The model says which scans are open, so one can't go unjudged by being left out of the view.
fn lost_scans(view: View, model: Model) -> List<Fault> {
  claim every fault in result {
    fault is :lost_scan(name) and every scan in view.scans { scan.name != name }
  }

  claim if result.is_empty() {
    every name, _ in model.scans {
      any scan in view.scans { scan.name == name }
    }
  }

  shown = Set.of(view.scans.map(scan => scan.name))
  model.scans.filter_map((name, _) => if shown.has(name) { none } else { Fault.lost_scan(name) })
}

fn leaves_of(view: View, walk: Walk) -> List<Visit> {
  claim result.map(leaf => leaf.id) == leaves_among(view.snapshot, walk.visits)
  claim result.map(leaf => leaf.depth) == depths_among(view.snapshot, walk.visits)
  claim every leaf in result { walk.visits.has(leaf) and is_leaf_at(view.snapshot, leaf.id) }

  walk.visits.filter(visit => view.page(visit.id).is_leaf())
}

fn keys_in(view: View, leaves: [Visit]) -> List<Int> {
  claim result == leaves.map(leaf => leaf.id).flat_map(id => keys_at(view.snapshot, id))

  var keys = List<Int>()
  for leaf in leaves { keys.extend(view.page(leaf.id).keys) }
  keys
}

fn key_fault(held: [Int], expected: [Int]) -> Fault? {
  claim (result is none) == (held == expected)
  claim if result is some(fault) { fault is :lost_key(_) | :stray_key(_) }

  for at, key in expected {
    if held.get(at) != key {
      return if held.has(key) { :stray_key(held[at]) } else { :lost_key(key) }
    }
  }

  :stray_key(try held.get(expected.size))
}

fn cursor_fault(view: View, walk: Walk, scan: Scan, model: Model) -> Fault? {
  claim if result is some(fault) { fault.symptom() == :misplaced_cursor }
  claim if result is none and is_walk_of(view.snapshot, walk) and walk.dead_ends.is_empty() {
    is_due(view.snapshot, scan, model)
  }

  claim if result is some(fault) and reaches_every_leaf(view.snapshot, walk) {
    not is_due(view.snapshot, scan, model)
      and fault is :misplaced_cursor(name, _, _) | :stranded_cursor(name, _)
      and name == scan.name
  }

  bound = model.scans.get(scan.name) else panic("the model has every open scan")
  expected: Target = if model.upcoming(bound) is some(key) { :key(key) } else { :end }
  target = view.target(scan)
  if target != expected { return :misplaced_cursor(scan.name, target, expected) }

  // A leaf that has been cut out of the tree may still have the right key, but not those after it.
  place = try scan.place
  if walk.is_reached[place.page] { none } else { :stranded_cursor(scan.name, place.page) }
}

fn link_fault(view: View, walk: Walk, leaves: [Visit]) -> Fault? {
  claim if result is some(fault) { fault.symptom() == :broken_link }
  claim if result is none {
    walk.dead_ends.is_empty() and every at, leaf in leaves {
      page_at(view.snapshot, leaf.id) is some(page) and page.next == leaves.get(at + 1)?.id
    }
  }

  claim if walk.dead_ends.is_empty()
      and leaves.map(leaf => leaf.id) == all_leaves(view.snapshot)
      and is_chained(view.snapshot) {
    result is none
  }

  if walk.dead_ends.first() is some(page) { return :dead_end(page) }
  for at, leaf in leaves {
    next = view.page(leaf.id).next
    expected = leaves.get(at + 1)?.id
    if next != expected { return :wrong_next(leaf.id, next, expected) }
  }

  none
}

fn search_fault(view: View, walk: Walk, leaves: [Visit]) -> Fault? {
  claim if result is some(fault) { fault.symptom() == :hidden_key }
  claim if result is none {
    walk.disordered.is_empty() and every leaf in leaves {
      every key in keys_at(view.snapshot, leaf.id) { leaf.is_searched_for(key) }
    }
  }

  claim every spans: List<Span> {
    if is_smooth(view.snapshot, spans, walk) and every leaf in leaves { walk.visits.has(leaf) } {
      result is none
    }
  }

  for leaf in leaves {
    for key in view.page(leaf.id).keys {
      if not leaf.is_searched_for(key) { return :hidden_key(key, leaf.id) }
    }
  }

  // With an empty leaf between them, two separators can be swapped and every range look right.
  :disordered_branch(try walk.disordered.first())
}

// The C doesn't skip an empty leaf, so a scan stops at any that it's led to. No link leads to the
// first.
fn scan_fault(view: View, leaves: [Visit]) -> Fault? {
  claim if result is some(fault) { fault.symptom() == :blocked_scan }
  claim if result is none {
    every at in 1..leaves.size { keys_at(view.snapshot, leaves[at].id).size > 0 }
  }

  claim if every at in 1..leaves.size { keys_at(view.snapshot, leaves[at].id).size > 0 } {
    result is none
  }

  for at, leaf in leaves {
    if at > 0 and view.page(leaf.id).keys.is_empty() { return :empty_leaf(leaf.id) }
  }

  none
}

fn balance_fault(view: View, walk: Walk, leaves: [Visit], capacity: Capacity) -> Fault? {
  proved require is_walk_of(view.snapshot, walk) and walk.dead_ends.is_empty()
  proved require leaves.map(leaf => leaf.depth) == depths_among(view.snapshot, walk.visits)
  claim (is_filled(view.snapshot, capacity) and is_level(view.snapshot)) or result is not none
  claim if result is some(fault) { not fault.symptom().is_visible }
  claim every spans: List<Span> {
    if is_whole_walk(view.snapshot, spans, walk)
        and is_filled(view.snapshot, capacity)
        and every leaf in leaves { walk.visits.has(leaf) and is_leaf_at(view.snapshot, leaf.id) } {
      result is none
    }
  }

  for visit in walk.visits {
    page = view.page(visit.id)
    if visit.depth > 0 and not is_half_full(page, capacity) { return :underfull_page(visit.id) }
    if page.keys.size > capacity or page.children.size > capacity + 1 {
      return :overfull_page(visit.id)
    }
  }

  // Its child would have no sibling to borrow from or merge with.
  if view.page(view.snapshot.root).children.size == 1 { return :needless_root }
  if leaves.any(leaf => leaf.depth != leaves[0].depth) { return :uneven_depth }
  for id, page in view.snapshot.pages {
    if page is not none and not walk.is_reached[id] { return :leaked_page }
  }

  none
}

// Whether the page is at least half full, or would be after lending `lent` entries.
fn is_half_full(page: Page, capacity: Capacity, lent: Int = 0) -> Bool {
  if page.is_leaf() {
    2 * (page.keys.size - lent) >= capacity
  } else {
    2 * (page.children.size - lent) >= capacity + 1
  }
}

// Each merge frees a page, so a deletion that frees more pages than it had to has merged
// needlessly. `before` has to be sound.
pub fn merge_fault(before: View, after: View, deleted: Int, capacity: Capacity) -> Fault? {
  claim if leaf_for(before.snapshot, deleted) is not none {
    (result is not none) == merged_needlessly(before.snapshot, after.snapshot, deleted, capacity)
  }

  freed = before.page_count() - after.page_count()
  if freed > pages_to_free(before, deleted, capacity) { :needless_merge } else { none }
}

fn pages_to_free(view: View, deleted: Int, capacity: Capacity) -> Int {
  spec tree = view.snapshot
  claim if leaf_for(tree, deleted) is not none { result == forced_frees(tree, deleted, capacity) }

  var id = view.snapshot.root, merges = 0, levels = 0
  while not view.page(id).is_leaf() {
    invariant counts_merges(tree, deleted, capacity, id, levels, merges)

    branch = view.page(id)
    slot = branch.keys.find_where(separator => deleted < separator) else branch.keys.size
    family = branch.children[max(slot - 1, 0)..min(slot + 2, branch.children.size)]

    // Merges start at the leaf, and stop below the first family that has an entry to spare.
    has_spare = family.any(child => is_half_full(view.page(child), capacity, lent: 1))
    merges = if has_spare { 0 } else { merges + 1 }
    levels += 1
    id = branch.children[slot]
  }

  if not view.page(id).keys.has(deleted) { return 0 }
  loses_root = merges == levels and view.page(view.snapshot.root).children.size == 2
  if loses_root { merges + 1 } else { merges }
}
