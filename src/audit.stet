// Finds what's wrong with one tree. It shares no code with either deletion, so that it can't share
// their mistakes.
import ./btree { Capacity, Page }
import ./fault { Fault }
import ./model { Model }
import ./view { Scan, Target, View, Visit, Walk }

// Whether the leaves hold exactly the model's keys, and each scan is on the key that's next for it.
pub spec fn agrees(view: View, model: Model) -> Bool {
  keys_in(view, leaves_of(view, view.walk())) == model.keys
    and every scan in view.scans { is_due(view.target(scan), model, scan.name) }
    and every name, _ in model.scans {
      any scan in view.scans { scan.name == name }
    }
}

spec fn is_due(target: Target, model: Model, scan: Str) -> Bool {
  model.scans.get(scan) is some(bound) and match target {
    :key(key) => model.upcoming(bound) == key
    :end => model.upcoming(bound) is none
    :nowhere => false
  }
}

// Returns the worst fault in the pages, if they have any, and then one for each misplaced cursor.
pub fn audit(view: View, model: Model, capacity: Capacity) -> List<Fault> {
  // A lost key or a misplaced cursor is never passed off as harmless.
  claim agrees(view, model) or result.any(fault => fault.symptom().is_visible)

  walk = view.walk()
  leaves = leaves_of(view, walk)
  in_pages = key_fault(keys_in(view, leaves), model.keys)
    else link_fault(view, walk, leaves)
    else search_fault(view, leaves)
    else balance_fault(view, walk, leaves, capacity)

  var faults = List<Fault>()
  if in_pages is some(fault) { faults.push(fault) }
  faults
    + view.scans.filter_map(scan => cursor_fault(scan.name, view.target(scan), model))
    + lost_scans(view, model)
}

// The model says which scans are open, so one can't go unjudged by being left out of the view.
fn lost_scans(view: View, model: Model) -> List<Fault> {
  claim every fault in result { fault is :lost_scan(_) }
  claim if result.is_empty() {
    every name, _ in model.scans {
      any scan in view.scans { scan.name == name }
    }
  }

  shown = Set.of(view.scans.map(scan => scan.name))
  model.scans.filter_map((name, _) => if shown.has(name) { none } else { Fault.lost_scan(name) })
}

fn leaves_of(view: View, walk: Walk) -> List<Visit> {
  walk.visits.filter(visit => view.page(visit.id).is_leaf())
}

fn keys_in(view: View, leaves: [Visit]) -> List<Int> {
  var keys = List<Int>()
  for leaf in leaves { keys.extend(view.page(leaf.id).keys) }
  keys
}

fn key_fault(held: [Int], expected: [Int]) -> Fault? {
  claim (result is none) == (held == expected)
  claim if result is some(fault) { fault is :lost_key(_) | :stray_key(_) }

  for at, key in expected {
    if held.get(at) != key {
      return if held.has(key) { :stray_key(held[at]) } else { :lost_key(key) }
    }
  }

  :stray_key(try held.get(expected.size))
}

fn cursor_fault(scan: Str, target: Target, model: Model) -> Fault? {
  claim (result is none) == is_due(target, model, scan)
  claim if result is some(fault) { fault is :misplaced_cursor(_, _, _) }

  bound = model.scans.get(scan) else panic("the model has every open scan")
  expected: Target = if model.upcoming(bound) is some(key) { :key(key) } else { :end }
  if target == expected { none } else { :misplaced_cursor(scan, target, expected) }
}

fn link_fault(view: View, walk: Walk, leaves: [Visit]) -> Fault? {
  if walk.dead_ends.first() is some(page) { return :dead_end(page) }
  for at, leaf in leaves {
    next = view.page(leaf.id).next
    expected = leaves.get(at + 1)?.id
    if next != expected { return :wrong_next(leaf.id, next, expected) }
  }

  none
}

fn search_fault(view: View, leaves: [Visit]) -> Fault? {
  for leaf in leaves {
    for key in view.page(leaf.id).keys {
      if not leaf.is_searched_for(key) { return :hidden_key(key, leaf.id) }
    }
  }

  none
}

fn balance_fault(view: View, walk: Walk, leaves: [Visit], capacity: Capacity) -> Fault? {
  for visit in walk.visits {
    if visit.depth > 0 and not is_half_full(view.page(visit.id), capacity) {
      return :underfull_page(visit.id)
    }
  }

  if leaves.any(leaf => leaf.depth != leaves[0].depth) { return :uneven_depth }
  if walk.visits.size < view.page_count() { :leaked_page } else { none }
}

// Whether the page is at least half full, or would be after lending `lent` entries.
fn is_half_full(page: Page, capacity: Capacity, lent: Int = 0) -> Bool {
  if page.is_leaf() {
    2 * (page.keys.size - lent) >= capacity
  } else {
    2 * (page.children.size - lent) >= capacity + 1
  }
}

// Each merge frees a page, so a deletion that frees more pages than it had to has merged
// needlessly. `before` has to be sound.
pub fn merge_fault(before: View, after: View, deleted: Int, capacity: Capacity) -> Fault? {
  freed = before.page_count() - after.page_count()
  if freed > pages_to_free(before, deleted, capacity) { :needless_merge } else { none }
}

fn pages_to_free(view: View, deleted: Int, capacity: Capacity) -> Int {
  var id = view.snapshot.root, merges = 0, levels = 0
  while not view.page(id).is_leaf() {
    branch = view.page(id)
    slot = branch.keys.count(separator => separator <= deleted)
    family = branch.children[max(slot - 1, 0)..min(slot + 2, branch.children.size)]

    // Merges start at the leaf, and stop below the first family that has an entry to spare.
    has_spare = family.any(child => is_half_full(view.page(child), capacity, lent: 1))
    merges = if has_spare { 0 } else { merges + 1 }
    levels += 1
    id = branch.children[slot]
  }

  if not view.page(id).keys.has(deleted) { return 0 }
  loses_root = merges == levels and view.page(view.snapshot.root).children.size == 2
  if loses_root { merges + 1 } else { merges }
}
