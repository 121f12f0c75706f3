// What a tree's pages mean, in the terms of course/btree.h. Only claims use this, and it calls none
// of the code that they judge.
//
// A damaged tree may have a loop, so a descent is limited to `levels`. No sound tree has more
// levels than pages.
import ./btree { Page, PageId, Place, Snapshot }

pub spec fn page_at(tree: Snapshot, id: Int) -> Page? { tree.pages.get(id) else none }

pub spec fn keys_at(tree: Snapshot, id: Int) -> [Int] {
  if page_at(tree, id) is some(page) { page.keys } else { [] }
}

pub spec fn is_leaf_at(tree: Snapshot, id: Int) -> Bool {
  page_at(tree, id) is some(page) and page.children.size == 0
}

pub spec fn is_ascending(keys: [Int]) -> Bool {
  every i in 0..keys.size {
    every j in i + 1..keys.size { keys[i] < keys[j] }
  }
}

// Whether every way down from the page ends at a leaf, and not at a free page or in a loop.
pub spec fn is_intact_below(tree: Snapshot, id: PageId, levels: Int) -> Bool {
  decreases levels

  levels > 0
    and page_at(tree, id) is some(page)
    and every child in page.children { is_intact_below(tree, child, levels - 1) }
}

pub spec fn is_intact(tree: Snapshot) -> Bool { is_intact_below(tree, tree.root, tree.pages.size) }

pub spec fn leaves_below(tree: Snapshot, id: PageId, levels: Int) -> [PageId] {
  decreases levels

  page = page_at(tree, id) else return []
  if levels <= 0 { return [] }
  if page.children.size == 0 { return [id] }
  page.children.flat_map(child => leaves_below(tree, child, levels - 1))
}

// The leaves that hang from the root, from left to right.
pub spec fn all_leaves(tree: Snapshot) -> [PageId] {
  leaves_below(tree, tree.root, tree.pages.size)
}

// The depth of each leaf below the page, which is itself at `depth`.
pub spec fn depths_below(tree: Snapshot, id: PageId, depth: Int, levels: Int) -> [Int] {
  decreases levels

  page = page_at(tree, id) else return []
  if levels <= 0 { return [] }
  if page.children.size == 0 { return [depth] }
  page.children.flat_map(child => depths_below(tree, child, depth + 1, levels - 1))
}

// Whether all the leaves are at one depth.
pub spec fn is_level(tree: Snapshot) -> Bool {
  depths = depths_below(tree, tree.root, 0, tree.pages.size)
  every depth in depths { depth == depths[0] }
}

pub spec fn all_keys(tree: Snapshot) -> [Int] { all_leaves(tree).flat_map(id => keys_at(tree, id)) }

// Whether each leaf links to the one on its right, and the last to nothing.
pub spec fn is_chained(tree: Snapshot) -> Bool {
  leaves = all_leaves(tree)
  every at, id in leaves {
    page_at(tree, id) is some(leaf) and leaf.next == leaves.get(at + 1)
  }
}

// Whether a scan that leaves a leaf always lands on a key, or at the end. It goes on at slot 0.
pub spec fn is_scannable(tree: Snapshot) -> Bool {
  every id in all_leaves(tree) {
    if page_at(tree, id) is some(leaf) and leaf.next is some(page) {
      key_at(tree, Place { page, slot: 0 }) is not none
    }
  }
}

// The child that holds the key's range. A branch whose separators are out of order has no such
// child, since it would depend on how they were searched.
pub spec fn slot_for(branch: Page, key: Int) -> Int? {
  slot = branch.keys.find_where(separator => key < separator) else branch.keys.size
  if branch.keys.is_sorted() and slot < branch.children.size { slot } else { none }
}

pub spec fn leaf_below(tree: Snapshot, id: PageId, key: Int, levels: Int) -> PageId? {
  decreases levels

  page = page_at(tree, id) else return none
  if levels <= 0 { return none }
  if page.children.size == 0 { return id }
  slot = slot_for(page, key) else return none
  leaf_below(tree, page.children[slot], key, levels - 1)
}

// Where a search for the key ends.
pub spec fn leaf_for(tree: Snapshot, key: Int) -> PageId? {
  leaf_below(tree, tree.root, key, tree.pages.size)
}

pub spec fn finds(tree: Snapshot, key: Int) -> Bool {
  leaf_for(tree, key) is some(leaf) and keys_at(tree, leaf).has(key)
}

// The key that a cursor is on, if it's on a record of a leaf.
pub spec fn key_at(tree: Snapshot, place: Place) -> Int? {
  if is_leaf_at(tree, place.page) { keys_at(tree, place.page).get(place.slot) } else { none }
}

// A branch has room for one more child than it has for keys.
pub spec fn room(page: Page, capacity: Int) -> Int {
  if page.children.size == 0 { capacity } else { capacity + 1 }
}

pub spec fn entries(page: Page) -> Int {
  if page.children.size == 0 { page.keys.size } else { page.children.size }
}

// Whether the page would still be half full with one entry fewer.
pub spec fn can_lend(sibling: Page?, capacity: Int) -> Bool {
  sibling is some(page) and room(page, capacity) <= 2 * (entries(page) - 1)
}

pub spec fn is_short(page: Page, capacity: Int) -> Bool { 2 * entries(page) < room(page, capacity) }

// Whether every page except the root is at least half full.
pub spec fn has_no_short_page(tree: Snapshot, capacity: Int) -> Bool {
  every id in 0..tree.pages.size {
    id == tree.root or not (page_at(tree, id) is some(page) and is_short(page, capacity))
  }
}

pub spec fn child_at(tree: Snapshot, branch: Page, slot: Int) -> Page? {
  if branch.children.get(slot) is some(id) { page_at(tree, id) } else { none }
}

// Whether deleting the key has to take an entry from the page. A branch loses one when its child
// does, and neither that child nor a sibling beside it has one to spare.
pub spec fn must_shrink(tree: Snapshot, id: PageId, key: Int, capacity: Int, levels: Int) -> Bool {
  decreases levels

  page = page_at(tree, id) else return false
  if levels <= 0 { return false }
  if page.children.size == 0 { return page.keys.has(key) }
  slot = slot_for(page, key) else return false
  must_shrink(tree, page.children[slot], key, capacity, levels - 1)
    and not can_lend(child_at(tree, page, slot), capacity)
    and not can_lend(child_at(tree, page, slot - 1), capacity)
    and not can_lend(child_at(tree, page, slot + 1), capacity)
}

// Each branch that has to shrink does so by a merge of two children.
pub spec fn merges_below(tree: Snapshot, id: PageId, key: Int, capacity: Int, levels: Int) -> Int {
  claim result >= 0
  decreases levels

  page = page_at(tree, id) else return 0
  if levels <= 0 { return 0 }
  slot = slot_for(page, key) else return 0
  here = if must_shrink(tree, id, key, capacity, levels) { 1 } else { 0 }
  here + merges_below(tree, page.children[slot], key, capacity, levels - 1)
}

// How many pages a deletion frees if it merges only when borrowing is impossible: one for each
// merge, and the root if that's left with one child.
pub spec fn forced_frees(tree: Snapshot, key: Int, capacity: Int) -> Int {
  loses_root = must_shrink(tree, tree.root, key, capacity, tree.pages.size)
    and page_at(tree, tree.root) is some(root)
    and root.children.size == 2
  merges_below(tree, tree.root, key, capacity, tree.pages.size) + if loses_root { 1 } else { 0 }
}

pub spec fn pages_in_use(tree: Snapshot) -> Int { tree.pages.count(page => page is not none) }

// This says nothing of a tree in which a search for the key doesn't reach a leaf.
pub spec fn merged_needlessly(before: Snapshot, after: Snapshot, key: Int, capacity: Int) -> Bool {
  leaf_for(before, key) is not none
    and pages_in_use(before) - pages_in_use(after) > forced_frees(before, key, capacity)
}
