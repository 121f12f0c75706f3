// The new deletion. It reaches the C tree only through the page calls: `plan` reads pages and lists
// the steps, and `carry_out` writes them.
part proofs/deletion

import ./btree { Capacity, Cursor, Page, PageId, Place, Snapshot, Tree }
import ./meaning {
  can_lend, child_at, forced_frees, merged_needlessly, merges_below, must_shrink, pages_in_use,
  entries, finds, has_no_short_page, is_ascending, is_leaf_at, is_short, key_at, keys_at, page_at,
  room, slot_for,
}
import ./rebalance {
  Family, Pair, Refill, are_alike, children_of, is_divided, is_one_short, is_related, is_relinked,
  keeps_all, keys_of, min_keys,
}
import ./soundness {
  Span, are_apart, beyond, fits, has_no_overflow, holds, is_filled, is_ordered, is_share, is_sound,
  is_tree, lowest, nothing_is_hidden,
}

pub type Action =
  | remove(leaf: PageId)
  | borrow(borrower: PageId, lender: PageId, count: Int)
  | merge(kept: PageId, freed: PageId)
  | replace_root(root: PageId, freed: PageId)

// `pages` and `cursors` are those that the action changes, as they are afterward.
pub data Step { action: Action, pages: List<Page> = [], cursors: List<Cursor> = [] }

// A branch on the way to a leaf, and which of its children leads there.
data Turn { branch: Page, slot: Size }

// A plan that's being worked out from the leaf upward. `path` leads to `page`, and that and
// `cursors` are as the steps so far leave them.
data Draft { path: List<Turn>, page: Page, cursors: List<Cursor>, steps: List<Step> = [] }

spec fn with_page(tree: Snapshot, id: PageId, page: Page?) -> Snapshot {
  claim result.root == tree.root and result.pages.size == tree.pages.size
  claim pages_in_use(result) >= pages_in_use(tree) - if page is none { 1 } else { 0 }
  claim every other: Int {
    page_at(result, other)
      == if other == id and id < tree.pages.size { page } else { page_at(tree, other) }
  }

  if id < tree.pages.size {
    Snapshot { ..tree, pages: tree.pages.with_item_at(id, page) }
  } else {
    tree
  }
}

spec fn written(tree: Snapshot, pages: [Page]) -> Snapshot {
  page = pages.last() else return tree
  with_page(written(tree, pages[..pages.size - 1]), page.id, page)
}

spec fn after_step(tree: Snapshot, step: Step) -> Snapshot {
  changed = written(tree, step.pages)
  match step.action {
    :remove(_) | :borrow(_, _, _) => changed
    :merge(_, freed) => with_page(changed, freed, none)
    :replace_root(root, freed) => Snapshot { ..with_page(changed, freed, none), root }
  }
}

// The tree once the steps are carried out.
spec fn carried_out(tree: Snapshot, steps: [Step]) -> Snapshot {
  step = steps.last() else return tree
  after_step(carried_out(tree, steps[..steps.size - 1]), step)
}

// The pages and cursors that a deletion starts from, and the key to delete.
spec data Start { tree: Snapshot, capacity: Capacity, cursors: List<Cursor>, key: Int }

// Whether this is the tree that the C has shown in each call so far.
spec fn is_shown(tree: Snapshot) -> Bool {
  (every Tree.root(_) returned id { id == tree.root })
    and every Tree.read_page(_, id) returned page { page_at(tree, id) == page }
}

// What the proof assumes: the tree is sound, and the C tells the truth about it and its cursors.
spec fn starts_from(start: Start, capacity: Int, key: Int) -> Bool {
  start.capacity == capacity
    and start.key == key
    and is_sound(start.tree, capacity)
    and is_shown(start.tree)
    and has_distinct_ids(start.cursors)
    and every Tree.cursors(_) returned listed { listed == start.cursors }
}

// Whether a search finds every key that it found before, except `deleted`, and no other.
spec fn loses_only(before: Snapshot, after: Snapshot, deleted: Int) -> Bool {
  every key: Int { finds(after, key) == (finds(before, key) and key != deleted) }
}

spec fn moved(cursor: Cursor, moves: [Cursor]) -> Cursor {
  moves.last_where(other => other.id == cursor.id) else cursor
}

// The cursor once the steps are carried out.
spec fn cursor_after(cursor: Cursor, steps: [Step]) -> Cursor {
  step = steps.last() else return cursor
  moved(cursor_after(cursor, steps[..steps.size - 1]), step.cursors)
}

spec fn has_distinct_ids(cursors: [Cursor]) -> Bool {
  every b in 0..cursors.size {
    every a in 0..b { cursors[a].id != cursors[b].id }
  }
}

// Whether a cursor that was on a key is now on the smallest surviving one from there on, or at the
// end if there's none. One that was at the end stays there.
spec fn keeps_its_turn(
  before: Snapshot,
  after: Snapshot,
  deleted: Int,
  from: Place?,
  to: Place?,
) -> Bool {
  start = from else return to is none
  due = key_at(before, start) else return true
  match to {
    some(place) => key_at(after, place) is some(key)
      and is_left_from(before, deleted, due, key)
      and every other: Int {
        if is_left_from(before, deleted, due, other) { key <= other }
      }
    none => every other: Int { not is_left_from(before, deleted, due, other) }
  }
}

spec fn is_left_from(before: Snapshot, deleted: Int, due: Int, key: Int) -> Bool {
  finds(before, key) and key != deleted and key >= due
}

// The rules that a deletion has to keep.
spec fn is_deletion(steps: [Step], start: Start) -> Bool {
  after = carried_out(start.tree, steps)
  is_sound(after, start.capacity)
    and loses_only(start.tree, after, start.key)
    and not merged_needlessly(start.tree, after, start.key, start.capacity)
    and every cursor in start.cursors {
      keeps_its_turn(start.tree, after, start.key, cursor.place, cursor_after(cursor, steps).place)
    }
}

// Returns no steps if the key isn't in the tree.
pub fn plan(tree: Tree, capacity: Capacity, key: Int) -> List<Step> {
  claim every start: Start {
    if starts_from(start, capacity, key) {
      result.is_empty() == not finds(start.tree, key) and is_deletion(result, start)
    }
  }

  (path, leaf) = descend(tree, key)
  proof no_steps_will_do()
  removed = leaf.keys.find(key) else return []
  var draft = Draft { path, page: leaf, cursors: tree.cursors() }
  draft.remove(removed)

  while draft.page.keys.size < min_keys(draft.page, capacity) and draft.path.last() is some(turn) {
    invariant every start: Start {
      if starts_from(start, capacity, key) { is_on_track(draft, start) }
    }

    draft.refill(read_family(tree, turn, draft.page), capacity)
  }

  draft.finish()
}

// Returns the way to the leaf that the key belongs in, and that leaf.
fn descend(tree: Tree, key: Int) -> (List<Turn>, Page) {
  claim result.1.is_leaf()
  claim every shown: Snapshot {
    if is_shown(shown) and is_tree(shown) {
      leads_to(shown, key, result.0, result.1) and finds(shown, key) == result.1.keys.has(key)
    }
  }

  var path = List<Turn>(), page = tree.read_page(tree.root())
  while not page.is_leaf() {
    invariant every shown: Snapshot {
      if is_shown(shown) and is_tree(shown) { leads_to(shown, key, path, page) }
    }

    slot = page.keys.partition_point(separator => separator <= key)
    child = tree.read_page(page.children[slot])
    path.push(Turn { branch: page, slot })
    page = child
  }

  proof way_ends_at_key(key, path, page)
  (path, page)
}

fn Draft.remove(edit self, removed: Size) {
  claim @steps.size > 0
  claim every start: Start {
    if is_ready(old self, removed, start) { is_on_track(self, start) }
  }

  cursors = move_cursors(edit @cursors, place => follow_removal(place, @page, removed))
  @page.keys.remove(removed)
  @steps.push(Step { action: :remove(@page.id), pages: [@page], cursors })
  proof removal_is_on_track(old self, self, removed)
}

// Refills `page`, and climbs to its parent.
fn Draft.refill(edit self, family: Family, capacity: Capacity) {
  claim @steps.size > 0
  claim every start: Start {
    if is_on_track(old self, start)
        and start.capacity == capacity
        and needs(old self, family, start) {
      is_on_track(self, start)
    }
  }

  refill = family.refill(capacity)
  @steps.push(step_for(refill, @page, move_cursors(edit @cursors, place => refill.follow(place))))
  spec done = refill
  @page = refill.parent
  _ = @path.pop()
  proof refill_is_on_track(old self, self, family, done, capacity)
}

fn Draft.finish(take self) -> List<Step> {
  claim result.size >= old @steps.size
  claim every start: Start {
    if is_on_track(old self, start) and not needs_refill(old self, start.capacity) {
      is_deletion(result, start)
    }
  }

  // Any other branch with only one child would have been refilled.
  if @page.children is [only] { @steps.push(Step { action: :replace_root(only, @page.id) }) }
  proof finish_is_deletion(old self, @steps)
  @steps
}

fn read_family(tree: Tree, turn: Turn, page: Page) -> Family {
  Family {
    parent: turn.branch,
    slot: turn.slot,
    page,
    left: turn.branch.children.get(turn.slot - 1).map(id => tree.read_page(id)),
    right: turn.branch.children.get(turn.slot + 1).map(id => tree.read_page(id)),
  }
}

// Returns where a cursor belongs once `leaf` has lost the record at slot `removed`.
fn follow_removal(place: Place, leaf: Page, removed: Size) -> Place? {
  claim if place.page != leaf.id { result == place }

  // A cursor stays on its key, or goes on to the next one if its own was removed.
  claim if place.page == leaf.id and place.slot < leaf.keys.size and removed < leaf.keys.size {
    surviving = leaf.keys[..removed] + leaf.keys[removed + 1..]
    match leaf.keys.get(if place.slot == removed { removed + 1 } else { place.slot }) {
      some(key) => result is some(to) and to.page == leaf.id and surviving.get(to.slot) == key
      none => if result is some(to) {
        to.page == leaf.next and to.slot == 0
      } else {
        leaf.next is none
      }
    }
  }

  if place.page != leaf.id or place.slot < removed { return place }
  if place.slot > removed { return Place { page: leaf.id, slot: place.slot - 1 } }
  if removed < leaf.keys.size - 1 { place } else { Place { page: try leaf.next, slot: 0 } }
}

// Returns the cursors that moved.
fn move_cursors(edit cursors: [Cursor], follow: fn(Place) -> Place?) -> List<Cursor> {
  claim cursors.size == old cursors.size
  claim every at, cursor in old cursors {
    cursors[at].id == cursor.id
      and cursors[at].place == if cursor.place is some(place) { follow(place) } else { none }
  }

  claim if has_distinct_ids(old cursors) {
    every at, cursor in old cursors { moved(cursor, result) == cursors[at] }
  }

  var moves = List<Cursor>()
  for edit cursor in cursors {
    place = follow(cursor.place else continue)
    if place != cursor.place {
      cursor.place = place
      moves.push(cursor)
    }
  }

  moves
}

fn step_for(refill: Refill, short: Page, cursors: [Cursor]) -> Step {
  claim result.cursors == cursors
  claim every tree: Snapshot { after_step(tree, result) == refilled(tree, refill) }

  match refill.after {
    :merged(page) => Step {
      action: :merge(page.id, refill.before.right.id),
      pages: [page, refill.parent],
      cursors,
    }
    :borrowed(pair) => {
      (borrower, lender) = if pair.left.id == short.id {
        (pair.left, pair.right)
      } else {
        (pair.right, pair.left)
      }

      Step {
        action: :borrow(borrower.id, lender.id, borrower.keys.size - short.keys.size),
        pages: [pair.left, pair.right, refill.parent],
        cursors,
      }
    }
  }
}

pub fn carry_out(edit tree: Tree, steps: [Step]) {
  for step in steps {
    for page in step.pages { tree.write_page(page) }
    for cursor in step.cursors { tree.move_cursor(cursor) }
    match step.action {
      :remove(_) | :borrow(_, _, _) => {}
      :merge(_, freed) => tree.free_page(freed)
      :replace_root(root, freed) => {
        tree.set_root(root)
        tree.free_page(freed)
      }
    }
  }
}
