// The new deletion. It reaches the C tree only through the page calls: `plan` reads pages and lists
// the steps, and `carry_out` writes them.
part deletion_rules, proofs/deletion

import ./btree { Capacity, Cursor, Page, PageId, Place, Snapshot, Tree }
import ./meaning {
  child_at, entries, finds, forced_frees, is_ascending, is_leaf_at, is_short, key_at, keys_at,
  merged_needlessly, merges_below, must_shrink, page_at, pages_in_use, room, slot_for,
}
import ./rebalance {
  Family, Pair, Refill, are_alike, children_of, is_divided, is_one_short, is_related, is_relinked,
  keeps_all, keys_of, min_keys,
}
import ./soundness {
  Span, are_apart, beyond, fits, has_no_overflow, holds, is_filled, is_ordered, is_share, is_sound,
  is_tree, lowest, nothing_is_hidden,
}

pub type Action =
  | remove(leaf: PageId)
  | borrow(borrower: PageId, lender: PageId, count: Int)
  | merge(kept: PageId, freed: PageId)
  | replace_root(root: PageId, freed: PageId)

// `pages` and `cursors` are those that the action changes, as they are afterward.
pub data Step { action: Action, pages: List<Page> = [], cursors: List<Cursor> = [] }

// A branch on the way to a leaf, and which of its children leads there.
data Turn { branch: Page, slot: Size }

// A plan that's being worked out from the leaf upward. `path` leads to `page`, and that and
// `cursors` are as the steps so far leave them.
data Draft { path: List<Turn>, page: Page, cursors: List<Cursor>, steps: List<Step> = [] }

// Returns no steps if the key isn't in the tree.
pub fn plan(tree: Tree, capacity: Capacity, key: Int) -> List<Step> {
  // The tree stays sound, loses just this key and merges only where it must, and no scan skips or
  // repeats a key. deletion_rules.stet spells that out.
  claim every start: Start {
    if starts_from(start, capacity, key) {
      result.is_empty() == not finds(start.tree, key) and is_deletion(result, start)
    }
  }

  (path, leaf) = descend(tree, key)
  proof no_steps_will_do()
  removed = leaf.keys.find(key) else return []
  var draft = Draft { path, page: leaf, cursors: tree.cursors() }
  draft.remove(removed)

  while draft.page.keys.size < min_keys(draft.page, capacity) and draft.path.last() is some(turn) {
    invariant every start: Start {
      if starts_from(start, capacity, key) { is_on_track(draft, start) }
    }

    draft.refill(read_family(tree, turn, draft.page), capacity)
  }

  draft.finish()
}

// Returns the way to the leaf that the key belongs in, and that leaf.
fn descend(tree: Tree, key: Int) -> (List<Turn>, Page) {
  claim result.1.is_leaf()
  claim every shown: Snapshot {
    if is_shown(shown) and is_tree(shown) {
      leads_to(shown, key, result.0, result.1) and finds(shown, key) == result.1.keys.has(key)
    }
  }

  var path = List<Turn>(), page = tree.read_page(tree.root())
  while not page.is_leaf() {
    invariant every shown: Snapshot {
      if is_shown(shown) and is_tree(shown) { leads_to(shown, key, path, page) }
    }

    slot = page.keys.partition_point(separator => separator <= key)
    child = tree.read_page(page.children[slot])
    path.push(Turn { branch: page, slot })
    page = child
  }

  proof way_ends_at_key(key, path, page)
  (path, page)
}

fn Draft.remove(edit self, removed: Size) {
  claim @steps.size > 0
  claim every start: Start {
    if is_ready(old self, removed, start) { is_on_track(self, start) }
  }

  cursors = move_cursors(edit @cursors, place => follow_removal(place, @page, removed))
  @page.keys.remove(removed)
  @steps.push(Step { action: :remove(@page.id), pages: [@page], cursors })
  proof removal_is_on_track(old self, self, removed)
}

// Refills `page`, and climbs to its parent.
fn Draft.refill(edit self, family: Family, capacity: Capacity) {
  claim @steps.size > 0
  claim every start: Start {
    if is_on_track(old self, start)
        and start.capacity == capacity
        and is_next_family(old self, family, start) {
      is_on_track(self, start)
    }
  }

  refill = family.refill(capacity)
  @steps.push(step_for(refill, @page, move_cursors(edit @cursors, place => refill.follow(place))))
  spec done = refill
  @page = refill.parent
  _ = @path.pop()
  proof refill_is_on_track(old self, self, family, done, capacity)
}

fn Draft.finish(take self) -> List<Step> {
  claim result.size >= old @steps.size
  claim every start: Start {
    if is_on_track(old self, start) and not needs_refill(old self, start.capacity) {
      is_deletion(result, start)
    }
  }

  // Any other branch with only one child would have been refilled.
  if @page.children is [only] { @steps.push(Step { action: :replace_root(only, @page.id) }) }
  proof finish_is_deletion(old self, @steps)
  @steps
}

fn read_family(tree: Tree, turn: Turn, page: Page) -> Family {
  Family {
    parent: turn.branch,
    slot: turn.slot,
    page,
    left: turn.branch.children.get(turn.slot - 1).map(id => tree.read_page(id)),
    right: turn.branch.children.get(turn.slot + 1).map(id => tree.read_page(id)),
  }
}

// Returns where a cursor belongs once `leaf` has lost the record at slot `removed`.
fn follow_removal(place: Place, leaf: Page, removed: Size) -> Place? {
  claim if place.page != leaf.id { result == place }

  // A cursor stays on its key, or goes on to the next one if its own was removed.
  claim if place.page == leaf.id and place.slot < leaf.keys.size and removed < leaf.keys.size {
    surviving = leaf.keys[..removed] + leaf.keys[removed + 1..]
    match leaf.keys.get(if place.slot == removed { removed + 1 } else { place.slot }) {
      some(key) => result is some(to) and to.page == leaf.id and surviving.get(to.slot) == key
      none => if result is some(to) {
        to.page == leaf.next and to.slot == 0
      } else {
        leaf.next is none
      }
    }
  }

  if place.page != leaf.id or place.slot < removed { return place }
  if place.slot > removed { return Place { page: leaf.id, slot: place.slot - 1 } }
  if removed < leaf.keys.size - 1 { place } else { Place { page: try leaf.next, slot: 0 } }
}

// Returns the cursors that moved.
fn move_cursors(edit cursors: [Cursor], follow: fn(Place) -> Place?) -> List<Cursor> {
  claim cursors.size == old cursors.size
  claim every at, cursor in old cursors {
    cursors[at].id == cursor.id
      and cursors[at].place == if cursor.place is some(place) { follow(place) } else { none }
  }

  claim if has_distinct_ids(old cursors) {
    every at, cursor in old cursors { moved(cursor, result) == cursors[at] }
  }

  var moves = List<Cursor>()
  for edit cursor in cursors {
    place = follow(cursor.place else continue)
    if place != cursor.place {
      cursor.place = place
      moves.push(cursor)
    }
  }

  moves
}

fn step_for(refill: Refill, short: Page, cursors: [Cursor]) -> Step {
  claim result.cursors == cursors
  claim every tree: Snapshot { after_step(tree, result) == refilled(tree, refill) }

  match refill.after {
    :merged(page) => Step {
      action: :merge(page.id, refill.before.right.id),
      pages: [page, refill.parent],
      cursors,
    }
    :borrowed(pair) => {
      (borrower, lender) = if pair.left.id == short.id {
        (pair.left, pair.right)
      } else {
        (pair.right, pair.left)
      }

      Step {
        action: :borrow(borrower.id, lender.id, borrower.keys.size - short.keys.size),
        pages: [pair.left, pair.right, refill.parent],
        cursors,
      }
    }
  }
}

pub fn carry_out(edit tree: Tree, steps: [Step]) {
  for step in steps {
    for page in step.pages { tree.write_page(page) }
    for cursor in step.cursors { tree.move_cursor(cursor) }
    match step.action {
      :remove(_) | :borrow(_, _, _) => {}
      :merge(_, freed) => tree.free_page(freed)
      :replace_root(root, freed) => {
        tree.set_root(root)
        tree.free_page(freed)
      }
    }
  }
}
