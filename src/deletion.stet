// The new deletion. It reaches the C tree only through the page calls: `plan` reads pages and lists
// the steps, and `carry_out` writes them.
part proofs/deletion

import ./btree { Capacity, Cursor, Page, PageId, Place, Snapshot, Tree }
import ./meaning {
  child_at, entries, finds, has_no_short_page, is_ascending, is_leaf_at, is_short, keys_at, page_at,
  room, slot_for,
}
import ./rebalance {
  Family, Pair, Refill, are_alike, children_of, is_divided, is_one_short, is_related, is_relinked,
  keeps_all, keys_of, min_keys,
}
import ./soundness {
  Span, are_apart, beyond, fits, has_no_overflow, holds, is_filled, is_ordered, is_share, is_sound,
  lowest, nothing_is_hidden,
}

pub type Action =
  | remove(leaf: PageId)
  | borrow(borrower: PageId, lender: PageId, count: Int)
  | merge(kept: PageId, freed: PageId)
  | replace_root(root: PageId, freed: PageId)

// `pages` and `cursors` are those that the action changes, as they are afterward.
pub data Step { action: Action, pages: List<Page> = [], cursors: List<Cursor> = [] }

// A branch on the way to a leaf, and which of its children leads there.
data Turn { branch: Page, slot: Size }

spec fn with_page(tree: Snapshot, id: PageId, page: Page?) -> Snapshot {
  claim result.root == tree.root and result.pages.size == tree.pages.size
  claim every other: Int {
    page_at(result, other)
      == if other == id and id < tree.pages.size { page } else { page_at(tree, other) }
  }

  if id < tree.pages.size {
    Snapshot { ..tree, pages: tree.pages.with_item_at(id, page) }
  } else {
    tree
  }
}

spec fn written(tree: Snapshot, pages: [Page]) -> Snapshot {
  page = pages.last() else return tree
  with_page(written(tree, pages[..pages.size - 1]), page.id, page)
}

spec fn after_step(tree: Snapshot, step: Step) -> Snapshot {
  changed = written(tree, step.pages)
  match step.action {
    :remove(_) | :borrow(_, _, _) => changed
    :merge(_, freed) => with_page(changed, freed, none)
    :replace_root(root, freed) => Snapshot { ..with_page(changed, freed, none), root }
  }
}

// The tree once the steps are carried out.
spec fn carried_out(tree: Snapshot, steps: [Step]) -> Snapshot {
  step = steps.last() else return tree
  after_step(carried_out(tree, steps[..steps.size - 1]), step)
}

// Whether the tree is sound, and is the one that the C has shown in each call so far.
spec fn starts_from(tree: Snapshot, capacity: Int) -> Bool {
  is_sound(tree, capacity)
    and (every Tree.root(_) returned id { id == tree.root })
    and every Tree.read_page(_, id) returned page { page_at(tree, id) == page }
}

// Whether a search finds every key that it found before, except `deleted`, and no other.
spec fn loses_only(before: Snapshot, after: Snapshot, deleted: Int) -> Bool {
  every key: Int { finds(after, key) == (finds(before, key) and key != deleted) }
}

// Returns no steps if the key isn't in the tree.
pub fn plan(tree: Tree, capacity: Capacity, key: Int) -> List<Step> {
  claim every before: Snapshot {
    if starts_from(before, capacity) {
      after = carried_out(before, result)
      result.is_empty() == not finds(before, key)
        and is_sound(after, capacity)
        and loses_only(before, after, key)
    }
  }

  var path = List<Turn>(), page = tree.read_page(tree.root())
  while not page.is_leaf() {
    invariant every before: Snapshot {
      if starts_from(before, capacity) {
        page_at(before, page.id) == page and is_way(before, key, path, page.id)
      }
    }

    slot = page.keys.partition_point(separator => separator <= key)
    child = tree.read_page(page.children[slot])
    prove every before: Snapshot {
      if starts_from(before, capacity) {
        slot_for(page, key) == slot and child.id == page.children[slot]
      }
    } by {
      pages_are_tidy(before, capacity)
    }

    path.push(Turn { branch: page, slot })
    page = child
  }

  prove every before: Snapshot {
    if starts_from(before, capacity) { finds(before, key) == page.keys.has(key) }
  } by {
    way_ends_at_key(before, capacity, key, path, page)
  }

  removed = page.keys.find(key) else return []
  var cursors = tree.cursors()
  moved = move_cursors(edit cursors, place => follow_removal(place, page, removed))
  spec leaf = page
  page.keys.remove(removed)
  var steps: List<Step> = [Step { action: :remove(page.id), pages: [page], cursors: moved }]
  prove every before: Snapshot {
    if starts_from(before, capacity) {
      is_midway(before, carried_out(before, steps), capacity, key, path, page)
    }
  } by {
    removal_starts(before, capacity, key, path, leaf, removed, page)
    prove carried_out(before, steps) == with_page(before, page.id, page)
  }

  while page.keys.size < min_keys(page, capacity) and path.pop() is some(turn) {
    invariant every before: Snapshot {
      if starts_from(before, capacity) {
        is_midway(before, carried_out(before, steps), capacity, key, path, page)
      }
    }

    family = read_family(tree, turn, page)
    refill = family.refill(capacity)
    spec earlier = steps
    steps.push(step_for(refill, page, move_cursors(edit cursors, place => refill.follow(place))))
    prove every before: Snapshot {
      if starts_from(before, capacity) {
        is_midway(before, carried_out(before, steps), capacity, key, path, refill.parent)
      }
    } by {
      now = carried_out(before, earlier)
      refill_goes_on(before, now, capacity, key, path, turn, family, refill)
      prove carried_out(before, steps) == refilled(now, refill)
    }

    page = refill.parent
  }

  // Any other branch with only one child would have been refilled.
  spec earlier = steps
  if page.children is [only] { steps.push(Step { action: :replace_root(only, page.id) }) }

  prove every before: Snapshot {
    if starts_from(before, capacity) {
      is_sound(carried_out(before, steps), capacity)
        and loses_only(before, carried_out(before, steps), key)
    }
  } by {
    now = carried_out(before, earlier)
    deletion_ends(before, now, capacity, key, path, page)
    prove carried_out(before, steps) == finished(now, page)
  }

  steps
}

fn read_family(tree: Tree, turn: Turn, page: Page) -> Family {
  Family {
    parent: turn.branch,
    slot: turn.slot,
    page,
    left: turn.branch.children.get(turn.slot - 1).map(id => tree.read_page(id)),
    right: turn.branch.children.get(turn.slot + 1).map(id => tree.read_page(id)),
  }
}

// Returns where a cursor belongs once `leaf` has lost the record at slot `removed`.
fn follow_removal(place: Place, leaf: Page, removed: Size) -> Place? {
  claim if place.page != leaf.id { result == place }

  // A cursor stays on its key, or goes on to the next one if its own was removed.
  claim if place.page == leaf.id and place.slot < leaf.keys.size and removed < leaf.keys.size {
    surviving = leaf.keys[..removed] + leaf.keys[removed + 1..]
    match leaf.keys.get(if place.slot == removed { removed + 1 } else { place.slot }) {
      some(key) => result is some(to) and to.page == leaf.id and surviving.get(to.slot) == key
      none => if result is some(to) {
        to.page == leaf.next and to.slot == 0
      } else {
        leaf.next is none
      }
    }
  }

  if place.page != leaf.id or place.slot < removed { return place }
  if place.slot > removed { return Place { page: leaf.id, slot: place.slot - 1 } }
  if removed < leaf.keys.size - 1 { place } else { Place { page: try leaf.next, slot: 0 } }
}

// Returns the cursors that moved.
fn move_cursors(edit cursors: [Cursor], follow: fn(Place) -> Place?) -> List<Cursor> {
  var moved = List<Cursor>()
  for edit cursor in cursors {
    place = follow(cursor.place else continue)
    if place != cursor.place {
      cursor.place = place
      moved.push(cursor)
    }
  }

  moved
}

fn step_for(refill: Refill, short: Page, cursors: [Cursor]) -> Step {
  claim result.cursors == cursors
  claim every tree: Snapshot { after_step(tree, result) == refilled(tree, refill) }

  match refill.after {
    :merged(page) => Step {
      action: :merge(page.id, refill.before.right.id),
      pages: [page, refill.parent],
      cursors,
    }
    :borrowed(pair) => {
      (borrower, lender) = if pair.left.id == short.id {
        (pair.left, pair.right)
      } else {
        (pair.right, pair.left)
      }

      Step {
        action: :borrow(borrower.id, lender.id, borrower.keys.size - short.keys.size),
        pages: [pair.left, pair.right, refill.parent],
        cursors,
      }
    }
  }
}

pub fn carry_out(edit tree: Tree, steps: [Step]) {
  for step in steps {
    for page in step.pages { tree.write_page(page) }
    for cursor in step.cursors { tree.move_cursor(cursor) }
    match step.action {
      :remove(_) | :borrow(_, _, _) => {}
      :merge(_, freed) => tree.free_page(freed)
      :replace_root(root, freed) => {
        tree.set_root(root)
        tree.free_page(freed)
      }
    }
  }
}
