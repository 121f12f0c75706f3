// What `plan` is proved to do, and what that assumes. `is_deletion`, at the end, sums it up.
part of deletion

spec fn with_page(tree: Snapshot, id: PageId, page: Page?) -> Snapshot {
  claim result.root == tree.root and result.pages.size == tree.pages.size
  claim pages_in_use(result) >= pages_in_use(tree) - if page is none { 1 } else { 0 }
  claim every other: Int {
    page_at(result, other)
      == if other == id and id < tree.pages.size { page } else { page_at(tree, other) }
  }

  if id < tree.pages.size {
    Snapshot { ..tree, pages: tree.pages.with_item_at(id, page) }
  } else {
    tree
  }
}

spec fn written(tree: Snapshot, pages: [Page]) -> Snapshot {
  page = pages.last() else return tree
  with_page(written(tree, pages[..pages.size - 1]), page.id, page)
}

spec fn after_step(tree: Snapshot, step: Step) -> Snapshot {
  changed = written(tree, step.pages)
  match step.action {
    :remove(_) | :borrow(_, _, _) => changed
    :merge(_, freed) => with_page(changed, freed, none)
    :replace_root(root, freed) => Snapshot { ..with_page(changed, freed, none), root }
  }
}

// The tree once the steps are carried out.
spec fn carried_out(tree: Snapshot, steps: [Step]) -> Snapshot {
  step = steps.last() else return tree
  after_step(carried_out(tree, steps[..steps.size - 1]), step)
}

// The pages and cursors that a deletion starts from, and the key to delete.
spec data Start { tree: Snapshot, capacity: Capacity, cursors: List<Cursor>, key: Int }

// Whether this is the tree that the C has shown in each call so far.
spec fn is_shown(tree: Snapshot) -> Bool {
  (every Tree.root(_) returned id { id == tree.root })
    and every Tree.read_page(_, id) returned page { page_at(tree, id) == page }
}

// What the proof assumes: the tree is sound, and the C tells the truth about it and its cursors.
spec fn starts_from(start: Start, capacity: Int, key: Int) -> Bool {
  start.capacity == capacity
    and start.key == key
    and is_sound(start.tree, capacity)
    and is_shown(start.tree)
    and has_distinct_ids(start.cursors)
    and every Tree.cursors(_) returned listed { listed == start.cursors }
}

// Whether a search finds every key that it found before, except `deleted`, and no other.
spec fn loses_only(before: Snapshot, after: Snapshot, deleted: Int) -> Bool {
  every key: Int { finds(after, key) == (finds(before, key) and key != deleted) }
}

spec fn moved(cursor: Cursor, moves: [Cursor]) -> Cursor {
  moves.last_where(other => other.id == cursor.id) else cursor
}

// The cursor once the steps are carried out.
spec fn cursor_after(cursor: Cursor, steps: [Step]) -> Cursor {
  step = steps.last() else return cursor
  moved(cursor_after(cursor, steps[..steps.size - 1]), step.cursors)
}

spec fn has_distinct_ids(cursors: [Cursor]) -> Bool {
  every b in 0..cursors.size {
    every a in 0..b { cursors[a].id != cursors[b].id }
  }
}

// Whether a cursor that was on a key is now on the smallest surviving one from there on, or at the
// end if there's none. One that was at the end stays there.
spec fn keeps_its_turn(
  before: Snapshot,
  after: Snapshot,
  deleted: Int,
  from: Place?,
  to: Place?,
) -> Bool {
  start = from else return to is none
  due = key_at(before, start) else return true
  match to {
    some(place) => key_at(after, place) is some(key)
      and is_left_from(before, deleted, due, key)
      and every other: Int {
        if is_left_from(before, deleted, due, other) { key <= other }
      }
    none => every other: Int { not is_left_from(before, deleted, due, other) }
  }
}

spec fn is_left_from(before: Snapshot, deleted: Int, due: Int, key: Int) -> Bool {
  finds(before, key) and key != deleted and key >= due
}

// The rules that a deletion has to keep.
spec fn is_deletion(steps: [Step], start: Start) -> Bool {
  after = carried_out(start.tree, steps)
  is_sound(after, start.capacity)
    and loses_only(start.tree, after, start.key)
    and not merged_needlessly(start.tree, after, start.key, start.capacity)
    and every cursor in start.cursors {
      keeps_its_turn(start.tree, after, start.key, cursor.place, cursor_after(cursor, steps).place)
    }
}
