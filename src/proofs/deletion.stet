// Why `plan` keeps the rules. The lemmas come in five groups: one refill keeps the tree in order,
// so does the whole climb, the cursors keep their turns, no merge is needless, and last,
// `is_on_track` joins those up for each stage of a Draft.
part of deletion

// The tree after a refill's pages are written, and any that it emptied is freed.
spec fn refilled(tree: Snapshot, refill: Refill) -> Snapshot {
  match refill.after {
    :merged(page) => with_page(
      with_page(with_page(tree, page.id, page), refill.parent.id, refill.parent),
      refill.before.right.id,
      none,
    )
    :borrowed(pair) => with_page(
      with_page(with_page(tree, pair.left.id, pair.left), pair.right.id, pair.right),
      refill.parent.id,
      refill.parent,
    )
  }
}

// Only the border between the pair moves.
spec fn respanned(spans: [Span], refill: Refill) -> [Span] {
  left = refill.before.left.id
  right = refill.before.right.id
  if left >= spans.size or right >= spans.size { return spans }
  match refill.after {
    :merged(_) => spans.with_item_at(left, Span { ..spans[left], high: spans[right].high })
    :borrowed(pair) => spans
      .with_item_at(left, Span { ..spans[left], high: pair.separator })
      .with_item_at(right, Span { ..spans[right], low: pair.separator })
  }
}

// Whether the refill's pair are in the tree under `parent`, and it keeps what they have.
spec fn applies_to(refill: Refill, tree: Snapshot, parent: Page, gap: Int) -> Bool {
  page_at(tree, parent.id) == parent
    and page_at(tree, refill.before.left.id) == refill.before.left
    and page_at(tree, refill.before.right.id) == refill.before.right
    and is_relinked(refill, parent, gap)
    and keeps_all(refill.after, refill.before)
    and if refill.after is :borrowed(pair) {
      are_alike(pair.left, pair.right)
        and (pair.left.children.size == 0) == (refill.before.left.children.size == 0)
        and pair.left.keys.size > 0
        and pair.right.keys.size > 0
        and if is_ascending(keys_of(refill.before)) { is_divided(pair) }
    }
}

// Whether the pair would fit the span if they were one page.
spec fn fit_together(tree: Snapshot, spans: [Span], pair: Pair, span: Span) -> Bool {
  is_ascending(keys_of(pair))
    and (every key in keys_of(pair) { span.low <= key < span.high })
    and every slot, child in children_of(pair) {
      page_at(tree, child) is not none
        and spans.get(child) is some(inner)
        and is_share(inner, span, keys_of(pair), slot)
    }
}

proof fn neighbors_join(tree: Snapshot, spans: [Span], pair: Pair, left: Span, right: Span) {
  require fits(tree, spans, pair.left, left) and fits(tree, spans, pair.right, right)
  require left.height == right.height and left.high == pair.separator == right.low
  require every id in 0..spans.size {
    if page_at(tree, id) is not none { spans[id].low < spans[id].high }
  }

  claim fit_together(tree, spans, pair, Span { ..left, high: right.high })
}

proof fn pair_divides(tree: Snapshot, spans: [Span], pair: Pair, span: Span) {
  require fit_together(tree, spans, pair, span)
    and is_divided(pair)
    and are_alike(pair.left, pair.right)
  require lowest <= span.low
    and span.high <= beyond
    and (span.height == 0) == (pair.left.children.size == 0)
  require pair.left.keys.size > 0 and pair.right.keys.size > 0
  claim span.low < pair.separator < span.high
  claim has_contents(tree, spans, pair.left, Span { ..span, high: pair.separator })
  claim has_contents(tree, spans, pair.right, Span { ..span, low: pair.separator })
}

// The part of `fits` that leaves out a leaf's link.
spec fn has_contents(tree: Snapshot, spans: [Span], page: Page, span: Span) -> Bool {
  is_ascending(page.keys)
    and (every key in page.keys { span.low <= key < span.high })
    and every slot, child in page.children {
      page_at(tree, child) is not none
        and spans.get(child) is some(inner)
        and is_share(inner, span, page.keys, slot)
    }
}

spec fn are_neighbors(spans: [Span], pair: Pair, parent: Page) -> Bool {
  spans.get(pair.left.id) is some(left)
    and spans.get(pair.right.id) is some(right)
    and spans.get(parent.id) is some(above)
    and left.height == right.height == above.height - 1
    and left.high == pair.separator == right.low
    and above.low <= left.low < pair.separator < right.high <= above.high
}

proof fn pair_are_neighbors(tree: Snapshot, spans: [Span], refill: Refill, parent: Page, gap: Int) {
  require is_ordered(tree, spans) and applies_to(refill, tree, parent, gap)
  claim are_neighbors(spans, refill.before, parent)
}

proof fn child_is_inside(tree: Snapshot, spans: [Span], page: Page, span: Span, slot: Size) {
  require fits(tree, spans, page, span) and slot < page.children.size
  claim page_at(tree, page.children[slot]) is not none
    and spans.get(page.children[slot]) is some(inner)
    and inner.height == span.height - 1
    and span.low <= inner.low
    and inner.high <= span.high
}

proof fn others_fit(
  tree: Snapshot,
  spans: [Span],
  refill: Refill,
  parent: Page,
  gap: Int,
  page: Page,
) {
  require is_ordered(tree, spans)
    and applies_to(refill, tree, parent, gap)
    and page_at(tree, page.id) == page
  require page.id != parent.id
    and page.id != refill.before.left.id
    and page.id != refill.before.right.id
  claim fits(refilled(tree, refill), respanned(spans, refill), page, spans[page.id])

  pair_are_neighbors(tree, spans, refill, parent, gap)
  prove fits(tree, spans, page, spans[page.id])
  prove every slot, child in page.children {
    child != refill.before.left.id and child != refill.before.right.id
  } by {
    child_is_inside(tree, spans, page, spans[page.id], slot)
  }

  prove are_apart(spans[page.id], spans[refill.before.left.id])
}

proof fn parent_fits(tree: Snapshot, spans: [Span], refill: Refill, parent: Page, gap: Int) {
  require is_ordered(tree, spans) and applies_to(refill, tree, parent, gap)
  claim fits(refilled(tree, refill), respanned(spans, refill), refill.parent, spans[parent.id])

  pair_are_neighbors(tree, spans, refill, parent, gap)
  pair_fits(tree, spans, refill, parent, gap)
  prove fits(tree, spans, parent, spans[parent.id])
  prove every slot, child in parent.children {
    slot == gap
      or slot == gap + 1
      or (child != refill.before.left.id and child != refill.before.right.id)
  }
}

proof fn pair_fits(tree: Snapshot, spans: [Span], refill: Refill, parent: Page, gap: Int) {
  require is_ordered(tree, spans) and applies_to(refill, tree, parent, gap)
  claim {
    after = refilled(tree, refill)
    moved = respanned(spans, refill)
    match refill.after {
      :merged(page) => fits(after, moved, page, moved[page.id])
      :borrowed(pair) => fits(after, moved, pair.left, moved[pair.left.id])
        and fits(after, moved, pair.right, moved[pair.right.id])
    }
  }

  pair_are_neighbors(tree, spans, refill, parent, gap)
  left = spans[refill.before.left.id]
  right = spans[refill.before.right.id]
  both = Span { ..left, high: right.high }
  neighbors_join(tree, spans, refill.before, left, right)
  if left.height == 0 { prove refill.before.left.next == refill.before.right.id }
  prove fit_together(refilled(tree, refill), respanned(spans, refill), refill.before, both)
  if refill.after is :borrowed(pair) {
    pair_divides(refilled(tree, refill), respanned(spans, refill), pair, both)
  }
}

proof fn refill_keeps_order(tree: Snapshot, spans: [Span], refill: Refill, parent: Page, gap: Int) {
  require is_ordered(tree, spans) and applies_to(refill, tree, parent, gap)
  claim is_ordered(refilled(tree, refill), respanned(spans, refill))

  after = refilled(tree, refill)
  moved = respanned(spans, refill)
  pair_are_neighbors(tree, spans, refill, parent, gap)
  pair_fits(tree, spans, refill, parent, gap)
  parent_fits(tree, spans, refill, parent, gap)
  prove tree.root != refill.before.left.id and tree.root != refill.before.right.id
  prove every id in 0..spans.size {
    if page_at(after, id) is some(page) { page.id == id and fits(after, moved, page, moved[id]) }
  } by {
    if page_at(after, id) is some(page)
        and id != parent.id
        and id != refill.before.left.id
        and id != refill.before.right.id {
      others_fit(tree, spans, refill, parent, gap, page)
    }
  }
}

proof fn refill_keeps_keys(tree: Snapshot, spans: [Span], refill: Refill, parent: Page, gap: Int) {
  require is_ordered(tree, spans) and applies_to(refill, tree, parent, gap)
  claim every key: Int { holds(refilled(tree, refill), key) == holds(tree, key) }

  pair_are_neighbors(tree, spans, refill, parent, gap)
}

// Whether a search for the key takes these turns from the root, and comes to the page `id`.
spec fn is_way(tree: Snapshot, key: Int, path: [Turn], id: PageId) -> Bool {
  turn = path.last() else return id == tree.root
  page_at(tree, turn.branch.id) == turn.branch
    and slot_for(turn.branch, key) == turn.slot
    and turn.branch.children.get(turn.slot) == id
    and is_way(tree, key, path[..path.size - 1], turn.branch.id)
}

// Whether `now` is what's left of `before` when the deletion has climbed to `page`.
spec fn is_midway(
  before: Snapshot,
  now: Snapshot,
  capacity: Int,
  key: Int,
  path: [Turn],
  page: Page,
) -> Bool {
  opaque
  is_way(before, key, path, page.id)
    and page_at(now, page.id) == page
    and is_filled_around(now, capacity, page)
    and holds_all_but(before, now, key)
    and any spans: List<Span> {
      is_ordered(now, spans) and is_untouched_above(before, now, spans, page.id)
    }
}

// Only `page` may be short, and then by one entry unless it's the root.
spec fn is_filled_around(tree: Snapshot, capacity: Int, page: Page) -> Bool {
  has_no_overflow(tree, capacity)
    and (page.id == tree.root or room(page, capacity) <= 2 * (entries(page) + 1))
    and every id in 0..tree.pages.size {
      if id != page.id and page_at(tree, id) is some(other) {
        if id == tree.root { other.children.size != 1 } else { not is_short(other, capacity) }
      }
    }
}

spec fn holds_all_but(before: Snapshot, now: Snapshot, deleted: Int) -> Bool {
  every key: Int { holds(now, key) == (holds(before, key) and key != deleted) }
}

// `plan` reads a page's parent and siblings from the tree as it was. This says that they still are.
spec fn is_untouched_above(before: Snapshot, now: Snapshot, spans: [Span], id: PageId) -> Bool {
  now.root == before.root
    and before.pages.size == spans.size
    and id < spans.size
    and every other in 0..spans.size {
      (other == id
          or spans[other].height < spans[id].height
          or page_at(now, other) == page_at(before, other))
        and if page_at(before, other) is some(page) {
          every child in page.children {
            child < spans.size and spans[child].height == spans[other].height - 1
          }
        }
    }
}

spec fn leads_to(tree: Snapshot, key: Int, path: [Turn], page: Page) -> Bool {
  page_at(tree, page.id) == page and is_way(tree, key, path, page.id)
}

proof fn way_stays_in_span(tree: Snapshot, spans: [Span], key: Int, path: [Turn], id: PageId) {
  require is_ordered(tree, spans) and is_way(tree, key, path, id) and lowest <= key < beyond
  claim spans.get(id) is some(span) and span.low <= key < span.high

  if path.last() is some(turn) {
    way_stays_in_span(tree, spans, key, path[..path.size - 1], turn.branch.id)
  }
}

proof fn way_ends_at_key(key: Int, path: [Turn], leaf: Page) {
  require lowest <= key < beyond and leaf.children.size == 0
  claim every tree: Snapshot {
    if is_tree(tree) and leads_to(tree, key, path, leaf) { finds(tree, key) == leaf.keys.has(key) }
  }

  prove every tree: Snapshot {
    every spans: List<Span> {
      if is_ordered(tree, spans) and leads_to(tree, key, path, leaf) {
        finds(tree, key) == leaf.keys.has(key)
      }
    }
  } by {
    nothing_is_hidden(tree, spans)
    way_stays_in_span(tree, spans, key, path, leaf.id)
  }
}

proof fn removal_keeps_order(tree: Snapshot, spans: [Span], leaf: Page, removed: Size, page: Page) {
  require is_ordered(tree, spans) and page_at(tree, leaf.id) == leaf and leaf.children.size == 0
  require removed < leaf.keys.size and page == Page { ..leaf, keys: leaf.keys.without(removed) }
  claim is_ordered(with_page(tree, page.id, page), spans)
  claim is_untouched_above(tree, with_page(tree, page.id, page), spans, page.id)
  claim holds_all_but(tree, with_page(tree, page.id, page), leaf.keys[removed])

  after = with_page(tree, page.id, page)
  prove every id in 0..spans.size {
    if page_at(after, id) is some(other) { fits(after, spans, other, spans[id]) }
  }

  prove every key: Int {
    keys_at(after, page.id).has(key) == (leaf.keys.has(key) and key != leaf.keys[removed])
  }

  prove every id in 0..spans.size {
    id == leaf.id or not is_leaf_at(tree, id) or not keys_at(tree, id).has(leaf.keys[removed])
  }
}

proof fn removal_starts(
  tree: Snapshot,
  capacity: Int,
  key: Int,
  path: [Turn],
  leaf: Page,
  removed: Size,
  page: Page,
) {
  require is_sound(tree, capacity) and is_way(tree, key, path, leaf.id)
  require page_at(tree, leaf.id) == leaf and leaf.children.size == 0
  require leaf.keys.get(removed) == key
    and page == Page { ..leaf, keys: leaf.keys.without(removed) }
  claim is_midway(tree, with_page(tree, page.id, page), capacity, key, path, page)

  after = with_page(tree, page.id, page)
  prove every spans: List<Span> {
    if is_ordered(tree, spans) { is_midway(tree, after, capacity, key, path, page) }
  } by {
    removal_keeps_order(tree, spans, leaf, removed, page)
  }
}

spec fn is_family_in(tree: Snapshot, turn: Turn, family: Family) -> Bool {
  family.parent == turn.branch
    and family.slot == turn.slot
    and family.left == child_at(tree, turn.branch, turn.slot - 1)
    and family.right == child_at(tree, turn.branch, turn.slot + 1)
}

proof fn family_is_current(
  before: Snapshot,
  now: Snapshot,
  spans: [Span],
  capacity: Int,
  turn: Turn,
  family: Family,
) {
  require is_ordered(now, spans) and is_untouched_above(before, now, spans, family.page.id)
  require page_at(before, turn.branch.id) == turn.branch
    and turn.branch.children.get(turn.slot) == family.page.id
  require page_at(now, family.page.id) == family.page
    and is_filled_around(now, capacity, family.page)
  require is_family_in(before, turn, family) and is_short(family.page, capacity)
  claim page_at(now, family.parent.id) == family.parent and is_family_in(now, turn, family)
  claim is_related(family) and is_one_short(family, capacity)
  claim family.page.id != now.root

  prove fits(now, spans, family.parent, spans[family.parent.id])
}

proof fn refill_goes_on(
  before: Snapshot,
  now: Snapshot,
  capacity: Capacity,
  key: Int,
  path: [Turn],
  turn: Turn,
  family: Family,
  refill: Refill,
) {
  require is_midway(before, now, capacity, key, path + [turn], family.page)
  require is_family_in(before, turn, family) and is_short(family.page, capacity)
  require family.refill(capacity) returns _ and family.refill(capacity) == refill
  claim is_midway(before, refilled(now, refill), capacity, key, path, refill.parent)
  claim keeps_records(now, refill)
  claim is_one_short(family, capacity) and is_related(family) and family.page.id != before.root

  after = refilled(now, refill)
  prove (path + [turn])[..path.size] == path
  prove every spans: List<Span> {
    if is_ordered(now, spans) and is_untouched_above(before, now, spans, family.page.id) {
      is_midway(before, after, capacity, key, path, refill.parent)
        and keeps_records(now, refill)
        and is_one_short(family, capacity)
        and is_related(family)
        and family.page.id != before.root
    }
  } by {
    family_is_current(before, now, spans, capacity, turn, family)
    gap = if is_relinked(refill, family.parent, family.slot) {
      family.slot
    } else {
      family.slot - 1
    }

    prove applies_to(refill, now, family.parent, gap)
    pair_are_neighbors(now, spans, refill, family.parent, gap)
    refill_keeps_order(now, spans, refill, family.parent, gap)
    refill_keeps_keys(now, spans, refill, family.parent, gap)
    prove keeps_records(now, refill)
    prove page_at(after, refill.parent.id) == refill.parent
    prove is_filled_around(after, capacity, refill.parent)
    prove is_untouched_above(before, after, respanned(spans, refill), refill.parent.id)
    prove holds_all_but(before, after, key)
    prove is_way(before, key, path, refill.parent.id)
  }
}

// The tree after a root that has one child has given way to it.
spec fn finished(tree: Snapshot, page: Page) -> Snapshot {
  if page.children is [only] {
    Snapshot { ..with_page(tree, page.id, none), root: only }
  } else {
    tree
  }
}

proof fn new_root_keeps_order(tree: Snapshot, spans: [Span], root: Page) {
  require is_ordered(tree, spans) and page_at(tree, tree.root) == root and root.children.size == 1
  claim is_ordered(finished(tree, root), spans)
}

proof fn deletion_ends(
  before: Snapshot,
  now: Snapshot,
  capacity: Capacity,
  key: Int,
  path: [Turn],
  page: Page,
) {
  require is_sound(before, capacity) and is_midway(before, now, capacity, key, path, page)
  require path.size == 0 or not (are_alike(page, page) and is_short(page, capacity))
  claim is_sound(finished(now, page), capacity) and loses_only(before, finished(now, page), key)

  after = finished(now, page)
  prove every spans: List<Span> {
    if is_ordered(before, spans) {
      every other: Int { finds(before, other) == holds(before, other) }
    }
  } by {
    nothing_is_hidden(before, spans)
  }

  prove every spans: List<Span> {
    if is_ordered(now, spans) { is_sound(after, capacity) and loses_only(before, after, key) }
  } by {
    prove are_alike(page, page)
    prove page.id == now.root or not is_short(page, capacity)
    if page.children.size == 1 { new_root_keeps_order(now, spans, page) }
    prove is_ordered(after, spans)
    prove is_filled(after, capacity)
    nothing_is_hidden(after, spans)
    prove every other: Int { holds(after, other) == holds(now, other) }
  }
}

spec fn keep_their_turns(
  before: Snapshot,
  now: Snapshot,
  key: Int,
  open: [Cursor],
  cursors: [Cursor],
) -> Bool {
  cursors.size == open.size and every at, cursor in open {
    keeps_its_turn(before, now, key, cursor.place, cursors[at].place)
  }
}

proof fn leaves_are_found(tree: Snapshot, capacity: Int) {
  require is_sound(tree, capacity)
  claim every key: Int { finds(tree, key) == holds(tree, key) }
  claim every place: Place {
    if key_at(tree, place) is some(key) { finds(tree, key) }
  }

  prove every spans: List<Span> {
    if is_ordered(tree, spans) {
      every key: Int { finds(tree, key) == holds(tree, key) }
    }
  } by {
    nothing_is_hidden(tree, spans)
  }
}

// The key after a leaf's last one is the first in the leaf that it links to.
proof fn next_leaf_follows(
  tree: Snapshot,
  spans: [Span],
  capacity: Capacity,
  leaf: Page,
  removed: Size,
) {
  require is_ordered(tree, spans)
    and is_filled(tree, capacity)
    and page_at(tree, leaf.id) == leaf
    and leaf.children.size == 0
    and removed < leaf.keys.size
  claim if leaf.next is some(next) {
    next != leaf.id
      and key_at(tree, Place { page: next, slot: 0 }) is some(first)
      and first > leaf.keys[removed]
  }

  claim every key: Int {
    if holds(tree, key) and key > leaf.keys[removed] and not leaf.keys.has(key) {
      leaf.next is some(next)
        and key_at(tree, Place { page: next, slot: 0 }) is some(first)
        and first <= key
    }
  }
}

proof fn removal_keeps_turn(
  tree: Snapshot,
  spans: [Span],
  capacity: Capacity,
  leaf: Page,
  removed: Size,
  page: Page,
  place: Place,
) {
  require is_ordered(tree, spans)
    and is_filled(tree, capacity)
    and page_at(tree, leaf.id) == leaf
    and leaf.children.size == 0
  require removed < leaf.keys.size and page == Page { ..leaf, keys: leaf.keys.without(removed) }
  claim keeps_its_turn(
    tree,
    with_page(tree, page.id, page),
    leaf.keys[removed],
    place,
    follow_removal(place, leaf, removed),
  )

  nothing_is_hidden(tree, spans)
  prove fits(tree, spans, leaf, spans[leaf.id])
  if key_at(tree, place) is some(due) {
    prove finds(tree, due)
    if place.page == leaf.id and place.slot == removed {
      next_leaf_follows(tree, spans, capacity, leaf, removed)
      if leaf.keys.get(removed + 1) is some(key) {
        prove holds(tree, key)
        prove if leaf.next is some(next)
            and key_at(tree, Place { page: next, slot: 0 }) is some(first) {
          key < first
        }
      } else if leaf.next is some(next)
          and key_at(tree, Place { page: next, slot: 0 }) is some(first) {
        prove holds(tree, first)
      }
    } else {
      prove due != leaf.keys[removed]
    }
  }
}

proof fn removal_keeps_turns(
  tree: Snapshot,
  capacity: Capacity,
  leaf: Page,
  removed: Size,
  page: Page,
  open: [Cursor],
  cursors: [Cursor],
) {
  require is_sound(tree, capacity) and page_at(tree, leaf.id) == leaf and leaf.children.size == 0
  require removed < leaf.keys.size and page == Page { ..leaf, keys: leaf.keys.without(removed) }
  require cursors.size == open.size and every at, cursor in open {
    cursors[at].place
      == if cursor.place is some(place) { follow_removal(place, leaf, removed) } else { none }
  }

  claim keep_their_turns(tree, with_page(tree, page.id, page), leaf.keys[removed], open, cursors)

  after = with_page(tree, page.id, page)
  prove every spans: List<Span> {
    if is_ordered(tree, spans) {
      keep_their_turns(tree, after, leaf.keys[removed], open, cursors)
    }
  } by {
    prove every at, cursor in open {
      keeps_its_turn(tree, after, leaf.keys[removed], cursor.place, cursors[at].place)
    } by {
      if cursor.place is some(place) {
        removal_keeps_turn(tree, spans, capacity, leaf, removed, page, place)
      }
    }
  }
}

// Whether `follow` takes each record's place to where the refill has put that record.
spec fn keeps_records(tree: Snapshot, refill: Refill) -> Bool {
  every place: Place {
    if key_at(tree, place) is some(key) {
      if refill.follow(place) returns to { key_at(refilled(tree, refill), to) == key }
    }
  }
}

proof fn refill_keeps_turns(
  before: Snapshot,
  now: Snapshot,
  key: Int,
  refill: Refill,
  open: [Cursor],
  unmoved: [Cursor],
  cursors: [Cursor],
) {
  require keep_their_turns(before, now, key, open, unmoved) and keeps_records(now, refill)
  require cursors.size == unmoved.size and every at, cursor in unmoved {
    if cursor.place is some(place) {
      refill.follow(place) returns _ and cursors[at].place == refill.follow(place)
    } else {
      cursors[at].place is none
    }
  }

  claim keep_their_turns(before, refilled(now, refill), key, open, cursors)
}

// Whether each page that's been freed was a merge that had to be, and `page`, which is `depth`
// levels down, has lost an entry only if it had to.
spec fn has_merged_no_more(start: Start, now: Snapshot, depth: Int, page: Page) -> Bool {
  levels = start.tree.pages.size - depth
  levels > 0
    and pages_in_use(start.tree) - pages_in_use(now)
      <= merges_below(start.tree, page.id, start.key, start.capacity, levels)
    and page_at(start.tree, page.id) is some(was)
    and (was.children.size == 0) == (page.children.size == 0)
    and (entries(page) == entries(was)
      or (entries(page) == entries(was) - 1
        and must_shrink(start.tree, page.id, start.key, start.capacity, levels)))
}

proof fn way_is_short(tree: Snapshot, spans: [Span], key: Int, path: [Turn], id: PageId) {
  require is_ordered(tree, spans) and is_way(tree, key, path, id)
  claim spans.get(id) is some(span) and span.height + path.size == spans[tree.root].height

  if path.last() is some(turn) {
    way_is_short(tree, spans, key, path[..path.size - 1], turn.branch.id)
  }
}

proof fn removal_forces_no_merge(start: Start, path: [Turn], leaf: Page, page: Page) {
  require is_tree(start.tree)
    and leads_to(start.tree, start.key, path, leaf)
    and leaf.keys.has(start.key)
  require page.id == leaf.id
    and page.children.size == leaf.children.size == 0
    and page.keys.size == leaf.keys.size - 1
  claim has_merged_no_more(start, with_page(start.tree, page.id, page), path.size, page)

  prove every spans: List<Span> {
    if is_ordered(start.tree, spans) { path.size < start.tree.pages.size }
  } by {
    way_is_short(start.tree, spans, start.key, path, leaf.id)
  }
}

proof fn merge_is_forced(
  start: Start,
  now: Snapshot,
  path: [Turn],
  turn: Turn,
  family: Family,
  refill: Refill,
) {
  require is_filled(start.tree, start.capacity)
    and is_way(start.tree, start.key, path + [turn], family.page.id)
  require has_merged_no_more(start, now, path.size + 1, family.page)
  require is_family_in(start.tree, turn, family)
    and is_one_short(family, start.capacity)
    and is_related(family)
    and family.page.id != start.tree.root
  require family.refill(start.capacity) returns _ and family.refill(start.capacity) == refill
  claim has_merged_no_more(start, refilled(now, refill), path.size, refill.parent)
}

proof fn merges_add_up(start: Start, path: [Turn], id: PageId) {
  require is_way(start.tree, start.key, path, id) and path.size < start.tree.pages.size

  spec size = start.tree.pages.size
  claim merges_below(start.tree, id, start.key, start.capacity, size - path.size)
    <= merges_below(start.tree, start.tree.root, start.key, start.capacity, size)

  if path.last() is some(turn) { merges_add_up(start, path[..path.size - 1], turn.branch.id) }
}

proof fn no_steps_will_do() {
  claim every start: Start {
    if is_sound(start.tree, start.capacity) and not finds(start.tree, start.key) {
      is_deletion([], start)
    }
  }

  prove every start: Start {
    if is_sound(start.tree, start.capacity) and not finds(start.tree, start.key) {
      is_deletion([], start)
    }
  } by {
    leaves_are_found(start.tree, start.capacity)
  }
}

// Whether the draft is at the key's leaf, and has changed nothing yet.
spec fn is_ready(draft: Draft, removed: Size, start: Start) -> Bool {
  is_sound(start.tree, start.capacity)
    and has_distinct_ids(start.cursors)
    and leads_to(start.tree, start.key, draft.path, draft.page)
    and draft.page.children.size == 0
    and draft.page.keys.get(removed) == start.key
    and draft.steps.size == 0
    and draft.cursors == start.cursors
}

// Whether the draft has each cursor where its steps put it.
spec fn are_tracked(open: [Cursor], steps: [Step], cursors: [Cursor]) -> Bool {
  cursors.size == open.size
    and has_distinct_ids(cursors)
    and every at, cursor in open { cursor_after(cursor, steps) == cursors[at] }
}

// What's true after each step.
spec fn is_on_track(draft: Draft, start: Start) -> Bool {
  opaque
  now = carried_out(start.tree, draft.steps)
  is_sound(start.tree, start.capacity)
    and is_midway(start.tree, now, start.capacity, start.key, draft.path, draft.page)
    and has_merged_no_more(start, now, draft.path.size, draft.page)
    and are_tracked(start.cursors, draft.steps, draft.cursors)
    and keep_their_turns(start.tree, now, start.key, start.cursors, draft.cursors)
}

spec fn needs_refill(draft: Draft, capacity: Capacity) -> Bool {
  draft.path.size > 0 and draft.page.keys.size < min_keys(draft.page, capacity)
}

spec fn is_next_family(draft: Draft, family: Family, start: Start) -> Bool {
  needs_refill(draft, start.capacity)
    and family.page == draft.page
    and draft.path.last() is some(turn)
    and is_family_in(start.tree, turn, family)
}

// Whether `draft` is `earlier` with one more step, which moves its cursors.
spec fn adds_step(earlier: Draft, draft: Draft) -> Bool {
  draft.steps.last() is some(step)
    and draft.steps == earlier.steps + [step]
    and draft.cursors.size == earlier.cursors.size
    and every at, cursor in earlier.cursors {
      draft.cursors[at].id == cursor.id
        and if has_distinct_ids(earlier.cursors) {
          moved(cursor, step.cursors) == draft.cursors[at]
        }
    }
}

proof fn step_is_tracked(open: [Cursor], earlier: Draft, draft: Draft) {
  require adds_step(earlier, draft) and are_tracked(open, earlier.steps, earlier.cursors)
  claim are_tracked(open, draft.steps, draft.cursors)
}

proof fn removal_is_on_track(earlier: Draft, draft: Draft, removed: Size) {
  require adds_step(earlier, draft)
    and draft.path == earlier.path
    and removed < earlier.page.keys.size
  require draft.page == Page { ..earlier.page, keys: earlier.page.keys.without(removed) }
  require draft.steps.last() is some(step)
    and step.action is :remove(_)
    and step.pages == [draft.page]
  require every at, cursor in earlier.cursors {
    draft.cursors[at].place
      == if cursor.place is some(place) {
        follow_removal(place, earlier.page, removed)
      } else {
        none
      }
  }

  claim every start: Start {
    if is_ready(earlier, removed, start) { is_on_track(draft, start) }
  }

  prove every start: Start {
    if is_ready(earlier, removed, start) { is_on_track(draft, start) }
  } by {
    prove carried_out(start.tree, draft.steps) == with_page(start.tree, draft.page.id, draft.page)
    removal_starts(
      start.tree, start.capacity, start.key, draft.path, earlier.page, removed, draft.page,
    )
    removal_forces_no_merge(start, draft.path, earlier.page, draft.page)
    removal_keeps_turns(
      start.tree, start.capacity, earlier.page, removed, draft.page, earlier.cursors, draft.cursors,
    )
    step_is_tracked(start.cursors, earlier, draft)
  }
}

proof fn midway_page_is_whole(
  before: Snapshot,
  now: Snapshot,
  capacity: Int,
  key: Int,
  path: [Turn],
  page: Page,
) {
  require is_midway(before, now, capacity, key, path, page)
  claim are_alike(page, page)
}

proof fn refill_is_on_track(
  earlier: Draft,
  draft: Draft,
  family: Family,
  refill: Refill,
  capacity: Capacity,
) {
  require adds_step(earlier, draft) and draft.page == refill.parent
  require if earlier.path.last() is some(turn) { earlier.path == draft.path + [turn] }
  require family.refill(capacity) returns _ and family.refill(capacity) == refill
  require draft.steps.last() is some(step)
    and every tree: Snapshot { after_step(tree, step) == refilled(tree, refill) }
  require every at, cursor in earlier.cursors {
    if cursor.place is some(place) {
      refill.follow(place) returns _ and draft.cursors[at].place == refill.follow(place)
    } else {
      draft.cursors[at].place is none
    }
  }

  claim every start: Start {
    if is_on_track(earlier, start)
        and start.capacity == capacity
        and is_next_family(earlier, family, start) {
      is_on_track(draft, start)
    }
  }

  prove every start: Start {
    if is_on_track(earlier, start)
        and start.capacity == capacity
        and is_next_family(earlier, family, start) {
      is_on_track(draft, start)
    }
  } by {
    now = carried_out(start.tree, earlier.steps)
    prove carried_out(start.tree, draft.steps) == refilled(now, refill)
    midway_page_is_whole(start.tree, now, start.capacity, start.key, earlier.path, earlier.page)
    refill_goes_on(
      start.tree,
      now,
      start.capacity,
      start.key,
      draft.path,
      earlier.path[draft.path.size],
      family,
      refill,
    )
    merge_is_forced(start, now, draft.path, earlier.path[draft.path.size], family, refill)
    refill_keeps_turns(
      start.tree, now, start.key, refill, start.cursors, earlier.cursors, draft.cursors,
    )
    step_is_tracked(start.cursors, earlier, draft)
  }
}

proof fn finish_is_deletion(draft: Draft, steps: [Step]) {
  require steps
    == if draft.page.children is [only] {
      draft.steps + [Step { action: :replace_root(only, draft.page.id) }]
    } else {
      draft.steps
    }

  claim every start: Start {
    if is_on_track(draft, start) and not needs_refill(draft, start.capacity) {
      is_deletion(steps, start)
    }
  }

  prove every start: Start {
    if is_on_track(draft, start) and not needs_refill(draft, start.capacity) {
      is_deletion(steps, start)
    }
  } by {
    now = carried_out(start.tree, draft.steps)
    after = finished(now, draft.page)
    prove carried_out(start.tree, steps) == after
    merges_add_up(start, draft.path, draft.page.id)
    deletion_ends(start.tree, now, start.capacity, start.key, draft.path, draft.page)
    prove page_at(now, draft.page.id) == draft.page
    prove if draft.page.children.size == 1 { draft.path.size == 0 }
    prove pages_in_use(start.tree) - pages_in_use(after)
      <= forced_frees(start.tree, start.key, start.capacity)
    prove every place: Place { key_at(after, place) == key_at(now, place) }
    prove every at, cursor in start.cursors { cursor_after(cursor, steps) == draft.cursors[at] }
  }
}
