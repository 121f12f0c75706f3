// How the new deletion refills a page that's less than half full. This only computes pages, and
// deletion.stet reads and writes them.
import ./btree { Capacity, Page, PageId, Place }
import ./meaning { can_lend, entries, is_ascending, room }

// Two neighboring pages, with their parent's key for the right one.
pub data Pair { left: Page, separator: Int, right: Page }

// A page that's short of keys, at `slot` among its parent's children, and the pages beside it.
pub data Family { parent: Page, slot: Size, page: Page, left: Page?, right: Page? }

pub type Outcome = borrowed(Pair) | merged(Page)

// `before` is the short page and the sibling that it chose, and `parent` is their updated parent.
pub data Refill { before: Pair, after: Outcome, parent: Page }

spec fn is_half_full(page: Page, capacity: Int) -> Bool {
  room(page, capacity) <= 2 * entries(page) and entries(page) <= room(page, capacity)
}

// Whether the two are both leaves, or both branches with a child on each side of every key.
pub spec fn are_alike(a: Page, b: Page) -> Bool {
  (a.children.size == 0 and b.children.size == 0)
    or (a.children.size == a.keys.size + 1 and b.children.size == b.keys.size + 1)
}

// What a deletion leaves in a sound tree: a page that's one entry short, beside sound siblings.
pub spec fn is_one_short(family: Family, capacity: Int) -> Bool {
  2 * entries(family.page) < room(family.page, capacity) <= 2 * (entries(family.page) + 1)
    and (if family.left is some(left) {
      are_alike(left, family.page) and is_half_full(left, capacity)
    })
    and (if family.right is some(right) {
      are_alike(right, family.page) and is_half_full(right, capacity)
    })
}

// A pair's keys from left to right. Between branches, the separator is one of them.
pub spec fn keys_of(pair: Pair) -> [Int] {
  if pair.left.children.size == 0 {
    pair.left.keys + pair.right.keys
  } else {
    pair.left.keys + [pair.separator] + pair.right.keys
  }
}

pub spec fn children_of(pair: Pair) -> [PageId] { pair.left.children + pair.right.children }

// Whether the outcome has the pair's keys and children in the same order, and its leaves' links.
pub spec fn keeps_all(outcome: Outcome, before: Pair) -> Bool {
  match outcome {
    :merged(page) => page.keys == keys_of(before)
      and page.children == children_of(before)
      and page.id == before.left.id
      and page.next == before.right.next
    :borrowed(pair) => keys_of(pair) == keys_of(before)
      and children_of(pair) == children_of(before)
      and pair.left.id == before.left.id
      and pair.left.next == before.left.next
      and pair.right.id == before.right.id
      and pair.right.next == before.right.next
  }
}

// Whether the pair are the parent's children on each side of its key at `gap`.
spec fn hangs_from(pair: Pair, parent: Page, gap: Int) -> Bool {
  parent.children.get(gap) == pair.left.id
    and parent.keys.get(gap) == pair.separator
    and parent.children.get(gap + 1) == pair.right.id
}

// Whether the page and its siblings are the parent's children at and beside `slot`.
pub spec fn is_related(family: Family) -> Bool {
  children = family.parent.children
  children.size == family.parent.keys.size + 1
    and children.get(family.slot) == family.page.id
    and children.get(family.slot - 1) == family.left?.id
    and children.get(family.slot + 1) == family.right?.id
}

// Whether the new parent has the outcome where `parent` had the pair, and is otherwise the same.
pub spec fn is_relinked(refill: Refill, parent: Page, gap: Int) -> Bool {
  hangs_from(refill.before, parent, gap)
    and refill.parent.id == parent.id
    and refill.parent.next == parent.next
    and match refill.after {
      :merged(page) => refill.parent.keys == parent.keys.without(gap)
        and refill.parent.children
          == parent.children[..gap] + [page.id] + parent.children[gap + 2..]
      :borrowed(pair) => refill.parent.keys == parent.keys.with_item_at(gap, pair.separator)
        and refill.parent.children == parent.children
    }
}

// Whether a search that follows the separator goes to the right page for each of their keys.
pub spec fn is_divided(pair: Pair) -> Bool {
  (every key in pair.left.keys { key < pair.separator })
    and every key in pair.right.keys { pair.separator <= key }
}

spec fn key_in(page: Page, place: Place) -> Int? {
  if place.page == page.id { page.keys.get(place.slot) } else { none }
}

spec fn key_in_pair(pair: Pair, place: Place) -> Int? {
  if place.page == pair.left.id { key_in(pair.left, place) } else { key_in(pair.right, place) }
}

// A leaf is measured by its keys, and a branch by its children, of which it holds one more.
pub fn min_keys(page: Page, capacity: Capacity) -> Int {
  claim if are_alike(page, page) {
    (page.keys.size >= result) == (room(page, capacity) <= 2 * entries(page))
  }

  if page.is_leaf() { (capacity + 1) / 2 } else { capacity / 2 }
}

// Moves keys from the fuller page until the two are even, so that the next deletion is less likely
// to need a refill.
fn Pair.evened(self) -> Pair {
  all = @merged()
  middle = all.keys.size / 2
  if all.is_leaf() {
    return Pair {
      left: Page { ..@left, keys: all.keys[..middle] },
      separator: all.keys[middle],
      right: Page { ..@right, keys: all.keys[middle..] },
    }
  }

  Pair {
    left: Page { ..@left, keys: all.keys[..middle], children: all.children[..middle + 1] },
    separator: all.keys[middle],
    right: Page { ..@right, keys: all.keys[middle + 1..], children: all.children[middle + 1..] },
  }
}

// A leaf's separator is only a signpost, so it's dropped. A branch's comes down between the halves.
fn Pair.merged(self) -> Page {
  Page {
    id: @left.id,
    keys: if @left.is_leaf() {
      @left.keys + @right.keys
    } else {
      @left.keys + [@separator] + @right.keys
    },
    children: @left.children + @right.children,
    next: @right.next,
  }
}

// Pairs the page with its fuller sibling, or with the right one in a tie. Also returns the slot of
// their separator.
fn Family.fullest_pair(self) -> (Pair, Size) {
  if @right is some(right) and not (@left is some(left) and left.keys.size > right.keys.size) {
    return (Pair { left: @page, separator: @parent.keys[@slot], right }, @slot)
  }

  left = @left else panic("a page that has a parent has a sibling")
  (Pair { left, separator: @parent.keys[@slot - 1], right: @page }, @slot - 1)
}

pub fn Family.refill(self, capacity: Capacity) -> Refill {
  // It works on the short page and one of its siblings.
  claim (identical(result.before.left, @page) and @right == result.before.right)
    or (@left == result.before.left and identical(result.before.right, @page))

  claim if is_one_short(self, capacity) {
    // Pages merge only when borrowing is impossible.
    (result.after is :merged(_)) == not (can_lend(@left, capacity) or can_lend(@right, capacity))
  }

  // No key, child or link is lost, added or reordered.
  claim if is_one_short(self, capacity) { keeps_all(result.after, result.before) }

  // The pages end up at least half full, and none overflows.
  claim if is_one_short(self, capacity) {
    match result.after {
      :merged(page) => is_half_full(page, capacity)
      :borrowed(pair) => is_half_full(pair.left, capacity) and is_half_full(pair.right, capacity)
    }
  }

  // The parent gets the new separator, or loses the old one and the freed page. Its other keys and
  // children stay as they were.
  claim if is_related(self) {
    is_relinked(result, @parent, @slot) or is_relinked(result, @parent, @slot - 1)
  }

  // A borrow hides no key. Its separator is one of the pair's keys, so it's in the parent's order.
  claim if is_one_short(self, capacity) and result.after is :borrowed(pair) {
    are_alike(pair.left, pair.right)
      and keys_of(result.before).has(pair.separator)
      and if is_ascending(keys_of(result.before)) { is_divided(pair) }
  }

  (pair, gap) = @fullest_pair()
  var parent = @parent
  if max(pair.left.keys.size, pair.right.keys.size) > min_keys(@page, capacity) {
    evened = pair.evened()
    parent.keys[gap] = evened.separator
    return Refill { before: pair, after: :borrowed(evened), parent }
  }

  parent.keys.remove(gap)
  parent.children.remove(gap + 1)
  Refill { before: pair, after: :merged(pair.merged()), parent }
}

// Returns where the record that was at `place` is after the refill.
pub fn Refill.follow(self, place: Place) -> Place {
  // A cursor on either leaf stays on its key.
  claim if keeps_all(@after, @before)
      and children_of(@before).size == 0
      and @before.left.id != @before.right.id
      and key_in_pair(@before, place) is some(key) {
    match @after {
      :merged(page) => key_in(page, result) == key
      :borrowed(pair) => key_in_pair(pair, result) == key
    }
  }

  claim if place.page != @before.left.id and place.page != @before.right.id { result == place }

  if place.page != @before.left.id and place.page != @before.right.id { return place }
  offset = if place.page == @before.left.id {
    place.slot
  } else {
    @before.left.keys.size + place.slot
  }

  match @after {
    :merged(page) => Place { page: page.id, slot: offset }
    :borrowed(pair) if offset < pair.left.keys.size => Place { page: pair.left.id, slot: offset }
    :borrowed(pair) => Place { page: pair.right.id, slot: offset - pair.left.keys.size }
  }
}
