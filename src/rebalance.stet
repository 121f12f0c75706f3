// How the new deletion refills a page that's less than half full. This only computes pages, and
// deletion.stet reads and writes them.
import ./btree { Capacity, Page, Place }

// Two neighboring pages, with their parent's key for the right one.
pub data Pair { left: Page, separator: Int, right: Page }

// A page that's short of keys, at `slot` among its parent's children, and the pages beside it.
pub data Family { parent: Page, slot: Size, page: Page, left: Page?, right: Page? }

pub type Outcome = borrowed(Pair) | merged(Page)

// `before` is the short page and the sibling that it chose, and `parent` is their updated parent.
pub data Refill { before: Pair, after: Outcome, parent: Page }

// A leaf is measured by its keys, and a branch by its children, of which it holds one more.
pub fn min_keys(page: Page, capacity: Capacity) -> Int {
  if page.is_leaf() { (capacity + 1) / 2 } else { capacity / 2 }
}

// Moves keys from the fuller page until the two are even, so that the next deletion is less likely
// to need a refill.
fn Pair.evened(self) -> Pair {
  all = @merged()
  middle = all.keys.size / 2
  if all.is_leaf() {
    return Pair {
      left: Page { ..@left, keys: all.keys[..middle] },
      separator: all.keys[middle],
      right: Page { ..@right, keys: all.keys[middle..] },
    }
  }

  Pair {
    left: Page { ..@left, keys: all.keys[..middle], children: all.children[..middle + 1] },
    separator: all.keys[middle],
    right: Page { ..@right, keys: all.keys[middle + 1..], children: all.children[middle + 1..] },
  }
}

// A leaf's separator is only a signpost, so it's dropped. A branch's comes down between the halves.
fn Pair.merged(self) -> Page {
  Page {
    id: @left.id,
    keys: if @left.is_leaf() {
      @left.keys + @right.keys
    } else {
      @left.keys + [@separator] + @right.keys
    },
    children: @left.children + @right.children,
    next: @right.next,
  }
}

// Pairs the page with its fuller sibling, or with the right one in a tie. Also returns the slot of
// their separator.
fn Family.fullest_pair(self) -> (Pair, Size) {
  if @right is some(right) and not (@left is some(left) and left.keys.size > right.keys.size) {
    return (Pair { left: @page, separator: @parent.keys[@slot], right }, @slot)
  }

  left = @left else panic("a page that has a parent has a sibling")
  (Pair { left, separator: @parent.keys[@slot - 1], right: @page }, @slot - 1)
}

pub fn Family.refill(self, capacity: Capacity) -> Refill {
  (pair, gap) = @fullest_pair()
  var parent = @parent
  if max(pair.left.keys.size, pair.right.keys.size) > min_keys(@page, capacity) {
    evened = pair.evened()
    parent.keys[gap] = evened.separator
    return Refill { before: pair, after: :borrowed(evened), parent }
  }

  parent.keys.remove(gap)
  parent.children.remove(gap + 1)
  Refill { before: pair, after: :merged(pair.merged()), parent }
}

// Returns where the record that was at `place` is after the refill.
pub fn Refill.follow(self, place: Place) -> Place {
  if place.page != @before.left.id and place.page != @before.right.id { return place }
  offset = if place.page == @before.left.id {
    place.slot
  } else {
    @before.left.keys.size + place.slot
  }

  match @after {
    :merged(page) => Place { page: page.id, slot: offset }
    :borrowed(pair) if offset < pair.left.keys.size => Place { page: pair.left.id, slot: offset }
    :borrowed(pair) => Place { page: pair.right.id, slot: offset - pair.left.keys.size }
  }
}
