// What it is for a whole tree to be sound. The new deletion is proved to keep a tree so.
//
// Each page is given a span, which says where it belongs. Every rule is then about a page and those
// that it links to, so a change to a few pages leaves the rules for the rest as they were.
import ./btree { Page, PageId, Snapshot }
import ./meaning {
  entries, finds, has_no_short_page, is_ascending, is_leaf_at, keys_at, leaf_below, page_at, room,
  slot_for,
}

// A page is `height` levels above the leaves, and is for the keys from `low` up to, but not
// including, `high`.
pub data Span { height: Size, low: i128, high: i128 }

pub const lowest: i128 = -(1 << 63)
pub const beyond: i128 = 1 << 63

// Whether the pages form a B+ tree, every one but the root is at least half full, and none
// overflows.
pub spec fn is_sound(tree: Snapshot, capacity: Int) -> Bool {
  is_tree(tree) and is_filled(tree, capacity)
}

pub spec fn is_tree(tree: Snapshot) -> Bool {
  any spans: List<Span> { is_ordered(tree, spans) }
}

pub spec fn is_filled(tree: Snapshot, capacity: Int) -> Bool {
  has_no_short_page(tree, capacity)
    and has_no_overflow(tree, capacity)
    and page_at(tree, tree.root) is some(root)
    and root.children.size != 1
}

pub spec fn has_no_overflow(tree: Snapshot, capacity: Int) -> Bool {
  every id in 0..tree.pages.size {
    if page_at(tree, id) is some(page) { entries(page) <= room(page, capacity) }
  }
}

// `spans` is indexed by id. The root's has every key, and two pages on one level share none, so
// each page that's in use is under the root just once.
pub spec fn is_ordered(tree: Snapshot, spans: [Span]) -> Bool {
  spans.size == tree.pages.size
    and page_at(tree, tree.root) is not none
    and spans[tree.root].low == lowest
    and spans[tree.root].high == beyond
    and spans[tree.root].height < tree.pages.size
    and (every id in 0..spans.size {
      if page_at(tree, id) is some(page) {
        page.id == id
          and spans[id].height <= spans[tree.root].height
          and fits(tree, spans, page, spans[id])
      }
    })
    and every a in 0..spans.size {
      every b in 0..spans.size {
        if a != b and page_at(tree, a) is not none and page_at(tree, b) is not none {
          are_apart(spans[a], spans[b])
        }
      }
    }
}

pub spec fn are_apart(a: Span, b: Span) -> Bool {
  a.height != b.height or a.high <= b.low or b.high <= a.low
}

// Whether the page has the keys, and the children or the link, that belong in that span.
pub spec fn fits(tree: Snapshot, spans: [Span], page: Page, span: Span) -> Bool {
  lowest <= span.low < span.high <= beyond
    and is_ascending(page.keys)
    and (every key in page.keys { span.low <= key < span.high })
    and if span.height == 0 {
      page.children.size == 0 and is_next_leaf(tree, spans, page.next, span)
    } else {
      page.children.size == page.keys.size + 1 and every slot, child in page.children {
        page_at(tree, child) is not none
          and spans.get(child) is some(inner)
          and is_share(inner, span, page.keys, slot)
      }
    }
}

// Whether `inner` is the part of a branch's span that its separators give to the child at `slot`.
pub spec fn is_share(inner: Span, span: Span, separators: [Int], slot: Int) -> Bool {
  inner.height == span.height - 1
    and (if separators.get(slot - 1) is some(key) {
      inner.low == key
    } else {
      inner.low == span.low
    })
    and if separators.get(slot) is some(key) { inner.high == key } else { inner.high == span.high }
}

pub spec fn is_next_leaf(tree: Snapshot, spans: [Span], next: PageId?, span: Span) -> Bool {
  match next {
    some(id) => page_at(tree, id) is not none
      and spans.get(id) is some(after)
      and after.height == 0
      and after.low == span.high
    none => span.high == beyond
  }
}

// Whether any leaf that's in use has the key.
pub spec fn holds(tree: Snapshot, key: Int) -> Bool {
  any id in 0..tree.pages.size { is_leaf_at(tree, id) and keys_at(tree, id).has(key) }
}

// In a sound tree, a search finds just the keys that are in the leaves.
pub proof fn nothing_is_hidden(tree: Snapshot, spans: [Span]) {
  require is_ordered(tree, spans)
  claim every key: Int { finds(tree, key) == holds(tree, key) }

  prove every key: Int { finds(tree, key) == holds(tree, key) } by {
    search_ends_in_span(tree, spans, tree.root, key, tree.pages.size)
  }
}

proof fn search_ends_in_span(tree: Snapshot, spans: [Span], id: PageId, key: Int, levels: Int) {
  require is_ordered(tree, spans) and page_at(tree, id) is not none
  require spans[id].low <= key < spans[id].high and spans[id].height < levels
  claim leaf_below(tree, id, key, levels) is some(leaf)
    and is_leaf_at(tree, leaf)
    and spans[leaf].low <= key < spans[leaf].high
  decreases levels

  if page_at(tree, id) is some(page) and page.children.size > 0 {
    if slot_for(page, key) is some(slot) {
      search_ends_in_span(tree, spans, page.children[slot], key, levels - 1)
    }
  }
}
