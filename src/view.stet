// A copy of a tree's pages and scans, to judge or draw. Nothing here assumes that the tree is
// sound.
part view_rules, proofs/walk

import ./btree { Page, PageId, Place, Snapshot }
import ./meaning {
  all_leaves, depths_below, is_chained, is_intact, is_intact_below, is_leaf_at, leaf_below,
  leaf_for, leaves_below, page_at, slot_for,
}
import ./soundness { Span, beyond, is_ordered, lowest }

pub data Scan { name: Text, place: Place? }
pub data View { snapshot: Snapshot, scans: List<Scan> = [] }

// What a cursor points at. It's `:nowhere` if that's a free page, a branch or an unused slot.
pub type Target = key(Int) | end | nowhere

pub Target is Shown {
  fn text(self) -> Text {
    match self {
      :key(key) => "key {key}"
      :end => "the end"
      :nowhere => "an empty slot"
    }
  }
}

// A page that can be reached from the root. A search gets there only for keys from `low` up to, but
// not including, `high`.
pub data Visit { id: PageId, depth: Int, low: Int?, high: Int? }

// `visits` has each parent before its children, and those from left to right. A dead end is a link
// to a page that's free, or that was already reached by another. `disordered` has the branches
// whose separators are out of order, and `is_reached` is indexed by id.
pub data Walk {
  visits: List<Visit> = [],
  dead_ends: List<PageId> = [],
  disordered: List<PageId> = [],
  is_reached: List<Bool>,
}

pub fn View.is_in_use(self, id: PageId) -> Bool { @snapshot.pages.get(id) is some(some(_)) }

pub fn View.page(self, id: PageId) -> read Page {
  @snapshot.pages[id] else panic("the page was found to be in use")
}

pub fn View.page_count(self) -> Int { @snapshot.pages.count(page => page is not none) }

pub fn View.target(self, scan: Scan) -> Target {
  place = scan.place else return :end
  if not @is_in_use(place.page) or not @page(place.page).is_leaf() { return :nowhere }
  :key(@page(place.page).keys.get(place.slot) else return :nowhere)
}

pub fn View.walk(self) -> Walk {
  claim is_walk_of(@snapshot, result)
  claim reaches_every_leaf(@snapshot, result)

  // In a tree that's in order, it finds nothing wrong, and misses no page.
  claim every spans: List<Span> {
    if is_ordered(@snapshot, spans) { is_whole_walk(@snapshot, spans, result) }
  }

  var walk = Walk { is_reached: List.filled(@snapshot.pages.size, false) }
  @walk_below(edit walk, Visit { id: @snapshot.root, depth: 0, low: none, high: none })
  proof leaves_are_marked(@snapshot, walk.is_reached, @snapshot.root, @snapshot.pages.size)
  walk
}

fn View.walk_below(self, edit walk: Walk, visit: Visit) {
  proved require may_visit(@snapshot, walk, visit)
  claim has_recorded_subtree(@snapshot, old walk, walk, visit)
  claim has_marked_subtree(@snapshot, old walk, walk, visit)
  claim has_covered_span(@snapshot, old walk, walk, visit)

  if not @is_in_use(visit.id) or walk.is_reached[visit.id] {
    walk.dead_ends.push(visit.id)
    return
  }

  walk.is_reached[visit.id] = true
  walk.visits.push(visit)
  prove visit.depth < @snapshot.pages.size
  page = @page(visit.id)
  if not page.is_leaf() and not page.keys.is_sorted() { walk.disordered.push(visit.id) }
  spec entered = walk
  for slot in 0..page.children.size {
    invariant has_recorded_children(@snapshot, entered, walk, visit, page.children[..slot])
    invariant has_marked_so_far(@snapshot, old walk, walk, visit, page.children[..slot])
    invariant has_covered_shares(@snapshot, old walk, walk, visit, page, slot)

    @walk_below(edit walk, visit.child(page, slot))
  }
}

fn Visit.child(self, branch: Page, slot: Size) -> Visit {
  require slot <= branch.keys.size

  claim result.id == branch.children[slot] and result.depth == @depth + 1
  claim every key: Int {
    if branch.keys.is_sorted() and result.is_searched_for(key) {
      @is_searched_for(key) and slot_for(branch, key) == slot
    }
  }

  Visit {
    id: branch.children[slot],
    depth: @depth + 1,
    low: branch.keys.get(slot - 1).map(key => max(key, @low else key)) else @low,
    high: branch.keys.get(slot).map(key => min(key, @high else key)) else @high,
  }
}

pub fn Visit.is_searched_for(self, key: Int) -> Bool {
  not (@low is some(low) and key < low) and not (@high is some(high) and key >= high)
}
