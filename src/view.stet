// A copy of a tree's pages and scans, to judge or draw. Nothing here assumes that the tree is
// sound.
part view_rules, proofs/walk

import ./btree { Page, PageId, Place, Snapshot }
import ./meaning {
  all_leaves, depths_below, is_chained, is_intact, is_intact_below, is_leaf_at, leaf_below,
  leaf_for, leaves_below, page_at, slot_for,
}
import ./soundness { Span, beyond, is_ordered, lowest }

pub data Scan { name: Text, place: Place? }
pub data View { snapshot: Snapshot, scans: List<Scan> = [] }

// What a cursor points at. It's `:nowhere` if that's a free page, a branch or an unused slot.
pub type Target = key(Int) | end | nowhere

pub Target is Shown {
  fn text(self) -> Text {
    match self {
      :key(key) => "key {key}"
      :end => "the end"
      :nowhere => "an empty slot"
    }
  }
}

// A page that can be reached from the root. A search gets there only for keys from `low` up to, but
// not including, `high`.
pub data Visit { id: PageId, depth: Int, low: Int?, high: Int? }

// `visits` has each parent before its children, and those from left to right. A dead end is a link
// to a page that's free, or that was already reached by another. `disordered` has the branches
// whose separators are out of order, and `is_reached` is indexed by id.
pub data Walk {
  visits: List<Visit> = [],
  dead_ends: List<PageId> = [],
  disordered: List<PageId> = [],
  is_reached: List<Bool>,
}

pub fn View.is_in_use(self, id: PageId) -> Bool { @snapshot.pages.get(id) is some(some(_)) }

pub fn View.page(self, id: PageId) -> read Page {
  @snapshot.pages[id] else panic("the page was found to be in use")
}

pub fn View.page_count(self) -> Int { @snapshot.pages.count(page => page is not none) }

pub fn View.target(self, scan: Scan) -> Target {
  place = scan.place else return :end
  if not @is_in_use(place.page) or not @page(place.page).is_leaf() { return :nowhere }
  :key(@page(place.page).keys.get(place.slot) else return :nowhere)
}

pub fn View.walk(self) -> Walk {
  claim is_walk_of(@snapshot, result)
  claim reaches_every_leaf(@snapshot, result)

  // In a tree that's in order, it finds nothing wrong, and misses no page.
  claim every spans: List<Span> {
    if is_ordered(@snapshot, spans) { is_whole_walk(@snapshot, spans, result) }
  }

  var walk = Walk { is_reached: List.filled(@snapshot.pages.size, false) }
  @walk_below(edit walk, Visit { id: @snapshot.root, depth: 0, low: none, high: none })
  proof leaves_are_marked(@snapshot, walk.is_reached, @snapshot.root, @snapshot.pages.size)
  walk
}

fn View.walk_below(self, edit walk: Walk, visit: Visit) {
  proved require is_record_of(@snapshot, walk) and 0 <= visit.depth <= walk.visits.size
  proved require visit.depth > 0 or visit.id == @snapshot.root
  proved require has_true_ranges(@snapshot, walk)
  proved require if walk.disordered.is_empty() { is_on_route(@snapshot, visit) }

  claim is_record_of(@snapshot, walk) and walk.visits.size >= old walk.visits.size
  claim has_true_ranges(@snapshot, walk) and walk.disordered.size >= old walk.disordered.size
  spec levels = @snapshot.pages.size - visit.depth
  claim if walk.dead_ends.is_empty() {
    old walk.dead_ends.is_empty()
      and is_intact_below(@snapshot, visit.id, levels)
      and leaves_among(@snapshot, walk.visits)
        == leaves_among(@snapshot, old walk.visits) + leaves_below(@snapshot, visit.id, levels)
  }

  claim if walk.dead_ends.is_empty() {
    depths_among(@snapshot, walk.visits)
      == depths_among(@snapshot, old walk.visits)
        + depths_below(@snapshot, visit.id, visit.depth, levels)
  }

  // No mark is lost, and a page that's marked here gets its children marked too.
  claim page_at(@snapshot, visit.id) is none or walk.is_reached[visit.id]
  claim every id, was_reached in old walk.is_reached {
    if was_reached {
      walk.is_reached[id]
    } else {
      not walk.is_reached[id] or has_marked_children(@snapshot, walk.is_reached, id)
    }
  }

  claim every spans: List<Span> {
    if is_next_visit(@snapshot, spans, old walk, visit) {
      is_smooth(@snapshot, spans, walk) and every id, is_reached in walk.is_reached {
        is_reached == ((old walk).is_reached[id] or is_below(@snapshot, spans, id, visit.id))
      }
    }
  }

  if not @is_in_use(visit.id) or walk.is_reached[visit.id] {
    walk.dead_ends.push(visit.id)
    return
  }

  walk.is_reached[visit.id] = true
  walk.visits.push(visit)
  prove levels > 0
  page = @page(visit.id)
  if not page.is_leaf() and not page.keys.is_sorted() { walk.disordered.push(visit.id) }
  spec so_far = leaves_among(@snapshot, walk.visits)
  spec depths_so_far = depths_among(@snapshot, walk.visits)
  for slot in 0..page.children.size {
    invariant if walk.dead_ends.is_empty() {
      old walk.dead_ends.is_empty()
        and (every child in page.children[..slot] { is_intact_below(@snapshot, child, levels - 1) })
        and leaves_among(@snapshot, walk.visits)
          == so_far
            + page.children[..slot].flat_map(child => leaves_below(@snapshot, child, levels - 1))
    }

    invariant if walk.dead_ends.is_empty() {
      depths_among(@snapshot, walk.visits)
        == depths_so_far + page.children[..slot].flat_map(
          child => depths_below(@snapshot, child, visit.depth + 1, levels - 1)
        )
    }

    invariant walk.is_reached.size == @snapshot.pages.size
    invariant every child in page.children[..slot] {
      page_at(@snapshot, child) is none or walk.is_reached[child]
    }

    invariant every id, was_reached in old walk.is_reached {
      if was_reached or id == visit.id {
        walk.is_reached[id]
      } else {
        not walk.is_reached[id] or has_marked_children(@snapshot, walk.is_reached, id)
      }
    }

    invariant every spans: List<Span> {
      if is_next_visit(@snapshot, spans, old walk, visit) {
        span = spans[visit.id]
        is_smooth(@snapshot, spans, walk) and every id, is_reached in walk.is_reached {
          is_reached
            == ((old walk).is_reached[id]
              or id == visit.id
              or starts_within(
                @snapshot,
                spans,
                id,
                span.height - 1,
                span.low,
                share_start(page, span, slot),
              ))
        }
      }
    }

    @walk_below(edit walk, visit.child(page, slot))
  }
}

fn Visit.child(self, branch: Page, slot: Size) -> Visit {
  require slot <= branch.keys.size

  claim result.id == branch.children[slot] and result.depth == @depth + 1
  claim every key: Int {
    if branch.keys.is_sorted() and result.is_searched_for(key) {
      @is_searched_for(key) and slot_for(branch, key) == slot
    }
  }

  Visit {
    id: branch.children[slot],
    depth: @depth + 1,
    low: branch.keys.get(slot - 1).map(key => max(key, @low else key)) else @low,
    high: branch.keys.get(slot).map(key => min(key, @high else key)) else @high,
  }
}

pub fn Visit.is_searched_for(self, key: Int) -> Bool {
  not (@low is some(low) and key < low) and not (@high is some(high) and key >= high)
}
