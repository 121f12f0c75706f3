// A copy of a tree's pages and scans, to judge or draw. Nothing here assumes that the tree is
// sound.
import ./btree { Page, PageId, Place, Snapshot }

pub data Scan { name: Text, place: Place? }
pub data View { snapshot: Snapshot, scans: List<Scan> = [] }

// What a cursor points at. It's `:nowhere` if that's a free page, a branch or an unused slot.
pub type Target = key(Int) | end | nowhere

pub Target is Shown {
  fn text(self) -> Text {
    match self {
      :key(key) => "key {key}"
      :end => "the end"
      :nowhere => "an empty slot"
    }
  }
}

// A page that can be reached from the root. A search gets there only for keys from `low` up to, but
// not including, `high`.
pub data Visit { id: PageId, depth: Int, low: Int?, high: Int? }

// `visits` has each parent before its children, and those from left to right. A dead end is a link
// to a page that's free, or that was already reached by another.
pub data Walk { visits: List<Visit> = [], dead_ends: List<PageId> = [] }

pub fn View.is_in_use(self, id: PageId) -> Bool { @snapshot.pages.get(id) is some(some(_)) }

pub fn View.page(self, id: PageId) -> read Page {
  @snapshot.pages[id] else panic("the page was found to be in use")
}

pub fn View.page_count(self) -> Int { @snapshot.pages.count(page => page is not none) }

pub fn View.target(self, scan: Scan) -> Target {
  place = scan.place else return :end
  if not @is_in_use(place.page) or not @page(place.page).is_leaf() { return :nowhere }
  :key(@page(place.page).keys.get(place.slot) else return :nowhere)
}

pub fn View.walk(self) -> Walk {
  var walk = Walk {}, is_reached = List.filled(@snapshot.pages.size, false)
  var waiting: List<Visit> = [Visit { id: @snapshot.root, depth: 0, low: none, high: none }]
  while waiting.pop() is some(visit) {
    if not @is_in_use(visit.id) or is_reached[visit.id] {
      walk.dead_ends.push(visit.id)
      continue
    }

    is_reached[visit.id] = true
    walk.visits.push(visit)
    page = @page(visit.id)
    for slot in reverse 0..page.children.size { waiting.push(visit.child(page, slot)) }
  }

  walk
}

fn Visit.child(self, branch: Page, slot: Size) -> Visit {
  Visit {
    id: branch.children[slot],
    depth: @depth + 1,
    low: branch.keys.get(slot - 1).map(key => max(key, @low else key)) else @low,
    high: branch.keys.get(slot).map(key => min(key, @high else key)) else @high,
  }
}

pub fn Visit.is_searched_for(self, key: Int) -> Bool {
  not (@low is some(low) and key < low) and not (@high is some(high) and key >= high)
}
