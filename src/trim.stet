// Makes a small tree that's like a large one near the keys that matter.
import ./btree { Capacity, Page, PageId }
import ./figure { Figure }
import ./view { View }

// A page keeps the entry that `key` leads to, then those that `others` lead to, and then the
// nearest.
pub data Focus { key: Int, others: List<Int> }

// A leaf's entries are its keys, and a branch's are its children.
pub fn entry_count(page: Page) -> Size {
  if page.is_leaf() { page.keys.size } else { page.children.size }
}

fn most_entries(page: Page, capacity: Capacity) -> Size {
  if page.is_leaf() { capacity } else { capacity + 1 }
}

pub fn fewest_entries(page: Page, capacity: Capacity) -> Size {
  most_entries(page, capacity).ceil_div(2)
}

// How many entries leave the page as many to spare at the capacity `to` as it has at `from`, or
// else fill it.
pub fn scaled_count(page: Page, from: Capacity, to: Capacity) -> Int {
  spare = max(entry_count(page) - fewest_entries(page, from), 0)
  min(fewest_entries(page, to) + spare, most_entries(page, to))
}

// The pages that a search for the key passes through, from `top` down.
pub fn path_to(view: View, top: PageId, key: Int) -> List<PageId> {
  var path: List<PageId> = [top]
  loop {
    page = view.page(path[path.size - 1])
    if page.is_leaf() { return path }
    path.push(page.children[slot_near(page, key)])
  }
}

// Copies the page `top` and those below it, with at most `limit` entries in each. The tree has to
// be sound, and the copy is too if those limits suit its capacity. If there's a `height`, each
// subtree below that many levels of branches is replaced by its nearest leaf.
pub fn trimmed(
  view: View,
  top: PageId,
  focus: Focus,
  limit: fn(Page) -> Int,
  height: Int? = none,
) -> Figure {
  var pages = List<Page>()
  add_subtree(edit pages, view, top, focus, limit, height)
  Figure(pages)
}

fn add_subtree(
  edit pages: List<Page>,
  view: View,
  top: PageId,
  focus: Focus,
  limit: fn(Page) -> Int,
  height: Int?,
) {
  id: PageId = pages.size
  path = path_to(view, top, focus.key)
  page = view.page(if height == 0 { path[path.size - 1] } else { top })
  slots = kept_slots(page, focus, limit(page))
  if page.is_leaf() {
    pages.push(Page { id, keys: slots.map(slot => page.keys[slot]) })
    return
  }

  pages.push(Page { id, keys: slots[1..].map(slot => page.keys[slot - 1]) })
  for slot in slots {
    child: PageId = pages.size
    pages[id].children.push(child)
    add_subtree(
      edit pages,
      view,
      page.children[slot],
      focus,
      limit,
      height.map(levels => levels - 1),
    )
  }
}

fn kept_slots(page: Page, focus: Focus, limit: Size) -> List<Int> {
  center = slot_near(page, focus.key)
  named = Set.of(focus.others.map(key => slot_near(page, key)))
  var slots = List.filled_by(entry_count(page), slot => slot)
  slots.sort_by(slot => (slot != center and not named.has(slot), (slot - center).abs()))
  slots.first_items(limit).sorted()
}

fn slot_near(page: Page, key: Int) -> Int {
  if page.is_leaf() {
    min(page.keys.partition_point(other => other < key), page.keys.size - 1)
  } else {
    page.keys.partition_point(separator => separator <= key)
  }
}
