import ./btree { PageId, Place }
import ./helpers { view_of }

const keys: List<Int> = [10, 20, 30, 40, 50, 60, 70]

// The root is p2, and the leaves are p0 [10 20], p1 [30 40] and p3 [50 60 70]. Scan a is at 30.
fn sound_view() -> View {
  View { ..view_of(4, keys), scans: [Scan { name: "a", place: Place { page: 1, slot: 0 } }] }
}

fn faults_in(view: View, capacity: Capacity = 4) -> List<Text> {
  var model = Model.new()
  for key in keys { _ = model.apply(:insert(key)) }
  _ = model.apply(:open("a", 25))
  audit(view, model, capacity).map(fault => "{fault}")
}

fn faults_with(pages: [Page]) -> List<Text> {
  var view = sound_view()
  for page in pages {
    view.snapshot.pages.grow_to(page.id + 1, none)
    view.snapshot.pages[page.id] = page
  }

  faults_in(view)
}

test "a sound tree has no faults" { expect faults_in(sound_view()) == [] }

test "keys that are lost, extra, repeated or out of order are found" {
  expect faults_with([Page { id: 3, keys: [50, 70] }]) == ["has lost key 60"]
  expect faults_with([Page { id: 3, keys: [50, 60] }]) == ["has lost key 70"]
  expect faults_with([Page { id: 3, keys: [50, 60, 70, 80] }]) == ["has key 80 where it shouldn't"]
  expect faults_with([Page { id: 3, keys: [50, 60, 60, 70] }]) == ["has key 60 where it shouldn't"]
  expect faults_with([Page { id: 3, keys: [60, 50, 70] }]) == ["has key 60 where it shouldn't"]
}

test "a separator may be any key between its neighbors, but no other" {
  expect faults_with([Page { id: 2, keys: [21, 41], children: [0, 1, 3] }]) == []
  expect faults_with([Page { id: 2, keys: [20, 50], children: [0, 1, 3] }])
    == ["has key 20 in p0, where a search doesn't look"]
  expect faults_with([Page { id: 2, keys: [30, 51], children: [0, 1, 3] }])
    == ["has key 50 in p3, where a search doesn't look"]
}

test "separators that are out of order can hide a key behind an empty leaf" {
  // A binary search for 30 compares it with 15 first, and so ends in p3.
  var view = sound_view()
  view.snapshot.pages[2] = Page { id: 2, keys: [45, 15], children: [1, 0, 3] }
  view.snapshot.pages[1] = Page { id: 1, keys: [10, 20, 30, 40], next: 0 }
  view.snapshot.pages[0] = Page { id: 0, keys: [], next: 3 }
  view.scans[0].place = Place { page: 1, slot: 2 }
  expect faults_in(view) == ["has the separators of p2 out of order"]
}

test "broken links are found, even if they form a loop" {
  expect faults_with([Page { id: 0, keys: [10, 20], next: 3 }]) == ["links p0 to p3 instead of p1"]
  expect faults_with([Page { id: 3, keys: [50, 60, 70], next: 0 }])
    == ["links p3 to p0 instead of nothing"]
  last: PageId = each(2, 9)
  expect faults_with([Page { id: 2, keys: [30, 50, 80], children: [0, 1, 3, last] }])
    == ["links to p{last}, which is free or belongs elsewhere"]
}

fn faults_with_cursor(place: Place?) -> List<Text> {
  faults_in(View { ..sound_view(), scans: [Scan { name: "a", place }] })
}

test faults_with_cursor {
  Place { page: 1, slot: 1 } => ["has scan a at key 40 instead of key 30"]
  Place { page: 0, slot: 1 } => ["has scan a at key 20 instead of key 30"]
  Place { page: 0, slot: 2 } => ["has scan a at an empty slot instead of key 30"]
  Place { page: 2, slot: 0 } => ["has scan a at an empty slot instead of key 30"]
  Place { page: 9, slot: 0 } => ["has scan a at an empty slot instead of key 30"]
  none                       => ["has scan a at the end instead of key 30"]
}

test "a cursor that's left on a stale copy of its key is misplaced" {
  var view = sound_view()
  view.snapshot.pages.push(Page { id: 4, keys: [30] })
  view.scans[0].place = Place { page: 4, slot: 0 }
  expect faults_in(view)
    == ["keeps a page that nothing links to", "has scan a in p4, which isn't under the root"]
}

test "a cursor that's on its key isn't blamed for damage elsewhere in the tree" {
  expect faults_with([Page { id: 2, keys: [5, 30, 50], children: [9, 0, 1, 3] }])
    == ["links to p9, which is free or belongs elsewhere"]
}

test "a scan that's open, but missing from the view, is a fault" {
  expect faults_in(View { ..sound_view(), scans: [] }) == ["has no cursor for scan a"]
}

test "a tree with the right keys can still be out of balance" {
  expect faults_in(sound_view(), capacity: 5) == ["leaves p0 less than half full"]
  expect faults_with([Page { id: 4, keys: [1, 2] }]) == ["keeps a page that nothing links to"]

  var uneven = sound_view()
  uneven.snapshot.pages[2] = Page { id: 2, keys: [30], children: [0, 4] }
  uneven.snapshot.pages.push(Page { id: 4, keys: [50], children: [1, 3] })
  expect faults_in(uneven, capacity: 3) == ["has leaves at different depths"]
  expect faults_in(uneven, capacity: 4) == ["leaves p4 less than half full"]
}

test "a page that's over its capacity is a fault" {
  var view = sound_view()
  view.snapshot.pages[1] = Page { id: 1, keys: [30, 40, 50, 60, 70] }
  view.snapshot.pages[2] = Page { id: 2, keys: [30], children: [0, 1] }
  view.snapshot.pages[3] = none
  expect faults_in(view) == ["has too many keys in p1"]
}

test "a root that's left with one child is a fault" {
  var view = sound_view()
  view.snapshot.pages.push(Page { id: 4, keys: [], children: [2] })
  view.snapshot.root = 4
  expect faults_in(view) == ["keeps a root that has only one child"]
}

test "a merge is needless if the page, or a sibling beside it, has a key to spare" {
  before = sound_view()
  var after = copy before
  after.snapshot.pages[1] = none
  expect merge_fault(before, after, 10, 4) is none
  expect merge_fault(before, after, each(15, 30, 50), 4) == :needless_merge
}

test "merges may climb to the root, and free that too" {
  view = view_of(2, [1, 2, 3, 4, 5])
  expect pages_to_free(view, 1, 2) == 3
  expect pages_to_free(view, 3, 2) == 0
}

test "a merge of two branches is needless if one of them, or a sibling, has a child to spare" {
  // In both, the leaves [1] and [2] have to merge. The root's second child has 2 leaves, or 3.
  tight = view_of(2, [1, 2, 3, 4, 5])
  roomy = view_of(2, [1, 2, 3, 4, 5, 6])
  expect pages_to_free(roomy, 1, 2) == 1
  expect pages_to_free(roomy, 3, 2) == 1

  var after = copy roomy
  for freed in [1, 5] { after.snapshot.pages[freed] = none }
  expect merge_fault(roomy, after, 1, 2) == :needless_merge

  after = copy tight
  for freed in [1, 5, 6] { after.snapshot.pages[freed] = none }
  expect merge_fault(tight, after, 1, 2) is none
}
