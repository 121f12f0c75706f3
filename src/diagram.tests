import ./helpers { figure_of, view_of }

test "matching pages line up, and the others are starred" {
  expect draw(view_of(2, [1, 2, 3, 4, 5]), view_of(2, [5, 1, 4, 3, 2])) == """
       old tree             new tree
    *  p6 <3>               p2 <2 4>
    *  ├─ p2 <2>            │
       │  ├─ p0 [1] → p1    ├─ p0 [1] → p3
    *  │  └─ p1 [2] → p3    ├─ p3 [2 3] → p1
    *  └─ p5 <4>            │
    *     ├─ p3 [3] → p4    │
          └─ p4 [4 5]       └─ p1 [4 5]
    """
}

test "cursors and damage are drawn" {
  sound = View {
    ..view_of(4, [1, 2, 3, 4, 5]),
    scans: [Scan { name: "a", place: Place { page: 1, slot: 1 } }, Scan { name: "b", place: none }],
  }

  var damaged = copy sound
  damaged.snapshot.pages[1] = none
  damaged.snapshot.pages[2] = Page { id: 2, keys: [3, 9], children: [0, 1, 2] }
  expect draw(sound, damaged) == """
       old tree                        new tree
    *  p2 <3>                          p2 <3 9>
    *  ├─ p0 [1 2] → p1                ├─ p0 [1 2] → p1 (free)
    *  └─ p1 [3 a▸4 5]                 ├─ p1 (free)
    *                                  └─ p2 (again)
    *  scan a at key 4 (p1, slot 1)    scan a at an empty slot (p1, slot 1)
       scan b at the end               scan b at the end
    """
}

test "a leaf that links to the wrong one is starred, and isn't folded away" {
  sound = view_of(4, List.filled_by(400, i => i))
  var damaged = copy sound
  for edit slot in damaged.snapshot.pages {
    if edit slot is some(page) and page.keys == [200, 201] { page.next = 0 }
  }

  expect draw(sound, damaged)
    .lines()
    .any(line => line.starts_with("*") and line.contains("[200 201]"))
}

test "a branch isn't matched with one on another level that has the same separators" {
  // The root p6 <3> is over p2 <2> and p5 <4>. A stale separator can repeat the one below it.
  sound = view_of(2, [1, 2, 3, 4, 5])
  var damaged = copy sound
  damaged.snapshot.pages[6] = Page { id: 6, keys: [2], children: [2, 5] }
  starred = draw(sound, damaged).lines().filter(line => line.starts_with("*"))
  expect starred.map(line => line.words().list().join(" ")) == ["* p6 <3> p6 <2>"]
}

test "whichever link or separator is changed, just that page is starred, beside its twin" {
  sound = view_of(2, [1, 2, 3, 4, 5, 6, 7, 8, 9])
  id: PageId = each(0..16)
  other: PageId? = if each(false, true) { each(0..16) } else { none }
  if not sound.is_in_use(id) { return }

  var page = copy sound.page(id)
  if page.is_leaf() { page.next = other } else { page.keys[0] = other else -1 }
  var damaged = copy sound
  damaged.snapshot.pages[id] = page

  starred = draw(sound, damaged).lines().filter(line => line.starts_with("*"))
  own_lines = starred.map(line => line.count("p{id} [") + line.count("p{id} <"))
  expect own_lines == if damaged == sound { [] } else { [2] }
}

test "a long run of matching pages is shortened, and no difference is" {
  keys = List.filled_by(400, i => 2 * i)
  drawn = draw(view_of(4, keys), view_of(4, keys + [401]))
  expect drawn.count("matching lines") == 2 and drawn.count("*") == 1
  expect drawn.contains("[400 401 402]") and drawn.lines().size == 28
}

// A tree that has just this many pages, and one that's been freed. Diagrams don't mind its faults.
fn view_with_pages(count: Size) -> View {
  leaves = List.filled_by(count - 1, at => "[{at}]")
  var view = figure_of(if count == 1 { "[]" } else { "<{leaves.join(" 0 ")}>" }).view()
  view.snapshot.pages.push(none)
  view
}

test "every page and scan is drawn if neither tree has more than 60 pages" {
  count: Size = each(1..=60)
  scans = List.filled_by(each(0, 20), at => Scan { name: "s{at}", place: none })
  views = [count, each(count, 30, 60)].map(pages => View { ..view_with_pages(pages), scans })
  drawn = draw(views[0], views[1])
  for id in 0..60 {
    expect drawn.count("p{id} [") + drawn.count("p{id} <")
      == views.count(view => view.is_in_use(id))
  }

  expect drawn.count("at the end") == 2 * scans.size and not drawn.contains("matching lines")
}

test "a diagram folds if either tree has more than 60 pages" {
  (left, right) = each((61, 61), (60, 61), (61, 60), (30, 61))
  expect draw(view_with_pages(left), view_with_pages(right)).count("matching lines") == 1
}
