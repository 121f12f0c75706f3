// How two trees with the same keys differ in shape. Page numbers are no part of a shape.
import ./btree { PageId }
import ./view { View }

// From the largest kind of difference to the smallest.
pub table Difference | text: Str {
  height             | "the trees have different heights"
  leaves             | "the leaves divide the keys differently"
  branches           | "the branches group the same leaves differently"
  separators         | "only the separators differ"
}

// Returns the largest difference. Neither tree may have a visible fault.
pub fn compare(a: View, b: View) -> Difference? {
  a_levels = levels(a)
  b_levels = levels(b)
  if a_levels.size != b_levels.size { return :height }

  for depth in reverse 0..a_levels.size {
    if sizes(a, a_levels[depth]) != sizes(b, b_levels[depth]) {
      return if depth == a_levels.size - 1 { :leaves } else { :branches }
    }
  }

  for depth, level in a_levels {
    for at, id in level {
      if a.page(id).keys != b.page(b_levels[depth][at]).keys { return :separators }
    }
  }

  none
}

fn levels(view: View) -> List<List<PageId>> {
  var found = List<List<PageId>>(), level: List<PageId> = [view.snapshot.root]
  while not level.is_empty() {
    var below = List<PageId>()
    for id in level { below.extend(view.page(id).children) }
    found.push(replace(edit level, below))
  }

  found
}

fn sizes(view: View, level: [PageId]) -> List<Int> { level.map(id => view.page(id).keys.size) }
