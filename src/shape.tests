import ./helpers { view_of }

test "page numbers don't count" {
  reused = view_of(2, [7, 8, 9, 1, 2, 3], deleted: [1, 2, 3])
  expect compare(view_of(2, [7, 8, 9]), view_of(2, [7, 8, 9])) is none
  expect reused.snapshot != view_of(2, [7, 8, 9]).snapshot
  expect compare(reused, view_of(2, [7, 8, 9])) is none
}

test "each kind of difference is named" {
  expect compare(view_of(4, [1, 2, 3, 4]), view_of(4, [1, 2, 3, 4, 5], deleted: [5])) == :height
  expect compare(view_of(4, [1, 2, 3, 4, 5, 6]), view_of(4, [6, 5, 4, 3, 2, 1])) == :leaves
  expect compare(
    view_of(4, [1, 2, 4, 5, 6, 7], deleted: [4, 7]),
    view_of(4, [1, 2, 5, 6, 7], deleted: [7]),
  ) == :separators

  // The root p6 is over p2 and p5, which have two leaves and three. This moves one leaf across.
  view = view_of(2, [1, 2, 3, 4, 5, 6])
  var regrouped = copy view
  regrouped.snapshot.pages[6] = btree.Page { id: 6, keys: [4], children: [2, 5] }
  regrouped.snapshot.pages[2] = btree.Page { id: 2, keys: [2, 3], children: [0, 1, 3] }
  regrouped.snapshot.pages[5] = btree.Page { id: 5, keys: [5], children: [4, 7] }
  expect compare(view, regrouped) == :branches
}
