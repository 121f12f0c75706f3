import ./helpers { SmallCapacity, figure_of, random_tree }

fn trimmed_to_two(key: Int, others: [Int]) -> Text {
  view = figure_of("<[1 2 3] 4 [4 5 6] 7 [7 8 9] 10 [10 11 12]>").view()
  "{trimmed(view, 0, Focus { key, others }, _ => 2)}"
}

test "a page keeps the entries that the keys lead to, and then the nearest" {
  expect trimmed_to_two(8, []) == "<[5 6] 7 [7 8]>"
  expect trimmed_to_two(1, [12]) == "<[1 3] 10 [10 12]>"
}

test "a subtree that's scaled to smaller pages is sound, and still has the key" (
  capacity: SmallCapacity,
  extra: SmallCapacity,
  seed: u32,
) {
  large = capacity + extra - 2
  given = figure_of(random_tree(seed, large, height: 2))
  keys = given.keys()
  key = keys[seed % keys.size]
  for top in path_to(given.view(), 0, key) {
    small = trimmed(
      given.view(),
      top,
      Focus { key, others: [] },
      page => scaled_count(page, large, capacity),
      height: seed % 3,
    )
    expect small.fault(capacity) is none and small.keys().has(key)
  }
}
