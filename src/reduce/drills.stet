// Looks for a small example among drills, which are stock workloads of a few keys.
part of reduce

// The keys near the fault may be too few to split a page, or have a long history, or be far from
// its scan. So this tries a few keys of its own, and keeps the shortest example that they give.
fn Search.try_drills(edit self) -> Bool {
  var is_found = false
  for small in capacities_to_try(@best.capacity) {
    // It takes one key more than a page holds to split it. Large pages just get the most keys.
    for key_count in min(small + 1, few_keys)..=few_keys {
      for drill in drills(key_count) {
        // Once one has shown the goal, the rest are only run as far as would beat it.
        candidate = if is_found { drill.first_items(@best.operations.size - 1) } else { drill[..] }
        has_deletion = candidate.any(operation => operation is :delete(_))
        if has_deletion and @try_example(small, candidate) { is_found = true }
      }
    }
  }

  is_found
}

// Inserts the keys and deletes them all, with a scan on each one and each one deleted first.
fn drills(key_count: Size) -> List<List<Operation>> {
  keys = List.filled_by(key_count, at => at + 1)
  keys.flat_map(from => keys.map(first => {
    focused(keys.map(key => Operation.insert(key)) + [:open("a", from), :delete(first)], keys)
  }))
}
