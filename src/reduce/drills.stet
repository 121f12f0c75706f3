// Looks for a small example among drills, which are stock workloads of a few keys.
part of reduce

// The keys near the fault may be too few to split a page, or have a long history, or be far from
// its scan. So this tries a few keys of its own, and keeps the shortest example that they give.
fn Search.try_drills(edit self) -> Bool {
  var shortest: Int? = none
  for small in capacities_to_try(@best.capacity) {
    for key_count in min(small + 1, first_width)..=first_width {
      for drill in drills(key_count) {
        // It has to get as far as its first deletion, and beat the shortest so far.
        size = (shortest else drill.size + 1) - 1
        if size >= key_count + 2 and @try_example(small, drill.first_items(size)) {
          shortest = @best.operations.size
        }
      }
    }
  }

  shortest is not none
}

// Inserts the keys and deletes them all, with a scan on each one and each one deleted first.
fn drills(key_count: Size) -> List<List<Operation>> {
  keys = List.filled_by(key_count, at => at + 1)
  keys.flat_map(from => keys.map(first => {
    focused(keys.map(key => Operation.insert(key)) + [:open("a", from), :delete(first)], keys)
  }))
}
