// Looks for a small example among the workload's own operations.
part of reduce

// Tries just the keys near the last one, in a window that widens. A fault is usually local, and a
// small tree is far quicker to replay than a large one with a few operations dropped. It gives up
// at a candidate of more than `max_size` operations, if there's such a limit.
fn Search.try_zooming_in(edit self, whole: [Operation], max_size: Int?) -> Bool {
  operations = with_scans_opened_late(whole)
  keys = distinct_keys(operations)
  last = operations.filter_map(operation => operation.key()).last() else return false
  center = keys.partition_point(key => key < last)
  capacities = capacities_to_try(@best.capacity)

  var width = few_keys
  loop {
    window = keys[max(min(center - width / 2, keys.size - width), 0)..].first_items(width)
    candidate = focused(operations, window)
    if max_size is some(limit) and candidate.size > limit { return false }
    if capacities.any(small => @try_example(small, candidate)) { return true }
    if width >= keys.size { return false }
    width *= 2
  }
}
