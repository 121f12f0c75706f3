// Cuts down the `tree` line of an example that can't do without one.
part of reduce

// Leaves out the earlier parts of an exercise, if the last shows the goal without them.
fn Search.skip_to_part(edit self) {
  if @best.operations.has(:restore) { _ = @try_operations(last_part(@best.operations)) }
}

// Cuts down an example that begins with a tree, and keeps that line.
fn Search.cut_down_keeping_tree(edit self) {
  @skip_to_last()
  @drop_runs()
  @scale_down()
  @thin_out()
  loop {
    size = @best.operations.size
    @drop_runs()
    if @best.operations.size == size { return }
  }
}

// Starts from the pages that the last operation found, in place of all that led to them.
fn Search.skip_to_last(edit self) {
  operations = @best.operations
  if operations.size <= 2 { return }
  var comparison = Comparison(Setup { capacity: @best.capacity, mistake: @mistake })
  for operation in operations[..operations.size - 1] { _ = comparison.apply(operation) }

  // A search changes nothing, but the trees are rebuilt for it if they need to be, and judged.
  if comparison.apply(:find(0)).verdict is :faulty(_) { return }
  view = comparison.view(@goal.side)
  whole = trimmed(view, view.snapshot.root, focus_of(operations), page => entry_count(page))
  _ = @try_operations(
    [Operation.tree(whole)]
      + openings_before(operations, operations.size - 1)
      + operations.last_items(1)
  )
}

// Tries the lowest trees first, each made from a few of the levels on the way to the last key.
fn Search.scale_down(edit self) {
  :tree(given) = @best.operations[0] else return
  view = given.view()
  upward = path_to(view, 0, focus_of(@best.operations).key).reversed()
  for height in 0..upward.size {
    for level in height..upward.size {
      if @try_scaled(view, upward[level], height, has_lost_levels: level > height) { return }
    }
  }
}

// The root gets the fewest children first, since it may take a merge of its last two to show a
// fault. A leaf that stands for a subtree has no key to spare, so a deletion climbs past it.
fn Search.try_scaled(
  edit self,
  view: View,
  top: PageId,
  height: Int,
  has_lost_levels: Bool,
) -> Bool {
  Example { capacity, operations } = copy @best
  for small in capacities_to_try(capacity) {
    for width in [2, 3, small + 1] {
      candidate = trimmed(view, top, focus_of(operations), page => {
        if page.is_leaf() and has_lost_levels { return fewest_entries(page, small) }
        count = scaled_count(page, capacity, small)
        if page.id == top { min(count, width) } else { count }
      }, height)

      if @try_example(small, [Operation.tree(candidate)] + operations[1..]) { return true }
    }
  }

  false
}

// Leaves each page as few entries to spare as it can. Trimming a page renumbers only those after
// it.
fn Search.thin_out(edit self) {
  var id = 0
  while @best.operations[0] is :tree(given) and id < given.pages.size {
    Example { capacity, operations } = copy @best
    view = given.view()
    fewest = if id == 0 { 2 } else { fewest_entries(view.page(id), capacity) }
    for count in fewest..min(fewest + 2, entry_count(view.page(id))) {
      candidate = trimmed(view, 0, focus_of(operations), page => if page.id == id {
        count
      } else {
        entry_count(page)
      })

      if @try_operations([Operation.tree(candidate)] + operations[1..]) { break }
    }

    id += 1
  }
}

fn focus_of(operations: [Operation]) -> Focus {
  keys = operations.filter_map(operation => operation.key())
  Focus { key: keys.last() else 0, others: keys }
}
