// Rewrites lists of operations, to give candidates for an example. Nothing here runs a tree, so
// whether a candidate still shows its fault is for reduce.stet to find out.
import ./btree { Page }
import ./figure { Figure }
import ./model { Model }
import ./workload { Operation }

// Where to open a scan that has passed every key, so that it starts at the end.
const end_of_keys = Int.max_value()

// Opens each scan just before the last operation, at the place that it had come to. A scan that
// gets there by reading needs every key on the way, and a read for each.
pub fn with_scans_opened_late(operations: [Operation]) -> List<Operation> {
  earlier = operations[..operations.size - 1]
  earlier.filter(operation => operation is :insert(_) | :delete(_) | :find(_))
    + openings_before(operations, operations.size - 1)
    + operations.last_items(1)
}

// Opens the scans that the operation `at` finds open, each at the place that it had come to.
pub fn openings_before(operations: [Operation], at: Size) -> List<Operation> {
  var model = Model.new()
  for operation in operations[..at] { _ = model.apply(operation) }

  keys = distinct_keys(operations)
  model.scans.map((scan, bound) => {
    from = keys.first_where(key => key > bound.key or (key == bound.key and bound.is_inclusive))
    Operation.open(scan, from else end_of_keys)
  })
}

// Keeps the operations on scans and on the window's keys. Fewer keys fall into different pages, so
// this then deletes them all, which gives the fault more borrows and merges to show in.
pub fn focused(operations: [Operation], window: [Int]) -> List<Operation> {
  nearby = operations.filter(operation => match operation {
    :insert(key) | :delete(key) | :find(key) => window[0] <= key <= window[window.size - 1]
    :tree(_) | :restore | :open(_, _) | :next(_) | :close(_) => true
  })

  nearby + window.map(key => Operation.delete(key))
}

// Leaves out all that comes between the tree and the last `restore`. Only its scans outlast that.
pub fn last_part(operations: [Operation]) -> List<Operation> {
  at = operations.find_last_where(operation => operation is :restore) else return operations
  operations[..1] + openings_before(operations, at) + operations[at + 1..]
}

// Inserts the keys of any `tree` line, in place of that line.
pub fn with_tree_inserted(operations: [Operation]) -> List<Operation> {
  some(:tree(given)) = operations.first() else return operations
  given.keys().map(key => Operation.insert(key)) + operations[1..]
}

pub fn distinct_keys(operations: [Operation]) -> List<Int> {
  var keys = Set.of(operations.filter_map(operation => operation.key()))
  if operations.first() is some(:tree(given)) {
    for page in given.pages { keys.extend(page.keys) }
  }

  keys.keys().sorted()
}

pub fn with_sorted_insertions(operations: [Operation]) -> List<Operation> {
  var sorted = List<Operation>()
  for run in operations.chunks_by(operation => operation is :insert(_)) {
    if run[0] is :insert(_) {
      sorted.append(distinct_keys(run).map(key => Operation.insert(key)))
    } else {
      sorted.extend(run)
    }
  }

  sorted
}

// Numbers the keys from 1, in the same order.
pub fn renumbered(operations: [Operation]) -> List<Operation> {
  keys = distinct_keys(operations)
  operations.map(operation => match operation {
    :tree(given) => Operation.tree(Figure(given.pages.map(page => Page {
      ..page,
      keys: page.keys.map(key => rank(keys, key)),
    })))
    :insert(key) => :insert(rank(keys, key))
    :delete(key) => :delete(rank(keys, key))
    :find(key) => :find(rank(keys, key))
    :open(scan, from) => :open(scan, from.map(key => rank(keys, key)))
    :restore | :next(_) | :close(_) => operation
  })
}

fn rank(keys: [Int], key: Int) -> Int { keys.partition_point(other => other <= key) }
