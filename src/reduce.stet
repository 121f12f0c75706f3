// Cuts a workload that shows a fault down to one that fits on a blackboard.
import ./btree { Capacity, Page }
import ./comparison { Comparison, Finding }
import ./fault { Symptom }
import ./figure { Figure }
import ./mistake { Mistake }
import ./model { Model }
import ./subject { Setup, Side }
import ./workload { Operation, track_scans }

// An example is easier to follow with small pages, so these are tried first, in this order.
const classroom_capacities: List<Capacity> = [4, 3, 2]

// How many keys to zoom in on at first. It's enough to split a page of any of those sizes.
const first_width = 6

// Trying every pair takes a replay for each, so that's left until an example is this short.
const max_size_for_pairs = 16

// What an example has to show. The keys and pages in it needn't be those of the first fault.
pub data Goal { side: Side, symptom: Symptom }

pub fn goal_of(finding: Finding) -> Goal {
  Goal { side: finding.side, symptom: finding.fault.symptom() }
}

pub data Example { capacity: Capacity, operations: List<Operation> }

// `best` always shows the goal, at its last operation.
type Search { goal: Goal, mistake: Mistake?, best: Example }

// `operations` has to show the goal for the first time at its end. So does the result, and it
// doesn't show it at all without any one of its operations.
pub fn reduce(setup: Setup, operations: [Operation], goal: Goal) -> Example {
  var search = Search {
    goal,
    mistake: setup.mistake,
    best: Example { capacity: setup.capacity, operations },
  }

  search.shrink()

  // Dropping an insertion shifts every later split, so shrinking can get stuck. Zooming in on the
  // result gives it a new start.
  loop {
    var again = copy search
    again.shrink()
    if again.best.operations.size >= search.best.operations.size { break }
    search = again
  }

  _ = search.try_operations(renumbered(search.best.operations))
  search.best
}

fn Search.shrink(edit self) {
  @zoom_in()
  loop {
    size = @best.operations.size
    _ = @try_operations(with_sorted_insertions(@best.operations))
    @drop_runs()
    @drop_keys()
    if @best.operations.size == size and size <= max_size_for_pairs { @drop_pair() }
    if @best.operations.size == size { return }
  }
}

// Keeps the candidate if it shows the goal, as far as the first operation that does. An operation
// on a scan that has lost its `open`, or an `open` that has lost the `close` before it, is left
// out.
fn Search.try_example(edit self, capacity: Capacity, operations: [Operation]) -> Bool {
  var comparison = Comparison(Setup { capacity, mistake: @mistake })
  var done = List<Operation>(), open_scans = Set<Text>()
  for operation in operations {
    if track_scans(edit open_scans, operation) is not none { continue }
    done.push(operation)
    :faulty(findings) = comparison.apply(operation).verdict else continue
    if findings.any(finding => goal_of(finding) == @goal) {
      @best = Example { capacity, operations: done }
      return true
    }
  }

  false
}

fn Search.try_operations(edit self, operations: [Operation]) -> Bool {
  @try_example(@best.capacity, operations)
}

// Tries just the keys near the last one, in a window that widens. A fault is usually local, and a
// small tree is far quicker to replay than a large one with a few operations dropped.
fn Search.zoom_in(edit self) {
  capacity = @best.capacity
  operations = with_scans_opened_late(@best.operations)
  keys = distinct_keys(operations)
  last = operations.filter_map(operation => operation.key()).last() else return
  center = keys.partition_point(key => key < last)
  capacities = if capacity > classroom_capacities[0] {
    classroom_capacities + [capacity]
  } else {
    [capacity]
  }

  var width = first_width
  loop {
    window = keys[max(min(center - width / 2, keys.size - width), 0)..].first_items(width)
    candidate = focused(operations, window)
    if capacities.any(small => @try_example(small, candidate)) or width >= keys.size { return }
    width *= 2
  }
}

// Opens each scan just before the last operation, at the place that it had come to. A scan that
// gets there by reading needs every key on the way, and a read for each.
fn with_scans_opened_late(operations: [Operation]) -> List<Operation> {
  earlier = operations[..operations.size - 1]
  var model = Model.new()
  for operation in earlier { _ = model.apply(operation) }

  keys = distinct_keys(operations)
  openings = model.scans.map((scan, bound) => {
    from = keys.first_where(key => key > bound.key or (key == bound.key and bound.is_inclusive))
    Operation.open(scan, from else Int.max_value())
  })

  earlier.filter(operation => operation is :tree(_) | :insert(_) | :delete(_) | :find(_))
    + openings
    + operations.last_items(1)
}

// Keeps the operations on scans and on the window's keys. Fewer keys fall into different pages, so
// this then deletes them all, which gives the fault more borrows and merges to show in.
fn focused(operations: [Operation], window: [Int]) -> List<Operation> {
  nearby = operations.filter(operation => match operation {
    :insert(key) | :delete(key) | :find(key) => window[0] <= key <= window[window.size - 1]
    :tree(_) | :open(_, _) | :next(_) | :close(_) => true
  })

  nearby + window.map(key => Operation.delete(key))
}

// Drops runs of operations, first long ones and then shorter ones, down to one at a time.
fn Search.drop_runs(edit self) {
  var length = @best.operations.size
  while length > 1 {
    length = length.ceil_div(2)
    var at = 0
    while at < @best.operations.size {
      var rest = copy @best.operations
      rest.remove_range(at, min(at + length, rest.size))
      if not @try_operations(rest) { at += length }
    }
  }
}

// A key's insertion and its deletion can often go together, when neither can go alone.
fn Search.drop_keys(edit self) {
  for key in distinct_keys(@best.operations) {
    _ = @try_operations(@best.operations.filter(operation => operation.key() != key))
  }
}

// Two insertions can fill a leaf that the fault doesn't need, when dropping one would shift a
// split.
fn Search.drop_pair(edit self) {
  size = @best.operations.size
  for second in 1..size {
    for first in 0..second {
      var rest = copy @best.operations
      rest.remove(second)
      rest.remove(first)
      if @try_operations(rest) { return }
    }
  }
}

fn distinct_keys(operations: [Operation]) -> List<Int> {
  var keys = Set.of(operations.filter_map(operation => operation.key()))
  if operations.first() is some(:tree(given)) {
    for page in given.pages { keys.extend(page.keys) }
  }

  keys.keys().sorted()
}

fn with_sorted_insertions(operations: [Operation]) -> List<Operation> {
  var sorted = List<Operation>()
  for run in operations.chunks_by(operation => operation is :insert(_)) {
    if run[0] is :insert(_) {
      sorted.append(distinct_keys(run).map(key => Operation.insert(key)))
    } else {
      sorted.extend(run)
    }
  }

  sorted
}

// Numbers the keys from 1, in the same order.
fn renumbered(operations: [Operation]) -> List<Operation> {
  keys = distinct_keys(operations)
  operations.map(operation => match operation {
    :tree(given) => Operation.tree(Figure(given.pages.map(page => Page {
      ..page,
      keys: page.keys.map(key => rank(keys, key)),
    })))
    :insert(key) => :insert(rank(keys, key))
    :delete(key) => :delete(rank(keys, key))
    :find(key) => :find(rank(keys, key))
    :open(scan, from) => :open(scan, from.map(key => rank(keys, key)))
    :next(_) | :close(_) => operation
  })
}

fn rank(keys: [Int], key: Int) -> Int { keys.partition_point(other => other <= key) }
