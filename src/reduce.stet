// Cuts a workload that shows a fault down to one that fits on a blackboard.
import ./btree { Capacity, Page, PageId }
import ./comparison { Comparison, Finding }
import ./fault { Symptom }
import ./figure { Figure }
import ./mistake { Mistake }
import ./model { Model }
import ./subject { Setup, Side }
import ./trim { Focus, entry_count, fewest_entries, path_to, scaled_count, trimmed }
import ./view { View }
import ./workload { Operation, track_scans }

// An example is easier to follow with small pages, so these are tried first, in this order.
const classroom_capacities: List<Capacity> = [4, 3, 2]

// How many keys to zoom in on at first. It's enough to split a page of any of those sizes.
const first_width = 6

// Trying every pair takes a replay for each, so that's left until an example is this short.
const max_size_for_pairs = 16

// An example needs no `tree` line if there's one without it that has at most this many operations.
const short_size = 10

// The longest candidate that's quick to cut down, which replays and judges it many times over. It's
// enough to insert and delete 48 keys.
const quick_size = 128

// What an example has to show. The keys and pages in it needn't be those of the first fault.
pub data Goal { side: Side, symptom: Symptom }

pub fn goal_of(finding: Finding) -> Goal {
  Goal { side: finding.side, symptom: finding.fault.symptom() }
}

pub data Example { capacity: Capacity, operations: List<Operation> }

// `best` always shows the goal, at its last operation.
type Search { goal: Goal, mistake: Mistake?, best: Example }

// `operations` has to show the goal for the first time at its end. So does the result, and it
// doesn't show it at all without any one of its operations.
pub fn reduce(
  setup: Setup,
  operations: [Operation],
  goal: Goal,
  short: Int = short_size,
) -> Example {
  var search = Search {
    goal,
    mistake: setup.mistake,
    best: Example { capacity: setup.capacity, operations },
  }

  if operations[0] is :tree(given) {
    if not search.try_without_tree(given, short) {
      search.skip_to_part()
      search.shrink_tree()
    }
  } else {
    search.shrink_fully()
  }

  _ = search.try_operations(renumbered(search.best.operations))
  search.best
}

// Dropping an insertion shifts every later split, so shrinking can get stuck. Zooming in on the
// result gives it a new start.
fn Search.shrink_fully(edit self) {
  @shrink()
  loop {
    var again = copy self
    again.shrink()
    if again.best.operations.size >= @best.operations.size { return }
    self = again
  }
}

fn Search.shrink(edit self) {
  // A long replay is the last resort, for a fault that a few keys can't show.
  _ = @zoom_in(@best.operations, quick_size) or @try_drills() or @zoom_in(@best.operations)
  loop {
    size = @best.operations.size
    _ = @try_operations(with_sorted_insertions(@best.operations))
    @drop_runs()
    @drop_keys()
    if @best.operations.size == size and size <= max_size_for_pairs { @drop_pair() }
    if @best.operations.size == size { return }
  }
}

// Keeps the candidate if it shows the goal, as far as the first operation that does. An operation
// on a scan that has lost its `open`, or an `open` that has lost the `close` before it, is left
// out.
fn Search.try_example(edit self, capacity: Capacity, operations: [Operation]) -> Bool {
  // Such an example would be refused when it's run.
  if operations.first() is some(:tree(given)) {
    if given.fault(capacity) is not none { return false }
  } else if operations.has(:restore) {
    return false
  }

  var comparison = Comparison(Setup { capacity, mistake: @mistake })
  var done = List<Operation>(), open_scans = Set<Text>()
  for operation in operations {
    if track_scans(edit open_scans, operation) is not none { continue }
    done.push(operation)
    :faulty(findings) = comparison.apply(operation).verdict else continue
    if findings.any(finding => goal_of(finding) == @goal) {
      @best = Example { capacity, operations: done }
      return true
    }
  }

  false
}

fn Search.try_operations(edit self, operations: [Operation]) -> Bool {
  @try_example(@best.capacity, operations)
}

// Tries just the keys near the last one, in a window that widens. A fault is usually local, and a
// small tree is far quicker to replay than a large one with a few operations dropped. It gives up
// at a candidate of more than `max_size` operations.
fn Search.zoom_in(edit self, whole: [Operation], max_size: Int = Int.max_value()) -> Bool {
  operations = with_scans_opened_late(whole)
  keys = distinct_keys(operations)
  last = operations.filter_map(operation => operation.key()).last() else return false
  center = keys.partition_point(key => key < last)
  capacities = capacities_to_try(@best.capacity)

  var width = first_width
  loop {
    window = keys[max(min(center - width / 2, keys.size - width), 0)..].first_items(width)
    candidate = focused(operations, window)
    if candidate.size > max_size { return false }
    if capacities.any(small => @try_example(small, candidate)) { return true }
    if width >= keys.size { return false }
    width *= 2
  }
}

fn capacities_to_try(capacity: Capacity) -> List<Capacity> {
  if capacity > classroom_capacities[0] { classroom_capacities + [capacity] } else { [capacity] }
}

// Opens each scan just before the last operation, at the place that it had come to. A scan that
// gets there by reading needs every key on the way, and a read for each.
fn with_scans_opened_late(operations: [Operation]) -> List<Operation> {
  earlier = operations[..operations.size - 1]
  earlier.filter(operation => operation is :insert(_) | :delete(_) | :find(_))
    + openings_before(operations, operations.size - 1)
    + operations.last_items(1)
}

// Opens the scans that the operation `at` finds open, each at the place that it had come to.
fn openings_before(operations: [Operation], at: Size) -> List<Operation> {
  var model = Model.new()
  for operation in operations[..at] { _ = model.apply(operation) }

  keys = distinct_keys(operations)
  model.scans.map((scan, bound) => {
    from = keys.first_where(key => key > bound.key or (key == bound.key and bound.is_inclusive))
    Operation.open(scan, from else Int.max_value())
  })
}

// Keeps the operations on scans and on the window's keys. Fewer keys fall into different pages, so
// this then deletes them all, which gives the fault more borrows and merges to show in.
fn focused(operations: [Operation], window: [Int]) -> List<Operation> {
  nearby = operations.filter(operation => match operation {
    :insert(key) | :delete(key) | :find(key) => window[0] <= key <= window[window.size - 1]
    :tree(_) | :restore | :open(_, _) | :next(_) | :close(_) => true
  })

  nearby + window.map(key => Operation.delete(key))
}

// Drops runs of operations, first long ones and then shorter ones, down to one at a time.
fn Search.drop_runs(edit self) {
  var length = @best.operations.size
  while length > 1 {
    length = length.ceil_div(2)
    var at = 0
    while at < @best.operations.size {
      var rest = copy @best.operations
      rest.remove_range(at, min(at + length, rest.size))
      if not @try_operations(rest) { at += length }
    }
  }
}

// A key's insertion and its deletion can often go together, when neither can go alone.
fn Search.drop_keys(edit self) {
  for key in distinct_keys(@best.operations) {
    _ = @try_operations(@best.operations.filter(operation => operation.key() != key))
  }
}

// Two insertions can fill a leaf that the fault doesn't need, when dropping one would shift a
// split.
fn Search.drop_pair(edit self) {
  size = @best.operations.size
  for second in 1..size {
    for first in 0..second {
      var rest = copy @best.operations
      rest.remove(second)
      rest.remove(first)
      if @try_operations(rest) { return }
    }
  }
}

// Leaves out all that comes between the tree and the last `restore`. Only its scans outlast that.
fn last_part(operations: [Operation]) -> List<Operation> {
  at = operations.find_last_where(operation => operation is :restore) else return operations
  operations[..1] + openings_before(operations, at) + operations[at + 1..]
}

fn Search.skip_to_part(edit self) {
  if @best.operations.has(:restore) { _ = @try_operations(last_part(@best.operations)) }
}

// Looks for an example that inserts its keys, and keeps it if it has at most `short` operations.
fn Search.try_without_tree(edit self, given: Figure, short: Int) -> Bool {
  inserted = given.keys().map(key => Operation.insert(key)) + last_part(@best.operations)[1..]
  var nearby = copy self, drill = copy self
  if not inserted.is_empty()
      and nearby.zoom_in(inserted, quick_size)
      and @try_short(nearby, short) {
    return true
  }

  drill.try_drills() and @try_short(drill, short)
}

fn Search.try_short(edit self, take other: Search, short: Int) -> Bool {
  other.shrink_fully()
  if other.best.operations.size > short { return false }
  self = other
  true
}

// The keys near the fault may be too few to split a page, or have a long history, or be far from
// its scan. So this tries a few keys of its own, and keeps the shortest example that they give.
fn Search.try_drills(edit self) -> Bool {
  var shortest: Int? = none
  for small in capacities_to_try(@best.capacity) {
    for key_count in min(small + 1, first_width)..=first_width {
      for drill in drills(key_count) {
        // It has to get as far as its first deletion, and beat the shortest so far.
        size = (shortest else drill.size + 1) - 1
        if size >= key_count + 2 and @try_example(small, drill.first_items(size)) {
          shortest = @best.operations.size
        }
      }
    }
  }

  shortest is not none
}

// Inserts the keys and deletes them all, with a scan on each one and each one deleted first.
fn drills(key_count: Size) -> List<List<Operation>> {
  keys = List.filled_by(key_count, at => at + 1)
  keys.flat_map(from => keys.map(first => {
    focused(keys.map(key => Operation.insert(key)) + [:open("a", from), :delete(first)], keys)
  }))
}

// Cuts down an example that begins with a tree, and keeps that line.
fn Search.shrink_tree(edit self) {
  @skip_to_last()
  @drop_runs()
  @scale_down()
  @thin_out()
  loop {
    size = @best.operations.size
    @drop_runs()
    if @best.operations.size == size { return }
  }
}

// Starts from the pages that the last operation found, in place of all that led to them.
fn Search.skip_to_last(edit self) {
  operations = @best.operations
  if operations.size <= 2 { return }
  var comparison = Comparison(Setup { capacity: @best.capacity, mistake: @mistake })
  for operation in operations[..operations.size - 1] { _ = comparison.apply(operation) }

  // A search changes nothing, but the trees are rebuilt for it if they need to be, and judged.
  if comparison.apply(:find(0)).verdict is :faulty(_) { return }
  view = comparison.view(@goal.side)
  whole = trimmed(view, view.snapshot.root, focus_of(operations), page => entry_count(page))
  _ = @try_operations(
    [Operation.tree(whole)]
      + openings_before(operations, operations.size - 1)
      + operations.last_items(1)
  )
}

// Tries the lowest trees first, each made from a few of the levels on the way to the last key.
fn Search.scale_down(edit self) {
  :tree(given) = @best.operations[0] else return
  view = given.view()
  upward = path_to(view, 0, focus_of(@best.operations).key).reversed()
  for height in 0..upward.size {
    for level in height..upward.size {
      if @try_scaled(view, upward[level], height, has_lost_levels: level > height) { return }
    }
  }
}

// The root gets the fewest children first, since it may take a merge of its last two to show a
// fault. A leaf that stands for a subtree has no key to spare, so a deletion climbs past it.
fn Search.try_scaled(
  edit self,
  view: View,
  top: PageId,
  height: Int,
  has_lost_levels: Bool,
) -> Bool {
  Example { capacity, operations } = copy @best
  for small in capacities_to_try(capacity) {
    for width in [2, 3, small + 1] {
      candidate = trimmed(view, top, focus_of(operations), page => {
        if page.is_leaf() and has_lost_levels { return fewest_entries(page, small) }
        count = scaled_count(page, capacity, small)
        if page.id == top { min(count, width) } else { count }
      }, height)

      if @try_example(small, [Operation.tree(candidate)] + operations[1..]) { return true }
    }
  }

  false
}

// Leaves each page as few entries to spare as it can. Trimming a page renumbers only those after
// it.
fn Search.thin_out(edit self) {
  var id = 0
  while @best.operations[0] is :tree(given) and id < given.pages.size {
    Example { capacity, operations } = copy @best
    view = given.view()
    fewest = if id == 0 { 2 } else { fewest_entries(view.page(id), capacity) }
    for count in fewest..min(fewest + 2, entry_count(view.page(id))) {
      candidate = trimmed(view, 0, focus_of(operations), page => if page.id == id {
        count
      } else {
        entry_count(page)
      })

      if @try_operations([Operation.tree(candidate)] + operations[1..]) { break }
    }

    id += 1
  }
}

fn focus_of(operations: [Operation]) -> Focus {
  keys = operations.filter_map(operation => operation.key())
  Focus { key: keys.last() else 0, others: keys }
}

fn distinct_keys(operations: [Operation]) -> List<Int> {
  var keys = Set.of(operations.filter_map(operation => operation.key()))
  if operations.first() is some(:tree(given)) {
    for page in given.pages { keys.extend(page.keys) }
  }

  keys.keys().sorted()
}

fn with_sorted_insertions(operations: [Operation]) -> List<Operation> {
  var sorted = List<Operation>()
  for run in operations.chunks_by(operation => operation is :insert(_)) {
    if run[0] is :insert(_) {
      sorted.append(distinct_keys(run).map(key => Operation.insert(key)))
    } else {
      sorted.extend(run)
    }
  }

  sorted
}

// Numbers the keys from 1, in the same order.
fn renumbered(operations: [Operation]) -> List<Operation> {
  keys = distinct_keys(operations)
  operations.map(operation => match operation {
    :tree(given) => Operation.tree(Figure(given.pages.map(page => Page {
      ..page,
      keys: page.keys.map(key => rank(keys, key)),
    })))
    :insert(key) => :insert(rank(keys, key))
    :delete(key) => :delete(rank(keys, key))
    :find(key) => :find(rank(keys, key))
    :open(scan, from) => :open(scan, from.map(key => rank(keys, key)))
    :restore | :next(_) | :close(_) => operation
  })
}

fn rank(keys: [Int], key: Int) -> Int { keys.partition_point(other => other <= key) }
