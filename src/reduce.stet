// Cuts a workload that shows a fault down to one that fits on a blackboard.
//
// This file chooses what to try, and drops operations that aren't needed. Its parts find a small
// workload to start from, or cut down a `tree` line.
part reduce/zoom, reduce/drills, reduce/tree

import ./btree { Capacity, PageId }
import ./comparison { Comparison, Finding }
import ./fault { Symptom }
import ./mistake { Mistake }
import ./rewrite {
  distinct_keys, focused, last_part, openings_before, renumbered, with_scans_opened_late,
  with_sorted_insertions, with_tree_inserted,
}
import ./subject { Setup, Side }
import ./trim { Focus, entry_count, fewest_entries, path_to, scaled_count, trimmed }
import ./view { View }
import ./workload { Operation, track_scans }

// An example is easier to follow with small pages, so these are tried first, in this order.
const classroom_capacities: List<Capacity> = [4, 3, 2]

// How many keys a small workload starts with. It's enough to split a page of any of those sizes.
const few_keys = 6

// Trying every pair takes a replay for each, so that's left until an example is this short.
const max_size_for_pairs = 16

// An example needs no `tree` line if there's one without it that has at most this many operations.
const short_size = 10

// The longest candidate that's quick to cut down, which replays and judges it many times over. It's
// enough to insert and delete 48 keys.
const quick_size = 128

// What an example has to show. The keys and pages in it needn't be those of the first fault.
pub data Goal { side: Side, symptom: Symptom }

pub fn goal_of(finding: Finding) -> Goal {
  Goal { side: finding.side, symptom: finding.fault.symptom() }
}

pub data Example { capacity: Capacity, operations: List<Operation> }

// `best` always shows the goal, at its last operation. A method whose name begins with `try`
// returns whether it has replaced `best`.
type Search { goal: Goal, mistake: Mistake?, best: Example }

// `operations` has to show the goal for the first time at its end. So does the result, and it
// doesn't show it at all without any one of its operations.
//
// Only tests pass `max_without_tree`. Every planted mistake has a short example with no `tree`
// line, so they pass 0 to get one that keeps it.
pub fn reduce(
  setup: Setup,
  operations: [Operation],
  goal: Goal,
  max_without_tree: Int = short_size,
) -> Example {
  var search = Search {
    goal,
    mistake: setup.mistake,
    best: Example { capacity: setup.capacity, operations },
  }

  if operations[0] is not :tree(_) {
    search.cut_down_plain()
  } else if not search.try_replacing_tree(max_without_tree) {
    search.skip_to_part()
    search.cut_down_keeping_tree()
  }

  _ = search.try_operations(renumbered(search.best.operations))
  search.best
}

// Looks for an example of at most `max_size` operations that inserts its keys, in place of the
// `tree` line. It tries the tree's own keys first, and then the drills.
fn Search.try_replacing_tree(edit self, max_size: Int) -> Bool {
  inserted = with_tree_inserted(last_part(@best.operations))
  var nearby = copy self, drill = copy self
  if not inserted.is_empty()
      and nearby.try_zooming_in(inserted, max_size: quick_size)
      and @adopt_if_short(nearby, max_size) {
    return true
  }

  drill.try_drills() and @adopt_if_short(drill, max_size)
}

// Cuts down the other search's example, and takes it if that leaves at most `max_size` operations.
fn Search.adopt_if_short(edit self, take other: Search, max_size: Int) -> Bool {
  other.cut_down_plain()
  if other.best.operations.size > max_size { return false }
  self = other
  true
}

// Cuts down an example that has no `tree` line. Dropping an insertion shifts every later split, so
// dropping can get stuck. Starting again from the result may get further.
fn Search.cut_down_plain(edit self) {
  @find_small_start()
  @drop_needless_operations()
  loop {
    var again = copy self
    again.find_small_start()
    again.drop_needless_operations()
    if again.best.operations.size >= @best.operations.size { return }
    self = again
  }
}

// A long replay is the last resort, for a fault that a few keys can't show.
fn Search.find_small_start(edit self) {
  _ = @try_zooming_in(@best.operations, max_size: quick_size)
    or @try_drills()
    or @try_zooming_in(@best.operations, max_size: none)
}

fn Search.drop_needless_operations(edit self) {
  loop {
    size = @best.operations.size
    _ = @try_operations(with_sorted_insertions(@best.operations))
    @drop_runs()
    @drop_keys()
    if @best.operations.size == size and size <= max_size_for_pairs { @drop_pair() }
    if @best.operations.size == size { return }
  }
}

// Drops runs of operations, first long ones and then shorter ones, down to one at a time.
fn Search.drop_runs(edit self) {
  var length = @best.operations.size
  while length > 1 {
    length = length.ceil_div(2)
    var at = 0
    while at < @best.operations.size {
      var rest = copy @best.operations
      rest.remove_range(at, min(at + length, rest.size))
      if not @try_operations(rest) { at += length }
    }
  }
}

// A key's insertion and its deletion can often go together, when neither can go alone.
fn Search.drop_keys(edit self) {
  for key in distinct_keys(@best.operations) {
    _ = @try_operations(@best.operations.filter(operation => operation.key() != key))
  }
}

// Two insertions can fill a leaf that the fault doesn't need, when dropping one would shift a
// split.
fn Search.drop_pair(edit self) {
  size = @best.operations.size
  for second in 1..size {
    for first in 0..second {
      var rest = copy @best.operations
      rest.remove(second)
      rest.remove(first)
      if @try_operations(rest) { return }
    }
  }
}

// Keeps the candidate if it shows the goal, as far as the first operation that does. An operation
// on a scan that has lost its `open`, or an `open` that has lost the `close` before it, is left
// out.
fn Search.try_example(edit self, capacity: Capacity, operations: [Operation]) -> Bool {
  // Such an example would be refused when it's run.
  if operations.first() is some(:tree(given)) {
    if given.fault(capacity) is not none { return false }
  } else if operations.has(:restore) {
    return false
  }

  var comparison = Comparison(Setup { capacity, mistake: @mistake })
  var done = List<Operation>(), open_scans = Set<Text>()
  for operation in operations {
    if track_scans(edit open_scans, operation) is not none { continue }
    done.push(operation)
    :faulty(findings) = comparison.apply(operation).verdict else continue
    if findings.any(finding => goal_of(finding) == @goal) {
      @best = Example { capacity, operations: done }
      return true
    }
  }

  false
}

fn Search.try_operations(edit self, operations: [Operation]) -> Bool {
  @try_example(@best.capacity, operations)
}

fn capacities_to_try(capacity: Capacity) -> List<Capacity> {
  if capacity > classroom_capacities[0] { classroom_capacities + [capacity] } else { [capacity] }
}
