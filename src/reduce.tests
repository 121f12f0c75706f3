import random
import ./btree { Snapshot, Tree }
import ./helpers { churn, churn_from, figure_of, operations_in, random_tree, replay }

// Returns how many operations it takes to show each goal, in the order that they first show.
fn first_faults(setup: Setup, operations: [Operation]) -> Map<Goal, Size> {
  var lengths = Map<Goal, Size>()
  for at, verdict in replay(setup, operations).verdicts {
    :faulty(findings) = verdict else continue
    for finding in findings { _ = lengths.get_or_insert(goal_of(finding), at + 1) }
  }

  lengths
}

// Leaves out one operation, and any on a scan that can't be run without it.
fn without(operations: [Operation], at: Size) -> List<Operation> {
  var open_scans = Set<Text>()
  rest = operations[..at] + operations[at + 1..]
  rest.filter(operation => track_scans(edit open_scans, operation) is none)
}

fn expect_good_example(setup: Setup, operations: [Operation], goal: Goal) {
  expect_good(reduce(setup, operations, goal), setup, goal)
}

fn expect_good(example: Example, setup: Setup, goal: Goal) {
  expect example.operations.size <= 10
  written = workload.parse(workload.write(example.capacity, example.operations))
  small_setup = Setup { ..setup, capacity: written.capacity }
  replayed = workload.operations_among(written.entries)
  expect first_faults(small_setup, replayed).get(goal) == replayed.size
  for at in 0..replayed.size {
    expect not first_faults(small_setup, without(replayed, at)).has(goal)
  }
}

test "each symptom's example is small, shows it as it's written, and needs every operation" {
  set_time_limit(120s)
  setup = Setup { capacity: each(2, 3, 4, 9), mistake: each(Mistake.all) }
  operations = churn(each(1, 2), 360, key_count: 60)
  lengths = first_faults(setup, operations)
  expect not lengths.is_empty()
  for goal, length in lengths { expect_good_example(setup, operations[..length], goal) }
}

// Fills a tree, reads a scan part of the way through it, and then drains it from the top, with
// the scan read now and then.
fn read_and_drain(seed: Int, key_count: Size, reads: Size) -> List<Operation> {
  var rng = random.new(seed), keys = List.filled_by(key_count, key => key)
  rng.shuffle(edit keys)
  var operations = keys.map(key => Operation.insert(key))
  operations.push(:open("a", none))
  operations.grow_by(reads, :next("a"))
  for key in reverse 0..key_count {
    operations.push(:delete(key))
    if rng.below(8) == 0 { operations.push(:next("a")) }
  }

  operations
}

test "an example is small wherever the fault is, and however far a scan was read to get there" {
  set_time_limit(120s)
  setup = Setup { capacity: each(2, 3, 4, 9), mistake: each(Mistake.all) }
  reads: Size = each(8, 16, 24, 29)
  operations = read_and_drain(reads, key_count: 32, reads)
  for goal, length in first_faults(setup, operations) {
    expect_good_example(setup, operations[..length], goal)
  }
}

test "a symptom that's first seen after a rebuild gets an example of its own" {
  setup = Setup { capacity: 3, mistake: :short_copy }
  operations = operations_in("insert 1 2 3 4 5 6\ndelete 1\nopen a 6\ndelete 4 2")
  lengths = first_faults(setup, operations)
  expect lengths.keys().map(goal => goal.symptom) == [:lost_key, :misplaced_cursor]
  expect lengths.values()[0] < lengths.values()[1]
  for goal, length in lengths { expect_good_example(setup, operations[..length], goal) }
}

test "two insertions are dropped together when neither can go alone" {
  expect_good_example(
    Setup { capacity: 3, mistake: :short_copy },
    operations_in("insert 2 3 5 6 7 4 8\nopen a 7\ninsert 1\nnext a\ndelete 5"),
    Goal { side: :replacement, symptom: :misplaced_cursor },
  )
}

test "a fault under a scan that has been read almost to the end has a small example" {
  keys = List.filled_by(20, i => "{i + 1}").join(" ")
  expect_good_example(
    Setup { capacity: 4, mistake: :stale_cursor },
    operations_in("insert {keys}\nopen a\n{"next a\n".repeat(16)}delete 20 19 18"),
    Goal { side: :replacement, symptom: :misplaced_cursor },
  )
}

// A workload that starts from a tree of 3 or 4 levels, with scans open all across it.
fn from_large_tree(capacity: Capacity, seed: Int) -> List<Operation> {
  given = figure_of(random_tree(seed, capacity, height: if capacity < 4 { 3 } else { 2 }))
  keys = given.keys()
  openings = List.filled_by(8, at => Operation.open("a{at}", keys[at * keys.size / 8]))
  operations = churn_from(given, seed, 150)
  operations[..1] + openings + operations[1..]
}

test "an example begins with a tree, and a small one, only if none is short enough without it" {
  set_time_limit(120s)
  setup = Setup { capacity: each(2, 3, 4, 7), mistake: each(Mistake.all) }
  operations = from_large_tree(setup.capacity, seed: 1)
  lengths = first_faults(setup, operations)
  expect not lengths.is_empty()
  for goal, length in lengths {
    plain = reduce(setup, operations[..length], goal)
    expect_good(plain, setup, goal)
    expect plain.operations[0] is not :tree(_)

    example = reduce(setup, operations[..length], goal, max_without_tree: 0)
    expect_good(example, setup, goal)
    expect example.operations[0] is :tree(given) and given.keys().size <= 8
  }
}

// A tree in which no page has anything to spare, if it holds 2 keys. It has 2^height keys.
fn bare_tree(first: Int, height: Int) -> Text {
  if height == 0 { return "[{first}]" }
  middle = first + (1 << (height - 1))
  "<{bare_tree(first, height - 1)} {middle} {bare_tree(middle, height - 1)}>"
}

test "an example's tree is small even if its fault is far above the leaves" {
  // The merges climb to the root's first child, which borrows from the second.
  lender = "<{bare_tree(64, 5)} 96 {bare_tree(96, 5)} 128 {bare_tree(128, 5)}>"
  operations = operations_in("capacity 2\ntree <{bare_tree(0, 6)} 64 {lender}>\ndelete 9")
  setup = Setup { capacity: 2, mistake: :stale_separator }
  goal = Goal { side: :replacement, symptom: :hidden_key }
  example = reduce(setup, operations, goal, max_without_tree: 0)
  expect_good(example, setup, goal)
  expect example.operations[0] is :tree(given) and given.keys().size == 5
}

test "a tree that has too few keys to split a page still gets an example without it" {
  setup = Setup { capacity: 2, mistake: :short_copy }
  goal = Goal { side: :replacement, symptom: each(:lost_key, :misplaced_cursor) }
  example = reduce(setup, operations_in("capacity 2\ntree <[1] 2 [2]>\nopen a 2\ndelete 1"), goal)
  expect_good(example, setup, goal)
  expect example.operations[0] is not :tree(_)
}

// The second part's fault needs the keys that the first deleted, and the scan that it read.
const two_parts = "tree <[1 2 3] 4 [4 5] 6 [6 7]>\nopen a 5\nnext a\ndelete 1\nrestore\ndelete 6"

fn search_of(text: Str) -> Search {
  Search {
    goal: Goal { side: :replacement, symptom: :misplaced_cursor },
    mistake: :stale_cursor,
    best: Example { capacity: 4, operations: operations_in(text) },
  }
}

test "a later part stands alone, with the scans that the earlier ones left open" {
  var search = search_of(two_parts)
  search.skip_to_part()
  expect search.best.operations
    == operations_in("tree <[1 2 3] 4 [4 5] 6 [6 7]>\nopen a 6\ndelete 6")
}

test "an example can be cut down with a restore still in it, which never outlasts the tree" {
  var search = search_of(two_parts), other = search_of(two_parts)
  setup = Setup { capacity: 4, mistake: search.mistake }
  expect not search.try_operations(
    operations_in("insert 1 2 3 4 5\nopen a 5\ndelete 1") + [:restore]
  )
  search.cut_down_keeping_tree()
  expect_good(search.best, setup, search.goal)

  expect other.best.operations[0] is :tree(_) and other.try_replacing_tree(short_size)
  expect_good(other.best, setup, other.goal)
}

test "a fault in a later part gets a short example, with no tree and no restore" {
  set_time_limit(120s)
  setup = Setup { capacity: each(2, 4), mistake: each(Mistake.all) }
  plain = from_large_tree(setup.capacity, seed: 1)
  first_part: List<Operation> = [:insert(-1), :insert(-2), :open("b", 9), :next("b"), :restore]
  operations = plain[..1] + first_part + plain[1..80] + [:restore] + plain[80..]
  lengths = first_faults(setup, operations)
  expect not lengths.is_empty()
  for goal, length in lengths {
    example = reduce(setup, operations[..length], goal)
    expect_good(example, setup, goal)
    expect not example.operations.any(operation => operation is :tree(_) | :restore)
  }
}

fn keys_held(tree: Snapshot) -> Int {
  tree.pages.sum(slot => if slot is some(page) and page.is_leaf() { page.keys.size } else { 0 })
}

// Makes the workload's examples, and returns the number of keys in each tree that was judged for
// them. Those are what take the time, and unlike the time, they're the same on every run.
fn trees_judged(setup: Setup, operations: [Operation]) -> List<Int> {
  lengths = first_faults(setup, operations)
  expect not lengths.is_empty()
  var sizes = List<Int>()
  for goal, length in lengths {
    start = Tree.snapshot.calls.size
    example = reduce(setup, operations[..length], goal)
    for call in Tree.snapshot.calls[start..] {
      sizes.push(keys_held(call.result else panic("the call has returned")))
    }

    expect_good(example, setup, goal)
  }

  sizes
}

// A workload may start with nothing, or in the second part of an exercise.
fn each_start() -> List<Operation> { each([], [:tree(figure_of("[]")), :restore]) }

test "a large tree is never replayed to make an example, wherever its scan is" {
  set_time_limit(120s)
  setup = Setup { capacity: each(4, 99), mistake: each(Mistake.short_copy, :stale_cursor) }
  var keys = List.filled_by(100, at => at + 1)
  if each(false, true) { keys.reverse() }
  scan = Operation.open("a", if setup.capacity == 4 { 5 } else { 100 })
  operations = each_start()
    + keys.map(key => Operation.insert(key))
    + [scan]
    + [2, 1, 3, 4, 5, 6].map(key => Operation.delete(key))

  sizes = trees_judged(setup, operations)
  expect sizes.all(size => size <= 64) and sizes.size <= 20_000
}

// The ways in which a workload can be long while its tree stays small.
type Padding = new_keys | one_key | searches | scans | reads | parts

fn padding_of(padding: Padding, count: Size) -> List<Operation> {
  List.filled_by(count, at => at).flat_map(at => match padding {
    :new_keys => [Operation.insert(10 + at), :delete(10 + at)]
    :one_key => [Operation.insert(0), :delete(0)]
    :searches => [Operation.find(1), :find(2)]
    :scans => [Operation.open("s{at}", 2), :open("t{at}", 3)]
    :reads => [Operation.next("b"), :next("b")]
    :parts => [Operation.insert(1), :restore]
  })
}

test "making an example takes no more work when a long workload is twice as long" {
  set_time_limit(120s)
  setup = Setup { capacity: 4, mistake: each(Mistake.short_copy, :stale_cursor) }
  start = each_start() + operations_in("open b")
  padding = each(Padding.all)
  if padding == :parts and start[0] is not :tree(_) { return }
  ending = operations_in("insert 1 2 500 501 502\nopen a 502\ndelete 1 2")
  work =
    [70, 140].map(count => trees_judged(setup, start + padding_of(padding, count) + ending).size)
  expect work[1] <= work[0] <= 20_000
}

test "with no limit, zooming in goes on past what's quick to replay" {
  var search = search_of("insert 1 2 3 4 5\nopen a 5\n{"find 1\n".repeat(quick_size)}delete 1")
  operations = copy search.best.operations
  expect not search.try_zooming_in(operations, max_size: quick_size)
  expect search.try_zooming_in(operations, max_size: none)
}
