import random
import ./btree { Capacity, PageId }
import ./figure { Figure }
import ./helpers {
  SmallCapacity, churn_from, churn_in_parts, figure_of, operations_in, random_figure, random_tree,
  replay_text,
}
import ./mistake { Mistake }
import ./sketch { sketch_of }

fn mark_of(drawing: Str, comparison: Comparison) -> Mark {
  judge(figure_of(drawing).view(), :nothing_deleted, comparison)
}

fn mark_after_borrow(drawing: Str) -> Mark {
  mark_of(drawing, replay_text("tree <[1 2 3] 4 [4 5] 6 [6 7 8]>\ndelete 5").comparison)
}

test mark_after_borrow {
  "<[1 2] 3 [3 4] 6 [6 7 8]>" => :passed(:original)
  "<[1 2 3] 4 [4 6] 7 [7 8]>" => :passed(:replacement)
  "<[1 2] 3 [3 4] 5 [6 7 8]>" => :passed(:neither)
  "<[1 2] 3 [3 4] 7 [6 7 8]>" => :failed(:hidden_key(6, 3))
  "<[1 2 3] 4 [4] 6 [6 7 8]>" => :failed(:underfull_page(2))
  "<[1 2 3] 4 [4] 6 [6 7]>"   => :failed(:lost_key(8))
}

test "a drawing is judged by the right keys, and compared with the trees before their rebuild" {
  // A rebuild would make both trees <[2 3] 4 [4 5 6]>.
  mistake = each(Mistake.all)
  run = replay_text("tree <[1 2] 3 [3 4] 5 [5 6]>\nopen a 4\ndelete 1", mistake)
  comparison = run.comparison
  is_whole = mistake is :stale_cursor | :stale_separator
  expect mark_of("<[2 3 4] 5 [5 6]>", comparison)
    == :passed(if is_whole { :both } else { :original })
  expect mark_of("<[2 3] 4 [4 5 6]>", comparison) == :passed(:neither)
  expect mark_of("<[2 3] 5 [5 6]>", comparison) == :failed(:lost_key(4))
}

// Each step is an operation, or a drawing of ann's. Returns the mark for her last.
fn last_mark(steps: [Str]) -> Mark? {
  var exercise = Exercise(Setup { capacity: 4 }), mark: Mark? = none
  for step in steps {
    if step.starts_with("<") {
      mark = exercise.mark("ann", figure_of(step).view())
      continue
    }

    // A `restore` can't be read without the tree before it.
    operations: List<Operation> = if step == "restore" { [:restore] } else { operations_in(step) }
    for operation in operations { _ = exercise.apply(operation) }
  }

  mark
}

// Deleting 1 calls for a merge in `tight`, and for a borrow in `roomy`.
const tight = "<[1 2] 3 [3 4] 5 [5 6 7]>"
const roomy = "<[1 2] 3 [3 4 5] 6 [6 7]>"
const merged = "<[2 3 4] 5 [5 6 7]>"

fn is_needless(steps: [Str]) -> Bool {
  mark = last_mark(steps.map(step => step) + [merged])
  expect mark is some(:passed(_) | :passed_unjudged | :failed(:needless_merge))
  mark == :failed(:needless_merge)
}

test "the trees serve to judge the merges of the first key deleted, and of no other" {
  expect is_needless(["tree {roomy}", "delete 1"])
  expect not is_needless(["tree {tight}", "delete 1"])
  expect is_needless(["tree {roomy}", "delete 9", "delete 1"])
  expect not is_needless(["tree {roomy}", "insert 9", "delete 9", "delete 1"])
}

test "the trees serve after an insertion, unless one has split a page in this part" {
  full = "tree <[1 2] 3 [3 4 5] 6 [6 7 8 9]>"
  drawing = "<[2 3 4 5] 6 [6 7 8 9]>"
  expect last_mark(["tree {roomy}", "insert 8 9", "delete 1", drawing]) == :failed(:needless_merge)
  expect last_mark([full, "insert 10", "restore", "delete 1", drawing]) == :failed(:needless_merge)

  split = "<[1 2] 3 [3 4 5] 6 [6 7 8] 9 [9 10]>"
  later = "<[2 3 4 5] 6 [6 7 8] 9 [9 10]>"
  expect last_mark([full, "insert 10", "delete 1", later]) == :passed_unjudged
  expect last_mark([full, "restore", "insert 10", "delete 1", later]) == :passed_unjudged
  expect last_mark([full, "insert 10", split, "delete 1", later]) == :failed(:needless_merge)
}

test "a student who split a leaf the other way isn't blamed for the merge that it led to" {
  expect last_mark([
    "tree <[10 20] 30 [30 40 50 60] 70 [70 80]>",
    "insert 55",
    "delete 80",
    "<[10 20] 30 [30 40 50] 55 [55 60 70]>",
  ]) == :passed_unjudged
}

test "a student's last drawing before a deletion outranks the trees" {
  expect not is_needless(["tree {roomy}", tight, "delete 1"])
  expect is_needless(["tree {tight}", roomy, "delete 1"])
  expect not is_needless(["tree {roomy}", roomy, tight, "delete 1"])
  expect is_needless(["tree {tight}", "insert 9", "delete 9", roomy, "delete 1"])
}

test "a drawing from before the previous change of keys doesn't count" {
  expect not is_needless(["tree {roomy}", roomy, "insert 9", "delete 9", "delete 1"])
  expect is_needless([
    "tree <[1 2] 3 [3 4] 6 [6 7]>",
    "<[1 2 3] 4 [4 6 7]>",
    "insert 5",
    "delete 1",
  ])
}

test "merges aren't judged after a drawing that failed, even for a needless merge" {
  expect not is_needless(["tree {roomy}", roomy, "<[1 2] 3 [3 4]>", "delete 1"])

  // In both of these merges, a sibling could have lent.
  before = "tree <[0 1] 2 [2 3 4] 5 [5 6] 7 [7 8]>"
  expect last_mark([before, "delete 0", "<[1 2 3 4] 5 [5 6] 7 [7 8]>"]) == :failed(:needless_merge)
  expect last_mark([
    before,
    "delete 0",
    "<[1 2 3 4] 5 [5 6] 7 [7 8]>",
    "delete 5",
    "<[1 2 3 4] 6 [6 7 8]>",
  ]) == :passed_unjudged
}

test "merges are judged until the keys next change" {
  unchanged = ["insert 2", "delete 1", "find 3", "open a\nnext a", merged, "<[]>"]
  expect is_needless(["tree {roomy}", "delete 1", each(unchanged)])
  expect is_needless([
    "tree {tight}",
    roomy,
    each(unchanged[2..4]),
    "insert 2",
    "delete 9",
    "delete 1",
  ])
  expect not is_needless(["tree <[1 2] 3 [3 4 5] 6 [6 7]>", "delete 1", "delete 2", "insert 2"])
  expect last_mark(["tree {roomy}", "delete 1", "insert 8", "<[2 3 4] 5 [5 6 7 8]>"])
    == :passed_unjudged
}

test "after a restore, the next key deleted is judged from the figure, whatever came before" {
  earlier: List<Str> =
    each([], ["delete 7"], ["insert 9", "delete 9"], [tight], ["<[]>"], ["delete 7", "restore"])
  expect is_needless(["tree {roomy}"[..]] + earlier + ["restore", "delete 1"])
  expect not is_needless(["tree {tight}", roomy, "restore", "delete 1"])
}

test "within a later part, merges are judged as they are in the first" {
  expect not is_needless(["tree {roomy}", "delete 7", "restore", tight, "delete 1"])
  expect not is_needless(["tree {roomy}", "restore", "insert 9", "delete 9", "delete 1"])
}

test "a drawing straight after a restore isn't judged by the deletion before it" {
  expect last_mark(["tree <[2 3 4] 5 [5 6 7]>", "insert 1 8 9", "delete 9", "restore", merged])
    == :passed(:both)
}

test "any other fault is worse than a needless merge" {
  expect last_mark(["tree {roomy}", "delete 1", "<[2 3 4 5 6] 7 [7]>"])
    == :failed(:overfull_page(1))
}

test "a student who always draws what one of the deletions does never fails" (
  capacity: SmallCapacity,
  seed: u32,
) {
  given = random_figure(seed, capacity)
  expect_both_deletions_pass(capacity, churn_from(given, seed, 60))
}

test "nor does such a student fail in an exercise of many parts" (
  capacity: SmallCapacity,
  seed: u32,
) {
  given = random_figure(seed, capacity)
  expect_both_deletions_pass(capacity, churn_in_parts(given, seed, 40))
}

fn expect_both_deletions_pass(capacity: Capacity, operations: [Operation]) {
  var exercise = Exercise(Setup { capacity })
  for operation in operations {
    _ = exercise.apply(operation)
    expect exercise.mark("ann", exercise.comparison.view(:original)) is :passed(:both | :original)
    expect exercise.mark("bob", exercise.comparison.view(:replacement))
      is :passed(:both | :replacement)
  }
}

test "a right drawing never fails, however its student splits, borrows and merges" (
  capacity: SmallCapacity,
  seed: u32,
) {
  given = random_figure(seed, capacity)
  var rng = random.new(seed), exercise = Exercise(Setup { capacity })

  // Each part begins with a few insertions, and students are asked to draw only now and then.
  for part in 0..8 {
    var sketches = List.filled(4, sketch_of(given))
    var operations: List<Operation> = [if part == 0 { :tree(given) } else { :restore }]
    var keys = given.keys()
    insertions = rng.below(6)
    for step in 0..insertions + 3 {
      unused =
        List.filled_by(given.keys().size * 3 + 9, at => at - 3).filter(key => not keys.has(key))
      is_insertion = step < insertions or keys.is_empty() or rng.below(5) == 0
      key = rng.choice(if is_insertion { unused } else { keys }) else panic("there's a key")
      if is_insertion { keys.push(key) } else { keys.retain(other => other != key) }
      operations.push(if is_insertion { :insert(key) } else { :delete(key) })
    }

    for operation in operations {
      _ = exercise.apply(operation)
      for student, edit sketch in sketches {
        if operation.key() is some(key) { sketch.toggle(key, capacity, edit rng) }
        if rng.below(2) == 0 { continue }
        drawing = figure_of(sketch.written()).view()
        expect exercise.mark("s{student}", drawing) is not :failed(_)
      }
    }
  }
}

// The textbook's definition, which shares nothing with the audit. Returns the page's keys and its
// height, or none if it breaks a rule.
fn contents(drawing: Figure, id: PageId, capacity: Capacity) -> (List<Int>, Int)? {
  page = drawing.pages[id]
  if page.keys.size > capacity { return none }
  if page.is_leaf() {
    if id > 0 and page.keys.size < (capacity + 1) / 2 { return none }
    return (page.keys, 0)
  }

  if page.keys.size < (if id == 0 { 1 } else { capacity / 2 }) { return none }
  var keys = List<Int>(), heights = Set<Int>()
  for slot, child in page.children {
    (below, height) = try contents(drawing, child, capacity)
    if slot > 0 and below.any(key => key < page.keys[slot - 1]) { return none }
    if slot < page.keys.size and below.any(key => key >= page.keys[slot]) { return none }
    keys.extend(below)
    heights.add(height)
  }

  [height] = heights.keys() else return none
  (keys, height + 1)
}

// Makes a slip of the pen. The result may not be a tree at all.
fn slip(edit tokens: List<Text>, edit rng: random.Rng) {
  at = rng.below(tokens.size)
  other = rng.below(tokens.size)
  match rng.below(6) {
    0 => if tokens[at].to_int() is some(key) { tokens[at] = "{key + rng.below(5) - 2}" }
    1 => if tokens[at].to_int() is not none { tokens.remove(at) }
    2 => tokens.insert(at, copy tokens[at])
    3 => tokens.swap(at, other)
    4 => if tokens.get(at + 2) is some(next)
        and tokens[at].to_int() is none
        and next.to_int() is none {
      tokens.remove_range(at, at + 3)  // This joins two pages.
    }
    else => {
      tokens.insert(max(at, other) + 1, ">")
      tokens.insert(min(at, other), "<")
    }
  }
}

test "a drawing passes just when it's a B+ tree of the right keys" (
  capacity: SmallCapacity,
  seed: u32,
) {
  right = random_tree(seed, capacity, height: seed % 3)
  run = replay_text("capacity {capacity}\ntree {right}")
  comparison = run.comparison
  expect mark_of(right, comparison) == :passed(:both)

  var rng = random.new(seed)
  for _ in 0..60 {
    var tokens = figure.tokens(right)
    for _ in 0..=rng.below(2) { slip(edit tokens, edit rng) }
    drawing = figure.parse(tokens) else continue
    is_right = contents(drawing, 0, capacity) is some((keys, _)) and keys == comparison.model.keys
    expect (judge(drawing.view(), :nothing_deleted, comparison) is not :failed(_)) == is_right
  }
}
