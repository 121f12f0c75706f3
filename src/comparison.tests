import ./helpers {
  SmallCapacity, churn, churn_from, churn_in_parts, figure_of, outline_of, random_figure,
  random_tree, replay, replay_text,
}
import ./mistake { Mistake }

fn expect_no_fault(capacity: Capacity, operations: [Operation]) {
  for verdict in replay(Setup { capacity }, operations).verdicts {
    expect verdict is not :faulty(_)
  }
}

test "the trees part when they borrow from different siblings, and can meet again" {
  run = replay_text("insert 10 20 30 40 50 60 70 5\ndelete 30\ndelete 5 10 20 40 50")
  expect run.verdicts[..8].all(verdict => verdict == :same)
  expect run.verdicts[8] == :structural(:leaves)
  expect run.verdicts.last() == :same
}

test "both trees keep every rule as they grow and drain" (capacity: SmallCapacity, seed: u32) {
  expect_no_fault(capacity, churn(seed, 400, key_count: 30))
}

test "both trees keep every rule when they're deep, or their pages are large" {
  capacity: Capacity = each(2, 3, 4, 7, 8, 33)
  expect_no_fault(capacity, churn(capacity, 1200, key_count: 200))
}

test "both trees start with just a given tree's pages" (capacity: SmallCapacity, seed: u32) {
  given = figure_of(random_tree(seed, capacity, height: seed % 4))
  var comparison = Comparison(Setup { capacity })
  expect comparison.apply(:tree(given)) == Outcome { answer: :set, actions: [], verdict: :same }
  for side in Side.all { expect comparison.view(side) == given.view() }
}

test "both trees keep every rule from a given tree on" (capacity: SmallCapacity, seed: u32) {
  given = random_figure(seed, capacity)
  expect_no_fault(capacity, churn_from(given, seed, 120))
}

test "after a restore, the trees go on just as they did from the figure, whatever came before" (
  capacity: SmallCapacity,
  mistake: Mistake?,
  seed: u32,
) {
  given = random_figure(seed, capacity)
  setup = Setup { capacity, mistake }
  var comparison = replay(setup, churn_from(given, seed, seed % 40)).comparison
  var fresh = Comparison(setup)
  expect comparison.apply(:restore) == Outcome { answer: :restored, actions: [], verdict: :same }
  for side in Side.all {
    expect comparison.view(side).snapshot == given.view().snapshot
  }

  // These split pages, and so show how new ones are numbered.
  _ = fresh.apply(:tree(given))
  for key in 1..=8 {
    expect comparison.apply(:insert(-key)) == fresh.apply(:insert(-key))
    for side in Side.all {
      expect comparison.view(side).snapshot == fresh.view(side).snapshot
    }
  }
}

test "both trees keep every rule, with scans open, from part to part" (
  capacity: SmallCapacity,
  seed: u32,
) {
  given = random_figure(seed, capacity)
  expect_no_fault(capacity, churn_in_parts(given, seed, 80))
}

test "a restore straight after a fault brings back the figure, and not the rebuilt trees" {
  given = figure_of("<[1 2] 3 [3 4] 5 [5 6]>")
  var comparison = Comparison(Setup { capacity: 4, mistake: :stale_link })
  _ = comparison.apply(:tree(given))
  for _ in 0..2 {
    expect comparison.apply(:delete(1)).verdict is :faulty(_)
    expect comparison.apply(:restore).verdict == :same
    for side in Side.all { expect comparison.view(side) == given.view() }
  }
}

test "a scan that has returned the largest key doesn't return it again after a restore" {
  text = "tree [1 {Int.max_value()}]\nopen a 2\nnext a\nrestore\nnext a"
  expect replay_text(text).verdicts.all(verdict => verdict == :same)
}

test "the trees are called the same just when they'd be written out the same" {
  capacity: Capacity = each(2, 3, 4, 5)
  var comparison = Comparison(Setup { capacity })
  for operation in churn(capacity, 500, key_count: 40) {
    verdict = comparison.apply(operation).verdict
    [original, replacement] = Side.all.map(side => outline_of(comparison.view(side).snapshot))
      else panic("there are two sides")
    expect (verdict == :same) == (original == replacement)
  }
}

// Asks the C itself, so that this doesn't depend on what the audit takes a search or a scan to do.
fn expect_usable(edit subject: Subject, model: Model) {
  _ = subject.apply(:open("probe", none), model)
  for key in model.keys {
    expect subject.apply(:next("probe"), model).answer == :key(key)
    expect subject.apply(:find(key), model).answer == :found
  }

  expect subject.apply(:next("probe"), model).answer == :end
  _ = subject.apply(:close("probe"), model)
}

test "unless a difference is visible, a search and a new scan both get every key" {
  setup = Setup { capacity: each(2, 3, 4, 5), mistake: each(Mistake.all) }
  var comparison = Comparison(setup)
  for operation in churn(setup.capacity, 250, key_count: 20) {
    if not comparison.apply(operation).verdict.is_visible() {
      expect_usable(edit comparison.replacement.subject, comparison.model)
    }
  }
}

test "the smallest and largest keys are like any others" {
  ends = "{Int.min_value()} {Int.max_value()}"
  scans = "open a\nopen b {Int.max_value()}\nnext a\nnext b\n"
  text = "capacity 2\ninsert 0 1 {ends}\n{scans}delete {ends}\ninsert {ends}\nnext a\nnext b"
  expect replay_text(text).verdicts.all(verdict => verdict is not :faulty(_))
}

test "a fault in the old tree is blamed on it, and both trees are then rebuilt" {
  var comparison = Comparison(Setup { capacity: 4 })
  _ = comparison.original.subject.apply(:insert(7), comparison.model)
  expect comparison.apply(:find(7)).verdict == :faulty([
    Finding { side: :original, fault: :stray_key(7) },
    Finding { side: :original, fault: :wrong_answer(:found, :missing) },
  ])
  expect comparison.apply(:find(7)).verdict == :same
}

test "the same fault in both trees isn't taken for agreement" {
  var comparison = Comparison(Setup { capacity: 4 })
  _ = comparison.apply(:insert(7))
  _ = comparison.original.subject.apply(:delete(7), comparison.model)
  _ = comparison.replacement.subject.apply(:delete(7), comparison.model)
  expect comparison.apply(:insert(8)).verdict == :faulty([
    Finding { side: :original, fault: :lost_key(7) },
    Finding { side: :replacement, fault: :lost_key(7) },
  ])
}

test "every open scan is judged and rebuilt, however many there are" {
  side = each(Side.all)
  scan: Text = "s{each(0..12)}"
  var comparison = Comparison(Setup { capacity: 4 })
  for key in [1, 2] { _ = comparison.apply(:insert(key)) }
  for at in 0..12 {
    expect comparison.apply(:open("s{at}", none)).verdict == :same
  }

  edit watched = if side == :original { comparison.original } else { comparison.replacement }
  _ = watched.subject.apply(:next(scan), comparison.model)
  expect comparison.apply(:find(1)).verdict
    == :faulty([Finding { side, fault: :misplaced_cursor(scan, :key(2), :key(1)) }])
  expect comparison.apply(:find(1)).verdict == :same
}

test "a needless merge is found in either tree" {
  // The trees keep two keys in a leaf, but are judged as if one were enough. By that measure, the
  // merged leaf is overfull too.
  var comparison = Comparison(Setup { capacity: 3 })
  for key in 1..=4 { _ = comparison.apply(:insert(key)) }
  comparison.setup.capacity = 2
  expect comparison.apply(:delete(1)).verdict == :faulty([
    Finding { side: :original, fault: :overfull_page(0) },
    Finding { side: :original, fault: :needless_merge },
    Finding { side: :replacement, fault: :overfull_page(0) },
    Finding { side: :replacement, fault: :needless_merge },
  ])
}
