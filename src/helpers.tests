// What the tests of several modules share.
import random
import ./btree { Bound, Capacity, PageId, Snapshot, Tree }
import ./comparison { Comparison, Verdict }
import ./figure { Figure }
import ./mistake { Mistake }
import ./subject { Setup }
import ./view { View }
import ./workload { Operation, operations_among, track_scans }

// With small pages and few keys, generated steps often meet, and trees grow several levels.
pub type SmallCapacity = Int where 2 <= it <= 5
pub type SmallKey = Int where 0 <= it < 40

pub fn tree_of(capacity: Capacity, keys: [Int]) -> Tree {
  var tree = Tree.create(capacity)
  tree.insert_all(keys)
  tree
}

// The pages that the C has once it has inserted and deleted these keys.
pub fn view_of(capacity: Capacity, inserted: [Int], deleted: [Int] = []) -> View {
  var tree = tree_of(capacity, inserted)
  for key in deleted { _ = tree.delete(key) }
  View { snapshot: tree.snapshot() }
}

pub fn figure_of(text: Str) -> Figure {
  figure.parse(figure.tokens(text)) else panic("the test's tree is well formed")
}

// A sound tree of one, two or three levels.
pub fn random_figure(seed: u32, capacity: Capacity) -> Figure {
  figure_of(random_tree(seed, capacity, height: seed % 3))
}

// Writes a sound tree whose pages are anything from half full to full. Its keys are spaced out from
// 0 up, and a separator needn't be one of them.
pub fn random_tree(seed: Int, capacity: Capacity, height: Size) -> Text {
  var rng = random.new(seed), next_key = 0
  random_page(edit rng, edit next_key, capacity, height, is_root: true)
}

fn random_page(
  edit rng: random.Rng,
  edit next_key: Int,
  capacity: Capacity,
  height: Size,
  is_root: Bool = false,
) -> Text {
  most = if height == 0 { capacity } else { capacity + 1 }
  least = if is_root { 2 } else { most.ceil_div(2) }
  var parts = List<Text>()
  for slot in 0..least + rng.below(most - least + 1) {
    if height == 0 {
      next_key += rng.below(2)
      parts.push("{next_key}")
      next_key += 1 + rng.below(2)
    } else {
      if slot > 0 { parts.push("{next_key}") }
      parts.push(random_page(edit rng, edit next_key, capacity, height - 1))
    }
  }

  if height == 0 { "[{parts.join(" ")}]" } else { "<{parts.join(" ")}>" }
}

// Writes a tree as a workload would, such as "<[1 2] 3 [3 4 5]>".
pub fn outline(tree: Tree) -> Text { outline_of(tree.snapshot()) }

pub fn outline_of(snapshot: Snapshot) -> Text { outline_below(snapshot, snapshot.root) }

fn outline_below(snapshot: Snapshot, id: PageId) -> Text {
  page = snapshot.pages[id] else return "free"
  if page.is_leaf() { return "[" + page.keys.map(key => "{key}").join(" ") + "]" }
  var text = "<" + outline_below(snapshot, page.children[0])
  for slot, key in page.keys {
    text.add(" {key} {outline_below(snapshot, page.children[slot + 1])}")
  }

  text + ">"
}

// Opens a scan at every key of a tree, deletes some keys, and then reads each scan to its end.
pub fn expect_scans_survive(
  capacity: Capacity,
  deleted: [Int],
  delete: fn(edit Tree, Int) -> Bool,
) {
  keys = List.filled_by(40, i => i * 7 % 40)
  var tree = tree_of(capacity, keys)
  cursors = List.filled_by(40, key => tree.open_cursor(Bound { key, is_inclusive: true }))
  for at, key in deleted { expect delete(edit tree, key) == not deleted[..at].has(key) }

  for start, cursor in cursors {
    for key in start..40 {
      if not deleted.has(key) { expect tree.next(cursor) == key }
    }

    expect tree.next(cursor) is none
  }
}

pub fn operations_in(text: Str) -> List<Operation> {
  operations_among(workload.parse(text).entries)
}

// The trees as the last operation left them, and each operation's verdict.
pub data Replay { comparison: Comparison, verdicts: List<Verdict> }

pub fn replay(setup: Setup, operations: [Operation]) -> Replay {
  var comparison = Comparison(setup)
  verdicts = operations.map(operation => comparison.apply(operation).verdict)
  Replay { comparison, verdicts }
}

pub fn replay_text(text: Str, mistake: Mistake? = none) -> Replay {
  parsed = workload.parse(text)
  replay(Setup { capacity: parsed.capacity, mistake }, operations_among(parsed.entries))
}

// A workload that grows and drains a tree by turns, with up to three scans open on it.
pub fn churn(seed: Int, size: Int, key_count: Int, grows_first: Bool = true) -> List<Operation> {
  var rng = random.new(seed), open_scans = Set<Text>(), operations = List<Operation>()
  while operations.size < size {
    key = rng.below(key_count)
    scan = "s{rng.below(3)}"
    is_growing = (operations.size / (3 * key_count) % 2 == 0) == grows_first
    operation: Operation = match rng.below(20) {
      0..=10 => if is_growing { :insert(key) } else { :delete(key) }
      11..=12 => if is_growing { :delete(key) } else { :insert(key) }
      13 => :find(key)
      14..=15 => :open(scan, key)
      16..=18 => :next(scan)
      else => :close(scan)
    }

    if track_scans(edit open_scans, operation) is none { operations.push(operation) }
  }

  operations
}

// A workload that starts from the given tree, and drains it before it grows.
pub fn churn_from(given: Figure, seed: Int, size: Int) -> List<Operation> {
  key_count = (given.keys().last() else 0) + 2
  [Operation.tree(given)] + churn(seed, size, key_count, grows_first: false)
}

// The same, with a `restore` now and then. Scans stay open across them.
pub fn churn_in_parts(given: Figure, seed: Int, size: Int) -> List<Operation> {
  var rng = random.new(seed), operations = churn_from(given, seed, size)
  for _ in 0..size / 10 { operations.insert(1 + rng.below(operations.size), :restore) }
  operations
}
