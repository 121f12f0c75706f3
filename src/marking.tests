import random
import ./btree { Capacity, PageId }
import ./figure { Figure }
import ./helpers { SmallCapacity, figure_of, random_tree }
import ./mistake { Mistake }
import ./subject { Setup }
import ./workload

fn after(text: Str, mistake: Mistake? = none) -> Comparison {
  parsed = workload.parse(text)
  var comparison = Comparison(Setup { capacity: parsed.capacity, mistake })
  for entry in parsed.entries { _ = comparison.apply(entry.operation) }
  comparison
}

fn mark_of(drawing: Str, comparison: Comparison) -> Mark {
  judge(figure_of(drawing).view(), comparison)
}

fn mark_after_borrow(drawing: Str) -> Mark {
  mark_of(drawing, after("tree <[1 2 3] 4 [4 5] 6 [6 7 8]>\ndelete 5"))
}

test mark_after_borrow {
  "<[1 2] 3 [3 4] 6 [6 7 8]>" => :passed(:original)
  "<[1 2 3] 4 [4 6] 7 [7 8]>" => :passed(:replacement)
  "<[1 2] 3 [3 4] 5 [6 7 8]>" => :passed(:neither)
  "<[1 2] 3 [3 4] 7 [6 7 8]>" => :failed(:hidden_key(6, 3))
  "<[1 2 3] 4 [4] 6 [6 7 8]>" => :failed(:underfull_page(2))
  "<[1 2 3] 4 [4] 6 [6 7]>"   => :failed(:lost_key(8))
}

test "a drawing is judged by the right keys, and compared with the trees before their rebuild" {
  // A rebuild would make both trees <[2 3] 4 [4 5 6]>.
  mistake = each(Mistake.all)
  comparison = after("tree <[1 2] 3 [3 4] 5 [5 6]>\nopen a 4\ndelete 1", mistake)
  is_whole = mistake is :stale_cursor | :stale_separator
  expect mark_of("<[2 3 4] 5 [5 6]>", comparison)
    == :passed(if is_whole { :both } else { :original })
  expect mark_of("<[2 3] 4 [4 5 6]>", comparison) == :passed(:neither)
  expect mark_of("<[2 3] 5 [5 6]>", comparison) == :failed(:lost_key(4))
}

// The textbook's definition, which shares nothing with the audit. Returns the page's keys and its
// height, or none if it breaks a rule.
fn contents(drawing: Figure, id: PageId, capacity: Capacity) -> (List<Int>, Int)? {
  page = drawing.pages[id]
  if page.keys.size > capacity { return none }
  if page.is_leaf() {
    if id > 0 and page.keys.size < (capacity + 1) / 2 { return none }
    return (page.keys, 0)
  }

  if page.keys.size < (if id == 0 { 1 } else { capacity / 2 }) { return none }
  var keys = List<Int>(), heights = Set<Int>()
  for slot, child in page.children {
    (below, height) = try contents(drawing, child, capacity)
    if slot > 0 and below.any(key => key < page.keys[slot - 1]) { return none }
    if slot < page.keys.size and below.any(key => key >= page.keys[slot]) { return none }
    keys.extend(below)
    heights.add(height)
  }

  [height] = heights.keys() else return none
  (keys, height + 1)
}

// Makes a slip of the pen. The result may not be a tree at all.
fn slip(edit tokens: List<Text>, edit rng: random.Rng) {
  at = rng.below(tokens.size)
  other = rng.below(tokens.size)
  match rng.below(6) {
    0 => if tokens[at].to_int() is some(key) { tokens[at] = "{key + rng.below(5) - 2}" }
    1 => if tokens[at].to_int() is not none { tokens.remove(at) }
    2 => tokens.insert(at, copy tokens[at])
    3 => tokens.swap(at, other)
    4 => if tokens.get(at + 2) is some(next)
        and tokens[at].to_int() is none
        and next.to_int() is none {
      tokens.remove_range(at, at + 3)  // This joins two pages.
    }
    else => {
      tokens.insert(max(at, other) + 1, ">")
      tokens.insert(min(at, other), "<")
    }
  }
}

test "a drawing passes just when it's a B+ tree of the right keys" (
  capacity: SmallCapacity,
  seed: u32,
) {
  right = random_tree(seed, capacity, height: seed % 3)
  comparison = after("capacity {capacity}\ntree {right}")
  expect mark_of(right, comparison) == :passed(:both)

  var rng = random.new(seed)
  for _ in 0..60 {
    var tokens = figure.tokens(right)
    for _ in 0..=rng.below(2) { slip(edit tokens, edit rng) }
    drawing = figure.parse(tokens) else continue
    is_right = contents(drawing, 0, capacity) is some((keys, _)) and keys == comparison.model.keys
    expect (judge(drawing.view(), comparison) is :passed(_)) == is_right
  }
}
