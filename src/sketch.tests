// A tree as a student keeps it on paper. Wherever the textbook leaves a choice, they toss a coin.
// The tests of marking check the program against this model, so it shares no code with it.
import random
import ./btree { Capacity, PageId }
import ./figure { Figure }

pub type Sketch { keys: List<Int> = [], children: List<Sketch> = [] }

pub fn sketch_of(given: Figure, id: PageId = 0) -> Sketch {
  page = given.pages[id]
  Sketch { keys: page.keys, children: page.children.map(child => sketch_of(given, child)) }
}

pub fn Sketch.written(self) -> Text {
  if @children.is_empty() { return "[{@keys.map(key => "{key}").join(" ")}]" }
  var text = "<{@children[0].written()}"
  for slot, key in @keys { text.add(" {key} {@children[slot + 1].written()}") }
  text + ">"
}

// Inserts the key if it isn't there, and deletes it if it is.
pub fn Sketch.toggle(edit self, key: Int, capacity: Capacity, edit rng: random.Rng) {
  var top = Sketch { children: [self] }
  top.toggle_below(key, capacity, edit rng)
  while top.children.size == 1 { top = copy top.children[0] }
  self = top
}

fn Sketch.toggle_below(edit self, key: Int, capacity: Capacity, edit rng: random.Rng) {
  slot = @keys.count(other => other <= key)
  if @children.is_empty() {
    if @keys.has(key) { @keys.remove(slot - 1) } else { @keys.insert(slot, key) }
    return
  }

  @children[slot].toggle_below(key, capacity, edit rng)
  fewest = if @children[slot].children.is_empty() { (capacity + 1) / 2 } else { capacity / 2 }
  if @children[slot].keys.size > capacity {
    @split(slot, edit rng)
  } else if @children[slot].keys.size < fewest {
    siblings = [slot - 1, slot + 1].filter(at => 0 <= at < @children.size)
    lender = rng.choice(siblings.filter(at => @children[at].keys.size > fewest))
    gap = min(slot, lender else rng.choice(siblings) else return)
    @merge(gap)
    if lender is not none { @split(gap, edit rng) }
  }
}

// An odd key goes to either half.
fn Sketch.split(edit self, slot: Int, edit rng: random.Rng) {
  var left = @children.remove(slot)
  is_leaf = left.children.is_empty()
  shared = if is_leaf { left.keys.size } else { left.keys.size - 1 }
  kept = (shared + rng.below(2)) / 2
  var right = Sketch { keys: left.keys.split_off(kept) }
  @keys.insert(slot, if is_leaf { right.keys[0] } else { right.keys.remove(0) })
  if not is_leaf { right.children = left.children.split_off(kept + 1) }
  @children.insert(slot, right)
  @children.insert(slot, left)
}

fn Sketch.merge(edit self, gap: Int) {
  right = @children.remove(gap + 1)
  separator = @keys.remove(gap)
  edit left = @children[gap]
  if not left.children.is_empty() { left.keys.push(separator) }
  left.keys.extend(right.keys)
  left.children.extend(right.children)
}
