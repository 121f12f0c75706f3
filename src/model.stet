// What an index should hold and answer, worked out on a sorted list with no pages. Both trees are
// judged against this, so a report can say which of them is wrong.
import ./btree { Bound }
import ./figure { Figure }
import ./workload { Operation }

pub type Answer =
  | set
  | restored
  | inserted
  | already_there
  | deleted
  | found
  | missing
  | opened
  | closed
  | key(Int)
  | end

pub Answer is Shown {
  fn text(self) -> Text {
    match self {
      :set => "set"
      :restored => "restored"
      :inserted => "inserted"
      :already_there => "already there"
      :deleted => "deleted"
      :found => "found"
      :missing => "not there"
      :opened => "opened"
      :closed => "closed"
      :key(key) => "{key}"
      :end => "the end"
    }
  }
}

pub fn scan_answer(key: Int?) -> Answer {
  if key is some(found) { :key(found) } else { :end }
}

pub fn first_bound(from: Int?) -> Bound {
  Bound { key: from else Int.min_value(), is_inclusive: true }
}

// `given` is the figure from the `tree` line, which `restore` goes back to.
pub type Model {
  pub readonly keys: List<Int> = [],
  pub readonly scans: Map<Text, Bound> = Map(),
  pub readonly given: Figure? = none,
}
  claim every i in 0..@keys.size {
    every j in i + 1..@keys.size { @keys[i] < @keys[j] }
  }

pub fn Model.new() -> Model {
  claim result.keys.is_empty() and result.scans.is_empty() and result.given is none

  Model {}
}

pub fn Model.has(self, key: Int) -> Bool {
  claim result == @keys.has(key)

  @keys.get(@slot_for(key)) == key
}

pub spec fn is_ahead(key: Int, bound: Bound) -> Bool {
  key > bound.key or (bound.is_inclusive and key == bound.key)
}

// Returns the key that a scan with this bound returns next.
pub fn Model.upcoming(self, bound: Bound) -> Int? {
  // It's a key that's there and that the scan hasn't passed, so none is repeated.
  claim if result is some(key) { @keys.has(key) and is_ahead(key, bound) }

  // No key that's ahead of the scan is skipped.
  claim every other in @keys {
    if is_ahead(other, bound) { result is some(key) and key <= other }
  }

  @keys.get(
    @keys.partition_point(key => key < bound.key or (key == bound.key and not bound.is_inclusive))
  )
}

// Whether a scan that has given `answer` skipped no key, and now has just the larger keys ahead.
spec fn is_next(answer: Answer, keys: [Int], before: Bound, after: Bound) -> Bool {
  match answer {
    :key(key) => keys.has(key)
      and is_ahead(key, before)
      and (every other in keys {
        if is_ahead(other, before) { key <= other }
      })
      and every other: Int { is_ahead(other, after) == (other > key) }
    :end => after == before and every key in keys { not is_ahead(key, before) }
    else => false
  }
}

pub fn Model.apply(edit self, operation: Operation) -> Answer {
  // A tree sets the keys, and a restore sets them again. An insertion adds its key and a deletion
  // removes its key. No other key comes or goes.
  claim every key: Int {
    @keys.has(key)
      == if operation is :tree(given) {
        given.holds(key)
      } else if operation is :restore {
        @given is some(given) and given.holds(key)
      } else {
        operation == :insert(key) or ((old @keys).has(key) and operation != :delete(key))
      }
  }

  // Nothing that comes after the tree changes what a restore goes back to.
  claim if operation is :tree(given) { @given == given } else { @given == old @given }

  claim match operation {
    :tree(_) => result == :set
    :restore => result == :restored
    :insert(key) => result == if (old @keys).has(key) { :already_there } else { :inserted }
    :delete(key) => result == if (old @keys).has(key) { :deleted } else { :missing }
    :find(key) => result == if @keys.has(key) { :found } else { :missing }
    :open(scan, from) => result == :opened and @scans.get(scan) is some(bound) and every key: Int {
      is_ahead(key, bound) == not (from is some(first) and key < first)
    }
    :next(scan) => (old @scans).get(scan) is some(before)
      and @scans.get(scan) is some(after)
      and is_next(result, @keys, before, after)
    :close(scan) => result == :closed and not @scans.has(scan)
  }

  // A scan is only opened, moved or closed by an operation that names it.
  claim every other: Text {
    (operation is :open(scan, _) | :next(scan) | :close(scan) and scan == other)
      or @scans.get(other) == (old @scans).get(other)
  }

  match operation {
    :tree(given) => {
      @keys = given.keys()
      @given = given
      :set
    }
    :restore => {
      @keys = @figure().keys()
      :restored
    }
    :insert(key) => {
      slot = @slot_for(key)
      if @keys.get(slot) == key { return :already_there }
      @keys.insert(slot, key)
      :inserted
    }
    :delete(key) => {
      slot = @slot_for(key)
      if @keys.get(slot) != key { return :missing }
      @keys.remove(slot)
      :deleted
    }
    :find(key) => if @has(key) { :found } else { :missing }
    :open(scan, from) => {
      @scans[scan] = first_bound(from)
      :opened
    }
    :next(scan) => {
      key = @upcoming(@scans.get(scan) else panic("a workload only reads open scans"))
        else return :end
      @scans[scan] = Bound { key, is_inclusive: false }
      :key(key)
    }
    :close(scan) => {
      _ = @scans.swap_remove(scan)
      :closed
    }
  }
}

pub fn Model.figure(self) -> read Figure {
  @given else panic("a workload only restores after its tree")
}

fn Model.slot_for(self, key: Int) -> Size { @keys.partition_point(other => other < key) }
