// What an index should hold and answer, worked out on a sorted list with no pages. Both trees are
// judged against this, so a report can say which of them is wrong.
import ./btree { Bound }
import ./workload { Operation }

pub type Answer =
  | inserted
  | already_there
  | deleted
  | found
  | missing
  | opened
  | closed
  | key(Int)
  | end

pub Answer is Shown {
  fn text(self) -> Text {
    match self {
      :inserted => "inserted"
      :already_there => "already there"
      :deleted => "deleted"
      :found => "found"
      :missing => "not there"
      :opened => "opened"
      :closed => "closed"
      :key(key) => "{key}"
      :end => "the end"
    }
  }
}

pub fn scan_answer(key: Int?) -> Answer {
  if key is some(found) { :key(found) } else { :end }
}

pub fn first_bound(from: Int?) -> Bound {
  Bound { key: from else Int.min_value(), is_inclusive: true }
}

pub type Model { pub readonly keys: List<Int> = [], pub readonly scans: Map<Text, Bound> = Map() }
  claim every i in 0..@keys.size {
    every j in i + 1..@keys.size { @keys[i] < @keys[j] }
  }

pub fn Model.new() -> Model { Model {} }

spec fn is_ahead(key: Int, bound: Bound) -> Bool {
  key > bound.key or (bound.is_inclusive and key == bound.key)
}

// Returns the key that a scan with this bound returns next.
pub fn Model.upcoming(self, bound: Bound) -> Int? {
  // It's a key that's there and that the scan hasn't passed, so none is repeated.
  claim if result is some(key) { @keys.has(key) and is_ahead(key, bound) }

  // No key that's ahead of the scan is skipped.
  claim every other in @keys {
    if is_ahead(other, bound) { result is some(key) and key <= other }
  }

  @keys.get(
    @keys.partition_point(key => key < bound.key or (key == bound.key and not bound.is_inclusive))
  )
}

pub fn Model.apply(edit self, operation: Operation) -> Answer {
  match operation {
    :insert(key) => {
      slot = @slot_for(key)
      if @keys.get(slot) == key { return :already_there }
      @keys.insert(slot, key)
      :inserted
    }
    :delete(key) => {
      slot = @slot_for(key)
      if @keys.get(slot) != key { return :missing }
      @keys.remove(slot)
      :deleted
    }
    :find(key) => if @keys.get(@slot_for(key)) == key { :found } else { :missing }
    :open(scan, from) => {
      @scans[scan] = first_bound(from)
      :opened
    }
    :next(scan) => {
      key = @upcoming(@scans.get(scan) else panic("a workload only reads open scans"))
        else return :end
      @scans[scan] = Bound { key, is_inclusive: false }
      :key(key)
    }
    :close(scan) => {
      _ = @scans.swap_remove(scan)
      :closed
    }
  }
}

fn Model.slot_for(self, key: Int) -> Size { @keys.partition_point(other => other < key) }
