// Marks students' drawings. It only reads the comparison, so a mark can't change the run.
import ./audit { has_keys }
import ./comparison { Comparison }
import ./fault { Fault }
import ./meaning { all_keys, is_chained, is_intact, is_level, leaf_for, merged_needlessly }
import ./shape
import ./soundness { is_filled, is_sound }
import ./subject { Side }
import ./view { View }
import ./workload { Operation }

pub table Likeness | text: Str {
  both             | "same as both trees"
  original         | "same as the old tree"
  replacement      | "same as the new tree"
  neither          | "structural: unlike either tree"
  neither_unjudged | "structural: unlike either tree, merges not judged"
}

pub type Mark = passed(Likeness) | failed(Fault)

// Each student's last drawing in a stretch with no change of keys, or none if that drawing failed.
type Drawings = Map<Text, View?>

// `drawings` are from between this deletion and the change before it. `trees` is how the trees were
// just before it, if it's the first key deleted and no page has split. Until then, everyone's tree
// is the same.
data Deletion { key: Int, drawings: Drawings, trees: View? }

// `deletion` is the latest change of keys, if that was one, and `drawings` are those made since. A
// `restore` starts all of this again.
pub type Marker {
  deletion: Deletion? = none,
  drawings: Drawings = Map(),
  has_deleted: Bool = false,
}

// What a drawing's merges are judged from: a sound tree, and the key that was then deleted from it.
data Basis { before: View, deleted: Int }

pub fn Marker.new() -> Marker { Marker {} }

// Call this just before the comparison is given the operation.
pub fn Marker.prepare_for(edit self, operation: Operation, comparison: Comparison) {
  // Only a change of keys or a restore alters what merges are judged from. An insertion leaves
  // nothing, but doesn't hide that a key was deleted. A restore leaves no trace of earlier parts.
  claim match operation {
    :restore => @deletion is none and @drawings.is_empty() and not @has_deleted
    :insert(key) if not comparison.model.keys.has(key) =>
      @deletion is none and @drawings.is_empty() and @has_deleted == old @has_deleted
    :delete(key) if comparison.model.keys.has(key) => @deletion is some(deletion)
      and deletion.key == key
      and identical(deletion.drawings, old @drawings)
      and (deletion.trees is none or not old @has_deleted)
      and @drawings.is_empty()
      and @has_deleted
    else => identical(self, old self)
  }

  if operation is :restore {
    self = Marker.new()
  } else if operation is :insert(key) and not comparison.model.has(key) {
    @deletion = none
    @drawings = Map()
  } else if operation is :delete(key) and comparison.model.has(key) {
    tree = comparison.view(:original)

    // Before a part's first deletion, only a split changes the number of pages.
    is_everyones = not @has_deleted and tree.page_count() == first_page_count(comparison)
    trees: View? = if is_everyones and fault_in(tree, comparison) is none { tree } else { none }
    @deletion = Deletion { key, drawings: replace(edit @drawings, Map()), trees }
    @has_deleted = true
  }
}

// How many pages each part starts with. Without a figure, that's one empty leaf.
fn first_page_count(comparison: Comparison) -> Int {
  if comparison.model.given is some(given) { given.pages.size } else { 1 }
}

pub fn Marker.mark(edit self, student: Str, take drawing: View, comparison: Comparison) -> Mark {
  // The mark depends on no drawing but this one, and the student's own from before the deletion.
  claim result == judge(old drawing, (old self).basis(student), old @has_deleted, comparison)

  // Once a key has been deleted, a drawing that's unlike either tree gets a plain pass only if its
  // merges were judged.
  claim if result == :passed(:neither) and old @has_deleted {
    (old self).basis(student) is not none
  }

  // A drawing can't affect another student's mark, now or after a later deletion.
  claim identical(@deletion, old @deletion) and @has_deleted == old @has_deleted
  claim every other: Text {
    other == student or @drawings.get(other) == (old @drawings).get(other)
  }

  mark = judge(drawing, @basis(student), @has_deleted, comparison)
  @drawings[student] = if mark is :passed(_) { drawing } else { none }
  mark
}

fn Marker.basis(self, student: Str) -> Basis? {
  deletion = try @deletion
  before = if deletion.drawings.get(student) is some(own) { own } else { deletion.trees }
  Basis { before: try before, deleted: deletion.key }
}

spec fn merges_as_it_must(drawing: View, basis: Basis?, capacity: Int) -> Bool {
  from = basis else return true
  leaf_for(from.before.snapshot, from.deleted) is not none
    and not merged_needlessly(from.before.snapshot, drawing.snapshot, from.deleted, capacity)
}

spec fn is_linked(tree: View) -> Bool { is_intact(tree.snapshot) and is_chained(tree.snapshot) }

fn judge(drawing: View, basis: Basis?, has_deleted: Bool, comparison: Comparison) -> Mark {
  // A drawing that loses or hides a key never passes, and its fault is called visible.
  claim has_keys(drawing.snapshot, comparison.model.keys)
    or (result is :failed(fault) and fault.symptom().is_visible)

  // Nor does one with a page that's under half full or overfull, a root with one child, or leaves
  // at different depths.
  claim (is_filled(drawing.snapshot, comparison.setup.capacity) and is_level(drawing.snapshot))
    or result is :failed(_)

  // Nor does one that has fewer pages than the deletion had to leave.
  claim if basis is some(from) and result is :passed(_) {
    not merged_needlessly(
      from.before.snapshot, drawing.snapshot, from.deleted, comparison.setup.capacity,
    )
  }

  // A right one never fails.
  claim if is_sound(drawing.snapshot, comparison.setup.capacity)
      and all_keys(drawing.snapshot) == comparison.model.keys
      and merges_as_it_must(drawing, basis, comparison.setup.capacity) {
    result is :passed(_)
  }

  // It's only said that merges weren't judged if a key was deleted, and they weren't.
  claim if result == :passed(:neither_unjudged) { has_deleted and basis is none }

  // It's never the same as a tree that has a broken link.
  claim if result is :passed(:both | :original) { is_linked(comparison.view(:original)) }
  claim if result is :passed(:both | :replacement) { is_linked(comparison.view(:replacement)) }

  if fault_in(drawing, comparison) is some(fault) { return :failed(fault) }
  if basis is some(from)
      and audit.merge_fault(from.before, drawing, from.deleted, comparison.setup.capacity)
        is some(fault) {
    return :failed(fault)
  }

  :passed(
    likeness(
      is_like(drawing, comparison, :original),
      is_like(drawing, comparison, :replacement),
      is_unjudged: has_deleted and basis is none,
    )
  )
}

fn fault_in(view: View, comparison: Comparison) -> Fault? {
  audit.fault_in_pages(view, comparison.model.keys, comparison.setup.capacity)
}

// The drawing has no fault, so it's unlike a tree that has one, even if that's only in a link.
fn is_like(drawing: View, comparison: Comparison, side: Side) -> Bool {
  tree = comparison.view(side)
  fault_in(tree, comparison) is none and shape.compare(drawing, tree) is none
}

table likeness(is_like_original: Bool, is_like_replacement: Bool, is_unjudged: Bool) -> Likeness {
  true  | true  | _     => :both
  true  | false | _     => :original
  false | true  | _     => :replacement
  false | false | false => :neither
  false | false | true  => :neither_unjudged
}
