// Marks students' drawings as a workload runs.
import ./audit { has_keys }
import ./comparison { Comparison, Outcome }
import ./fault { Fault }
import ./meaning { all_keys, is_chained, is_intact, is_level, leaf_for, merged_needlessly }
import ./shape
import ./soundness { is_filled, is_sound }
import ./subject { Setup, Side }
import ./view { View }
import ./workload { Operation }

pub table Likeness | text: Str {
  both             | "same as both trees"
  original         | "same as the old tree"
  replacement      | "same as the new tree"
  neither          | "structural: unlike either tree"
}

// `passed_unjudged` is for a drawing that's unlike either tree, when its merges are `unjudged`.
pub type Mark = passed(Likeness) | passed_unjudged | failed(Fault)

// A comparison that drawings can be marked against. Other modules can only give it an operation
// through `apply`, so the marker never misses one.
pub type Exercise { pub readonly comparison: Comparison, marker: Marker = Marker {} }

pub fn Exercise.new(setup: Setup) -> Exercise { Exercise { comparison: Comparison(setup) } }

pub fn Exercise.apply(edit self, operation: Operation) -> Outcome {
  @marker.prepare_for(operation, @comparison)
  @comparison.apply(operation)
}

pub fn Exercise.mark(edit self, student: Str, take drawing: View) -> Mark {
  @marker.mark(student, drawing, @comparison)
}

// Whether a drawing's merges are judged.
type Merges =
  | nothing_deleted                     // No key has been deleted in this part.
  | unjudged                            // One has, but there's nothing to judge from.
  | judged(before: View, deleted: Int)  // The latest change deleted this key from this sound tree.

// `own_merges` is for the students who drew just before the latest change of keys, if that was a
// deletion, and `default_merges` is for everyone else. `drawings` has each student's last drawing
// since that change, or none if it failed. A `restore` starts all of this again.
type Marker {
  default_merges: Merges = :nothing_deleted,
  own_merges: Map<Text, Merges> = Map(),
  drawings: Map<Text, View?> = Map(),
}
  // Whether a key has been deleted is the same for everyone.
  claim every _, merges in @own_merges {
    merges is not :nothing_deleted and @default_merges is not :nothing_deleted
  }

// The comparison has to be as the operation will find it.
fn Marker.prepare_for(edit self, operation: Operation, comparison: Comparison) {
  // Only a change of keys or a restore alters what merges are judged from. An insertion leaves
  // nothing, but doesn't hide that a key was deleted. A restore leaves no trace of earlier parts.
  spec had_deleted = (old self).has_deleted()
  claim match operation {
    :restore => not @has_deleted() and @own_merges.is_empty() and @drawings.is_empty()
    :insert(key) if not comparison.model.keys.has(key) => @has_deleted() == had_deleted
      and @default_merges is not :judged(_, _)
      and @own_merges.is_empty()
      and @drawings.is_empty()
    :delete(key) if comparison.model.keys.has(key) => @has_deleted()
      and (if @default_merges is :judged(_, deleted) { deleted == key and not had_deleted })
      and are_judged_from(@own_merges, old @drawings, key)
      and @drawings.is_empty()
    else => identical(self, old self)
  }

  if operation is :restore {
    self = Marker {}
  } else if operation is :insert(key) and not comparison.model.has(key) {
    self = Marker { default_merges: if @has_deleted() { :unjudged } else { :nothing_deleted } }
  } else if operation is :delete(key) and comparison.model.has(key) {
    tree = if @has_deleted() { none } else { everyones_tree(comparison) }
    self = Marker {
      default_merges: merges_from(tree, key),
      own_merges: merges_from_each(@drawings, key),
    }
  }
}

fn Marker.has_deleted(self) -> Bool { @default_merges is not :nothing_deleted }

fn merges_from(take tree: View?, deleted: Int) -> Merges {
  if take tree is some(before) { :judged(before, deleted) } else { :unjudged }
}

fn merges_from_each(drawings: Map<Text, View?>, deleted: Int) -> Map<Text, Merges> {
  claim are_judged_from(result, drawings, deleted)

  var merges = Map<Text, Merges>()
  for student, drawing in drawings {
    invariant every other: Text {
      merges.get(other)
        == if _rest.has(other) { none } else { own_merges_of(other, drawings, deleted) }
    }

    merges[student] = merges_from(drawing, deleted)
  }

  merges
}

// A student who drew is judged from their own drawing, or not at all if it failed.
spec fn own_merges_of(student: Text, drawings: Map<Text, View?>, deleted: Int) -> Merges? {
  match drawings.get(student) {
    some(some(before)) => Merges.judged(before, deleted)
    some(none) => Merges.unjudged
    none => none
  }
}

spec fn are_judged_from(merges: Map<Text, Merges>, drawings: Map<Text, View?>, key: Int) -> Bool {
  every student: Text { merges.get(student) == own_merges_of(student, drawings, key) }
}

// Before a part's first deletion, everyone's tree is the same unless a page has split, and only a
// split changes the number of pages.
fn everyones_tree(comparison: Comparison) -> View? {
  tree = comparison.view(:original)
  has_split = tree.page_count() != first_page_count(comparison)
  if not has_split and fault_in(tree, comparison) is none { tree } else { none }
}

// How many pages each part starts with. Without a figure, that's one empty leaf.
fn first_page_count(comparison: Comparison) -> Int {
  if comparison.model.given is some(given) { given.pages.size } else { 1 }
}

// It only reads the comparison, so a mark can't change the run.
fn Marker.mark(edit self, student: Str, take drawing: View, comparison: Comparison) -> Mark {
  // The mark depends on no drawing but this one, and the student's own from before the deletion.
  claim result == judge(old drawing, (old self).merges_for(student), comparison)

  // Once a key has been deleted, a drawing that's unlike either tree gets a plain pass only if its
  // merges were judged. Until then, it's never said that they weren't.
  claim if (old self).has_deleted() {
    result != :passed(:neither) or (old self).merges_for(student) is :judged(_, _)
  } else {
    result != :passed_unjudged
  }

  // A drawing can't affect another student's mark, now or after a later deletion.
  claim identical(@default_merges, old @default_merges) and identical(@own_merges, old @own_merges)
  claim every other: Text {
    other == student or @drawings.get(other) == (old @drawings).get(other)
  }

  mark = judge(drawing, @merges_for(student), comparison)
  @drawings[student] = if mark is :failed(_) { none } else { drawing }
  mark
}

fn Marker.merges_for(self, student: Str) -> read Merges {
  @own_merges.get(student) else @default_merges
}

spec fn merges_as_it_must(drawing: View, merges: Merges, capacity: Int) -> Bool {
  :judged(before, deleted) = merges else return true
  leaf_for(before.snapshot, deleted) is not none
    and not merged_needlessly(before.snapshot, drawing.snapshot, deleted, capacity)
}

spec fn is_linked(tree: View) -> Bool { is_intact(tree.snapshot) and is_chained(tree.snapshot) }

fn judge(drawing: View, merges: Merges, comparison: Comparison) -> Mark {
  // A drawing that loses or hides a key never passes, and its fault is called visible.
  claim has_keys(drawing.snapshot, comparison.model.keys)
    or (result is :failed(fault) and fault.symptom().is_visible)

  // Nor does one with a page that's under half full or overfull, a root with one child, or leaves
  // at different depths.
  claim (is_filled(drawing.snapshot, comparison.setup.capacity) and is_level(drawing.snapshot))
    or result is :failed(_)

  // Nor does one that has fewer pages than the deletion had to leave.
  claim if merges is :judged(before, deleted) and result is not :failed(_) {
    not merged_needlessly(before.snapshot, drawing.snapshot, deleted, comparison.setup.capacity)
  }

  // A right one never fails.
  claim if is_sound(drawing.snapshot, comparison.setup.capacity)
      and all_keys(drawing.snapshot) == comparison.model.keys
      and merges_as_it_must(drawing, merges, comparison.setup.capacity) {
    result is not :failed(_)
  }

  // It's only said that merges weren't judged if a key was deleted, and they weren't.
  claim if result == :passed_unjudged { merges is :unjudged }

  // It's never the same as a tree that has a broken link.
  claim if result is :passed(:both | :original) { is_linked(comparison.view(:original)) }
  claim if result is :passed(:both | :replacement) { is_linked(comparison.view(:replacement)) }

  if fault_in(drawing, comparison) is some(fault) { return :failed(fault) }
  if merges is :judged(before, deleted)
      and audit.merge_fault(before, drawing, deleted, comparison.setup.capacity) is some(fault) {
    return :failed(fault)
  }

  like =
    likeness(is_like(drawing, comparison, :original), is_like(drawing, comparison, :replacement))
  if like == :neither and merges is :unjudged { :passed_unjudged } else { :passed(like) }
}

fn fault_in(view: View, comparison: Comparison) -> Fault? {
  audit.fault_in_pages(view, comparison.model.keys, comparison.setup.capacity)
}

// The drawing has no fault, so it's unlike a tree that has one, even if that's only in a link.
fn is_like(drawing: View, comparison: Comparison, side: Side) -> Bool {
  tree = comparison.view(side)
  fault_in(tree, comparison) is none and shape.compare(drawing, tree) is none
}

table likeness(is_like_original: Bool, is_like_replacement: Bool) -> Likeness {
  true  | true  => :both
  true  | false => :original
  false | true  => :replacement
  false | false => :neither
}
