// Marks students' drawings. It only reads the comparison, so a mark can't change the run.
import ./audit { has_keys }
import ./comparison { Comparison }
import ./fault { Fault }
import ./shape
import ./soundness { is_filled }
import ./subject { Side }
import ./view { View }

pub table Likeness | text: Str {
  both             | "same as both trees"
  original         | "same as the old tree"
  replacement      | "same as the new tree"
  neither          | "structural: unlike either tree"
}

pub type Mark = passed(Likeness) | failed(Fault)

pub fn judge(drawing: View, comparison: Comparison) -> Mark {
  // A drawing that loses or hides a key never passes, and its fault is called visible.
  claim has_keys(drawing.snapshot, comparison.model.keys)
    or (result is :failed(fault) and fault.symptom().is_visible)

  // Nor does one with a page that's under half full or overfull, or a root with one child.
  claim is_filled(drawing.snapshot, comparison.setup.capacity) or result is :failed(_)

  if fault_in(drawing, comparison) is some(fault) { return :failed(fault) }
  :passed(
    likeness(is_like(drawing, comparison, :original), is_like(drawing, comparison, :replacement))
  )
}

fn fault_in(view: View, comparison: Comparison) -> Fault? {
  audit.fault_in_pages(view, comparison.model.keys, comparison.setup.capacity)
}

// The drawing has no fault, so it's unlike a tree that has one, even if that's only in a link.
fn is_like(drawing: View, comparison: Comparison, side: Side) -> Bool {
  tree = comparison.view(side)
  fault_in(tree, comparison) is none and shape.compare(drawing, tree) is none
}

table likeness(is_like_original: Bool, is_like_replacement: Bool) -> Likeness {
  true  | true  => :both
  true  | false => :original
  false | true  => :replacement
  false | false => :neither
}
