// Labels each operation and each drawing, and counts them for the summary and the exit code.
import ./comparison { Finding, Verdict }
import ./fault { Fault }
import ./marking { Mark }
import ./reduce { Goal, goal_of }

pub table Label | text: Str {
  same          | "same"
  structural    | "structural"
  broken_rule   | "structural, against the rules"
  visible       | "visible"
}

fn label(verdict: Verdict) -> Label {
  claim (result == :visible) == verdict.is_visible()

  // No fault is given a label that says it's harmless.
  claim (result is :same | :structural) == (verdict is not :faulty(_))

  match verdict {
    :same => :same
    :structural(_) => :structural
    :faulty(_) => if verdict.is_visible() { :visible } else { :broken_rule }
  }
}

pub fn fault_label(fault: Fault) -> Label {
  claim result == label(:faulty([Finding { side: :original, fault }]))

  if fault.symptom().is_visible { :visible } else { :broken_rule }
}

fn mark_label(mark: Mark) -> Label {
  claim (result is :same | :structural) == (mark is not :failed(_))

  match mark {
    :passed(:neither) | :passed_unjudged => :structural
    :passed(_) => :same
    :failed(fault) => fault_label(fault)
  }
}

// `first_faults` has the position of the entry at which each kind of fault first showed.
pub type Tally {
  operations: Map<Label, Int> = Map(),
  drawings: Map<Label, Int> = Map(),
  pub readonly first_faults: Map<Goal, Size> = Map(),
}

pub fn Tally.new() -> Tally { Tally {} }

pub fn Tally.add_operation(edit self, at: Size, verdict: Verdict) {
  spec has_finding = verdict is :faulty(found) and not found.is_empty()
  claim @has_no_fault() == ((old self).has_no_fault() and not has_finding)

  @operations.increment(label(verdict))
  if verdict is :faulty(findings) {
    for finding in findings { _ = @first_faults.get_or_insert(goal_of(finding), at) }
  }
}

pub fn Tally.add_drawing(edit self, mark: Mark) { @drawings.increment(mark_label(mark)) }

pub fn Tally.has_no_fault(self) -> Bool {
  @first_faults.is_empty() and not @drawings.has(:broken_rule) and not @drawings.has(:visible)
}

// One for the operations, and one for the drawings if there were any.
pub fn Tally.summaries(self) -> List<Text> {
  operations = summary(@operations, "operation", "operations")
  if @drawings.is_empty() { return [operations] }
  [operations, summary(@drawings, "drawing", "drawings")]
}

fn summary(counts: Map<Label, Int>, singular: Str, plural: Str) -> Text {
  var text = counts.values().sum().with_noun(singular, plural)
  for kind in Label.all {
    if counts.get(kind) is some(count) { text.add("\n  {count} {kind.text}") }
  }

  text
}
