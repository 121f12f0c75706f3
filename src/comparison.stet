// Runs the two trees side by side, and judges them after every operation.
import ./audit
import ./btree { Capacity }
import ./deletion { Action }
import ./fault { Fault }
import ./meaning { merged_needlessly }
import ./model { Answer, Model }
import ./shape
import ./soundness { is_filled }
import ./subject { Setup, Side, Subject }
import ./view { View }
import ./workload { Operation }

pub data Finding { side: Side, fault: Fault }

pub type Verdict = same | structural(shape.Difference) | faulty(List<Finding>)

pub fn Verdict.is_visible(self) -> Bool {
  self is :faulty(findings) and findings.any(finding => finding.fault.symptom().is_visible)
}

// `answer` is the right one. If a tree gave another, that's among the verdict's findings.
pub data Outcome { answer: Answer, actions: List<Action>, verdict: Verdict }

// A tree, and how it looked after the latest operation.
type Watched { subject: Subject, view: View }

pub type Comparison {
  pub readonly setup: Setup,
  pub readonly model: Model,
  original: Watched,
  replacement: Watched,
  has_fault: Bool = false,
}
  claim @original.subject.side == :original and @replacement.subject.side == :replacement

pub fn Comparison.new(setup: Setup, model: Model = Model.new()) -> Comparison {
  Comparison {
    setup,
    model,
    original: Watched(Subject(:original, setup, model)),
    replacement: Watched(Subject(:replacement, setup, model)),
  }
}

pub fn Comparison.apply(edit self, operation: Operation) -> Outcome {
  // Each tree is given the operation.
  claim every Watched.apply(_, applied, _, _, _) returned _ { applied == operation }
  claim any Watched.apply(watched, _, _, _, _) returned _ { watched.subject.side == :original }
  claim any Watched.apply(watched, _, _, _, _) returned _ { watched.subject.side == :replacement }

  // The figure that each is given for a restore is the one from the `tree` line, whatever has come
  // since, even a rebuild.
  claim if operation is :tree(given) {
    @model.given == given
  } else {
    @model.given == old @model.given
  }

  claim every Watched.apply(_, _, _, model, _) returned _ { model.given == @model.given }

  // Unless the verdict is a visible difference, both trees have the model's keys and scans.
  claim result.verdict.is_visible()
    or (audit.agrees(@original.view, @model) and audit.agrees(@replacement.view, @model))

  // And both have given the model's answer.
  claim any Model.apply(_, applied) returned answer {
    applied == operation and answer == result.answer
  }

  claim result.verdict.is_visible()
    or every Subject.apply(_, _, _) returned response { response.answer == result.answer }

  // A page that's less than half full or overfull is always a fault. So is a root with one child,
  // and a needless merge.
  claim result.verdict is :faulty(_)
    or (is_filled(@original.view.snapshot, @setup.capacity)
      and is_filled(@replacement.view.snapshot, @setup.capacity))
  claim if operation is :delete(key) and result.verdict is not :faulty(_) and not old @has_fault {
    not merged_needlessly(
      old @original.view.snapshot,
      @original.view.snapshot,
      key,
      @setup.capacity,
    )
      and not merged_needlessly(
        old @replacement.view.snapshot,
        @replacement.view.snapshot,
        key,
        @setup.capacity,
      )
  }

  // That also holds just after a rebuild, since nothing that's found in either tree is dropped.
  claim Watched.apply.calls.size == 2
  claim result.verdict is :faulty(_)
    or every Watched.apply(_, _, _, _, _) returned found { found.1.is_empty() }

  claim if result.verdict is :faulty(findings) { not findings.is_empty() }

  // A cursor that's where it's due is never blamed, in either tree.
  claim if result.verdict is :faulty(findings) {
    every finding in findings {
      audit.is_fair_to_cursors(finding.fault, @view(finding.side), @model)
    }
  }

  @recover()
  answer = @model.apply(operation)
  (_, in_original) = @original.apply(operation, answer, @model, @setup.capacity)
  (actions, in_replacement) = @replacement.apply(operation, answer, @model, @setup.capacity)
  findings = in_original + in_replacement
  @has_fault = not findings.is_empty()
  if @has_fault {
    return Outcome { answer, actions, verdict: :faulty(findings) }
  }

  difference = shape.compare(@original.view, @replacement.view)
  Outcome {
    answer,
    actions,
    verdict: if difference is some(kind) { :structural(kind) } else { :same },
  }
}

// Rebuilds both trees if the latest operation showed a fault. A damaged tree could crash the C
// code, and its one fault would hide any later ones.
pub fn Comparison.recover(edit self) {
  // What the trees are judged against stays as it was.
  claim identical(@model, old @model) and @setup == old @setup

  if @has_fault { self = Comparison(@setup, @model) }
}

pub fn Comparison.view(self, side: Side) -> read View {
  match side {
    :original => @original.view
    :replacement => @replacement.view
  }
}

fn Watched.new(take subject: Subject) -> Watched { Watched { view: subject.view(), subject } }

fn Watched.apply(
  edit self,
  operation: Operation,
  expected: Answer,
  model: Model,
  capacity: Capacity,
) -> (List<Action>, List<Finding>) {
  // The view that's judged is taken afresh, once the tree has been given the operation.
  claim any Subject.apply(_, applied, _) returned _ { applied == operation }
  claim after Subject.apply(_, _, _) returned _ { Subject.view called }
  claim last Subject.view returned latest and identical(latest, @view)

  claim every Subject.apply(_, _, passed) returned _ { passed.given == model.given }

  claim audit.agrees(@view, model) or result.1.any(finding => finding.fault.symptom().is_visible)
  claim (every Subject.apply(_, _, _) returned response { response.answer == expected })
    or result.1.any(finding => finding.fault.symptom().is_visible)
  claim is_filled(@view.snapshot, capacity) or not result.1.is_empty()
  claim if operation is :delete(key) and result.1.is_empty() {
    not merged_needlessly(old @view.snapshot, @view.snapshot, key, capacity)
  }

  claim every finding in result.1 {
    finding.side == @subject.side and audit.is_fair_to_cursors(finding.fault, @view, model)
  }

  claim @subject.side == old @subject.side

  response = @subject.apply(operation, model)
  before = replace(edit @view, @subject.view())
  var faults = audit.audit(@view, model, capacity)
  if response.answer != expected { faults.push(:wrong_answer(response.answer, expected)) }
  if operation is :delete(key) and audit.merge_fault(before, @view, key, capacity) is some(fault) {
    faults.push(fault)
  }

  (response.actions, faults.map(fault => Finding { side: @subject.side, fault }))
}
