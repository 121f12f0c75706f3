// Replays a workload, and prints each operation with a label for how the trees then differ, and
// each student's drawing with its mark.
import ./comparison { Comparison, Finding, Outcome, Verdict }
import ./deletion { Action }
import ./diagram
import ./fault { Fault }
import ./marking { Exercise, Likeness, Mark }
import ./mistake { Mistake }
import ./reduce { Example, Goal, goal_of, reduce }
import ./subject { Setup }
import ./view { View }
import ./workload { Entry, Operation, Workload, operations_among }

// When to draw the trees.
pub type DrawWhen = changes | always | off

pub table Label | text: Str {
  same          | "same"
  structural    | "structural"
  broken_rule   | "structural, against the rules"
  visible       | "visible"
}

fn label(verdict: Verdict) -> Label {
  claim (result == :visible) == verdict.is_visible()

  // No fault is given a label that says it's harmless.
  claim (result is :same | :structural) == (verdict is not :faulty(_))

  match verdict {
    :same => :same
    :structural(_) => :structural
    :faulty(_) => if verdict.is_visible() { :visible } else { :broken_rule }
  }
}

fn fault_label(fault: Fault) -> Label {
  claim result == label(:faulty([Finding { side: :original, fault }]))

  if fault.symptom().is_visible { :visible } else { :broken_rule }
}

fn mark_label(mark: Mark) -> Label {
  claim (result is :same | :structural) == (mark is not :failed(_))

  match mark {
    :passed(:neither) | :passed_unjudged => :structural
    :passed(_) => :same
    :failed(fault) => fault_label(fault)
  }
}

// Returns whether both trees, and every drawing, were free of faults.
pub fn write<E>(
  workload: Workload,
  mistake: Mistake?,
  when: DrawWhen,
  print: fn(Str) fails E,
) -> Bool {
  // It passes just when every operation was run and every drawing marked, and there was no fault in
  // either tree or in any drawing.
  claim if succeeds {
    result
      == ((every Comparison.apply(_, _) returned outcome { outcome.verdict is not :faulty(_) })
        and every marking.Marker.mark(_, _, _, _) returned mark { mark is not :failed(_) })
  }

  claim if succeeds and result {
    Comparison.apply.calls.size == workload.entries.count(entry => entry.request is :operation(_))
      and marking.Marker.mark.calls.size
        == workload.entries.count(entry => entry.request is :check(_, _))
  }

  setup = Setup { capacity: workload.capacity, mistake }
  print(heading(setup))

  var exercise = Exercise(setup), previous = Verdict.same, counts = Map<Label, Int>()
  var first_seen = Map<Goal, Size>()
  var marks = Map<Label, Int>(), have_all_passed = true
  var needs_gap = when == :off  // A diagram ends with a blank line of its own.
  for at, entry in workload.entries {
    invariant Comparison.apply.calls.size
      == workload.entries[..at].count(done => done.request is :operation(_))
    invariant marking.Marker.mark.calls.size
      == workload.entries[..at].count(done => done.request is :check(_, _))

    match entry.request {
      :operation(operation) => {
        outcome = exercise.apply(operation)
        print(describe(entry.line_number, operation, outcome))
        is_last = ends_part(workload.entries[at + 1..])
        needs_gap = not should_draw(when, previous, outcome.verdict, is_last)
        if not needs_gap { print("\n{picture(exercise.comparison)}\n") }

        counts.increment(label(outcome.verdict))
        if outcome.verdict is :faulty(findings) {
          for finding in findings { _ = first_seen.get_or_insert(goal_of(finding), at) }
        }

        previous = outcome.verdict
      }
      :check(student, drawing) => {
        mark = exercise.mark(student, drawing.view())
        print(describe_mark(entry.line_number, student, mark))
        needs_gap = not should_draw_check(when, mark)
        if not needs_gap {
          print("\n{beside_original(exercise.comparison, student, drawing.view())}\n")
        }

        marks.increment(mark_label(mark))
        if mark is :failed(_) { have_all_passed = false }
      }
    }
  }

  if needs_gap { print("") }
  print(summary(counts, "operation", "operations"))
  if not marks.is_empty() { print(summary(marks, "drawing", "drawings")) }

  for goal, at in first_seen {
    example = reduce(setup, operations_among(workload.entries[..at + 1]), goal)
    print(
      "\nExample: {goal.symptom.title}, first seen in the {goal.side.title} at line {workload.entries[at].line_number}\n"
    )
    print(lesson(example, mistake))
  }

  first_seen.is_empty() and have_all_passed
}

fn heading(setup: Setup) -> Text {
  var text = "A page holds up to {setup.capacity} keys. The old tree deletes in C, and the new one in Stet.\n"
  if setup.mistake is some(mistake) {
    text.add("A mistake is planted in the new tree: {mistake.text}.\n")
  }

  text + "\n" + row("line", "operation", "answer", "difference")
}

fn summary(counts: Map<Label, Int>, singular: Str, plural: Str) -> Text {
  var text = counts.values().sum().with_noun(singular, plural)
  for kind in Label.all {
    if counts.get(kind) is some(count) { text.add("\n  {count} {kind.text}") }
  }

  text
}

// Shows an example's workload, and the trees before and after its last operation.
fn lesson(example: Example, mistake: Mistake?) -> Text {
  last = example.operations.last() else panic("an example ends with the operation that fails")
  var comparison = Comparison(Setup { capacity: example.capacity, mistake })
  for operation in example.operations[..example.operations.size - 1] {
    _ = comparison.apply(operation)
  }

  comparison.recover()
  before = picture(comparison)
  outcome = comparison.apply(last)
  :faulty(findings) = outcome.verdict else panic("an example shows its fault on every run")

  sections = [
    indented(workload.write(example.capacity, example.operations)),
    "  Before {last}:",
    before,
    (["  After {last}:"] + refills(outcome).map(refill => "    {refill}")).join("\n"),
    picture(comparison),
    findings.map(finding => "  {describe_finding(finding)}").join("\n"),
  ]

  sections.join("\n\n")
}

// Whether the operation that these entries follow is the last before a `restore`, or of them all.
fn ends_part(later: [Entry]) -> Bool {
  next = later.first_where(entry => entry.request is :operation(_)) else return true
  next.request is :operation(:restore)
}

fn should_draw(when: DrawWhen, previous: Verdict, verdict: Verdict, is_last: Bool) -> Bool {
  match when {
    :always => true
    :off => false
    :changes =>
      is_last or verdict is :faulty(_) or (verdict is :structural(_) and verdict != previous)
  }
}

fn should_draw_check(when: DrawWhen, mark: Mark) -> Bool {
  match when {
    :always => true
    :off => false
    :changes => mark is :failed(_)
  }
}

fn beside_original(comparison: Comparison, student: Str, drawn: View) -> Text {
  without_scans = View { snapshot: comparison.view(:original).snapshot }
  indented(diagram.draw(without_scans, drawn, "{student}'s tree"))
}

fn picture(comparison: Comparison) -> Text {
  indented(diagram.draw(comparison.view(:original), comparison.view(:replacement)))
}

fn indented(text: Str) -> Text { text.lines().map(line => "    {line}").join("\n") }

fn row(line: Str, operation: Str, answer: Str, difference: Str) -> Text {
  "{line.pad_start(4)}  {operation.pad_end(14)}  {answer.pad_end(13)}  {difference}"
}

fn describe(line_number: Int, operation: Operation, outcome: Outcome) -> Text {
  differences: List<Text> = match outcome.verdict {
    :same => [Label.same.text]
    :structural(difference) => ["{Label.structural.text}: {difference.text}"]
    :faulty(findings) => findings.map(finding => describe_finding(finding))
  }

  var lines: List<Text> = [row("{line_number}", "{operation}", "{outcome.answer}", differences[0])]
  for difference in differences[1..] { lines.push(row("", "", "", difference)) }
  for refill in refills(outcome) { lines.push("        {refill}") }
  if outcome.verdict is :faulty(_) {
    lines.push("        before going on, both trees are rebuilt with the right keys and scans")
  }

  lines.join("\n")
}

fn describe_mark(line_number: Int, student: Str, mark: Mark) -> Text {
  (answer, difference): (Str, Text) = match mark {
    :passed(likeness) => ("passes", likeness.text)
    :passed_unjudged => ("passes", "{Likeness.neither.text}, merges not judged")
    :failed(fault) => ("fails", "{fault_label(fault).text}: {student}'s tree {fault}")
  }

  row("{line_number}", "check {student}", answer, difference)
}

fn describe_finding(finding: Finding) -> Text {
  "{fault_label(finding.fault).text}: the {finding.side.title} {finding.fault}"
}

fn refills(outcome: Outcome) -> List<Text> {
  outcome.actions.filter_map(action => "in the new tree, {try describe_refill(action)}")
}

fn describe_refill(action: Action) -> Text? {
  match action {
    :remove(_) => none
    :borrow(borrower, lender, count) =>
      "p{borrower} borrows {count.with_noun("key", "keys")} from p{lender}"
    :merge(kept, freed) => "p{freed} merges into p{kept}"
    :replace_root(root, _) => "p{root} becomes the root"
  }
}
