// Replays a workload, and prints each operation with a label for how the trees then differ.
import ./comparison { Comparison, Finding, Outcome, Verdict }
import ./deletion { Action }
import ./diagram
import ./mistake { Mistake }
import ./reduce { Example, Goal, goal_of, reduce }
import ./subject { Setup }
import ./workload { Entry, Workload }

// When to draw the trees.
pub type Drawing = changes | always | off

pub table Label | text: Str {
  same          | "same"
  structural    | "structural"
  broken_rule   | "structural, against the rules"
  visible       | "visible"
}

fn label(verdict: Verdict) -> Label {
  claim (result == :visible) == verdict.is_visible()

  // No fault is given a label that says it's harmless.
  claim (result is :same | :structural) == (verdict is not :faulty(_))

  match verdict {
    :same => :same
    :structural(_) => :structural
    :faulty(_) => if verdict.is_visible() { :visible } else { :broken_rule }
  }
}

// Returns whether both trees were free of faults.
pub fn write<E>(
  workload: Workload,
  mistake: Mistake?,
  drawing: Drawing,
  print: fn(Str) fails E,
) -> Bool {
  // It passes just when every operation was run, and none was a fault in either tree.
  claim if succeeds {
    result == every Comparison.apply(_, _) returned outcome { outcome.verdict is not :faulty(_) }
  }

  claim if succeeds and result { Comparison.apply.calls.size == workload.entries.size }

  setup = Setup { capacity: workload.capacity, mistake }
  print(heading(setup))

  var comparison = Comparison(setup), previous = Verdict.same, counts = Map<Label, Int>()
  var first_seen = Map<Goal, Size>()
  for at, entry in workload.entries {
    outcome = comparison.apply(entry.operation)
    print(describe(entry, outcome))
    is_last = at == workload.entries.size - 1
    if should_draw(drawing, previous, outcome.verdict, is_last) {
      print("\n{picture(comparison)}\n")
    }

    counts.increment(label(outcome.verdict))
    if outcome.verdict is :faulty(findings) {
      for finding in findings { _ = first_seen.get_or_insert(goal_of(finding), at) }
    }

    previous = outcome.verdict
  }

  if drawing == :off { print("") }  // Otherwise a diagram has just ended with a blank line.
  print(summary(counts))

  for goal, at in first_seen {
    example = reduce(setup, workload.entries[..at + 1].map(entry => entry.operation), goal)
    print(
      "\nExample: {goal.symptom.title}, first seen in the {goal.side.title} at line {workload.entries[at].line_number}\n"
    )
    print(lesson(example, mistake))
  }

  first_seen.is_empty()
}

fn heading(setup: Setup) -> Text {
  var text = "A page holds up to {setup.capacity} keys. The old tree deletes in C, and the new one in Stet.\n"
  if setup.mistake is some(mistake) {
    text.add("A mistake is planted in the new tree: {mistake.text}.\n")
  }

  text + "\n" + row("line", "operation", "answer", "difference")
}

fn summary(counts: Map<Label, Int>) -> Text {
  var text = counts.values().sum().with_noun("operation", "operations")
  for kind in Label.all {
    if counts.get(kind) is some(count) { text.add("\n  {count} {kind.text}") }
  }

  text
}

// Shows an example's workload, and the trees before and after its last operation.
fn lesson(example: Example, mistake: Mistake?) -> Text {
  last = example.operations.last() else panic("an example ends with the operation that fails")
  var comparison = Comparison(Setup { capacity: example.capacity, mistake })
  for operation in example.operations[..example.operations.size - 1] {
    _ = comparison.apply(operation)
  }

  comparison.recover()
  before = picture(comparison)
  outcome = comparison.apply(last)
  :faulty(findings) = outcome.verdict else panic("an example shows its fault on every run")

  sections = [
    indented(workload.write(example.capacity, example.operations)),
    "  Before {last}:",
    before,
    (["  After {last}:"] + refills(outcome).map(refill => "    {refill}")).join("\n"),
    picture(comparison),
    findings.map(finding => "  {describe_finding(finding)}").join("\n"),
  ]

  sections.join("\n\n")
}

fn should_draw(drawing: Drawing, previous: Verdict, verdict: Verdict, is_last: Bool) -> Bool {
  match drawing {
    :always => true
    :off => false
    :changes =>
      is_last or verdict is :faulty(_) or (verdict is :structural(_) and verdict != previous)
  }
}

fn picture(comparison: Comparison) -> Text {
  indented(diagram.draw(comparison.view(:original), comparison.view(:replacement)))
}

fn indented(text: Str) -> Text { text.lines().map(line => "    {line}").join("\n") }

fn row(line: Str, operation: Str, answer: Str, difference: Str) -> Text {
  "{line.pad_start(4)}  {operation.pad_end(14)}  {answer.pad_end(13)}  {difference}"
}

fn describe(entry: Entry, outcome: Outcome) -> Text {
  differences: List<Text> = match outcome.verdict {
    :same => [Label.same.text]
    :structural(difference) => ["{Label.structural.text}: {difference.text}"]
    :faulty(findings) => findings.map(finding => describe_finding(finding))
  }

  var lines: List<Text> = [
    row("{entry.line_number}", "{entry.operation}", "{outcome.answer}", differences[0]),
  ]
  for difference in differences[1..] { lines.push(row("", "", "", difference)) }
  for refill in refills(outcome) { lines.push("        {refill}") }
  if outcome.verdict is :faulty(_) {
    lines.push("        before going on, both trees are rebuilt with the right keys and scans")
  }

  lines.join("\n")
}

fn describe_finding(finding: Finding) -> Text {
  "{label(:faulty([finding])).text}: the {finding.side.title} {finding.fault}"
}

fn refills(outcome: Outcome) -> List<Text> {
  outcome.actions.filter_map(action => "in the new tree, {try describe_refill(action)}")
}

fn describe_refill(action: Action) -> Text? {
  match action {
    :remove(_) => none
    :borrow(borrower, lender, count) =>
      "p{borrower} borrows {count.with_noun("key", "keys")} from p{lender}"
    :merge(kept, freed) => "p{freed} merges into p{kept}"
    :replace_root(root, _) => "p{root} becomes the root"
  }
}
