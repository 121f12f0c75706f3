// Replays a workload, and prints each operation with a label for how the trees then differ.
import ./comparison { Comparison, Finding, Outcome, Verdict }
import ./deletion { Action }
import ./diagram
import ./mistake { Mistake }
import ./subject { Setup }
import ./workload { Entry, Workload }

// When to draw the trees.
pub type Drawing = changes | always | off

pub table Label | text: Str {
  same          | "same"
  structural    | "structural"
  broken_rule   | "structural, against the rules"
  visible       | "visible"
}

pub fn label(verdict: Verdict) -> Label {
  match verdict {
    :same => :same
    :structural(_) => :structural
    :faulty(findings) => if findings.any(finding => finding.fault.symptom().is_visible) {
      :visible
    } else {
      :broken_rule
    }
  }
}

// Returns whether both trees were free of faults.
pub fn write<E>(
  workload: Workload,
  mistake: Mistake?,
  drawing: Drawing,
  print: fn(Str) fails E,
) -> Bool {
  print(
    "A page holds up to {workload.capacity} keys. The old tree deletes in C, and the new one in Stet."
  )
  if mistake is some(planted) {
    print("A mistake is planted in the new tree: {planted.text}.")
  }

  print("")
  print(row("line", "operation", "answer", "difference"))
  var comparison = Comparison(Setup { capacity: workload.capacity, mistake })
  var counts = Map<Label, Int>()
  var previous = Verdict.same
  for at, entry in workload.entries {
    outcome = comparison.apply(entry.operation)
    counts.increment(label(outcome.verdict))
    print(describe(entry, outcome))
    is_last = at == workload.entries.size - 1
    if should_draw(drawing, previous, outcome.verdict, is_last) {
      print("\n{picture(comparison)}\n")
    }

    previous = outcome.verdict
  }

  if drawing == :off { print("") }  // Otherwise a diagram has just ended with a blank line.
  print(workload.entries.size.with_noun("operation", "operations"))
  for kind in Label.all {
    if counts.get(kind) is some(count) { print("  {count} {kind.text}") }
  }

  not counts.has(:broken_rule) and not counts.has(:visible)
}

fn should_draw(drawing: Drawing, previous: Verdict, verdict: Verdict, is_last: Bool) -> Bool {
  match drawing {
    :always => true
    :off => false
    :changes =>
      is_last or verdict is :faulty(_) or (verdict is :structural(_) and verdict != previous)
  }
}

fn picture(comparison: Comparison) -> Text {
  drawn = diagram.draw(comparison.view(:original), comparison.view(:replacement))
  drawn.lines().map(line => "    {line}").join("\n")
}

fn row(line: Str, operation: Str, answer: Str, difference: Str) -> Text {
  "{line.pad_start(4)}  {operation.pad_end(14)}  {answer.pad_end(13)}  {difference}"
}

fn describe(entry: Entry, outcome: Outcome) -> Text {
  differences: List<Text> = match outcome.verdict {
    :same => [Label.same.text]
    :structural(difference) => ["{Label.structural.text}: {difference.text}"]
    :faulty(findings) => findings.map(finding => describe_finding(finding))
  }

  var lines: List<Text> = [
    row("{entry.line_number}", "{entry.operation}", "{outcome.answer}", differences[0]),
  ]
  for difference in differences[1..] { lines.push(row("", "", "", difference)) }
  for action in outcome.actions {
    if describe_refill(action) is some(text) { lines.push("        in the new tree, {text}") }
  }

  if outcome.verdict is :faulty(_) {
    lines.push("        before going on, both trees are rebuilt with the right keys and scans")
  }

  lines.join("\n")
}

fn describe_finding(finding: Finding) -> Text {
  "{label(:faulty([finding])).text}: the {finding.side.title} {finding.fault}"
}

fn describe_refill(action: Action) -> Text? {
  match action {
    :remove(_) => none
    :borrow(borrower, lender, count) =>
      "p{borrower} borrows {count.with_noun("key", "keys")} from p{lender}"
    :merge(kept, freed) => "p{freed} merges into p{kept}"
    :replace_root(root, _) => "p{root} becomes the root"
  }
}
