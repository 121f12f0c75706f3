// Prints the report on a workload: a heading, a row for each operation and each drawing, a summary,
// and an example of each kind of fault.
part report/rows, report/examples

import ./comparison { Comparison, Finding, Outcome, Verdict }
import ./deletion { Action }
import ./diagram
import ./figure { Figure }
import ./marking { Exercise, Likeness, Mark }
import ./mistake { Mistake }
import ./reduce { Example, Goal, reduce }
import ./subject { Setup }
import ./tally { Label, Tally, fault_label }
import ./view { View }
import ./workload { Entry, Operation, Workload, operations_among }

// When to draw the trees.
pub type DrawWhen = changes | always | off

// Whether no operation so far has shown a fault, and no drawing has failed.
spec fn have_all_passed() -> Bool {
  (every Comparison.apply(_, _) returned outcome { outcome.verdict is not :faulty(_) })
    and every marking.Marker.mark(_, _, _, _) returned mark { mark is not :failed(_) }
}

// Whether as many operations have been run, and as many drawings marked, as these entries have.
spec fn have_all_run(entries: [Entry]) -> Bool {
  Comparison.apply.calls.size == entries.count(entry => entry.request is :operation(_))
    and marking.Marker.mark.calls.size == entries.count(entry => entry.request is :check(_, _))
}

// Returns whether both trees, and every drawing, were free of faults.
pub fn write<E>(
  workload: Workload,
  mistake: Mistake?,
  when: DrawWhen,
  print: fn(Str) fails E,
) -> Bool {
  // It passes just when every operation was run and every drawing marked, and there was no fault in
  // either tree or in any drawing.
  claim if succeeds { result == have_all_passed() }
  claim if succeeds and result { have_all_run(workload.entries) }

  setup = Setup { capacity: workload.capacity, mistake }
  print(heading(setup))

  tally = write_rows(workload.entries, setup, when, print)
  for summary in tally.summaries() { print(summary) }
  for goal, at in tally.first_faults {
    write_example(workload.entries[..at + 1], setup, goal, print)
  }

  tally.has_no_fault()
}

fn heading(setup: Setup) -> Text {
  var text = "A page holds up to {setup.capacity} keys. The old tree deletes in C, and the new one in Stet.\n"
  if setup.mistake is some(mistake) {
    text.add("A mistake is planted in the new tree: {mistake.text}.\n")
  }

  text + "\n" + row("line", "operation", "answer", "difference")
}

// A figure may be of any size, so the report names its line without it.
fn title_of(operation: Operation) -> Text {
  if operation is :tree(_) { "tree" } else { "{operation}" }
}

fn picture(comparison: Comparison) -> Text {
  indented(diagram.draw(comparison.view(:original), comparison.view(:replacement)))
}

fn indented(text: Str) -> Text { text.lines().map(line => "    {line}").join("\n") }

fn describe_finding(finding: Finding) -> Text {
  "{fault_label(finding.fault).text}: the {finding.side.title} {finding.fault}"
}

fn refills(outcome: Outcome) -> List<Text> {
  outcome.actions.filter_map(action => "in the new tree, {try describe_refill(action)}")
}

fn describe_refill(action: Action) -> Text? {
  match action {
    :remove(_) => none
    :borrow(borrower, lender, count) =>
      "p{borrower} borrows {count.with_noun("key", "keys")} from p{lender}"
    :merge(kept, freed) => "p{freed} merges into p{kept}"
    :replace_root(root, _) => "p{root} becomes the root"
  }
}
