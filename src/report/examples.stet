// Prints a classroom example of a fault.
part of report

// The last of the entries is the first to show the goal.
fn write_example<E>(entries: [Entry], setup: Setup, goal: Goal, print: fn(Str) fails E) {
  example = reduce(setup, operations_among(entries), goal)
  line = entries[entries.size - 1].line_number
  print("\nExample: {goal.symptom.title}, first seen in the {goal.side.title} at line {line}\n")
  print(lesson(example, setup.mistake))
}

// Shows an example's workload, and the trees before and after its last operation.
fn lesson(example: Example, mistake: Mistake?) -> Text {
  last = example.operations.last() else panic("an example ends with the operation that fails")
  var comparison = Comparison(Setup { capacity: example.capacity, mistake })
  for operation in example.operations[..example.operations.size - 1] {
    _ = comparison.apply(operation)
  }

  comparison.recover()
  before = picture(comparison)
  outcome = comparison.apply(last)
  :faulty(findings) = outcome.verdict else panic("an example shows its fault on every run")

  sections = [
    indented(workload.write(example.capacity, example.operations)),
    "  Before {title_of(last)}:",
    before,
    (["  After {title_of(last)}:"] + refills(outcome).map(refill => "    {refill}")).join("\n"),
    picture(comparison),
    findings.map(finding => "  {describe_finding(finding)}").join("\n"),
  ]

  sections.join("\n\n")
}
