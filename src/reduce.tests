import ./helpers { churn }

// Returns how many operations it takes to show a fault that `wanted` accepts, and that fault's
// goal.
fn first_fault(setup: Setup, operations: [Operation], wanted: fn(Goal) -> Bool) -> (Size, Goal)? {
  var comparison = Comparison(setup), open_scans = Set<Text>()
  for at, operation in operations {
    if track_scans(edit open_scans, operation) is not none { continue }
    :faulty(findings) = comparison.apply(operation).verdict else continue
    if findings.map(finding => goal_of(finding)).first_where(wanted) is some(goal) {
      return (at + 1, goal)
    }
  }

  none
}

test "an example is small, shows its fault as it's written, and needs every operation" {
  mistake = each(Mistake.all)
  setup = Setup { capacity: each(2, 3, 4, 9), mistake }
  operations = churn(each(1, 2), 1200, key_count: 60)
  (length, goal) = first_fault(setup, operations, _ => true) else panic("the mistake shows")

  example = reduce(setup, operations[..length], goal)
  expect example.operations.size <= 10
  written = workload.parse(workload.write(example.capacity, example.operations))
  small_setup = Setup { capacity: written.capacity, mistake }
  replayed = written.entries.map(entry => entry.operation)
  expect first_fault(small_setup, replayed, other => other == goal) == (replayed.size, goal)
  for at in 0..replayed.size {
    expect first_fault(small_setup, replayed[..at] + replayed[at + 1..], other => other == goal)
      is none
  }
}

expect renumbered([:insert(50), :insert(-3), :open("a", 7), :next("a"), :delete(50)])
  == [:insert(3), :insert(1), :open("a", 2), :next("a"), :delete(3)]
