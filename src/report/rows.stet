// Runs a workload, and prints each operation with a label for how the trees then differ, and each
// student's drawing with its mark.
part of report

// A run so far. `previous` is the verdict on its latest operation.
type Run { when: DrawWhen, exercise: Exercise, tally: Tally, previous: Verdict = :same }

fn write_rows<E>(entries: [Entry], setup: Setup, when: DrawWhen, print: fn(Str) fails E) -> Tally {
  claim if succeeds {
    result.has_no_fault() == have_all_passed() and have_all_run(entries)
  }

  var run = Run { when, exercise: Exercise(setup), tally: Tally.new() }
  var ends_with_diagram = false
  for at, entry in entries {
    invariant run.tally.has_no_fault() == have_all_passed() and have_all_run(entries[..at])

    ends_with_diagram = match entry.request {
      :operation(operation) => run.write_operation(entries, at, operation, print)
      :check(student, drawing) => run.write_check(entry.line_number, student, drawing, print)
    }
  }

  // A diagram ends with a blank line of its own. With no rows, only `--draw off` leaves one.
  needs_gap = if entries.is_empty() { when == :off } else { not ends_with_diagram }
  if needs_gap { print("") }
  run.tally
}

// Runs the operation of the entry `at`, and prints its row. Returns whether it drew the trees too.
fn Run.write_operation<E>(
  edit self,
  entries: [Entry],
  at: Size,
  operation: Operation,
  print: fn(Str) fails E,
) -> Bool {
  outcome = @exercise.apply(operation)
  @tally.add_operation(at, outcome.verdict)
  print(describe(entries[at].line_number, operation, outcome))

  is_drawn = should_draw(@when, @previous, outcome.verdict, is_last: ends_part(entries[at + 1..]))
  if is_drawn { print("\n{picture(@exercise.comparison)}\n") }
  @previous = outcome.verdict
  is_drawn
}

// Marks the drawing, and prints its row. Returns whether it drew that beside the old tree too.
fn Run.write_check<E>(
  edit self,
  line_number: Int,
  student: Str,
  drawing: Figure,
  print: fn(Str) fails E,
) -> Bool {
  mark = @exercise.mark(student, drawing.view())
  @tally.add_drawing(mark)
  print(describe_mark(line_number, student, mark))

  is_drawn = should_draw_check(@when, mark)
  if is_drawn {
    print("\n{beside_original(@exercise.comparison, student, drawing.view())}\n")
  }

  is_drawn
}

// Whether the operation that these entries follow is the last before a `restore`, or of them all.
fn ends_part(later: [Entry]) -> Bool {
  next = later.first_where(entry => entry.request is :operation(_)) else return true
  next.request is :operation(:restore)
}

fn should_draw(when: DrawWhen, previous: Verdict, verdict: Verdict, is_last: Bool) -> Bool {
  match when {
    :always => true
    :off => false
    :changes =>
      is_last or verdict is :faulty(_) or (verdict is :structural(_) and verdict != previous)
  }
}

fn should_draw_check(when: DrawWhen, mark: Mark) -> Bool {
  match when {
    :always => true
    :off => false
    :changes => mark is :failed(_)
  }
}

fn beside_original(comparison: Comparison, student: Str, drawn: View) -> Text {
  without_scans = View { snapshot: comparison.view(:original).snapshot }
  indented(diagram.draw(without_scans, drawn, "{student}'s tree"))
}

fn row(line: Str, operation: Str, answer: Str, difference: Str) -> Text {
  "{line.pad_start(4)}  {operation.pad_end(14)}  {answer.pad_end(13)}  {difference}"
}

fn describe(line_number: Int, operation: Operation, outcome: Outcome) -> Text {
  differences: List<Text> = match outcome.verdict {
    :same => [Label.same.text]
    :structural(difference) => ["{Label.structural.text}: {difference.text}"]
    :faulty(findings) => findings.map(finding => describe_finding(finding))
  }

  var lines: List<Text> = [
    row("{line_number}", title_of(operation), "{outcome.answer}", differences[0]),
  ]
  for difference in differences[1..] { lines.push(row("", "", "", difference)) }
  for refill in refills(outcome) { lines.push("        {refill}") }
  if outcome.verdict is :faulty(_) {
    lines.push("        before going on, both trees are rebuilt with the right keys and scans")
  }

  lines.join("\n")
}

fn describe_mark(line_number: Int, student: Str, mark: Mark) -> Text {
  (answer, difference): (Str, Text) = match mark {
    :passed(likeness) => ("passes", likeness.text)
    :passed_unjudged => ("passes", "{Likeness.neither.text}, merges not judged")
    :failed(fault) => ("fails", "{fault_label(fault).text}: {student}'s tree {fault}")
  }

  row("{line_number}", "check {student}", answer, difference)
}
