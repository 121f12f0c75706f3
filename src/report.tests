import random
import ./fault { Fault }
import ./helpers { churn_from, figure_of, operations_in, outline_of, random_tree }
import ./subject { Side }

test "an example's first diagram shows the trees that its last operation really gets" {
  operations = operations_in("insert 1 2 3 4 5 6 7 8 9\ndelete 1 2")
  (before, after) = lesson(Example { capacity: 4, operations }, :short_copy).cut_text("After")
  expect not before.contains("*") and after is some(rest) and rest.contains("has lost key 5")
}

fn described(fault: Fault) -> Text { describe_finding(Finding { side: :original, fault }) }

test "the faults that no planted mistake shows get their labels too" {
  visible = "visible: the old tree"
  expect described(:wrong_answer(:found, :missing))
    == "{visible} answers \"found\" instead of \"not there\""
  expect described(:stray_key(7)) == "{visible} has key 7 where it shouldn't"

  harmless = "structural, against the rules: the old tree"
  expect described(:overfull_page(1)) == "{harmless} has too many keys in p1"
  expect described(:needless_root) == "{harmless} keeps a root that has only one child"
  expect described(:needless_merge) == "{harmless} merges pages when a sibling could lend"
  expect described(:uneven_depth) == "{harmless} has leaves at different depths"
  expect described(:leaked_page) == "{harmless} keeps a page that nothing links to"
}

fn report_of(lines: [Text], mistake: Mistake?, when: DrawWhen) -> List<Text> {
  var printed = List<Text>()
  _ = write(workload.parse(lines.join("\n")), mistake, when, text => printed.push(text))
  printed
}

// A workload in which three students keep drawing the old tree, the new one or the first one.
fn with_checks(seed: Int) -> List<Text> {
  given = figure_of(random_tree(seed, 3, height: 1))
  var rng = random.new(seed), lines: List<Text> = ["capacity 3"]
  var comparison = Comparison(Setup { capacity: 3 })
  draining = given.keys().map(key => Operation.delete(key))
  first_part = churn_from(given, seed, 15) + [:open("a", 14)] + draining
  for operation in first_part + [:restore] + draining[..3] + [:restore, :restore] {
    lines.push("{operation}")
    _ = comparison.apply(operation)
    for student in ["s0", "ann", "bob"] {
      outlines = Side.all.map(side => outline_of(comparison.view(side).snapshot))
      drawn = outlines.get(rng.below(3)) else "{given}"
      if rng.below(2) == 0 { lines.push("check {student} {drawn}") }
    }
  }

  lines
}

// Blanks the lines out, so that the others keep their numbers.
fn without(lines: [Text], start: Str) -> List<Text> {
  lines.map(line => if line.starts_with(start) { "" } else { line })
}

test "checks change no operation's row, diagram or example" {
  mistake: Mistake? = if each(false, true) { each(Mistake.all) } else { none }
  when = each(DrawWhen.all)
  lines = with_checks(seed: 1)
  rest = report_of(lines, mistake, when).filter(text => {
    not (text.is_empty()
      or text.contains("  check ")
      or text.contains("'s tree")
      or text.contains(" drawings"))
  })

  expect rest
    == report_of(without(lines, "check"), mistake, when).filter(text => not text.is_empty())
  expect rest.any(text => text.contains("Example:")) == (mistake is not none)
}

test "no student's drawing affects another's mark" (seed: u32) {
  lines = with_checks(seed)
  alone = without(without(lines, "check bob"), "check s0")
  expect report_of(lines, none, :off).filter(text => text.contains("check ann"))
    == report_of(alone, none, :off).filter(text => text.contains("check ann"))
}
