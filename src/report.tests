import ./fault { Fault }

test "an example's first diagram shows the trees that its last operation really gets" {
  operations = workload.parse("insert 1 2 3 4 5 6 7 8 9\ndelete 1 2").operations()
  (before, after) = lesson(Example { capacity: 4, operations }, :short_copy).cut_text("After")
  expect not before.contains("*") and after is some(rest) and rest.contains("has lost key 5")
}

fn described(fault: Fault) -> Text { describe_finding(Finding { side: :original, fault }) }

test "the faults that no planted mistake shows get their labels too" {
  visible = "visible: the old tree"
  expect described(:wrong_answer(:found, :missing))
    == "{visible} answers \"found\" instead of \"not there\""
  expect described(:stray_key(7)) == "{visible} has key 7 where it shouldn't"

  harmless = "structural, against the rules: the old tree"
  expect described(:overfull_page(1)) == "{harmless} has too many keys in p1"
  expect described(:needless_root) == "{harmless} keeps a root that has only one child"
  expect described(:needless_merge) == "{harmless} merges pages when a sibling could lend"
  expect described(:uneven_depth) == "{harmless} has leaves at different depths"
  expect described(:leaked_page) == "{harmless} keeps a page that nothing links to"
}

test "a verdict is visible if any of its findings is" {
  underfull = Finding { side: :original, fault: :underfull_page(1) }
  lost = Finding { side: :replacement, fault: :lost_key(1) }
  expect label(:faulty([underfull])) == :broken_rule
  expect label(:faulty([underfull, lost])) == :visible
}
