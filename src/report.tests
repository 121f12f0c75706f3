test "an example's first diagram shows the trees that its last operation really gets" {
  operations =
    workload.parse("insert 1 2 3 4 5 6 7 8 9\ndelete 1 2").entries.map(entry => entry.operation)
  (before, after) = lesson(Example { capacity: 4, operations }, :short_copy).cut_text("After")
  expect not before.contains("*") and after is some(rest) and rest.contains("has lost key 5")
}

test "a verdict is visible if any of its findings is" {
  underfull = Finding { side: :original, fault: :underfull_page(1) }
  lost = Finding { side: :replacement, fault: :lost_key(1) }
  expect label(:faulty([underfull])) == :broken_rule
  expect label(:faulty([underfull, lost])) == :visible
}
