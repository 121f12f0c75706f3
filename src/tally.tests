test "a verdict is visible if any of its findings is" {
  underfull = Finding { side: :original, fault: :underfull_page(1) }
  lost = Finding { side: :replacement, fault: :lost_key(1) }
  expect label(:faulty([underfull])) == :broken_rule
  expect label(:faulty([underfull, lost])) == :visible
}
