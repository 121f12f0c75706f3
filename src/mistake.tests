import ./comparison { Comparison, Finding }
import ./fault { Symptom }
import ./helpers { SmallCapacity, churn, replay }
import ./subject { Setup }

fn findings(mistake: Mistake, capacity: Int, seed: Int, size: Int) -> List<Finding> {
  run = replay(Setup { capacity, mistake }, churn(seed, size, key_count: 30))
  run.verdicts.flat_map(verdict => if verdict is :faulty(found) { copy found } else { [] })
}

fn symptoms(mistake: Mistake) -> List<Symptom> {
  found = findings(mistake, 4, seed: 1, size: 1500)
  Symptom.all.filter(symptom => found.any(finding => finding.fault.symptom() == symptom))
}

test symptoms {
  :short_copy      => [:lost_key, :misplaced_cursor]
  :stale_cursor    => [:misplaced_cursor]
  :stale_separator => [:hidden_key]
  :stale_link      => [:broken_link]
  :no_refill       => [:underfull_page]
}

test "no mistake crashes the comparison, or is blamed on the old tree" (
  mistake: Mistake,
  capacity: SmallCapacity,
  seed: u32,
) {
  expect findings(mistake, capacity, seed, size: 200).all(finding => finding.side == :replacement)
}

test "a leaf that's left empty is visible if a scan would run into it" {
  // The leaves are [1], [2] and [3 4]. No leaf links to the first, so no scan is led there.
  deleted = each(1, 2)
  var comparison = Comparison(Setup { capacity: 2, mistake: :no_refill })
  for key in 1..=4 { _ = comparison.apply(:insert(key)) }
  verdict = comparison.apply(:delete(deleted)).verdict
  expect verdict is :faulty(_) and verdict.is_visible() == (deleted == 2)
}
