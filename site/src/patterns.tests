import ./model { outcome_of }
import ./search { examine }

test "by the plain model, the first pattern has a shortcut and the rest are sound" {
  set_time_limit(2m)
  for pattern in Pattern.all {
    expect outcome_of(code_of(pattern)) == if pattern == :leaky_latch { :shortcut } else { :forced }
  }
}

test "each sound pattern has its count of positions and slides" {
  (pattern, positions, slides) = each(
    (Pattern.wicket, 96, 11),
    (:cottage, 131, 15),
    (:orchard, 209, 18),
    (:kissing_gate, 923, 22),
    (:old_rectory, 1352, 22),
  )
  finding = examine(pattern.gate(), 20_000)
  :forced(replay) = finding.verdict else panic("the pattern is sound")
  expect (finding.positions, replay.slides().size) == (positions, slides)
}
