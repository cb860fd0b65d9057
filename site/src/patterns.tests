import ./model { outcome_of }

test "by the plain model, the first pattern has a shortcut and the rest are sound" {
  set_time_limit(2m)
  for pattern in Pattern.all {
    expect outcome_of(code_of(pattern)) == if pattern == :leaky_latch { :shortcut } else { :forced }
  }
}
