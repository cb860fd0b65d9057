import ./drawn { corridor, drawn, rattle }
import ./patterns { Pattern }

// The proof says nothing of a call that panics or never ends, so these make the calls.
test "every sound pattern goes back together" {
  for pattern in Pattern.all {
    gate = pattern.gate()
    expect rebuild(gate, 20_000)
      == if pattern == :leaky_latch { none } else { some(Bench.assembled(gate)) }
  }
}

test "so does a gate that needs the deeper search" {
  set_time_limit(2m)
  expect rebuild(drawn("bwcpo", rattle), 300_000)?.is_whole() == true
}

expect rebuild(drawn("ab", corridor), 20_000) is none
