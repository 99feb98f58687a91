import ./sample_states { rule_broken_by, sent_correction, with_visits }

test "the rules refuse a correction that isn't counted" {
  broken = rule_broken_by(with_visits(["S1", "S2"]), state => {
    _ = state.correct_visit("a", sent_correction(1, 130))
    state.corrections_made = 0
  })

  expect broken.contains("and counted")
}
