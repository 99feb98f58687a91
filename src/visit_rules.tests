import ./sample_states {
  corrected, rule_broken_by, sent_correction, submission, with_counted_bag, with_visits,
}
import ./values { Seq }

test "the rules refuse to delete a visit" {
  expect rule_broken_by(with_counted_bag(), state => state.visits.remove(("a", 1)))
    .contains("a visit is never")
}

test "the rules refuse a new visit that doesn't set its machine's seq" {
  for seq in [Size(1), Size(3)] {
    broken = rule_broken_by(with_counted_bag(), state => {
      _ = state.add_visit("a", submission(2))
      state.machines.put("a", Machine { ..state.machine("a"), seq })
    })

    expect broken.contains("machine's next")
  }
}

// Returns the rule that's broken if this edit is made along with a second correction of visit
// `seq`.
fn rule_broken_by_correction(seq: Seq, change: fn(edit AffectedRows)) -> Text {
  before = corrected(with_visits([none, none]), seq, 100 * seq + 1)
  rule_broken_by(before, state => {
    _ = state.correct_visit("a", sent_correction(seq, 100 * seq + 30))
    var rows = state.affected_rows("a", seq) else panic("it was just corrected")
    change(edit rows)
    state.machines.put("a", rows.machine)
    state.visits.put(("a", seq), rows.visit)
    if rows.next is some(next) { state.visits.put(("a", seq + 1), next) }
  })
}

test "the rules refuse a correction that rewrites the record, or is worked out wrongly" {
  seq = each(Seq(1), Seq(2))
  expect rule_broken_by_correction(seq, _ => {}) == "none"
  for broken in [
    rule_broken_by_correction(seq, rows => rows.visit.driver = "dee"),
    rule_broken_by_correction(seq, rows => rows.visit.seal = "S1"),
    rule_broken_by_correction(seq, rows => rows.visit.cash_meter += 1),
    rule_broken_by_correction(seq, rows => rows.visit.lines[0].refill.meter = 1),
    rule_broken_by_correction(seq, rows => rows.visit.corrections[0].note = "other"),
    rule_broken_by_correction(seq, rows => rows.visit.corrections[1].was.cash_meter = 0),
    rule_broken_by_correction(seq, rows => rows.visit.corrections.truncate(1)),
    rule_broken_by_correction(seq, rows => rows.machine.cash_meter = 0),
    rule_broken_by_correction(seq, rows => rows.machine.was_reset = true),
    rule_broken_by_correction(seq, rows => { _ = rows.machine.cash.collect(5, has_seal: false) }),
    rule_broken_by_correction(1, rows => if edit rows.next is some(next) { next.cash_meter += 1 }),
    rule_broken_by_correction(1, rows => if edit rows.next is some(next) {
      next.follows_reset = true
    }),
  ] {
    expect broken.contains("only as a correction requires")
  }
}
