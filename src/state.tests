// Tests of the changes. Each file of rules has tests of its own.
import ./sample_states { corrected, setup_for, submission, with_visits }
import ./values { Seq }

// For sample_states.tests, since only this module can build one.
pub fn empty_state() -> State { State {} }

test "machines are capped in all and for each driver" {
  caps = Caps { machines: 3, machines_per_driver: 2 }
  var state = State {}
  for id in [Id("a"), Id("b")] { _ = state.add_machine(id, setup_for("dan"), true, caps) }
  expect state.add_machine("c", setup_for("dan"), true, caps) fails Refusal.limit
  _ = state.add_machine("c", setup_for("dee"), true, caps)
  expect state.add_machine("d", setup_for("dee"), true, caps) fails Refusal.limit
  expect state.add_machine("c", setup_for("dee"), true, caps) fails Refusal.exists

  expect state.assign("c", "dan", true, caps) fails Refusal.limit
  expect state.assign("a", "dan", true, caps).driver == "dan"
  expect state.assign("a", "dee", true, caps).driver == "dee"
  expect state.assign("c", "dan", true, caps).driver == "dan"
}

test "visits are capped in all and for each machine, after every other check" {
  caps = Caps { visits: 3, visits_per_machine: 2 }
  var state = State {}
  for id in [Id("a"), Id("b")] { _ = state.add_machine(id, setup_for("dan"), true) }
  for seq in [Seq(1), Seq(2)] { _ = state.add_visit("a", submission(seq), caps) }
  expect state.add_visit("a", submission(3), caps) fails Refusal.limit
  _ = state.add_visit("b", submission(1), caps)
  expect state.add_visit("b", submission(2), caps) fails Refusal.limit

  misread = submission(2, cash_meter: 99)
  expect state.add_visit("b", misread, caps) fails Refusal.bad_meter
  expect state.visit_repeated_by("a", submission(2)) is not none
}

test "a reset is on record until the next visit takes it over, even if it moved nothing" {
  var state = State {}
  _ = state.add_machine("a", setup_for("dan"), true)
  expect not state.add_visit("a", submission(1)).follows_reset
  expect state.reset("a", 100, Map.of_pairs([(Id("A"), ItemMeter(0))])).was_reset
  expect state.add_visit("a", submission(2)).follows_reset
  expect not state.add_visit("a", submission(3)).follows_reset
}

test "the caps are the spec's, and no table has a lower one of its own" {
  spec_caps = Caps {
    machines: 2000,
    machines_per_driver: 500,
    visits: 500_000,
    visits_per_machine: 10_000,
    corrections: 50_000,
    corrections_per_visit: 10,
  }

  expect Caps {} == spec_caps

  state = State {}
  expect state.machines.max_rows >= 2000
  expect state.visits.max_rows >= 500_000 and state.bags.max_rows >= 500_000
}

// What each bag expects, in the order of their seals, and then the unbagged cash.
fn expected_and_unbagged(state: State) -> List<Int> {
  state.bags.all().values().map(bag => Int(bag.expected)) + [state.machine("a").cash.unbagged]
}

test "corrected cash belongs to the machine's next bag, however much later, or else is unbagged" {
  var state = with_visits(["S3", none, none, "S1", "S2", none])
  _ = state.add_machine("a0", setup_for("dan"), true)
  _ = state.add_visit("a0", submission(1, "S4"))
  expect expected_and_unbagged(state) == [300, 100, 100, 100, 100]
  expect expected_and_unbagged(corrected(state, 1, 130)) == [270, 100, 130, 100, 100]
  expect expected_and_unbagged(corrected(state, 2, 230)) == [300, 100, 100, 100, 100]
  expect expected_and_unbagged(corrected(state, 4, 430)) == [330, 70, 100, 100, 100]
  expect expected_and_unbagged(corrected(state, 5, 530)) == [300, 130, 100, 100, 70]
  expect expected_and_unbagged(corrected(state, 6, 630)) == [300, 100, 100, 100, 130]
}

test "a closed bag refuses just the corrections that would change what it expects" {
  var state = with_visits(["S1", none, none, "S2", none])
  _ = state.settle_bag("S2", 0, "lost")
  for seq in [Seq(1), Seq(4)] {
    expect corrected(state, seq, 100 * seq + 30) fails Refusal.bag_closed
  }

  for seq in [Seq(2), Seq(3), Seq(5)] {
    expect corrected(state, seq, 100 * seq + 30).bag("S2") == state.bag("S2")
  }
}

test "corrections are capped in all and for each visit, after every other check" {
  caps = Caps { corrections: 3, corrections_per_visit: 2 }
  var state = corrected(corrected(with_visits(["S1", "S2"]), 1, 101, caps), 1, 102, caps)
  expect corrected(state, 1, 103, caps) fails Refusal.limit
  state = corrected(state, 2, 201, caps)
  expect corrected(state, 2, 202, caps) fails Refusal.limit

  expect corrected(state, 1, 102, caps).corrections_made == 3  // It repeats the figures.
  _ = state.settle_bag("S2", 0, "lost")
  expect corrected(state, 1, 103, caps) fails Refusal.bag_closed
}
