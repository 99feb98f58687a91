// Helpers for the tests that change a State directly, with no server.
import server/saved_state
import ./corrections { SentCorrection }
import ./machines { Setup, Slot }
import ./slots { Refill }
import ./state { Caps, State, empty_state }
import ./values { CashMeter, Id, Seq }
import ./visits { SentFigures, Submission }

pub fn setup_for(driver: Str) -> Setup {
  slot = Slot { slot: "A", capacity: 10, stock: 5, meter: 0 }
  Setup { driver, tolerance: 0, cash_meter: 0, slots: [slot] }
}

fn figures_with(cash_meter: CashMeter) -> SentFigures {
  refill = Refill { meter: 0, found: 5, removed: 0, added: 0 }
  SentFigures { cash_meter, refills: Map.of_pairs([(Id("A"), refill)]) }
}

pub fn submission(seq: Seq, seal: Id? = none, cash_meter: CashMeter = 100) -> Submission {
  Submission { seq, seal, figures: figures_with(cash_meter) }
}

pub fn sent_correction(seq: Seq, cash_meter: CashMeter) -> SentCorrection {
  SentCorrection { seq, figures: figures_with(cash_meter), manager: "meg", note: "typo" }
}

// Machine a, with a visit for each of these seals. Each metered 100.
pub fn with_visits(seals: [Id?]) -> State {
  var state = empty_state()
  _ = state.add_machine("a", setup_for("dan"), true)
  for at, seal in seals {
    _ = state.add_visit("a", submission(at + 1, seal, cash_meter: 100 * (at + 1)))
  }

  state
}

// Machine a, whose one visit sealed S1, which has been counted once and is still open.
pub fn with_counted_bag() -> State {
  var state = empty_state()
  _ = state.add_machine("a", setup_for("dan"), true)
  _ = state.add_visit("a", submission(1, "S1"))
  _ = state.count_bag("S1", "cat", [])
  state
}

// Returns the rule that a change breaks, so that a rule which allows too much is noticed.
pub fn rule_broken_by(before: State, change: fn(edit State)) -> Text {
  var after = copy before, tx = saved_state.fake_tx("", Moment.epoch())
  change(edit after)
  saved_state.run_rules(before, after, edit tx)
  "{tx.broken_rule else return "none"}"
}

// As in the store, a change that fails leaves nothing behind, and one that succeeds keeps the
// rules.
pub fn corrected(before: State, seq: Seq, cash_meter: CashMeter, caps: Caps = Caps {}) -> State {
  var state = copy before
  _ = state.correct_visit("a", sent_correction(seq, cash_meter), caps)
  expect rule_broken_by(before, after => {
    _ = after.correct_visit("a", sent_correction(seq, cash_meter), caps)
  }) == "none"

  state
}
