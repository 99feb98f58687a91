import ./coins { CoinNumber, Pile }
import ./machines { Slot }
import ./slots { Outcome, Refill }
import ./values { Seq, Tolerance }
import ./visits { SentFigures }

fn machine_of(driver: Str) -> Setup {
  slot = Slot { slot: "A", capacity: 10, stock: 5, meter: 0 }
  Setup { driver, tolerance: 0, cash_meter: 0, slots: [slot] }
}

test "machines are capped in all and for each driver" {
  caps = Caps { machines: 3, machines_per_driver: 2 }
  var state = State {}
  for id in [Id("a"), Id("b")] { _ = state.add_machine(id, machine_of("dan"), true, caps) }
  expect state.add_machine("c", machine_of("dan"), true, caps) fails Refusal.limit
  _ = state.add_machine("c", machine_of("dee"), true, caps)
  expect state.add_machine("d", machine_of("dee"), true, caps) fails Refusal.limit
  expect state.add_machine("c", machine_of("dee"), true, caps) fails Refusal.exists

  expect state.assign("c", "dan", true, caps) fails Refusal.limit
  expect state.assign("a", "dan", true, caps).driver == "dan"
  expect state.assign("a", "dee", true, caps).driver == "dee"
  expect state.assign("c", "dan", true, caps).driver == "dan"
}

fn figures_with(cash_meter: CashMeter) -> SentFigures {
  refill = Refill { meter: 0, found: 5, removed: 0, added: 0 }
  SentFigures { cash_meter, refills: Map.of_pairs([(Id("A"), refill)]) }
}

fn submission(seq: Seq, seal: Id? = none, cash_meter: CashMeter = 100) -> Submission {
  Submission { seq, seal, figures: figures_with(cash_meter) }
}

test "visits are capped in all and for each machine, after every other check" {
  caps = Caps { visits: 3, visits_per_machine: 2 }
  var state = State {}
  for id in [Id("a"), Id("b")] { _ = state.add_machine(id, machine_of("dan"), true) }
  for seq in [Seq(1), Seq(2)] { _ = state.add_visit("a", submission(seq), caps) }
  expect state.add_visit("a", submission(3), caps) fails Refusal.limit
  _ = state.add_visit("b", submission(1), caps)
  expect state.add_visit("b", submission(2), caps) fails Refusal.limit

  misread = submission(2, cash_meter: 99)
  expect state.add_visit("b", misread, caps) fails Refusal.bad_meter
  expect state.visit_repeated_by("a", submission(2)) is not none
}

test "a reset is on record until the next visit takes it over, even if it moved nothing" {
  var state = State {}
  _ = state.add_machine("a", machine_of("dan"), true)
  expect not state.add_visit("a", submission(1)).follows_reset
  expect state.reset("a", 100, Map.of_pairs([(Id("A"), ItemMeter(0))])).was_reset
  expect rule_broken_by_edit(state, machine => machine.was_reset = false).contains("its visits")
  expect state.add_visit("a", submission(2)).follows_reset
  expect not state.add_visit("a", submission(3)).follows_reset
}

// Machine a, whose one visit sealed S1, which has been counted once and is still open.
fn with_counted_bag() -> State {
  var state = State {}
  _ = state.add_machine("a", machine_of("dan"), true)
  _ = state.add_visit("a", submission(1, "S1"))
  _ = state.count_bag("S1", "cat", [])
  state
}

// Returns the rule that a change breaks, so that a rule which allows too much is noticed.
fn rule_broken_by(before: State, change: fn(edit State)) -> Text {
  var after = copy before, tx = saved_state.fake_tx("", Moment.epoch())
  change(edit after)
  saved_state.run_rules(before, after, edit tx)
  "{tx.broken_rule else return "none"}"
}

test "the rules refuse a change that rewrites history" {
  before = with_counted_bag()
  expect rule_broken_by(before, state => { _ = state.settle_bag("S1", 0, "lost") }) == "none"
  expect rule_broken_by(before, state => state.machines.remove("a")).contains("never deleted")
  expect rule_broken_by(before, state => state.visits.remove(("a", 1))).contains("a visit is never")
  expect rule_broken_by(before, state => state.bags.remove("S1")).contains("a bag keeps")
  uncounted = Bag.new("S1", "a", 1, expected: 100)
  expect rule_broken_by(before, state => state.bags.put("S1", uncounted)).contains("a bag keeps")

  var closed = with_counted_bag(), other = with_counted_bag()
  _ = closed.settle_bag("S1", 0, "lost")
  resettled = other.settle_bag("S1", 100, "found")
  expect rule_broken_by(closed, state => state.bags.put("S1", resettled)).contains("a bag keeps")
}

test "the rules refuse a visit without a new bag of its own" {
  before = with_counted_bag()
  for seal in [Id("S1"), Id("S2")] {
    var machine = before.machine("a")
    visit = visits.assess(machine, submission(2, seal))
    _ = visit.apply_to(edit machine)
    broken = rule_broken_by(before, state => {
      state.machines.put("a", machine)
      state.visits.insert(("a", 2), visit)
    })

    expect broken.contains("seal")
  }
}

test "the rules refuse a change that loses an item or a cent" {
  before = with_counted_bag()
  var short = before.machine("a"), robbed = before.machine("a")
  short.slots[0].stock -= 1
  robbed.cash.open -= 1
  expect rule_broken_by(before, state => state.machines.put("a", short)).contains("no item")
  expect rule_broken_by(before, state => state.machines.put("a", robbed)).contains("no cent")
}

test "the rules refuse totals that balance but don't match the bags" {
  before = with_counted_bag()
  var written_off = before.machine("a")
  written_off.cash.close_bag(expected: 100, accepted: 0)
  broken = rule_broken_by(before, state => state.machines.put("a", written_off))
  expect broken.contains("sum of its open bags")
}

// Returns the rule that's broken by storing machine a with this edit.
fn rule_broken_by_edit(before: State, change: fn(edit Machine)) -> Text {
  var machine = before.machine("a")
  change(edit machine)
  rule_broken_by(before, state => state.machines.put("a", machine))
}

test "the rules refuse a change to a machine's setup" {
  before = with_counted_bag()
  spare = Slot { slot: "B", capacity: 1, stock: 0, meter: 0 }
  expect rule_broken_by_edit(before, machine => machine.driver = "dee") == "none"
  for broken in [
    rule_broken_by_edit(before, machine => machine.tolerance = 1),
    rule_broken_by_edit(before, machine => machine.products.opening = 6),
    rule_broken_by_edit(before, machine => machine.slots[0].capacity = 11),
    rule_broken_by_edit(before, machine => machine.slots[0].slot = "B"),
    rule_broken_by_edit(before, machine => machine.slots.push(spare)),
  ] {
    expect broken.contains("keeps its tolerance")
  }
}

test "the rules refuse a slot that holds more than it can" {
  before = with_counted_bag()
  expect rule_broken_by_edit(before, machine => machine.slots[0].stock = 11).contains("no slot")

  var setup = machine_of("dan")
  setup.slots[0].stock = 10
  expect rule_broken_by(before, state => state.machines.put("b", Machine.new(setup))) == "none"
  setup.slots[0].stock = 11
  broken = rule_broken_by(before, state => state.machines.put("b", Machine.new(setup)))
  expect broken.contains("no slot")
}

test "the rules refuse books that still balance, but have moved with no visit" {
  before = with_counted_bag()
  meters = Map.of_pairs([(Id("A"), ItemMeter(7))])
  expect rule_broken_by_edit(before, machine => machine.reset(100, meters)) == "none"
  for broken in [
    // with no record of a reset
    rule_broken_by_edit(before, machine => machine.slots[0].meter = 7),
    rule_broken_by_edit(before, machine => machine.seq = 0),
    rule_broken_by_edit(before, machine => machine.seq = 2),
    rule_broken_by_edit(before, machine => {
      machine.products.sold += 1
      machine.products.missing -= 1
    }),
    rule_broken_by_edit(before, machine => { _ = machine.cash.collect(5, has_seal: false) }),
  ] {
    expect broken.contains("follow its visits")
  }

  used = Machine { ..Machine.new(machine_of("dan")), seq: 1 }
  expect rule_broken_by(before, state => state.machines.put("b", used))
    .contains("follow its visits")
}

// Returns the rule that's broken by a second visit to machine a, which has no seal. One edit is
// made to the visit before it's booked, and one to the machine afterwards.
fn rule_broken_by_visit(change_visit: fn(edit Visit), change_machine: fn(edit Machine)) -> Text {
  before = with_counted_bag()
  var machine = before.machine("a")
  var visit = visits.assess(machine, submission(2))
  change_visit(edit visit)
  _ = visit.apply_to(edit machine)
  change_machine(edit machine)
  rule_broken_by(before, state => {
    state.machines.put("a", machine)
    state.visits.insert(("a", 2), visit)
  })
}

test "the rules refuse a visit that's worked out or booked wrongly" {
  expect rule_broken_by_visit(_ => {}, _ => {}) == "none"
  expect rule_broken_by_visit(_ => {}, machine => machine.seq = 1).contains("machine's next")
  expect rule_broken_by_visit(_ => {}, machine => machine.seq = 3).contains("machine's next")
  for broken in [
    rule_broken_by_visit(visit => visit.driver = "dee", _ => {}),
    rule_broken_by_visit(visit => visit.metered = 1, _ => {}),
    rule_broken_by_visit(visit => visit.follows_reset = true, _ => {}),
    rule_broken_by_visit(_ => {}, machine => machine.was_reset = true),
    rule_broken_by_visit(
      visit => visit.lines[0].outcome = Outcome { sold: 1, missing: -1, stock: 5 },
      _ => {},
    ),
    rule_broken_by_visit(_ => {}, machine => machine.cash_meter = 0),
    rule_broken_by_visit(_ => {}, machine => machine.slots[0].meter = 1),
    rule_broken_by_visit(_ => {}, machine => { _ = machine.cash.collect(5, has_seal: false) }),
    rule_broken_by_visit(
      _ => {},
      machine => {
        machine.products.added += 1
        machine.products.removed += 1
      },
    ),
  ] {
    expect broken.contains("follow its visits")
  }
}

test "the rules refuse a reassignment that comes with a reset or a visit" {
  with_reset = rule_broken_by_edit(with_counted_bag(), machine => {
    machine.driver = "dee"
    machine.cash_meter = 0
  })

  with_visit = rule_broken_by_visit(_ => {}, machine => machine.driver = "dee")
  expect with_reset.contains("a reassignment") and with_visit.contains("a reassignment")
}

test "the rules refuse a bag that no new visit sealed" {
  before = with_counted_bag()
  for seq in [1, 2] {
    stray = Bag.new("S2", "a", seq, expected: 0)
    expect rule_broken_by(before, state => state.bags.insert("S2", stray)).contains("a new bag")
  }

  broken = rule_broken_by(before, state => {
    _ = state.add_visit("a", submission(2, "S2"))
    _ = state.settle_bag("S2", 0, "never counted")
  })

  expect broken.contains("a new bag")
}

// Returns the rule that's broken by judging a count against `tolerance`, where the machine's is 200
// and the bag expects 100.
fn rule_broken_by_count(total: CoinNumber, tolerance: Tolerance) -> Text {
  var before = State {}
  _ = before.add_machine("a", Setup { ..machine_of("dan"), tolerance: 200 }, true)
  _ = before.add_visit("a", submission(1, "S1"))
  var bag = before.bag("S1")
  bag.count(tolerance, "cat", [Pile { value: 1, number: total }])
  rule_broken_by(before, state => state.replace_open_bag("S1", bag))
}

test "the rules refuse a count that's judged against another tolerance" {
  expect rule_broken_by_count(300, 200) == "none" and rule_broken_by_count(301, 200) == "none"
  expect rule_broken_by_count(300, 100).contains("its machine's tolerance")
  expect rule_broken_by_count(301, 201).contains("its machine's tolerance")
}

test "the caps are the spec's, and no table has a lower one of its own" {
  spec_caps = Caps {
    machines: 2000,
    machines_per_driver: 500,
    visits: 500_000,
    visits_per_machine: 10_000,
    corrections: 50_000,
    corrections_per_visit: 10,
  }

  expect Caps {} == spec_caps

  state = State {}
  expect state.machines.max_rows >= 2000
  expect state.visits.max_rows >= 500_000 and state.bags.max_rows >= 500_000
}

fn sent_correction(seq: Seq, cash_meter: CashMeter) -> SentCorrection {
  SentCorrection { seq, figures: figures_with(cash_meter), manager: "meg", note: "typo" }
}

// Machine a, with a visit for each of these seals. Each metered 100.
fn with_visits(seals: [Id?]) -> State {
  var state = State {}
  _ = state.add_machine("a", machine_of("dan"), true)
  for at, seal in seals {
    _ = state.add_visit("a", submission(at + 1, seal, cash_meter: 100 * (at + 1)))
  }

  state
}

// As in the store, a change that fails leaves nothing behind.
fn corrected(before: State, seq: Seq, cash_meter: CashMeter, caps: Caps = Caps {}) -> State {
  var state = copy before
  _ = state.correct_visit("a", sent_correction(seq, cash_meter), caps)
  expect rule_broken_by(before, after => {
    _ = after.correct_visit("a", sent_correction(seq, cash_meter), caps)
  }) == "none"

  state
}

// What each bag expects, in the order of their seals, and then the unbagged cash.
fn cash_of(state: State) -> List<Int> {
  state.bags.all().values().map(bag => Int(bag.expected)) + [state.machine("a").cash.unbagged]
}

test "corrected cash belongs to the machine's next bag, however much later, or else is unbagged" {
  var state = with_visits(["S3", none, none, "S1", "S2", none])
  _ = state.add_machine("a0", machine_of("dan"), true)
  _ = state.add_visit("a0", submission(1, "S4"))
  expect cash_of(state) == [300, 100, 100, 100, 100]
  expect cash_of(corrected(state, 1, 130)) == [270, 100, 130, 100, 100]
  expect cash_of(corrected(state, 2, 230)) == [300, 100, 100, 100, 100]
  expect cash_of(corrected(state, 4, 430)) == [330, 70, 100, 100, 100]
  expect cash_of(corrected(state, 5, 530)) == [300, 130, 100, 100, 70]
  expect cash_of(corrected(state, 6, 630)) == [300, 100, 100, 100, 130]
}

test "a closed bag refuses just the corrections that would change what it expects" {
  var state = with_visits(["S1", none, none, "S2", none])
  _ = state.settle_bag("S2", 0, "lost")
  for seq in [Seq(1), Seq(4)] {
    expect corrected(state, seq, 100 * seq + 30) fails Refusal.bag_closed
  }

  for seq in [Seq(2), Seq(3), Seq(5)] {
    expect corrected(state, seq, 100 * seq + 30).bag("S2") == state.bag("S2")
  }
}

test "corrections are capped in all and for each visit, after every other check" {
  caps = Caps { corrections: 3, corrections_per_visit: 2 }
  var state = corrected(corrected(with_visits(["S1", "S2"]), 1, 101, caps), 1, 102, caps)
  expect corrected(state, 1, 103, caps) fails Refusal.limit
  state = corrected(state, 2, 201, caps)
  expect corrected(state, 2, 202, caps) fails Refusal.limit

  expect corrected(state, 1, 102, caps).corrections_made == 3  // It repeats the figures.
  _ = state.settle_bag("S2", 0, "lost")
  expect corrected(state, 1, 103, caps) fails Refusal.bag_closed
}

// Returns the rule that's broken if this edit is made along with a second correction of visit
// `seq`.
fn rule_broken_by_correction(seq: Seq, change: fn(edit AffectedRows)) -> Text {
  before = corrected(with_visits([none, none]), seq, 100 * seq + 1)
  rule_broken_by(before, state => {
    _ = state.correct_visit("a", sent_correction(seq, 100 * seq + 30))
    var rows = state.affected_rows("a", seq) else panic("it was just corrected")
    change(edit rows)
    state.machines.put("a", rows.machine)
    state.visits.put(("a", seq), rows.visit)
    if rows.next is some(next) { state.visits.put(("a", seq + 1), next) }
  })
}

test "the rules refuse a correction that rewrites the record, or is worked out wrongly" {
  seq = each(Seq(1), Seq(2))
  expect rule_broken_by_correction(seq, _ => {}) == "none"
  for broken in [
    rule_broken_by_correction(seq, rows => rows.visit.driver = "dee"),
    rule_broken_by_correction(seq, rows => rows.visit.seal = "S1"),
    rule_broken_by_correction(seq, rows => rows.visit.cash_meter += 1),
    rule_broken_by_correction(seq, rows => rows.visit.lines[0].refill.meter = 1),
    rule_broken_by_correction(seq, rows => rows.visit.corrections[0].note = "other"),
    rule_broken_by_correction(seq, rows => rows.visit.corrections[1].was.cash_meter = 0),
    rule_broken_by_correction(seq, rows => rows.visit.corrections.truncate(1)),
    rule_broken_by_correction(seq, rows => rows.machine.cash_meter = 0),
    rule_broken_by_correction(seq, rows => rows.machine.was_reset = true),
    rule_broken_by_correction(seq, rows => { _ = rows.machine.cash.collect(5, has_seal: false) }),
    rule_broken_by_correction(1, rows => if edit rows.next is some(next) { next.cash_meter += 1 }),
    rule_broken_by_correction(1, rows => if edit rows.next is some(next) {
      next.follows_reset = true
    }),
  ] {
    expect broken.contains("only as a correction requires")
  }
}

test "the rules refuse a correction that isn't counted, or cash that changes bags without one" {
  before = with_visits(["S1", "S2"])
  uncounted = rule_broken_by(before, state => {
    _ = state.correct_visit("a", sent_correction(1, 130))
    state.corrections_made = 0
  })

  moved = rule_broken_by(before, state => {
    var cash = Cash {}
    state.move_cash(edit cash, "a", 1, 30)
    state.move_cash(edit cash, "a", 2, -30)
  })

  expect uncounted.contains("and counted") and moved.contains("a bag is only corrected")
}
