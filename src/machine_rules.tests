import ./machines { Slot }
import ./sample_states { rule_broken_by, setup_for, submission, with_counted_bag, with_visits }
import ./slots { Outcome }

// Returns the rule that's broken by storing machine a with this edit.
fn rule_broken_by_edit(before: State, change: fn(edit Machine)) -> Text {
  var machine = before.machine("a")
  change(edit machine)
  rule_broken_by(before, state => state.machines.put("a", machine))
}

test "the rules refuse to delete a machine" {
  expect rule_broken_by(with_counted_bag(), state => state.machines.remove("a"))
    .contains("never deleted")
}

test "the rules refuse a change to a machine's setup" {
  before = with_counted_bag()
  spare = Slot { slot: "B", capacity: 1, stock: 0, meter: 0 }
  expect rule_broken_by_edit(before, machine => machine.driver = "dee") == "none"
  for broken in [
    rule_broken_by_edit(before, machine => machine.tolerance = 1),
    rule_broken_by_edit(before, machine => machine.products.opening = 6),
    rule_broken_by_edit(before, machine => machine.slots[0].capacity = 11),
    rule_broken_by_edit(before, machine => machine.slots[0].slot = "B"),
    rule_broken_by_edit(before, machine => machine.slots.push(spare)),
  ] {
    expect broken.contains("keeps its tolerance")
  }
}

test "the rules refuse a slot that holds more than it can" {
  before = with_counted_bag()
  expect rule_broken_by_edit(before, machine => machine.slots[0].stock = 11).contains("no slot")

  var setup = setup_for("dan")
  setup.slots[0].stock = 10
  expect rule_broken_by(before, state => state.machines.put("b", Machine.new(setup))) == "none"
  setup.slots[0].stock = 11
  broken = rule_broken_by(before, state => state.machines.put("b", Machine.new(setup)))
  expect broken.contains("no slot")
}

test "the rules refuse a change that loses an item or a cent" {
  before = with_counted_bag()
  var short = before.machine("a"), robbed = before.machine("a")
  short.slots[0].stock -= 1
  robbed.cash.open -= 1
  expect rule_broken_by(before, state => state.machines.put("a", short)).contains("no item")
  expect rule_broken_by(before, state => state.machines.put("a", robbed)).contains("no cent")
}

test "the rules refuse books that still balance, but have moved with no visit" {
  before = with_counted_bag()
  meters = Map.of_pairs([(Id("A"), ItemMeter(7))])
  expect rule_broken_by_edit(before, machine => machine.reset(100, meters)) == "none"
  for broken in [
    // with no record of a reset
    rule_broken_by_edit(before, machine => machine.slots[0].meter = 7),
    rule_broken_by_edit(before, machine => machine.seq = 0),
    rule_broken_by_edit(before, machine => machine.seq = 2),
    rule_broken_by_edit(before, machine => {
      machine.products.sold += 1
      machine.products.missing -= 1
    }),
    rule_broken_by_edit(before, machine => { _ = machine.cash.collect(5, has_seal: false) }),
  ] {
    expect broken.contains("follow its visits")
  }

  used = Machine { ..Machine.new(setup_for("dan")), seq: 1 }
  expect rule_broken_by(before, state => state.machines.put("b", used))
    .contains("follow its visits")
}

test "the rules refuse to forget a reset before the next visit" {
  var before = with_visits([none])
  _ = before.reset("a", 100, Map.of_pairs([(Id("A"), ItemMeter(0))]))
  expect rule_broken_by_edit(before, machine => machine.was_reset = false).contains("its visits")
}

// Returns the rule that's broken by a second visit to machine a, which has no seal. One edit is
// made to the visit before it's booked, and one to the machine afterwards.
fn rule_broken_by_visit(change_visit: fn(edit Visit), change_machine: fn(edit Machine)) -> Text {
  before = with_counted_bag()
  var machine = before.machine("a")
  var visit = visits.assess(machine, submission(2))
  change_visit(edit visit)
  _ = visit.apply_to(edit machine)
  change_machine(edit machine)
  rule_broken_by(before, state => {
    state.machines.put("a", machine)
    state.visits.insert(("a", 2), visit)
  })
}

test "the rules refuse a visit that's worked out or booked wrongly" {
  expect rule_broken_by_visit(_ => {}, _ => {}) == "none"
  for broken in [
    rule_broken_by_visit(visit => visit.driver = "dee", _ => {}),
    rule_broken_by_visit(visit => visit.metered = 1, _ => {}),
    rule_broken_by_visit(visit => visit.follows_reset = true, _ => {}),
    rule_broken_by_visit(_ => {}, machine => machine.was_reset = true),
    rule_broken_by_visit(
      visit => visit.lines[0].outcome = Outcome { sold: 1, missing: -1, stock: 5 },
      _ => {},
    ),
    rule_broken_by_visit(_ => {}, machine => machine.cash_meter = 0),
    rule_broken_by_visit(_ => {}, machine => machine.slots[0].meter = 1),
    rule_broken_by_visit(_ => {}, machine => { _ = machine.cash.collect(5, has_seal: false) }),
    rule_broken_by_visit(
      _ => {},
      machine => {
        machine.products.added += 1
        machine.products.removed += 1
      },
    ),
  ] {
    expect broken.contains("follow its visits")
  }
}

test "the rules refuse a reassignment that comes with a reset or a visit" {
  with_reset = rule_broken_by_edit(with_counted_bag(), machine => {
    machine.driver = "dee"
    machine.cash_meter = 0
  })

  with_visit = rule_broken_by_visit(_ => {}, machine => machine.driver = "dee")
  expect with_reset.contains("a reassignment") and with_visit.contains("a reassignment")
}
