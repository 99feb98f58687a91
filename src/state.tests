import ./machines { Slot }
import ./slots { Refill }
import ./values { Seq }

fn machine_of(driver: Str) -> Machine {
  slot = Slot { slot: "A", capacity: 10, stock: 5, meter: 0 }
  Machine.new(driver, tolerance: 0, cash_meter: 0, slots: [slot])
}

test "machines are capped in all and for each driver" {
  caps = Caps { machines: 3, machines_per_driver: 2 }
  var state = State {}
  for id in [Id("a"), Id("b")] { state.add_machine(id, machine_of("dan"), true, caps) }
  expect state.add_machine("c", machine_of("dan"), true, caps) fails Refusal.limit
  state.add_machine("c", machine_of("dee"), true, caps)
  expect state.add_machine("d", machine_of("dee"), true, caps) fails Refusal.limit
  expect state.add_machine("c", machine_of("dee"), true, caps) fails Refusal.exists

  expect state.assign("c", "dan", true, caps) fails Refusal.limit
  expect state.assign("a", "dan", true, caps).driver == "dan"
  expect state.assign("a", "dee", true, caps).driver == "dee"
  expect state.assign("c", "dan", true, caps).driver == "dan"
}

fn submission(seq: Seq, seal: Id? = none) -> Submission {
  refill = Refill { meter: 0, found: 5, removed: 0, added: 0 }
  Submission { seq, cash_meter: 100, seal, refills: Map.of_pairs([(Id("A"), refill)]) }
}

test "visits are capped in all and for each machine, after every other check" {
  caps = Caps { visits: 3, visits_per_machine: 2 }
  var state = State {}
  for id in [Id("a"), Id("b")] { state.add_machine(id, machine_of("dan"), true) }
  for seq in [Seq(1), Seq(2)] { _ = state.add_visit("a", submission(seq), caps) }
  expect state.add_visit("a", submission(3), caps) fails Refusal.limit
  _ = state.add_visit("b", submission(1), caps)
  expect state.add_visit("b", submission(2), caps) fails Refusal.limit

  misread = Submission { ..submission(2), cash_meter: 99 }
  expect state.add_visit("b", misread, caps) fails Refusal.bad_meter
  expect state.visit_repeated_by("a", submission(2)) is not none
}
