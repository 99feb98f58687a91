import ./machines { Slot }

fn machine_of(driver: Str) -> Machine {
  slot = Slot { slot: "A", capacity: 10, stock: 5, meter: 0 }
  Machine.new(driver, tolerance: 0, cash_meter: 0, slots: [slot])
}

test "machines are capped in all and for each driver" {
  caps = Caps { machines: 3, machines_per_driver: 2 }
  var state = State {}
  for id in [Id("a"), Id("b")] { state.add_machine(id, machine_of("dan"), true, caps) }
  expect state.add_machine("c", machine_of("dan"), true, caps) fails Refusal.limit
  state.add_machine("c", machine_of("dee"), true, caps)
  expect state.add_machine("d", machine_of("dee"), true, caps) fails Refusal.limit
  expect state.add_machine("c", machine_of("dee"), true, caps) fails Refusal.exists

  expect state.assign("c", "dan", true, caps) fails Refusal.limit
  expect state.assign("a", "dan", true, caps).driver == "dan"
  expect state.assign("a", "dee", true, caps).driver == "dee"
  expect state.assign("c", "dan", true, caps).driver == "dan"
}
