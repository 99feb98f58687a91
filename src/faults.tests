// What survives a crash or a bad disk (P6), and calls that are made at the same time (P7).
import tasks
import server/scenarios { Reply, power_loss, set_disk_fault, start, wait }
import ./scene {
  caller, cat, col, correct_visit, count_bag, create_machine, dan, dee, m1_correction, m1_visit, m2,
  meg, outcome, report_of, send_visit, settle_bag, visit, with_bag, with_m1, with_machines,
  with_server,
}

with scenarios

// Coins that come to just what S1 expects.
const coins_600 = `{"200":3}`

fn cash_of(machine: Str, total: Str) -> Int { report_of(machine).int_at("cash.{total}") }

// A change that was cut off with no answer, or with a 5xx, may still be saved once the store has
// recovered. A success has to show at once.
fn wait_if_unsure(reply: Reply) {
  if reply.end is not :status(200 | 201) { wait(1m) }
}

test "whatever fails, a visit is stored with its bag or not at all, and a retry books it once" {
  set_time_limit(120s)
  with_m1(() => {
    reply = simulate(() => send_visit(m1_visit))
    wait_if_unsure(reply)

    is_stored = meg().get("/machines/m1/visits/1").status() == 200
    if reply.end is :status(201) { expect is_stored }
    expect meg().get("/bags/S1").status() == if is_stored { 200 } else { 404 }
    expect meg().get("/machines/m1").int_at("seq") == if is_stored { 1 } else { 0 }
    expect meg().get("/bags?machine=m1").int_at("items.size") == if is_stored { 1 } else { 0 }

    expect send_visit(m1_visit).status() == if is_stored { 200 } else { 201 }
    power_loss()
    start([])
    expect cash_of("m1", "metered") == 600 and meg().get("/bags/S1").int_at("expected") == 600
  })
}

test "whatever fails, a bag and its machine's report close together" {
  set_time_limit(120s)
  with_bag(() => {
    reply = simulate(() => count_bag(cat(), "S1", coins_600))
    wait_if_unsure(reply)

    is_closed = cat().get("/bags/S1").text_at("state") == "balanced"
    if reply.end is :status(201) { expect is_closed }
    expect cat().get("/bags?state=balanced").int_at("items.size") == if is_closed { 1 } else { 0 }
    expect cat().get("/bags?machine=m1").int_at("items.size") == if is_closed { 1 } else { 0 }
    expect (cash_of("m1", "open"), cash_of("m1", "accepted"))
      == if is_closed { (0, 600) } else { (600, 0) }
  })
}

// Checks that m2 is just `expected`, and is in the list of its own driver and of no other.
fn expect_m2(expected: Str) {
  expect meg().get("/machines/m2").body == expected
  for name in ["driver-dan", "driver-dee"] {
    items = if expected.contains(name) { "[{expected}]" } else { "[]" }
    expect caller(name).get("/machines").json_at("items") == items
  }
}

const new_m2 = m2.trim_suffix("}") + `,"seq":0}`

test "whatever fails, a machine is created wholly or not at all" {
  set_time_limit(120s)
  with_server(() => {
    reply = simulate(() => create_machine(m2))
    wait_if_unsure(reply)

    is_stored = meg().get("/machines/m2").status() == 200
    if reply.end is :status(201) { expect is_stored }
    if is_stored {
      expect_m2(new_m2)
    } else {
      expect dan().get("/machines").json_at("items") == "[]"
    }

    expect outcome(create_machine(m2)) == if is_stored { "409 exists" } else { "201" }
    power_loss()
    start([])
    expect_m2(new_m2)
    expect report_of("m2").int_at("products.opening") == 13
  })
}

test "a creation whose save is cut off twice gets 500, and is then stored wholly" {
  with_server(() => {
    reply = simulate(
      replay: "task_panic(Disk.sync_yielding, 1), cancel(Disk.sync_yielding, 2)",
      () => create_machine(m2),
    )
    expect outcome(reply) == "500 internal"
    wait_if_unsure(reply)
    expect_m2(new_m2)

    power_loss()
    start([])
    expect_m2(new_m2)
  })
}

// Sends a change to m2 with every fault, and checks that it leaves m2 as it was or else `changed`.
fn change_m2_despite_faults(path: Str, body: Str, changed: Str) {
  with_server(() => {
    _ = create_machine(m2)
    reply = simulate(() => meg().post(path, body))
    wait_if_unsure(reply)

    is_stored = meg().get("/machines/m2").body != new_m2
    if reply.end is :status(200) { expect is_stored }
    expect_m2(if is_stored { changed } else { new_m2 })

    expect meg().post(path, body).body == changed
    power_loss()
    start([])
    expect_m2(changed)
  })
}

test "whatever fails, a reassigned machine has one driver, and is in only their list" {
  set_time_limit(120s)
  changed = new_m2.replace("driver-dan", "driver-dee")
  change_m2_despite_faults("/machines/m2/driver", `{"driver":"driver-dee"}`, changed)
}

test "whatever fails, a reset replaces all of the readings or none" {
  set_time_limit(120s)
  body = `{"cashMeter":7,"slots":[{"slot":"A","meter":8},{"slot":"B","meter":9}]}`
  changed = new_m2
    .replace(`"cashMeter":0`, `"cashMeter":7`)
    .replace(`"meter":100`, `"meter":8`)
    .replace(`"meter":0`, `"meter":9`)
  change_m2_despite_faults("/machines/m2/reset", body, changed)
}

// Checks that the bag, the lists and the report agree on whether S1 has been settled at 550.
fn expect_settled(is_settled: Bool) {
  bag = meg().get("/bags/S1")
  expect ["state", "accepted", "note"].map(name => bag.json_at(name)).join(" ")
    == if is_settled { `"settled" 550 "short"` } else { `"sealed" null null` }
  expect ["sealed", "settled"].map(state => meg().get("/bags?state={state}").int_at("items.size"))
    == if is_settled { [0, 1] } else { [1, 0] }
  expect ["open", "accepted", "variance"].map(total => cash_of("m1", total))
    == if is_settled { [0, 550, -50] } else { [600, 0, 0] }
}

test "whatever fails, a settlement is booked with its bag, and only once" {
  set_time_limit(120s)
  with_bag(() => {
    reply = simulate(() => settle_bag("S1", "550", "short"))
    wait_if_unsure(reply)

    is_settled = meg().get("/bags/S1").text_at("state") == "settled"
    if reply.end is :status(200) { expect is_settled }
    expect_settled(is_settled)

    expect outcome(settle_bag("S1", "550", "short"))
      == if is_settled { "409 wrong_state" } else { "200" }
    power_loss()
    start([])
    expect_settled(true)
  })
}

fn outcomes_together(calls: Size, call: concurrent fn(Size) -> Reply) -> List<Text> {
  simulate(only: [], () => tasks.map_index(calls, i => outcome(call(i)))).sorted()
}

test "of two visits at once with one seal, only one succeeds" {
  with_machines(["m0", "m1"], () => {
    expect outcomes_together(2, i => visit("m{i}", 1, 500, "S1")) == ["201", "409 seal_used"]
    expect cash_of("m0", "metered") + cash_of("m1", "metered") == 600
  })
}

test "a visit that's sent twice at once is booked once" {
  with_m1(() => {
    expect outcomes_together(2, _ => send_visit(m1_visit)) == ["200", "201"]
    expect cash_of("m1", "metered") == 600
  })
}

test "of two counters and a manager at once, only one closes the bag" {
  with_bag(() => {
    outcomes = outcomes_together(3, i => match i {
      0 => count_bag(cat(), "S1", coins_600)
      1 => count_bag(col(), "S1", coins_600)
      else => settle_bag("S1", "600", "by hand")
    })

    expect outcomes[0] is "200" | "201" and outcomes[1..] == ["409 wrong_state", "409 wrong_state"]
    expect cash_of("m1", "open") == 0 and cash_of("m1", "accepted") == 600
  })
}

test "a bag that's counted while its machine's bags are listed is in the list once" {
  with_bag(() => {
    outcomes = outcomes_together(2, i => {
      if i == 0 { return count_bag(cat(), "S1", coins_600) }
      page = meg().get("/bags?machine=m1")
      expect page.int_at("items.size") == 1
      page
    })

    expect outcomes == ["200", "201"]
  })
}

test "of two machines created at once with one id, only one is stored" {
  with_server(() => {
    bodies = [copy m2, m2.replace("driver-dan", "driver-dee")]
    expect outcomes_together(2, i => create_machine(bodies[i])) == ["201", "409 exists"]
    expect [dan(), dee()].sum(driver => driver.get("/machines").int_at("items.size")) == 1
  })
}

test "a counter who sends two counts at once gets only one guess" {
  with_bag(() => {
    outcomes = outcomes_together(2, _ => count_bag(cat(), "S1", `{}`))
    expect outcomes == ["201", "409 already_counted"]
    expect meg().get("/bags/S1").int_at("counts.size") == 1
  })
}

test "a visit, a reassignment and a reset at once take effect in some order, and none is lost" {
  with_m1(() => {
    replies = simulate(only: [], () => tasks.map_index(3, i => match i {
      0 => send_visit(m1_visit)
      1 => meg().post("/machines/m1/driver", `{"driver":"driver-dee"}`)
      else =>
        meg().post("/machines/m1/reset", `{"cashMeter":100,"slots":[{"slot":"A1","meter":0}]}`)
    }))

    // Each manager's reply shows whether the visit came before that change.
    is_visited = replies[1].int_at("seq") == 1
    is_reset_last = replies[2].int_at("seq") == 1
    expect outcome(replies[0]) == if is_visited { "201" } else { "403 forbidden" }

    machine = meg().get("/machines/m1")
    expect machine.text_at("driver") == "driver-dee"
    expect (machine.int_at("seq"), machine.int_at("cashMeter"), cash_of("m1", "metered"))
      == match (is_visited, is_reset_last) {
        (false, _) => (0, 100, 0)
        (true, true) => (1, 100, 600)
        (true, false) => (1, 500, 400)
      }
  })
}

test "whatever fails, a visit that a retry or a reader was shown survives a power loss" {
  set_time_limit(120s)
  with_m1(() => {
    replies = simulate(() => tasks.map_index(3, i => {
      if i < 2 { send_visit(m1_visit) } else { meg().get("/bags/S1") }
    }))

    power_loss()
    start([])
    is_stored = meg().get("/machines/m1/visits/1").status() == 200
    if replies.any(reply => reply.end is :status(200 | 201)) { expect is_stored }
    expect replies.count(reply => reply.end is :status(201)) <= 1
    expect cash_of("m1", "metered") == if is_stored { 600 } else { 0 }
  })
}

test "on a full disk, a new visit is refused and keeps its seal free, and a retry is answered" {
  with_bag(() => {
    second = m1_visit.replace(`"seq":1`, `"seq":2`).replace("S1", "S2")

    set_disk_fault(:full)
    expect outcome(send_visit(second)) == "507 storage_full"
    expect outcome(meg().get("/bags/S2")) == "404 not_found"
    expect outcome(send_visit(m1_visit)) == "200"

    set_disk_fault(:ok)
    expect outcome(send_visit(second)) == "201"
  })
}

const second_visit = `{"seq":2,"cashMeter":800,"seal":"S2",`
  + `"slots":[{"slot":"A1","meter":3,"found":12,"removed":0,"added":0}]}`

// Checks that both visits, both bags and the report agree on whether `m1_correction` has been made.
fn expect_corrected(is_corrected: Bool) {
  first = meg().get("/machines/m1/visits/1")
  second = meg().get("/machines/m1/visits/2")
  figures = [
    first.int_at("corrections.size"),
    first.int_at("metered"),
    second.int_at("metered"),
    second.int_at("slots.0.missing"),
    meg().get("/bags/S1").int_at("expected"),
    meg().get("/bags/S2").int_at("expected"),
    report_of("m1").int_at("products.added"),
  ]

  expect figures
    == if is_corrected { [1, 550, 350, 0, 550, 350, 10] } else { [0, 600, 300, 3, 600, 300, 12] }
}

test "whatever fails, a correction changes both visits and both bags or none, and is recorded once" {
  set_time_limit(120s)
  with_bag(() => {
    _ = send_visit(second_visit)
    reply = simulate(() => correct_visit("1", m1_correction))
    wait_if_unsure(reply)

    is_stored = meg().get("/machines/m1/visits/1").int_at("cashMeter") == 450
    if reply.end is :status(200) { expect is_stored }
    expect_corrected(is_stored)

    expect outcome(correct_visit("1", m1_correction)) == "200"
    power_loss()
    start([])
    expect_corrected(true)
    expect outcome(send_visit(m1_visit)) == "200"
  })
}

test "a correction sent twice at once, beside the next visit, is booked once in any order" {
  with_bag(() => {
    outcomes = outcomes_together(3, i => {
      if i < 2 { correct_visit("1", m1_correction) } else { send_visit(second_visit) }
    })

    expect outcomes == ["200", "200", "201"]
    expect_corrected(true)
  })
}

test "of a correction and a count at once, the count is judged by whichever came first" {
  with_bag(() => {
    outcomes = outcomes_together(2, i => if i == 0 {
      correct_visit("1", m1_correction)
    } else {
      count_bag(cat(), "S1", coins_600)
    })

    bag = meg().get("/bags/S1")
    expect "{outcomes.join(", ")}: {bag.text_at("state")} {bag.int_at("expected")}" is "200, 201: recount 550"
      | "201, 409 bag_closed: balanced 600"
    expect cash_of("m1", "metered") == bag.int_at("expected")
  })
}
