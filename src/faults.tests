// What survives a crash or a bad disk (P6), and calls that are made at the same time (P7).
import tasks
import server/scenarios { Reply, power_loss, start }
import ./scene { caller, cat, dan, m1, m1_visit, meg, outcome, visit, with_server }

with scenarios

fn submit() -> Reply { dan().post("/machines/m1/visits", m1_visit) }

fn count_600(counter: Str) -> Reply {
  caller(counter).post("/bags/S1/counts", `{"coins":{"200":3}}`)
}

fn cash_of(machine: Str, total: Str) -> Int {
  meg().get("/machines/{machine}/report").int_at("cash.{total}")
}

test "whatever fails, a visit is stored with its bag or not at all, and a retry books it once" {
  set_time_limit(120s)
  with_server(() => {
    _ = meg().post("/machines", m1)
    reply = simulate(() => submit())

    is_stored = meg().get("/machines/m1/visits/1").status() == 200
    if reply.end is :status(201) { expect is_stored }
    expect meg().get("/bags/S1").status() == if is_stored { 200 } else { 404 }
    expect meg().get("/machines/m1").int_at("seq") == if is_stored { 1 } else { 0 }

    expect submit().status() == if is_stored { 200 } else { 201 }
    power_loss()
    start([])
    expect cash_of("m1", "metered") == 600 and meg().get("/bags/S1").int_at("expected") == 600
  })
}

test "whatever fails, a bag and its machine's report close together" {
  set_time_limit(120s)
  with_server(() => {
    _ = meg().post("/machines", m1)
    _ = submit()
    reply = simulate(() => count_600("counter-cat"))

    is_closed = cat().get("/bags/S1").text_at("state") == "balanced"
    if reply.end is :status(201) { expect is_closed }
    expect cat().get("/bags?state=balanced").int_at("items.size") == if is_closed { 1 } else { 0 }
    expect (cash_of("m1", "open"), cash_of("m1", "accepted"))
      == if is_closed { (0, 600) } else { (600, 0) }
  })
}

fn outcomes_together(calls: Size, call: concurrent fn(Size) -> Reply) -> List<Text> {
  simulate(only: [], () => tasks.map_index(calls, i => outcome(call(i)))).sorted()
}

test "of two visits at once with one seal, only one succeeds" {
  with_server(() => {
    for id in ["m0", "m1"] { _ = meg().post("/machines", m1.replace("m1", id)) }
    expect outcomes_together(2, i => visit("m{i}", 1, 500, "S1")) == ["201", "409 seal_used"]
    expect cash_of("m0", "metered") + cash_of("m1", "metered") == 600
  })
}

test "a visit that's sent twice at once is booked once" {
  with_server(() => {
    _ = meg().post("/machines", m1)
    expect outcomes_together(2, _ => submit()) == ["200", "201"]
    expect cash_of("m1", "metered") == 600
  })
}

test "of two counters and a manager at once, only one closes the bag" {
  with_server(() => {
    _ = meg().post("/machines", m1)
    _ = submit()
    outcomes = outcomes_together(3, i => match i {
      0 => count_600("counter-cat")
      1 => count_600("counter-col")
      else => meg().post("/bags/S1/settle", `{"amount":600,"note":"by hand"}`)
    })

    expect outcomes[0] is "200" | "201" and outcomes[1..] == ["409 wrong_state", "409 wrong_state"]
    expect cash_of("m1", "open") == 0 and cash_of("m1", "accepted") == 600
  })
}
