// The spec's examples, a longer history, and who may call each route.
import json
import server/scenarios { anonymous, kill, start }
import ./scene {
  caller, cat, col, correct_visit, count_bag, create_machine, dan, m1, m1_visit, m1_with, meg,
  outcome, report_of, send_visit, settle_bag, visit, whole, with_bag, with_m1, with_server,
}

with scenarios

test "examples 1 and 2: a wrapped meter, a missing item and a recount" {
  with_server(() => {
    machine = create_machine(m1)
    expect machine.status() == 201 and machine.int_at("seq") == 0

    overfull = m1_visit.replace(`"added":12`, `"added":17`)
    expect outcome(send_visit(overfull)) == "422 bad_stock"
    booked = send_visit(m1_visit)
    expect booked.status() == 201 and booked.int_at("metered") == 600
    expect booked.json_at("slots.0")
      == `{"slot":"A1","meter":2,"found":5,"removed":1,"added":12,"sold":4,"missing":1,"stock":16}`
    retried = send_visit(m1_visit)
    expect retried.status() == 200 and retried.body == booked.body

    same_seal = `{"seq":2,"cashMeter":650,"seal":"S1",`
      + `"slots":[{"slot":"A1","meter":3,"found":15,"removed":0,"added":0}]}`
    expect outcome(send_visit(same_seal)) == "409 seal_used"

    sealed = cat().get("/bags/S1")
    expect sealed.text_at("state") == "sealed" and sealed.json_at("expected") == "null"
    expect outcome(cat().get("/machines/m1/report")) == "403 forbidden"
    first = count_bag(cat(), "S1", `{"25":22}`)
    expect first.status() == 201 and first.text_at("state") == "recount"
    expect ["expected", "counts", "variance"].all(name => first.json_at(name) == "null")

    kill()
    start([])
    expect outcome(count_bag(cat(), "S1", `{"25":24}`)) == "409 already_counted"
    second = count_bag(col(), "S1", `{"100":5,"25":3,"10":2}`)
    expect second.status() == 201 and second.text_at("state") == "balanced"
    expect second.int_at("accepted") == 595 and second.int_at("variance") == -5

    expect report_of("m1").body
      == `{"products":{"opening":10,"added":12,"removed":1,"sold":4,"missing":1,"stock":16},`
        + `"cash":{"metered":600,"unbagged":0,"open":0,"accepted":595,"variance":-5}}`
  })
}

test "example 3: cash stays in the machine, and then its bag is lost" {
  with_m1(() => {
    expect visit("m1", 1, 200, none).int_at("metered") == 300
    expect report_of("m1").json_at("cash")
      == `{"metered":300,"unbagged":300,"open":0,"accepted":0,"variance":0}`
    expect visit("m1", 2, 400, "S1").int_at("metered") == 200
    expect report_of("m1").json_at("cash")
      == `{"metered":500,"unbagged":0,"open":500,"accepted":0,"variance":0}`

    settled = settle_bag("S1", "0", "lost")
    expect settled.int_at("expected") == 500 and settled.int_at("variance") == -500
    expect report_of("m1").json_at("cash")
      == `{"metered":500,"unbagged":0,"open":0,"accepted":0,"variance":-500}`
  })
}

// A body with this cash meter, these numbers for slot A1, and the fields in `rest`.
fn a1_body(rest: Str, cash_meter: Int, meter: Int, found: Int, added: Int) -> Text {
  slot = json.object().put("slot", "A1").put("meter", meter).put("found", found)
  slots = slot.put("removed", 0).put("added", added).finish()
  `{"cashMeter":` + "{cash_meter}," + `"slots":[` + "{slots}],{rest}}"
}

// m1 has had four visits. S1 is balanced, S2 expects 600 since a correction, and A9 expects 650.
// Dan's other machine, m10, has had one.
fn with_history(scene: fn()) {
  with_bag(() => {
    _ = count_bag(cat(), "S1", `{"25":22}`)
    _ = count_bag(col(), "S1", `{"100":5,"25":3,"10":2}`)
    _ = send_visit(a1_body(`"seq":2,"seal":"S2"`, 800, 3, 12, 3))
    _ = send_visit(a1_body(`"seq":3,"seal":null`, 1500, 9, 17, 0))
    _ = correct_visit("2", a1_body(`"note":"typo"`, 1100, 6, 12, 8))
    _ = send_visit(a1_body(`"seq":4,"seal":"A9"`, 1750, 11, 15, 5))

    m10 = `{"id":"m10","driver":"driver-dan","tolerance":0,"cashMeter":0,`
      + `"slots":[{"slot":"A1","capacity":10,"stock":10,"meter":0}]}`
    _ = create_machine(m10)
    _ = dan().post("/machines/m10/visits", a1_body(`"seq":1,"seal":"S15"`, 300, 2, 8, 2))
    scene()
  })
}

test "a dispute is settled, and a visit from before a reset is corrected" {
  with_history(() => {
    rest_hidden = `"machine":null,"seq":null,"expected":null,"counts":null,`
      + `"accepted":null,"variance":null,"note":null}`
    expect whole(count_bag(cat(), "S2", `{"100":5}`))
      == `201 {"seal":"S2","state":"recount",` + rest_hidden
    expect whole(count_bag(col(), "S2", `{"25":20}`))
      == `201 {"seal":"S2","state":"disputed",` + rest_hidden
    expect whole(settle_bag("S2", "500", "Both counts agree"))
      == `200 {"seal":"S2","state":"settled","machine":"m1","seq":2,"expected":600,"counts":[`
        + `{"counter":"counter-cat","coins":{"100":5},"total":500},`
        + `{"counter":"counter-col","coins":{"25":20},"total":500}],`
        + `"accepted":500,"variance":-100,"note":"Both counts agree"}`

    reset = meg().post("/machines/m1/reset", `{"cashMeter":0,"slots":[{"slot":"A1","meter":0}]}`)
    expect whole(reset)
      == `200 {"id":"m1","driver":"driver-dan","tolerance":10,"cashMeter":0,`
        + `"slots":[{"slot":"A1","capacity":20,"stock":20,"meter":0}],"seq":4}`
    expect whole(send_visit(a1_body(`"seq":5,"seal":null`, 200, 2, 17, 0)))
      == `201 {"machine":"m1","driver":"driver-dan","seq":5,"cashMeter":200,"seal":null,`
        + `"metered":200,"slots":[{"slot":"A1","meter":2,"found":17,"removed":0,"added":0,`
        + `"sold":2,"missing":1,"stock":17}],"corrections":[]}`

    correction = a1_body(`"note":"Read from the old meters"`, 1800, 12, 15, 4)
    expect whole(correct_visit("4", correction))
      == `200 {"machine":"m1","driver":"driver-dan","seq":4,"cashMeter":1800,"seal":"A9",`
        + `"metered":300,"slots":[{"slot":"A1","meter":12,"found":15,"removed":0,"added":4,`
        + `"sold":3,"missing":-1,"stock":19}],"corrections":[{"manager":"manager-meg",`
        + `"note":"Read from the old meters","was":{"cashMeter":1750,`
        + `"slots":[{"slot":"A1","meter":11,"found":15,"removed":0,"added":5}]}}]}`
    expect whole(report_of("m1"))
      == `200 {"products":{"opening":10,"added":24,"removed":1,"sold":16,"missing":0,"stock":17},`
        + `"cash":{"metered":2100,"unbagged":200,"open":700,"accepted":1095,"variance":-105}}`

    expect whole(dan().get("/machines?after=m1"))
      == `200 {"items":[{"id":"m10","driver":"driver-dan","tolerance":0,"cashMeter":300,`
        + `"slots":[{"slot":"A1","capacity":10,"stock":10,"meter":2}],"seq":1}],"next":null}`
  })
}

const routes: List<(Text, Text, Text)> = [
  ("POST", "/machines", "manager"),
  ("GET", "/machines", "manager driver"),
  ("GET", "/machines/x", "manager driver"),
  ("POST", "/machines/x/driver", "manager"),
  ("POST", "/machines/x/reset", "manager"),
  ("POST", "/machines/x/visits", "driver"),
  ("GET", "/machines/x/visits/1", "manager driver"),
  ("POST", "/machines/x/visits/1/correct", "manager"),
  ("GET", "/machines/x/report", "manager"),
  ("GET", "/bags", "manager counter"),
  ("GET", "/bags/x", "manager counter"),
  ("POST", "/bags/x/counts", "counter"),
  ("POST", "/bags/x/settle", "manager"),
]

// A body that's too long is the first thing refused after the role, so it shows who got past that.
test "each route takes its own roles and no others" {
  with_server(() => {
    long = " ".repeat(65_537)
    for (method, path, roles) in routes {
      expect outcome(anonymous().call(method, path, long)) == "401 unauthorized"
      for name in ["manager-meg", "driver-dan", "counter-cat", "guest-gus"] {
        expected = if roles.contains(name.cut('-').0) { "413 too_large" } else { "403 forbidden" }
        expect outcome(caller(name).call(method, path, long)) == expected
      }
    }
  })
}

test "an idempotency key means nothing" {
  with_server(() => {
    keyed = meg().with_header("idempotency-key", "k1")
    expect outcome(keyed.post("/machines", m1)) == "201"
    expect outcome(keyed.post("/machines", m1)) == "409 exists"
    expect outcome(keyed.post("/machines", m1_with("m1", "m3"))) == "201"
    odd = meg().with_header("idempotency-key", "a b".repeat(200))
    expect outcome(odd.post("/machines", m1)) == "409 exists"
  })
}

test "a write from another site needs a token, and with a cookie it has to be sent as JSON" {
  with_server(() => {
    stranger = anonymous().with_header("origin", "https://other.example")
    expect outcome(stranger.post("/machines", m1, :text)) == "401 unauthorized"
    expect stranger.get("/machines").header("www-authenticate").starts_with("Bearer")

    manager = meg().with_header("origin", "https://other.example")
    expect outcome(manager.post("/machines", m1, :text)) == "201"
    with_cookie = manager.with_header("cookie", "a=b")
    expect outcome(with_cookie.post("/machines", m1, :text)) == "401 unauthorized"
    expect outcome(with_cookie.post("/machines", m1)) == "409 exists"
    marked = meg().with_header("cookie", "a=b").with_header("sec-fetch-site", "cross-site")
    expect outcome(marked.post("/machines", m1, :text)) == "401 unauthorized"
  })
}

test "a stranger is unauthorized under any name that reaches the server" {
  with_server(() => {
    expect outcome(meg().with_header("host", "depot.example:8090").get("/machines")) == "200"
    expect outcome(anonymous().with_header("host", "depot.example:8090").get("/machines"))
      == "401 unauthorized"
  })
}

test "OPTIONS * is no route" {
  with_server(() => {
    expect outcome(meg().call("OPTIONS", "*", "")) == "404 no_route"
  })
}
