import server/scenarios
import ./scene { dan, dee, m1, m1_visit, m2, meg, outcome, visit, whole, with_server }

with scenarios

test "a visit is answered with what was sold and missing, and moves the machine on" {
  with_server(() => {
    _ = meg().post("/machines", m1)
    expected = `{"machine":"m1","driver":"driver-dan","seq":1,"cashMeter":500,"seal":"S1",`
      + `"metered":600,"slots":[{"slot":"A1","meter":2,"found":5,"removed":1,"added":12,`
      + `"sold":4,"missing":1,"stock":16}],"corrections":[]}`
    expect whole(dan().post("/machines/m1/visits", m1_visit)) == "201 {expected}"
    expect whole(dan().get("/machines/m1/visits/1")) == "200 {expected}"
    expect whole(meg().get("/machines/m1/visits/1")) == "200 {expected}"

    machine = meg().get("/machines/m1")
    expect machine.int_at("seq") == 1 and machine.int_at("cashMeter") == 500
    expect machine.json_at("slots.0") == `{"slot":"A1","capacity":20,"stock":16,"meter":2}`
  })
}

test "a retry gets the stored visit, even after later ones, and any other seq is refused" {
  with_server(() => {
    _ = meg().post("/machines", m2)
    a = `{"slot":"A","meter":101,"found":7,"removed":0,"added":1}`
    b = `{"slot":"B","meter":0,"found":5,"removed":0,"added":0}`
    start = `{"seq":1,"cashMeter":50,"seal":null,"slots":[`
    first = dan().post("/machines/m2/visits", "{start}{a},{b}]}")
    expect first.status() == 201 and first.json_at("seal") == "null"
    expect first.text_at("slots.0.slot") == "B" and first.int_at("slots.1.sold") == 1

    second = "{start}{a},{b}]}".replace(`"seq":1`, `"seq":2`)
    expect outcome(dan().post("/machines/m2/visits", second.replace(`"seq":2`, `"seq":3`)))
      == "409 bad_seq"
    expect outcome(dan().post("/machines/m2/visits", second)) == "201"

    machine = meg().get("/machines/m2")
    expect whole(dan().post("/machines/m2/visits", "{start}{b},{a}]" + `,"x":1}`))
      == "200 {first.body}"
    expect outcome(dan().post("/machines/m2/visits", "{start}{a}]}")) == "409 bad_seq"
    expect meg().get("/machines/m2").body == machine.body
  })
}

test "a seal is used once across all machines, and a refused visit doesn't use it" {
  with_server(() => {
    _ = meg().post("/machines", m1)
    _ = meg().post("/machines", m1.replace("m1", "m3"))
    expect outcome(visit("m1", 1, 50_000_000 - 100, "S1")) == "422 bad_meter"
    expect outcome(visit("m1", 1, 0, "S1")) == "201"
    expect outcome(visit("m3", 2, 0, "S1")) == "409 bad_seq"
    expect outcome(dan().post("/machines/m3/visits", m1_visit.replace("A1", "B1")))
      == "409 seal_used"
    expect outcome(visit("m3", 1, 0, "s1")) == "201"
  })
}

test "past visits go with the machine to its new driver" {
  with_server(() => {
    _ = meg().post("/machines", m1)
    expect outcome(dee().post("/machines/m1/visits", m1_visit)) == "403 forbidden"
    expect outcome(meg().post("/machines/m1/visits", m1_visit)) == "403 forbidden"
    stored = dan().post("/machines/m1/visits", m1_visit)

    _ = meg().post("/machines/m1/driver", `{"driver":"driver-dee"}`)
    expect outcome(dan().get("/machines/m1/visits/1")) == "403 forbidden"
    expect outcome(dan().get("/machines/m1/visits/2")) == "404 not_found"
    expect outcome(dan().post("/machines/m1/visits", m1_visit)) == "403 forbidden"
    expect whole(dee().get("/machines/m1/visits/1")) == "200 {stored.body}"
    expect whole(dee().post("/machines/m1/visits", m1_visit)) == "200 {stored.body}"
  })
}

test "only a stored visit's own number names it" {
  with_server(() => {
    _ = meg().post("/machines", m1)
    _ = dan().post("/machines/m1/visits", m1_visit)
    for seq in ["0", "2", "-1", "01", "+1", "1.0", "one", "99999999999999999999"] {
      expect outcome(meg().get("/machines/m1/visits/{seq}")) == "404 not_found"
    }
  })
}

test "a visit's fields are checked before its machine is looked for" {
  with_server(() => {
    for (part, replacement, expected) in [
      (`"seal":"S1",`, "", "400 missing_field"),
      (`"found":5,`, "", "400 missing_field"),
      (`"S1"`, `""`, "400 bad_field"),
      (`"S1"`, "false", "400 bad_field"),
      (`"seq":1`, `"seq":0`, "400 bad_field"),
      (`"seq":1`, `"seq":1000001`, "400 bad_field"),
      (`"seq":1`, `"seq":1000000`, "404 not_found"),
      (`"cashMeter":500`, `"cashMeter":100000000`, "400 bad_field"),
      (`"meter":2`, `"meter":1000000`, "400 bad_field"),
      (`"found":5`, `"found":1001`, "400 bad_field"),
      (`"removed":1`, `"removed":-1`, "400 bad_field"),
      (`"added":12`, `"added":null`, "400 bad_field"),
    ] {
      body = m1_visit.replace(part, replacement)
      expect outcome(dan().post("/machines/m9/visits", body)) == expected
    }
  })
}
