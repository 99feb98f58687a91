import server/scenarios
import ./scene {
  cat, col, correct_visit, count_bag, create_machine, dan, dee, m1_correction, m1_visit, m2, meg,
  outcome, report_of, send_visit, settle_bag, visit, whole, with_bag, with_m1, with_machines,
  with_server,
}

with scenarios

test "a visit is answered with what was sold and missing, and moves the machine on" {
  with_m1(() => {
    expected = `{"machine":"m1","driver":"driver-dan","seq":1,"cashMeter":500,"seal":"S1",`
      + `"metered":600,"slots":[{"slot":"A1","meter":2,"found":5,"removed":1,"added":12,`
      + `"sold":4,"missing":1,"stock":16}],"corrections":[]}`
    expect whole(send_visit(m1_visit)) == "201 {expected}"
    expect whole(dan().get("/machines/m1/visits/1")) == "200 {expected}"
    expect whole(meg().get("/machines/m1/visits/1")) == "200 {expected}"

    machine = meg().get("/machines/m1")
    expect machine.int_at("seq") == 1 and machine.int_at("cashMeter") == 500
    expect machine.json_at("slots.0") == `{"slot":"A1","capacity":20,"stock":16,"meter":2}`
  })
}

test "a retry gets the stored visit, even after later ones, and any other seq is refused" {
  with_server(() => {
    _ = create_machine(m2)
    a = `{"slot":"A","meter":101,"found":7,"removed":0,"added":1}`
    b = `{"slot":"B","meter":0,"found":5,"removed":0,"added":0}`
    start = `{"seq":1,"cashMeter":50,"seal":null,"slots":[`
    first = dan().post("/machines/m2/visits", "{start}{a},{b}]}")
    expect first.status() == 201 and first.json_at("seal") == "null"
    expect first.text_at("slots.0.slot") == "B" and first.int_at("slots.1.sold") == 1

    second = "{start}{a},{b}]}".replace(`"seq":1`, `"seq":2`)
    expect outcome(dan().post("/machines/m2/visits", second.replace(`"seq":2`, `"seq":3`)))
      == "409 bad_seq"
    expect outcome(dan().post("/machines/m2/visits", second)) == "201"

    machine = meg().get("/machines/m2")
    expect whole(dan().post("/machines/m2/visits", "{start}{b},{a}]" + `,"x":1}`))
      == "200 {first.body}"
    expect outcome(dan().post("/machines/m2/visits", "{start}{a}]}")) == "409 bad_seq"
    expect meg().get("/machines/m2").body == machine.body
  })
}

test "a seal is used once across all machines, and a refused visit doesn't use it" {
  with_machines(["m1", "m3"], () => {
    expect outcome(visit("m1", 1, 50_000_000 - 100, "S1")) == "422 bad_meter"
    expect outcome(visit("m1", 1, 0, "S1")) == "201"
    expect outcome(visit("m3", 2, 0, "S1")) == "409 bad_seq"
    expect outcome(dan().post("/machines/m3/visits", m1_visit.replace("A1", "B1")))
      == "409 seal_used"
    expect outcome(visit("m3", 1, 0, "s1")) == "201"
  })
}

test "past visits go with the machine to its new driver" {
  with_m1(() => {
    expect outcome(dee().post("/machines/m1/visits", m1_visit)) == "403 forbidden"
    expect outcome(meg().post("/machines/m1/visits", m1_visit)) == "403 forbidden"
    stored = send_visit(m1_visit)

    _ = meg().post("/machines/m1/driver", `{"driver":"driver-dee"}`)
    expect outcome(dan().get("/machines/m1/visits/1")) == "403 forbidden"
    expect outcome(dan().get("/machines/m1/visits/2")) == "404 not_found"
    expect outcome(send_visit(m1_visit)) == "403 forbidden"
    expect whole(dee().get("/machines/m1/visits/1")) == "200 {stored.body}"
    expect whole(dee().post("/machines/m1/visits", m1_visit)) == "200 {stored.body}"
  })
}

test "only a stored visit's own number names it" {
  with_bag(() => {
    for seq in ["0", "2", "-1", "01", "+1", "1.0", "one", "99999999999999999999"] {
      expect outcome(meg().get("/machines/m1/visits/{seq}")) == "404 not_found"
    }
  })
}

test "a visit's fields are checked before its machine is looked for" {
  with_server(() => {
    for (part, replacement, expected) in [
      (`"seal":"S1",`, "", "400 missing_field"),
      (`"found":5,`, "", "400 missing_field"),
      (`"S1"`, `""`, "400 bad_field"),
      (`"S1"`, "false", "400 bad_field"),
      (`"seq":1`, `"seq":0`, "400 bad_field"),
      (`"seq":1`, `"seq":1000001`, "400 bad_field"),
      (`"seq":1`, `"seq":1000000`, "404 not_found"),
      (`"cashMeter":500`, `"cashMeter":100000000`, "400 bad_field"),
      (`"meter":2`, `"meter":1000000`, "400 bad_field"),
      (`"found":5`, `"found":1001`, "400 bad_field"),
      (`"removed":1`, `"removed":-1`, "400 bad_field"),
      (`"added":12`, `"added":null`, "400 bad_field"),
    ] {
      body = m1_visit.replace(part, replacement)
      expect outcome(dan().post("/machines/m9/visits", body)) == expected
    }
  })
}

test "a visit is corrected between a closed bag and a later visit" {
  with_bag(() => {
    _ = count_bag(cat(), "S1", `{"25":22}`)
    _ = count_bag(col(), "S1", `{"100":5,"25":3,"10":2}`)

    typed = `"slots":[{"slot":"A1","meter":3,"found":12,"removed":0,"added":3}]`
    second = `{"seq":2,"cashMeter":800,"seal":"S2",` + typed + "}"
    expect whole(send_visit(second))
      == `201 {"machine":"m1","driver":"driver-dan","seq":2,"cashMeter":800,"seal":"S2",`
        + `"metered":300,"slots":[{"slot":"A1","meter":3,"found":12,"removed":0,"added":3,`
        + `"sold":1,"missing":3,"stock":15}],"corrections":[]}`

    third = `{"seq":3,"cashMeter":1500,"seal":null,`
      + `"slots":[{"slot":"A1","meter":9,"found":17,"removed":0,"added":0}]}`
    third_answer = `{"machine":"m1","driver":"driver-dan","seq":3,"cashMeter":1500,"seal":null,`
      + `"metered":700,"slots":[{"slot":"A1","meter":9,"found":17,"removed":0,"added":0,`
      + `"sold":6,"missing":-8,"stock":17}],"corrections":[]}`
    expect whole(send_visit(third)) == "201 {third_answer}"

    right = `"cashMeter":1100,"slots":[{"slot":"A1","meter":6,"found":12,"removed":0,"added":8}]`
    corrected = `200 {"machine":"m1","driver":"driver-dan","seq":2,"cashMeter":1100,"seal":"S2",`
      + `"metered":600,"slots":[{"slot":"A1","meter":6,"found":12,"removed":0,"added":8,`
      + `"sold":4,"missing":0,"stock":20}],"corrections":[{"manager":"manager-meg",`
      + `"note":"Checked against the route card","was":{"cashMeter":800,`
      + typed
      + "}}]}"
    expect whole(correct_visit("2", `{"note":"Checked against the route card",` + right + "}"))
      == corrected

    scenarios.kill()
    scenarios.start([])
    expect meg().get("/machines/m1/visits/3").body
      == third_answer.replace("700", "400").replace(`"sold":6,"missing":-8`, `"sold":3,"missing":0`)
    expect whole(send_visit(second)) == corrected
    expect outcome(send_visit(`{"seq":2,"seal":"S2",` + right + "}")) == "409 bad_seq"

    to_match = `{"cashMeter":495,"note":"Match the count",`
      + `"slots":[{"slot":"A1","meter":2,"found":5,"removed":1,"added":12}]}`
    expect outcome(correct_visit("1", to_match)) == "409 bag_closed"
    expect report_of("m1").body
      == `{"products":{"opening":10,"added":20,"removed":1,"sold":11,"missing":1,"stock":17},`
        + `"cash":{"metered":1600,"unbagged":400,"open":600,"accepted":595,"variance":-5}}`
  })
}

test "correcting a cash meter of 60000 to 600 lets the next true visit in" {
  with_m1(() => {
    _ = send_visit(m1_visit.replace("500", "60000"))
    expect outcome(visit("m1", 2, 900, none)) == "422 bad_meter"

    right = m1_correction.replace("450", "600").replace(`"meter":1`, `"meter":999998`)
    expect outcome(correct_visit("1", right)) == "200"
    expect visit("m1", 2, 900, none).int_at("metered") == 300
    expect count_bag(cat(), "S1", `{"100":7}`).int_at("variance") == 0
  })
}

test "a correction's failures come in the spec's order, and change nothing" {
  with_bag(() => {
    stored = meg().get("/machines/m1/visits/1")
    _ = settle_bag("S1", "0", "lost")
    before = report_of("m1")

    // Each edit adds a fault that's reported before all of those so far.
    var body = copy m1_correction
    expect outcome(correct_visit("1", body)) == "409 bag_closed"
    for (part, replacement, expected) in [
      (`"added":10`, `"added":17`, "422 bad_stock"),
      (`"meter":1`, `"meter":499998`, "422 bad_meter"),
      (`"A1"`, `"B1"`, "422 slot_mismatch"),
    ] {
      body = body.replace(part, replacement)
      expect outcome(correct_visit("1", body)) == expected
    }

    long_note = "é".repeat(501)
    expect outcome(meg().post("/machines/m9/visits/1/correct", body)) == "404 not_found"
    for seq in ["0", "2", "-1", "01", "one", "%ff", "1000001", "99999999999999999999"] {
      expect outcome(correct_visit(seq, body)) == "404 not_found"
      for (part, replacement, expected) in [
        (`"typo"`, `""`, "400 bad_field"),
        ("typo", long_note[..], "400 bad_field"),
        ("450", "100000000", "400 bad_field"),
        (`"found":5`, `"found":1001`, "400 bad_field"),
        (`450,"note":"typo"`, "null", "400 missing_field"),
        (`"found":5,`, "", "400 missing_field"),
        ("]}", "]", "400 bad_json"),
      ] {
        expect outcome(correct_visit(seq, body.replace(part, replacement))) == expected
      }
    }

    expect meg().get("/machines/m1/visits/1").body == stored.body
    expect report_of("m1").body == before.body
  })
}

test "a visit takes ten corrections, and then only a repeat of its figures" {
  with_bag(() => {
    for cents in 1..=10 {
      expect correct_visit("1", m1_correction.replace("450", "{cents}")).int_at("corrections.size")
        == cents
    }

    expect outcome(correct_visit("1", m1_correction)) == "409 limit"
    expect meg().get("/bags/S1").int_at("expected") == 110
    repeated = correct_visit("1", m1_correction.replace("450", "10").replace("typo", "again"))
    expect repeated.status() == 200 and not repeated.contains("again")
    expect whole(send_visit(m1_visit)) == whole(repeated)
  })
}
