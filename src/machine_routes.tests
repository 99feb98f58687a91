import server/scenarios { anonymous, kill, start }
import ./scene {
  caller, create_machine, dan, dee, m1, m1_with, m2, meg, outcome, whole, with_m1, with_server,
}

with scenarios

test "a machine is answered as it was sent, and its id stays taken after a kill" {
  with_server(() => {
    expect whole(create_machine(m1)) == "201 " + m1.replace("]}", `],"seq":0}`)
    kill()
    start([])
    expect outcome(create_machine(m1_with("driver-dan", "nobody"))) == "409 exists"
    expect outcome(create_machine(m1_with("m1", "M1"))) == "201"
  })
}

test "a new machine needs a known driver, and then stock that fits" {
  with_server(() => {
    for name in ["driver-zed", "counter-cat", ""] {
      overfull = m1_with("driver-dan", name).replace(`"stock":10`, `"stock":21`)
      expect outcome(create_machine(overfull)) == "422 unknown_driver"
    }

    expect outcome(create_machine(m1_with(`"stock":10`, `"stock":21`))) == "422 bad_stock"
    expect outcome(create_machine(m1_with(`"stock":10`, `"stock":20`))) == "201"
  })
}

test "the caller, the route, the role and the body's size are checked in that order" {
  with_server(() => {
    long = m1.pad_end(65_537)
    expect outcome(anonymous().post("/nowhere", long)) == "401 unauthorized"
    expect outcome(caller("manager-zed").post("/machines", long)) == "401 unauthorized"
    expect outcome(caller("guest-gus").post("/nowhere", long)) == "404 no_route"
    expect outcome(dan().put("/machines", long)) == "404 no_route"
    expect outcome(dan().post("/machines", long)) == "403 forbidden"
    expect outcome(create_machine(long)) == "413 too_large"
    expect outcome(create_machine(m1.pad_end(65_536))) == "201"
  })
}

test "a machine is shown to managers and to its driver" {
  with_server(() => {
    created = create_machine(m1)
    expect whole(meg().get("/machines/m1")) == "200 {created.body}"
    expect whole(dan().get("/machines/m1")) == "200 {created.body}"
    expect outcome(dee().get("/machines/m1")) == "403 forbidden"
    expect outcome(dee().get("/machines/M1")) == "404 not_found"
    expect outcome(caller("counter-cat").get("/machines/M1")) == "403 forbidden"
    expect outcome(meg().call("GET", "/machines/M1", " ".repeat(65_537))) == "413 too_large"
  })
}

test "an odd path names no machine, or no route" {
  with_m1(() => {
    for id in ["a_b", "a".repeat(33), "%ff", "m1%2F", "%00"] {
      expect outcome(meg().get("/machines/{id}")) == "404 not_found"
      expect outcome(caller("counter-cat").get("/machines/{id}")) == "403 forbidden"
    }

    for path in ["/", "/machines/", "/machines/m1/", "//machines", "/Machines", "/%ff"] {
      expect outcome(meg().get(path)) == "404 no_route"
      expect outcome(anonymous().get(path)) == "401 unauthorized"
    }
  })
}

test "machines are listed 100 at a time, in byte order, and a driver gets only its own" {
  with_server(() => {
    expect whole(meg().get("/machines")) == `200 {"items":[],"next":null}`
    for i in 0..100 {
      expect outcome(create_machine(m1_with("m1", "m{i.zero_pad(2)}"))) == "201"
    }

    _ = create_machine(m1_with("m1", "Z").replace("driver-dan", "driver-dee"))

    first = meg().get("/machines")
    expect first.int_at("items.size") == 100 and first.text_at("items.0.id") == "Z"
    expect first.text_at("next") == "m98"
    rest = meg().get("/machines?after=m98")
    expect rest.int_at("items.size") == 1 and rest.json_at("next") == "null"
    expect rest.json_at("items.0") == meg().get("/machines/m99").body

    dans = dan().get("/machines")
    expect dans.int_at("items.size") == 100 and dans.json_at("next") == "null"
    expect dan().get("/machines?after=m5").text_at("items.0.id") == "m50"
    expect dee().get("/machines").int_at("items.size") == 1
    expect dee().get("/machines?after=Z").int_at("items.size") == 0
  })
}

test "a list's query is checked, apart from unknown names" {
  with_server(() => {
    for query in ["after=", "after", "after=a_b", "after=%ff", "after=a&after=b"] {
      expect outcome(meg().get("/machines?{query}")) == "400 bad_field"
    }

    for query in ["", "state=odd", "x=1&x=2", "x=%ff", "%zz=1"] {
      expect outcome(meg().get("/machines?{query}")) == "200"
    }
  })
}

test "reassignment moves access at once" {
  with_server(() => {
    created = create_machine(m1)
    expect whole(meg().post("/machines/m1/driver", `{"driver":"driver-dan"}`))
      == "200 {created.body}"

    moved = meg().post("/machines/m1/driver", `{"driver":"driver-dee"}`)
    expect whole(moved) == "200 " + created.body.replace("driver-dan", "driver-dee")
    expect outcome(dan().get("/machines/m1")) == "403 forbidden"
    expect dan().get("/machines").int_at("items.size") == 0
    expect dee().get("/machines").json_at("items.0") == moved.body
  })
}

test "a reassignment is refused for its body, then its machine, then its driver" {
  with_m1(() => {
    for id in ["m9", "%ff"] {
      expect outcome(meg().post("/machines/{id}/driver", `{}`)) == "400 missing_field"
      expect outcome(meg().post("/machines/{id}/driver", `{"driver":"x"}`)) == "404 not_found"
    }

    expect outcome(meg().post("/machines/m1/driver", `{"driver":"x"}`)) == "422 unknown_driver"
  })
}

test "a reset names each slot once, and changes only the readings" {
  with_server(() => {
    created = create_machine(m2)
    a = `{"slot":"A","meter":99}`
    b = `{"slot":"B","meter":700000}`
    c = `{"slot":"C","meter":0}`
    for slots in [a, "{a},{c}", "{a},{b},{c}"] {
      body = `{"cashMeter":7,"slots":[` + slots + "]}"
      expect outcome(meg().post("/machines/m2/reset", body)) == "422 slot_mismatch"
    }

    expect meg().get("/machines/m2").body == created.body
    reset = meg().post("/machines/m2/reset", `{"cashMeter":70000000,"slots":[` + "{a},{b}]}")
    expect whole(reset)
      == "200 "
        + created.body
          .replace(`"cashMeter":0`, `"cashMeter":70000000`)
          .replace(`"meter":0`, `"meter":700000`)
          .replace(`"meter":100`, `"meter":99`)
    expect meg().get("/machines/m2").body == reset.body
  })
}
