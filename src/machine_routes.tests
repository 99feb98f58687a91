import server/scenarios { anonymous, kill, start }
import ./scene { caller, dan, m1, meg, outcome, whole, with_server }

with scenarios

fn create_with(part: Str, replacement: Str) -> Text {
  expect m1.contains(part)
  outcome(meg().post("/machines", m1.replace(part, replacement)))
}

test "a machine is answered as it was sent, and its id stays taken after a kill" {
  with_server(() => {
    expect whole(meg().post("/machines", m1)) == "201 " + m1.replace("]}", `],"seq":0}`)
    kill()
    start([])
    expect create_with("driver-dan", "nobody") == "409 exists"
    expect create_with("m1", "M1") == "201"
  })
}

test "a new machine needs a known driver, and then stock that fits" {
  with_server(() => {
    for name in ["driver-zed", "counter-cat", ""] {
      overfull = m1.replace("driver-dan", name).replace(`"stock":10`, `"stock":21`)
      expect outcome(meg().post("/machines", overfull)) == "422 unknown_driver"
    }

    expect create_with(`"stock":10`, `"stock":21`) == "422 bad_stock"
    expect create_with(`"stock":10`, `"stock":20`) == "201"
  })
}

test "the caller, the route, the role and the body's size are checked in that order" {
  with_server(() => {
    long = m1.pad_end(65_537)
    expect outcome(anonymous().post("/nowhere", long)) == "401 unauthorized"
    expect outcome(caller("manager-zed").post("/machines", long)) == "401 unauthorized"
    expect outcome(caller("guest-gus").post("/nowhere", long)) == "404 no_route"
    expect outcome(dan().put("/machines", long)) == "404 no_route"
    expect outcome(dan().post("/machines", long)) == "403 forbidden"
    expect outcome(meg().post("/machines", long)) == "413 too_large"
    expect outcome(meg().post("/machines", m1.pad_end(65_536))) == "201"
  })
}
