import server/scenarios
import ./scene { cat, dan, m1, m1_visit, meg, outcome, visit, whole, with_server }

with scenarios

// Runs the scene with one bag, S1, which expects 600 within 10.
fn with_bag(scene: fn()) {
  with_server(() => {
    _ = meg().post("/machines", m1)
    _ = dan().post("/machines/m1/visits", m1_visit)
    scene()
  })
}

fn hidden(state: Str) -> Text {
  `{"seal":"S1","state":"`
    + state
    + `","machine":null,"seq":null,"expected":null,"counts":null,`
    + `"accepted":null,"variance":null,"note":null}`
}

test "a manager sees all of a new bag, and a counter only its seal and state" {
  with_bag(() => {
    all = `{"seal":"S1","state":"sealed","machine":"m1","seq":1,"expected":600,"counts":[],`
      + `"accepted":null,"variance":null,"note":null}`
    expect whole(meg().get("/bags/S1")) == "200 {all}"
    expect meg().get("/bags").json_at("items.0") == all
    expect whole(cat().get("/bags/S1")) == "200 {hidden("sealed")}"
    expect cat().get("/bags").json_at("items.0") == hidden("sealed")
    expect outcome(cat().get("/bags/s1")) == "404 not_found"
  })
}

test "bags are listed 100 at a time, in byte order, with or without a filter" {
  with_server(() => {
    _ = meg().post("/machines", m1)
    for seq in 1..=101 { _ = visit("m1", seq, 0, "S{(101 - seq).zero_pad(3)}") }
    for list in ["/bags?", "/bags?state=sealed&"] {
      first = cat().get(list)
      expect first.int_at("items.size") == 100 and first.text_at("next") == "S099"
      full = cat().get("{list}after=S000")
      expect full.text_at("items.99.seal") == "S100" and full.json_at("next") == "null"
      expect cat().get("{list}after=S1").int_at("items.size") == 1
    }

    expect whole(cat().get("/bags?state=recount")) == `200 {"items":[],"next":null}`
    for query in ["state=", "state=open", "state=Sealed", "state=0", "after=", "after=a.b"] {
      expect outcome(cat().get("/bags?{query}")) == "400 bad_field"
    }
  })
}
