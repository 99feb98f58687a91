// Helpers for the tests that run the real server on a simulated network and disk.
import json
import server/scenarios { Reply, TestClient, as_user }
import ./main

const names = [
  "manager-meg", "driver-dan", "driver-dee", "counter-cat", "counter-col", "counter-cy",
  "guest-gus",
]

pub fn token(name: Str) -> Text { "{name}-0123456789" }

pub fn with_server(scene: fn()) {
  tokens = names.map(name => "{name}:{token(name)}").join(",")
  scenarios.run(main.main, settings: ["TOKENS={tokens}"], scene)
}

pub fn caller(name: Str) -> TestClient {
  as_user(name).with_header("authorization", "Bearer {token(name)}")
}

pub fn meg() -> TestClient { caller("manager-meg") }
pub fn dan() -> TestClient { caller("driver-dan") }
pub fn dee() -> TestClient { caller("driver-dee") }
pub fn cat() -> TestClient { caller("counter-cat") }
pub fn col() -> TestClient { caller("counter-col") }

// The status and body of a reply, as in `201 {"id":…}`.
pub fn whole(reply: Reply) -> Text { "{reply.status()} {reply.body}" }

// The status and word of an error, as in "409 exists", or just the status of a success.
pub fn outcome(reply: Reply) -> Text {
  if reply.status() < 400 { return "{reply.status()}" }
  word = reply.text_at("error")
  expect reply.body == `{"error":"` + word + `"}`
  "{reply.status()} {word}"
}

// A machine with two slots, which aren't in the order of their names.
pub const m2 = `{"id":"m2","driver":"driver-dan","tolerance":0,"cashMeter":0,"slots":[`
  + `{"slot":"B","capacity":10,"stock":5,"meter":0},{"slot":"A","capacity":8,"stock":8,"meter":100}]}`

// The machine of the spec's first example.
pub const m1 = `{"id":"m1","driver":"driver-dan","tolerance":10,"cashMeter":99999900,`
  + `"slots":[{"slot":"A1","capacity":20,"stock":10,"meter":999998}]}`

// The visit of the spec's first two examples, whose bag expects 600.
pub const m1_visit = `{"seq":1,"cashMeter":500,"seal":"S1",`
  + `"slots":[{"slot":"A1","meter":2,"found":5,"removed":1,"added":12}]}`

// A correction of that visit, after which its bag expects 550.
pub const m1_correction = `{"cashMeter":450,"note":"typo",`
  + `"slots":[{"slot":"A1","meter":1,"found":5,"removed":1,"added":10}]}`

// m1's body, with one part of it replaced.
pub fn m1_with(part: Str, replacement: Str) -> Text {
  expect m1.contains(part)
  m1.replace(part, replacement)
}

// Runs the scene with a machine like m1 under each of these ids.
pub fn with_machines(ids: [Str], scene: fn()) {
  with_server(() => {
    for id in ids { expect create_machine(m1_with("m1", id)).status() == 201 }
    scene()
  })
}

pub fn with_m1(scene: fn()) { with_machines(["m1"], scene) }

// Runs the scene after `m1_visit`, so there's one bag, S1, which expects 600 within 10.
pub fn with_bag(scene: fn()) {
  with_m1(() => {
    expect send_visit(m1_visit).status() == 201
    scene()
  })
}

pub fn create_machine(body: Str) -> Reply { meg().post("/machines", body) }
pub fn report_of(machine: Str) -> Reply { meg().get("/machines/{machine}/report") }

// Dan sends a visit to m1, and Meg corrects one.
pub fn send_visit(body: Str) -> Reply { dan().post("/machines/m1/visits", body) }

pub fn correct_visit(seq: Str, body: Str) -> Reply {
  meg().post("/machines/m1/visits/{seq}/correct", body)
}

// The coins, the amount and the note go into the body as they are, so they can be malformed.
pub fn count_bag(counter: TestClient, seal: Str, coins: Str) -> Reply {
  counter.post("/bags/{seal}/counts", `{"coins":` + coins + "}")
}

pub fn settle_bag(seal: Str, amount: Str, note: Str) -> Reply {
  meg().post("/bags/{seal}/settle", `{"amount":` + amount + `,"note":"` + note + `"}`)
}

// Dan's visit to a machine like m1, which finds its slot as it was created.
pub fn visit(machine: Str, seq: Int, cash_meter: Int, seal: Str?) -> Reply {
  body = json.object().put("seq", seq).put("cashMeter", cash_meter).opt_text("seal", seal)
  slots = `,"slots":[{"slot":"A1","meter":999998,"found":10,"removed":0,"added":0}]}`
  dan().post("/machines/{machine}/visits", body.finish().trim_suffix("}") + slots)
}
