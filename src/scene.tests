// Helpers for the tests that run the real server on a simulated network and disk.
import json
import server/scenarios { Reply, TestClient, as_user }
import ./main

const names = [
  "manager-meg", "driver-dan", "driver-dee", "counter-cat", "counter-col", "counter-cy",
  "guest-gus",
]

pub fn token(name: Str) -> Text { "{name}-0123456789" }

pub fn with_server(scene: fn()) {
  tokens = names.map(name => "{name}:{token(name)}").join(",")
  scenarios.run(main.main, settings: ["TOKENS={tokens}"], scene)
}

pub fn caller(name: Str) -> TestClient {
  as_user(name).with_header("authorization", "Bearer {token(name)}")
}

pub fn meg() -> TestClient { caller("manager-meg") }
pub fn dan() -> TestClient { caller("driver-dan") }
pub fn dee() -> TestClient { caller("driver-dee") }
pub fn cat() -> TestClient { caller("counter-cat") }
pub fn col() -> TestClient { caller("counter-col") }

// The status and body of a reply, as in `201 {"id":…}`.
pub fn whole(reply: Reply) -> Text { "{reply.status()} {reply.body}" }

// The status and word of an error, as in "409 exists", or just the status of a success.
pub fn outcome(reply: Reply) -> Text {
  if reply.status() < 400 { return "{reply.status()}" }
  word = reply.text_at("error")
  expect reply.body == `{"error":"` + word + `"}`
  "{reply.status()} {word}"
}

// A machine with two slots, which aren't in the order of their names.
pub const m2 = `{"id":"m2","driver":"driver-dan","tolerance":0,"cashMeter":0,"slots":[`
  + `{"slot":"B","capacity":10,"stock":5,"meter":0},{"slot":"A","capacity":8,"stock":8,"meter":100}]}`

// The machine of the spec's first example.
pub const m1 = `{"id":"m1","driver":"driver-dan","tolerance":10,"cashMeter":99999900,`
  + `"slots":[{"slot":"A1","capacity":20,"stock":10,"meter":999998}]}`

// The visit of the spec's first two examples, whose bag expects 600.
pub const m1_visit = `{"seq":1,"cashMeter":500,"seal":"S1",`
  + `"slots":[{"slot":"A1","meter":2,"found":5,"removed":1,"added":12}]}`

// A correction of that visit, after which its bag expects 550.
pub const m1_correction = `{"cashMeter":450,"note":"typo",`
  + `"slots":[{"slot":"A1","meter":1,"found":5,"removed":1,"added":10}]}`

// Dan's visit to a machine like m1, which finds its slot as it was created.
pub fn visit(machine: Str, seq: Int, cash_meter: Int, seal: Str?) -> Reply {
  body = json.object().put("seq", seq).put("cashMeter", cash_meter).opt_text("seal", seal)
  slots = `,"slots":[{"slot":"A1","meter":999998,"found":10,"removed":0,"added":0}]}`
  dan().post("/machines/{machine}/visits", body.finish().trim_suffix("}") + slots)
}
