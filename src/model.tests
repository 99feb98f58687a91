// Runs generated calls on the server and on a plain model, and compares them after each (P5).
// The model is written from the spec. It keeps no totals, and calls none of the server's code.
import json
import server/scenarios { Reply, kill, start }
import ./scene { caller, dan, m2, meg, outcome, with_server }

with scenarios

// Each choice has few values, so that calls often meet, and includes some that are refused.
table Sale | items: Int {
  nothing  | 0
  few      | 3
  most     | 499_999
  misread  | 500_000
}

table Takings | cents: Int {
  nothing     | 0
  coins       | 150
  most        | 49_999_999
  misread     | 50_000_000
}

type Seal = s1 | s2 | s3
type Counter = cat | col | cy
type Target = first | second

table Work   | found: Int | removed: Int | added: Int {
  topped_up  | 2          | 0            | 6
  emptied    | 7          | 7            | 0
  swapped    | 4          | 1            | 2
  overfilled | 8          | 0            | 1  // Only slot B has room for this.
}

type Offset = Int where -6 <= it <= 6

type Action =
  | visit(Target, Sale, Work, Takings, Seal?)
  | reset(Target)
  | count(Seal, Counter, Offset)
  | settle(Seal, Offset)
  | crash

type Actions = List<Action> where it.size <= 16

const tolerance = 5

data ModelVisit {
  machine: Target,
  sold: Int,
  missing: Int,
  work: Work,
  metered: Int,
  is_sealed: Bool,
}

data ModelBag {
  machine: Target,
  expected: Int,
  state: Text = "sealed",
  counters: List<Counter> = [],
  accepted: Int? = none,
}

// The readings are how far a machine's meters are past their first ones. Both slots get the same
// work.
data Model {
  readings: Map<Target, (Int, Int)> = Map(),
  visits: List<ModelVisit> = [],
  bags: Map<Seal, ModelBag> = Map(),
}

fn Model.visits_to(self, machine: Target) -> List<ModelVisit> {
  @visits.filter(visit => visit.machine == machine)
}

fn Model.stock(self, machine: Target) -> Int {
  last = @visits_to(machine).last() else return 13
  2 * (last.work.found - last.work.removed + last.work.added)
}

fn Model.unbagged(self, machine: Target) -> Int {
  var cents = 0
  for visit in @visits_to(machine) {
    cents = if visit.is_sealed { 0 } else { cents + visit.metered }
  }

  cents
}

fn slots_json(items: Int, work: Work) -> List<Text> {
  [("A", 100), ("B", 0)].map(((slot, first_reading)) => {
    json.object()
      .put("slot", slot)
      .put("meter", (first_reading + items) % 1_000_000)
      .put("found", work.found)
      .put("removed", work.removed)
      .put("added", work.added)
      .finish()
  })
}

fn post_readings(
  client: scenarios.TestClient,
  path: Str,
  take body: json.Writer,
  readings: (Int, Int),
  work: Work,
) -> Reply {
  sent = body.put("cashMeter", readings.1 % 100_000_000).finish().trim_suffix("}")
    + `,"slots":[`
    + slots_json(readings.0, work).join(",")
    + "]}"
  client.post(path, sent)
}

fn Model.visit(edit self, machine: Target, sale: Sale, work: Work, takings: Takings, seal: Seal?) {
  (items, cents) = @readings.get(machine) else (0, 0)
  readings = (items + sale.items, cents + takings.cents)
  body =
    json.object().put("seq", @visits_to(machine).size + 1).opt_text("seal", seal.map(it => "{it}"))
  reply = post_readings(dan(), "/machines/{machine}/visits", body, readings, work)

  expected = if seal is some(name) and @bags.has(name) {
    "409 seal_used"
  } else if sale == :misread or takings == :misread {
    "422 bad_meter"
  } else if work == :overfilled {
    "422 bad_stock"
  } else {
    "201"
  }

  expect outcome(reply) == expected
  if expected != "201" { return }

  if seal is some(name) {
    @bags[name] = ModelBag { machine, expected: @unbagged(machine) + takings.cents }
  }

  sold = 2 * sale.items
  missing = @stock(machine) - sold - 2 * work.found
  is_sealed = seal is not none
  @visits.push(ModelVisit { machine, sold, missing, work, metered: takings.cents, is_sealed })
  @readings[machine] = readings
}

fn Model.count(edit self, seal: Seal, counter: Counter, offset: Offset) {
  // A bag may expect more than a count can hold, so such a one is counted as empty.
  wanted = (@bags.get(seal)?.expected else 0) + offset
  total = if 0 <= wanted <= 100_000 { wanted } else { 0 }
  reply =
    caller("counter-{counter}").post("/bags/{seal}/counts", `{"coins":{"1":` + "{total}" + "}}")

  edit bag = @bags.get(seal) else {
    expect outcome(reply) == "404 not_found"
    return
  }

  if bag.state != "sealed" and bag.state != "recount" {
    expect outcome(reply) == "409 wrong_state"
  } else if bag.counters.has(counter) {
    expect outcome(reply) == "409 already_counted"
  } else {
    bag.counters.push(counter)
    if (total - bag.expected).abs() <= tolerance {
      bag.state = "balanced"
      bag.accepted = total
    } else {
      bag.state = if bag.state == "sealed" { "recount" } else { "disputed" }
    }

    expect reply.status() == 201 and (reply.json_at("expected") == "null") == (bag.accepted is none)
  }
}

fn Model.settle(edit self, seal: Seal, amount: Int) {
  reply =
    meg().post("/bags/{seal}/settle", json.object().put("amount", amount).put("note", "n").finish())
  edit bag = @bags.get(seal) else {
    expect outcome(reply) == "404 not_found"
    return
  }

  expect outcome(reply) == if bag.accepted is none { "200" } else { "409 wrong_state" }
  if bag.accepted is none {
    bag.state = "settled"
    bag.accepted = amount
  }
}

fn Model.check_report(self, machine: Target) {
  report = meg().get("/machines/{machine}/report")
  visits = @visits_to(machine)
  products = ["opening", "added", "removed", "sold", "missing", "stock"].map(
    name => report.int_at("products.{name}")
  )
  expect products == [
    13,
    visits.sum(visit => 2 * visit.work.added),
    visits.sum(visit => 2 * visit.work.removed),
    visits.sum(visit => visit.sold),
    visits.sum(visit => visit.missing),
    @stock(machine),
  ]

  bags = @bags.values().filter(bag => bag.machine == machine)
  cash = ["metered", "unbagged", "open", "accepted", "variance"].map(
    name => report.int_at("cash.{name}")
  )
  expect cash == [
    visits.sum(visit => visit.metered),
    @unbagged(machine),
    bags.filter(bag => bag.accepted is none).sum(bag => bag.expected),
    bags.sum(bag => bag.accepted else 0),
    bags.sum(bag => (bag.accepted else bag.expected) - bag.expected),
  ]

  expect products[0] + products[1] - products[2] - products[3] - products[4] == products[5]
  expect cash[0] == cash[1] + cash[2] + cash[3] - cash[4]
}

fn Model.check_bags_seen_by(self, counter: Counter) {
  listed = caller("counter-{counter}").get("/bags")
  expect listed.int_at("items.size") == @bags.size
  for at, seal in Seal.all.filter(seal => @bags.has(seal)) {
    bag = @bags.get(seal) else panic("it was just found")
    is_revealed = bag.accepted is not none and bag.counters.has(counter)
    expect listed.text_at("items.{at}.state") == bag.state
    expect listed.json_at("items.{at}.expected")
      == if is_revealed { "{bag.expected}" } else { "null" }
  }
}

fn play(actions: [Action]) {
  with_server(() => {
    for machine in Target.all {
      setup =
        m2.replace("m2", machine.name).replace(`"tolerance":0`, `"tolerance":` + "{tolerance}")
      expect meg().post("/machines", setup).status() == 201
    }

    var model = Model {}
    for action in actions {
      match action {
        :visit(machine, sale, work, takings, seal) =>
          model.visit(machine, sale, work, takings, seal)
        :count(seal, counter, offset) => model.count(seal, counter, offset)
        :settle(seal, offset) => model.settle(seal, 150 + offset)
        :reset(machine) => {
          readings = (999_899, 99_999_990)  // Both are about to wrap.
          path = "/machines/{machine}/reset"
          expect post_readings(meg(), path, json.object(), readings, :emptied).status() == 200
          model.readings[machine] = readings
        }
        :crash => {
          kill()
          start([])
        }
      }

      for machine in Target.all { model.check_report(machine) }
    }

    for counter in Counter.all { model.check_bags_seen_by(counter) }
  })
}

test "the server agrees with the model" (actions: Actions) {
  set_time_limit(120s)
  play(actions)
}

// Generated calls seldom seal a bag and then count it twice, so these begin with every bag sealed.
test "the server agrees with the model once there are bags" (actions: Actions) {
  set_time_limit(120s)
  sealing: List<Action> = [
    :visit(:first, :few, :swapped, :coins, :s1),
    :visit(:first, :few, :emptied, :coins, :s2),
    :visit(:second, :nothing, :topped_up, :nothing, :s3),
    :count(:s2, :cat, 6),
  ]

  play(sealing + actions)
}
