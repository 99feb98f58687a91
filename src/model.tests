// Runs generated calls on the server and on a plain model, and compares them after each (P5).
// The model is written from the spec. It keeps no totals, and calls none of the server's code.
import json { Json }
import server/scenarios { kill, start }
import ./scene { caller, meg, outcome, whole, with_server }

with scenarios

// Each choice has few values, so that calls often meet, and includes some that are refused.
table Sale | items: Int {
  nothing  | 0
  one      | 1
  few      | 3
  many     | 40
  most     | 499_999
  misread  | 500_000
}

table Takings | cents: Int {
  nothing     | 0
  coins       | 150
  plenty      | 12_345
  most        | 49_999_999
  misread     | 50_000_000
}

table Work   | found: Int | removed: Int | added: Int {
  topped_up  | 2          | 0            | 6
  emptied    | 7          | 7            | 0
  swapped    | 4          | 1            | 2
  left_alone | 3          | 0            | 0
  overfilled | 8          | 0            | 1  // Only slot B has room for this.
}

// How far a count is from what's expected: so many times the tolerance, and so many cents more.
table Miss    | tolerances: Int | cents: Int {
  exact       | 0               | 0
  barely_low  | -1              | 0
  barely_high | 1               | 0
  too_low     | -1              | -1
  too_high    | 1               | 1
  far_low     | 0               | -100_000_000
  far_high    | 0               | 15_000_000
}

// The two machines differ in everything, so that one's figures can't stand in for the other's.
table Target | tolerance: Int | cash_meter: Int | stock_b: Int | stock_a: Int {
  first      | 5              | 0               | 5            | 8
  second     | 250            | 99_999_900      | 10           | 1
}

// How far a correction moves a reading.
table Shift | cents: Int | items: Int {
  nothing   | 0          | 0
  up        | 100        | 1
  down      | -100       | -1
  far_up    | 49_999_849 | 499_998
  far_down  | -12_345    | -40
}

// Where a reset leaves the meters: about to wrap, just where they were, or with one of them moved.
type Readings = near_wrap | repeated | cash_moved | slot_moved

type Seal = s1 | s2 | s3
type Counter = cat | col | cy
type Driver = dan | dee
type Offset = Int where -6 <= it <= 6
type Age = Int where 0 <= it <= 3

// What differs when a stored visit is sent again. The first two are retries, and so is the
// last if no correction has changed the figures.
type Difference =
  | nothing
  | slot_order
  | cash_meter
  | seal
  | swapped_slots
  | skipped_seq
  | as_corrected

type Action =
  | visit(Target, (Sale, Work), (Sale, Work), Takings, Seal?)  // to slots B and A
  | resend(Target, Age, Driver, Difference)
  | assign(Target, Driver)
  | reset(Target, Readings)
  | correct(Target, Age, (Shift, Work?), (Shift, Work?), Shift)  // slots B and A, and the cash
  | count(Seal, Counter, Miss)
  | settle(Seal, Offset)
  | crash

type Actions = List<Action> where it.size <= 16

// These have the shapes of the spec's bodies and answers, so that whole replies can be compared.
data Slot { slot: Text, capacity: Int, stock: Int, meter: Int }

data Machine {
  id: Text,
  driver: Text,
  tolerance: Int,
  cash_meter: Int,
  slots: List<Slot>,
  seq: Int,
}

Machine is Json { casing = :camel }

data Line {
  slot: Text,
  meter: Int,
  found: Int,
  removed: Int,
  added: Int,
  sold: Int,
  missing: Int,
  stock: Int,
}

data Refill { slot: Text, meter: Int, found: Int, removed: Int, added: Int }
data Figures { cash_meter: Int, slots: List<Refill> }
Figures is Json { casing = :camel }

data Correction { manager: Text, note: Text, was: Figures }

data Visit {
  machine: Text,
  driver: Text,
  seq: Int,
  cash_meter: Int,
  seal: Text?,
  metered: Int,
  slots: List<Line>,
  corrections: List<Correction> = [],
}

Visit is Json {
  casing = :camel
  writes_null = true
}

data Count { counter: Text, coins: Map<Text, Int>, total: Int }

data Bag {
  seal: Text,
  state: Text,
  machine: Text,
  seq: Int,
  expected: Int,
  counts: List<Count> = [],
  accepted: Int? = none,
  variance: Int? = none,
  note: Text? = none,
}

Bag is Json { writes_null = true }

data Model {
  machines: List<Machine>,
  visits: List<Visit> = [],
  bags: Map<Seal, Bag> = Map(),
  resets: List<Machine> = [],  // each machine as a reset left it, oldest first
}

fn new_machine(target: Target) -> Machine {
  Machine {
    id: target.name,
    driver: "driver-dan",
    tolerance: target.tolerance,
    cash_meter: target.cash_meter,
    slots: [
      Slot { slot: "B", capacity: 10, stock: target.stock_b, meter: 0 },
      Slot { slot: "A", capacity: 8, stock: target.stock_a, meter: 100 },
    ],
    seq: 0,
  }
}

fn Model.visits_to(self, target: Target) -> List<Visit> {
  @visits.filter(visit => visit.machine == target.name)
}

fn Model.unbagged(self, target: Target) -> Int {
  var cents = 0
  for visit in @visits_to(target) {
    cents = if visit.seal is none { cents + visit.metered } else { 0 }
  }

  cents
}

// The body of a visit, which has only the fields that a driver submits.
fn submission(visit: Visit) -> Text {
  slots = visit.slots.map(line => {
    json.object()
      .put("slot", line.slot)
      .put("meter", line.meter)
      .put("found", line.found)
      .put("removed", line.removed)
      .put("added", line.added)
      .finish()
  })

  body = json.object().put("seq", visit.seq).put("cashMeter", visit.cash_meter)
  body.opt_text("seal", visit.seal).finish().trim_suffix("}")
    + `,"slots":[`
    + slots.join(",")
    + "]}"
}

fn line_for(slot: Slot, sale: Sale, work: Work) -> Line {
  Line {
    slot: slot.slot,
    meter: (slot.meter + sale.items) % 1_000_000,
    found: work.found,
    removed: work.removed,
    added: work.added,
    sold: sale.items,
    missing: slot.stock - sale.items - work.found,
    stock: work.found - work.removed + work.added,
  }
}

fn Model.visit(edit self, target: Target, jobs: [(Sale, Work)], takings: Takings, seal: Seal?) {
  var machine = @machines[Int(target)]
  visit = Visit {
    machine: machine.id,
    driver: machine.driver,
    seq: @visits_to(target).size + 1,
    cash_meter: (machine.cash_meter + takings.cents) % 100_000_000,
    seal: seal.map(it => "{it}"),
    metered: takings.cents,
    slots: List.filled_by(2, at => line_for(machine.slots[at], jobs[at].0, jobs[at].1)),
  }

  sent = submission(Visit { ..visit, slots: visit.slots.reversed() })
  reply = caller(machine.driver).post("/machines/{target}/visits", sent)
  if seal is some(name) and @bags.has(name) {
    expect outcome(reply) == "409 seal_used"
  } else if takings == :misread or jobs.any(job => job.0 == :misread) {
    expect outcome(reply) == "422 bad_meter"
  } else if jobs[1].1 == :overfilled {
    expect outcome(reply) == "422 bad_stock"
  } else {
    expect whole(reply) == "201 {json.encode(visit)}"
    if seal is some(name) {
      expected = @unbagged(target) + takings.cents
      @bags[name] = Bag {
        seal: name.name,
        state: "sealed",
        machine: machine.id,
        seq: visit.seq,
        expected,
      }
    }

    machine.seq = visit.seq
    machine.cash_meter = visit.cash_meter
    for at, line in visit.slots {
      machine.slots[at].meter = line.meter
      machine.slots[at].stock = line.stock
    }

    @machines[Int(target)] = machine
    @visits.push(visit)
  }
}

fn Model.resend(self, target: Target, age: Age, driver: Driver, difference: Difference) {
  visits = @visits_to(target)
  if visits.is_empty() { return }
  stored = visits.reversed()[age % visits.size]
  var sent = as_first_sent(stored)
  match difference {
    :nothing => {}
    :slot_order => sent.slots.reverse()
    :cash_meter => sent.cash_meter = (sent.cash_meter + 1) % 100_000_000
    :seal => sent.seal = if sent.seal is none { "other" } else { none }
    :swapped_slots => {
      sent.slots[0].slot = "A"
      sent.slots[1].slot = "B"
    }
    :skipped_seq => sent.seq = visits.size + 2
    :as_corrected => sent = stored
  }

  reply = caller("driver-{driver}").post("/machines/{target}/visits", submission(sent))
  if @machines[Int(target)].driver != "driver-{driver}" {
    expect outcome(reply) == "403 forbidden"
  } else if in_name_order(sent) == in_name_order(as_first_sent(stored)) {
    expect whole(reply) == "200 {json.encode(stored)}"
  } else {
    expect outcome(reply) == "409 bad_seq"
  }
}

fn figures_of(visit: Visit) -> Figures {
  slots = visit.slots.map(it => {
    Refill { slot: it.slot, meter: it.meter, found: it.found, removed: it.removed, added: it.added }
  })

  Figures { cash_meter: visit.cash_meter, slots }
}

// What was sold and missing is left for `replay` to work out.
fn with_figures(visit: Visit, figures: Figures) -> Visit {
  slots = figures.slots.map(refill => {
    Refill { slot, meter, found, removed, added } = refill
    Line { slot, meter, found, removed, added, sold: 0, missing: 0, stock: found - removed + added }
  })

  Visit { ..visit, cash_meter: figures.cash_meter, slots }
}

fn as_first_sent(visit: Visit) -> Visit {
  with_figures(visit, visit.corrections.first()?.was else figures_of(visit))
}

fn in_name_order(visit: Visit) -> Text {
  submission(Visit { ..visit, slots: visit.slots.sorted_by(line => line.slot[..]) })
}

fn Model.assign(edit self, target: Target, driver: Driver) {
  edit machine = @machines[Int(target)]
  machine.driver = "driver-{driver}"
  reply =
    meg().post("/machines/{target}/driver", json.object().put("driver", machine.driver).finish())
  expect whole(reply) == "200 {json.encode(machine)}"
}

fn Model.reset(edit self, target: Target, readings: Readings) {
  edit machine = @machines[Int(target)]
  match readings {
    :near_wrap => {
      machine.cash_meter = 99_999_990
      machine.slots[0].meter = 999_998
      machine.slots[1].meter = 999_999
    }
    :repeated => {}
    :cash_moved => machine.cash_meter = (machine.cash_meter + 100) % 100_000_000
    :slot_moved => machine.slots[1].meter = (machine.slots[1].meter + 1) % 1_000_000
  }

  sent = json.encode(Machine { ..machine, slots: machine.slots.reversed() })
  expect whole(meg().post("/machines/{target}/reset", sent)) == "200 {json.encode(machine)}"
  @resets.push(machine)
}

fn Model.replay_resets(self, edit machine: Machine) {
  for reset in @resets {
    if reset.id != machine.id or reset.seq != machine.seq { continue }
    machine.cash_meter = reset.cash_meter
    for at, slot in reset.slots { machine.slots[at].meter = slot.meter }
  }
}

// Works out a machine's whole life again, from its creation, its visits' figures and its resets
// (P8).
fn Model.replay(edit self, target: Target) {
  var machine = Machine { ..new_machine(target), driver: @machines[Int(target)].driver }
  var unbagged = 0
  @replay_resets(edit machine)
  for index in 0..@visits.size {
    edit visit = @visits[index]
    if visit.machine != machine.id { continue }
    visit.metered = (visit.cash_meter - machine.cash_meter).floor_mod(100_000_000)
    for at in 0..2 {
      edit line = visit.slots[at]
      line.sold = (line.meter - machine.slots[at].meter).floor_mod(1_000_000)
      line.missing = machine.slots[at].stock - line.sold - line.found
      machine.slots[at].meter = line.meter
      machine.slots[at].stock = line.stock
    }

    unbagged += visit.metered
    if visit.seal is some(seal) {
      edit bag =
        @bags.get(Seal.from_name(seal) else panic("it's one of ours")) else panic("it has a bag")
      bag.expected = unbagged
      unbagged = 0
    }

    machine.cash_meter = visit.cash_meter
    machine.seq = visit.seq
    @replay_resets(edit machine)
  }

  @machines[Int(target)] = machine
}

// Why this replayed model can't take the place of `earlier`, if it can't.
fn Model.refusal(self, earlier: Model) -> Str? {
  lines = @visits.flat_map(visit => visit.slots)
  if @visits.any(visit => visit.metered >= 50_000_000) or lines.any(line => line.sold >= 500_000) {
    return "422 bad_meter"
  }

  if lines.any(line => line.slot == "A" and line.stock > 8) { return "422 bad_stock" }
  if earlier.bags.any((seal, bag) => bag.accepted is not none and @bags.get(seal) != some(bag)) {
    return "409 bag_closed"
  }

  if @visits.any(visit => visit.corrections.size > 10) { "409 limit" } else { none }
}

fn Model.correct(edit self, target: Target, age: Age, jobs: [(Shift, Work?)], cash: Shift) {
  visits = @visits_to(target)
  if visits.is_empty() { return }
  stored = visits.reversed()[age % visits.size]
  var figures = figures_of(stored)
  figures.cash_meter = (figures.cash_meter + cash.cents).floor_mod(100_000_000)
  for at, (shift, new_work) in jobs {
    edit refill = figures.slots[at]
    refill.meter = (refill.meter + shift.items).floor_mod(1_000_000)
    if new_work is some(work) {
      refill = Refill { ..refill, found: work.found, removed: work.removed, added: work.added }
    }
  }

  note = "after {stored.corrections.size}"
  index = @visits.find(stored) else panic("it came from there")
  var corrected = copy self
  if figures != figures_of(stored) {
    corrected.visits[index] = with_figures(stored, figures)
    corrected.visits[index].corrections.push(Correction {
      manager: "manager-meg",
      note,
      was: figures_of(stored),
    })

    corrected.replay(target)
  }

  sent = json.encode(Figures { ..figures, slots: figures.slots.reversed() })
  body = sent.trim_suffix("}") + `,"note":` + json.quote(note) + "}"
  reply = meg().post("/machines/{target}/visits/{stored.seq}/correct", body)
  if corrected.refusal(self) is some(refusal) {
    expect outcome(reply) == refusal
  } else {
    expect whole(reply) == "200 {json.encode(corrected.visits[index])}"
    self = corrected
  }
}

fn Bag.close(edit self, state: Str, accepted: Int) {
  @state = state
  @accepted = accepted
  @variance = accepted - @expected
}

fn Bag.is_shown_to(self, name: Str) -> Bool {
  name == "manager-meg" or (@accepted is not none and @counts.any(it => it.counter == name))
}

fn Bag.seen_by(self, name: Str) -> Text {
  if @is_shown_to(name) { return json.encode(self) }
  json.object().put("seal", @seal).put("state", @state).finish().trim_suffix("}")
    + `,"machine":null,"seq":null,"expected":null,"counts":null,`
    + `"accepted":null,"variance":null,"note":null}`
}

fn Model.count(edit self, seal: Seal, counter: Counter, miss: Miss) {
  name = "counter-{counter}"
  edit bag = @bags.get(seal) else {
    expect outcome(caller(name).post("/bags/{seal}/counts", `{"coins":{}}`)) == "404 not_found"
    return
  }

  // A bag may expect more than these two piles can hold, and then it's counted short.
  tolerance = (Target.from_name(bag.machine) else panic("a bag has a machine")).tolerance
  total = (bag.expected + miss.tolerances * tolerance + miss.cents).clamp(0, 20_000_000)
  coins = Map.of_pairs([(Text("200"), total / 200), (Text("1"), total % 200)])
  reply = caller(name).post("/bags/{seal}/counts", `{"coins":` + json.encode(coins) + "}")

  if bag.state != "sealed" and bag.state != "recount" {
    expect outcome(reply) == "409 wrong_state"
  } else if bag.counts.any(count => count.counter == name) {
    expect outcome(reply) == "409 already_counted"
  } else {
    bag.counts.push(Count { counter: name, coins, total })
    if (total - bag.expected).abs() <= tolerance {
      bag.close("balanced", total)
    } else {
      bag.state = if bag.state == "sealed" { "recount" } else { "disputed" }
    }

    expect whole(reply) == "201 {bag.seen_by(name)}"
  }
}

fn Model.settle(edit self, seal: Seal, amount: Int) {
  reply =
    meg().post("/bags/{seal}/settle", json.object().put("amount", amount).put("note", "n").finish())
  edit bag = @bags.get(seal) else {
    expect outcome(reply) == "404 not_found"
    return
  }

  if bag.accepted is none {
    bag.close("settled", amount)
    bag.note = "n"
    expect whole(reply) == "200 {json.encode(bag)}"
  } else {
    expect outcome(reply) == "409 wrong_state"
  }
}

fn Model.check_report(self, target: Target) {
  report = meg().get("/machines/{target}/report")
  visits = @visits_to(target)
  lines = visits.flat_map(visit => visit.slots)
  products = ["opening", "added", "removed", "sold", "missing", "stock"].map(
    name => report.int_at("products.{name}")
  )
  expect products == [
    target.stock_a + target.stock_b,
    lines.sum(line => line.added),
    lines.sum(line => line.removed),
    lines.sum(line => line.sold),
    lines.sum(line => line.missing),
    @machines[Int(target)].slots.sum(slot => slot.stock),
  ]

  bags = @bags.values().filter(bag => bag.machine == target.name)
  cash = ["metered", "unbagged", "open", "accepted", "variance"].map(
    name => report.int_at("cash.{name}")
  )
  expect cash == [
    visits.sum(visit => visit.metered),
    @unbagged(target),
    bags.filter(bag => bag.accepted is none).sum(bag => bag.expected),
    bags.sum(bag => bag.accepted else 0),
    bags.sum(bag => bag.variance else 0),
  ]

  expect products[0] + products[1] - products[2] - products[3] - products[4] == products[5]
  expect cash[0] == cash[1] + cash[2] + cash[3] - cash[4]
}

fn page_of(items: [Text]) -> Text { `200 {"items":[` + items.join(",") + `],"next":null}` }

fn Model.check_machines_seen_by(self, name: Str) {
  seen = @machines.filter(machine => name == "manager-meg" or machine.driver == name)
  expect whole(caller(name).get("/machines")) == page_of(seen.map(machine => json.encode(machine)))
}

fn Model.check_visits_seen_by(self, name: Str) {
  for visit in @visits {
    reply = caller(name).get("/machines/{visit.machine}/visits/{visit.seq}")
    if @machines.any(machine => machine.id == visit.machine and machine.driver == name) {
      expect whole(reply) == "200 {json.encode(visit)}"
    } else {
      expect outcome(reply) == "403 forbidden"
    }
  }
}

// Checks a list whose path ends in ? or &, by itself and with each state.
fn check_list(name: Str, path: Str, bags: [Bag]) {
  expect whole(caller(name).get(path)) == page_of(bags.map(bag => bag.seen_by(name)))
  for state in ["sealed", "recount", "disputed", "balanced", "settled"] {
    matching = bags.filter(bag => bag.state == state).map(bag => bag.seen_by(name))
    expect whole(caller(name).get("{path}state={state}")) == page_of(matching)
  }
}

fn Model.check_bags_seen_by(self, name: Str) {
  bags = @bags.values().sorted_by(bag => bag.seal[..])
  for target in Target.all {
    own = bags.filter(bag => bag.machine == target.name and bag.is_shown_to(name))
    check_list(name, "/bags?machine={target}&", own)
    later = own.filter(bag => bag.seal > "s1").map(bag => bag.seen_by(name))
    expect whole(caller(name).get("/bags?after=s1&machine={target}")) == page_of(later)
  }

  check_list(name, "/bags?", bags)
}

fn play(actions: [Action]) {
  with_server(() => {
    var model = Model { machines: Target.all.map(target => new_machine(target)) }
    for machine in model.machines {
      expect whole(meg().post("/machines", json.encode(machine))) == "201 {json.encode(machine)}"
    }

    for action in actions {
      match action {
        :visit(target, at_b, at_a, takings, seal) =>
          model.visit(target, [at_b, at_a], takings, seal)
        :resend(target, age, driver, difference) => model.resend(target, age, driver, difference)
        :assign(target, driver) => model.assign(target, driver)
        :reset(target, readings) => model.reset(target, readings)
        :correct(target, age, at_b, at_a, cash) => model.correct(target, age, [at_b, at_a], cash)
        :count(seal, counter, miss) => model.count(seal, counter, miss)
        :settle(seal, offset) => model.settle(seal, 150 + offset)
        :crash => {
          kill()
          start([])
        }
      }

      model.check_machines_seen_by("manager-meg")
      for target in Target.all { model.check_report(target) }
    }

    for driver in Driver.all {
      model.check_machines_seen_by("driver-{driver}")
      model.check_visits_seen_by("driver-{driver}")
    }

    model.check_bags_seen_by("manager-meg")
    for counter in Counter.all { model.check_bags_seen_by("counter-{counter}") }
  })
}

test "the server agrees with the model" (actions: Actions) {
  set_time_limit(120s)
  play(actions)
}

const sealing: List<Action> = [
  :visit(:first, (:few, :swapped), (:one, :topped_up), :coins, :s1),
  :visit(:first, (:many, :overfilled), (:few, :emptied), :coins, :s2),
  :visit(:second, (:nothing, :topped_up), (:most, :left_alone), :plenty, none),
  :visit(:second, (:one, :emptied), (:nothing, :swapped), :nothing, :s3),
]

// Generated calls seldom seal a bag and then count it twice, so these begin with every bag sealed.
test "the server agrees with the model once there are bags" (actions: Actions) {
  set_time_limit(120s)
  play(sealing + [:count(:s2, :cat, :too_high)] + actions)
}

test "after a reassignment and a reset, every kind of count and resent visit agrees with the model" {
  set_time_limit(120s)
  miss = each(Miss.all)
  resends = Difference.all.map(difference => Action.resend(:second, 1, :dee, difference))
  play(
    sealing
      + [:assign(:second, :dee), :reset(:second, :near_wrap), :resend(:second, 0, :dan, :nothing)]
      + resends
      + [:count(:s3, :cat, miss), :count(:s1, :col, miss)]
  )
}

// One machine's visits, with and without seals, on which small corrections are mostly accepted.
fn small_visit(seal: Seal?) -> Action {
  :visit(:first, (:few, :swapped), (:few, :topped_up), :coins, seal)
}

// Generated calls seldom correct the same machine twice, so these are all about one.
type Step =
  | visit(Seal?)
  | reset(Readings)
  | correct_cash(Age, Shift)
  | correct_slots(Age, (Shift, Work?), (Shift, Work?))
  | count(Seal, Counter, Miss)
  | settle(Seal)

type Steps = List<Step> where it.size <= 16

test "the server agrees with the model as one machine's visits are corrected" (steps: Steps) {
  set_time_limit(120s)
  actions: List<Action> = steps.map(step => match step {
    :visit(seal) => small_visit(seal)
    :reset(readings) => Action.reset(:first, readings)
    :correct_cash(age, shift) =>
      Action.correct(:first, age, (:nothing, none), (:nothing, none), shift)
    :correct_slots(age, at_b, at_a) => Action.correct(:first, age, at_b, at_a, :nothing)
    :count(seal, counter, miss) => Action.count(seal, counter, miss)
    :settle(seal) => Action.settle(seal, 0)
  })

  resends = Difference.all.map(difference => Action.resend(:first, 1, :dan, difference))
  play([small_visit(none), small_visit(:s1)] + actions + resends)
}

test "a correction agrees with the model, whichever reset, seals and closed bag come after it" {
  set_time_limit(120s)
  var actions: List<Action> = [small_visit(each(none, some(Seal.s1)))]
  if each(none, some(Readings.repeated), some(Readings.cash_moved)) is some(readings) {
    actions.push(:reset(:first, readings))
  }

  later: Age = each(0, 2)
  if later > 0 {
    actions.extend([small_visit(none), small_visit(each(none, some(Seal.s2)))])
  }

  actions.push(:settle(each(Seal.s1, Seal.s2), 0))

  // The first can bring the cash meter to just where a reset left it.
  for cash in [Shift.up, Shift.down, Shift.nothing] {
    actions.push(:correct(:first, later, (:up, :emptied), (:nothing, :swapped), cash))
  }

  play(actions + [:crash, small_visit(:s3)])
}
