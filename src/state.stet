// The stored data, and the changes that can be made to it. Each has to keep rules.stet.
part rebagging, rules, visit_rules, machine_rules, bag_rules

import server/saved_state { Tx }
import server/store
import ./bags { Bag, Count }
import ./cash { Cash }
import ./coins { Coins }
import ./correction_rules
import ./corrections { SentCorrection, AffectedRows }
import ./machines { Machine, Products, Setup }
import ./refusals { Refusal }
import ./values { Amount, CashMeter, Id, ItemMeter, Note }
import ./visits { Submission, Visit }

// Visits and bags are on disk, since at their caps they would take gigabytes of memory.
pub type State {
  pub readonly machines: store.Table<Text, Machine, store.InMemory, MachineIndexes> = store.Table(),
  // by machine and seq
  pub readonly visits: store.Table<(Text, Int), Visit, store.OnDisk> = store.Table(),
  pub readonly bags: store.Table<Text, Bag, store.OnDisk, BagIndexes> = store.Table(),  // by seal
  pub readonly corrections_made: Size = 0,  // to all visits together
}

pub State is store.Tables

pub data MachineIndexes { driver: store.Index<Text> }

MachineIndexes is store.Indexes<Text, Machine> {
  fn add_keys(edit self, _id: Text, machine: Machine) { @driver.add(machine.driver) }
}

pub data BagIndexes {
  state: store.Index<Text>,
  visit: store.Index<(Text, Int)>,  // A machine's next bag may be thousands of visits away.
  machine: store.Index<(Text, Text)>,  // by machine and state
  revealed: store.Index<(Text, Text, Text)>,  // the same, under each counter who may see all of it
}

// `revealed` has a key for just the counters of whom `Bag.shows_all_to` is true. An edit to this
// code has the next start index every bag again.
BagIndexes is store.Indexes<Text, Bag> {
  fn add_keys(edit self, _seal: Text, bag: Bag) {
    @state.add(bag.state.name)
    @visit.add((bag.machine, bag.seq))
    @machine.add((bag.machine, bag.state.name))
    if bag.is_closed() {
      for count in bag.counts { @revealed.add((count.counter, bag.machine, bag.state.name)) }
    }
  }
}

pub const database = saved_state.Database<State>.new()

pub fn State.machine(self, id: Str) -> Machine { @machines.get(id) else fail Refusal.not_found }
pub fn State.bag(self, seal: Str) -> Bag { @bags.get(seal) else fail Refusal.not_found }

// The most rows that may be stored. Tests pass smaller ones.
pub data Caps {
  machines: Size = 2000,
  machines_per_driver: Size = 500,
  visits: Size = 500_000,
  visits_per_machine: Size = 10_000,
  corrections: Size = 50_000,
  corrections_per_visit: Size = 10,
}

// The numbers are repeated, so that a slip in a default above fails the routes' claims.
pub spec fn Caps.are_as_specified(self) -> Bool {
  (@machines, @machines_per_driver, @visits, @visits_per_machine) == (2000, 500, 500_000, 10_000)
    and (@corrections, @corrections_per_visit) == (50_000, 10)
}

// Whether this is `earlier` with `machine` stored under `id`, and no other difference.
spec fn State.differs_only_in(self, earlier: State, id: Str, machine: Machine) -> Bool {
  @machines.row(id) == machine
    and @machines.differs_only_at(earlier.machines, id)
    and identical(@visits, earlier.visits)
    and identical(@bags, earlier.bags)
}

// Whether every machine is as it was in `earlier`, apart from its cash totals.
spec fn State.has_moved_only_cash(self, earlier: State) -> Bool {
  every id: Text {
    if earlier.machines.row(id) is some(was) {
      @machines.row(id) is some(machine) and machine == Machine { ..was, cash: machine.cash }
    }
  }
}

// The store's `count_by` stops at 1 << 50, so a proof only knows it to equal a count that does too.
spec fn State.count_machines_of(self, driver: Str) -> Int {
  min(@machines.rows_with(it => it.driver, driver).size(), 1 << 50)
}

// `is_driver` says whether the machine's driver is a caller with that role.
pub fn State.add_machine(
  edit self,
  id: Id,
  setup: Setup,
  is_driver: Bool,
  caps: Caps = Caps {},
) -> Machine {
  claim succeeds
    == ((old @machines).row(id) is none
      and is_driver
      and setup.slots.all(slot => slot.stock <= slot.capacity)
      and (old @machines).count_in(:all) < caps.machines
      and (old self).count_machines_of(setup.driver) < caps.machines_per_driver)
  claim if succeeds {
    (result.driver, result.tolerance, result.cash_meter, result.slots)
        == (setup.driver, setup.tolerance, setup.cash_meter, setup.slots)
      and @differs_only_in(old self, id, result)
  }

  if @machines.has(id) { fail Refusal.exists }
  if not is_driver { fail Refusal.unknown_driver }
  if setup.slots.any(slot => slot.stock > slot.capacity) { fail Refusal.bad_stock }
  if @machines.size() >= caps.machines or @has_full_route(setup.driver, caps) { fail Refusal.limit }
  machine = Machine.new(setup)
  @machines.insert(id, machine)
  machine
}

pub fn State.assign(
  edit self,
  id: Str,
  driver: Str,
  is_driver: Bool,
  caps: Caps = Caps {},
) -> Machine {
  claim succeeds
    == ((old @machines).row(id) is some(was)
      and is_driver
      and (was.driver == driver or (old self).count_machines_of(driver) < caps.machines_per_driver))

  // Only the driver changes, and only this machine's.
  claim if succeeds {
    (old @machines).row(id) is some(was)
      and result == Machine { ..was, driver }
      and @differs_only_in(old self, id, result)
  }

  var machine = @machine(id)
  if not is_driver { fail Refusal.unknown_driver }
  if machine.driver == driver { return machine }
  if @has_full_route(driver, caps) { fail Refusal.limit }
  machine.driver = driver
  @machines.put(id, machine)
  machine
}

pub fn State.reset(
  edit self,
  id: Str,
  cash_meter: CashMeter,
  meters: Map<Id, ItemMeter>,
) -> Machine {
  // Only the readings change, and only this machine's, however far they move.
  claim succeeds == ((old @machines).row(id) is some(was) and was.is_named_once_by(meters))
  claim if succeeds {
    (old @machines).row(id) is some(was)
      and result.is_reset_of(was, cash_meter, meters)
      and @differs_only_in(old self, id, result)
  }

  var machine = @machine(id)
  machine.reset(cash_meter, meters)
  @machines.put(id, machine)
  machine
}

fn State.has_full_route(self, driver: Str, caps: Caps) -> Bool {
  @machines.count_by(it => it.driver, driver) >= caps.machines_per_driver
}

// Returns the stored visit, if `sent` is a retry of it (R4).
pub fn State.visit_repeated_by(self, id: Str, sent: Submission) -> Visit? {
  stored = try @visits.get((id, sent.seq))
  if stored.is_repeated_by(sent, @machine(id)) { stored } else { none }
}

// Stores a new visit, along with its bag if it has a seal.
pub fn State.add_visit(edit self, id: Str, sent: Submission, caps: Caps = Caps {}) -> Visit {
  // A valid visit is always accepted until a cap is reached, and no other ever is.
  claim succeeds
    == ((old @machines).row(id) is some(was)
      and sent.seq == was.seq + 1
      and (if sent.seal is some(seal) { (old @bags).row(seal) is none })
      and visits.is_valid_for(sent.figures, was)
      and sent.seq <= caps.visits_per_machine
      and (old @visits).count_in(:all) < caps.visits)
  claim if succeeds {
    @visits.row((id, sent.seq)) == result
      and (old @machines).row(id) is some(was)
      and visits.records(result, sent, was)
      and @machines.differs_only_at(old @machines, id)
  }

  var machine = @machine(id)
  if sent.seq != machine.seq + 1 { fail Refusal.bad_seq }
  if sent.seal is some(seal) and @bags.has(seal) { fail Refusal.seal_used }
  visit = visits.assess(machine, sent)
  if sent.seq > caps.visits_per_machine or @visits.size() >= caps.visits { fail Refusal.limit }

  bagged = visit.apply_to(edit machine)
  @machines.put(id, machine)
  @visits.insert((id, sent.seq), visit)
  if visit.seal is some(seal) {
    @bags.insert(seal, Bag.new(seal, id, sent.seq, expected: bagged))
  }

  visit
}

spec fn State.stored_rows(self, id: Str, seq: Int) -> AffectedRows? {
  machine = try @machines.row(id)
  visit = try @visits.row((id, seq))
  AffectedRows { machine, visit, next: @visits.row((id, seq + 1)) }
}

fn State.affected_rows(self, id: Str, seq: Int) -> AffectedRows? {
  AffectedRows {
    machine: try @machines.get(id),
    visit: try @visits.get((id, seq)),
    next: @visits.get((id, seq + 1)),
  }
}

// Corrects a visit, and all that was worked out from it. If this fails after an edit, the store
// saves none of them.
pub fn State.correct_visit(
  edit self,
  id: Str,
  sent: SentCorrection,
  caps: Caps = Caps {},
) -> Visit {
  // Repeating the current figures is always accepted, and changes nothing.
  claim if (old self).stored_rows(id, sent.seq) is some(was)
      and visits.has_figures(was.visit, sent.figures, was.machine) {
    succeeds and result == was.visit and identical(self, old self)
  }

  // Other figures are refused unless they're valid and there's room, and then only for a closed
  // bag.
  claim if (old self).stored_rows(id, sent.seq) is some(was)
      and not visits.has_figures(was.visit, sent.figures, was.machine) {
    has_room = was.visit.corrections.size < caps.corrections_per_visit
      and old @corrections_made < caps.corrections
    if was.may_take(sent.figures) and has_room {
      succeeds or fails Refusal.bag_closed
    } else {
      fails
    }
  }

  claim if fails Refusal.bag_closed { (old self).has_closed_bag_from(id, sent.seq) }
  claim if succeeds {
    (old self).stored_rows(id, sent.seq) is some(was)
      and @visits.row((id, sent.seq)) == result
      and visits.has_figures(result, sent.figures, was.machine)
      and (result == was.visit or corrections.has_correction(result, sent, was.machine))
      and @machines.differs_only_at(old @machines, id)
  }

  seq = sent.seq
  was = @affected_rows(id, seq) else fail Refusal.not_found

  // Without this step, the claims above need a long search.
  prove identical(@stored_rows(id, seq), some(was))
  rows = was.corrected_by(sent) else return was.visit

  // This one shortens the search too.
  prove was.may_take(sent.figures) and not visits.has_figures(was.visit, sent.figures, was.machine)

  cash = @rebag(id, seq, rows, was)
  if was.visit.corrections.size >= caps.corrections_per_visit
      or @corrections_made >= caps.corrections {
    fail Refusal.limit
  }

  // The rules allow the corrected rows wherever their cash has gone.
  proof correction_rules.leaves_bagging_free(rows, was, cash)
  @machines.put(id, Machine { ..rows.machine, cash })
  @visits.put((id, seq), rows.visit)
  if rows.next is some(next) { @visits.put((id, seq + 1), next) }
  @corrections_made += 1
  rows.visit
}

pub fn State.count_bag(edit self, seal: Str, counter: Str, coins: Coins) -> Bag {
  claim if succeeds {
    @bags.row(seal) == result
      and @bags.differs_only_at(old @bags, seal)
      and (old @bags).row(seal) is some(was)
      and result.counts == was.counts + [Count { counter, coins }]
      and @has_moved_only_cash(old self)
  }

  var bag = @bag(seal)
  bag.count(@machine_of(bag).tolerance, counter, coins)
  @replace_open_bag(seal, bag)
  bag
}

pub fn State.settle_bag(edit self, seal: Str, amount: Amount, note: Note) -> Bag {
  // Any open bag can be settled, for any amount.
  claim succeeds == ((old @bags).row(seal)?.state is some(:sealed | :recount | :disputed))
  claim if succeeds {
    @bags.row(seal) == result
      and @bags.differs_only_at(old @bags, seal)
      and result.state == :settled
      and result.accepted == amount
      and result.note == note
      and @has_moved_only_cash(old self)
  }

  var bag = @bag(seal)
  bag.settle(amount, note)
  @replace_open_bag(seal, bag)
  bag
}

// Stores a bag that was open, and books it in its machine's totals if it has now closed.
fn State.replace_open_bag(edit self, seal: Str, bag: Bag) {
  @bags.put(seal, bag)
  accepted = bag.accepted else return
  var machine = @machine_of(bag)
  machine.cash.close_bag(bag.expected, accepted)
  @machines.put(bag.machine, machine)
}

fn State.machine_of(self, bag: Bag) -> Machine {
  @machines.get(bag.machine) else panic("a bag's machine is never deleted")
}
