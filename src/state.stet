// The stored data, the changes that can be made to it, and the rules that they all have to keep.
import server/saved_state { Tx }
import server/store
import ./bags { Bag }
import ./cash { Cash }
import ./coins { Coins }
import ./machines { Machine, Products, Setup }
import ./refusals { Refusal }
import ./values { Amount, CashMeter, Id, ItemMeter, Note }
import ./visits { Submission, Visit }

// Visits and bags are on disk, since at their caps they would take gigabytes of memory.
pub type State {
  pub readonly machines: store.Table<Text, Machine, store.InMemory, MachineIndexes> = store.Table(),
  // by machine and seq
  pub readonly visits: store.Table<(Text, Int), Visit, store.OnDisk> = store.Table(),
  pub readonly bags: store.Table<Text, Bag, store.OnDisk, BagIndexes> = store.Table(),  // by seal
}

pub State is store.Tables

pub data MachineIndexes { driver: store.Index<Text> }

MachineIndexes is store.Indexes<Text, Machine> {
  fn add_keys(edit self, _id: Text, machine: Machine) { @driver.add(machine.driver) }
}

pub data BagIndexes { state: store.Index<Text> }

BagIndexes is store.Indexes<Text, Bag> {
  fn add_keys(edit self, _seal: Text, bag: Bag) { @state.add(bag.state.name) }
}

pub const database = saved_state.Database<State>.new()

pub fn State.machine(self, id: Str) -> Machine { @machines.get(id) else fail Refusal.not_found }
pub fn State.bag(self, seal: Str) -> Bag { @bags.get(seal) else fail Refusal.not_found }

// The most rows that may be stored. Tests pass smaller ones.
pub data Caps {
  machines: Size = 2000,
  machines_per_driver: Size = 500,
  visits: Size = 500_000,
  visits_per_machine: Size = 10_000,
}

// `is_driver` says whether the machine's driver is a caller with that role.
pub fn State.add_machine(
  edit self,
  id: Id,
  setup: Setup,
  is_driver: Bool,
  caps: Caps = Caps {},
) -> Machine {
  if @machines.has(id) { fail Refusal.exists }
  if not is_driver { fail Refusal.unknown_driver }
  if setup.slots.any(slot => slot.stock > slot.capacity) { fail Refusal.bad_stock }
  if @machines.size() >= caps.machines or @has_full_route(setup.driver, caps) { fail Refusal.limit }
  machine = Machine.new(setup)
  @machines.insert(id, machine)
  machine
}

pub fn State.assign(
  edit self,
  id: Str,
  driver: Str,
  is_driver: Bool,
  caps: Caps = Caps {},
) -> Machine {
  var machine = @machine(id)
  if not is_driver { fail Refusal.unknown_driver }
  if machine.driver == driver { return machine }
  if @has_full_route(driver, caps) { fail Refusal.limit }
  machine.driver = driver
  @machines.put(id, machine)
  machine
}

pub fn State.reset(
  edit self,
  id: Str,
  cash_meter: CashMeter,
  meters: Map<Id, ItemMeter>,
) -> Machine {
  var machine = @machine(id)
  machine.reset(cash_meter, meters)
  @machines.put(id, machine)
  machine
}

fn State.has_full_route(self, driver: Str, caps: Caps) -> Bool {
  @machines.count_by(it => it.driver, driver) >= caps.machines_per_driver
}

// Returns the stored visit, if `sent` is a retry of it (R4).
pub fn State.visit_repeated_by(self, id: Str, sent: Submission) -> Visit? {
  stored = try @visits.get((id, sent.seq))
  if stored.is_repeated_by(sent, @machine(id)) { stored } else { none }
}

// Stores a new visit, along with its bag if it has a seal.
pub fn State.add_visit(edit self, id: Str, sent: Submission, caps: Caps = Caps {}) -> Visit {
  var machine = @machine(id)
  if sent.seq != machine.seq + 1 { fail Refusal.bad_seq }
  if sent.seal is some(seal) and @bags.has(seal) { fail Refusal.seal_used }
  visit = visits.assess(machine, sent)
  if sent.seq > caps.visits_per_machine or @visits.size() >= caps.visits { fail Refusal.limit }

  bagged = visit.apply_to(edit machine)
  @machines.put(id, machine)
  @visits.insert((id, sent.seq), visit)
  if visit.seal is some(seal) {
    @bags.insert(seal, Bag.new(seal, id, sent.seq, expected: bagged))
  }

  visit
}

pub fn State.count_bag(edit self, seal: Str, counter: Str, coins: Coins) -> Bag {
  var bag = @bag(seal)
  bag.count(@machine_of(bag).tolerance, counter, coins)
  @replace_open_bag(seal, bag)
  bag
}

pub fn State.settle_bag(edit self, seal: Str, amount: Amount, note: Note) -> Bag {
  var bag = @bag(seal)
  bag.settle(amount, note)
  @replace_open_bag(seal, bag)
  bag
}

// Stores a bag that was open, and books it in its machine's totals if it has now closed.
fn State.replace_open_bag(edit self, seal: Str, bag: Bag) {
  @bags.put(seal, bag)
  accepted = bag.accepted else return
  var machine = @machine_of(bag)
  machine.cash.close_bag(bag.expected, accepted)
  @machines.put(bag.machine, machine)
}

fn State.machine_of(self, bag: Bag) -> Machine {
  @machines.get(bag.machine) else panic("a bag's machine is never deleted")
}

pub State is saved_state.Stored {
  // This runs after every change. If a rule is broken, nothing is saved.
  fn rules(before: State, after: State, edit tx: Tx) {
    // A new table won't compile until it's listed here.
    State { machines, visits: stored_visits, bags: stored_bags } = after

    machines_stay = machines.all_changes(before.machines, (_, _, machine) => machine is not none)
    kept_machines = tx.keeps_rule("a machine is never deleted", machines_stay)
    proved require kept_machines

    visits_stay = stored_visits.all_old_rows(before.visits, _ => false)
    kept_visits = tx.keeps_rule("a visit is never changed or deleted", visits_stay)
    proved require kept_visits

    bags_stay = stored_bags.all_changes(before.bags, (_, old_bag, new_bag) => {
      was = old_bag else return true
      new_bag is some(bag) and bag.may_follow(was)
    })

    kept_bags = tx.keeps_rule("a bag keeps its counts, and never changes once closed", bags_stay)
    proved require kept_bags

    visits_have_bags = stored_visits.all_changes(before.visits, ((id, seq), _, visit) => {
      seal = (visit else return true).seal else return true
      not before.bags.has(seal)
        and stored_bags.get(seal) is some(bag)
        and bag.machine == id
        and bag.seq == seq
    })

    kept_seals =
      tx.keeps_rule("a visit's seal is new, and is stored with its bag", visits_have_bags)
    proved require kept_seals

    items_add_up = machines.all_changes(before.machines, (_, was, machine) => {
      unaccounted_items(machine) == unaccounted_items(was)
    })

    kept_items = tx.keeps_rule("no item goes unaccounted for", items_add_up)
    proved require kept_items

    cents_add_up = machines.all_changes(before.machines, (_, was, machine) => {
      unaccounted_cents(machine) == unaccounted_cents(was)
    })

    kept_cents = tx.keeps_rule("no cent goes unaccounted for", cents_add_up)
    proved require kept_cents

    bags_add_up = after.totals_bags(
      before,
      bag => if bag.is_closed() { 0 } else { bag.expected },
      cash => cash.open,
    )
      and after.totals_bags(before, bag => bag.accepted else 0, cash => cash.accepted)
      and after.totals_bags(before, bag => bag.variance() else 0, cash => cash.variance)
    kept_totals = tx.keeps_rule("a machine's totals are the sums of its bags", bags_add_up)
    proved require kept_totals
  }
}

// Whether each machine's `total` has moved by as much as the `amount` of its bags.
inline fn State.totals_bags(
  self,
  before: State,
  amount: fn(Bag) -> Int,
  total: fn(Cash) -> Int,
) -> Bool {
  @bags.totals_match(
    before.bags,
    key: bag => bag.machine,
    amount: amount,
    totals: @machines,
    totals_before: before.machines,
    total: machine => total(machine.cash),
  )
}

// The two equations of P5, as differences. Each is 0 before a machine exists, and never changes.
fn unaccounted_items(stored: Machine?) -> Int {
  machine = stored else return 0
  Products { opening, added, removed, sold, missing } = machine.products
  opening + added - removed - sold - missing - machine.slots.sum(slot => slot.stock)
}

fn unaccounted_cents(stored: Machine?) -> Int {
  machine = stored else return 0
  Cash { metered, unbagged, open, accepted, variance } = machine.cash
  metered - (unbagged + open + accepted - variance)
}
