// The rules that every change to the stored data has to keep, whichever route makes it.
part of state

pub State is saved_state.Stored {
  // This runs after every change. If a rule is broken, nothing is saved.
  fn rules(before: State, after: State, edit tx: Tx) {
    // A new table won't compile until it's listed here.
    State { machines, visits: stored_visits, bags: stored_bags, corrections_made } = after

    machines_stay = machines.all_changes(before.machines, (_, _, machine) => machine is not none)
    kept_machines = tx.keeps_rule("a machine is never deleted", machines_stay)
    proved require kept_machines

    setups_stay = machines.all_changes(before.machines, (_, old_machine, new_machine) => {
      was = old_machine else return true
      new_machine is some(machine) and has_same_setup(machine, was)
    })

    kept_setups =
      tx.keeps_rule("a machine keeps its tolerance, slots and opening stock", setups_stay)
    proved require kept_setups

    only_drivers_move = machines.all_changes(before.machines, (_, old_machine, new_machine) => {
      was = old_machine else return true
      machine = new_machine else return true
      machine.driver == was.driver or machine == Machine { ..was, driver: machine.driver }
    })

    kept_the_rest = tx.keeps_rule("a reassignment changes nothing else", only_drivers_move)
    proved require kept_the_rest

    // A proof starts from any rows at all, so this says that no change overfills a machine.
    stock_fits = machines.all_changes(before.machines, (_, was, machine) => {
      is_overfull(was) or not is_overfull(machine)
    })

    kept_capacities = tx.keeps_rule("no slot holds more than it can", stock_fits)
    proved require kept_capacities

    // `follows_correction` checks the visit after the corrected one too.
    visits_stay = stored_visits.all_changes(before.visits, ((id, seq), old_visit, new_visit) => {
      if old_visit is none { return true }
      if is_corrected(new_visit, old_visit) { return after.follows_correction(before, id, seq) }
      new_visit is not none
        and is_corrected(stored_visits.get((id, seq - 1)), before.visits.get((id, seq - 1)))
    })

    kept_visits = tx.keeps_rule(
      "a visit is never deleted, and changes only as a correction requires",
      visits_stay,
    )
    proved require kept_visits

    added = stored_visits.total_change(before.visits, visit => visit.corrections.size)
    are_counted = added == corrections_made - before.corrections_made and added <= 1
    kept_count = tx.keeps_rule("corrections are made one at a time, and counted", are_counted)
    proved require kept_count

    bags_stay = stored_bags.all_changes(before.bags, (_, old_bag, new_bag) => {
      was = old_bag else return true
      new_bag is some(bag) and bag.may_follow(was)
    })

    kept_bags = tx.keeps_rule("a bag keeps its counts, and never changes once closed", bags_stay)
    proved require kept_bags

    visits_have_bags = stored_visits.all_changes(before.visits, ((id, seq), was, visit) => {
      if was is not none { return true }
      seal = (visit else return true).seal else return true
      not before.bags.has(seal)
        and stored_bags.get(seal) is some(bag)
        and bag.machine == id
        and bag.seq == seq
    })

    kept_seals =
      tx.keeps_rule("a visit's seal is new, and is stored with its bag", visits_have_bags)
    proved require kept_seals

    items_add_up = machines.all_changes(before.machines, (_, was, machine) => {
      unaccounted_items(machine) == unaccounted_items(was)
    })

    kept_items = tx.keeps_rule("no item goes unaccounted for", items_add_up)
    proved require kept_items

    cents_add_up = machines.all_changes(before.machines, (_, was, machine) => {
      unaccounted_cents(machine) == unaccounted_cents(was)
    })

    kept_cents = tx.keeps_rule("no cent goes unaccounted for", cents_add_up)
    proved require kept_cents

    open_adds_up = after.totals_bags(
      before,
      bag => if bag.is_closed() { 0 } else { bag.expected },
      cash => cash.open,
    )
    kept_open = tx.keeps_rule("a machine's open total is the sum of its open bags", open_adds_up)
    proved require kept_open

    closed_add_up = after.totals_bags(before, bag => bag.accepted else 0, cash => cash.accepted)
      and after.totals_bags(before, bag => bag.variance() else 0, cash => cash.variance)
    kept_closed = tx.keeps_rule("a machine's closed totals are the sums of its bags", closed_add_up)
    proved require kept_closed

    visits_are_next = stored_visits.all_changes(before.visits, ((id, seq), was, _) => {
      if was is not none { return true }
      before.machines.get(id)?.seq == seq - 1 and machines.get(id)?.seq == seq
    })

    kept_seqs =
      tx.keeps_rule("a new visit is its machine's next, and sets its seq", visits_are_next)
    proved require kept_seqs

    machines_follow = machines.all_changes(before.machines, (id, old_machine, new_machine) => {
      machine = new_machine else return true
      was = old_machine else return is_unvisited(machine)
      if machine.seq == was.seq {
        return (has_same_books(machine, was) and records_any_reset(machine, was))
          or after.has_corrected(before, id)
      }

      not before.visits.has((id, machine.seq))
        and stored_visits.get((id, machine.seq)) is some(visit)
        and is_worked_out_from(visit, was)
        and is_booked(visit, was, machine)
    })

    kept_books = tx.keeps_rule("a machine's books follow its visits", machines_follow)
    proved require kept_books

    bags_have_visits = stored_bags.all_changes(before.bags, (seal, old_bag, new_bag) => {
      if old_bag is not none { return true }
      bag = new_bag else return true
      visit = stored_visits.get((bag.machine, bag.seq)) else return false
      was = before.machines.get(bag.machine) else return false
      not before.visits.has((bag.machine, bag.seq))
        and visit.seal == bag.seal
        and bag.seal == seal
        and bag.state == :sealed
        and bag.expected == was.cash.unbagged + visit.metered
    })

    kept_origins =
      tx.keeps_rule("a new bag is a new visit's, and expects all unbagged cash", bags_have_visits)
    proved require kept_origins

    bags_are_judged = stored_bags.all_changes(before.bags, (_, old_bag, new_bag) => {
      was = old_bag else return true
      bag = new_bag else return true
      if bag.expected != was.expected {
        return bag.state == was.state
          and bag.counts == was.counts
          and after.has_corrected(before, bag.machine)
      }

      if bag.counts.size == was.counts.size { return bag.state == :settled }
      before.machines.get(bag.machine) is some(machine) and is_fair_count(bag, was, machine)
    })

    kept_verdicts = tx.keeps_rule(
      "a bag is only corrected, settled, or counted against its machine's tolerance",
      bags_are_judged,
    )
    proved require kept_verdicts
  }
}

fn has_same_setup(machine: Machine, was: Machine) -> Bool {
  machine.tolerance == was.tolerance
    and machine.products.opening == was.products.opening
    and machine.slots.size == was.slots.size
    and every at, slot in machine.slots {
      slot.slot == was.slots[at].slot and slot.capacity == was.slots[at].capacity
    }
}

fn is_overfull(stored: Machine?) -> Bool {
  stored is some(machine) and machine.slots.any(slot => slot.stock > slot.capacity)
}

fn is_unvisited(machine: Machine) -> Bool {
  machine.seq == 0
    and machine.products == Products { opening: machine.slots.sum(slot => slot.stock) }
    and machine.cash == Cash {}
}

// Whether a machine has the stock and the totals that it had, apart from those of its bags.
fn has_same_books(machine: Machine, was: Machine) -> Bool {
  machine.products == was.products
    and machine.cash.metered == was.cash.metered
    and machine.cash.unbagged == was.cash.unbagged
    and machine.slots.size == was.slots.size
    and every at, slot in machine.slots { slot.stock == was.slots[at].stock }
}

// Whether a machine that had no visit either has a reset on record, or is as it was in that
// respect.
fn records_any_reset(machine: Machine, was: Machine) -> Bool {
  machine.was_reset
    or (not was.was_reset and machine.cash_meter == was.cash_meter and machine.slots == was.slots)
}

// Whether a visit has the machine's driver, and the figures that R2, R5 and R6 give. These are
// written out again from the spec, so that a slip in visits.stet can't change the rule too.
fn is_worked_out_from(visit: Visit, was: Machine) -> Bool {
  visit.driver == was.driver
    and visit.follows_reset == was.was_reset
    and visit.corrections.is_empty()
    and visit.metered == (visit.cash_meter - was.cash_meter).floor_mod(100_000_000)
    and visit.lines.size == was.slots.size
    and every at, line in visit.lines {
      line.outcome.sold == (line.refill.meter - was.slots[at].meter).floor_mod(1_000_000)
        and line.outcome.missing == was.slots[at].stock - line.outcome.sold - line.refill.found
        and line.outcome.stock == line.refill.found - line.refill.removed + line.refill.added
    }
}

// Whether a machine has taken the visit's readings and stocks, and added it to its totals.
fn is_booked(visit: Visit, was: Machine, machine: Machine) -> Bool {
  Visit { cash_meter, seal, metered, lines, .. } = visit
  machine.cash_meter == cash_meter
    and not machine.was_reset
    and machine.cash.metered == was.cash.metered + metered
    and machine.cash.unbagged == (if seal is none { was.cash.unbagged + metered } else { 0 })
    and machine.products.added == was.products.added + lines.sum(line => line.refill.added)
    and machine.products.removed == was.products.removed + lines.sum(line => line.refill.removed)
    and machine.products.sold == was.products.sold + lines.sum(line => line.outcome.sold)
    and machine.products.missing == was.products.missing + lines.sum(line => line.outcome.missing)
    and machine.slots.size == lines.size
    and every at, slot in machine.slots {
      slot.meter == lines[at].refill.meter and slot.stock == lines[at].outcome.stock
    }
}

// Whether a stored visit has gained a correction.
fn is_corrected(stored: Visit?, earlier: Visit?) -> Bool {
  stored is some(visit) and earlier is some(was) and visit.corrections.size > was.corrections.size
}

// Whether one of this machine's visits has gained a correction since `before`.
inline fn State.has_corrected(self, before: State, id: Str) -> Bool {
  not @visits.all_changes(before.visits, ((machine, _), was, visit) => {
    not (machine == id and is_corrected(visit, was))
  })
}

// Whether a corrected visit, the next one and their machine have changed just as they should.
inline fn State.follows_correction(self, before: State, id: Str, seq: Int) -> Bool {
  @affected_rows(id, seq) is some(rows)
    and before.affected_rows(id, seq) is some(was)
    and correction_rules.allows(rows, was)
}

// Whether a bag has one more count, and the state that R9 gives it.
fn is_fair_count(bag: Bag, was: Bag, machine: Machine) -> Bool {
  if was.state is not :sealed | :recount or bag.counts.size != was.counts.size + 1 { return false }
  total = bag.counts[was.counts.size].coins.sum(pile => pile.value * pile.number)
  if was.expected - machine.tolerance <= total <= was.expected + machine.tolerance {
    bag.state == :balanced and bag.accepted == total
  } else {
    (was.state, bag.state) is (:sealed, :recount) | (:recount, :disputed)
  }
}

// Whether each machine's `total` has moved by as much as the `amount` of its bags.
inline fn State.totals_bags(
  self,
  before: State,
  amount: fn(Bag) -> Int,
  total: fn(Cash) -> Int,
) -> Bool {
  @bags.totals_match(
    before.bags,
    key: bag => bag.machine,
    amount: amount,
    totals: @machines,
    totals_before: before.machines,
    total: machine => total(machine.cash),
  )
}

// The two equations of P5, as differences. Each is 0 before a machine exists, and never changes.
fn unaccounted_items(stored: Machine?) -> Int {
  machine = stored else return 0
  Products { opening, added, removed, sold, missing } = machine.products
  opening + added - removed - sold - missing - machine.slots.sum(slot => slot.stock)
}

fn unaccounted_cents(stored: Machine?) -> Int {
  machine = stored else return 0
  Cash { metered, unbagged, open, accepted, variance } = machine.cash
  metered - (unbagged + open + accepted - variance)
}
