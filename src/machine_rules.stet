// What every change has to keep true of machines. The totals that add up a machine's bags are in
// bag_rules.stet.
part of state

fn keep_machine_rules(before: State, after: State, edit tx: Tx) {
  var kept = tx.keeps_rule(
    "a machine is never deleted",
    after.machines.all_changes(before.machines, (_, _, machine) => machine is not none),
  )
  proved require kept

  kept = tx.keeps_rule(
    "a machine keeps its tolerance, slots and opening stock",
    after.machines.all_changes(before.machines, (_, old_machine, new_machine) => {
      was = old_machine else return true
      new_machine is some(machine) and has_same_setup(machine, was)
    }),
  )
  proved require kept

  kept = tx.keeps_rule(
    "a reassignment changes nothing else",
    after.machines.all_changes(before.machines, (_, old_machine, new_machine) => {
      was = old_machine else return true
      machine = new_machine else return true
      machine.driver == was.driver or machine == Machine { ..was, driver: machine.driver }
    }),
  )
  proved require kept

  // A proof starts from any rows at all, so this says that no change overfills a machine.
  kept = tx.keeps_rule(
    "no slot holds more than it can",
    after.machines.all_changes(before.machines, (_, was, machine) => {
      is_overfull(was) or not is_overfull(machine)
    }),
  )
  proved require kept

  kept = tx.keeps_rule(
    "no item goes unaccounted for",
    after.machines.all_changes(before.machines, (_, was, machine) => {
      unaccounted_items(machine) == unaccounted_items(was)
    }),
  )
  proved require kept

  kept = tx.keeps_rule(
    "no cent goes unaccounted for",
    after.machines.all_changes(before.machines, (_, was, machine) => {
      unaccounted_cents(machine) == unaccounted_cents(was)
    }),
  )
  proved require kept

  kept = tx.keeps_rule(
    "a machine's books follow its visits",
    after.machines.all_changes(before.machines, (id, old_machine, new_machine) => {
      machine = new_machine else return true
      was = old_machine else return is_unvisited(machine)
      if machine.seq == was.seq {
        return (has_same_books(machine, was) and records_any_reset(machine, was))
          or after.has_corrected(before, id)
      }

      not before.visits.has((id, machine.seq))
        and after.visits.get((id, machine.seq)) is some(visit)
        and is_worked_out_from(visit, was)
        and is_booked(visit, was, machine)
    }),
  )
  proved require kept
}

fn has_same_setup(machine: Machine, was: Machine) -> Bool {
  machine.tolerance == was.tolerance
    and machine.products.opening == was.products.opening
    and machine.slots.size == was.slots.size
    and every at, slot in machine.slots {
      slot.slot == was.slots[at].slot and slot.capacity == was.slots[at].capacity
    }
}

fn is_overfull(stored: Machine?) -> Bool {
  stored is some(machine) and machine.slots.any(slot => slot.stock > slot.capacity)
}

// The two equations of P5, as differences. Each is 0 before a machine exists, and never changes.
fn unaccounted_items(stored: Machine?) -> Int {
  machine = stored else return 0
  Products { opening, added, removed, sold, missing } = machine.products
  opening + added - removed - sold - missing - machine.slots.sum(slot => slot.stock)
}

fn unaccounted_cents(stored: Machine?) -> Int {
  machine = stored else return 0
  Cash { metered, unbagged, open, accepted, variance } = machine.cash
  metered - (unbagged + open + accepted - variance)
}

fn is_unvisited(machine: Machine) -> Bool {
  machine.seq == 0
    and machine.products == Products { opening: machine.slots.sum(slot => slot.stock) }
    and machine.cash == Cash {}
}

// Whether a machine has the stock and the totals that it had, apart from those of its bags.
fn has_same_books(machine: Machine, was: Machine) -> Bool {
  machine.products == was.products
    and machine.cash.metered == was.cash.metered
    and machine.cash.unbagged == was.cash.unbagged
    and machine.slots.size == was.slots.size
    and every at, slot in machine.slots { slot.stock == was.slots[at].stock }
}

// Whether a machine that had no visit either has a reset on record, or is as it was in that
// respect.
fn records_any_reset(machine: Machine, was: Machine) -> Bool {
  machine.was_reset
    or (not was.was_reset and machine.cash_meter == was.cash_meter and machine.slots == was.slots)
}

// Whether a visit has the machine's driver, and the figures that R2, R5 and R6 give. These are
// written out again from the spec, so that a slip in visits.stet can't change the rule too.
fn is_worked_out_from(visit: Visit, was: Machine) -> Bool {
  visit.driver == was.driver
    and visit.follows_reset == was.was_reset
    and visit.corrections.is_empty()
    and visit.metered == (visit.cash_meter - was.cash_meter).floor_mod(100_000_000)
    and visit.lines.size == was.slots.size
    and every at, line in visit.lines {
      line.outcome.sold == (line.refill.meter - was.slots[at].meter).floor_mod(1_000_000)
        and line.outcome.missing == was.slots[at].stock - line.outcome.sold - line.refill.found
        and line.outcome.stock == line.refill.found - line.refill.removed + line.refill.added
    }
}

// Whether a machine has taken the visit's readings and stocks, and added it to its totals.
fn is_booked(visit: Visit, was: Machine, machine: Machine) -> Bool {
  Visit { cash_meter, seal, metered, lines, .. } = visit
  machine.cash_meter == cash_meter
    and not machine.was_reset
    and machine.cash.metered == was.cash.metered + metered
    and machine.cash.unbagged == (if seal is none { was.cash.unbagged + metered } else { 0 })
    and machine.products.added == was.products.added + lines.sum(line => line.refill.added)
    and machine.products.removed == was.products.removed + lines.sum(line => line.refill.removed)
    and machine.products.sold == was.products.sold + lines.sum(line => line.outcome.sold)
    and machine.products.missing == was.products.missing + lines.sum(line => line.outcome.missing)
    and machine.slots.size == lines.size
    and every at, slot in machine.slots {
      slot.meter == lines[at].refill.meter and slot.stock == lines[at].outcome.stock
    }
}
