// A driver's visit to a machine (R3 to R6).
import ./machines { Machine, Products, Slot }
import ./meters
import ./refusals { Refusal }
import ./slots { Outcome, Refill }
import ./values { CashMeter, Id, Note, Seq, cash_wrap, item_wrap }

// The numbers that a driver read and counted, with the slots in the machine's order.
pub data Figures { cash_meter: CashMeter, refills: List<Refill> }

// The same numbers as a driver or a manager sends them, with each slot's under its name.
pub data SentFigures { cash_meter: CashMeter, refills: Map<Id, Refill> }

// What a driver sends.
pub data Submission { seq: Seq, seal: Id?, figures: SentFigures }

pub data Line { refill: Refill, outcome: Outcome }

// The record of a manager's correction, with the figures that it replaced (R16).
pub data Correction { manager: Text, note: Note, was: Figures }

pub data Visit {
  driver: Text,
  cash_meter: CashMeter,
  seal: Id?,
  metered: Int,
  lines: List<Line>,  // in the order of the machine's slots, which has their names
  follows_reset: Bool = false,  // whether it's measured from a reset, and not from the visit before
  corrections: List<Correction> = [],  // oldest first
}

pub fn Visit.figures(self) -> Figures {
  Figures { cash_meter: @cash_meter, refills: @lines.map(line => line.refill) }
}

// Returns none unless these name each of the machine's slots exactly once (R3).
pub fn SentFigures.in_order_of(self, machine: Machine) -> Figures? {
  Figures { cash_meter: @cash_meter, refills: try machine.in_slot_order(@refills) }
}

spec fn accounts_for(line: Line, slot: Slot) -> Bool {
  slot.stock + line.refill.added - line.refill.removed - line.outcome.sold - line.outcome.missing
    == line.outcome.stock
}

// Whether a new visit's figures pass R2, R3 and R5.
pub spec fn is_valid_for(sent: SentFigures, machine: Machine) -> Bool {
  machine.is_named_once_by(sent.refills)
    and (sent.cash_meter - machine.cash_meter).floor_mod(100_000_000) < 50_000_000
    and every slot in machine.slots {
      sent.refills.get(slot.slot) is some(refill) and suits(refill, slot)
    }
}

spec fn suits(refill: Refill, slot: Slot) -> Bool {
  (refill.meter - slot.meter).floor_mod(1_000_000) < 500_000
    and refill.removed <= refill.found <= slot.capacity
    and refill.found - refill.removed + refill.added <= slot.capacity
}

// Whether a visit has just the figures that were sent, with each slot's under its own name.
pub spec fn has_figures(visit: Visit, sent: SentFigures, machine: Machine) -> Bool {
  visit.cash_meter == sent.cash_meter
    and sent.refills.size == machine.slots.size
    and visit.lines.size == machine.slots.size
    and every at, slot in machine.slots { sent.refills.get(slot.slot) == visit.lines[at].refill }
}

// The same, for figures that are in the machine's order.
pub spec fn has_ordered_figures(visit: Visit, figures: Figures) -> Bool {
  visit.cash_meter == figures.cash_meter
    and visit.lines.size == figures.refills.size
    and every at, line in visit.lines { line.refill == figures.refills[at] }
}

// Whether a visit has just the seal and the figures that were sent.
pub spec fn records(visit: Visit, sent: Submission, machine: Machine) -> Bool {
  visit.seal == sent.seal and has_figures(visit, sent.figures, machine)
}

// Whether `sent` is what the driver first sent for this visit, whatever has been corrected since.
pub spec fn was_first_sent_as(visit: Visit, sent: Submission, machine: Machine) -> Bool {
  if visit.corrections.is_empty() { return records(visit, sent, machine) }
  first = visit.corrections[0].was
  first.cash_meter == sent.figures.cash_meter
    and visit.seal == sent.seal
    and sent.figures.refills.size == machine.slots.size
    and first.refills.size == machine.slots.size
    and every at, slot in machine.slots { sent.figures.refills.get(slot.slot) == first.refills[at] }
}

// Works out what a submission comes to, or refuses it.
pub fn assess(machine: Machine, sent: Submission) -> Visit {
  claim succeeds == is_valid_for(sent.figures, machine)
  claim if succeeds { records(result, sent, machine) }

  figures = sent.figures.in_order_of(machine) else fail Refusal.slot_mismatch
  work_out(machine, figures, sent.seal)
}

// The same, for figures that are in the machine's order.
pub fn work_out(machine: Machine, figures: Figures, seal: Id?) -> Visit {
  proved require figures.refills.size == machine.slots.size
  claim succeeds
    == ((figures.cash_meter - machine.cash_meter).floor_mod(100_000_000) < 50_000_000
      and every at, slot in machine.slots { suits(figures.refills[at], slot) })
  claim if succeeds { result.seal == seal and has_ordered_figures(result, figures) }
  claim if succeeds {
    result.lines.size == machine.slots.size
      and every at, line in result.lines { accounts_for(line, machine.slots[at]) }
  }

  claim if succeeds {
    every at, line in result.lines { line.outcome.stock <= machine.slots[at].capacity }
  }

  claim if succeeds {
    every at, line in result.lines {
      line.outcome.sold == (line.refill.meter - machine.slots[at].meter).floor_mod(1_000_000)
        and line.outcome.stock == line.refill.found - line.refill.removed + line.refill.added
    }
  }

  Figures { cash_meter, refills } = figures

  // A misread meter is reported before bad stock, whichever slot has it.
  metered = meters.advance(machine.cash_meter, cash_meter, cash_wrap) else fail Refusal.bad_meter
  for at, slot in machine.slots {
    if meters.advance(slot.meter, refills[at].meter, item_wrap) is none { fail Refusal.bad_meter }
  }

  var lines = List<Line>()
  for at, slot in machine.slots {
    outcome = slots.reconcile(slot.capacity, slot.stock, slot.meter, refills[at])
    lines.push(Line { refill: refills[at], outcome })
  }

  Visit {
    driver: machine.driver,
    cash_meter,
    seal,
    metered,
    lines,
    follows_reset: machine.was_reset,
  }
}

pub spec fn unaccounted(machine: Machine) -> Int {
  totals = machine.products
  totals.opening
    + totals.added
    - totals.removed
    - totals.sold
    - totals.missing
    - machine.slots.sum(slot => slot.stock)
}

spec fn refilled(slot: Slot, line: Line) -> Slot {
  Slot { ..slot, meter: line.refill.meter, stock: line.outcome.stock }
}

spec fn has_added(totals: Products, earlier: Products, lines: [Line]) -> Bool {
  totals.added == earlier.added + lines.sum(line => line.refill.added)
    and totals.removed == earlier.removed + lines.sum(line => line.refill.removed)
    and totals.sold == earlier.sold + lines.sum(line => line.outcome.sold)
    and totals.missing == earlier.missing + lines.sum(line => line.outcome.missing)
}

// Makes the visit's readings and stocks the machine's, and returns how much cash was bagged.
pub fn Visit.apply_to(self, edit machine: Machine) -> Int {
  proved require @lines.size == machine.slots.size,
    every at, line in @lines { accounts_for(line, machine.slots[at]) }
  claim unaccounted(machine) == unaccounted(old machine)
  claim has_added(machine.products, (old machine).products, @lines)
  claim machine.slots.size == @lines.size
    and every at, line in @lines { machine.slots[at] == refilled((old machine).slots[at], line) }

  for at, line in @lines {
    invariant unaccounted(machine) == unaccounted(old machine)
    invariant has_added(machine.products, (old machine).products, @lines[..at])
    invariant machine.slots.size == @lines.size
    invariant every done in 0..at {
      machine.slots[done] == refilled((old machine).slots[done], @lines[done])
    }

    invariant every later in at..@lines.size { machine.slots[later] == (old machine).slots[later] }

    machine.slots[at].meter = line.refill.meter
    machine.slots[at].stock = line.outcome.stock
    machine.products.added += line.refill.added
    machine.products.removed += line.refill.removed
    machine.products.sold += line.outcome.sold
    machine.products.missing += line.outcome.missing
  }

  machine.seq += 1
  machine.was_reset = false
  machine.cash_meter = @cash_meter
  machine.cash.collect(@metered, has_seal: @seal is not none)
}

// Whether `sent` repeats what the driver first sent for this visit, with its slots in any order.
pub fn Visit.is_repeated_by(self, sent: Submission, machine: Machine) -> Bool {
  claim result == was_first_sent_as(self, sent, machine)

  first = @corrections.first()?.was else @figures()
  sent.seal == @seal and sent.figures.in_order_of(machine) == some(first)
}
