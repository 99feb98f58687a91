// What a manager's correction does to a visit, the next visit and their machine (R14 to R16).
import ./machines { Machine, Products, Slot }
import ./meters
import ./refusals { Refusal }
import ./slots { Outcome, Refill }
import ./values { CashMeter, Id, Note, Seq, cash_wrap, item_wrap }
import ./visits { Correction, Figures, Line, Submission, Visit }

// What a manager sends, for the visit with this seq.
pub data Amendment {
  seq: Seq,
  cash_meter: CashMeter,
  refills: Map<Id, Refill>,
  manager: Text,
  note: Note,
}

// A visit, its machine and the visit after it. No later visit is measured from its figures.
pub data Books { machine: Machine, visit: Visit, next: Visit? }

// What a visit was measured from isn't stored, but can be worked back from its own figures.
fn previous_cash_meter(visit: Visit) -> CashMeter {
  (visit.cash_meter - visit.metered).floor_mod(cash_wrap)
}

fn previous_slot(slot: Slot, line: Line) -> Slot {
  meter = (line.refill.meter - line.outcome.sold).floor_mod(item_wrap)
  Slot { ..slot, meter, stock: line.outcome.missing + line.outcome.sold + line.refill.found }
}

// The machine with the driver, readings and stocks that it had just before this visit.
fn just_before(visit: Visit, machine: Machine) -> Machine {
  Machine {
    ..machine,
    driver: visit.driver,
    cash_meter: previous_cash_meter(visit),
    slots: List.filled_by(
      machine.slots.size,
      at => previous_slot(machine.slots[at], visit.lines[at]),
    ),
    was_reset: visit.follows_reset,
  }
}

// Whether `later`, which is the machine before any next visit, has been reset since this one. Data
// from before resets were recorded shows one only by a reading that has moved.
fn is_reset_since(visit: Visit, later: Machine) -> Bool {
  later.was_reset
    or later.cash_meter != visit.cash_meter
    or any at, slot in later.slots { slot.meter != visit.lines[at].refill.meter }
}

// Works out the next visit again, from the corrected figures of the one before it.
fn measured_from(figures: Figures, next: Visit, follows_reset: Bool) -> Visit {
  var visit = Visit { ..next, follows_reset }
  if not follows_reset {
    visit.metered =
      meters.advance(figures.cash_meter, next.cash_meter, cash_wrap) else fail Refusal.bad_meter
  }

  for at, previous in figures.refills {
    Line { refill, outcome } = next.lines[at]
    sold = if follows_reset {
      outcome.sold
    } else {
      meters.advance(previous.meter, refill.meter, item_wrap) else fail Refusal.bad_meter
    }

    missing = previous.found - previous.removed + previous.added - sold - refill.found
    visit.lines[at].outcome = Outcome { ..outcome, sold, missing }
  }

  visit
}

// Puts `visit` in place of `was` in a machine's totals. Its cash is left to be moved with the bags.
fn rebook(edit machine: Machine, was: Visit, visit: Visit) {
  machine.cash.metered += visit.metered - was.metered
  for at, line in visit.lines {
    Line { refill, outcome } = was.lines[at]
    machine.products.added += line.refill.added - refill.added
    machine.products.removed += line.refill.removed - refill.removed
    machine.products.sold += line.outcome.sold - outcome.sold
    machine.products.missing += line.outcome.missing - outcome.missing
  }
}

// Gives a machine the stocks of its corrected last visit, and the readings unless it was reset.
fn carry_over(edit machine: Machine, visit: Visit, was_reset: Bool) {
  machine.was_reset = was_reset
  if not was_reset { machine.cash_meter = visit.cash_meter }
  for at, line in visit.lines {
    machine.slots[at].stock = line.outcome.stock
    if not was_reset { machine.slots[at].meter = line.refill.meter }
  }
}

// Returns the books as corrected, or none if `sent` only repeats the visit's current figures.
pub fn Books.corrected_by(self, sent: Amendment) -> Books? {
  refills = @machine.in_slot_order(sent.refills) else fail Refusal.slot_mismatch
  figures = Figures { cash_meter: sent.cash_meter, refills }
  if figures == @visit.figures() { return none }

  // The answer is saved below, since the new readings may happen to be those of an unrecorded
  // reset.
  later = if @next is some(next) { just_before(next, @machine) } else { @machine }
  was_reset = is_reset_since(@visit, later)

  // The next visit comes first, so that its misread meter is reported before this one's bad stock.
  new_next: Visit? = if @next is some(next) {
    measured_from(figures, next, was_reset)
  } else {
    none
  }

  resent = Submission {
    seq: sent.seq,
    cash_meter: sent.cash_meter,
    seal: @visit.seal,
    refills: sent.refills,
  }

  var visit = visits.assess(just_before(@visit, @machine), resent)
  visit.corrections = @visit.corrections
    + [Correction { manager: sent.manager, note: sent.note, was: @visit.figures() }]

  var machine = @machine
  rebook(edit machine, @visit, visit)
  if @next is some(was) and new_next is some(next) {
    rebook(edit machine, was, next)
  } else {
    carry_over(edit machine, visit, was_reset)
  }

  Books { machine, visit, next: new_next }
}
