// What a manager's correction does to a visit, the next visit and their machine (R14 to R16).
// This file has the work. The terms of its claims are in correction_specs.stet, and what only its
// proofs need is in correction_proofs.stet.
part correction_specs, correction_proofs

import ./cash { Cash }
import ./correction_rules
import ./machines { Machine, Products, Slot }
import ./meters
import ./refusals { Refusal }
import ./slots { Outcome, Refill }
import ./values { CashMeter, Note, Seq, cash_wrap, item_wrap }
import ./visits { Correction, Figures, Line, SentFigures, Visit }

// What a manager sends, for the visit with this seq.
pub data SentCorrection { seq: Seq, figures: SentFigures, manager: Text, note: Note }

// The rows that correcting a visit can change, apart from bags: the visit, its machine and the next
// visit. No later one is measured from its figures.
pub data AffectedRows { machine: Machine, visit: Visit, next: Visit? }

// Returns the rows as corrected, or none if `sent` only repeats the visit's current figures. The
// change in metered cash is left for the caller to put in a bag or in the machine.
pub fn AffectedRows.corrected_by(self, sent: SentCorrection) -> AffectedRows? {
  require @are_linked()
  spec is_repeat = visits.has_figures(@visit, sent.figures, @machine)

  claim (succeeds and result is none) == is_repeat
  claim succeeds == (is_repeat or @may_take(sent.figures))
  claim if succeeds and result is some(rows) { rows.have_outline_of(self) }
  claim if succeeds and result is some(rows) { has_correction(rows.visit, sent, @machine) }
  claim if succeeds and result is some(rows) { correction_rules.allows(rows, self) }
  claim if succeeds and result is some(rows) {
    visits.unaccounted(rows.machine) == visits.unaccounted(@machine)
  }

  figures = sent.figures.in_order_of(@machine) else fail Refusal.slot_mismatch
  if figures == @visit.figures() { return none }

  // A reset that only a moved reading showed is put on record below, since the new readings may
  // happen to be the reset's.
  was_reset = @is_reset_after_visit()

  // The next visit comes first, so that its misread meter is reported before this one's bad stock.
  next: Visit? = if @next is some(was) { remeasure(was, figures, was_reset) } else { none }
  visit = correct_figures(@visit, @machine, figures, sent.manager, sent.note)

  var machine = @machine
  rebook(edit machine, @visit, visit)
  if @next is some(was) and next is some(remeasured) {
    rebook(edit machine, was, remeasured)

    // The machine's stock stays, since the next visit misses whatever more this one left.
    proof moves_cancel(visit.lines, @visit.lines, remeasured.lines, was.lines)
  } else {
    carry_over(edit machine, visit, was_reset)

    // The machine's stock moves by just as much as its totals did.
    proof stocks_move_alike(visit.lines, @visit.lines, machine.slots, @machine.slots)
  }

  AffectedRows { machine, visit, next }
}

// Works out a visit again with new figures, from the same start, and records those that it had.
fn correct_figures(
  was: Visit,
  machine: Machine,
  figures: Figures,
  manager: Str,
  note: Note,
) -> Visit {
  proved require was.lines.size == figures.refills.size == machine.slots.size
  claim succeeds
    == (may_replace_cash_meter(figures.cash_meter, was) and every at, slot in machine.slots {
      may_replace_line(figures.refills[at], was.lines[at], slot)
    })

  claim if succeeds { correction_rules.allows_visit(result, was) }
  claim if succeeds {
    visits.has_ordered_figures(result, figures) and is_signed(result, manager, note)
  }

  claim if succeeds {
    every at, line in result.lines { line.outcome.stock <= machine.slots[at].capacity }
  }

  corrections = was.corrections + [Correction { manager, note, was: was.figures() }]
  visit = visits.work_out(just_before(was, machine), figures, was.seal)
  Visit { ..visit, corrections }
}

// Works out the next visit again, from the corrected figures of the one before it.
fn remeasure(next: Visit, figures: Figures, follows_reset: Bool) -> Visit {
  proved require figures.refills.size == next.lines.size
  claim succeeds
    == (follows_reset
      or ((next.cash_meter - figures.cash_meter).floor_mod(100_000_000) < 50_000_000
        and every at, line in next.lines {
          (line.refill.meter - figures.refills[at].meter).floor_mod(1_000_000) < 500_000
        }))

  claim if succeeds { remeasure_gives(result, next, figures, follows_reset) }

  metered = if follows_reset {
    next.metered
  } else {
    meters.advance(figures.cash_meter, next.cash_meter, cash_wrap) else fail Refusal.bad_meter
  }

  var lines = List<Line>()
  for at, previous in figures.refills {
    Line { refill, outcome } = next.lines[at]
    sold = if follows_reset {
      outcome.sold
    } else {
      meters.advance(previous.meter, refill.meter, item_wrap) else fail Refusal.bad_meter
    }

    missing = previous.found - previous.removed + previous.added - sold - refill.found
    lines.push(Line { refill, outcome: Outcome { ..outcome, sold, missing } })
  }

  Visit { ..next, metered, lines, follows_reset }
}

// Puts `visit` in place of `was` in a machine's totals.
fn rebook(edit machine: Machine, was: Visit, visit: Visit) {
  proved require was.lines.size == visit.lines.size
  claim rebook_gives(machine.products, (old machine).products, was.lines, visit.lines)
  claim machine.cash.metered == (old machine).cash.metered + visit.metered - was.metered

  machine.cash.metered += visit.metered - was.metered
  edit totals = machine.products
  for at, line in visit.lines {
    Line { refill, outcome } = was.lines[at]
    totals.added += line.refill.added - refill.added
    totals.removed += line.refill.removed - refill.removed
    totals.sold += line.outcome.sold - outcome.sold
    totals.missing += line.outcome.missing - outcome.missing
  }
}

// Gives a machine the stocks of its corrected last visit, and the readings unless it was reset.
fn carry_over(edit machine: Machine, visit: Visit, was_reset: Bool) {
  proved require visit.lines.size == machine.slots.size
  claim carry_over_gives(machine, old machine, visit, was_reset)

  machine.was_reset = was_reset
  if not was_reset { machine.cash_meter = visit.cash_meter }
  for at, line in visit.lines {
    machine.slots[at].stock = line.outcome.stock
    if not was_reset { machine.slots[at].meter = line.refill.meter }
  }
}

// Whether the machine was reset after the visit, and before any next one.
fn AffectedRows.is_reset_after_visit(self) -> Bool {
  proved require @are_linked()
  claim result == @show_a_reset()

  next = @next else return is_reset_since(@visit, @machine)
  is_reset_since(@visit, just_before(next, @machine))
}

// Whether `later`, which is the machine before any next visit, has been reset since this one. Data
// from before resets were recorded shows one only by a reading that has moved.
fn is_reset_since(visit: Visit, later: Machine) -> Bool {
  later.was_reset
    or later.cash_meter != visit.cash_meter
    or any at, slot in later.slots { slot.meter != visit.lines[at].refill.meter }
}

// Whether what comes after the visit starts from the stocks that it left, as in all stored rows.
fn AffectedRows.are_linked(self) -> Bool {
  size = @machine.slots.size
  if @visit.lines.size != size or (@next?.lines.size else size) != size { return false }
  every at, line in @visit.lines {
    line.refill.found - line.refill.removed + line.refill.added
      == if @next is some(next) { previous_stock(next.lines[at]) } else { @machine.slots[at].stock }
  }
}

// What a visit was measured from isn't stored, but can be worked back from its own figures.
fn previous_cash_meter(visit: Visit) -> CashMeter {
  (visit.cash_meter - visit.metered).floor_mod(cash_wrap)
}

fn previous_stock(line: Line) -> Int {
  line.outcome.missing + line.outcome.sold + line.refill.found
}

fn previous_slot(slot: Slot, line: Line) -> Slot {
  meter = (line.refill.meter - line.outcome.sold).floor_mod(item_wrap)
  Slot { ..slot, meter, stock: previous_stock(line) }
}

// The machine with the driver, readings and stocks that it had just before this visit.
fn just_before(visit: Visit, machine: Machine) -> Machine {
  proved require visit.lines.size == machine.slots.size
  claim result.slots.size == machine.slots.size and every at, slot in machine.slots {
    previous_slot_gives(result.slots[at], visit.lines[at])
      and result.slots[at].slot == slot.slot
      and result.slots[at].capacity == slot.capacity
  }

  var slots = List<Slot>()
  for at, line in visit.lines { slots.push(previous_slot(machine.slots[at], line)) }
  cash_meter = previous_cash_meter(visit)
  Machine { ..machine, driver: visit.driver, cash_meter, slots, was_reset: visit.follows_reset }
}
