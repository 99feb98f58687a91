// What a manager's correction does to a visit, the next visit and their machine (R14 to R16).
part correction_proofs

import ./cash { Cash }
import ./correction_rules
import ./machines { Machine, Products, Slot }
import ./meters
import ./refusals { Refusal }
import ./slots { Outcome, Refill }
import ./values { CashMeter, Note, Seq, cash_wrap, item_wrap }
import ./visits { Correction, Figures, Line, SentFigures, Submission, Visit }

// What a manager sends, for the visit with this seq.
pub data SentCorrection { seq: Seq, figures: SentFigures, manager: Text, note: Note }

// The rows that correcting a visit can change, apart from bags: the visit, its machine and the next
// visit. No later one is measured from its figures.
pub data AffectedRows { machine: Machine, visit: Visit, next: Visit? }

// Whether a visit has the figures that were sent, and its last correction is signed as they were.
pub spec fn has_correction(visit: Visit, sent: SentCorrection, machine: Machine) -> Bool {
  visits.has_figures(visit, sent.figures, machine)
    and visit.corrections.last() is some(last)
    and last.manager == sent.manager
    and last.note == sent.note
}

// Whether R14 allows these figures, apart from what they do to bags.
pub spec fn AffectedRows.may_take(self, sent: SentFigures) -> Bool {
  may_replace(sent, @visit, @machine)
    and if @next is some(next) {
      correction_rules.is_reset_between(@visit, next) or may_precede(sent, next, @machine)
    }
}

// Whether the new figures pass R2, R3 and R5, measured from where the visit started.
spec fn may_replace(sent: SentFigures, visit: Visit, machine: Machine) -> Bool {
  machine.is_named_once_by(sent.refills)
    and (visit.metered + sent.cash_meter - visit.cash_meter).floor_mod(100_000_000) < 50_000_000
    and every at, slot in machine.slots {
      sent.refills.get(slot.slot) is some(refill)
        and may_replace_line(refill, visit.lines[at], slot)
    }
}

spec fn may_replace_line(refill: Refill, was: Line, slot: Slot) -> Bool {
  (was.outcome.sold + refill.meter - was.refill.meter).floor_mod(1_000_000) < 500_000
    and refill.removed <= refill.found <= slot.capacity
    and refill.found - refill.removed + refill.added <= slot.capacity
}

// Whether the next visit's advances pass R2, measured from the new readings.
spec fn may_precede(sent: SentFigures, next: Visit, machine: Machine) -> Bool {
  (next.cash_meter - sent.cash_meter).floor_mod(100_000_000) < 50_000_000
    and every at, slot in machine.slots {
      sent.refills.get(slot.slot) is some(refill)
        and (next.lines[at].refill.meter - refill.meter).floor_mod(1_000_000) < 500_000
    }
}

// Whether what comes after the visit starts from the stocks that it left, as in all stored rows.
fn AffectedRows.are_linked(self) -> Bool {
  size = @machine.slots.size
  if @visit.lines.size != size or (@next?.lines.size else size) != size { return false }
  every at, line in @visit.lines {
    line.refill.found - line.refill.removed + line.refill.added
      == if @next is some(next) { previous_stock(next.lines[at]) } else { @machine.slots[at].stock }
  }
}

// What a visit was measured from isn't stored, but can be worked back from its own figures.
fn previous_cash_meter(visit: Visit) -> CashMeter {
  (visit.cash_meter - visit.metered).floor_mod(cash_wrap)
}

fn previous_stock(line: Line) -> Int {
  line.outcome.missing + line.outcome.sold + line.refill.found
}

fn previous_slot(slot: Slot, line: Line) -> Slot {
  meter = (line.refill.meter - line.outcome.sold).floor_mod(item_wrap)
  Slot { ..slot, meter, stock: previous_stock(line) }
}

// The machine with the driver, readings and stocks that it had just before this visit.
fn just_before(visit: Visit, machine: Machine) -> Machine {
  proved require visit.lines.size == machine.slots.size
  claim result.slots.size == machine.slots.size and every at, slot in machine.slots {
    starts_from(visit.lines[at], result.slots[at])
      and result.slots[at].slot == slot.slot
      and result.slots[at].capacity == slot.capacity
  }

  var slots = List<Slot>()
  for at, line in visit.lines { slots.push(previous_slot(machine.slots[at], line)) }
  cash_meter = previous_cash_meter(visit)
  Machine { ..machine, driver: visit.driver, cash_meter, slots, was_reset: visit.follows_reset }
}

// Whether `later`, which is the machine before any next visit, has been reset since this one. Data
// from before resets were recorded shows one only by a reading that has moved.
fn is_reset_since(visit: Visit, later: Machine) -> Bool {
  later.was_reset
    or later.cash_meter != visit.cash_meter
    or any at, slot in later.slots { slot.meter != visit.lines[at].refill.meter }
}

// Works out a visit again with new figures, from the same start, and records those that it had.
fn correct_figures(was: Visit, machine: Machine, sent: SentCorrection) -> Visit {
  proved require was.lines.size == machine.slots.size
  claim if succeeds { correction_rules.allows_visit(result, was) }
  claim succeeds == may_replace(sent.figures, was, machine)
  claim if succeeds { has_correction(result, sent, machine) }
  claim if succeeds {
    every at, line in result.lines { line.outcome.stock <= machine.slots[at].capacity }
  }

  SentCorrection { seq, figures, manager, note } = sent
  resent = Submission { seq, seal: was.seal, figures }
  corrections = was.corrections + [Correction { manager, note, was: was.figures() }]
  start = just_before(was, machine)
  visit = visits.assess(start, resent)
  prove visit.metered == (was.metered + visit.cash_meter - was.cash_meter).floor_mod(100_000_000)
  prove every at, line in visit.lines {
    line.outcome.sold
      == (was.lines[at].outcome.sold + line.refill.meter - was.lines[at].refill.meter).floor_mod(
        1_000_000
      )
  }

  prove corrections[..was.corrections.size] == was.corrections
  Visit { ..visit, corrections }
}

// Works out the next visit again, from the corrected figures of the one before it.
fn remeasure(figures: Figures, next: Visit, follows_reset: Bool) -> Visit {
  proved require figures.refills.size == next.lines.size
  claim succeeds
    == (follows_reset
      or ((next.cash_meter - figures.cash_meter).floor_mod(100_000_000) < 50_000_000
        and every at, line in next.lines {
          (line.refill.meter - figures.refills[at].meter).floor_mod(1_000_000) < 500_000
        }))

  claim if succeeds {
    advance = (next.cash_meter - figures.cash_meter).floor_mod(100_000_000)
    metered = if follows_reset { next.metered } else { advance }
    result == Visit { ..next, metered, follows_reset, lines: result.lines }
      and result.lines.size == next.lines.size
      and every at, line in result.lines {
        is_remeasured(line, next.lines[at], figures.refills[at], follows_reset)
      }
  }

  metered = if follows_reset {
    next.metered
  } else {
    meters.advance(figures.cash_meter, next.cash_meter, cash_wrap) else fail Refusal.bad_meter
  }

  var lines = List<Line>()
  for at, previous in figures.refills {
    Line { refill, outcome } = next.lines[at]
    sold = if follows_reset {
      outcome.sold
    } else {
      meters.advance(previous.meter, refill.meter, item_wrap) else fail Refusal.bad_meter
    }

    missing = previous.found - previous.removed + previous.added - sold - refill.found
    lines.push(Line { refill, outcome: Outcome { ..outcome, sold, missing } })
  }

  Visit { ..next, metered, lines, follows_reset }
}

// Puts `lines` in place of `was` in a machine's totals.
fn rebook(edit totals: Products, was: [Line], lines: [Line]) {
  proved require was.size == lines.size
  claim has_swapped(totals, old totals, was, lines)
  claim net(totals) - net_of(lines) == net(old totals) - net_of(was)

  for at, line in lines {
    invariant has_swapped(totals, old totals, was[..at], lines[..at])
    invariant net(totals) - net_of(lines[..at]) == net(old totals) - net_of(was[..at])

    totals.added += line.refill.added - was[at].refill.added
    totals.removed += line.refill.removed - was[at].refill.removed
    totals.sold += line.outcome.sold - was[at].outcome.sold
    totals.missing += line.outcome.missing - was[at].outcome.missing
  }
}

// Gives a machine the stocks of its corrected last visit, and the readings unless it was reset.
fn carry_over(edit machine: Machine, visit: Visit, was_reset: Bool) {
  proved require visit.lines.size == machine.slots.size
  claim machine.slots.size == visit.lines.size and every at, slot in (old machine).slots {
    meter = if was_reset { slot.meter } else { visit.lines[at].refill.meter }
    machine.slots[at] == Slot { ..slot, meter, stock: visit.lines[at].outcome.stock }
  }

  machine.was_reset = was_reset
  if not was_reset { machine.cash_meter = visit.cash_meter }
  for at, line in visit.lines {
    machine.slots[at].stock = line.outcome.stock
    if not was_reset { machine.slots[at].meter = line.refill.meter }
  }
}

// Returns the rows as corrected, or none if `sent` only repeats the visit's current figures. The
// change in metered cash is left for the caller to put in a bag or in the machine.
pub fn AffectedRows.corrected_by(self, sent: SentCorrection) -> AffectedRows? {
  require @are_linked()
  claim (succeeds and result is none) == visits.has_figures(@visit, sent.figures, @machine)
  claim succeeds == (visits.has_figures(@visit, sent.figures, @machine) or @may_take(sent.figures))
  claim if succeeds and result is some(rows) { rows.have_outline_of(self) }
  claim if succeeds and result is some(rows) { has_correction(rows.visit, sent, @machine) }
  claim if succeeds and result is some(rows) { correction_rules.allows(rows, self) }
  claim if succeeds and result is some(rows) {
    visits.unaccounted(rows.machine) == visits.unaccounted(@machine)
  }

  figures = sent.figures.in_order_of(@machine) else fail Refusal.slot_mismatch
  if figures == @visit.figures() { return none }

  next = @next else return @with_last_corrected(sent)
  @with_earlier_corrected(sent, figures, next)
}

// Here and below, a reset that only a moved reading showed is put on record, since the new readings
// may happen to be the reset's.
fn AffectedRows.with_last_corrected(self, sent: SentCorrection) -> AffectedRows {
  proved require @are_linked(), @next is none
  claim succeeds == @may_take(sent.figures)
  claim if succeeds { result.have_outline_of(self) }
  claim if succeeds { has_correction(result.visit, sent, @machine) }
  claim if succeeds { correction_rules.allows(result, self) }
  claim if succeeds {
    visits.unaccounted(result.machine) == visits.unaccounted(@machine)
  }

  visit = correct_figures(@visit, @machine, sent)
  var machine = @machine
  carry_over(edit machine, visit, was_reset: is_reset_since(@visit, @machine))
  rebook(edit machine.products, @visit.lines, visit.lines)
  machine.cash.metered += visit.metered - @visit.metered
  prove correction_rules.allows_machine(machine, @machine, visit, @visit)
  proof stocks_move_alike(visit.lines, @visit.lines, machine.slots, @machine.slots)
  AffectedRows { machine, visit, next: none }
}

fn AffectedRows.with_earlier_corrected(
  self,
  sent: SentCorrection,
  figures: Figures,
  old_next: Visit,
) -> AffectedRows {
  proved require @are_linked(), @next == old_next
  proved require figures.cash_meter == sent.figures.cash_meter,
    figures.refills.size == @machine.slots.size,
    every at, slot in @machine.slots { sent.figures.refills.get(slot.slot) == figures.refills[at] }
  claim succeeds == @may_take(sent.figures)
  claim if succeeds { result.have_outline_of(self) }
  claim if succeeds { has_correction(result.visit, sent, @machine) }
  claim if succeeds { correction_rules.allows(result, self) }
  claim if succeeds {
    visits.unaccounted(result.machine) == visits.unaccounted(@machine)
  }

  later = just_before(old_next, @machine)
  was_reset = is_reset_since(@visit, later)
  prove every at, line in old_next.lines {
    later.slots[at].meter == (line.refill.meter - line.outcome.sold).floor_mod(1_000_000)
  }

  prove was_reset == correction_rules.is_reset_between(@visit, old_next)

  // The next visit comes first, so that its misread meter is reported before this one's bad stock.
  next = remeasure(figures, old_next, was_reset)
  visit = correct_figures(@visit, @machine, sent)
  var machine = @machine
  rebook(edit machine.products, @visit.lines, visit.lines)
  rebook(edit machine.products, old_next.lines, next.lines)
  machine.cash.metered += visit.metered - @visit.metered + next.metered - old_next.metered
  prove every at, line in visit.lines { line.refill == figures.refills[at] }
  prove correction_rules.allows_totals(AffectedRows { machine, visit, next }, self)
  prove every at, line in next.lines {
    is_remeasured(line, old_next.lines[at], visit.lines[at].refill, was_reset)
  }

  prove every line in visit.lines {
    line.outcome.stock == line.refill.found - line.refill.removed + line.refill.added
  }

  prove correction_rules.allows_next_visit(next, old_next, visit, @visit)
  proof moves_cancel(visit.lines, @visit.lines, next.lines, old_next.lines)
  AffectedRows { machine, visit, next }
}
