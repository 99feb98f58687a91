// The terms in which the claims say when a correction is accepted, and what it stores. They never
// run, and are written from R14 and R16, so that a slip in corrections.stet can't change them too.
part of corrections

// Whether a visit has the figures that were sent, and its last correction is signed as they were.
pub spec fn has_correction(visit: Visit, sent: SentCorrection, machine: Machine) -> Bool {
  visits.has_figures(visit, sent.figures, machine) and is_signed(visit, sent.manager, sent.note)
}

spec fn is_signed(visit: Visit, manager: Str, note: Str) -> Bool {
  visit.corrections.last() is some(last) and last.manager == manager and last.note == note
}

// Whether R14 allows these figures, apart from what they do to bags.
pub spec fn AffectedRows.may_take(self, sent: SentFigures) -> Bool {
  may_replace(sent, @visit, @machine)
    and if @next is some(next) {
      correction_rules.is_reset_between(@visit, next) or may_precede(sent, next, @machine)
    }
}

// Whether the new figures pass R2, R3 and R5, measured from where the visit started.
spec fn may_replace(sent: SentFigures, visit: Visit, machine: Machine) -> Bool {
  machine.is_named_once_by(sent.refills)
    and may_replace_cash_meter(sent.cash_meter, visit)
    and every at, slot in machine.slots {
      sent.refills.get(slot.slot) is some(refill)
        and may_replace_line(refill, visit.lines[at], slot)
    }
}

spec fn may_replace_cash_meter(cash_meter: CashMeter, visit: Visit) -> Bool {
  (visit.metered + cash_meter - visit.cash_meter).floor_mod(100_000_000) < 50_000_000
}

spec fn may_replace_line(refill: Refill, was: Line, slot: Slot) -> Bool {
  (was.outcome.sold + refill.meter - was.refill.meter).floor_mod(1_000_000) < 500_000
    and refill.removed <= refill.found <= slot.capacity
    and refill.found - refill.removed + refill.added <= slot.capacity
}

// Whether the next visit's advances pass R2, measured from the new readings.
spec fn may_precede(sent: SentFigures, next: Visit, machine: Machine) -> Bool {
  (next.cash_meter - sent.cash_meter).floor_mod(100_000_000) < 50_000_000
    and every at, slot in machine.slots {
      sent.refills.get(slot.slot) is some(refill)
        and (next.lines[at].refill.meter - refill.meter).floor_mod(1_000_000) < 500_000
    }
}
