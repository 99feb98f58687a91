// The terms and lemmas that only the proofs in corrections.stet use. None of it runs. A term
// named `f_gives` says what the function `f` there gives.
part of corrections

spec fn previous_slot_gives(slot: Slot, line: Line) -> Bool {
  slot.meter == (line.refill.meter - line.outcome.sold).floor_mod(1_000_000)
    and slot.stock == line.outcome.missing + line.outcome.sold + line.refill.found
}

spec fn AffectedRows.show_a_reset(self) -> Bool {
  if @next is some(next) { return correction_rules.is_reset_between(@visit, next) }
  @machine.was_reset
    or @machine.cash_meter != @visit.cash_meter
    or any at, slot in @machine.slots { slot.meter != @visit.lines[at].refill.meter }
}

spec fn carry_over_gives(machine: Machine, was: Machine, visit: Visit, was_reset: Bool) -> Bool {
  machine.was_reset == was_reset
    and machine.cash_meter == (if was_reset { was.cash_meter } else { visit.cash_meter })
    and machine.slots.size == was.slots.size == visit.lines.size
    and every at, slot in was.slots {
      meter = if was_reset { slot.meter } else { visit.lines[at].refill.meter }
      machine.slots[at] == Slot { ..slot, meter, stock: visit.lines[at].outcome.stock }
    }
}

spec fn remeasure_gives(next: Visit, was: Visit, previous: Figures, follows_reset: Bool) -> Bool {
  advance = (was.cash_meter - previous.cash_meter).floor_mod(100_000_000)
  metered = if follows_reset { was.metered } else { advance }
  next == Visit { ..was, metered, follows_reset, lines: next.lines }
    and next.lines.size == was.lines.size == previous.refills.size
    and every at, line in next.lines {
      remeasure_gives_line(line, was.lines[at], previous.refills[at], follows_reset)
    }
}

spec fn remeasure_gives_line(line: Line, was: Line, previous: Refill, follows_reset: Bool) -> Bool {
  advance = (line.refill.meter - previous.meter).floor_mod(1_000_000)
  line.refill == was.refill
    and line.outcome.stock == was.outcome.stock
    and line.outcome.sold == (if follows_reset { was.outcome.sold } else { advance })
    and line.outcome.missing + line.outcome.sold + line.refill.found
      == previous.found - previous.removed + previous.added
}

spec fn rebook_gives(totals: Products, earlier: Products, was: [Line], lines: [Line]) -> Bool {
  totals.opening == earlier.opening
    and totals.added - lines.sum(line => line.refill.added)
      == earlier.added - was.sum(line => line.refill.added)
    and totals.removed - lines.sum(line => line.refill.removed)
      == earlier.removed - was.sum(line => line.refill.removed)
    and totals.sold - lines.sum(line => line.outcome.sold)
      == earlier.sold - was.sum(line => line.outcome.sold)
    and totals.missing - lines.sum(line => line.outcome.missing)
      == earlier.missing - was.sum(line => line.outcome.missing)
}

// How many items this line, or these lines, leave in the machine.
spec fn left_by(line: Line) -> Int {
  line.refill.added - line.refill.removed - line.outcome.sold - line.outcome.missing
}

spec fn net_of(lines: [Line]) -> Int {
  lines.sum(line => line.refill.added)
    - lines.sum(line => line.refill.removed)
    - lines.sum(line => line.outcome.sold)
    - lines.sum(line => line.outcome.missing)
}

spec fn fits_in_place_of(slot: Slot, was: Slot) -> Bool {
  slot.slot == was.slot
    and slot.capacity == was.capacity
    and (slot.stock == was.stock or slot.stock <= slot.capacity)
}

// Whether these rows have one more correction than `was`, and its machine but for what that moves.
spec fn AffectedRows.have_outline_of(self, was: AffectedRows) -> Bool {
  cents = @visit.metered - was.visit.metered + (@next?.metered else 0) - (was.next?.metered else 0)
  @machine.cash.metered == was.machine.cash.metered + cents
    and @machine.cash == Cash { ..was.machine.cash, metered: @machine.cash.metered }
    and (@machine.driver, @machine.tolerance, @machine.seq)
      == (was.machine.driver, was.machine.tolerance, was.machine.seq)
    and @machine.products.opening == was.machine.products.opening
    and @machine.slots.size == was.machine.slots.size
    and (every at, slot in @machine.slots { fits_in_place_of(slot, was.machine.slots[at]) })
    and @visit.corrections.size == was.visit.corrections.size + 1
    and @next?.corrections.size == was.next?.corrections.size
}

proof fn stocks_move_alike(lines: [Line], was: [Line], slots: [Slot], old_slots: [Slot]) {
  require lines.size == was.size == slots.size == old_slots.size
  require every at, line in lines {
    left_by(line) - left_by(was[at]) == slots[at].stock - old_slots[at].stock
  }

  claim net_of(lines) - net_of(was)
    == slots.sum(slot => slot.stock) - old_slots.sum(slot => slot.stock)

  last = lines.size - 1
  if last >= 0 {
    stocks_move_alike(lines[..last], was[..last], slots[..last], old_slots[..last])
  }
}

proof fn moves_cancel(lines: [Line], was: [Line], next: [Line], old_next: [Line]) {
  require lines.size == was.size == next.size == old_next.size
  require every at, line in lines {
    left_by(line) + left_by(next[at]) == left_by(was[at]) + left_by(old_next[at])
  }

  claim net_of(lines) + net_of(next) == net_of(was) + net_of(old_next)

  last = lines.size - 1
  if last >= 0 {
    moves_cancel(lines[..last], was[..last], next[..last], old_next[..last])
  }
}
