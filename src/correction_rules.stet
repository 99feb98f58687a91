// What visit_rules.stet requires of a correction. It's written out again from R15 and R16, so that
// a slip in corrections.stet can't change the rule too. Each `allows` function takes rows as they
// are after the change, and as they were. Stored figures are added up as i128s, since a proof has
// to allow for any Int there.
import ./cash { Cash }
import ./corrections { AffectedRows }
import ./machines { Machine }
import ./visits { Figures, Line, Visit }

pub fn allows(rows: AffectedRows, was: AffectedRows) -> Bool {
  allows_visit(rows.visit, was.visit) and allows_totals(rows, was) and match (rows.next, was.next) {
    (none, none) => allows_machine(rows.machine, was.machine, rows.visit, was.visit)
    (some(next), some(old_next)) => allows_next_visit(next, old_next, rows.visit, was.visit)
      and rows.machine
        == Machine { ..was.machine, products: rows.machine.products, cash: rows.machine.cash }
    else => false
  }
}

// That says nothing of where the metered cash is, which the rules on bags and cents cover.
pub proof fn leaves_bagging_free(rows: AffectedRows, was: AffectedRows, cash: Cash) {
  require cash.metered == rows.machine.cash.metered
  claim allows(AffectedRows { ..rows, machine: Machine { ..rows.machine, cash } }, was)
    == allows(rows, was)
}

// Whether a visit has its old figures added to its record, and is measured from where it was
// before.
pub fn allows_visit(visit: Visit, was: Visit) -> Bool {
  (visit.driver, visit.seal, visit.follows_reset) == (was.driver, was.seal, was.follows_reset)
    and visit.corrections.size == was.corrections.size + 1
    and visit.corrections[..was.corrections.size] == was.corrections
    and are_figures_of(visit.corrections[was.corrections.size].was, was)
    and visit.metered
      == (i128(was.metered) + visit.cash_meter - was.cash_meter).floor_mod(100_000_000)
    and visit.lines.size == was.lines.size
    and every at, line in visit.lines { allows_line(line, was.lines[at]) }
}

fn are_figures_of(figures: Figures, visit: Visit) -> Bool {
  figures.cash_meter == visit.cash_meter
    and figures.refills.size == visit.lines.size
    and every at, line in visit.lines { figures.refills[at] == line.refill }
}

inline fn allows_line(line: Line, was: Line) -> Bool {
  previous_stock = i128(was.outcome.missing) + was.outcome.sold + was.refill.found
  line.outcome.sold
      == (i128(was.outcome.sold) + line.refill.meter - was.refill.meter).floor_mod(1_000_000)
    and line.outcome.missing == previous_stock - line.outcome.sold - line.refill.found
    and line.outcome.stock == line.refill.found - line.refill.removed + line.refill.added
}

// Whether the next visit is measured from the corrected one, or still from a reset between them.
pub fn allows_next_visit(next: Visit, old_next: Visit, visit: Visit, was: Visit) -> Bool {
  if not next.lines.size == old_next.lines.size == was.lines.size { return false }
  follows_reset = is_reset_between(was, old_next)
  advance = (next.cash_meter - visit.cash_meter).floor_mod(100_000_000)
  metered = if follows_reset { old_next.metered } else { advance }
  next == Visit { ..old_next, metered, follows_reset, lines: next.lines }
    and every at, line in next.lines {
      allows_next_line(line, old_next.lines[at], visit.lines[at], follows_reset)
    }
}

// Whether a reset is on record between two visits, or some reading moved between them.
pub fn is_reset_between(visit: Visit, next: Visit) -> Bool {
  next.follows_reset
    or (next.cash_meter - i128(next.metered)).floor_mod(100_000_000) != visit.cash_meter
    or any at, line in next.lines {
      (line.refill.meter - i128(line.outcome.sold)).floor_mod(1_000_000)
        != visit.lines[at].refill.meter
    }
}

inline fn allows_next_line(line: Line, was: Line, previous: Line, follows_reset: Bool) -> Bool {
  advance = (line.refill.meter - previous.refill.meter).floor_mod(1_000_000)
  line.refill == was.refill
    and line.outcome.stock == was.outcome.stock
    and line.outcome.sold == (if follows_reset { was.outcome.sold } else { advance })
    and line.outcome.missing == previous.outcome.stock - i128(line.outcome.sold) - line.refill.found
}

// Whether a machine has its corrected last visit's stocks, and its readings unless it was reset.
pub fn allows_machine(machine: Machine, old_machine: Machine, visit: Visit, was: Visit) -> Bool {
  if not machine.slots.size == old_machine.slots.size == was.lines.size { return false }
  was_reset = old_machine.was_reset
    or old_machine.cash_meter != was.cash_meter
    or any at, slot in old_machine.slots { slot.meter != was.lines[at].refill.meter }

  machine.was_reset == was_reset
    and machine.seq == old_machine.seq
    and machine.cash_meter == (if was_reset { old_machine.cash_meter } else { visit.cash_meter })
    and every at, slot in machine.slots {
      slot.stock == visit.lines[at].outcome.stock
        and slot.meter
          == (if was_reset { old_machine.slots[at].meter } else { visit.lines[at].refill.meter })
    }
}

// Whether a machine's totals have moved by just as much as the two visits' figures.
pub fn allows_totals(rows: AffectedRows, was: AffectedRows) -> Bool {
  other_totals(rows) == other_totals(was)
}

// What a machine's other visits metered, added, removed, sold and missed.
fn other_totals(rows: AffectedRows) -> (i128, i128, i128, i128, i128) {
  AffectedRows { machine, visit, next } = rows
  (
    i128(machine.cash.metered) - visit.metered - (next?.metered else 0),
    machine.products.added - total_of(rows, line => line.refill.added),
    machine.products.removed - total_of(rows, line => line.refill.removed),
    machine.products.sold - total_of(rows, line => line.outcome.sold),
    machine.products.missing - total_of(rows, line => line.outcome.missing),
  )
}

inline fn total_of(rows: AffectedRows, amount: fn(Line) -> i128) -> i128 {
  rows.visit.lines.sum(amount) + if rows.next is some(next) { next.lines.sum(amount) } else { 0 }
}
