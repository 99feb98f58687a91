import ./machines { Setup }
import ./values { Id, ItemMeter, Items }
import ./visits { Submission }

// The figures of a visit to a machine with one slot, which holds 20.
data Sent { cents: CashMeter, meter: ItemMeter, found: Items = 5, added: Items = 0 }

fn Sent.figures(self) -> SentFigures {
  refill = Refill { meter: @meter, found: @found, removed: 0, added: @added }
  SentFigures { cash_meter: @cents, refills: Map.of_pairs([(Id("A"), refill)]) }
}

fn book(edit machine: Machine, sent: Sent) -> Visit {
  submission = Submission { seq: 1, seal: none, figures: sent.figures() }
  visit = visits.assess(machine, submission)
  _ = visit.apply_to(edit machine)
  visit
}

// The rows after a visit, perhaps a reset to these readings, and perhaps a second visit.
fn rows_of(first: Sent, reset: Sent?, second: Sent?) -> AffectedRows {
  slot = Slot { slot: "A", capacity: 20, stock: 10, meter: 999_998 }
  var machine =
    Machine.new(Setup { driver: "dan", tolerance: 0, cash_meter: 99_999_900, slots: [slot] })
  visit = book(edit machine, first)
  if reset is some(to) { machine.reset(to.cents, Map.of_pairs([(Id("A"), to.meter)])) }
  next: Visit? = if second is some(sent) { book(edit machine, sent) } else { none }
  AffectedRows { machine, visit, next }
}

fn AffectedRows.with_figures(self, sent: Sent) -> AffectedRows {
  correction = SentCorrection { seq: 1, figures: sent.figures(), manager: "meg", note: "typo" }
  @corrected_by(correction) else self
}

// Leaves out the record, and the unbagged cash, which the store moves.
fn AffectedRows.figures_only(self) -> AffectedRows {
  var rows = copy self
  rows.visit.corrections = []
  rows.machine.cash.unbagged = 0
  rows
}

// As the program saved them before it recorded resets.
fn AffectedRows.without_record_of_resets(self) -> AffectedRows {
  next = @next.map(visit => Visit { ..visit, follows_reset: false })
  AffectedRows { ..self, machine: Machine { ..@machine, was_reset: false }, next }
}

const typed = Sent { cents: 800, meter: 3, found: 7, added: 3 }
const right = Sent { cents: 500, meter: 1, found: 6, added: 8 }
const following = Sent { cents: 1500, meter: 9 }

test "the books are as if the new figures had been sent, with any reset in its place" {
  reset = each(none, some(typed), some(right), some(Sent { cents: 0, meter: 0 }))
  second = each(none, some(following))
  corrected = rows_of(typed, reset, second).with_figures(right)
  expect corrected.figures_only() == rows_of(right, reset, second).figures_only()
}

test "each correction is recorded with the figures that it replaced, unless it repeats them" {
  first = rows_of(typed, none, following)
  expect first.with_figures(typed) == first

  second = first.with_figures(right)
  third = second.with_figures(right).with_figures(typed)
  expect third.figures_only() == first.figures_only()
  expect third.visit.corrections == [first, second].map(rows => {
    Correction { manager: "meg", note: "typo", was: rows.visit.figures() }
  })
}

test "both visits' meters are checked before the stock" {
  rows = rows_of(typed, none, following)
  overfull = Sent { ..right, added: 15 }
  expect rows.with_figures(overfull) fails Refusal.bad_stock
  for misread in [
    Sent { ..overfull, cents: 99_999_899 },
    Sent { ..overfull, meter: 999_997 },
    Sent { ..overfull, cents: 1501 },
    Sent { ..overfull, meter: 10 },
  ] {
    expect rows.with_figures(misread) fails Refusal.bad_meter
  }

  // After a reset, the next visit isn't measured from these readings.
  ahead = Sent { cents: 1501, meter: 10 }
  expect rows_of(typed, typed, following).with_figures(ahead).next?.metered == 700
}

test "in old data, a reading that moved shows a reset, which is then never forgotten" {
  reset = each(Sent { ..typed, cents: 700 }, Sent { ..typed, meter: 2 })
  second = each(none, some(following))
  saved = rows_of(typed, reset, second).without_record_of_resets()

  // The first correction leaves no reading that differs from the reset's.
  corrected = saved.with_figures(reset).with_figures(right)
  expect corrected.figures_only() == rows_of(right, reset, second).figures_only()
}

test "in old data, a reset that moved no reading is taken not to have been made" {
  second = each(none, some(following))
  saved = rows_of(typed, typed, second).without_record_of_resets()
  expect saved.with_figures(right).figures_only() == rows_of(right, none, second).figures_only()
}
