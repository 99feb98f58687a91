import ./cash { Cash }
import ./machines { Products, Setup }

fn two_slots() -> Machine {
  Machine.new(Setup {
    driver: "dan",
    tolerance: 0,
    cash_meter: 99_999_900,
    slots: [
      Slot { slot: "B", capacity: 10, stock: 5, meter: 0 },
      Slot { slot: "A", capacity: 8, stock: 8, meter: 100 },
    ],
  })
}

const refill_a = Refill { meter: 103, found: 4, removed: 1, added: 2 }
const refill_b = Refill { meter: 1, found: 6, removed: 0, added: 4 }

fn submission(refills: [(Id, Refill)], cash_meter: CashMeter = 500) -> Submission {
  figures = SentFigures { cash_meter, refills: Map.of_pairs(refills) }
  Submission { seq: 1, seal: "S1", figures }
}

test "a visit's readings and stocks become the machine's, and are added to its totals" {
  var machine = two_slots()
  visit = assess(machine, submission([("A", refill_a), ("B", refill_b)]))
  expect visit.apply_to(edit machine) == 600
  expect machine.slots.map(slot => (Int(slot.meter), Int(slot.stock))) == [(1, 10), (103, 5)]
  expect machine.seq == 1 and machine.cash_meter == 500
  expect machine.products == Products { opening: 13, added: 6, removed: 1, sold: 4, missing: -1 }
  expect machine.cash == Cash { metered: 600, open: 600 }
}

test "the slots are checked, then every meter, and then the stock" {
  overfull = Refill { ..refill_b, added: 5 }
  misread = Refill { ..refill_a, meter: 99 }
  expect assess(two_slots(), submission([("A", misread)])) fails Refusal.slot_mismatch
  expect assess(two_slots(), submission([("B", overfull), ("A", misread)])) fails Refusal.bad_meter

  refills = [(Id("B"), overfull), (Id("A"), refill_a)]
  expect assess(two_slots(), submission(refills, 49_999_900)) fails Refusal.bad_meter
  expect assess(two_slots(), submission(refills, 49_999_899)) fails Refusal.bad_stock
}

test "a repeat has the same fields, with its slots in any order" {
  sent = submission([("A", refill_a), ("B", refill_b)])
  visit = assess(two_slots(), sent)
  expect visit.is_repeated_by(submission([("B", refill_b), ("A", refill_a)]), two_slots())
  for other in [
    Submission { ..sent, seal: none },
    submission([("A", refill_a), ("B", refill_b)], 501),
    submission([("A", refill_b), ("B", refill_a)]),
    submission([("A", refill_a)]),
    submission([("A", refill_a), ("B", refill_b), ("C", refill_b)]),
  ] {
    expect not visit.is_repeated_by(other, two_slots())
  }
}

test "only what the driver first sent repeats a corrected visit" {
  sent = [500, 600, 700].map(cents => {
    submission([("A", Refill { ..refill_a, meter: cents }), ("B", refill_b)], cents)
  })

  var visit = assess(two_slots(), sent[2])
  for earlier in sent[..2] {
    was = assess(two_slots(), earlier).figures()
    visit.corrections.push(Correction { manager: "meg", note: "typo", was })
  }

  expect sent.map(again => visit.is_repeated_by(again, two_slots())) == [true, false, false]
  expect not visit.is_repeated_by(Submission { ..sent[0], seal: none }, two_slots())
}
