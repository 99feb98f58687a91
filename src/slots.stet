// What a visit does to one slot (R5).
import ./meters
import ./refusals { Refusal }
import ./values { Capacity, ItemMeter, Items, item_wrap }

// The numbers that a driver submits for a slot.
pub data Refill { meter: ItemMeter, found: Items, removed: Items, added: Items }

// A negative `missing` is a surplus.
pub data Outcome { sold: Int, missing: Int, stock: Items }

// The slot function of P1.
pub fn reconcile(capacity: Capacity, stock: Items, meter: ItemMeter, refill: Refill) -> Outcome {
  spec advance = (refill.meter - meter).floor_mod(1_000_000)
  spec left = refill.found - refill.removed + refill.added

  claim never panics
  claim succeeds
    == (advance < 500_000 and refill.removed <= refill.found <= capacity and left <= capacity)
  claim if advance >= 500_000 {
    fails Refusal.bad_meter
  } else {
    succeeds or fails Refusal.bad_stock
  }

  claim if succeeds { result.sold == advance and result.stock == left }

  // No item goes unaccounted for, and the slot never holds more than it can.
  claim if succeeds {
    stock + refill.added - refill.removed - result.sold - result.missing == result.stock
      and 0 <= result.stock <= capacity
  }

  sold = meters.advance(meter, refill.meter, item_wrap) else fail Refusal.bad_meter
  Refill { found, removed, added, .. } = refill
  new_stock = found - removed + added
  if removed > found or found > capacity or new_stock > capacity { fail Refusal.bad_stock }
  Outcome { sold, missing: stock - sold - found, stock: new_stock }
}

test "the meter wraps, and an item is missing" {
  refill = Refill { meter: 2, found: 5, removed: 1, added: 12 }
  expect reconcile(20, 10, 999_998, refill) == Outcome { sold: 4, missing: 1, stock: 16 }
  expect reconcile(15, 10, 999_998, refill) fails Refusal.bad_stock
  expect reconcile(15, 10, 3, refill) fails Refusal.bad_meter
}

test "a surplus is kept, even if more were sold than the slot held" {
  refill = Refill { meter: 30, found: 2, removed: 2, added: 0 }
  expect reconcile(20, 10, 0, refill) == Outcome { sold: 30, missing: -22, stock: 0 }
}
