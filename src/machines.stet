// A machine, as it is now.
import json { Json }
import ./cash { Cash }
import ./refusals { Refusal }
import ./values { Capacity, CashMeter, Id, ItemMeter, Items, Tolerance }

pub data Slot is Json { slot: Id, capacity: Capacity, stock: Items, meter: ItemMeter }

// Totals of items, over a machine's whole life.
pub data Products {
  opening: Int,
  added: Int = 0,
  removed: Int = 0,
  sold: Int = 0,
  missing: Int = 0,
}

pub data Machine {
  driver: Text,
  tolerance: Tolerance,
  cash_meter: CashMeter,
  slots: List<Slot>,  // in the order given at creation
  seq: Size = 0,      // the number of its last visit
  products: Products,
  cash: Cash = Cash {},
  was_reset: Bool = false,  // since its last visit
}

// What a manager gives to create a machine.
pub data Setup { driver: Text, tolerance: Tolerance, cash_meter: CashMeter, slots: List<Slot> }

pub fn Machine.new(setup: Setup) -> Machine {
  Setup { driver, tolerance, cash_meter, slots } = setup
  products = Products { opening: slots.sum(slot => slot.stock) }
  Machine { driver, tolerance, cash_meter, slots, products }
}

pub spec fn Machine.is_named_once_by<T>(self, sent: Map<Id, T>) -> Bool {
  sent.size == @slots.size and every slot in @slots { sent.has(slot.slot) }
}

// Whether this is `earlier` with these readings and a record of the reset, and no other difference.
pub spec fn Machine.is_reset_of(
  self,
  earlier: Machine,
  cash_meter: CashMeter,
  meters: Map<Id, ItemMeter>,
) -> Bool {
  self == Machine { ..earlier, cash_meter, slots: @slots, was_reset: true }
    and @slots.size == earlier.slots.size
    and every at, slot in earlier.slots {
      meters.get(slot.slot) is some(meter) and @slots[at] == Slot { ..slot, meter }
    }
}

// Returns `sent` in the order of the machine's slots, or none unless it names each exactly once
// (R3).
pub fn Machine.in_slot_order<T: Copy + Owned>(self, sent: Map<Id, T>) -> List<T>? {
  claim (result is not none) == @is_named_once_by(sent)
  claim if result is some(values) {
    values.size == @slots.size
      and every at, slot in @slots { identical(sent.get(slot.slot), some(values[at])) }
  }

  if sent.size != @slots.size { return none }
  var ordered = List<T>()
  for slot in @slots { ordered.push(try sent.get(slot.slot)) }
  ordered
}

// Replaces the readings, with no check on their advance (R7).
pub fn Machine.reset(edit self, cash_meter: CashMeter, meters: Map<Id, ItemMeter>) {
  claim succeeds == (old self).is_named_once_by(meters)
  claim if succeeds { @is_reset_of(old self, cash_meter, meters) }

  ordered = @in_slot_order(meters) else fail Refusal.slot_mismatch
  for at, meter in ordered { @slots[at].meter = meter }
  @cash_meter = cash_meter
  @was_reset = true
}
