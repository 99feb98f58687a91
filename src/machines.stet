// A machine, as it is now.
import json { Json }
import ./values { Capacity, CashMeter, Id, ItemMeter, Items, Tolerance }

pub data Slot is Json { slot: Id, capacity: Capacity, stock: Items, meter: ItemMeter }

pub data Machine {
  driver: Text,
  tolerance: Tolerance,
  cash_meter: CashMeter,
  slots: List<Slot>,  // in the order given at creation
  seq: Size = 0,      // the number of its last visit
}
