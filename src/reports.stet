// A machine's report (R13), which comes from the totals that each change keeps up to date.
import json { Json }
import ./cash { Cash }
import ./machines { Machine, Products }

pub data ProductReport {
  opening: Int,
  added: Int,
  removed: Int,
  sold: Int,
  missing: Int,
  stock: Int,
}

pub data Report is Json { products: ProductReport, cash: Cash }

pub fn of(machine: Machine) -> Report {
  Products { opening, added, removed, sold, missing } = machine.products
  stock = machine.slots.sum(slot => slot.stock)
  Report {
    products: ProductReport { opening, added, removed, sold, missing, stock },
    cash: machine.cash,
  }
}
