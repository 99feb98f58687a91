// Where a machine's cash is (R6 and R13).
import json { Json }

// Totals in cents, over a machine's whole life.
pub data Cash is Json {
  metered: Int = 0,
  unbagged: Int = 0,  // still in the machine
  open: Int = 0,      // expected in open bags
  accepted: Int = 0,  // in closed bags
  variance: Int = 0,  // accepted less expected, in closed bags
}

pub data Bagging { bagged: Int, unbagged: Int }

// The bagging function of P2.
pub fn bag_up(unbagged: Int, advance: Int, has_seal: Bool) -> Bagging {
  claim result.bagged + result.unbagged == unbagged + advance
  claim if has_seal { result.unbagged == 0 } else { result.bagged == 0 }

  in_box = unbagged + advance
  if has_seal {
    Bagging { bagged: in_box, unbagged: 0 }
  } else {
    Bagging { bagged: 0, unbagged: in_box }
  }
}

// Books a visit's metered cash, and returns how much went into its bag.
pub fn Cash.collect(edit self, metered: Int, has_seal: Bool) -> Int {
  bagging = bag_up(@unbagged, metered, has_seal)
  @metered += metered
  @unbagged = bagging.unbagged
  @open += bagging.bagged
  bagging.bagged
}

// Books the closing of an open bag.
pub fn Cash.close_bag(edit self, expected: Int, accepted: Int) {
  @open -= expected
  @accepted += accepted
  @variance += accepted - expected
}

test "cash that stays in the machine goes into the next bag" {
  var cash = Cash {}
  expect cash.collect(300, has_seal: false) == 0 and cash.unbagged == 300
  expect cash.collect(200, has_seal: true) == 500
  expect cash == Cash { metered: 500, open: 500 }
}
