// A sealed bag of cash.
import server/store
import ./values { Id }

pub type Bag {
  pub readonly seal: Id,
  pub readonly machine: Text,
  pub readonly seq: Int,  // the visit that sealed it
  pub readonly expected: Int,
}

pub Bag is store.Row

pub fn Bag.new(seal: Id, machine: Str, seq: Int, expected: Int) -> Bag {
  Bag { seal, machine, seq, expected }
}
