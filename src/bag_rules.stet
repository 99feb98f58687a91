// What every change has to keep true of bags, from when one is sealed to when it's closed. What
// holds of any one bag's own fields is claimed below its type, in bags.stet.
part of state

fn keep_bag_rules(before: State, after: State, edit tx: Tx) {
  var kept = tx.keeps_rule(
    "a visit's seal is new, and is stored with its bag",
    after.visits.all_changes(before.visits, ((id, seq), was, visit) => {
      if was is not none { return true }
      seal = (visit else return true).seal else return true
      not before.bags.has(seal)
        and after.bags.get(seal) is some(bag)
        and bag.machine == id
        and bag.seq == seq
    }),
  )
  proved require kept

  kept = tx.keeps_rule(
    "a new bag is a new visit's, and expects all unbagged cash",
    after.bags.all_changes(before.bags, (seal, old_bag, new_bag) => {
      if old_bag is not none { return true }
      bag = new_bag else return true
      visit = after.visits.get((bag.machine, bag.seq)) else return false
      was = before.machines.get(bag.machine) else return false
      not before.visits.has((bag.machine, bag.seq))
        and visit.seal == bag.seal
        and bag.seal == seal
        and bag.state == :sealed
        and bag.expected == was.cash.unbagged + visit.metered
    }),
  )
  proved require kept

  kept = tx.keeps_rule(
    "a bag keeps its counts, and never changes once closed",
    after.bags.all_changes(before.bags, (_, old_bag, new_bag) => {
      was = old_bag else return true
      new_bag is some(bag) and keeps_history(bag, was)
    }),
  )
  proved require kept

  kept = tx.keeps_rule(
    "a bag is only corrected, settled, or counted against its machine's tolerance",
    after.bags.all_changes(before.bags, (_, old_bag, new_bag) => {
      was = old_bag else return true
      bag = new_bag else return true
      if bag.expected != was.expected {
        return bag.state == was.state
          and bag.counts == was.counts
          and after.has_corrected(before, bag.machine)
      }

      if bag.counts.size == was.counts.size { return bag.state == :settled }
      before.machines.get(bag.machine) is some(machine) and is_fair_count(bag, was, machine)
    }),
  )
  proved require kept

  kept = tx.keeps_rule(
    "a machine's open total is the sum of its open bags",
    after.totals_bags(
      before,
      bag => if bag.is_closed() { 0 } else { bag.expected },
      cash => cash.open,
    ),
  )
  proved require kept

  kept = tx.keeps_rule(
    "a machine's closed totals are the sums of its bags",
    after.totals_bags(before, bag => bag.accepted else 0, cash => cash.accepted)
      and after.totals_bags(before, bag => bag.variance() else 0, cash => cash.variance),
  )
  proved require kept
}

// Whether a bag may be stored in place of `was` (R10 and R11).
fn keeps_history(bag: Bag, was: Bag) -> Bool {
  if was.is_closed() { return bag == was }
  (bag.seal, bag.machine, bag.seq) == (was.seal, was.machine, was.seq)
    and bag.counts.first_items(was.counts.size) == was.counts
}

// Whether a bag has one more count, and the state that R9 gives it.
fn is_fair_count(bag: Bag, was: Bag, machine: Machine) -> Bool {
  if was.state is not :sealed | :recount or bag.counts.size != was.counts.size + 1 { return false }
  total = bag.counts[was.counts.size].coins.sum(pile => pile.value * pile.number)
  if was.expected - machine.tolerance <= total <= was.expected + machine.tolerance {
    bag.state == :balanced and bag.accepted == total
  } else {
    (was.state, bag.state) is (:sealed, :recount) | (:recount, :disputed)
  }
}

// Whether each machine's `total` has moved by as much as the `amount` of its bags.
inline fn State.totals_bags(
  self,
  before: State,
  amount: fn(Bag) -> Int,
  total: fn(Cash) -> Int,
) -> Bool {
  @bags.totals_match(
    before.bags,
    key: bag => bag.machine,
    amount: amount,
    totals: @machines,
    totals_before: before.machines,
    total: machine => total(machine.cash),
  )
}
