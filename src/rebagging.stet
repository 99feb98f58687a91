// Which bag a correction's cash belongs to (R15).
part of state

// Passes the change in what two visits metered on to their bags, and returns the machine's cash
// totals as they then are.
fn State.rebag(edit self, id: Str, seq: Int, rows: AffectedRows, was: AffectedRows) -> Cash {
  own_cents = rows.visit.metered - was.visit.metered
  next_cents = (rows.next?.metered else 0) - (was.next?.metered else 0)
  var cash = rows.machine.cash
  if was.visit.seal is none {
    // The visit's cash stayed in the machine, and so went wherever the next one's did. The two
    // changes are added up first, since a closed bag allows those that cancel.
    @add_to_first_bag(edit cash, id, seq + 1, own_cents + next_cents)
  } else {
    @add_to_first_bag(edit cash, id, seq, own_cents)
    @add_to_first_bag(edit cash, id, seq + 1, next_cents)
  }

  cash
}

// Adds cents to the machine's first bag from this visit on, or to its unbagged cash if there's
// none.
fn State.add_to_first_bag(edit self, edit cash: Cash, id: Str, seq: Int, cents: Int) {
  claim identical(self, State { ..old self, bags: @bags })
  claim if fails {
    fails Refusal.bag_closed and cents != 0 and (old self).has_closed_bag_from(id, seq)
  }

  claim if succeeds {
    (identical(@bags, old @bags)
        and cash == Cash { ..old cash, unbagged: old cash.unbagged + cents })
      or (cash == Cash { ..old cash, open: old cash.open + cents } and any seal: Text {
        @bags.differs_only_at(old @bags, seal)
          and (old @bags).row(seal) is some(was)
          and @bags.row(seal) is some(bag)
          and (was.machine == id and was.seq >= seq and not was.is_closed())
          and (bag.machine == id and not bag.is_closed() and bag.expected == was.expected + cents)
          and was.accepted is none
          and bag.accepted is none
      })
  }

  if cents == 0 { return }
  seals = @bags.all_by(it => it.visit).under(id).from((id, seq)).limit(1).keys()
  seal = seals.first() else {
    cash.unbagged += cents
    return
  }

  var bag = @bags.get(seal) else panic("the index has only stored bags")
  if bag.machine != id or bag.seq < seq { panic("a bag is indexed by its own machine and visit") }
  bag.move_expected(cents)
  @bags.put(seal, bag)
  cash.open += cents
}

// Whether the machine has a closed bag from this visit or a later one.
spec fn State.has_closed_bag_from(self, id: Str, seq: Int) -> Bool {
  any seal: Text {
    @bags.row(seal) is some(bag) and bag.machine == id and bag.seq >= seq and bag.is_closed()
  }
}
