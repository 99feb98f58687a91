import ./coins { CoinNumber, Pile }

fn cents(number: CoinNumber) -> Coins { [Pile { value: 1, number }] }
fn bag_of_600() -> Bag { Bag.new("S1", "m1", 1, expected: 600) }

test "a count within tolerance, either way, balances the bag" {
  for total in 589..=611 {
    var bag = bag_of_600()
    bag.count(10, "cat", cents(total))
    if total is 589 | 611 {
      expect bag.state == :recount and bag.accepted is none
    } else {
      expect bag.state == :balanced and bag.accepted == total
    }
  }
}

test "two counts that agree with each other but not with the meter are a dispute" {
  var bag = bag_of_600()
  bag.count(10, "cat", cents(550))
  expect bag.count(10, "cat", cents(600)) fails Refusal.already_counted
  bag.count(10, "col", cents(550))
  expect bag.state == :disputed
  expect bag.count(10, "cat", cents(600)) fails Refusal.wrong_state

  bag.settle(550, "short")
  expect bag.state == :settled and bag.accepted == 550 and bag.counts.size == 2
  expect bag.settle(600, "found") fails Refusal.wrong_state
}

test "an empty bag balances with no coins" {
  var bag = Bag.new("S1", "m1", 1, expected: 0)
  bag.count(0, "cat", [])
  expect bag.state == :balanced and bag.accepted == 0
}
