import ./coins { CoinNumber, Pile }
import ./sample_states { rule_broken_by, setup_for, submission, with_counted_bag, with_visits }
import ./values { Tolerance }

test "the rules refuse a visit without a new bag of its own" {
  before = with_counted_bag()
  for seal in [Id("S1"), Id("S2")] {
    var machine = before.machine("a")
    visit = visits.assess(machine, submission(2, seal))
    _ = visit.apply_to(edit machine)
    broken = rule_broken_by(before, state => {
      state.machines.put("a", machine)
      state.visits.insert(("a", 2), visit)
    })

    expect broken.contains("seal")
  }
}

test "the rules refuse a bag that no new visit sealed" {
  before = with_counted_bag()
  for seq in [1, 2] {
    stray = Bag.new("S2", "a", seq, expected: 0)
    expect rule_broken_by(before, state => state.bags.insert("S2", stray)).contains("a new bag")
  }

  broken = rule_broken_by(before, state => {
    _ = state.add_visit("a", submission(2, "S2"))
    _ = state.settle_bag("S2", 0, "never counted")
  })

  expect broken.contains("a new bag")
}

test "the rules refuse to delete a bag, drop its count or change it once it's closed" {
  before = with_counted_bag()
  expect rule_broken_by(before, state => { _ = state.settle_bag("S1", 0, "lost") }) == "none"
  expect rule_broken_by(before, state => state.bags.remove("S1")).contains("a bag keeps")
  uncounted = Bag.new("S1", "a", 1, expected: 100)
  expect rule_broken_by(before, state => state.bags.put("S1", uncounted)).contains("a bag keeps")

  var closed = with_counted_bag(), other = with_counted_bag()
  _ = closed.settle_bag("S1", 0, "lost")
  resettled = other.settle_bag("S1", 100, "found")
  expect rule_broken_by(closed, state => state.bags.put("S1", resettled)).contains("a bag keeps")
}

test "the rules refuse cash that changes bags without a correction" {
  broken = rule_broken_by(with_visits(["S1", "S2"]), state => {
    var cash = Cash {}
    state.add_to_first_bag(edit cash, "a", 1, 30)
    state.add_to_first_bag(edit cash, "a", 2, -30)
  })

  expect broken.contains("a bag is only corrected")
}

// Returns the rule that's broken by judging a count against `tolerance`, where the machine's is 200
// and the bag expects 100.
fn rule_broken_by_count(total: CoinNumber, tolerance: Tolerance) -> Text {
  var before = State {}
  _ = before.add_machine("a", Setup { ..setup_for("dan"), tolerance: 200 }, true)
  _ = before.add_visit("a", submission(1, "S1"))
  var bag = before.bag("S1")
  bag.count(tolerance, "cat", [Pile { value: 1, number: total }])
  rule_broken_by(before, state => state.replace_open_bag("S1", bag))
}

test "the rules refuse a count that's judged against another tolerance" {
  expect rule_broken_by_count(300, 200) == "none" and rule_broken_by_count(301, 200) == "none"
  expect rule_broken_by_count(300, 100).contains("its machine's tolerance")
  expect rule_broken_by_count(301, 201).contains("its machine's tolerance")
}

test "the rules refuse totals that balance but don't match the bags" {
  before = with_counted_bag()
  var written_off = before.machine("a")
  written_off.cash.close_bag(expected: 100, accepted: 0)
  broken = rule_broken_by(before, state => state.machines.put("a", written_off))
  expect broken.contains("sum of its open bags")
}
