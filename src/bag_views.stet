// What each caller sees of a bag (R12). A Bag has no JSON of its own, so answers go through here.
import json { Json }
import ./bags { Bag, BagState, Count }
import ./coins

pub data CountView { counter: Text, coins: Map<Text, Int>, total: Int }

pub data BagView {
  seal: Text,
  state: BagState,
  machine: Text? = none,
  seq: Int? = none,
  expected: Int? = none,
  counts: List<CountView>? = none,
  accepted: Int? = none,
  variance: Int? = none,
  note: Text? = none,
}

pub BagView is Json { writes_null = true }

// All of a bag, as a manager sees it.
pub fn whole(bag: Bag) -> BagView {
  claim result.seal == bag.seal and result.state == bag.state
  claim result.machine == bag.machine and result.seq == bag.seq and result.expected == bag.expected
  claim result.counts is some(counts)
    and counts.size == bag.counts.size
    and every at, count in bag.counts {
      counts[at].counter == count.counter
        and counts[at].total == count.coins.sum(pile => pile.value * pile.number)
    }

  claim result.accepted == bag.accepted and result.note == bag.note
  claim if bag.accepted is some(accepted) {
    result.variance is some(variance) and variance == accepted - bag.expected
  } else {
    result.variance is none
  }

  BagView {
    seal: bag.seal,
    state: bag.state,
    machine: bag.machine,
    seq: bag.seq,
    expected: bag.expected,
    counts: bag.counts.map(count => count_view(count)),
    accepted: bag.accepted,
    variance: bag.variance(),
    note: bag.note,
  }
}

fn count_view(count: Count) -> CountView {
  CountView {
    counter: count.counter,
    coins: Map.of(count.coins, pile => ("{pile.value}", Int(pile.number))),
    total: coins.total(count.coins),
  }
}

// R12 for the claims. It's kept apart from `Bag.shows_all_to`, so that one slip can't change both.
pub spec fn is_revealed_to(bag: Bag, counter: Str) -> Bool {
  bag.state is :balanced | :settled and any count in bag.counts { count.counter == counter }
}

// The view function of P4.
pub fn for_counter(bag: Bag, counter: Str) -> BagView {
  claim if is_revealed_to(bag, counter) {
    identical(result, whole(bag))
  } else {
    identical(result, BagView { seal: bag.seal, state: bag.state })
  }

  if bag.shows_all_to(counter) { return whole(bag) }
  BagView { seal: bag.seal, state: bag.state }
}

// While a bag can still be counted, no counter can tell it from one that should hold another
// amount.
pub proof fn counting_is_blind(one: Bag, other: Bag, counter: Str) {
  require one.seal == other.seal, one.state == other.state, one.state is :sealed | :recount
  claim identical(for_counter(one, counter), for_counter(other, counter))
}
