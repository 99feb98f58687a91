// A sealed bag of cash, and how it's counted and settled (R9 and R10).
import server/store
import ./coins { Coins }
import ./refusals { Refusal }
import ./values { Amount, Id, Note, Tolerance }

pub type BagState = sealed | recount | disputed | balanced | settled

pub data Count { counter: Text, coins: Coins }

pub type Bag {
  pub readonly seal: Id,
  pub readonly machine: Text,
  pub readonly seq: Int,  // the visit that sealed it
  pub readonly expected: Size,
  pub readonly state: BagState = :sealed,
  pub readonly counts: List<Count> = [],  // oldest first
  pub readonly accepted: Size? = none,
  pub readonly note: Note? = none,
}
  claim (@accepted is not none) == (@state is :balanced | :settled)
  claim (@note is not none) == (@state is :settled)

  // A bag has at most two counts, by two different counters.
  claim match @state {
    :sealed => @counts.size == 0
    :recount => @counts.size == 1
    :disputed | :balanced | :settled => @counts.size <= 2
  }
  claim if @counts.size == 2 { @counts[0].counter != @counts[1].counter }

pub Bag is store.Row

pub fn Bag.new(seal: Id, machine: Str, seq: Int, expected: Size) -> Bag {
  Bag { seal, machine, seq, expected }
}

pub fn Bag.is_closed(self) -> Bool { @state is :balanced | :settled }

pub fn Bag.variance(self) -> Int? { @accepted.map(accepted => accepted - @expected) }

fn Bag.is_counted_by(self, counter: Str) -> Bool { @counts.any(count => count.counter == counter) }

// Whether this counter may see all of the bag, and not just its seal and state (R12).
pub fn Bag.shows_all_to(self, counter: Str) -> Bool { @is_closed() and @is_counted_by(counter) }

// The count function of P3. It fails if the count is refused, and otherwise edits the bag.
pub fn Bag.count(edit self, tolerance: Tolerance, counter: Str, counted: Coins) {
  spec was = old self
  spec is_countable = was.state is :sealed | :recount
  spec is_repeat = any count in was.counts { count.counter == counter }
  spec total = counted.sum(pile => pile.value * pile.number)

  claim never panics
  claim succeeds == (is_countable and not is_repeat)
  claim if not is_countable {
    fails Refusal.wrong_state
  } else {
    succeeds or fails Refusal.already_counted
  }

  claim if fails { identical(self, was) }
  claim if succeeds {
    if -tolerance <= total - was.expected <= tolerance {
      @state == :balanced and @accepted == total
    } else {
      @state == if was.state == :sealed { BagState.recount } else { BagState.disputed }
    }
  }

  // Counting never rewrites an earlier count, or what the bag should hold.
  claim if succeeds { @counts == was.counts + [Count { counter, coins: counted }] }
  claim @expected == was.expected

  if @state is not :sealed | :recount { fail Refusal.wrong_state }
  if @is_counted_by(counter) { fail Refusal.already_counted }

  @counts.push(Count { counter, coins: counted })
  cents = coins.total(counted)
  if (cents - @expected).abs() <= tolerance {
    @state = :balanced
    @accepted = cents
  } else {
    @state = if @state == :sealed { :recount } else { :disputed }
  }
}

pub fn Bag.settle(edit self, amount: Amount, note: Note) {
  claim fails == ((old @state) is :balanced | :settled)
  claim if fails { identical(self, old self) }
  claim if succeeds { @state == :settled and @accepted == amount and @note == note }

  if @is_closed() { fail Refusal.wrong_state }
  @state = :settled
  @accepted = amount
  @note = note
}

// Follows a correction of the cash that was metered for this bag (R14 and R15).
pub fn Bag.move_expected(edit self, cents: Int) {
  claim fails == ((old @state) is :balanced | :settled)
  claim if succeeds { @expected == old @expected + cents }

  if @is_closed() { fail Refusal.bag_closed }
  @expected += cents
}
