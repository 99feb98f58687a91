// The coins that a counter finds in a bag (R8).

pub type CoinValue = Int where it is 1 | 2 | 5 | 10 | 20 | 25 | 50 | 100 | 200
pub type CoinNumber = Int where 0 <= it <= 100_000

pub data Pile { value: CoinValue, number: CoinNumber }

// A pile for each value that was submitted, in that order.
pub type Coins = List<Pile> where it.size <= 9

pub fn total(coins: Coins) -> Int { coins.sum(pile => pile.value * pile.number) }

expect total([]) == 0
expect total([Pile { value: 25, number: 3 }, Pile { value: 200, number: 100_000 }]) == 20_000_075
