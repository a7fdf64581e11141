// Splits a sum among siblings so that their loads are as even as cash can make them. A sibling's
// load is their cash plus their credit, as a fraction of their capacity. It may be negative, or
// above 1.

// A level is a load, counted in steps of 1/full_level. No capacity is larger than this, so one step
// never moves anyone by more than a cent.
const level_bits = 47
const full_level = 1 << level_bits

pub type Cents = Int where 0 <= it <= full_level
pub type Credit = Int where -full_level <= it <= full_level

// The furthest load from zero is the largest credit on a capacity of one cent.
const max_level: i128 = 1 << 96

type Level = i128 where -max_level <= it <= max_level

pub data Stake {
  money: Cents,     // The most cash that they offered.
  credit: Credit,   // What counts toward their load before any cash.
  capacity: Cents,  // The value of all the money and time that they offered.
} where money <= capacity

// Whether `payer` carries no heavier a load than `other`, give or take a cent each.
pub spec fn is_no_heavier(payer: Stake, paid: Int, other: Stake, other_paid: Int) -> Bool {
  (paid + payer.credit - 1) * other.capacity <= (other_paid + other.credit + 1) * payer.capacity
}

// Returns the cash that each sibling pays.
pub fn split(total: Int, stakes: [Stake]) -> List<Cents> {
  require 0 <= total <= stakes.sum(stake => stake.money)
  claim result.size == stakes.size
  claim result.sum() == total
  claim every i in 0..stakes.size { result[i] <= stakes[i].money }
  claim every i in 0..stakes.size {
    every j in 0..stakes.size {
      if result[i] > 0 and result[j] < stakes[j].money {
        is_no_heavier(stakes[i], result[i], stakes[j], result[j])
      }
    }
  }

  level = level_for(total, stakes)

  // The cents that lie between this level and the next go to the siblings who are listed first.
  var shares = List<Cents>(), left = total - total_at(level, stakes)
  for at, stake in stakes {
    invariant shares.size == at
    invariant shares.sum() + left + stakes[at..].sum(s => s.cash_at(level)) == total
    invariant 0
      <= left
      <= stakes[at..].sum(s => s.cash_at(level + 1)) - stakes[at..].sum(s => s.cash_at(level))
    invariant every i in 0..at {
      stakes[i].cash_at(level) <= shares[i] <= stakes[i].cash_at(level + 1)
    }

    proof rises_in_all(level, stakes[at + 1..])
    least = stake.cash_at(level)
    extra = min(left, stake.cash_at(level + 1) - least)
    shares.push(least + extra)
    left -= extra
  }

  // Everyone ends up within a cent of the same level, which is why any two loads are even.
  prove every i in 0..stakes.size { stakes[i].is_at(level, shares[i]) }

  prove every i in 0..stakes.size {
    every j in 0..stakes.size {
      if shares[i] > 0 and shares[j] < stakes[j].money {
        is_no_heavier(stakes[i], shares[i], stakes[j], shares[j])
      }
    }
  } by {
    same_level(level, stakes[i], shares[i], stakes[j], shares[j])
  }

  shares
}

// The cash that brings this sibling's load up to `level`, as far as their offer allows.
fn Stake.cash_at(self, level: Level) -> Cents {
  if 0 <= level <= full_level {  // This usual case needs less arithmetic.
    burden = Int(i128(Int(level)) * @capacity / full_level)
    return (burden - @credit).clamp(0, @money)
  }

  Int((part_of(@capacity, level) - @credit).clamp(0, @money))
}

// Rounds down. Whole loads are taken separately, since `level * capacity` may not fit in an i128.
fn part_of(capacity: Cents, level: Level) -> i128 {
  claim result * full_level <= level * capacity < (result + 1) * full_level

  whole = Int(level >> level_bits)
  steps = Cents(level - i128(whole) * full_level)
  i128(whole) * capacity + i128(steps) * capacity / full_level
}

fn total_at(level: Level, stakes: [Stake]) -> Int { stakes.sum(stake => stake.cash_at(level)) }

// Finds a level that raises no more than `total`, where the next one raises no less.
fn level_for(total: Int, stakes: [Stake]) -> Level {
  require 0 <= total <= stakes.sum(stake => stake.money)
  claim result < max_level
  claim stakes.sum(s => s.cash_at(result)) <= total <= stakes.sum(s => s.cash_at(result + 1))

  // Most loads are between 0 and 1, so the search only starts wider if it has to.
  var low: Level = 0, high: Level = full_level
  while total_at(low, stakes) > total { low = 2 * low - full_level }
  while total_at(high, stakes) < total { high *= 2 }

  while high - low > 1 {
    invariant low < high
    invariant stakes.sum(s => s.cash_at(low)) <= total <= stakes.sum(s => s.cash_at(high))

    middle = (low + high) / 2
    raised = total_at(middle, stakes)
    if raised == total { return middle }
    if raised < total { low = middle } else { high = middle }
  }

  low
}

// Whether paying this much leaves a sibling within a cent of `level`, or as near as they can get.
spec fn Stake.is_at(self, level: Int, paid: Int) -> Bool {
  (paid <= 0 or (paid + @credit - 1) * full_level <= level * @capacity)
    and (paid >= @money or level * @capacity <= (paid + @credit + 1) * full_level)
}

proof fn same_level(level: Level, payer: Stake, paid: Int, other: Stake, other_paid: Int) {
  require payer.is_at(level, paid), other.is_at(level, other_paid)
  claim if paid > 0 and other_paid < other.money { is_no_heavier(payer, paid, other, other_paid) }
}

proof fn rises_in_all(level: Level, stakes: [Stake]) {
  require level < max_level
  claim stakes.sum(s => s.cash_at(level)) <= stakes.sum(s => s.cash_at(level + 1))
}
