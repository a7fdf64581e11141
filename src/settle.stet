// Finds the payments that clear what a group of people owe each other.

// People are numbered by their place in the list of debts.
pub data Transfer { from: Size, to: Size, cents: Size }

// What a person sends, less what they receive.
pub spec fn net_sent(transfers: [Transfer], person: Int) -> Int {
  transfers.sum(t => if t.from == person { t.cents } else { 0 })
    - transfers.sum(t => if t.to == person { t.cents } else { 0 })
}

// A debt is in cents, and is negative for someone who is owed. Each transfer clears at least one
// person, so there are fewer transfers than people.
pub fn transfers_for(debts: [Int]) -> List<Transfer> {
  require debts.sum() == 0
  claim every person in 0..debts.size { net_sent(result, person) == debts[person] }

  // Money only goes from someone who owes to someone who is owed, so nobody passes any on.
  claim every t in result {
    t.cents > 0 and t.from < debts.size and t.to < debts.size and debts[t.to] < 0 < debts[t.from]
  }

  var transfers = List<Transfer>(), left = copy debts
  loop {
    invariant left.size == debts.size and left.sum() == 0
    invariant every i in 0..debts.size { net_sent(transfers, i) + left[i] == debts[i] }
    invariant every i in 0..debts.size { min(debts[i], 0) <= left[i] <= max(debts[i], 0) }

    from = left.find_max_by(debt => debt) else break
    to = left.find_min_by(debt => debt) else break
    if left[from] <= 0 or left[to] >= 0 { break }

    cents = min(left[from], -left[to])
    transfers.push(Transfer { from, to, cents })
    left[from] -= cents
    left[to] += cents
  }

  transfers
}
