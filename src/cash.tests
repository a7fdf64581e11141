fn stake(money: Cents, credit: Cents = 0, spare_time: Cents = 0) -> Stake {
  Stake { money, credit, capacity: money + credit + spare_time }
}

test "someone who can spare twice as much pays twice as much" {
  expect split(300, [stake(1000), stake(500)]) == [200, 100]
}

test "time that's given counts in place of cash" {
  expect split(300, [stake(500, credit: 100), stake(500, spare_time: 100)]) == [100, 200]
}

test "someone whose time is over their share pays nothing, and isn't paid" {
  expect split(100, [stake(100, credit: 900), stake(1000)]) == [0, 100]
}

test "what's beyond one sibling's offer falls to the others" {
  expect split(600, [stake(50, spare_time: 950), stake(1000)]) == [50, 550]
}

test "odd cents go to those who are listed first" {
  expect split(101, [stake(500), stake(500), stake(500)]) == [34, 34, 33]
}

test "nothing, and everything" {
  expect split(0, []).is_empty()
  expect split(0, [stake(0), stake(5)]) == [0, 0]
  expect split(full_level + 1, [stake(full_level), stake(0), stake(1)]) == [full_level, 0, 1]
}

fn uneven(money: Cents, credit: Credit, capacity: Cents) -> Stake {
  Stake { money, credit, capacity }
}

test "loads are evened out below zero, and above 100%" {
  expect split(100, [uneven(500, -900, 500), uneven(500, -860, 500), stake(500)]) == [70, 30, 0]
  expect split(600, [uneven(500, 900, 500), uneven(500, 860, 500), stake(500)]) == [30, 70, 500]
  expect split(1, [uneven(9, -50, 9), uneven(9, -50, 9)]) == [1, 0]
}

test "the furthest loads are split beside the largest capacity" {
  stakes = [
    uneven(1, full_level, 1),
    stake(full_level),
    uneven(1, -full_level, 1),
    uneven(0, -5, 0),
  ]
  expect split(0, stakes) == [0, 0, 0, 0]
  expect split(1, stakes) == [0, 0, 1, 0]
  expect split(full_level + 1, stakes) == [0, full_level, 1, 0]
  expect split(full_level + 2, stakes) == [1, full_level, 1, 0]
}

test "each cent goes to whoever it leaves with the lightest load" (
  people: List<(u8, i16, u8)>,
  n: u16,
) {
  stakes =
    people.first_items(5).map(((money, credit, time)) => uneven(money, credit, Int(money) + time))
  total = Int(n) % (stakes.sum(one => one.money) + 1)
  var paid = List.filled(stakes.size, Cents(0))
  for _ in 0..total {
    next = List
        .filled_by(stakes.size, at => at)
        .filter(at => paid[at] < stakes[at].money)
        .min_by(at => F64(paid[at] + 1 + stakes[at].credit) / F64(stakes[at].capacity))
      else panic("someone has money left")
    paid[next] += 1
  }

  expect split(total, stakes) == paid
}
