fn stake(money: Cents, credit: Cents = 0, spare_time: Cents = 0) -> Stake {
  Stake { money, credit, capacity: money + credit + spare_time }
}

test "someone who can spare twice as much pays twice as much" {
  expect split(300, [stake(1000), stake(500)]) == [200, 100]
}

test "time that's given counts in place of cash" {
  expect split(300, [stake(500, credit: 100), stake(500, spare_time: 100)]) == [100, 200]
}

test "someone whose time is over their share pays nothing, and isn't paid" {
  expect split(100, [stake(100, credit: 900), stake(1000)]) == [0, 100]
}

test "what's beyond one sibling's offer falls to the others" {
  expect split(600, [stake(50, spare_time: 950), stake(1000)]) == [50, 550]
}

test "odd cents go to those who are listed first" {
  expect split(101, [stake(500), stake(500), stake(500)]) == [34, 34, 33]
}

test "nothing, and everything" {
  expect split(0, []).is_empty()
  expect split(0, [stake(0), stake(5)]) == [0, 0]
  expect split(full_level + 1, [stake(full_level), stake(0), stake(1)]) == [full_level, 0, 1]
}
