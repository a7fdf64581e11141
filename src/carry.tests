import ./household { Carried }

fn share(time_credit: Money, capacity: Money, carried: Carried = 0) -> Share {
  Share { name: "Someone", cash: 0, hours: 0, time_credit, capacity, carried }
}

test "odd cents of the fair parts fall as they do for cash" {
  expect forward([share(1.01, 5), share(0, 5), share(0, 5)]) == [0.67, -0.34, -0.33]
  expect forward([share(400, 600), share(0, 1200)]) == [266.67, -266.67]
}

test "a burden may be many times all that was offered" {
  expect forward([share(0, 0.01), share(744_000_000_000, 0.02)])
    == [-248_000_000_000, 248_000_000_000]
  expect forward([share(10.01, 1), share(0, 1)]) == [5, -5]
}

test "someone who offered nothing has no fair part" {
  expect forward([share(40, 0, carried: 5), share(0, 10, carried: -5)]) == [45, -45]
}

test "if the offers are worth nothing, everyone carries out what they carried in" {
  expect forward([share(40, 0, carried: 5), share(0, 0, carried: -5)]) == [5, -5]
  expect forward([]).is_empty()
}
