test "the largest debt goes to whoever is owed the most" {
  expect transfers_for([30, -100, 90, -20]) == [
    Transfer { from: 2, to: 1, cents: 90 },
    Transfer { from: 0, to: 3, cents: 20 },
    Transfer { from: 0, to: 1, cents: 10 },
  ]
}

test "nobody pays when nobody owes" {
  expect transfers_for([]).is_empty()
  expect transfers_for([0, 0]).is_empty()
}

test "there are fewer transfers than people" (others: List<i16>) {
  var debts = others.map(debt => Int(debt))
  debts.push(-debts.sum())
  expect transfers_for(debts).size < debts.size
}
