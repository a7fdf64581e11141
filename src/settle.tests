// The people are named "0", "1" and so on.
fn debts_of(amounts: [Money]) -> List<Debt> {
  List.filled_by(amounts.size, at => Debt { name: "{at}", owes: amounts[at] })
}

test "the largest debt goes to whoever is owed the most" {
  expect payments_for(debts_of([30, -100, 90, -20])) == [
    Payment { from: "2", to: "1", amount: 90 },
    Payment { from: "0", to: "3", amount: 20 },
    Payment { from: "0", to: "1", amount: 10 },
  ]
}

test "nobody pays when nobody owes" {
  expect payments_for([]).is_empty()
  expect payments_for(debts_of([0, 0])).is_empty()
}

test "there are fewer payments than people" (others: List<i16>) {
  var amounts = others.map(cents => Money.units(cents))
  amounts.push(-amounts.sum())
  expect payments_for(debts_of(amounts)).size < amounts.size
}
