import ./samples { bill, march, march_record }

test "a record is read from JSON, and its lists are optional" {
  actual = read(march_record)
  expect actual.paid[3] == Paid { need: "Shopping", by: "Ben", amount: 70 }
  expect actual.done == [Done { need: "Shopping", by: "Ann", times: 3 }]
  expect actual.sent == [Sent { from: "Ben", to: "Mom", amount: 300 }]
  expect read(`{"month": "2027-03"}`) == Record { month: march().month }
  expect actual.check_entries(march()) succeeds
}

test "a number that's out of range, or a missing or unknown field, is refused with its place" {
  (good, bad, path) = each(
    ("900", "-1", "paid[0].amount"),
    ("900", "900.001", "paid[0].amount"),
    ("900", "1000000000.01", "paid[0].amount"),
    (`, "amount": 900`, "", "paid[0].amount"),
    (`"Ben", "amount": 70`, `"Ben", "amount": 70, "times": 745`, "paid[3].times"),
    (`"Ben", "amount": 70`, `"Ben", "amount": 70, "hours": 1`, "paid[3].hours"),
    (`"times": 3`, `"times": -1`, "done[0].times"),
    (`"times": 3`, `"times": 1.5`, "done[0].times"),
    (`"times": 3`, `"hours": 744.01`, "done[0].hours"),
    (`"times": 3`, `"amount": 3`, "done[0].amount"),
    ("300", "-300", "sent[0].amount"),
    (`"sent"`, `"sends"`, "sends"),
    (`"sent"`, `"repay": -1, "sent"`, "repay"),
    (`"sent"`, `"repay": 0.001, "sent"`, "repay"),
    (`"sent"`, `"repay": 1000000000.01, "sent"`, "repay"),
  )

  _ = read(march_record.replace(good, bad)) catch e {
    expect e.path == path
    return
  }

  panic("{bad} was accepted")
}

fn refusal(source: [u8], home: Household = march()) -> Text {
  actual = read(source)
  actual.check_entries(home) catch e { return "{e}" }
  "accepted"
}

test "an entry that doesn't fit the household is refused, with what to correct" {
  (good, bad, message) = each(
    ("2027-03", "2027-04", "the record is for 2027-04, but the household is for 2027-03"),
    ("Rent", "rent", "paid[0] is for rent, which isn't a need in the household"),
    (
      `"Shopping", "by": "Ann"`,
      `"Walk", "by": "Ann"`,
      "done[0] is for Walk, which isn't a need in the household",
    ),
    (`"by": "Ben"`, `"by": "Bo"`, "paid[3] names Bo, who isn't the parent or a sibling"),
    (`"from": "Ben"`, `"from": "Bo"`, "sent[0] names Bo, who isn't the parent or a sibling"),
    (`"to": "Mom"`, `"to": "mom"`, "sent[0] names mom, who isn't the parent or a sibling"),
    (`"to": "Mom"`, `"to": "Ben"`, "sent[0] is both from and to Ben"),
    (`"Ann", "times"`, `"Mom", "times"`, "done[0] is by Mom, who isn't a sibling"),
    ("900", `900, "times": 1`, "paid[0] can't have times, since Rent is a bill"),
    (
      `"Shopping", "by": "Ann"`,
      `"Cable", "by": "Ann"`,
      "done[0] is for Cable, which is a bill, so list it under paid",
    ),
  )

  expect refusal(march_record.replace(good, bad)) == message
}

test "two needs may share a name, unless an entry uses it" {
  expect refusal(march_record, Household {
    ..march(),
    optional: [bill("Cable", 1), bill("Cable", 2)],
  }) == "accepted"

  expect refusal(march_record, Household { ..march(), optional: [bill("Pills", 1)] })
    == "paid[1] is for Pills, but more than one need has that name, so rename one"
}
