import ./household { Hours, Times }
import ./outcome { Spending }
import ./record { Done, Mistake, Paid, Sent }
import ./samples { bill, carrying, march, march_record, sibling, task, three_siblings, visits }

fn recorded(paid: List<Paid> = [], done: List<Done> = [], sent: List<Sent> = []) -> Record {
  Record { month: march().month, paid, done, sent }
}

fn Statement.cash(self) -> List<Money> { [@parent_cash] + @shares.map(share => share.cash) }

fn Statement.hours(self) -> List<Hours> { @shares.map(share => Hours(share.hours)) }

fn Statement.settling(self) -> List<Text> {
  @payments.map(payment => "{payment.from} pays {payment.to} {payment.amount}")
}

fn Statement.missing(self) -> List<Text> {
  @uncovered().map(row => "{row.need.name()} x{row.uncovered}")
}

test "a month is closed with what was really paid, done and sent" {
  closed = close(march(), record.read(march_record))
  expect closed.cash() == [500, 120, 480] and closed.hours() == [6, 0]
  expect closed.settling() == ["Ben pays Mom 100.00", "Ben pays Ann 10.00"]
  expect closed.coverage[1].spending == [Spending { by: "Ann", amount: 130 }]
  expect closed.coverage[2].turns == [3, 0] and closed.coverage[2].paid == 1
  expect closed.missing() == ["Cable x1"]
  expect closed.carried_out == [0, 0]
}

test "hours beyond the offer all earn credit" {
  closed =
    close(march(), record.read(march_record.replace(`"times": 3`, `"times": 3, "hours": 24`)))
  expect closed.cash() == [500, 0, 600] and closed.hours() == [24, 0]
  expect closed.settling() == ["Ben pays Ann 130.00", "Ben pays Mom 100.00"]
  expect closed.carried_out == [120, -120]
}

test "what's carried in steers the cash" {
  expect close(carrying(march(), [50, -50]), record.read(march_record)).cash() == [500, 70, 530]
  expect close(carrying(march(), [200, -200]), record.read(march_record)).cash() == [500, 0, 600]
  expect close(
    carrying(march(), [50, -49.99]),
    record.read(march_record),
  ) fails household.Mistake.unbalanced_carry(0.01)
}

test "what cash can't even out is carried on" {
  actual = record.read(march_record)
  expect close(carrying(march(), [50, -50]), actual).carried_out == [0, 0]
  expect close(carrying(march(), [200, -200]), actual).carried_out == [80, -80]
  expect close(carrying(march(), [200, -200]), recorded()).carried_out == [200, -200]
  expect close(march(), recorded([Paid { need: "Rent", by: "Mom", amount: 1700 }])).carried_out
    == [-200, 200]
}

test "someone who sent too much is repaid, and what has no entry is uncovered" {
  closed = close(
    march(),
    recorded([Paid { need: "Rent", by: "Mom", amount: 900 }], sent: [
      Sent { from: "Ben", to: "Mom", amount: 450 },
    ]),
  )

  expect closed.cash() == [500, 133.33, 266.67]
  expect closed.settling() == ["Ann pays Ben 133.33", "Mom pays Ben 50.00"]
  expect closed.missing() == ["Pills x1", "Shopping x4", "Cable x1"]
  expect closed.carried_out == [0, 0]
}

test "all that was offered may be paid, and not a cent more" {
  expect close(march(), recorded([Paid { need: "Rent", by: "Mom", amount: 1700 }])).cash()
    == [500, 200, 1000]
  expect close(
    march(),
    recorded([Paid { need: "Rent", by: "Mom", amount: 1700.01 }]),
  ) fails Mistake.overspent(0.01)
}

test "a task can't be done and hired more often than it comes up" {
  expect close(
    march(),
    record.read(march_record.replace(`"times": 3`, `"times": 4`)),
  ) fails Mistake.too_many_times("Shopping", 5, 4)
  expect close(
    march(),
    recorded(done: List.filled(2, Done { need: "Shopping", by: "Ben", times: 744 })),
  ) fails Mistake.too_many_times("Shopping", 1488, 4)
}

test "a sibling's hours add up to 744 at most, whether they're given or counted" {
  long = Done { need: "Shopping", by: "Ann", hours: 742 }
  usual = Done { need: "Shopping", by: "Ann" }
  expect close(march(), recorded(done: [long, usual, Done { ..long, by: "Ben" }])).hours()
    == [744, 742]
  expect close(
    march(),
    recorded(done: [Done { ..long, hours: 742.01 }, usual]),
  ) fails Mistake.too_many_hours("Ann", 744.01)
}

test "a record may go against only, paid_by, and a price or the lack of one" {
  taxes = task("Taxes", 2, 2, only: ["Ann"])
  call = task("Call", 0.25, remote: true)
  closed = close(
    Household { ..march(), essential: [bill("Gas", 80, paid_by: "Ann"), taxes, call] },
    recorded(
      [Paid { need: "Gas", by: "Ben", amount: 5 }, Paid { need: "Taxes", by: "Ben", amount: 75 }],
      [Done { need: "Taxes", by: "Ben" }, Done { need: "Call", by: "Ben" }],
    ),
  )

  expect closed.hours() == [0, 4.25] and closed.missing() == ["Cable x1"]
  expect closed.settling() == ["Mom pays Ben 80.00"]
}

test "an entry for no occasions still counts its money or hours" {
  fee = close(march(), recorded([Paid { need: "Shopping", by: "Mom", amount: 15, times: 0 }]))
  expect fee.cash() == [15, 0, 0] and fee.coverage[2].uncovered == 4

  trip = close(march(), recorded(done: [Done { need: "Shopping", by: "Ben", times: 0, hours: 2 }]))
  expect trip.hours() == [0, 2] and trip.coverage[2].uncovered == 4
}

test "hours and money on one task take an occasion of each kind, unless either adds up to zero" {
  paid = Paid { need: "Shopping", by: "Mom", amount: 0.01, times: 1 }
  done = Done { need: "Shopping", by: "Ben", hours: 0.01 }
  expect close(march(), recorded([paid], [done])) succeeds

  (hired, made) = each((Times(0), Times(0)), (Times(0), Times(1)), (Times(1), Times(0)))
  odd_paid = Paid { ..paid, times: hired }
  odd_done = Done { ..done, times: made }
  expect close(march(), recorded([odd_paid], [odd_done])) fails Mistake.time_and_cash("Shopping")
  expect close(march(), recorded([Paid { ..odd_paid, amount: 0 }], [odd_done])) succeeds
  expect close(march(), recorded([odd_paid], [Done { ..odd_done, hours: 0 }])) succeeds
  expect close(march(), recorded([odd_paid, paid], [odd_done, done])) succeeds
}

fn Statement.repaying(self) -> List<Text> {
  @repayments.map(payment => "{payment.from} repays {payment.to} {payment.amount}")
}

test "a sibling who is behind repays it all, if the record allows that much" {
  unpaid = close(three_siblings(), visits(18, limit: 0))
  expect unpaid.repayments.is_empty() and unpaid.carried_out == [160, 40, -200]

  closed = close(three_siblings(), visits(18, limit: 1000))
  expect closed.repaying() == ["Cy repays Ann 160.00", "Cy repays Ben 40.00"]
  expect closed.carried_out == [0, 0, 0] and closed.payments.is_empty()
}

test "a part is shared by how far ahead each sibling is" {
  closed = close(three_siblings(), visits(18, limit: 100))
  expect closed.repaying() == ["Cy repays Ann 80.00", "Cy repays Ben 20.00"]
  expect closed.carried_out == [80, 20, -100]
}

test "a repayment's odd cent goes to whoever is listed first" {
  closed = close(three_siblings(), visits(15, limit: 100.01))
  expect closed.repaying() == ["Cy repays Ann 50.01", "Cy repays Ben 50.00"]
  expect closed.carried_out == [49.99, 50, -99.99]
}

test "each sibling who is behind repays up to the limit" {
  closed = close(three_siblings(), visits(30, limit: 150))
  expect closed.repaying() == ["Ben repays Ann 150.00", "Cy repays Ann 150.00"]
  expect closed.carried_out == [100, -50, -50]
}

test "what was carried in is repaid too" {
  closed = close(carrying(three_siblings(), [-300, 0, 300]), visits(18, limit: 1000))
  expect closed.repaying() == ["Ann repays Ben 40.00", "Ann repays Cy 100.00"]
  expect closed.carried_out == [0, 0, 0]
}

test "repayments come on top of the settling payments" {
  closed = close(three_siblings(parent_money: 840), visits(18, limit: 1000))
  expect closed.cash() == [840, 0, 0, 60] and closed.settling() == ["Cy pays Mom 60.00"]
  expect closed.repaying() == ["Cy repays Ann 140.00", "Cy repays Ben 20.00"]
  expect closed.carried_out == [0, 0, 0]
}

test "nothing is repaid if the bills have evened things out" {
  closed = close(three_siblings(parent_money: 300), visits(18, limit: 1000))
  expect closed.cash() == [300, 40, 160, 400]
  expect closed.repayments.is_empty() and closed.carried_out == [0, 0, 0]
}

test "a contribution and repayments together stay within the money that was offered" {
  // Cy is 560.00 behind after contributing 60.00, and has 340.00 left.
  home = carrying(three_siblings(parent_money: 840), [400, 0, -400])
  closed = close(home, visits(18, limit: 1000))
  expect closed.cash() == [840, 0, 0, 60]
  expect closed.repaying() == ["Cy repays Ann 327.86", "Cy repays Ben 12.14"]
  expect closed.carried_out == [212.14, 7.86, -220]

  // Money that Cy advanced comes back in the settling payments, so it uses none of the offer.
  advanced = Record { ..visits(18, 1000), paid: [Paid { need: "Rent", by: "Cy", amount: 900 }] }
  expect close(home, advanced).repayments == closed.repayments
}

test "someone who offered no money repays nothing, but can be repaid" {
  var home = three_siblings()
  home.siblings = [sibling("Ann", 0, 0), sibling("Ben", 400, 10), sibling("Cy", 0, 30)]
  closed = close(home, visits(30, limit: 1000))
  expect closed.repaying() == ["Ben repays Ann 300.00"] and closed.carried_out == [300, 0, -300]
}

test "repaying changes nothing else in a statement" (by_ann: u8, parent_money: u16, cents: u16) {
  home = three_siblings(Money.units(Int(parent_money) * 2))
  unpaid = close(home, visits(Int(by_ann) % 31, limit: 0))
  closed = close(home, visits(Int(by_ann) % 31, limit: Money.units(cents)))
  expect Statement { ..closed, repayments: [], carried_out: unpaid.carried_out } == unpaid
}
