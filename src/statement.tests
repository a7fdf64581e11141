import ./household { Hours, Need, Task }
import ./outcome { Spending }
import ./record { Done, Paid, Sent }
import ./samples { bill, carrying, march, march_record, task }

fn recorded(paid: List<Paid> = [], done: List<Done> = [], sent: List<Sent> = []) -> Record {
  Record { month: march().month, paid, done, sent }
}

fn Statement.cash(self) -> List<Money> { [@parent_cash] + @shares.map(share => share.cash) }

fn Statement.hours(self) -> List<Hours> { @shares.map(share => Hours(share.hours)) }

fn Statement.settling(self) -> List<Text> {
  @payments.map(payment => "{payment.from} pays {payment.to} {payment.amount}")
}

fn Statement.missing(self) -> List<Text> {
  @uncovered().map(row => "{row.need.name()} x{row.uncovered}")
}

test "a month is closed with what was really paid, done and sent" {
  closed = close(march(), record.read(march_record))
  expect closed.cash() == [500, 120, 480] and closed.hours() == [6, 0]
  expect closed.settling() == ["Ben pays Mom 100.00", "Ben pays Ann 10.00"]
  expect closed.coverage[1].spending == [Spending { by: "Ann", amount: 130 }]
  expect closed.coverage[2].turns == [3, 0] and closed.coverage[2].paid == 1
  expect closed.missing() == ["Cable x1"]
  expect closed.carried_out == [0, 0]
}

test "hours beyond the offer all earn credit" {
  closed =
    close(march(), record.read(march_record.replace(`"times": 3`, `"times": 3, "hours": 24`)))
  expect closed.cash() == [500, 0, 600] and closed.hours() == [24, 0]
  expect closed.settling() == ["Ben pays Ann 130.00", "Ben pays Mom 100.00"]
  expect closed.carried_out == [120, -120]
}

test "what's carried in steers the cash" {
  expect close(carrying(march(), [50, -50]), record.read(march_record)).cash() == [500, 70, 530]
  expect close(carrying(march(), [200, -200]), record.read(march_record)).cash() == [500, 0, 600]
  expect close(
    carrying(march(), [50, -49.99]),
    record.read(march_record),
  ) fails household.Mistake.unbalanced_carry(0.01)
}

test "what cash can't even out is carried on" {
  actual = record.read(march_record)
  expect close(carrying(march(), [50, -50]), actual).carried_out == [0, 0]
  expect close(carrying(march(), [200, -200]), actual).carried_out == [80, -80]
  expect close(carrying(march(), [200, -200]), recorded()).carried_out == [200, -200]
  expect close(march(), recorded([Paid { need: "Rent", by: "Mom", amount: 1700 }])).carried_out
    == [-200, 200]
}

test "someone who sent too much is repaid, and what has no entry is uncovered" {
  closed = close(
    march(),
    recorded([Paid { need: "Rent", by: "Mom", amount: 900 }], sent: [
      Sent { from: "Ben", to: "Mom", amount: 450 },
    ]),
  )

  expect closed.cash() == [500, 133.33, 266.67]
  expect closed.settling() == ["Ann pays Ben 133.33", "Mom pays Ben 50.00"]
  expect closed.missing() == ["Pills x1", "Shopping x4", "Cable x1"]
  expect closed.carried_out == [0, 0]
}

test "all that was offered may be paid, and not a cent more" {
  expect close(march(), recorded([Paid { need: "Rent", by: "Mom", amount: 1700 }])).cash()
    == [500, 200, 1000]
  expect close(
    march(),
    recorded([Paid { need: "Rent", by: "Mom", amount: 1700.01 }]),
  ) fails Mistake.overspent(0.01)
}

test "a task can't be done and hired more often than it comes up" {
  expect close(
    march(),
    record.read(march_record.replace(`"times": 3`, `"times": 4`)),
  ) fails Mistake.too_many_times("Shopping", 5, 4)
  expect close(
    march(),
    recorded(done: List.filled(2, Done { need: "Shopping", by: "Ben", times: 744 })),
  ) fails Mistake.too_many_times("Shopping", 1488, 4)
}

test "a sibling's hours add up to 744 at most, whether they're given or counted" {
  long = Done { need: "Shopping", by: "Ann", hours: 742 }
  usual = Done { need: "Shopping", by: "Ann" }
  expect close(march(), recorded(done: [long, usual, Done { ..long, by: "Ben" }])).hours()
    == [744, 742]
  expect close(
    march(),
    recorded(done: [Done { ..long, hours: 742.01 }, usual]),
  ) fails Mistake.too_many_hours("Ann", 744.01)
}

test "a record may go against only, paid_by, and a price or the lack of one" {
  taxes = Need.task(Task { name: "Taxes", hours: 2, times: 2, only: ["Ann"] })
  call = Need.task(Task { name: "Call", hours: 0.25, remote: true })
  closed = close(
    Household { ..march(), essential: [bill("Gas", 80, paid_by: "Ann"), taxes, call] },
    recorded(
      [Paid { need: "Gas", by: "Ben", amount: 0 }, Paid { need: "Taxes", by: "Ben", amount: 75 }],
      [Done { need: "Taxes", by: "Ben" }, Done { need: "Call", by: "Ben" }],
    ),
  )

  expect closed.hours() == [0, 4.25] and closed.missing() == ["Cable x1"]
  expect closed.settling() == ["Mom pays Ben 75.00"]
}

test "an entry for no occasions still counts its money or hours" {
  closed = close(
    march(),
    recorded(
      [Paid { need: "Shopping", by: "Mom", amount: 15, times: 0 }],
      [Done { need: "Shopping", by: "Ben", times: 0, hours: 2 }],
    ),
  )

  expect closed.cash() == [15, 0, 0] and closed.hours() == [0, 2]
  expect closed.coverage[2].uncovered == 4
}
