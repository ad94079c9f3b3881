const april = YearMonth { year: 2026, month: 4 }
const may = YearMonth { year: 2026, month: 5 }

fn by_month(amounts: [(YearMonth, Money)]) -> ByMonth { Map.of_pairs(amounts) }

test "the protected part of a new bonus is paid, rounded up, and the rest is owed" {
  cases: List<(Percent, Money, Money)> = [
    (0, 90.50, 0),
    (30, 90.50, 0),
    (33, 99.17, 8.67),
    (100, 300.50, 210),
  ]
  for (percent, paid, owes) in cases {
    var ledger = Ledger()
    _ = ledger.pay(by_month([(april, 300)]), [], 0)
    expect ledger.pay(by_month([(april, 90), (may, 300.50)]), [april], percent) == Payslip {
      new: by_month([(may, 300.50)]),
      corrections: by_month([(april, -210)]),
      owed_before: 0,
      paid,
      owes,
    }
  }
}

expect protected_part(0.01, 1) == 0.01
expect protected_part(90_000_000_000_000_000, 100) == 90_000_000_000_000_000

test "a bonus of 0 is left out, and is corrected if it rises after its month was covered" {
  var ledger = Ledger()
  expect ledger.pay(by_month([(april, 0)]), [], 100).is_blank()
  slip = ledger.pay(by_month([(april, 5)]), [april], 100)
  expect slip.new.is_empty() and slip.corrections == by_month([(april, 5)])
}

test "corrections that cancel out are still listed, once" {
  var ledger = Ledger()
  _ = ledger.pay(by_month([(april, 10), (may, 20)]), [], 0)
  swapped = by_month([(april, 20), (may, 10)])
  slip = ledger.pay(swapped, [april, may], 0)
  expect not slip.is_blank() and slip.paid == 0
  expect ledger.pay(swapped, [april, may], 0).is_blank()
}
