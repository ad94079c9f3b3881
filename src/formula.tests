const soap = Rates { over: 0.50, target: 1.00, short: 1.50 }

fn pay(target: Units, sales: Units, days_out: Int = 0) -> Bonus {
  bonus(soap, target, Stock { days: 30, days_out }, sales)
}

test "the target that matches the sales pays most" {
  expect pay(target: 300, sales: 300) == 300
  expect pay(target: 200, sales: 300) == 250
  expect pay(target: 400, sales: 300) == 250
  expect pay(target: 0, sales: 300) == 150
}

test "a bonus stops at zero" {
  expect pay(target: 300, sales: 101) == 1.50
  expect pay(target: 300, sales: 100) == 0
  expect pay(target: 300, sales: 0) == 0
}

test "days without stock reduce a target in proportion, rounded down" {
  expect reduced_target(300, Stock { days: 30, days_out: 3 }) == 270
  expect reduced_target(100, Stock { days: 31, days_out: 1 }) == 96
  expect reduced_target(100, Stock { days: 28, days_out: 28 }) == 0
  expect pay(target: 300, sales: 250, days_out: 3) == 240
}

test "a shortage doesn't reduce a target below what was sold anyway" {
  expect pay(target: 300, sales: 280, days_out: 3) == 280
  expect pay(target: 300, sales: 320, days_out: 3) == 310
  expect pay(target: 300, sales: 10, days_out: 30) == 10
}

test "the largest rates and amounts fit" {
  rates = Rates { over: 999.98, target: 999.99, short: 1_000 }
  stock = Stock { days: 31, days_out: 0 }
  expect bonus(rates, 100_000_000, stock, 100_000_000) == 99_999_000_000
  expect bonus(rates, 100_000_000, stock, 0) == 0
}

test "a table's amounts are distinct and in range" {
  expect amounts_around(300) == [150, 240, 270, 300, 330, 360, 450]
  expect amounts_around(0) == [0]
  expect amounts_around(100_000_000) == [50_000_000, 80_000_000, 90_000_000, 100_000_000]
}
