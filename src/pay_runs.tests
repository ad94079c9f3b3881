fn paying(amounts: [Money]) -> Map<Text, Payslip> {
  var people = Map<Text, Payslip>()
  for at, paid in amounts {
    people["seller-{at}"] = Payslip {
      new: Map(),
      corrections: Map(),
      owed_before: 0,
      paid,
      owes: 0,
    }
  }

  people
}

test "a run's total may be as large as an amount can be, but no larger" {
  expect total_paid(paying([92_233_720_368_547_758, 0.07])) == 92_233_720_368_547_758.07
  expect total_paid(paying([92_233_720_368_547_758, 0.08])) fails error.Error {
    status: 409,
    code: "total_too_large",
    ..,
  }
}
