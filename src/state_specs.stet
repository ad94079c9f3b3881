// The terms in which claims describe the stored data. None of this runs.
part of state

pub spec fn are_distinct(names: [Text]) -> Bool {
  every i in 0..names.size {
    every j in 0..i { names[i] != names[j] }
  }
}

// What's stored for a salesperson's product, for claims to look at.
pub spec fn State.line(self, key: LineKey) -> Line? {
  if @lines.row(key) is some(stored) { inspect(stored) } else { none }
}

pub spec fn State.adjustment(self, key: (YearMonth, Text, Text)) -> Adjustment? {
  if @adjustments.row(key) is some(stored) { inspect(stored) } else { none }
}

pub spec fn State.payment(self, key: (Int, Text)) -> Payment? {
  if @payments.row(key) is some(stored) { inspect(stored) } else { none }
}

pub spec fn State.ledger(self, name: Str) -> Ledger? {
  if name.size > Size.max_items() { return none }  // No real text is that long.
  if @ledgers.row(name) is some(stored) { inspect(stored) } else { none }
}

// How much of someone's bonus for a month the runs have counted.
pub spec fn State.cents_counted(self, month: YearMonth, name: Str) -> Int {
  if @ledger(name) is some(ledger) { cents_in(ledger.counted, month) } else { 0 }
}

// Someone's bonus for a month, if it's settled and they're in its plan.
pub spec fn State.cents_settled(self, month: YearMonth, name: Str) -> Int {
  if @months.row(month)?.phase is not some(:settled) or @seats.row((month, name)) is none {
    return 0
  }

  @products(month).sum(product => @bonus((month, name, product)).units)
}

// The sum of what all of someone's payslips paid.
pub spec fn State.cents_paid(self, name: Str) -> Int {
  @payments.sum(stored => cents_paid_to(name, stored))
}

spec fn cents_paid_to(name: Str, stored: Private<Payment>) -> Int {
  payment = inspect(stored)
  if payment.salesperson == name { payment.slip.paid.units } else { 0 }
}

// Someone who didn't seal has a target of 0.
pub spec fn State.target(self, key: LineKey) -> Units { @line(key)?.target else 0 }

pub spec fn State.sold(self, key: LineKey) -> Int { @line(key)?.figures.sold else 0 }
pub spec fn State.returned(self, key: LineKey) -> Int { @line(key)?.figures.returned else 0 }
pub spec fn State.on_time(self, key: LineKey) -> Bonus { @line(key)?.on_time else 0 }

// The sum of all of a line's adjustments.
pub spec fn State.cents_adjusted(self, key: LineKey) -> Int {
  @adjustments.sum(stored => cents_toward(key, stored))
}

spec fn cents_toward(key: LineKey, stored: Private<Adjustment>) -> Int {
  late = inspect(stored)
  if late.line_key == key { late.amount.units } else { 0 }
}

pub spec fn State.net_sales(self, key: LineKey) -> Units {
  figures = @line(key)?.figures else return 0
  figures.sold - figures.returned
}

pub spec fn State.stock(self, key: LineKey) -> Stock {
  @line(key)?.figures.stock else full_stock(key.0)
}

// What the formula gives for a stored line.
pub spec fn State.bonus(self, key: LineKey) -> Bonus { @bonus_with(key, @target(key)) }

// Someone who has no line has sold nothing, for which no target pays anything.
pub spec fn State.bonus_with(self, key: LineKey, target: Units) -> Bonus {
  line = @line(key) else return 0
  Figures { stock, sold, returned } = line.figures
  formula.bonus(line.rates, target, stock, sold - returned)
}

// Whether `pay` is the total of someone's bonuses for these products.
pub spec fn State.pays(self, pay: Pay, month: YearMonth, name: Str, products: [Text]) -> Bool {
  pay.bonus.units == products.sum(product => @bonus((month, name, product)).units)
    and pay.on_time.units == products.sum(product => @on_time((month, name, product)).units)
    and pay.on_time + pay.adjustments == pay.bonus
}
