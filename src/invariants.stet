// What's true of every state that the routes can save, and what the loops that edit many rows keep
// true. The proofs in `State.rules` rest on these, and none of this runs.
import time { YearMonth }
import ./calendar { calendar_days, full_stock }
import ./ledger { Percent }
import ./line { Figures }
import ./state {
  keeps_territory, LineKey, returns_add_up, returns_follow_sales, sales_add_up, State,
}

// Each line's on-time bonus and its adjustments add up to what the formula gives. Until its month
// is settled, the on-time bonus is all of it.
pub spec fn books_balance(state: State) -> Bool {
  every key: LineKey {
    state.on_time(key).units + state.cents_adjusted(key) == state.bonus(key).units
      and (state.is_settled(key.0) or state.on_time(key) == state.bonus(key))
  }
}

pub proof fn a_new_store_balances() { claim books_balance(State {}) }

// Each line has its month's length, and the days without stock that were reported for its product
// in its salesperson's territory. There are none until the month is closed.
pub spec fn stock_is_true(state: State) -> Bool {
  seats_match_territories(state)
    and (every key: LineKey { has_reported_stock(state, key) })
    and no_early_shortages(state)
}

pub proof fn a_new_store_has_true_stock() { claim stock_is_true(State {}) }

pub spec fn has_reported_stock(state: State, key: LineKey) -> Bool {
  (month, name, product) = key
  days_out = state.line(key)?.figures.stock.days_out else 0
  (if state.line(key) is some(line) { line.figures.stock.days == calendar_days(month) })
    and (state.is_closed(month) or days_out == 0)
    and if state.seats.row((month, name)) is some(seat) {
      days_out == state.shortages.count_in(:under((month, seat.territory, product)))
    }
}

spec fn no_early_shortages(state: State) -> Bool {
  every group: (YearMonth, Text, Text) {
    state.is_closed(group.0) or state.shortages.count_in(:under(group)) == 0
  }
}

// A territory lists just the people whose seats are in it.
pub spec fn seats_match_territories(state: State) -> Bool {
  every key: (YearMonth, Text) {
    every name: Text {
      (state.territories.row(key) is some(found) and found.salespeople.has(name))
        == (state.seats.row((key.0, name))?.territory == key.1)
    }
  }
}

// What any number of reports leave alone.
pub spec fn only_reported(before: State, after: State) -> Bool {
  keeps_adjustments(before, after)
    and after.lines.has_same_origin(before.lines)
    and (every key: LineKey { keeps_terms(before, after, key) })
    and if books_balance(before) { books_balance(after) }
}

pub spec fn keeps_adjustments(before: State, after: State) -> Bool {
  after.adjustments.has_same_origin(before.adjustments) and every key: (YearMonth, Text, Text) {
    if before.adjustments.row(key) is some(was) { after.adjustments.row(key) == was }
  }
}

// A line keeps its owner, its target, its rates and any settled bonus. One that's new belongs to
// someone who didn't seal.
pub spec fn keeps_terms(before: State, after: State, key: LineKey) -> Bool {
  (month, name, product) = key
  now = after.lines.row(key) else return before.lines.row(key) is none
  has_same_terms = if before.lines.row(key) is some(was) {
    now.owner == was.owner and after.line(key)?.rates == before.line(key)?.rates
  } else {
    before.is_closed(month)
      and before.seats.row((month, name))?.member == now.owner
      and after.line(key)?.rates == before.rates.row((month, product))
  }

  has_same_terms
    and after.target(key) == before.target(key)
    and if before.is_settled(month) { after.on_time(key) == before.on_time(key) }
}

// What any number of sales and returns do.
pub spec fn only_counted(before: State, after: State) -> Bool {
  opaque
  only_reported(before, after)
    and sales_counted(before, after)
    and returns_counted(before, after)
    and (every id: Text {
      if before.sales.row(id) is some(was) {
        after.sales.row(id) is some(now) and now.line_key() == was.line_key()
      }
    })
    and if stock_is_true(before) { stock_is_true(after) }
}

// A batch's proof finds this by itself, but takes a minute over it.
pub proof fn counted_in_turn(first: State, second: State, third: State) {
  require only_counted(first, second) and only_counted(second, third)
  require identical(first.months, second.months)
    and identical(first.seats, second.seats)
    and identical(first.rates, second.rates)

  claim only_counted(first, third)
}

pub proof fn counted_units_add_up(before: State, after: State) {
  require only_counted(before, after)

  claim sales_add_up(before, after) by { counted_sales_add_up(before, after) }
  claim returns_add_up(before, after) and returns_follow_sales(before, after) by {
    counted_returns_add_up(before, after)
  }
}

// Each line's units have moved by as much as the sales that belong to it.
spec fn sales_counted(before: State, after: State) -> Bool {
  after.sales.has_same_origin(before.sales)
    and after.lines.has_same_origin(before.lines)
    and every key: LineKey {
      after.sold(key) - before.sold(key)
        == after.sales.sum_change(before.sales, sale => if sale.line_key() == key {
          Int(sale.units)
        } else {
          0
        })
    }
}

proof fn counted_sales_add_up(before: State, after: State) {
  require sales_counted(before, after)

  claim sales_add_up(before, after) by { unfold sales_add_up }
}

// The same for returns, each of which is also on its sale's line.
spec fn returns_counted(before: State, after: State) -> Bool {
  after.returns.has_same_origin(before.returns)
    and after.lines.has_same_origin(before.lines)
    and (every key: LineKey {
      after.returned(key) - before.returned(key)
        == after.returns.sum_change(before.returns, back => if back.line_key == key {
          Int(back.units)
        } else {
          0
        })
    })
    and every id: Text {
      identical(after.returns.row(id), before.returns.row(id))
        or (after.returns.row(id) is some(back)
          and after.sales.row(back.sale) is some(sale)
          and sale.line_key() == back.line_key)
    }
}

proof fn counted_returns_add_up(before: State, after: State) {
  require returns_counted(before, after)

  claim returns_add_up(before, after)
  claim returns_follow_sales(before, after)
}

// No other month's plan has changed.
pub spec fn only_planned(before: State, after: State, month: YearMonth) -> Bool {
  every key: (YearMonth, Text) {
    key.0 == month
      or (identical(after.rates.row(key), before.rates.row(key))
        and identical(after.territories.row(key), before.territories.row(key))
        and identical(after.seats.row(key), before.seats.row(key)))
  }
}

// Everyone keeps their seat, and each territory keeps its goals and the start of its list.
pub spec fn only_seated(before: State, after: State) -> Bool {
  (every key: (YearMonth, Text) {
    before.seats.row(key) is none or identical(after.seats.row(key), before.seats.row(key))
  })
    and every key: (YearMonth, Text) {
      identical(after.territories.row(key), before.territories.row(key))
        or keeps_territory(before.territories.row(key), after.territories.row(key))
    }
}

// The only lines that differ are new ones for this person, at the plan's rates and with no figures.
pub spec fn only_sealed(
  before: State,
  after: State,
  month: YearMonth,
  name: Str,
  owner: Str,
) -> Bool {
  after.lines.has_same_origin(before.lines) and every key: LineKey {
    identical(after.lines.row(key), before.lines.row(key))
      or (before.lines.row(key) is none
        and key.0 == month
        and key.1 == name
        and after.lines.row(key)?.owner == owner
        and after.line(key) is some(line)
        and before.rates.row((month, key.2)) == line.rates
        and line.on_time == 0
        and line.figures == Figures { stock: full_stock(month) })
  }
}

// The only payments that differ are new ones in this run, and each pays enough.
pub spec fn only_paid(before: State, after: State, number: Int, protect_percent: Percent) -> Bool {
  after.payments.has_same_origin(before.payments) and every key: (Int, Text) {
    identical(after.payments.row(key), before.payments.row(key))
      or (before.payments.row(key) is none
        and key.0 == number
        and after.payment(key) is some(payment)
        and payment.slip.protects(protect_percent))
  }
}

// Each ledger has been paid the sum of its owner's payslips.
pub spec fn ledgers_match_payments(state: State) -> Bool {
  every name: Text {
    (state.ledger(name)?.paid.units else 0) == state.cents_paid(name)
  }
}

pub proof fn a_new_store_has_paid_nothing() { claim ledgers_match_payments(State {}) }

// Their ledger has counted just their bonus for each settled month. By Ledger's claim, those add up
// to what they've been paid, less what they owe.
pub spec fn is_paid_up(state: State, name: Str) -> Bool {
  every month: YearMonth {
    state.cents_counted(month, name) == state.cents_settled(month, name)
  }
}

pub spec fn everyone_is_paid_up(state: State) -> Bool {
  every seat: (YearMonth, Text) {
    if state.seats.row(seat) is not none { is_paid_up(state, seat.1) }
  }
}
