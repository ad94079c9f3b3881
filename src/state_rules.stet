// The rules that every change to the stored data has to pass. Those with a `proved require` are
// also proved for every route.
//
// They don't call the functions that the routes decide by, such as `is_plan_fixed`, `takes_targets`
// and `calendar.is_over`, or a mistake there would change the rule along with the code.
part of state

pub State is saved_state.Stored {
  keeps_members = true

  // This runs after every change, and nothing is saved if a rule is broken.
  fn rules(before: State, after: State, edit tx: Tx) {
    // A new table won't compile until it's listed here, as a reminder to give it rules.
    State {
      months: _,
      rates: _,
      territories: _,
      seats: _,
      seals: _,
      hidden_seals: _,
      lines: _,
      sales: _,
      returns: _,
      shortages: _,
      adjustments: _,
      pay_runs: _,
      payments: _,
      ledgers: _,
    } = after

    check_plans(before, after, edit tx)
    check_targets(before, after, edit tx)
    check_reports(before, after, edit tx)
    check_settled_bonuses(before, after, edit tx)
    check_pay_runs(before, after, edit tx)

    // The rules that use `guard_rule` can't be proved from just any rows. These say the same of
    // every state that a new store can reach.
    if not tx.skips_proof {
      proved require if invariants.stock_is_true(before) { invariants.stock_is_true(after) }
      proved require if invariants.books_balance(before) { invariants.books_balance(after) }
      proved require if invariants.ledgers_match_payments(before) {
        invariants.ledgers_match_payments(after)
      }
    }
  }
}

// -- Plans and phases --

fn check_plans(before: State, after: State, edit tx: Tx) {
  State { months, rates, territories, seats, .. } = after

  by_manager = tx.keeps_rule(
    "only a manager changes a plan",
    rates.all_changes(before.rates, (_, _, _) => tx.role >= manager_role)
      and territories.all_changes(before.territories, (_, _, _) => tx.role >= manager_role)
      and seats.all_changes(before.seats, (_, _, _) => tx.role >= manager_role),
  )
  proved require by_manager

  phases_in_order = tx.keeps_rule(
    "only a manager moves a month on, and never back",
    months.all_changes(before.months, (_, was, now) => {
      now is some(later)
        and tx.role >= manager_role
        and Int(later.phase) >= Int(was?.phase else Phase.open)
    }),
  )
  proved require phases_in_order

  nobody_cut_off = tx.keeps_rule(
    "a month stays open for whoever may still seal",
    months.all_changes(before.months, (month, _, now) => {
      now?.phase is none | some(:open)
        or before.is_closed(month)
        or has_had_time_to_seal(before, month, tx.now)
    }),
  )
  proved require nobody_cut_off

  deadlines_ahead = tx.keeps_rule(
    "until a month is over, a new deadline is still to come",
    months.all_changes(before.months, (month, was, now) => {
      later = now else return true
      later.seal_by == was?.seal_by or tx.now < later.seal_by or tx.now >= end_of(month)
    }),
  )
  proved require deadlines_ahead

  plan_kept = tx.keeps_rule(
    "a fixed plan only gains people, and only until closing",
    rates.all_changes(before.rates, ((month, _), _, _) => is_draft(before, month))
      and territories.all_changes(before.territories, ((month, _), was, now) => {
        is_draft(before, month) or (is_open(after, month) and keeps_territory(was, now))
      })
      and seats.all_changes(before.seats, ((month, _), was, _) => {
        is_draft(before, month) or (is_open(after, month) and was is none)
      })
      and months.all_changes(before.months, (month, was, now) => {
        is_draft(before, month) or was?.seal_by == now?.seal_by
      }),
  )
  proved require plan_kept
}

fn is_draft(state: State, month: YearMonth) -> Bool {
  is_open(state, month) and state.seals.count_under(month) == 0
}

fn is_open(state: State, month: YearMonth) -> Bool {
  state.months.get(month)?.phase is none | some(:open)
}

// Everyone has sealed, or else has had until the month's deadline or its end.
fn has_had_time_to_seal(state: State, month: YearMonth, now: Moment) -> Bool {
  plan = state.months.get(month) else return false
  now >= min(plan.seal_by, end_of(month))
    or state.seats.all().under(month).keys().all(seat => state.seals.has(seat))
}

fn end_of(month: YearMonth) -> Moment { month.last_day().start_of_day() + 24h }

// It has the same goals, and any new people come last, since the order decides the odd shares.
pub fn keeps_territory(was: Territory?, now: Territory?) -> Bool {
  earlier = was else return false
  later = now else return false
  later.goals == earlier.goals
    and later.salespeople.first_items(earlier.salespeople.size) == earlier.salespeople
}

// -- Targets --

fn check_targets(before: State, after: State, edit tx: Tx) {
  State { seals, hidden_seals, lines, .. } = after

  seals_final = tx.keeps_rule(
    "a sealed target and its rates never change",
    seals.all_old_rows(before.seals, _ => false)
      and lines.all_changes(before.lines, (_, was, now) => keeps_target(was, now)),
  )
  proved require seals_final

  stays_hidden = tx.keeps_rule(
    "a seal that a reset has hidden stays hidden",
    hidden_seals.all_old_rows(before.hidden_seals, _ => false),
  )
  proved require stays_hidden

  own_targets = tx.keeps_rule(
    "a target is sealed by its owner, once, in time, at the plan's rates",
    lines.all_changes(before.lines, (key, was, now) => {
      was is not none or (now is some(stored) and is_fair_start(before, after, tx, key, stored))
    }),
  )
  proved require own_targets
}

fn keeps_target(was: Private<Line>?, now: Private<Line>?) -> Bool {
  earlier = was else return true
  later = now else return false
  (a, b) = (inspect(earlier), inspect(later))
  earlier.owner == later.owner and a.target == b.target and a.rates == b.rates
}

fn is_fair_start(before: State, after: State, tx: Tx, key: LineKey, stored: Private<Line>) -> Bool {
  (month, name, product) = key
  plan = before.months.get(month) else return false
  seat = before.seats.get((month, name)) else return false
  if stored.owner != seat.member or before.rates.get((month, product)) != inspect(stored).rates {
    return false
  }

  // Someone who didn't seal gets a line with their first sale.
  if plan.phase is not :open { return inspect(stored).target == 0 }

  // It's the row in `seals` that fixes the plan, and that a reset looks for.
  is_sealed_now = not before.seals.has((month, name)) and after.seals.has((month, name))
  is_sealed_now and tx.user_id == seat.member and tx.now < plan.seal_by
}

// -- Sales, returns and shortages --

fn check_reports(before: State, after: State, edit tx: Tx) {
  State { territories, lines, sales, returns, shortages, .. } = after

  none_forgotten = tx.keeps_rule(
    "a sale or a return is never changed or forgotten",
    returns.all_old_rows(before.returns, _ => false)
      and sales.all_changes(before.sales, (_, was, now) => keeps_sale(was, now)),
  )
  proved require none_forgotten

  dated_in_time = tx.keeps_rule(
    "no new sale or shortage is dated after tomorrow",
    sales.all_changes(before.sales, (_, was, now) => {
      was is not none or (now is some(sale) and begins_within_a_day(sale.date, tx.now))
    })
      and shortages.all_changes(before.shortages, ((_, _, _, date), was, _) => {
        was is not none or begins_within_a_day(date, tx.now)
      }),
  )
  proved require dated_in_time

  counts_sales_once =
    tx.keeps_rule("each sale counts once, in its own month", sales_add_up(before, after))
  proved require counts_sales_once

  counts_returns_once = tx.keeps_rule(
    "each return counts once, in the month of its sale",
    returns_follow_sales(before, after) and returns_add_up(before, after),
  )
  proved require counts_returns_once

  // With Sale's `where`, this keeps a sale's returns within its units.
  returns_fit = tx.keeps_rule(
    "no unit is returned twice",
    returns.totals_match(
      before.returns,
      key: back => back.sale,
      amount: back => back.units,
      totals: sales,
      totals_before: before.sales,
      total: sale => sale.returned,
    ),
  )
  proved require returns_fit

  tx.guard_rule(
    "each day without stock counts once, for its whole territory",
    lines.all_changes(before.lines, (key, _, _) => has_true_stock(after, key))
      and shortages.all_changes(before.shortages, ((month, territory, product, _), _, _) => {
        territories.get((month, territory)) is some(found)
          and found.salespeople.all(name => has_true_stock(after, (month, name, product)))
      }),
  )
}

fn keeps_sale(was: Sale?, now: Sale?) -> Bool {
  earlier = was else return true
  now is some(later) and later == Sale { ..earlier, returned: later.returned }
}

fn begins_within_a_day(date: Date, now: Moment) -> Bool { date.start_of_day() - now <= 24h }

pub fn sales_add_up(before: State, after: State) -> Bool {
  after.sales.totals_match(
    before.sales,
    key: sale => sale.line_key(),
    amount: sale => sale.units,
    totals: after.lines,
    totals_before: before.lines,
    total: units_sold,
  )
}

pub fn returns_add_up(before: State, after: State) -> Bool {
  after.returns.totals_match(
    before.returns,
    key: back => back.line_key,
    amount: back => back.units,
    totals: after.lines,
    totals_before: before.lines,
    total: units_returned,
  )
}

fn units_sold(stored: Private<Line>) -> Int { inspect(stored).figures.sold }
fn units_returned(stored: Private<Line>) -> Int { inspect(stored).figures.returned }

pub fn returns_follow_sales(before: State, after: State) -> Bool {
  after.returns.all_changes(before.returns, (_, _, now) => {
    now is some(back)
      and after.sales.get(back.sale) is some(sale)
      and sale.line_key() == back.line_key
  })
}

fn has_true_stock(state: State, key: LineKey) -> Bool {
  (month, name, product) = key
  seat = state.seats.get((month, name)) else return false
  stock = if state.lines.get(key) is some(stored) {
    inspect(stored).figures.stock
  } else {
    full_stock(month)
  }

  stock.days == full_stock(month).days
    and stock.days_out == state.days_out(month, seat.territory, product)
}

// -- Settled bonuses --

fn check_settled_bonuses(before: State, after: State, edit tx: Tx) {
  State { lines, adjustments, .. } = after

  settled_kept = tx.keeps_rule(
    "a settled bonus or an adjustment is never rewritten",
    adjustments.all_old_rows(before.adjustments, _ => false)
      and lines.all_changes(before.lines, ((month, _, _), was, now) => {
        not before.is_settled(month) or on_time_bonus(was) == on_time_bonus(now)
      }),
  )
  proved require settled_kept

  tx.guard_rule(
    "the settled bonus and its adjustments add up to the formula's",
    adjustments.totals_match(
      before.adjustments,
      key: stored => inspect(stored).line_key,
      amount: stored => inspect(stored).amount.units,
      totals: lines,
      totals_before: before.lines,
      total: stored => inspect(stored).pay().adjustments.units,
    ),
  )
}

fn on_time_bonus(row: Private<Line>?) -> Money {
  if row is some(stored) { inspect(stored).on_time } else { 0 }
}

// -- Pay runs --

fn check_pay_runs(before: State, after: State, edit tx: Tx) {
  State { pay_runs, payments, .. } = after

  runs_kept = tx.keeps_rule(
    "a recorded run is never changed or forgotten",
    pay_runs.all_old_rows(before.pay_runs, _ => false)
      and payments.all_changes(before.payments, ((number, _), was, _) => {
        was is none and not before.pay_runs.has(number)
      }),
  )
  proved require runs_kept

  by_manager = tx.keeps_rule(
    "only a manager records a run",
    pay_runs.all_changes(before.pay_runs, (_, _, _) => tx.role >= manager_role),
  )
  proved require by_manager

  protected = tx.keeps_rule(
    "no run pays less than 0, or than what's protected",
    payments.all_changes(before.payments, ((number, _), _, now) => {
      now is some(stored)
        and pay_runs.get(number) is some(run)
        and pays_enough(inspect(stored).slip, run.protect_percent)
    }),
  )
  proved require protected

  tx.guard_rule("each payment counts once, in its own ledger", payments_add_up(before, after))
}

fn pays_enough(slip: Payslip, protect_percent: Percent) -> Bool {
  new_cents = slip.new.values().sum().units
  slip.paid >= 0 and i128(slip.paid.units) * 100 >= i128(new_cents) * protect_percent
}

fn payments_add_up(before: State, after: State) -> Bool {
  after.payments.totals_match(
    before.payments,
    key: stored => inspect(stored).salesperson,
    amount: stored => inspect(stored).slip.paid.units,
    totals: after.ledgers,
    totals_before: before.ledgers,
    total: stored => inspect(stored).paid.units,
  )
    and after.payments.totals_match(
      before.payments,
      key: stored => inspect(stored).salesperson,
      amount: stored => {
        slip = inspect(stored).slip
        (slip.owes - slip.owed_before).units
      },
      totals: after.ledgers,
      totals_before: before.ledgers,
      total: stored => inspect(stored).owes.units,
    )
}
