// The days on which a territory's warehouse had none of a product. Each day is a row of its own,
// so reports that overlap can't count it twice.
import error
import time { Date, YearMonth }
import server/http { Request, Response, Staff }
import server/saved_state { Tx }
import server/verbs { Verbs }
import ./access
import ./books
import ./calendar
import ./invariants
import ./refusals { not_closed }
import ./state { Cause, database, LineKey, Shortage, State }

pub fn add_routes(edit router: http.Router<Text>) {
  router.write("PUT /shortages/:territory/:product/:date", report)
  router.write("DELETE /shortages/:territory/:product/:date", withdraw)
}

fn report(by: Staff<Text>, request: Request, territory: Str, product: Str, date: Date) -> Response {
  database.write(request, by, (state, tx) => {
    mark_day(edit state, edit tx, territory, product, date, is_out: true)
    http.empty(204)
  })
}

fn withdraw(
  by: Staff<Text>,
  request: Request,
  territory: Str,
  product: Str,
  date: Date,
) -> Response {
  database.write(request, by, (state, tx) => {
    mark_day(edit state, edit tx, territory, product, date, is_out: false)
    http.empty(204)
  })
}

fn mark_day(
  edit state: State,
  edit tx: Tx,
  territory: Str,
  product: Str,
  date: Date,
  is_out: Bool,
) {
  spec day = (YearMonth { year: date.year, month: date.month }, territory, product, date)
  claim if succeeds { (state.shortages.row(day) is not none) == is_out }
  claim state.shortages.differs_only_at((old state).shortages, day)
  claim if (old state).shortages.row(day) is none and date.start_of_day() - tx.now > 24h {
    state.shortages.row(day) is none
  }

  claim invariants.only_reported(old state, state)
  claim if succeeds and invariants.stock_is_true(old state) { invariants.stock_is_true(state) }
  claim every key: LineKey { has_same_units(old state, state, key) }

  month = date.year_month()
  salespeople = error.found(state.territories.get((month, territory))).salespeople
  _ = error.found(state.rates.get((month, product)))
  if not state.is_closed(month) { fail not_closed() }

  key = (month, territory, product, date)
  if state.shortages.has(key) == is_out { return }
  if is_out and calendar.is_after_tomorrow(date, tx.now) {
    fail error.conflict("That day is later than tomorrow.", code: "too_early")
  }

  if is_out { state.shortages.insert(key, Shortage {}) } else { state.shortages.remove(key) }

  cause: Cause = if is_out { :shortage(date) } else { :shortage_withdrawn(date) }
  days_out = state.days_out(month, territory, product)
  for done, name in salespeople {
    invariant invariants.only_reported(old state, state)
    invariant if invariants.stock_is_true(old state) {
      every each: LineKey {
        invariants.has_reported_stock(state, each)
          or (each.0 == month
            and each.2 == product
            and salespeople[done..].has(each.1)
            and state.line(each)?.figures.stock == (old state).line(each)?.figures.stock)
      }
    }

    invariant every each: LineKey { has_same_units(old state, state, each) }

    sheet = access.unsealed_sheet(state, month, name)
    var figures = copy sheet.line(state, product).figures
    figures.stock.days_out = days_out
    books.record(edit state, edit tx, sheet, product, figures, cause)
  }
}

spec fn has_same_units(before: State, after: State, key: LineKey) -> Bool {
  after.sold(key) == before.sold(key) and after.returned(key) == before.returned(key)
}
