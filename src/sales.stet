// Taking in sales and returns. Each has the sender's own id, which is kept for good, so sending it
// again never counts it twice.
import json { Json }
import time { Date, YearMonth }
import server/http { Request, Response, Staff }
import server/saved_state { Tx }
import server/verbs { Verbs }
import ./access
import ./books
import ./calendar
import ./formula { Units }
import ./invariants
import ./line { Figures }
import ./refusals { bad_field, clash }
import ./slug { Slug }
import ./state { database, LineKey, Quantity, Return, Sale, State }

pub fn add_routes(edit router: http.Router<Text>) {
  router.with(http.Options { max_body: 1 << 20 }, group => {
    group.write("POST /sales", add_sales)
    group.write("POST /returns", add_returns)
  })
}

type Id = Text where 1 <= it.size <= 100
data NewSale { id: Id, salesperson: Slug, product: Slug, date: Date, units: Quantity }
data NewSales is Json { sales: List<NewSale> where it.size <= 1_000 }
data NewReturn { id: Id, sale: Id, units: Quantity }
data NewReturns is Json { returns: List<NewReturn> where it.size <= 1_000 }

type Batch = sales([NewSale]) | returns([NewReturn])

data Receipt is Json { recorded: Size, repeated: Size }

fn add_sales(manager: Staff<Text>, request: Request, body: NewSales) -> Response {
  add_batch(manager, request, :sales(body.sales))
}

fn add_returns(manager: Staff<Text>, request: Request, body: NewReturns) -> Response {
  add_batch(manager, request, :returns(body.returns))
}

// A batch is saved whole or not at all.
fn add_batch(manager: Staff<Text>, request: Request, batch: Batch) -> Response {
  size = match batch {
    :sales(sales) => sales.size
    :returns(returns) => returns.size
  }

  database.write(request, manager, (state, tx) => {
    spec start = state
    var recorded = 0
    for at in 0..size {
      invariant invariants.only_counted(start, state)

      spec so_far = state
      is_new = match batch {
        :sales(sales) => add_sale(edit state, edit tx, sales[at], "sales[{at}]")
        :returns(returns) => add_return(edit state, edit tx, returns[at], "returns[{at}]")
      }

      if is_new { recorded += 1 }
      proof invariants.counted_in_turn(start, so_far, state)
    }

    proof invariants.counted_units_add_up(start, state)
    http.json_of(200, Receipt { recorded, repeated: size - recorded })
  })
}

// Returns false if the sale was already recorded. `field` is where it stands in the request.
fn add_sale(edit state: State, edit tx: Tx, new: NewSale, field: Str) -> Bool {
  claim if (old state).sales.row(new.id) is not none { identical(state, old state) }

  // A different sale under a used id is never passed over as a repeat.
  claim if succeeds {
    state.sales.row(new.id) is some(saved)
      and (saved.salesperson, saved.product) == (new.salesperson, new.product)
      and (saved.date, saved.units) == (new.date, new.units)
  }

  // A new sale adds its units to the line for its own month, and touches no other line.
  spec key = (month_of(new.date), new.salesperson, new.product)
  claim if succeeds and (old state).sales.row(new.id) is none {
    state.lines.differs_only_at((old state).lines, key)
      and state.sold(key) == (old state).sold(key) + new.units
      and books.is_accounted_for(old state, state, key, :sale(new.id))
  }

  // Whatever was sold and returned before, it's accepted if the month's net sales have room for it.
  claim if is_valid_sale(old state, new, (old tx).now) { succeeds and result }
  claim invariants.only_counted(old state, state)

  sale = Sale {
    salesperson: new.salesperson,
    product: new.product,
    date: new.date,
    units: new.units,
  }

  if state.sales.get(new.id) is some(known) {
    if not known.is_same_sale(sale) {
      fail clash("{field}.id", "belongs to a different sale", "id_reused")
    }

    return false
  }

  (month, name, product) = sale.line_key()
  if not state.is_closed(month) {
    fail clash("{field}.date", "is in a month whose targets haven't been closed", "not_closed")
  }

  if not state.seats.has((month, name)) {
    fail bad_field("{field}.salesperson", "isn't in that month's plan")
  }

  if not state.rates.has((month, product)) {
    fail bad_field("{field}.product", "isn't in that month's plan")
  }

  sheet = access.unsealed_sheet(state, month, name)
  figures = sheet.line(state, product).figures
  if Units.of(figures.net_sales() + sale.units) is none {
    fail clash("{field}.units", "takes the month's net sales past 100,000,000", "too_many_units")
  }

  if calendar.is_after_tomorrow(sale.date, tx.now) {
    fail clash("{field}.date", "is later than tomorrow", "too_early")
  }

  state.sales.insert(new.id, sale)
  raised = Figures { ..figures, sold: figures.sold + sale.units }
  books.record(edit state, edit tx, sheet, product, raised, :sale(new.id))
  true
}

// Returns false if the return was already recorded.
fn add_return(edit state: State, edit tx: Tx, new: NewReturn, field: Str) -> Bool {
  claim if (old state).returns.row(new.id) is not none { identical(state, old state) }
  claim if succeeds {
    state.returns.row(new.id) is some(saved) and saved.sale == new.sale and saved.units == new.units
  }

  // A new return takes its units off the line for its sale's month, and touches no other line.
  claim if succeeds and (old state).returns.row(new.id) is none {
    (old state).sales.row(new.sale) is some(sale)
      and takes_back(old state, state, line_of(sale), new.units)
      and books.is_accounted_for(old state, state, line_of(sale), :returned(new.id))
  }

  // However late it is, it's accepted if its sale has that many units left.
  claim if is_valid_return(old state, new) { succeeds and result }
  claim invariants.only_counted(old state, state)

  if state.returns.get(new.id) is some(known) {
    if known.sale != new.sale or known.units != new.units {
      fail clash("{field}.id", "belongs to a different return", "id_reused")
    }

    return false
  }

  sale = state.sales.get(new.sale)
    else fail clash("{field}.sale", "hasn't been recorded", "unknown_sale")
  if new.units > sale.units - sale.returned {
    fail clash("{field}.units", "is more than is left of that sale", "too_many_units")
  }

  (month, name, product) = sale.line_key()
  sheet = access.unsealed_sheet(state, month, name)
  figures = sheet.line(state, product).figures
  state.returns.insert(new.id, Return {
    sale: new.sale,
    line_key: sale.line_key(),
    units: new.units,
  })

  state.sales.put(new.sale, Sale { ..sale, returned: sale.returned + new.units })
  lowered = Figures { ..figures, returned: figures.returned + new.units }
  books.record(edit state, edit tx, sheet, product, lowered, :returned(new.id))
  true
}

// Claims use these and not `Sale.line_key`, so that they'd notice a mistake in it.
spec fn month_of(date: Date) -> YearMonth { YearMonth { year: date.year, month: date.month } }
spec fn line_of(sale: Sale) -> LineKey { (month_of(sale.date), sale.salesperson, sale.product) }

// The line has `units` more returned, and nothing else that its bonus depends on has changed.
spec fn takes_back(before: State, after: State, key: LineKey, units: Int) -> Bool {
  was = before.line(key) else return false
  now = after.line(key) else return false
  after.lines.differs_only_at(before.lines, key)
    and (now.rates, now.target) == (was.rates, was.target)
    and (now.figures.stock, now.figures.sold) == (was.figures.stock, was.figures.sold)
    and now.figures.returned == was.figures.returned + units
}

spec fn is_valid_sale(state: State, new: NewSale, now: Moment) -> Bool {
  month = month_of(new.date)
  key = (month, new.salesperson, new.product)
  state.sales.row(new.id) is none
    and state.sold(key) - state.returned(key) + new.units <= 100_000_000
    and state.seats.row((month, new.salesperson)) is not none
    and state.rates.row((month, new.product)) is not none
    and state.months.row(month)?.phase is some(:closed | :settled)
    and new.date.start_of_day() - now <= 24h
}

spec fn is_valid_return(state: State, new: NewReturn) -> Bool {
  sale = state.sales.row(new.sale) else return false
  (month, name, _) = line_of(sale)
  state.returns.row(new.id) is none
    and new.units <= sale.units - sale.returned
    and state.seats.row((month, name)) is not none
    and state.months.row(month)?.phase is some(:closed | :settled)
}

// So the adjustment for a return never pays anyone.
pub proof fn a_return_never_raises_a_bonus(
  before: State,
  after: State,
  key: LineKey,
  units: Quantity,
) {
  require takes_back(before, after, key, units)

  claim after.bonus(key) <= before.bonus(key)

  if before.line(key) is some(was) and after.line(key) is some(now) {
    formula.selling_more_never_pays_less(
      was.rates,
      was.target,
      was.figures.stock,
      now.figures.net_sales(),
      was.figures.net_sales(),
    )
  }
}
