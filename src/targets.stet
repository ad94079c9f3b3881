// Choosing a target: previewing what it would pay, and sealing it.
import error
import json { Json }
import time { YearMonth }
import server/http { MaybeStaff, Request, Response, SignedIn }
import server/private_rows { Private }
import server/verbs { Verbs }
import ./access { Viewer }
import ./calendar { calendar_days, full_stock }
import ./formula { Bonus, Rates, Stock, Units }
import ./invariants
import ./line { Line }
import ./refusals { bad_field }
import ./slug { Slug }
import ./state { database, State }

pub fn add_routes(edit router: http.Router<Text>) {
  router.read("GET /months/:month/preview/:product", show_preview)
  router.write("PUT /months/:month/people/:name/targets", seal)
  router.read("GET /months/:month/people/:name/targets", show)
}

data Trial is http.Query { target: Units, sales: List<Units> = [], days_without_stock: u8 = 0 }

// `best_bonus` is what a target that matched these sales would pay.
data Outcome { sales: Units, bonus: Bonus, best_bonus: Bonus }
data Preview is Json { revision: Int, reduced_target: Units, outcomes: List<Outcome> }

fn show_preview(
  by: MaybeStaff<Text>,
  request: Request,
  month: YearMonth,
  product: Str,
  trial: Trial,
) -> Preview {
  viewer = access.viewer_for(by)
  access.read_for(by.caller, request, state => preview(state, viewer, month, product, trial))
}

fn preview(state: State, viewer: Viewer, month: YearMonth, product: Str, trial: Trial) -> Preview {
  claim if succeeds {
    trial.days_without_stock <= calendar_days(month)
      and state.rates.row((month, product)) is some(rates)
      and follows_formula(result, rates, trial.target, Stock {
        days: calendar_days(month),
        days_out: trial.days_without_stock,
      })
  }

  claim if succeeds and trial.sales.size > 0 {
    result.outcomes.map(each => each.sales) == trial.sales
  }

  (days, days_out) = (full_stock(month).days, Int(trial.days_without_stock))
  if days_out > days {
    fail bad_field("days_without_stock", "is more than the month has")
  }

  stock = Stock { days, days_out }
  results = if trial.sales.is_empty() { formula.amounts_around(trial.target) } else { trial.sales }
  revision = viewer.month(state, month).revision
  rates = error.found(state.rates.get((month, product)))
  outcomes = results.map(sales => Outcome {
    sales,
    bonus: formula.bonus(rates, trial.target, stock, sales),
    best_bonus: formula.bonus(rates, sales, stock, sales),
  })

  Preview { revision, reduced_target: formula.reduced_target(trial.target, stock), outcomes }
}

spec fn follows_formula(shown: Preview, rates: Rates, target: Units, stock: Stock) -> Bool {
  shown.reduced_target == formula.reduced_target(target, stock)
    and every outcome in shown.outcomes {
      outcome.bonus == formula.bonus(rates, target, stock, outcome.sales)
        and outcome.best_bonus == formula.bonus(rates, outcome.sales, stock, outcome.sales)
    }
}

// `revision` is the one that was previewed, so that nobody seals under rates that they haven't
// seen.
data Choice is Json { revision: Int, targets: Map<Slug, Units> }

data Sealed is Json { sealed_at: Moment, targets: Map<Text, Units> }

fn seal(
  caller: SignedIn<Text>,
  request: Request,
  month: YearMonth,
  name: Str,
  choice: Choice,
) -> Response {
  var targets = Map<Text, Units>()
  for product, target in choice.targets { targets[product] = target }

  database.write(request, caller, (state, tx) => {
    _ = access.own_seat(state, tx.user_id, month, name)
    plan = error.found(state.months.get(month))
    if state.seals.has((month, name)) {
      fail error.conflict("Your targets are already sealed.", code: "already_sealed")
    }

    if not plan.takes_targets(tx.now) {
      fail error.conflict("The time for sealing targets is over.", code: "too_late")
    }

    if choice.revision != plan.revision {
      fail error.conflict("The plan has changed, so preview it again.", code: "plan_revised")
    }

    if choice.targets.size != state.rates.count_under(month) {
      fail bad_field("targets", "must have one target for each of the plan's products")
    }

    add_lines(edit state, month, name, tx.user_id, choice.targets)
    state.seals.insert((month, name), tx.now)
    http.json_of(201, Sealed { sealed_at: tx.now, targets })
  })
}

fn add_lines(
  edit state: State,
  month: YearMonth,
  name: Str,
  owner: Str,
  targets: Map<Slug, Units>,
) {
  claim invariants.only_sealed(old state, state, month, name, owner)
  claim if invariants.books_balance(old state) { invariants.books_balance(state) }
  claim if invariants.stock_is_true(old state) { invariants.stock_is_true(state) }
  claim if succeeds {
    every product, target in targets { state.target((month, name, product)) == target }
  }

  for product, target in targets {
    invariant invariants.only_sealed(old state, state, month, name, owner)
    invariant every each, units in targets {
      _rest.has(each) or state.target((month, name, each)) == units
    }

    rates = state.rates.get((month, product))
      else fail bad_field("targets.{product}", "isn't one of the plan's products")
    line = Line(rates, target, full_stock(month))
    state.lines.insert((month, name, product), Private(owner, line))
  }
}

fn show(by: MaybeStaff<Text>, request: Request, month: YearMonth, name: Str) -> Sealed {
  access.read_for(by.caller, request, state => {
    sheet = access.sheet_for(state, by, month, name)
    var sealed = Sealed { sealed_at: error.found(state.seals.get((month, name))), targets: Map() }
    for product in state.products(month) {
      sealed.targets[product] = sheet.line(state, product).target
    }

    sealed
  })
}
