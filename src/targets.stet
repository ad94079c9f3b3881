// Choosing a target: previewing what it would pay.
import error
import json { Json }
import time { YearMonth }
import server/http { MaybeStaff, Request }
import server/verbs { Verbs }
import ./access
import ./formula { Bonus, Stock, Units }
import ./state { database }

pub fn add_routes(edit router: http.Router<Text>) {
  router.read("GET /months/:month/preview/:product", preview)
}

data Trial is http.Query { target: Units, sales: List<Units> = [], days_without_stock: u8 = 0 }

// `best_bonus` is what a target that matched these sales would pay.
data Outcome { sales: Units, bonus: Bonus, best_bonus: Bonus }
data Preview is Json { revision: Int, reduced_target: Units, outcomes: List<Outcome> }

fn preview(
  by: MaybeStaff<Text>,
  request: Request,
  month: YearMonth,
  product: Str,
  trial: Trial,
) -> Preview {
  (days, days_out) = (Int(month.last_day().day), Int(trial.days_without_stock))
  if days_out > days {
    fail error.with_field(error.bad_request("is more than the month has"), "days_without_stock")
  }

  stock = Stock { days, days_out }
  results = if trial.sales.is_empty() { formula.amounts_around(trial.target) } else { trial.sales }
  viewer = access.viewer_for(by)
  database.read(request, state => {
    revision = viewer.month(state, month).revision
    rates = error.found(state.rates.get((month, product)))
    outcomes = results.map(sales => Outcome {
      sales,
      bonus: formula.bonus(rates, trial.target, stock, sales),
      best_bonus: formula.bonus(rates, sales, stock, sales),
    })

    Preview { revision, reduced_target: formula.reduced_target(trial.target, stock), outcomes }
  })
}
