// What a salesperson has earned, and what a different target would have paid.
import error
import json { Json }
import time { Date, YearMonth }
import server/http { MaybeStaff, Request }
import server/verbs { Verbs }
import ./access
import ./formula { Bonus, Units }
import ./line { Figures, Line, Pay }
import ./state { database, Phase }

pub fn add_routes(edit router: http.Router<Text>) {
  router.read("GET /months/:month/people/:name/statement", show_statement)
}

data LineView {
  target: Units,
  days_without_stock: List<Date>,
  reduced_target: Units,
  sold: Units,
  returned: Units,
  counted_target: Units,
  bonus: Bonus,
}

fn view(line: Line, take days_without_stock: List<Date>) -> LineView {
  Figures { stock, sold, returned } = line.figures
  LineView {
    target: line.target,
    days_without_stock,
    reduced_target: formula.reduced_target(line.target, stock),
    sold,
    returned,
    counted_target: formula.counted_target(line.target, stock, line.figures.net_sales()),
    bonus: line.bonus(),
  }
}

data Statement is Json { phase: Phase, pay: Pay, products: Map<Text, LineView> }

fn show_statement(
  by: MaybeStaff<Text>,
  request: Request,
  month: YearMonth,
  name: Str,
) -> Statement {
  database.read(request, state => {
    sheet = access.sheet_for(state, by, month, name)
    phase = error.found(state.months.get(month)).phase
    var statement = Statement { phase, pay: Pay.zero(), products: Map() }
    for product in state.products(month) {
      line = sheet.line(state, product)
      statement.pay.add(line.pay())
      shortages = state.shortages.all().under((month, sheet.territory, product)).keys()
      statement.products[product] = view(line, shortages.map(key => key.3))
    }

    statement
  })
}
