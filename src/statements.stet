// What a salesperson has earned, and what a different target would have paid.
import error
import json { Json }
import time { Date, YearMonth }
import server/http { MaybeStaff, Request }
import server/verbs { Verbs }
import ./access
import ./formula { Bonus, Money, Units }
import ./line { Figures, Line, Pay }
import ./state { database, Phase }

pub fn add_routes(edit router: http.Router<Text>) {
  router.read("GET /months/:month/people/:name/statement", show_statement)
  router.read("GET /months/:month/people/:name/what-if/:product", show_what_if)
}

data LineView {
  target: Units,
  days_without_stock: List<Date>,
  reduced_target: Units,
  sold: Units,
  returned: Units,
  counted_target: Units,
  bonus: Bonus,
  best_bonus: Bonus,  // What a target that matched the sales would have paid.
}

fn view(line: Line, take days_without_stock: List<Date>) -> LineView {
  Figures { stock, sold, returned } = line.figures
  LineView {
    target: line.target,
    days_without_stock,
    reduced_target: formula.reduced_target(line.target, stock),
    sold,
    returned,
    counted_target: formula.counted_target(line.target, stock, line.figures.net_sales()),
    bonus: line.bonus(),
    best_bonus: line.bonus_with(line.figures.net_sales()),
  }
}

data Statement is Json { salesperson: Text, phase: Phase, pay: Pay, products: Map<Text, LineView> }

fn show_statement(
  by: MaybeStaff<Text>,
  request: Request,
  month: YearMonth,
  name: Str,
) -> Statement {
  database.read(request, state => {
    sheet = access.sheet_for(state, by, month, name)
    phase = error.found(state.months.get(month)).phase
    var statement = Statement { salesperson: name, phase, pay: Pay.zero(), products: Map() }
    for product in state.products(month) {
      line = sheet.line(state, product)
      statement.pay.add(line.pay())
      shortages = state.shortages.all().under((month, sheet.territory, product)).keys()
      statement.products[product] = view(line, shortages.map(key => key.3))
    }

    statement
  })
}

data Alternatives is http.Query { target: List<Units> = [] }
data Alternative { target: Units, bonus: Bonus, difference: Money }

data WhatIf is Json {
  target: Units,
  net_sales: Units,
  bonus: Bonus,
  alternatives: List<Alternative>,
}

fn show_what_if(
  by: MaybeStaff<Text>,
  request: Request,
  month: YearMonth,
  name: Str,
  product: Str,
  asked: Alternatives,
) -> WhatIf {
  database.read(request, state => {
    sheet = access.sheet_for(state, by, month, name)
    _ = error.found(state.rates.get((month, product)))
    line = sheet.line(state, product)
    net_sales = line.figures.net_sales()
    targets = if asked.target.is_empty() { formula.amounts_around(net_sales) } else { asked.target }
    alternatives = targets.map(target => {
      bonus = line.bonus_with(target)
      Alternative { target, bonus, difference: bonus - line.bonus() }
    })

    WhatIf { target: line.target, net_sales, bonus: line.bonus(), alternatives }
  })
}
