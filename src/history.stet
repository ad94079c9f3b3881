// How one salesperson's targets for a product turned out, month by month.
import error
import json { Json }
import time { YearMonth }
import server/http { MaybeStaff, Request, Response }
import server/verbs { Verbs }
import ./access
import ./accounts
import ./formula { Bonus, Money, Units }
import ./state { database, LineKey, Phase, State }

pub fn add_routes(edit router: http.Router<Text>) {
  router.read("GET /people/:name/history/:product", show)
}

// The figures are left out if the target is sealed, and the caller may not see it yet.
data MonthView {
  month: YearMonth,
  phase: Phase,
  target: Units? = none,
  net_sales: Units? = none,
  bonus: Bonus? = none,
  best_bonus: Bonus? = none,
}

// These have room for all 120,000 months that can be named.
data Total { target: Int, net_sales: Int, bonus: Money, best_bonus: Money }

data History is Json { months: List<MonthView>, total: Total }

fn show(by: MaybeStaff<Text>, request: Request, name: Str, product: Str) -> Response {
  found = accounts.find_salesperson(database.members(), name)
  access.read_for(by.caller, request, state => {
    salesperson = error.found(found)
    access.refuse_colleague(by, salesperson)
    http.json_of(200, history(state, by, salesperson.name, product))
  })
}

fn history(state: State, by: MaybeStaff<Text>, name: Str, product: Str) -> History {
  var months = List<MonthView>()
  for month in state.months.all().keys() {
    if state.seats.has((month, name)) and state.rates.has((month, product)) {
      months.push(view(state, by, (month, name, product)))
    }
  }

  History { total: total_of(months), months }
}

fn view(state: State, by: MaybeStaff<Text>, key: LineKey) -> MonthView {
  (month, name, product) = key
  phase = error.found(state.months.get(month)).phase

  // They haven't sealed or sold anything. That's no secret, since the plan shows who has sealed.
  if not state.lines.has(key) {
    return MonthView { month, phase, target: 0, net_sales: 0, bonus: 0, best_bonus: 0 }
  }

  sheet = access.sheet_if_shown(state, by, month, name) else return MonthView { month, phase }
  line = sheet.line(state, product)
  net_sales = line.figures.net_sales()
  best_bonus = line.bonus_with(net_sales)
  MonthView { month, phase, target: line.target, net_sales, bonus: line.bonus(), best_bonus }
}

fn total_of(months: [MonthView]) -> Total {
  var total = Total { target: 0, net_sales: 0, bonus: 0, best_bonus: 0 }
  for shown in months {
    total.target += shown.target else 0
    total.net_sales += shown.net_sales else 0
    total.bonus += shown.bonus else 0
    total.best_bonus += shown.best_bonus else 0
  }

  total
}
