// What a salesperson has earned, and what a different target would have paid.
import error
import json { Json }
import time { YearMonth }
import server/http { MaybeStaff, Request }
import server/verbs { Verbs }
import ./access
import ./formula { Bonus, Money, Units }
import ./line { Line }
import ./state { database, Phase }

pub fn add_routes(edit router: http.Router<Text>) {
  router.read("GET /months/:month/people/:name/statement", show_statement)
}

data LineView { target: Units, sold: Units, returned: Units, bonus: Bonus }

fn view(line: Line) -> LineView {
  figures = line.figures
  LineView {
    target: line.target,
    sold: figures.sold,
    returned: figures.returned,
    bonus: line.bonus(),
  }
}

data Statement is Json { phase: Phase, bonus: Money, products: Map<Text, LineView> }

fn show_statement(
  by: MaybeStaff<Text>,
  request: Request,
  month: YearMonth,
  name: Str,
) -> Statement {
  database.read(request, state => {
    sheet = access.sheet_for(state, by, month, name)
    phase = error.found(state.months.get(month)).phase
    var statement = Statement { phase, bonus: 0, products: Map() }
    for product in state.products(month) {
      line = sheet.line(state, product)
      statement.bonus += line.bonus()
      statement.products[product] = view(line)
    }

    statement
  })
}
