// Publishing the company's plan for a month.
import json { Json }
import time { YearMonth }
import server/http { Request, Response, Staff }
import server/verbs { Verbs }
import ./formula { Rates }
import ./state { Code, database }

pub fn add_routes(edit router: http.Router<Text>) {
  // allow(mass-assignment): the manager is meant to set all three rates.
  router.write("PUT /months/:month", publish)
}

type Products = Map<Code, Rates> where 1 <= it.size <= 200, "must have 1 to 200 products"
data NewPlan is Json { products: Products }

fn publish(manager: Staff<Text>, request: Request, month: YearMonth, plan: NewPlan) -> Response {
  database.write(request, manager, (state, _) => {
    _ = state.rates.remove_range(:under(month))
    for product, rates in plan.products { state.rates.insert((month, product), rates) }
    http.json_of(200, plan)
  })
}
