// Settling a month, which fixes the bonuses to be paid. Whatever comes in after that is an
// adjustment to the same month.
import error
import json { Json }
import time { YearMonth }
import server/http { MaybeStaff, Request, Response, Staff }
import server/verbs { Verbs }
import ./access
import ./calendar
import ./formula { Money }
import ./line { Pay }
import ./refusals { bad_field, not_closed }
import ./state { Cause, database, Phase, State }

pub fn add_routes(edit router: http.Router<Text>) {
  router.write("POST /months/:month/settle", settle)
  router.read("GET /months/:month/people/:name/adjustments", list_adjustments)

  // This reads every line of the month.
  router.with(http.Options { slow: :finish }, group => {
    group.read("GET /months/:month/payroll", show_payroll)
  })
}

// Each line already holds its on-time bonus, so this takes no longer in a large company. Settling a
// month again does nothing.
fn settle(manager: Staff<Text>, request: Request, month: YearMonth) -> Response {
  database.write(request, manager, (state, tx) => {
    var plan = error.found(state.months.get(month))
    if plan.phase is :open { fail not_closed() }
    if not calendar.is_over(month, tx.now) {
      fail error.conflict("The month isn't over yet.", code: "too_early")
    }

    plan.phase = :settled
    state.months.put(month, plan)
    http.empty(204)
  })
}

data Payroll is Json { phase: Phase, total: Pay, people: Map<Text, Pay> }

fn show_payroll(manager: Staff<Text>, request: Request, month: YearMonth) -> Payroll {
  access.read_for(http.caller_of_staff(manager), request, state => payroll(state, month))
}

fn payroll(state: State, month: YearMonth) -> Payroll {
  claim if succeeds {
    every name: Text {
      result.people.has(name) == (state.seats.row((month, name)) is not none)
    }
  }

  claim if succeeds {
    every name, pay in result.people { state.pays(pay, month, name, state.products(month)) }
  }

  claim if succeeds { result.total.is_total_of(result.people.values()) }

  phase = error.found(state.months.get(month)).phase
  products = state.products(month)
  seats = state.seats.all().under(month).keys()
  var people = Map<Text, Pay>()
  for done, (_, name) in seats {
    invariant every each: Text { people.has(each) == seats[..done].has((month, each)) }
    invariant every each, pay in people { state.pays(pay, month, each, products) }

    people[name] = access.unsealed_sheet(state, month, name).pay(state, products)
  }

  Payroll { phase, total: Pay.total(people.values()), people }
}

data AdjustmentView { id: Text, at: Moment, product: Text, cause: Cause, amount: Money }
data Adjustments { adjustments: List<AdjustmentView>, next: Text? }
Adjustments is Json { writes_null = true }

type PageSize = Int where 1 <= it <= 1_000
data Wanted is http.Query { from: Text = "", limit: PageSize = 100 }

fn list_adjustments(
  by: MaybeStaff<Text>,
  request: Request,
  month: YearMonth,
  name: Str,
  wanted: Wanted,
) -> Adjustments {
  access.read_for(by.caller, request, state => {
    sheet = access.sheet_for(state, by, month, name)
    rows = state.adjustments.all().under((month, name))
    page = rows.page(wanted.from, wanted.limit, ((_, _, id), stored) => {
      late = sheet.adjustment(stored)
      AdjustmentView {
        id,
        at: late.at,
        product: late.line_key.2,
        cause: late.cause,
        amount: late.amount,
      }
    })

    // `page` starts over for a cursor that isn't this list's. One that is comes after an
    // adjustment, and those are never removed, so it can't lead to the start.
    first = state.adjustments.all().under((month, name)).limit(1).keys().map(key => key.2)
    if wanted.from != "" and page.items.first()?.id == first.first() {
      fail bad_field("from", "marks no place in this list")
    }

    Adjustments { adjustments: page.items, next: page.next }
  })
}
