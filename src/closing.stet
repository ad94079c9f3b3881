// Closing a month's targets, and comparing them with the company's goals.
import error
import json { Json }
import time { YearMonth }
import server/http { MaybeStaff, Request, Response, Staff }
import server/verbs { Verbs }
import ./access
import ./calendar
import ./formula { Units }
import ./sharing
import ./state { are_distinct, database, State, Territory }

pub fn add_routes(edit router: http.Router<Text>) {
  router.write("POST /months/:month/close", close)

  // In the largest plan these read 200,000 lines, which can take longer than the usual CPU limit.
  router.with(http.Options { slow: :finish }, group => {
    group.read("GET /months/:month/territories", show_totals)
    group.read("GET /months/:month/territories/:territory", show_territory)
    group.read("GET /months/:month/people/:name/shares", show_shares)
  })
}

// Closing a month again does nothing.
fn close(manager: Staff<Text>, request: Request, month: YearMonth) -> Response {
  database.write(request, manager, (state, tx) => {
    var plan = error.found(state.months.get(month))
    if plan.takes_targets(tx.now)
        and not calendar.is_over(month, tx.now)
        and not state.has_everyone_sealed(month) {
      fail error.conflict("Someone in the plan still has time to seal.", code: "too_early")
    }

    if plan.phase is :open { plan.phase = :closed }
    state.months.put(month, plan)
    http.empty(204)
  })
}

data Total { goal: Units, targets: Size, shortfall: Units }
data Part { target: Units, share: Units }

// One product in one territory, with each salesperson's part in it.
data Coverage { total: Total, people: Map<Text, Part> }

// Someone who didn't seal has a target of 0, and a product with no goal has a goal of 0.
fn coverage(state: State, month: YearMonth, territory: Territory, product: Str) -> Coverage {
  spec names = territory.salespeople
  spec sealed = names.sum(name => state.target((month, name, product)))
  claim if succeeds {
    result.total.targets == sealed
      and result.total.goal == (territory.goals.get(product) else 0)
      and result.total.shortfall == max(result.total.goal - sealed, 0)
  }

  // A plan lists nobody twice.
  claim if succeeds and are_distinct(names) {
    every at, name in names {
      result.people.get(name) is some(part)
        and part.target == state.target((month, name, product))
        and part.share == sharing.shares(result.total.shortfall, names.size)[at]
    }
  }

  var targets = List<Units>()
  for done, name in territory.salespeople {
    invariant targets == names[..done].map(each => state.target((month, each, product)))

    targets.push(access.unsealed_sheet(state, month, name).line(state, product).target)
  }

  goal = territory.goals.get(product) else 0
  sum = targets.sum(target => Int(target))
  total = Total { goal, targets: sum, shortfall: sharing.shortfall(goal, sum) }
  shares = sharing.shares(total.shortfall, targets.size)
  var people = Map<Text, Part>()
  for at, name in territory.salespeople {
    invariant if are_distinct(names) {
      every i in 0..at {
        people.get(names[i]) == Part { target: targets[i], share: shares[i] }
      }
    }

    people[name] = Part { target: targets[at], share: shares[at] }
  }

  Coverage { total, people }
}

data Totals is Json { territories: Map<Text, Map<Text, Total>> }

fn show_totals(manager: Staff<Text>, request: Request, month: YearMonth) -> Totals {
  access.read_for(http.caller_of_staff(manager), request, state => {
    _ = error.found(state.months.get(month))
    var territories = Map<Text, Map<Text, Total>>()
    for ((_, name), territory) in state.territories.all().under(month).to_list() {
      edit totals = territories.get_or_insert(name, Map())
      for product in state.products(month) {
        totals[product] = coverage(state, month, territory, product).total
      }
    }

    Totals { territories }
  })
}

data TerritoryReport is Json { products: Map<Text, Coverage> }

// This reply can be many megabytes, so it's written inside the read, which may run past the CPU
// limit.
fn show_territory(
  manager: Staff<Text>,
  request: Request,
  month: YearMonth,
  territory: Str,
) -> Response {
  access.read_for(http.caller_of_staff(manager), request, state => {
    found = error.found(state.territories.get((month, territory)))
    var products = Map<Text, Coverage>()
    for product in state.products(month) {
      products[product] = coverage(state, month, found, product)
    }

    http.json_of(200, TerritoryReport { products })
  })
}

data Shares is Json { products: Map<Text, Part> }

fn show_shares(by: MaybeStaff<Text>, request: Request, month: YearMonth, name: Str) -> Shares {
  access.read_for(by.caller, request, state => {
    sheet = access.sheet_for(state, by, month, name)
    territory = state.territory(month, sheet.territory)
    var products = Map<Text, Part>()
    for product in state.products(month) {
      products[product] = coverage(state, month, territory, product).people.get(name)
        else panic("a seat's territory lists its salesperson")
    }

    Shares { products }
  })
}
