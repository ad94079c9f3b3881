// The company's plan for a month: the rates for each product, and each territory's salespeople and
// goals.
import error
import json { Json }
import time { YearMonth }
import server/http { MaybeStaff, Request, Response, Staff }
import server/members { Members }
import server/verbs { Verbs }
import ./access
import ./accounts
import ./calendar
import ./formula { Rates, Units }
import ./invariants
import ./refusals { bad_field }
import ./slug { Slug }
import ./state { database, Month, Phase, Seat, State, Territory }

pub fn add_routes(edit router: http.Router<Text>) {
  router.read("GET /months/:month", show)
  router.with(http.Options { max_body: 2 << 20 }, group => {
    // allow(mass-assignment): the manager is meant to set all three rates.
    group.write("PUT /months/:month", publish)
  })
}

const max_salespeople = 1_000

type Products = Map<Slug, Rates> where 1 <= it.size <= 200, "must have 1 to 200 products"
type Names = List<Slug> where not it.is_empty(), "must have at least one salesperson"
data NewTerritory { salespeople: Names, goals: Map<Slug, Units> }

type Territories = Map<Slug, NewTerritory>
  where 1 <= it.size <= 100, "must have 1 to 100 territories"

data NewPlan is Json { products: Products, territories: Territories, seal_by: Moment? }

// The default is the month's start, since whoever sealed later would know some of their sales.
fn NewPlan.deadline(self, month: YearMonth) -> Moment {
  @seal_by else month.first_day().start_of_day()
}

data Published is Json { revision: Int, seal_by: Moment }

fn publish(manager: Staff<Text>, request: Request, month: YearMonth, plan: NewPlan) -> Response {
  database.write(request, manager, (state, tx) => {
    if state.is_plan_fixed(month) {
      check_addition(state, tx.members, month, plan)
      add_people(edit state, tx.members, month, plan)
    } else {
      check_deadline(state, month, plan, tx.now)
      replace_plan(edit state, tx.members, month, plan)
    }

    seal_by = plan.deadline(month)
    revision = (state.months.get(month)?.revision else 0) + 1
    state.months.put(month, Month { revision, seal_by })
    http.json_of(200, Published { revision, seal_by })
  })
}

// Until a month is over, it can't be given a new deadline that has already come.
fn check_deadline(state: State, month: YearMonth, plan: NewPlan, now: Moment) {
  seal_by = plan.deadline(month)
  is_new = seal_by != state.months.get(month)?.seal_by
  if is_new and seal_by <= now and not calendar.is_over(month, now) {
    fail bad_field("seal_by", "has already come, so give a later one")
  }
}

// A fixed plan can only gain people, and only until its month is closed.
fn check_addition(state: State, people: Members, month: YearMonth, plan: NewPlan) {
  if state.is_closed(month) or not only_adds_people(state, people, month, plan) {
    fail error.conflict("The month has sealed targets, or is closed.", code: "plan_fixed")
  }
}

// Whether `plan` is the stored one, with more names at the end of some list.
fn only_adds_people(state: State, people: Members, month: YearMonth, plan: NewPlan) -> Bool {
  plan.deadline(month) == state.months.get(month)?.seal_by
    and plan.products.size == state.rates.count_under(month)
    and plan.products.all((product, rates) => state.rates.get((month, product)) == rates)
    and plan.territories.size == state.territories.count_under(month)
    and plan.territories.all((name, new) => {
      state.territories.get((month, name)) is some(stored) and new.extends(stored, people)
    })
    and plan.territories.values().sum(new => new.salespeople.size) > state.seats.count_under(month)
}

// Whether it has the same goals, and its list begins with the same people, in any case of letters.
fn NewTerritory.extends(self, stored: Territory, people: Members) -> Bool {
  @goals.size == stored.goals.size
    and @goals.all((product, goal) => stored.goals.get(product) == goal)
    and @salespeople.first_items(stored.salespeople.size).map(name => people.by_name(name)?.name)
      == stored.salespeople.map(name => some(name))
}

fn add_people(edit state: State, people: Members, month: YearMonth, plan: NewPlan) {
  claim if succeeds and invariants.seats_match_territories(old state) {
    invariants.seats_match_territories(state)
  }

  claim invariants.only_planned(old state, state, month)
  claim invariants.only_seated(old state, state)

  for name, territory in plan.territories {
    seat_people(edit state, people, month, name, territory.salespeople)
  }
}

fn replace_plan(edit state: State, people: Members, month: YearMonth, plan: NewPlan) {
  claim if succeeds and invariants.seats_match_territories(old state) {
    invariants.seats_match_territories(state)
  }

  claim invariants.only_planned(old state, state, month)

  _ = state.rates.remove_range(:under(month))
  _ = state.territories.remove_range(:under(month))
  _ = state.seats.remove_range(:under(month))
  for product, rates in plan.products {
    invariant invariants.only_planned(old state, state, month)

    state.rates.insert((month, product), rates)
  }

  for name, territory in plan.territories {
    invariant if invariants.seats_match_territories(old state) {
      invariants.seats_match_territories(state)
    }

    add_territory(edit state, people, month, name, territory)
  }
}

fn add_territory(
  edit state: State,
  people: Members,
  month: YearMonth,
  name: Str,
  new: NewTerritory,
) {
  claim if succeeds and invariants.seats_match_territories(old state) {
    invariants.seats_match_territories(state)
  }

  claim invariants.only_planned(old state, state, month)

  var territory = Territory { salespeople: [], goals: Map() }
  for product, goal in new.goals {
    if not state.rates.has((month, product)) {
      fail bad_field("territories.{name}.goals.{product}", "isn't one of the plan's products")
    }

    territory.goals[product] = goal
  }

  state.territories.insert((month, name), territory)
  seat_people(edit state, people, month, name, new.salespeople)
}

// Seats those of `listed` who come after the people that the territory already has. In a new
// territory, that's all of them.
fn seat_people(
  edit state: State,
  people: Members,
  month: YearMonth,
  territory_name: Str,
  listed: [Slug],
) {
  claim if succeeds and invariants.seats_match_territories(old state) {
    invariants.seats_match_territories(state)
  }

  claim invariants.only_planned(old state, state, month)
  claim invariants.only_seated(old state, state)

  var territory = state.territory(month, territory_name)
  var seated = List<Text>()
  for at in territory.salespeople.size..listed.size {
    invariant every key: (YearMonth, Text) {
      if key.0 == month and seated.has(key.1) {
        (old state).seats.row(key) is none and state.seats.row(key)?.territory == territory_name
      } else {
        identical(state.seats.row(key), (old state).seats.row(key))
      }
    }

    field = "territories.{territory_name}.salespeople[{at}]"
    member = accounts.find_salesperson(people, listed[at])
      else fail bad_field(field, "isn't a salesperson's name")
    if state.seats.has((month, member.name)) { fail bad_field(field, "is already in the plan") }
    if state.seats.count_under(month) >= max_salespeople {
      fail bad_field(field, "is over the limit of 1,000 salespeople")
    }

    state.seats.insert((month, member.name), Seat { member: member.id, territory: territory_name })
    seated.push(member.name)
  }

  territory.salespeople.append(seated)
  state.territories.put((month, territory_name), territory)
}

data TerritoryView { salespeople: List<Text>, not_sealed: List<Text>, goals: Map<Text, Units> }

data PlanView is Json {
  phase: Phase,
  revision: Int,
  seal_by: Moment,
  products: Map<Text, Rates>,
  territories: Map<Text, TerritoryView>,
}

fn show(by: MaybeStaff<Text>, request: Request, month: YearMonth) -> PlanView {
  viewer = access.viewer_for(by)
  access.read_for(by.caller, request, state => {
    Month { phase, revision, seal_by } = viewer.month(state, month)
    var view = PlanView { phase, revision, seal_by, products: Map(), territories: Map() }
    for row in state.rates.all().under(month) { view.products[row.key().1] = row.value() }
    for name in viewer.visible_territories(state, month) {
      Territory { salespeople, goals } = state.territory(month, name)
      not_sealed = salespeople.filter(person => not state.seals.has((month, person)))
      view.territories[name] = TerritoryView { salespeople, not_sealed, goals }
    }

    view
  })
}
