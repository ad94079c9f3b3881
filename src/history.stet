// How one salesperson's targets for a product turned out, month by month.
import error
import json { Json }
import time { YearMonth }
import server/http { MaybeStaff, Request, Response }
import server/verbs { Verbs }
import ./access
import ./accounts
import ./formula { Bonus, Money, Units }
import ./state { database, LineKey, Phase, State }

pub fn add_routes(edit router: http.Router<Text>) {
  router.read("GET /people/:name/history/:product", show)
}

// The figures are left out if the target is sealed, and the caller may not see it yet.
data MonthView {
  month: YearMonth,
  phase: Phase,
  target: Units? = none,
  net_sales: Units? = none,
  bonus: Bonus? = none,
  best_bonus: Bonus? = none,
}

// These have room for all 120,000 months that can be named.
data Total { target: Int, net_sales: Int, bonus: Money, best_bonus: Money }

data History is Json { months: List<MonthView>, total: Total }

fn show(by: MaybeStaff<Text>, request: Request, name: Str, product: Str) -> Response {
  found = accounts.find_salesperson(database.members(), name)
  access.read_for(by.caller, request, state => {
    salesperson = error.found(found)
    access.refuse_colleague(by, salesperson)
    http.json_of(200, history(state, by, salesperson.name, product))
  })
}

fn history(state: State, by: MaybeStaff<Text>, name: Str, product: Str) -> History {
  // It has just the months whose plan has them both, oldest first.
  claim if succeeds {
    every month: YearMonth {
      result.months.any(shown => shown.month == month) == is_planned(state, (month, name, product))
    }
  }

  claim if succeeds { are_oldest_first(result.months) }
  claim if succeeds {
    every shown in result.months { shows(shown, state, by, (shown.month, name, product)) }
  }

  claim if succeeds { result.total.is_sum_of(result.months) }

  // No month, even a secret one, keeps the page from a manager or from its owner.
  claim if by.staff is not none or holds_every_seat(state, by.caller.id, name) { succeeds }

  var months = List<MonthView>()
  all = state.months.all().keys()
  for done, month in all {
    invariant every each: YearMonth {
      months.any(shown => shown.month == each)
        == (all[..done].has(each) and is_planned(state, (each, name, product)))
    }

    invariant every shown in months { shows(shown, state, by, (shown.month, name, product)) }

    if state.seats.has((month, name)) and state.rates.has((month, product)) {
      months.push(view(state, by, (month, name, product)))
    }
  }

  History { total: total_of(months), months }
}

spec fn is_planned(state: State, key: LineKey) -> Bool {
  (month, name, product) = key
  state.months.row(month) is not none
    and state.seats.row((month, name)) is not none
    and state.rates.row((month, product)) is not none
}

spec fn holds_every_seat(state: State, user_id: Str, name: Str) -> Bool {
  every month: YearMonth {
    if state.seats.row((month, name)) is some(seat) { seat.member == user_id }
  }
}

spec fn are_oldest_first(months: [MonthView]) -> Bool {
  every i in 0..months.size {
    every j in 0..i { months[j].month < months[i].month }
  }
}

// The figures are those that a statement is proved to show, unless there's a seal to keep.
spec fn shows(shown: MonthView, state: State, by: MaybeStaff<Text>, key: LineKey) -> Bool {
  (month, name, _) = key
  if shown.month != month or state.months.row(month)?.phase != shown.phase { return false }
  is_secret = shown.phase is :open
    and state.line(key) is not none
    and (by.staff is not none or state.hidden_seals.row((month, name)) is not none)
  if is_secret {
    return (shown.target, shown.net_sales, shown.bonus, shown.best_bonus)
      is (none, none, none, none)
  }

  shown.target == state.target(key)
    and shown.net_sales == state.net_sales(key)
    and shown.bonus == state.bonus(key)
    and shown.best_bonus == state.bonus_with(key, state.net_sales(key))
}

fn view(state: State, by: MaybeStaff<Text>, key: LineKey) -> MonthView {
  claim if succeeds { shows(result, state, by, key) }

  (month, name, product) = key
  phase = error.found(state.months.get(month)).phase

  // They haven't sealed or sold anything. That's no secret, since the plan shows who has sealed.
  if not state.lines.has(key) {
    return MonthView { month, phase, target: 0, net_sales: 0, bonus: 0, best_bonus: 0 }
  }

  sheet = access.sheet_if_shown(state, by, month, name) else return MonthView { month, phase }
  line = sheet.line(state, product)
  MonthView {
    month,
    phase,
    target: line.target,
    net_sales: line.figures.net_sales(),
    bonus: line.bonus(),
    best_bonus: line.best_bonus(),
  }
}

spec fn Total.is_sum_of(self, months: [MonthView]) -> Bool {
  @target == months.sum(shown => Int(shown.target else 0))
    and @net_sales == months.sum(shown => Int(shown.net_sales else 0))
    and @bonus.units == months.sum(shown => shown.bonus?.units else 0)
    and @best_bonus.units == months.sum(shown => shown.best_bonus?.units else 0)
}

fn total_of(months: [MonthView]) -> Total {
  claim result.is_sum_of(months)

  var total = Total { target: 0, net_sales: 0, bonus: 0, best_bonus: 0 }
  for shown in months {
    total.target += shown.target else 0
    total.net_sales += shown.net_sales else 0
    total.bonus += shown.bonus else 0
    total.best_bonus += shown.best_bonus else 0
  }

  total
}
