// What a salesperson has earned, and what a different target would have paid.
import error
import json { Json }
import time { Date, YearMonth }
import server/http { MaybeStaff, Request }
import server/verbs { Verbs }
import ./access
import ./formula { Bonus, Money, Units }
import ./line { Figures, Line, Pay }
import ./state { LineKey, Phase, State }

pub fn add_routes(edit router: http.Router<Text>) {
  router.read("GET /months/:month/people/:name/statement", show_statement)
  router.read("GET /months/:month/people/:name/what-if/:product", show_what_if)
}

data LineView {
  target: Units,
  days_without_stock: List<Date>,
  reduced_target: Units,
  sold: Int,
  returned: Int,
  counted_target: Units,
  bonus: Bonus,
  best_bonus: Bonus,
}

fn view(line: Line, take days_without_stock: List<Date>) -> LineView {
  Figures { stock, sold, returned } = line.figures
  LineView {
    target: line.target,
    days_without_stock,
    reduced_target: formula.reduced_target(line.target, stock),
    sold,
    returned,
    counted_target: formula.counted_target(line.target, stock, line.figures.net_sales()),
    bonus: line.bonus(),
    best_bonus: line.best_bonus(),
  }
}

data Statement is Json { salesperson: Text, phase: Phase, pay: Pay, products: Map<Text, LineView> }

fn show_statement(
  by: MaybeStaff<Text>,
  request: Request,
  month: YearMonth,
  name: Str,
) -> Statement {
  access.read_for(by.caller, request, state => statement(state, by, month, name))
}

fn statement(state: State, by: MaybeStaff<Text>, month: YearMonth, name: Str) -> Statement {
  spec products = state.products(month)
  claim if succeeds { state.pays(result.pay, month, name, products) }
  claim if succeeds {
    every product in products {
      result.products.get(product) is some(shown) and shows(shown, state, (month, name, product))
    }
  }

  sheet = access.sheet_for(state, by, month, name)
  phase = error.found(state.months.get(month)).phase
  listed = state.products(month)
  var views = Map<Text, LineView>()
  for done, product in listed {
    invariant every each in listed[..done] {
      views.get(each) is some(shown) and shows(shown, state, (month, name, each))
    }

    shortages = state.shortages.all().under((month, sheet.territory, product)).keys()
    views[product] = view(sheet.line(state, product), shortages.map(key => key.3))
  }

  Statement { salesperson: name, phase, pay: sheet.pay(state, listed), products: views }
}

// The figures are the stored ones, and the rest is what the formula makes of them.
spec fn shows(shown: LineView, state: State, key: LineKey) -> Bool {
  (shown.target, shown.sold, shown.returned)
      == (state.target(key), state.sold(key), state.returned(key))
    and shown.reduced_target == formula.reduced_target(shown.target, state.stock(key))
    and shown.counted_target
      == formula.counted_target(shown.target, state.stock(key), state.net_sales(key))
    and shown.bonus == state.bonus(key)
    and shown.best_bonus == state.bonus_with(key, state.net_sales(key))
}

data Alternatives is http.Query { target: List<Units> = [] }
data Alternative { target: Units, bonus: Bonus, difference: Money }

data WhatIf is Json {
  target: Units,
  net_sales: Units,
  bonus: Bonus,
  alternatives: List<Alternative>,
}

fn show_what_if(
  by: MaybeStaff<Text>,
  request: Request,
  month: YearMonth,
  name: Str,
  product: Str,
  asked: Alternatives,
) -> WhatIf {
  access.read_for(
    by.caller,
    request,
    state => what_if(state, by, month, name, product, asked.target),
  )
}

fn what_if(
  state: State,
  by: MaybeStaff<Text>,
  month: YearMonth,
  name: Str,
  product: Str,
  asked: [Units],
) -> WhatIf {
  spec key = (month, name, product)
  claim if succeeds {
    result.target == state.target(key)
      and result.net_sales == state.net_sales(key)
      and result.bonus == state.bonus(key)
  }

  claim if succeeds {
    every other in result.alternatives {
      other.bonus == state.bonus_with(key, other.target)
        and other.difference == other.bonus - result.bonus
    }
  }

  claim if succeeds and asked.size > 0 { result.alternatives.map(other => other.target) == asked }

  sheet = access.sheet_for(state, by, month, name)
  _ = error.found(state.rates.get((month, product)))
  line = sheet.line(state, product)
  net_sales = line.figures.net_sales()
  targets = if asked.is_empty() { formula.amounts_around(net_sales) } else { copy asked }
  alternatives = targets.map(target => {
    bonus = line.bonus_with(target)
    Alternative { target, bonus, difference: bonus - line.bonus() }
  })

  WhatIf { target: line.target, net_sales, bonus: line.bonus(), alternatives }
}

// The formula's two rules, for the total of a person's products.
pub proof fn no_targets_beat_the_matching_ones(
  state: State,
  month: YearMonth,
  name: Text,
  products: [Text],
) {
  claim products.sum(product => state.bonus((month, name, product)).units) <= products.sum(
    product => state.bonus_with(
      (month, name, product),
      state.net_sales((month, name, product)),
    ).units
  )

  // It holds for the total because it holds for each product.
  prove every product in products {
    state.bonus((month, name, product))
      <= state.bonus_with((month, name, product), state.net_sales((month, name, product)))
  } by {
    // Each product follows from the lemma about the formula.
    key = (month, name, product)
    if state.line(key) is some(line) {
      formula.no_target_beats_the_matching_one(
        line.rates,
        line.target,
        line.figures.stock,
        state.net_sales(key),
      )
    }
  }
}

pub proof fn selling_more_never_lowers_a_total(
  fewer: State,
  more: State,
  month: YearMonth,
  name: Text,
  products: [Text],
) {
  require every product in products { has_sold_as_much(fewer, more, (month, name, product)) }

  claim products.sum(product => fewer.bonus((month, name, product)).units)
    <= products.sum(product => more.bonus((month, name, product)).units)

  prove every product in products {
    fewer.bonus((month, name, product)) <= more.bonus((month, name, product))
  } by {
    key = (month, name, product)
    if fewer.line(key) is some(line) {
      formula.selling_more_never_pays_less(
        line.rates,
        line.target,
        line.figures.stock,
        fewer.net_sales(key),
        more.net_sales(key),
      )
    }
  }
}

// The terms are the same, and the net sales are no lower.
spec fn has_sold_as_much(fewer: State, more: State, key: LineKey) -> Bool {
  was = fewer.line(key) else return true
  more.line(key) is some(now)
    and (now.rates, now.target, now.figures.stock) == (was.rates, was.target, was.figures.stock)
    and fewer.net_sales(key) <= more.net_sales(key)
}
