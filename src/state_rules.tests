// These tests break each rule in `State.rules` on purpose. The routes never do, so nothing else
// would notice if a rule were weakened or removed.

import ./line { Figures }

const april = YearMonth { year: 2027, month: 4 }
const today = april.last_day().start_of_day()
const soap = Rates { over: 0.50, target: 1.00, short: 1.50 }

// Ann and Bo sell soap, and only Ann has sealed. A member's id is their name.
fn sample() -> State {
  var state = State {}
  state.months.put(april, Month { revision: 1, seal_by: today + 1h })
  state.rates.put((april, "soap"), soap)
  for name in ["ann", "bo"] {
    state.seats.put((april, name), Seat { member: name, territory: "north" })
  }

  seal(edit state, "ann", 300)
  state
}

fn seal(edit state: State, name: Str, target: Units, rates: Rates = soap) {
  state.lines.put((april, name, "soap"), Private(name, Line(rates, target, full_stock(april))))
  state.seals.put((april, name), Moment.epoch())
}

// Returns the name of the rule that the edit breaks, or "". Meg is the manager.
fn broken_by(user_id: Str, before: State, make_edit: fn(edit State), now: Moment = today) -> Text {
  role = if user_id == "meg" { manager_role } else { 0 }
  var after = copy before, tx = saved_state.fake_tx(user_id, now, role)
  make_edit(edit after)
  saved_state.run_rules(before, after, edit tx)
  if tx.broken_rule is some(broken) { "{broken.text()}" } else { "" }
}

test "only a manager changes a plan, and a seal fixes its rates, seats and deadline" {
  expect broken_by("meg", State {}, state => state.rates.put((april, "tea"), soap)) == ""
  expect broken_by("ann", State {}, state => state.rates.put((april, "tea"), soap))
    .contains("only a manager")
  expect broken_by("meg", sample(), state => state.rates.remove((april, "soap"))).contains("fixed")
  expect broken_by("meg", sample(), state => state.seats.remove((april, "bo"))).contains("fixed")

  extended = Month { revision: 1, seal_by: today + 2h }
  expect broken_by("meg", sample(), state => state.months.put(april, extended)).contains("fixed")
}

// Lists these people in the north, and gives a seat to any who have none.
fn list_in_north(edit state: State, salespeople: List<Text>, goal: Units = 9) {
  goals = Map<Text, Units>.of_pairs([("soap", goal)])
  state.territories.put((april, "north"), Territory { salespeople, goals })
  for name in salespeople {
    state.seats.put((april, name), Seat { member: name, territory: "north" })
  }
}

test "a fixed plan only gains people, at the end of a list, and only until closing" {
  var open = sample()
  list_in_north(edit open, ["ann", "bo"])
  with_cy: List<Text> = ["ann", "bo", "cy"]
  expect broken_by("meg", open, state => list_in_north(edit state, with_cy)) == ""
  expect broken_by("ann", open, state => list_in_north(edit state, with_cy)).contains("manager")
  expect broken_by("meg", open, state => list_in_north(edit state, with_cy, goal: 8))
    .contains("fixed")
  others: List<List<Text>> = [["cy", "ann", "bo"], ["bo", "ann", "cy"], ["ann", "cy"]]
  for names in others {
    expect broken_by("meg", open, state => list_in_north(edit state, names)).contains("fixed")
  }

  moved = Seat { member: "bo", territory: "south" }
  expect broken_by("meg", open, state => state.seats.put((april, "bo"), moved)).contains("fixed")
  south = Territory { salespeople: ["cy"], goals: Map() }
  expect broken_by("meg", open, state => state.territories.put((april, "south"), south))
    .contains("fixed")

  // Nor may they be added by the change that closes it, which hasn't waited for their seal.
  seal(edit open, "bo", 200)
  var closed = copy open
  set_phase(edit closed, :closed)
  for before in [open, closed] {
    expect broken_by("meg", before, state => {
      list_in_north(edit state, with_cy)
      set_phase(edit state, :closed)
    }).contains("until closing")
  }
}

test "a sealed target and its rates never change" {
  better = Rates { ..soap, over: 0.90 }
  expect broken_by("ann", sample(), state => seal(edit state, "ann", 200)).contains("never change")
  expect broken_by("ann", sample(), state => seal(edit state, "ann", 300, better))
    .contains("never change")
  expect broken_by("meg", sample(), state => state.lines.remove((april, "ann", "soap")))
    .contains("never change")
}

test "a target is sealed by its owner, in time, at the plan's rates" {
  var late = sample()
  _ = late.months.update(april, month => { month.seal_by = today })
  better = Rates { ..soap, over: 0.90 }
  expect broken_by("bo", sample(), state => seal(edit state, "bo", 200)) == ""
  expect broken_by("meg", sample(), state => seal(edit state, "bo", 200)).contains("by its owner")
  expect broken_by("bo", late, state => seal(edit state, "bo", 200)).contains("in time")
  expect broken_by("bo", sample(), state => seal(edit state, "bo", 200, better)).contains("rates")
  expect broken_by("bo", sample(), state => {
    seal(edit state, "bo", 200)
    state.seals.remove((april, "bo"))
  }).contains("is sealed")
}

test "a seal that a reset has hidden stays hidden" {
  var state = sample()
  key = (april, "ann")
  expect broken_by("meg", state, changed => changed.hidden_seals.put(key, HiddenSeal {})) == ""
  state.hidden_seals.put(key, HiddenSeal {})
  expect broken_by("meg", state, changed => changed.hidden_seals.remove(key)).contains("hidden")
}

fn set_phase(edit state: State, phase: Phase) {
  _ = state.months.update(april, month => { month.phase = phase })
}

fn sample_in(phase: Phase) -> State {
  var state = sample()
  set_phase(edit state, phase)
  state
}

test "only a manager moves a month on, and never back" {
  closed = sample_in(:closed)
  var sealed = sample()
  seal(edit sealed, "bo", 200)
  expect broken_by("meg", sealed, state => set_phase(edit state, :closed)) == ""
  expect broken_by("ann", sealed, state => set_phase(edit state, :closed)).contains("manager")
  expect broken_by("meg", closed, state => set_phase(edit state, :open)).contains("never back")
  expect broken_by("meg", closed, state => state.months.remove(april)).contains("never back")
  expect broken_by("bo", closed, state => seal(edit state, "bo", 200)).contains("in time")
}

test "a month stays open for whoever may still seal" {
  phase = each(Phase.closed, Phase.settled)
  (seal_by, end) = each((today + 1h, today + 1h), (today + 25h, today + 24h))
  var open = sample()
  _ = open.months.update(april, month => { month.seal_by = seal_by })
  expect broken_by("meg", open, state => set_phase(edit state, phase), end - 1ms)
    .contains("stays open")
  expect broken_by("meg", open, state => set_phase(edit state, phase), end) == ""
}

test "until a month is over, a new deadline is still to come" {
  var draft = State {}
  if each(false, true) {
    draft.months.put(april, Month { revision: 1, seal_by: today + 1h })
  }

  revised = Month { revision: 2, seal_by: today }
  for (now, is_allowed) in [
    (today - 1ms, true),
    (today, false),
    (today + 24h - 1ms, false),
    (today + 24h, true),
  ] {
    broken = broken_by("meg", draft, state => state.months.put(april, revised), now)
    expect if is_allowed { broken == "" } else { broken.contains("still to come") }
  }

  draft.months.put(april, Month { revision: 1, seal_by: today })
  expect broken_by("meg", draft, state => state.months.put(april, revised)) == ""
}

test "a month that was closed too soon can still be settled" {
  expect broken_by("meg", sample_in(:closed), state => set_phase(edit state, :settled)) == ""
}

fn add_sale(edit state: State, id: Str, units: Quantity, date: Date = april.first_day()) {
  state.sales.put(id, Sale { salesperson: "ann", product: "soap", date, units })
}

fn set_figures(edit state: State, sold: Units, returned: Units = 0, days_out: u8 = 0) {
  var line = Line(soap, 300, full_stock(april))
  line.record(Figures { stock: Stock { days: 30, days_out }, sold, returned })
  state.lines.put((april, "ann", "soap"), Private("ann", line))
}

test "each sale counts once, in its own month, and is never forgotten" {
  var state = sample_in(:closed)
  for (sold, month, is_allowed) in [(5, 4, true), (0, 4, false), (10, 4, false), (5, 5, false)] {
    broken = broken_by("meg", state, changed => {
      add_sale(edit changed, "s1", 5, YearMonth { year: 2027, month }.first_day())
      set_figures(edit changed, sold)
    })

    expect if is_allowed { broken == "" } else { broken.contains("counts once") }
  }

  add_sale(edit state, "s1", 5)
  expect broken_by("meg", state, changed => changed.sales.remove("s1")).contains("forgotten")
  expect broken_by("meg", state, changed => add_sale(edit changed, "s1", 5, april.last_day()))
    .contains("never changed")
}

// Ann has sold 250 in one sale.
fn sample_with_sale(phase: Phase) -> State {
  var state = sample_in(phase)
  add_sale(edit state, "s1", 250)
  set_figures(edit state, sold: 250)
  state
}

// Saves a return of 5, and takes the given amounts off the line and the sale.
fn add_return(edit state: State, off_line: Units, off_sale: Units, name: Str = "ann") {
  state.returns.put("r1", Return { sale: "s1", line_key: (april, name, "soap"), units: 5 })
  _ = state.sales.update("s1", sale => { sale.returned = off_sale })
  set_figures(edit state, sold: 250, returned: off_line)
}

test "each return counts once, against its own sale, and is never forgotten" {
  var sold = sample_with_sale(:closed)
  expect broken_by("meg", sold, state => add_return(edit state, 5, 5)) == ""
  expect broken_by("meg", sold, state => add_return(edit state, 0, 5)).contains("return counts")
  expect broken_by("meg", sold, state => add_return(edit state, 10, 5)).contains("return counts")
  expect broken_by("meg", sold, state => add_return(edit state, 5, 5, "bo")).contains("its sale")
  expect broken_by("meg", sold, state => add_return(edit state, 5, 0)).contains("returned twice")

  add_return(edit sold, 5, 5)
  expect broken_by("meg", sold, state => state.returns.remove("r1")).contains("forgotten")
}

test "each day without stock counts once, for its whole territory" {
  cases: List<(List<Text>, u8, Bool)> = [
    (["ann"], 1, true),
    (["ann"], 0, false),
    (["ann"], 2, false),
    (["ann", "bo"], 1, false),
  ]
  for (salespeople, days_out, is_allowed) in cases {
    var closed = sample_in(:closed)
    closed.territories.put((april, "north"), Territory { salespeople, goals: Map() })
    broken = broken_by("meg", closed, state => {
      state.shortages.put((april, "north", "soap", april.first_day()), Shortage {})
      set_figures(edit state, sold: 0, days_out: days_out)
    })

    expect if is_allowed { broken == "" } else { broken.contains("without stock") }
  }
}

test "no new sale or shortage is dated after tomorrow" {
  is_sale = each(true, false)
  var closed = sample_in(:closed)
  closed.territories.put((april, "north"), Territory { salespeople: ["ann"], goals: Map() })
  for (now, is_allowed) in [(today - 24h, true), (today - 24h - 1ms, false)] {
    broken = broken_by(
      "meg",
      closed,
      state => if is_sale {
        add_sale(edit state, "s1", 5, april.last_day())
        set_figures(edit state, sold: 5)
      } else {
        state.shortages.put((april, "north", "soap", april.last_day()), Shortage {})
        set_figures(edit state, sold: 0, days_out: 1)
      },
      now,
    )

    expect if is_allowed { broken == "" } else { broken.contains("after tomorrow") }
  }
}

// Saves a late return that costs Ann 7.50, with the given adjustments for it.
fn add_late_return(edit state: State, amounts: [Money]) {
  key: LineKey = (april, "ann", "soap")
  var line = inspect(state.lines.get(key) else panic("Ann has sealed"))
  _ = line.record_late(Figures { ..line.figures, returned: 5 })
  add_return(edit state, 5, 5)
  state.lines.put(key, Private("ann", line))
  for at, amount in amounts {
    late = Adjustment { line_key: key, cause: :returned("r1"), amount, at: Moment.epoch() }
    state.adjustments.put((april, "ann", "{at}"), Private("ann", late))
  }
}

test "a settled bonus changes only by adjustments, which add up and are never rewritten" {
  var settled = sample_with_sale(:settled)
  expect broken_by("meg", settled, state => add_late_return(edit state, [-7.50])) == ""
  expect broken_by("meg", settled, state => add_late_return(edit state, [])).contains("add up")
  expect broken_by("meg", settled, state => add_late_return(edit state, [-7.50, -7.50]))
    .contains("add up")
  expect broken_by("meg", settled, state => add_return(edit state, 5, 5)).contains("rewritten")

  add_late_return(edit settled, [-7.50])
  expect broken_by("meg", settled, state => state.adjustments.remove((april, "ann", "0")))
    .contains("rewritten")
}

const first_run = PayRun {
  id: "r1",
  at: today,
  by: "meg",
  protect_percent: 33,
  total: 300.50,
  months: [april],
}

// Saves a run that pays Ann 300.50 for April, with her payslip as `alter` leaves it.
fn add_run(edit state: State, alter: fn(edit Payslip)) {
  var ledger = Ledger()
  var slip = ledger.pay(Map.of_pairs([(april, first_run.total)]), [], first_run.protect_percent)
  alter(edit slip)
  state.pay_runs.put(1, first_run)
  state.payments.put((1, "ann"), Private("ann", Payment { salesperson: "ann", slip }))
  state.ledgers.put("ann", Private("ann", ledger))
}

test "only a manager records a run" {
  expect broken_by("meg", State {}, state => add_run(edit state, _ => {})) == ""
  expect broken_by("ann", State {}, state => add_run(edit state, _ => {})).contains("manager")
}

test "a recorded run is never changed, added to or forgotten" {
  var paid = State {}
  add_run(edit paid, _ => {})
  other = PayRun { ..first_run, by: "max" }
  expect broken_by("meg", paid, state => state.pay_runs.put(1, other)).contains("never changed")
  expect broken_by("meg", paid, state => state.pay_runs.remove(1)).contains("forgotten")
  expect broken_by("meg", paid, state => state.payments.remove((1, "ann"))).contains("forgotten")
  expect broken_by("meg", paid, state => add_run(edit state, slip => slip.new = Map()))
    .contains("never changed")

  var unlisted = State {}
  unlisted.pay_runs.put(1, first_run)
  expect broken_by("meg", unlisted, state => add_run(edit state, _ => {})).contains("never changed")
}

test "no run pays less than 0, or than what's protected" {
  expect broken_by("meg", State {}, state => add_run(edit state, slip => slip.paid = 99.16))
    .contains("protected")
  expect broken_by("meg", State {}, state => add_run(edit state, slip => {
    slip.new[april] = -1
    slip.paid = -0.01
  })).contains("less than 0")
}

test "each payment counts once, in its own ledger" {
  expect broken_by("meg", State {}, state => add_run(edit state, slip => slip.paid = 99.17))
    .contains("counts once")
  expect broken_by("meg", State {}, state => add_run(edit state, slip => slip.owes = 1))
    .contains("counts once")

  var paid = State {}
  add_run(edit paid, _ => {})
  expect broken_by("meg", paid, state => state.ledgers.remove("ann")).contains("counts once")
}
