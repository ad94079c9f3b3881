// These tests run the whole server.
import json
import tasks
import server/access_test { Customer }
import server/request_search
import server/scenarios { anonymous, Reply, served_routes, TestClient }
import server/two_worlds
import ./formula { Money }
import ./scenes/company_model { Area, Company, Event, Period, Person, Place, Product, Slip, Target }
import ./scenes/helpers {
  adjustments, april, cents_at, close, close_april, close_with_sales, far_off, february, give_back,
  hire, hire_team, invite, is_bad, is_conflict, join, june, log_in, may, Plan, publish, put_run,
  Rates, read_plan, restart, sale, seal, sell, set_clock, settle, shortage, soap_plan, statement,
  take_over, tea_rates, Team, try_to_reset, usual_plan, with_closed_month, with_new_password,
  with_plan, with_server,
}

test "before closing, nobody else sees a sealed target" with scenarios {
  with_plan(team => {
    expect seal(team.ann, april, soap: 31_337_123, tea: 0).status() == 201
    for outsider in [team.meg, team.bo, team.cy] {
      expect not read_plan(outsider, april).contains("31337123")
    }

    for page in ["targets", "shares", "statement", "adjustments", "what-if/soap"] {
      expect team.bo.get("/months/{april}/people/ann/{page}").status() == 404
      expect team.cy.get("/months/{april}/people/ann/{page}").status() == 404
      expect is_conflict(team.meg.get("/months/{april}/people/ann/{page}"), "not_closed")
    }

    for page in ["payroll", "territories", "territories/north"] {
      expect is_conflict(team.meg.get("/months/{april}/{page}"), "not_closed")
    }

    expect is_conflict(team.bo.get("/months/{april}/people/bo/shares"), "not_closed")
  })
}

test "resetting an account hides what it has sealed until the month is closed" with scenarios {
  with_plan(team => {
    expect seal(team.ann, april, soap: 300, tea: 0).status() == 201
    expect seal(team.cy, april, soap: 150, tea: 0).status() == 201
    _ = take_over(team.meg, "ann")
    thief = take_over(team.meg, "ann")
    for page in ["targets", "shares", "statement", "adjustments", "what-if/soap"] {
      expect is_conflict(thief.get("/months/{april}/people/ann/{page}"), "hidden_by_reset")
    }

    expect is_conflict(seal(thief, april, soap: 300, tea: 0), "already_sealed")
    expect team.cy.get("/months/{april}/people/cy/targets").int_at("targets.soap") == 150

    later = close_april()
    for reader in [later.ann, later.meg] {
      expect reader.get("/months/{april}/people/ann/targets").int_at("targets.soap") == 300
    }
  })
}

test "a reset hides every open month's seal, but not one that's made afterward" with scenarios {
  with_plan(team => {
    later_months = [may, june]
    for month in later_months {
      expect publish(team.meg, month, usual_plan).status() == 200
      expect seal(team.ann, month, soap: 7, tea: 0).status() == 201
    }

    ann = take_over(team.meg, "ann")
    expect seal(ann, april, soap: 300, tea: 0).status() == 201
    expect ann.get("/months/{april}/people/ann/targets").int_at("targets.soap") == 300
    for month in later_months {
      expect is_conflict(ann.get("/months/{month}/people/ann/targets"), "hidden_by_reset")
    }
  })
}

test "after a reset, repeating a seal's idempotency key doesn't confirm a guess" with scenarios {
  with_plan(team => {
    for _ in 0..2 {
      expect seal(team.ann.with_header("idempotency-key", "april"), april, soap: 300, tea: 0)
          .status()
        == 201
    }

    thief = take_over(team.meg, "ann").with_header("idempotency-key", "april")
    for guess in [200, 300] {
      expect is_conflict(seal(thief, april, soap: guess, tea: 0), "already_sealed")
    }
  })
}

test "a seal that races a reset is refused or hidden" with scenarios {
  with_plan(team => {
    replies = simulate(only: [], () => tasks.map_index(2, i => {
      if i == 0 { seal(team.ann, april, soap: 300, tea: 0) } else { try_to_reset(team.meg, "ann") }
    }))

    expect join(replies[1].text_at("code"), "ann password").status() == 204
    seen = log_in("ann").get("/months/{april}/people/ann/targets")
    expect (replies[0].status(), seen.status()) is (201, 409) | (401, 404)
  })
}

// Asks for a page, and holds back the request's last byte while `meanwhile` runs. The library signs
// a caller in as the headers arrive, and only does so again if the rest takes several seconds.
fn read_across(reader: TestClient, path: Str, meanwhile: fn()) -> Reply {
  head = "GET {path} HTTP/1.1\r\nhost: 127.0.0.1\r\ncontent-length: 1\r\n"
  headers = reader.headers.map(((name, value)) => "{name}: {value}\r\n").join("")
  _ = scenarios.write("held", "{head}{headers}\r\n", 100ms)
  meanwhile()
  [reply] = scenarios.write("held", " ", 1s) else panic("one request gets one reply")
  scenarios.close("held")
  reply
}

test "a read that began before a reset doesn't see what's sealed after it" with scenarios {
  with_plan(team => {
    thief = take_over(team.meg, "ann")
    seen = read_across(thief, "/months/{april}/people/ann/targets", () => {
      expect seal(take_over(team.meg, "ann"), april, soap: 31_337, tea: 0).status() == 201
    })

    expect seen.status() == 401 and not seen.contains("31337")
  })
}

type Slot = Int where 0 <= it <= 3
type Amount = Int where 1 <= it <= 200

// There are few ids and days, so that they're often repeated.
type Report =
  | sale(id: Slot, units: Amount)
  | refund(id: Slot, sale: Slot, units: Amount)
  | outage(day: Slot, is_out: Bool)
  | settlement

// Ann's soap, kept in the plainest way, with none of the server's code.
data Model {
  sales: Map<Int, Int> = Map(),
  returns: Map<Int, (Int, Int)> = Map(),
  days_out: Set<Int> = Set(),
  settled_cents: Int? = none,
}

// She gets the best that any target between the reduced one and her own would pay.
fn Model.cents(self) -> Int {
  net = @sales.values().sum() - @returns.values().sum(back => back.1)
  var best = 0
  for target in 300 - 10 * @days_out.size..=300 {
    best = max(best, 100 * target + (if net >= target { 50 } else { 150 }) * (net - target))
  }

  best
}

// Returns the status that the server should give.
fn Model.apply(edit self, report: Report) -> Int {
  match report {
    :sale(id, units) => return if @sales.get_or_insert(id, units) == units { 200 } else { 409 }
    :refund(id, sale_id, units) => {
      if @returns.get(id) is some(known) {
        return if known == (sale_id, units) { 200 } else { 409 }
      }

      gone = @returns.values().filter(back => back.0 == sale_id).sum(back => back.1)
      if gone + units > (@sales.get(sale_id) else 0) { return 409 }
      @returns[id] = (sale_id, units)
      return 200
    }
    :outage(date, true) => @days_out.add(date)
    :outage(date, false) => @days_out.retain(other => other != date)
    :settlement => @settled_cents = @settled_cents else @cents()
  }

  204
}

fn send(manager: TestClient, report: Report) -> Reply {
  match report {
    :sale(id, units) => sell(manager, [sale("s{id}", units)])
    :refund(id, sale_id, units) => give_back(manager, "r{id}", "s{sale_id}", units)
    :outage(date, is_out) =>
      manager.call(if is_out { "PUT" } else { "DELETE" }, shortage("{april}-0{date + 1}"), "")
    :settlement => settle(manager, april)
  }
}

test "any run of reports pays what a plain model does" (reports: [Report; 24]) with scenarios {
  set_time_limit(120s)
  with_closed_month(team => {
    set_clock("2027-05-01 09:00:00")
    Team { meg, ann, .. } = team
    var model = Model {}
    for report in reports {
      expect send(meg, report).status() == model.apply(report)
      earned = statement(ann)
      expect cents_at(earned, "pay.bonus") == model.cents()
      expect cents_at(earned, "pay.on_time") == (model.settled_cents else model.cents())
    }

    listed = adjustments(ann)
    var cents = model.settled_cents else model.cents()
    for at in 0..listed.int_at("adjustments.size") {
      cents += cents_at(listed, "adjustments.{at}.amount")
    }

    expect cents == model.cents()
  })
}

fn Team.client(self, person: Person) -> TestClient {
  match person {
    :ann => @ann
    :bo => @bo
    :cy => @cy
  }
}

// The usual plan, at the model's rates, with time left to seal.
fn plan_for(period: Period) -> Plan {
  var plan = usual_plan.with_deadline(far_off)
  for product in Product.all {
    (over, target, short) = company_model.rates(period, product)
    plan.products[product.name] = Rates {
      over: Money.units(over),
      target: Money.units(target),
      short: Money.units(short),
    }
  }

  plan
}

// Sends the event to the server and applies it to the model, which have to give the same answer.
fn play(meg: TestClient, edit company: Company, event: Event) {
  match event {
    :sale(place, units) => {
      date = "{place.period.label}-{if units % 2 == 0 { "01" } else { "{place.period.days}" }}"
      sold = sale("s{company.sales.size}", units, place.person.name, place.product.name, date)
      expect sell(meg, [sold]).status() == 200
      company.sales.push((place, units))
    }
    :refund(id, back, units) => {
      number = company.sales.size - 1 - back
      status = if company.refund(id, number, units) { 200 } else { 409 }
      expect give_back(meg, "r{id}", "s{number}", units).status() == status
    }
    :outage(Place { period, person, product }, days_before_end, is_out) => {
      date = period.days - days_before_end
      path = shortage("{period.label}-{date}", person.area().name, product.name)
      expect meg.call(if is_out { "PUT" } else { "DELETE" }, path, "").status() == 204
      out = (period, person.area(), product, date)
      if is_out {
        company.days_out.add(out)
      } else {
        company.days_out.retain(other => other != out)
      }
    }
    :settlement(period) => {
      expect settle(meg, period.label).status() == 204
      company.settle(period)
    }
    :pay_run(percent) => play_run(meg, edit company, percent)
  }
}

fn slips_in(run: Reply) -> Map<Text, Slip> { json.decode<Map<Text, Slip>>(run.json_at("people")) }

fn play_run(meg: TestClient, edit company: Company, percent: Int) {
  for person in Person.all {
    expect cents_at(meg.get("/people/{person.name}/pay"), "balance") == company.balance(person)
  }

  slips = company.pay(percent)
  total = slips.values().sum(slip => slip.paid.units)
  next = meg.get("/next-pay-run?protect_percent={percent}")
  expect slips_in(next) == slips and cents_at(next, "total") == total
  id = "run{meg.get("/pay-runs").int_at("runs.size")}"
  run = put_run(meg, id, Money.units(total), percent)
  expect run.status() == 201 and slips_in(run) == slips
  expect meg.get("/pay-runs/{id}").body == run.body

  for person in Person.all {
    page = meg.get("/people/{person.name}/pay")
    own = json.decode<List<Slip>>(page.json_at("runs"))
    expect own == company.slips_of(person)

    // Nothing is left to pay, and what was paid too much is just what they owe.
    expect cents_at(page, "balance") == -(own.last()?.owes.units else 0)
  }
}

fn expect_pay(reply: Reply, path: Str, company: Company, places: [Place]) {
  on_time = places.sum(place => company.on_time_cents(place))
  bonus = places.sum(place => company.cents(place))
  shown = ["on_time", "adjustments", "bonus"].map(part => cents_at(reply, "{path}.{part}"))
  expect shown == [on_time, bonus - on_time, bonus]
}

// The statement, the what-if and the preview for one person's product.
fn expect_line(client: TestClient, earned: Reply, company: Company, place: Place, other: Target) {
  (target, net) = (company.target(place), company.net_sales(place))
  (month, product) = (place.period.label, place.product.name)
  expect earned.int_at("products.{product}.reduced_target") == company.reduced(place, target)
  expect cents_at(earned, "products.{product}.bonus") == company.cents(place)
  expect cents_at(earned, "products.{product}.best_bonus") == company.cents_with(place, net)

  what_if = client.get("/months/{month}/people/{client.name}/what-if/{product}?target={other}")
  expect cents_at(what_if, "alternatives.0.bonus") == company.cents_with(place, other)
  expect cents_at(what_if, "alternatives.0.difference")
    == company.cents_with(place, other) - company.cents(place)

  trial = "target={target}&sales={net}&days_without_stock={company.days_without_stock(place)}"
  preview = client.get("/months/{month}/preview/{product}?{trial}")
  expect cents_at(preview, "outcomes.0.bonus") == company.cents(place)
}

fn expect_month(team: Team, company: Company, period: Period, other: Target) {
  month = period.label
  payroll = team.meg.get("/months/{month}/payroll")
  var everyone = List<Place>()
  for person in Person.all {
    client = team.client(person)
    places = Product.all.map(product => Place { period, person, product })
    earned = client.get("/months/{month}/people/{person.name}/statement")
    expect_pay(earned, "pay", company, places)
    expect_pay(payroll, "people.{person.name}", company, places)
    for place in places { expect_line(client, earned, company, place, other) }

    listed = client.get("/months/{month}/people/{person.name}/adjustments")
    var cents = 0
    for at in 0..listed.int_at("adjustments.size") {
      cents += cents_at(listed, "adjustments.{at}.amount")
    }

    expect cents == cents_at(earned, "pay.adjustments")
    everyone.extend(places)
  }

  expect_pay(payroll, "total", company, everyone)
  totals = team.meg.get("/months/{month}/territories")
  for area in Area.all {
    for product in Product.all {
      places = everyone.filter(place => place.person.area() == area and place.product == product)
      expect totals.int_at("territories.{area.name}.{product.name}.targets")
        == places.sum(place => company.target(place))
    }
  }
}

fn figures_at(page: Reply, path: Str) -> List<Int> {
  ["target", "net_sales"].map(units => page.int_at("{path}.{units}"))
    + ["bonus", "best_bonus"].map(money => cents_at(page, "{path}.{money}"))
}

fn expect_history(team: Team, company: Company, person: Person, product: Product) {
  path = "/people/{person.name}/history/{product.name}"
  page = team.client(person).get(path)
  expect team.meg.get(path).body == page.body

  // The model's months are followed by April, which nobody has sealed.
  expect page.int_at("months.size") == 3
  expect page.json_at("months.2")
    == `{"month":"2027-04","phase":"open","target":0,"net_sales":0,"bonus":0.00,"best_bonus":0.00}`

  var total = List.filled(4, 0)
  for at, period in Period.all {
    place = Place { period, person, product }
    phase = if company.settled_cents.has(place) { "settled" } else { "closed" }
    expect page.text_at("months.{at}.month") == period.label
    expect page.text_at("months.{at}.phase") == phase
    expect figures_at(page, "months.{at}") == company.history(place)
    for column, figure in company.history(place) { total[column] += figure }
  }

  expect figures_at(page, "total") == total
}

// For each month and person, their targets for soap and tea, or none if they don't seal.
type Seals = [[(Target, Target)?; 3]; 2]

fn expect_company(seals: Seals, events: [Event], other: Target) {
  with_plan(team => {
    var company = Company {}
    for period in Period.all {
      month = period.label
      expect publish(team.meg, month, plan_for(period)).status() == 200
      for person in Person.all {
        (soap, tea) = seals[Int(period)][Int(person)] else continue
        expect seal(team.client(person), month, soap, tea).status() == 201
        company.targets[Place { period, person, product: :soap }] = soap
        company.targets[Place { period, person, product: :tea }] = tea
      }

      expect close(team.meg, month).status() == 204
    }

    for event in events { play(team.meg, edit company, event) }
    for period in Period.all { expect_month(team, company, period, other) }
    for person in Person.all {
      for product in Product.all { expect_history(team, company, person, product) }
    }
  })
}

test "a whole company is paid what a plain model says" (
  seals: Seals,
  events: [Event; 50],
  other: Target,
) with scenarios {
  set_time_limit(120s)
  expect_company(seals, events, other)
}

// Drawn events may miss a line, so this one gives each of them a bonus and every kind of report.
test "every line of a busy company agrees with the model" with scenarios {
  var events = List<Event>(), id = 0
  for period in Period.all {
    for person in Person.all {
      for product in Product.all {
        place = Place { period, person, product }
        events.push(:sale(place, 90 - 7 * Int(person) - 11 * Int(product)))
        events.push(:outage(place, Int(person), true))
      }

      if person is :bo { events.push(:settlement(period)) }
      events.push(:refund(id, id % 2, 9))
      events.push(:pay_run(17 * id))
      id += 1
    }
  }

  expect_company([[(101, 83), (97, 59), none], [(61, 107), none, (89, 73)]], events, other: 103)
}

// April 2026 is settled, with 300.00 for Ann and 220.00 for Bo.
fn with_april_to_pay(scene: fn(Team)) {
  with_server(() => {
    team = hire_team()
    close_with_sales(team.meg, "2026-04", [(team.ann, 300, 300), (team.bo, 200, 240)])
    expect settle(team.meg, "2026-04").status() == 204
    scene(team)
  })
}

// The run r1 has paid April, and then this much of Ann's sale has come back.
fn with_return_after_r1(units: Int, scene: fn(Team)) {
  with_april_to_pay(team => {
    expect put_run(team.meg, "r1", 520).status() == 201
    expect give_back(team.meg, "back", "ann-2026-04", units).status() == 200
    scene(team)
  })
}

fn payslip(new: Str, corrections: Str, owed_before: Money, paid: Money, owes: Money) -> Text {
  `{"new":`
    + new
    + `,"corrections":`
    + corrections
    + ",\"owed_before\":{owed_before},\"paid\":{paid},\"owes\":{owes}"
    + `}`
}

fn run_ids(page: Reply) -> List<Text> {
  List.filled_by(page.int_at("runs.size"), at => page.text_at("runs.{at}.id"))
}

test "a run is recorded once, and only for the total that was approved" with scenarios {
  with_april_to_pay(team => {
    next = team.meg.get("/next-pay-run")
    expect next.json_at("total") == "520.00"
    expect next.json_at("people.ann")
      == `{"new":{"2026-04":300.00},"corrections":{},"owed_before":0.00,"paid":300.00,"owes":0.00}`
    expect next.json_at("people.bo") == payslip(`{"2026-04":220.00}`, `{}`, 0, 220, 0)
    expect is_conflict(put_run(team.meg, "r1", 500), "total_changed")
    expect team.meg.get("/pay-runs").body == `{"runs":[]}`

    run = put_run(team.meg, "r1", 520)
    expect run.status() == 201
    heading =
      `{"id":"r1","at":` + run.json_at("at") + `,"by":"meg","protect_percent":0,"total":520.00`
    expect run.text_at("at").starts_with("2027-03-01T09:0")
    expect run.body == heading + `,"people":` + next.json_at("people") + `}`
    expect team.meg.get("/pay-runs").body == `{"runs":[` + heading + `}]}`
    expect team.meg.get("/next-pay-run").body == `{"protect_percent":0,"total":0.00,"people":{}}`

    expect give_back(team.meg, "back", "ann-2026-04", 20).status() == 200
    restart(adding: "max")
    other = log_in("max")
    again = put_run(other, "r1", 520)
    expect again.status() == 200 and again.body == run.body
    expect is_conflict(put_run(other, "r1", 0), "id_reused")
    expect is_conflict(put_run(other, "r1", 520, percent: 50), "id_reused")
  })
}

test "a late return is recovered once, from the next month that's settled" with scenarios {
  with_return_after_r1(20, team => {
    Team { meg, ann, bo, .. } = team
    expect give_back(meg, "back", "ann-2026-04", 20).status() == 200
    close_with_sales(meg, "2026-05", [(ann, 300, 300)])
    expect ann.get("/people/ann/pay").json_at("balance") == "-30.00"
    expect put_run(meg, "r2", 0).json_at("people")
      == `{"ann":` + payslip(`{}`, `{"2026-04":-30.00}`, 0, 0, 30) + `}`

    expect settle(meg, "2026-05").status() == 204
    expect ann.get("/people/ann/pay").json_at("balance") == "270.00"
    expect put_run(meg, "r3", 270).json_at("people.ann")
      == payslip(`{"2026-05":300.00}`, `{}`, 30, 270, 0)
    page = ann.get("/people/ann/pay")
    expect run_ids(page) == ["r1", "r2", "r3"] and page.json_at("balance") == "0.00"
    expect run_ids(bo.get("/people/bo/pay")) == ["r1"]
    expect meg.get("/months/2026-04/payroll").json_at("people.ann")
      == `{"on_time":300.00,"adjustments":-30.00,"bonus":270.00}`
  })
}

test "a run protects part of a new bonus, and carries forward what's still owed" with scenarios {
  with_return_after_r1(140, team => {
    close_with_sales(team.meg, "2026-05", [(team.ann, 300, 301)])
    expect settle(team.meg, "2026-05").status() == 204
    cases: List<(Int, Money, Money)> = [
      (0, 90.50, 0),
      (30, 90.50, 0),
      (100, 300.50, 210),
      (33, 99.17, 8.67),
    ]
    for (percent, paid, owes) in cases {
      expect team.meg.get("/next-pay-run?protect_percent={percent}").json_at("people.ann")
        == payslip(`{"2026-05":300.50}`, `{"2026-04":-210.00}`, 0, paid, owes)
    }

    expect put_run(team.meg, "r2", 99.17, percent: 33).status() == 201
    expect team.meg.get("/next-pay-run").json_at("people.ann") == payslip(`{}`, `{}`, 8.67, 0, 8.67)
  })
}

test "corrections pay off a debt first, and leave earlier runs as they were" with scenarios {
  with_april_to_pay(team => {
    meg = team.meg
    first = put_run(meg, "r1", 520)
    expect give_back(meg, "back", "ann-2026-04", 20).status() == 200
    expect put_run(meg, "r2", 0).json_at("people.ann.owes") == "30.00"
    expect meg.put(shortage("2026-04-07"), "").status() == 204
    expect put_run(meg, "r3", 0, percent: 100).json_at("people")
      == `{"ann":` + payslip(`{}`, `{"2026-04":5.00}`, 30, 0, 25) + `}`
    expect sell(meg, [sale("late", 40, date: "2026-04-28")]).status() == 200
    expect put_run(meg, "r4", 10).json_at("people.ann")
      == payslip(`{}`, `{"2026-04":35.00}`, 25, 10, 0)
    expect meg.get("/pay-runs/r1").body == first.body
  })
}

test "a month is new whenever it's settled, and a leaver is still paid" with scenarios {
  with_april_to_pay(team => {
    meg = team.meg
    expect give_back(meg, "back", "ann-2026-04", 20).status() == 200
    expect put_run(meg, "z", 490).json_at("people.ann")
      == payslip(`{"2026-04":270.00}`, `{}`, 0, 270, 0)

    close_with_sales(meg, "2026-03", [(team.ann, 100, 100)])
    expect settle(meg, "2026-03").status() == 204
    expect meg.delete("/people/bo").status() == 204
    expect sell(meg, [sale("late", 10, "bo", date: "2026-04-28")]).status() == 200
    run = put_run(meg, "a", 105)
    expect run.json_at("people.ann") == payslip(`{"2026-03":100.00}`, `{}`, 0, 100, 0)
    expect run.json_at("people.bo") == payslip(`{}`, `{"2026-04":5.00}`, 0, 5, 0)
    expect run_ids(meg.get("/pay-runs")) == ["z", "a"]
  })
}

test "a salesperson sees only their own part in the runs" with scenarios {
  with_april_to_pay(team => {
    Team { meg, ann, bo, .. } = team
    expect put_run(ann, "r1", 520).status() == 403
    run = put_run(meg, "r1", 520)
    for path in ["/next-pay-run", "/pay-runs", "/pay-runs/r1"] {
      expect ann.get(path).status() == 403
    }

    own_part = run.json_at("people.ann").trim_prefix(`{`)
    for reader in [ann, meg] {
      expect reader.get("/people/Ann/pay").body
        == `{"balance":0.00,"runs":[{"id":"r1","at":` + run.json_at("at") + "," + own_part + `]}`
    }

    refusal = bo.get("/people/Ann/pay")
    expect refusal.status() == 404 and refusal.body == bo.get("/people/nobody/pay").body
    for path in ["/people/meg/pay", "/people/nobody/pay", "/pay-runs/r9"] {
      expect meg.get(path).status() == 404
    }

    _ = invite(meg, "di")
    for name in ["cy", "di"] {
      expect meg.get("/people/{name}/pay").body == `{"balance":0.00,"runs":[]}`
    }
  })
}

test "a bad percent, total or id records no run" with scenarios {
  with_april_to_pay(team => {
    meg = team.meg
    for percent in ["-1", "101", "12.5"] {
      expect is_bad(meg.get("/next-pay-run?protect_percent={percent}"), "protect_percent")
      approval = `{"total":520.00,"protect_percent":` + percent + `}`
      expect is_bad(meg.put("/pay-runs/r1", approval), "protect_percent")
    }

    for approval in [`{}`, `{"total":-1}`, `{"total":520.001}`] {
      expect is_bad(meg.put("/pay-runs/r1", approval), "total")
    }

    for id in [".r1", "r%201", "r".repeat(65)] { expect put_run(meg, id, 520).status() == 404 }
    expect meg.get("/pay-runs").body == `{"runs":[]}`
  })
}

test "of two runs that are sent at once, one pays the bonuses" with scenarios {
  set_time_limit(120s)
  with_april_to_pay(team => {
    restart(adding: "max")
    managers = [team.meg, log_in("max")]
    replies =
      simulate(only: [], () => tasks.map_index(2, i => put_run(managers[i], "r{i + 1}", 520)))
    expect replies.count(reply => reply.status() == 201) == 1
    expect replies.count(reply => is_conflict(reply, "total_changed")) == 1
    page = team.ann.get("/people/ann/pay")
    expect page.int_at("runs.size") == 1 and page.json_at("runs.0.paid") == "300.00"
  })
}

test "a return that races a run is counted by that run or the next" with scenarios {
  set_time_limit(120s)
  with_april_to_pay(team => {
    meg = team.meg
    replies = simulate(only: [], () => tasks.map_index(2, i => {
      if i == 0 { put_run(meg, "r1", 520) } else { give_back(meg, "back", "ann-2026-04", 20) }
    }))

    next = meg.get("/next-pay-run").json_at("people.ann")
    if replies[0].status() == 201 {
      expect next == payslip(`{}`, `{"2026-04":-30.00}`, 0, 0, 30)
    } else {
      expect is_conflict(replies[0], "total_changed")
      expect next == payslip(`{"2026-04":270.00}`, `{}`, 0, 270, 0)
    }
  })
}

test "whatever fails, a run that's retried pays everyone exactly once" with scenarios {
  set_time_limit(120s)
  with_april_to_pay(team => {
    meg = team.meg
    replies = simulate(() => tasks.map_index(2, _ => put_run(meg, "r1", 520)))

    // What was acknowledged is still there, and the run was saved whole or not at all.
    saved = meg.get("/pay-runs/r1")
    for reply in replies {
      if reply.end is :status(200 | 201) { expect reply.body == saved.body }
    }

    (left, status) = if saved.status() == 200 { (0, 200) } else { (52_000, 201) }
    expect cents_at(meg.get("/next-pay-run"), "total") == left
    expect put_run(meg, "r1", 520).status() == status
    for name in ["ann", "bo"] {
      page = meg.get("/people/{name}/pay")
      expect run_ids(page) == ["r1"] and page.json_at("balance") == "0.00"
    }
  })
}

test "a run that lists nobody still covers the months that are settled" with scenarios {
  with_server(() => {
    Team { meg, ann, .. } = hire_team()
    close_with_sales(meg, "2026-04", [(ann, 300, 100)])
    expect settle(meg, "2026-04").status() == 204
    expect put_run(meg, "r1", 0).json_at("people") == `{}`
    expect sell(meg, [sale("late", 10, date: "2026-04-28")]).status() == 200
    expect put_run(meg, "R1", 15).json_at("people.ann")
      == payslip(`{}`, `{"2026-04":15.00}`, 0, 15, 0)
  })
}

// March and April 2026 are settled, and April was published first. Bo is only in April's plan, and
// didn't seal.
fn with_history(scene: fn(Team)) {
  with_server(() => {
    team = hire_team()
    meg = team.meg
    expect publish(meg, "2026-04", soap_plan().with_deadline(far_off)).status() == 200
    expect seal(team.ann, "2026-04", soap: 300).status() == 201
    expect close(meg, "2026-04").status() == 204
    expect sell(meg, [sale("ann-2026-04", 280, date: "2026-04-28")]).status() == 200
    expect sell(meg, [sale("bo-2026-04", 40, "bo", date: "2026-04-28")]).status() == 200
    close_with_sales(meg, "2026-03", [(team.ann, 100, 120)])
    for month in ["2026-04", "2026-03"] { expect settle(meg, month).status() == 204 }
    scene(team)
  })
}

fn figures(target: Int, net_sales: Int, bonus: Money, best_bonus: Money) -> Text {
  "\"target\":{target},\"net_sales\":{net_sales},\"bonus\":{bonus},\"best_bonus\":{best_bonus}"
}

fn entry(month: Str, phase: Str, shown: Str) -> Text {
  "\{\"month\":\"{month}\",\"phase\":\"{phase}\",{shown}" + `}`
}

fn history_of(months: [Text], total: Str) -> Text {
  `{"months":[` + months.join(",") + `],"total":{` + total + `}}`
}

fn anns_months() -> List<Text> {
  [
    entry("2026-03", "settled", figures(100, 120, 110, 120)),
    entry("2026-04", "settled", figures(300, 280, 270, 280)),
  ]
}

const anns_soap = "/people/ann/history/soap"

const no_history = `{"months":[],"total":{"target":0,"net_sales":0,"bonus":0.00,"best_bonus":0.00}}`

test "a history lists someone's months, oldest first, and totals them" with scenarios {
  with_history(team => {
    for reader in [team.ann, team.meg] {
      expect reader.get("/people/ANN/history/soap").body
        == `{"months":[{"month":"2026-03","phase":"settled",`
          + `"target":100,"net_sales":120,"bonus":110.00,"best_bonus":120.00},`
          + `{"month":"2026-04","phase":"settled",`
          + `"target":300,"net_sales":280,"bonus":270.00,"best_bonus":280.00}],`
          + `"total":{"target":400,"net_sales":400,"bonus":380.00,"best_bonus":400.00}}`
    }
  })
}

test "a history follows late reports, but not a pay run or a restart" with scenarios {
  with_history(team => {
    expect team.meg.put(shortage("2026-04-07"), "").status() == 204
    expect give_back(team.meg, "back", "ann-2026-04", 20).status() == 200
    months = [anns_months()[0], entry("2026-04", "settled", figures(300, 260, 245, 260))]
    page = history_of(months, figures(400, 380, 355, 380))
    expect team.ann.get(anns_soap).body == page
    expect put_run(team.meg, "r1", 375).status() == 201
    expect team.ann.get(anns_soap).body == page
    restart()
    expect team.ann.get(anns_soap).body == page
  })
}

test "a history includes months that aren't settled yet" with scenarios {
  with_history(team => {
    Team { meg, ann, .. } = team
    expect publish(meg, "2026-05", soap_plan(["ann"]).with_deadline(far_off)).status() == 200
    expect seal(ann, "2026-05", soap: 250).status() == 201
    expect ann.get(anns_soap).body == history_of(
      anns_months() + [entry("2026-05", "open", figures(250, 0, 0, 0))],
      figures(650, 400, 380, 400),
    )

    expect close(meg, "2026-05").status() == 204
    expect sell(meg, [sale("ann-2026-05", 260, date: "2026-05-28")]).status() == 200
    for reader in [ann, meg] {
      expect reader.get(anns_soap).body == history_of(
        anns_months() + [entry("2026-05", "closed", figures(250, 260, 255, 260))],
        figures(650, 660, 635, 660),
      )
    }
  })
}

test "a history gives no figures for a month whose seal is kept from its reader" with scenarios {
  with_history(team => {
    meg = team.meg
    total = figures(400, 400, 380, 400)
    expect publish(meg, "2026-05", soap_plan(["ann"]).with_deadline(far_off)).status() == 200
    for reader in [team.ann, meg] {
      expect reader.get(anns_soap).body
        == history_of(anns_months() + [entry("2026-05", "open", figures(0, 0, 0, 0))], total)
    }

    expect seal(team.ann, "2026-05", soap: 250).status() == 201
    withheld = history_of(anns_months() + [`{"month":"2026-05","phase":"open"}`], total)
    expect meg.get(anns_soap).body == withheld
    thief = take_over(meg, "ann")
    expect thief.get(anns_soap).body == withheld

    expect close(meg, "2026-05").status() == 204
    for reader in [thief, meg] { expect reader.get(anns_soap).int_at("total.target") == 650 }
  })
}

test "a history has a target of 0 for whoever didn't seal, and outlasts their leaving"
    with scenarios {
  with_history(team => {
    page = history_of([entry("2026-04", "settled", figures(0, 40, 20, 40))], figures(0, 40, 20, 40))
    expect team.bo.get("/people/bo/history/soap").body == page
    expect team.meg.delete("/people/bo").status() == 204
    expect team.meg.get("/people/bo/history/soap").body == page
  })
}

test "a history has just the months whose plan has that very product" with scenarios {
  with_history(team => {
    Team { meg, ann, .. } = team
    tea_plan =
      Plan { seal_by: far_off }.with_product("tea", tea_rates).with_people("north", ["ann"])
    expect publish(meg, "2025-12", tea_plan).status() == 200
    expect seal(ann, "2025-12", tea: 50).status() == 201
    expect close(meg, "2025-12").status() == 204
    expect sell(meg, [sale("t1", 45, product: "tea", date: "2025-12-30")]).status() == 200

    expect ann.get("/people/ann/history/tea").body
      == history_of([entry("2025-12", "closed", figures(50, 45, 10, 18))], figures(50, 45, 10, 18))
    expect ann.get(anns_soap).body == history_of(anns_months(), figures(400, 400, 380, 400))
    for product in ["rice", "Soap", "no%20code", "x".repeat(4_096 - "/people/ann/history/".size)] {
      expect ann.get("/people/ann/history/{product}").body == no_history
    }
  })
}

test "a history is only for its owner and managers, and only a salesperson has one" with scenarios {
  with_history(team => {
    Team { meg, bo, .. } = team
    for path in [anns_soap, "/people/ann/history/rice", "/people/cy/history/soap"] {
      refusal = bo.get(path)
      expect refusal.status() == 404 and refusal.body == bo.get("/people/nobody/history/soap").body
    }

    expect anonymous().get(anns_soap).status() == 401
    for name in ["meg", "nobody"] {
      expect meg.get("/people/{name}/history/soap").status() == 404
    }

    _ = invite(meg, "di")
    for name in ["cy", "di"] {
      expect meg.get("/people/{name}/history/soap").body == no_history
    }
  })
}

test "a history's totals may pass the limit on one month's units" with scenarios {
  with_history(team => {
    for month in ["2026-01", "2026-02"] {
      close_with_sales(team.meg, month, [(team.ann, 100_000_000, 100_000_000)])
    }

    page = team.ann.get(anns_soap)
    expect page.int_at("months.size") == 4
    expect page.json_at("total")
      == `{` + figures(200_000_400, 200_000_400, 200_000_380, 200_000_400) + `}`
  })
}

test "a history that races a batch of sales shows all of it or none" with scenarios {
  set_time_limit(120s)
  with_history(team => {
    batch = ["2026-03", "2026-04"].map(month => sale("late-{month}", 20, date: "{month}-30"))
    replies = simulate(only: [], () => tasks.map_index(2, i => {
      if i == 0 { sell(team.meg, batch) } else { team.ann.get(anns_soap) }
    }))

    later_months = [
      entry("2026-03", "settled", figures(100, 140, 120, 140)),
      entry("2026-04", "settled", figures(300, 300, 300, 300)),
    ]
    earlier = history_of(anns_months(), figures(400, 400, 380, 400))
    later = history_of(later_months, figures(400, 440, 420, 440))
    expect [earlier, later].has(replies[1].body) and team.ann.get(anns_soap).body == later
  })
}

// The path of every page about people, pay runs, April and one other month.
fn all_pages(other_month: Str) -> List<Text> {
  var paths: List<Text> = ["/next-pay-run", "/pay-runs", "/pay-runs/r1"]
  for name in ["ann", "bo", "cy"] {
    for page in ["pay", "history/soap"] { paths.push("/people/{name}/{page}") }
  }

  for month in [april, other_month] {
    for page in ["", "/payroll", "/territories", "/territories/north", "/preview/soap?target=300"] {
      paths.push("/months/{month}{page}")
    }

    for name in ["ann", "bo", "cy"] {
      for page in ["targets", "shares", "statement", "adjustments", "what-if/soap"] {
        paths.push("/months/{month}/people/{name}/{page}")
      }
    }
  }

  paths
}

type SessionEnd = log_out | reset | lock_out | new_password

test "no page is sent to a caller whose session ends while they ask for it" with scenarios {
  set_time_limit(120s)
  (name, end) = each(
    ("meg", SessionEnd.log_out),
    ("ann", SessionEnd.log_out),
    ("ann", SessionEnd.reset),
    ("ann", SessionEnd.lock_out),
    ("ann", SessionEnd.new_password),
  )

  with_closed_month(team => {
    expect publish(team.meg, may, usual_plan).status() == 200
    for path in all_pages(may) {
      reader = if name == "meg" { log_in(name) } else { take_over(team.meg, name) }
      if reader.get(path).status() == 403 { continue }  // Their role is refused before any read.

      seen = read_across(reader, path, () => match end {
        :log_out => expect reader.post("/logout", "").status() == 204
        :reset => expect try_to_reset(team.meg, name).status() == 201
        :lock_out => expect team.meg.delete("/people/{name}").status() == 204
        :new_password => _ = with_new_password(reader)
      })

      expect (path, seen.status()) == (path, 401)
    }
  })
}

test "every route refuses a locked-out manager's token" with scenarios {
  with_closed_month(team => {
    restart(locking_out: "meg")
    expect served_routes().has(("POST", "/sales"))
    for (method, pattern) in served_routes() {
      if pattern is "/join" | "/login" | "/healthz" { continue }
      path = pattern.replace(":month", "2027-04").replace(":date", "2027-04-05").replace(":", "")
      expect (method, path, team.meg.call(method, path, "").status()) == (method, path, 401)
    }
  })
}

// All that these clients are sent for every page.
fn pages_seen(clients: [TestClient]) -> List<Text> {
  var seen = List<Text>()
  for client in clients {
    for path in all_pages(february) {
      reply = client.get(path)
      var page = "{client.name} {path} {reply.status()} {reply.body}"

      // The simulated network's delays move these by a few milliseconds between servers.
      if reply.contains("sealed_at") { page = page.replace(reply.text_at("sealed_at"), "") }
      if reply.contains(`"runs":[{`) { page = page.replace(reply.text_at("runs.0.at"), "") }
      seen.push(page)
    }
  }

  seen
}

// Plays a scene on two new servers, each with its own secret. Ann has to be able to tell them
// apart, and the clients that `outsiders` returns must not. April is open, and February is closed.
fn expect_secret(make_secret: fn(Team, Bool), outsiders: fn(Team) -> List<TestClient>) {
  var by_ann = List<List<Text>>(), by_others = List<List<Text>>()
  for is_first in [true, false] {
    with_plan(team => {
      expect publish(team.meg, february, usual_plan.with_deadline(far_off)).status() == 200
      for person in [team.ann, team.bo] {
        expect seal(person, february, soap: 100, tea: 0).status() == 201
      }

      expect close(team.meg, february).status() == 204
      expect seal(team.bo, april, soap: 300, tea: 0).status() == 201
      make_secret(team, is_first)
      by_ann.push(pages_seen([team.ann]))
      by_others.push(pages_seen(outsiders(team)))
    })
  }

  expect by_ann[0] != by_ann[1]
  for at, seen in by_others[0] { expect seen == by_others[1][at] }
}

// One of these meets the north's goal for soap, and the other its goal for tea.
fn seal_either(team: Team, is_first: Bool) {
  (soap, tea) = if is_first { (700, 0) } else { (0, 60) }
  expect seal(team.ann, april, soap, tea).status() == 201
}

test "before closing, no page for a manager or a colleague depends on a target" with scenarios {
  expect_secret(seal_either, team => [team.meg, team.bo, team.cy, anonymous()])
}

test "before closing, no page for a manager who has taken an account over depends on its target"
    with scenarios {
  expect_secret(seal_either, team => [take_over(team.meg, "ann")])
}

test "no page for a colleague depends on what someone has earned" with scenarios {
  expect_secret(
    (team, is_first) => {
      sold = sale("s1", if is_first { 20 } else { 250 }, date: "2027-02-28")
      expect sell(team.meg, [sold]).status() == 200
    },
    team => [team.bo, team.cy, anonymous()],
  )
}

test "no page for a colleague depends on what a run has paid someone" with scenarios {
  expect_secret(
    (team, is_first) => {
      (units, total) = if is_first { (100, 200_00) } else { (200, 250_00) }
      sold = [sale("s1", units, date: "2027-02-28"), sale("s2", 100, "bo", date: "2027-02-28")]
      expect sell(team.meg, sold).status() == 200
      expect settle(team.meg, february).status() == 204
      expect put_run(team.meg, "r1", Money.units(total)).status() == 201
    },
    team => [team.bo, team.cy, anonymous()],
  )
}

fn tiny_plan(name: Str, product: Str, goal: Int) -> Plan {
  Plan {}.with_product(product, Rates { over: 1, target: 2, short: 3 })
    .with_people("north", [name])
    .with_goal("north", product, goal)
}

// This tries each word of the scene in each part of a path, so the plan has to be tiny, and the
// scene reports the shortage, whose path has three parts.
test "before closing, no route lets a manager tell two targets apart" with scenarios {
  set_time_limit(10m)
  left_out = [
    "POST /months/:month/close",  // Closing is meant to tell.
    "PUT /shortages/:territory/:product/:date",
    "DELETE /shortages/:territory/:product/:date",
  ]
  two_worlds.run(with_server, worlds => {
    meg = log_in("meg")
    ann = hire(meg, "ann")
    expect publish(meg, april, tiny_plan("ann", "soap", goal: 2)).status() == 200
    _ = worlds.secretly_either(
      owner: ann,
      outsiders: [meg],
      () => seal(ann, april, soap: 1),
      () => seal(ann, april, soap: 2),
    )

    expect sell(meg, [sale("1", 1)]).status() == 409
    expect give_back(meg, "1", "1", 1).status() == 409
    expect settle(meg, april).status() == 409
    for method in ["PUT", "DELETE"] {
      expect meg.call(method, shortage("2027-04-01"), "").status() == 409
    }
  }, except: left_out)
}

// A customer here is one salesperson. They have a month of their own that passes through every
// phase, and others that are left open.
fn set_up_customer(name: Str) -> Customer {
  meg = log_in("meg")
  person = hire(meg, name)
  year = if name == access_test.names[0] { 2025 } else { 2026 }
  month = "{year}-04"
  own_plan = tiny_plan(name, "soap", goal: 9).with_deadline(far_off)
  for planned in [month, "{year}-05"] { expect publish(meg, planned, own_plan).status() == 200 }

  // A statement has only figures, so it takes a product with their name to recognize a leak of one.
  open_month = "{year}-06"
  marked_plan = tiny_plan(name, "soap-for-{name}", goal: 9).with_deadline(far_off)
  expect publish(meg, open_month, marked_plan).status() == 200
  expect person.get("/months/{open_month}/people/{name}/statement").status() == 200

  expect seal(person, month, soap: 5).status() == 201
  expect person.get("/months/{month}/preview/soap?target=5").status() == 200
  expect close(meg, month).status() == 204
  expect sell(meg, [sale("{name}-sale", 3, name, date: "{year}-04-30")]).status() == 200
  expect meg.put(shortage("{year}-04-05"), "").status() == 204
  expect settle(meg, month).status() == 204
  expect give_back(meg, "{name}-return", "{name}-sale", 1).status() == 200
  expect meg.delete(shortage("{year}-04-05")).status() == 204
  for page in ["what-if/soap", "targets", "shares", "adjustments"] {
    expect person.get("/months/{month}/people/{name}/{page}").status() == 200
  }

  expect sell(meg, [sale("{name}-late", 3, name, date: "{year}-04-30")]).status() == 200
  total = meg.get("/next-pay-run").json_at("total")
  expect meg.put("/pay-runs/run-{year}", `{"total":` + total + `}`).status() == 201
  for page in ["pay", "history/soap"] { expect person.get("/people/{name}/{page}").status() == 200 }

  // The tests copy these, so they're about someone whose session isn't needed.
  _ = with_new_password(hire(meg, "{name}-temp"))
  expect try_to_reset(meg, "{name}-temp").status() == 201
  expect meg.delete("/people/{name}-temp").status() == 204

  spare = log_in(name)
  Customer {
    people: [person],
    staff: [meg],
    staff_only: [
      "/people",
      "/people/:name",
      "/people/:name/reset",
      "/sales",
      "/returns",
      "/shortages/*",
      "PUT /months/:month",
      "/months/:month/close",
      "/months/:month/settle",
      "/months/:month/payroll",
      "/next-pay-run",
      "/pay-runs/*",
      "/months/:month/territories/*",
    ],
    leavers: [(spare, meg.new_request("DELETE", "/people/{name}", ""))],
  }
}

test "each route keeps salespeople apart" with scenarios {
  set_time_limit(10m)

  // A fresh invitation works for whoever is handed it. accounts.tests shows that a leaver's
  // doesn't.
  access_test.run(with_server, set_up_customer, [
    :shared_input("POST /join", "code"),
    :outlives_removal("POST /join"),
  ])
}

test "no sequence of requests breaks a rule" (seed: request_search.Seed) with scenarios {
  set_time_limit(10m)
  request_search.run(with_server, seed, set_up_customer)
}
