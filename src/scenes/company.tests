// Several people, products and months, against the plain model in company_model.tests.
import json
import server/scenarios { Reply, TestClient }
import ../formula { Money }
import ./company_model { Area, Company, Event, Period, Person, Place, Product, Slip, Target }
import ./helpers {
  adjustments, cents_at, close, far_off, give_back, Plan, publish, put_run, Rates, sale, seal, sell,
  settle, shortage, statement, Team, usual_plan, with_plan,
}

with scenarios

fn Team.client(self, person: Person) -> TestClient {
  match person {
    :ann => @ann
    :bo => @bo
    :cy => @cy
  }
}

// The usual plan, at the model's rates, with time left to seal.
fn plan_for(period: Period) -> Plan {
  var plan = usual_plan.with_deadline(far_off)
  for product in Product.all {
    (over, target, short) = company_model.rates(period, product)
    plan.products[product.name] = Rates {
      over: Money.units(over),
      target: Money.units(target),
      short: Money.units(short),
    }
  }

  plan
}

// Sends the event to the server and applies it to the model, which have to give the same answer.
fn play(meg: TestClient, edit company: Company, event: Event) {
  match event {
    :sale(place, units) => {
      date = "{place.period.label}-{if units % 2 == 0 { "01" } else { "{place.period.days}" }}"
      sold = sale("s{company.sales.size}", units, place.person.name, place.product.name, date)
      expect sell(meg, [sold]).status() == 200
      company.sales.push((place, units))
    }
    :refund(id, back, units) => {
      number = company.sales.size - 1 - back
      status = if company.refund(id, number, units) { 200 } else { 409 }
      expect give_back(meg, "r{id}", "s{number}", units).status() == status
    }
    :outage(Place { period, person, product }, days_before_end, is_out) => {
      date = period.days - days_before_end
      path = shortage("{period.label}-{date}", person.area().name, product.name)
      expect meg.call(if is_out { "PUT" } else { "DELETE" }, path, "").status() == 204
      out = (period, person.area(), product, date)
      if is_out {
        company.days_out.add(out)
      } else {
        company.days_out.retain(other => other != out)
      }
    }
    :settlement(period) => {
      expect settle(meg, period.label).status() == 204
      company.settle(period)
    }
    :pay_run(percent) => play_run(meg, edit company, percent)
  }
}

fn slips_in(run: Reply) -> Map<Text, Slip> { json.decode<Map<Text, Slip>>(run.json_at("people")) }

fn play_run(meg: TestClient, edit company: Company, percent: Int) {
  for person in Person.all {
    expect cents_at(meg.get("/people/{person.name}/pay"), "balance") == company.balance(person)
  }

  slips = company.pay(percent)
  total = slips.values().sum(slip => slip.paid.units)
  next = meg.get("/next-pay-run?protect_percent={percent}")
  expect slips_in(next) == slips and cents_at(next, "total") == total
  id = "run{meg.get("/pay-runs").int_at("runs.size")}"
  run = put_run(meg, id, Money.units(total), percent)
  expect run.status() == 201 and slips_in(run) == slips
  expect meg.get("/pay-runs/{id}").body == run.body

  for person in Person.all {
    page = meg.get("/people/{person.name}/pay")
    own = json.decode<List<Slip>>(page.json_at("runs"))
    expect own == company.slips_of(person)

    // Nothing is left to pay, and what was paid too much is just what they owe.
    expect cents_at(page, "balance") == -(own.last()?.owes.units else 0)
  }
}

fn expect_pay(reply: Reply, path: Str, company: Company, places: [Place]) {
  on_time = places.sum(place => company.on_time_cents(place))
  bonus = places.sum(place => company.cents(place))
  shown = ["on_time", "adjustments", "bonus"].map(part => cents_at(reply, "{path}.{part}"))
  expect shown == [on_time, bonus - on_time, bonus]
}

// The statement, the what-if and the preview for one person's product.
fn expect_line(client: TestClient, earned: Reply, company: Company, place: Place, other: Target) {
  (target, net) = (company.target(place), company.net_sales(place))
  (month, product) = (place.period.label, place.product.name)
  expect earned.int_at("products.{product}.reduced_target") == company.reduced(place, target)
  expect cents_at(earned, "products.{product}.bonus") == company.cents(place)
  expect cents_at(earned, "products.{product}.best_bonus") == company.cents_with(place, net)

  what_if = client.get("/months/{month}/people/{client.name}/what-if/{product}?target={other}")
  expect cents_at(what_if, "alternatives.0.bonus") == company.cents_with(place, other)
  expect cents_at(what_if, "alternatives.0.difference")
    == company.cents_with(place, other) - company.cents(place)

  trial = "target={target}&sales={net}&days_without_stock={company.days_without_stock(place)}"
  preview = client.get("/months/{month}/preview/{product}?{trial}")
  expect cents_at(preview, "outcomes.0.bonus") == company.cents(place)
}

fn expect_month(team: Team, company: Company, period: Period, other: Target) {
  month = period.label
  payroll = team.meg.get("/months/{month}/payroll")
  var everyone = List<Place>()
  for person in Person.all {
    client = team.client(person)
    places = Product.all.map(product => Place { period, person, product })
    earned = statement(client, month)
    expect_pay(earned, "pay", company, places)
    expect_pay(payroll, "people.{person.name}", company, places)
    for place in places { expect_line(client, earned, company, place, other) }

    listed = adjustments(client, month)
    var cents = 0
    for at in 0..listed.int_at("adjustments.size") {
      cents += cents_at(listed, "adjustments.{at}.amount")
    }

    expect cents == cents_at(earned, "pay.adjustments")
    everyone.extend(places)
  }

  expect_pay(payroll, "total", company, everyone)
  totals = team.meg.get("/months/{month}/territories")
  for area in Area.all {
    for product in Product.all {
      places = everyone.filter(place => place.person.area() == area and place.product == product)
      expect totals.int_at("territories.{area.name}.{product.name}.targets")
        == places.sum(place => company.target(place))
    }
  }
}

fn figures_at(page: Reply, path: Str) -> List<Int> {
  ["target", "net_sales"].map(units => page.int_at("{path}.{units}"))
    + ["bonus", "best_bonus"].map(money => cents_at(page, "{path}.{money}"))
}

fn expect_history(team: Team, company: Company, person: Person, product: Product) {
  path = "/people/{person.name}/history/{product.name}"
  page = team.client(person).get(path)
  expect team.meg.get(path).body == page.body

  // The model's months are followed by April, which nobody has sealed.
  expect page.int_at("months.size") == 3
  expect page.json_at("months.2")
    == `{"month":"2027-04","phase":"open","target":0,"net_sales":0,"bonus":0.00,"best_bonus":0.00}`

  var total = List.filled(4, 0)
  for at, period in Period.all {
    place = Place { period, person, product }
    phase = if company.settled_cents.has(place) { "settled" } else { "closed" }
    expect page.text_at("months.{at}.month") == period.label
    expect page.text_at("months.{at}.phase") == phase
    expect figures_at(page, "months.{at}") == company.history(place)
    for column, figure in company.history(place) { total[column] += figure }
  }

  expect figures_at(page, "total") == total
}

// For each month and person, their targets for soap and tea, or none if they don't seal.
type Seals = [[(Target, Target)?; 3]; 2]

fn expect_company(seals: Seals, events: [Event], other: Target) {
  with_plan(team => {
    var company = Company {}
    for period in Period.all {
      month = period.label
      expect publish(team.meg, month, plan_for(period)).status() == 200
      for person in Person.all {
        (soap, tea) = seals[Int(period)][Int(person)] else continue
        expect seal(team.client(person), month, soap, tea).status() == 201
        company.targets[Place { period, person, product: :soap }] = soap
        company.targets[Place { period, person, product: :tea }] = tea
      }

      expect close(team.meg, month).status() == 204
    }

    for event in events { play(team.meg, edit company, event) }
    for period in Period.all { expect_month(team, company, period, other) }
    for person in Person.all {
      for product in Product.all { expect_history(team, company, person, product) }
    }
  })
}

test "a whole company is paid what a plain model says" (
  seals: Seals,
  events: [Event; 50],
  other: Target,
) {
  set_time_limit(120s)
  expect_company(seals, events, other)
}

// Drawn events may miss a line, so this one gives each of them a bonus and every kind of report.
test "every line of a busy company agrees with the model" {
  var events = List<Event>(), id = 0
  for period in Period.all {
    for person in Person.all {
      for product in Product.all {
        place = Place { period, person, product }
        events.push(:sale(place, 90 - 7 * Int(person) - 11 * Int(product)))
        events.push(:outage(place, Int(person), true))
      }

      if person is :bo { events.push(:settlement(period)) }
      events.push(:refund(id, id % 2, 9))
      events.push(:pay_run(17 * id))
      id += 1
    }
  }

  expect_company([[(101, 83), (97, 59), none], [(61, 107), none, (89, 73)]], events, other: 103)
}
