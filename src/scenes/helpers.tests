// What the tests in this folder share. They run the real server on a simulated network, disk and
// clock, which starts on 2027-03-01.
import json { Json }
import time
import server/scenarios { anonymous, as_user, checkpoint, move_clock, Reply, start, TestClient }
import ../formula { Money }
import ../main

// -- The server and its clock --

pub fn with_server(scene: fn()) {
  scenarios.run(main.main, settings: ["MANAGER_NAME=meg", "MANAGER_PASSWORD=meg password"], scene)
}

// Starts the server again. A setting that's given as "" is the same as none.
pub fn restart(adding: Str = "", locking_out: Str = "") {
  start([
    "MANAGER_NAME={adding}",
    "MANAGER_PASSWORD={adding} password",
    "LOCK_OUT_MANAGER={locking_out}",
  ])
}

// `when` is in UTC, as in "2027-04-30 12:00:00". A session lasts 30 days, so it may end them all.
pub fn set_clock(when: Str) {
  moment = time.parse("{when.replace(" ", "T")}Z") else panic("{when} isn't a time")
  move_clock(moment - Moment.from_ms(checkpoint().at))
}

// -- Reading replies --

pub fn is_bad(reply: Reply, field: Str) -> Bool {
  reply.status() == 400 and reply.text_at("field") == field
}

pub fn is_forbidden(reply: Reply, error: Str) -> Bool {
  reply.status() == 403 and reply.text_at("error") == error
}

pub fn is_conflict(reply: Reply, error: Str) -> Bool {
  reply.status() == 409 and reply.text_at("error") == error
}

pub fn cents_at(reply: Reply, path: Str) -> Int {
  reply.json_at(path).replace(".", "").to_int() else panic("{path} isn't money")
}

// -- Accounts --

pub fn try_to_log_in(name: Str) -> Reply {
  anonymous().post("/login", "name={name}&password={name}+password", :form)
}

pub fn log_in(name: Str) -> TestClient { as_user(name).with_login(try_to_log_in(name)) }

pub fn try_to_invite(manager: TestClient, name: Str) -> Reply {
  manager.post("/people", json.object().put("name", name).finish())
}

// Returns the code with which they join.
pub fn invite(manager: TestClient, name: Str) -> Text {
  try_to_invite(manager, name).text_at("code")
}

pub fn try_to_reset(manager: TestClient, name: Str) -> Reply {
  manager.post("/people/{name}/reset", "")
}

// Returns their new code.
pub fn reset(manager: TestClient, name: Str) -> Text { try_to_reset(manager, name).text_at("code") }

pub fn join(code: Str, password: Str) -> Reply {
  anonymous().post("/join", json.object().put("code", code).put("password", password).finish())
}

pub fn hire(manager: TestClient, name: Str) -> TestClient {
  expect join(invite(manager, name), "{name} password").status() == 204
  log_in(name)
}

// Resets someone's account, and signs in with the code in their place.
pub fn take_over(manager: TestClient, name: Str) -> TestClient {
  expect join(reset(manager, name), "{name} password").status() == 204
  log_in(name)
}

pub fn change_password(by: TestClient, old_password: Str, password: Str) -> Reply {
  change = json.object().put("old_password", old_password).put("password", password)
  by.post("/password", change.finish())
}

// Changes the usual password to "a new password", and returns a client with the new token.
pub fn with_new_password(person: TestClient) -> TestClient {
  changed = change_password(person, "{person.name} password", "a new password")
  expect changed.status() == 200
  as_user(person.name).with_login(changed)
}

// Meg is the manager, and the others sell.
pub data Team { meg: TestClient, ann: TestClient, bo: TestClient, cy: TestClient }

pub fn log_in_team() -> Team {
  Team { meg: log_in("meg"), ann: log_in("ann"), bo: log_in("bo"), cy: log_in("cy") }
}

pub fn hire_team() -> Team {
  meg = log_in("meg")
  Team { meg, ann: hire(meg, "ann"), bo: hire(meg, "bo"), cy: hire(meg, "cy") }
}

// -- Months and their plans --

// A month is always given in this form.
pub const january = "2027-01"
pub const february = "2027-02"
pub const march = "2027-03"
pub const april = "2027-04"
pub const may = "2027-05"
pub const june = "2027-06"
pub const july = "2027-07"

// A plan as a manager sends it. Unlike the server's types, these can hold one that it must refuse.
pub data Plan is Json {
  products: Map<Text, Rates> = Map(),
  territories: Map<Text, Territory> = Map(),
  seal_by: Text? = none,
}

pub data Rates { over: Money, target: Money, short: Money }
pub data Territory { salespeople: List<Text> = [], goals: Map<Text, Int> = Map() }

// This adds the territory if it's new.
pub fn Plan.territory(edit self, name: Str) -> edit Territory {
  @territories.get_or_insert(name, Territory {})
}

pub fn Plan.with_product(take self, product: Str, rates: Rates) -> Plan {
  @products[product] = rates
  self
}

pub fn Plan.with_people(take self, territory: Str, names: [Text]) -> Plan {
  @territory(territory).salespeople = names
  self
}

pub fn Plan.with_goal(take self, territory: Str, product: Str, units: Int) -> Plan {
  @territory(territory).goals[product] = units
  self
}

pub fn Plan.with_deadline(take self, seal_by: Str) -> Plan { Plan { ..self, seal_by } }

pub const soap_rates = Rates { over: 0.50, target: 1.00, short: 1.50 }
pub const tea_rates = Rates { over: 0.10, target: 0.40, short: 2.00 }

// With this deadline, even a month that's over can be sealed.
pub const far_off = "2100-01-01T00:00:00Z"

pub const usual_plan = Plan {}
  .with_product("soap", soap_rates)
  .with_product("tea", tea_rates)
  .with_people("north", ["ann", "bo"])
  .with_goal("north", "soap", 601)
  .with_goal("north", "tea", 50)
  .with_people("south", ["cy"])
  .with_goal("south", "soap", 100)

pub fn soap_plan(names: [Text] = ["ann", "bo"]) -> Plan {
  Plan {}.with_product("soap", soap_rates)
    .with_people("north", names)
    .with_goal("north", "soap", 1_000)
}

pub fn publish(by: TestClient, month: Str, plan: Plan) -> Reply {
  by.put("/months/{month}", json.encode(plan))
}

pub fn read_plan(by: TestClient, month: Str) -> Reply { by.get("/months/{month}") }

// Sends a target for just the products that are given.
pub fn seal(
  person: TestClient,
  month: Str,
  soap: Int? = none,
  tea: Int? = none,
  revision: Int = 1,
) -> Reply {
  var targets = json.object()
  if soap is some(units) { targets = targets.put("soap", units) }
  if tea is some(units) { targets = targets.put("tea", units) }
  choice = json.object().put("revision", revision).object("targets", targets).finish()
  person.put("/months/{month}/people/{person.name}/targets", choice)
}

pub fn close(by: TestClient, month: Str) -> Reply { by.post("/months/{month}/close", "") }
pub fn settle(by: TestClient, month: Str) -> Reply { by.post("/months/{month}/settle", "") }

// -- Sales, returns, shortages and pay --

// One entry of a batch of sales.
pub fn sale(
  id: Str,
  units: Int,
  name: Str = "ann",
  product: Str = "soap",
  date: Str = "2027-04-30",
) -> Text {
  who = json.object().put("id", id).put("salesperson", name).put("product", product)
  who.put("date", date).put("units", units).finish()
}

pub fn sell(by: TestClient, sales: [Text]) -> Reply {
  by.post("/sales", `{"sales":[` + sales.join(",") + "]}")
}

// One entry of a batch of returns.
pub fn return_of(id: Str, sale_id: Str, units: Int) -> Text {
  json.object().put("id", id).put("sale", sale_id).put("units", units).finish()
}

pub fn give_back_all(by: TestClient, returns: [Text]) -> Reply {
  by.post("/returns", `{"returns":[` + returns.join(",") + "]}")
}

pub fn give_back(by: TestClient, id: Str, sale_id: Str, units: Int) -> Reply {
  give_back_all(by, [return_of(id, sale_id, units)])
}

// The path of a day without stock.
pub fn shortage(date: Str, territory: Str = "north", product: Str = "soap") -> Text {
  "/shortages/{territory}/{product}/{date}"
}

pub fn statement(person: TestClient, month: Str) -> Reply {
  person.get("/months/{month}/people/{person.name}/statement")
}

pub fn adjustments(person: TestClient, month: Str, query: Str = "") -> Reply {
  person.get("/months/{month}/people/{person.name}/adjustments{query}")
}

pub fn own_pay(person: TestClient) -> Reply { person.get("/people/{person.name}/pay") }

pub fn put_run(by: TestClient, id: Str, total: Money, percent: Int? = none) -> Reply {
  var approval = json.object().put("total", total)
  if percent is some(given) { approval = approval.put("protect_percent", given) }
  by.put("/pay-runs/{id}", approval.finish())
}

// -- Where a test can start from --

// It's March 1, and April has the usual plan.
pub fn with_plan(scene: fn(Team)) {
  with_server(() => {
    team = hire_team()
    expect publish(team.meg, april, usual_plan).status() == 200
    scene(team)
  })
}

// Closes April on its last day, so that any of its days can be reported. Everyone logs in again.
pub fn close_april() -> Team {
  set_clock("2027-04-30 09:00:00")
  team = log_in_team()
  expect close(team.meg, april).status() == 204
  team
}

// Ann has sealed 300 of soap and 20 of tea, Cy 150 of soap, and Bo nothing.
pub fn with_closed_month(scene: fn(Team)) {
  with_plan(team => {
    expect seal(team.ann, april, soap: 300, tea: 20).status() == 201
    expect seal(team.cy, april, soap: 150, tea: 0).status() == 201
    scene(close_april())
  })
}

// Ann sold 250 of soap, for a bonus of 225.00, and it's now May.
pub fn with_settled_month(scene: fn(Team)) {
  with_closed_month(team => {
    expect sell(team.meg, [sale("s1", 250)]).status() == 200
    set_clock("2027-05-01 09:00:00")
    expect settle(team.meg, april).status() == 204
    scene(team)
  })
}

// It's noon on January 9, and March has a plan of soap for Ann and Bo.
pub fn with_march(scene: fn(Team)) {
  with_server(() => {
    set_clock("2027-01-09 12:00:00")
    team = hire_team()
    expect publish(team.meg, march, soap_plan()).status() == 200
    scene(team)
  })
}

// It's January 8, and this is June's plan.
pub fn with_june(june_plan: Plan, scene: fn(Team)) {
  with_server(() => {
    set_clock("2027-01-08 09:00:00")
    team = hire_team()
    expect publish(team.meg, june, june_plan).status() == 200
    scene(team)
  })
}

pub fn close_june_at(when: Str) -> Reply {
  set_clock(when)
  meg = log_in("meg")
  set_clock(when)  // Logging in took time.
  close(meg, june)
}

// 2026-04 is over, but still open. Its plan has soap for Ann and Bo, and Ann has sealed 300.
pub fn with_past_month(scene: fn(Team)) {
  with_server(() => {
    team = hire_team()
    expect publish(team.meg, "2026-04", soap_plan().with_deadline(far_off)).status() == 200
    expect seal(team.ann, "2026-04", soap: 300).status() == 201
    scene(team)
  })
}

// Closes a past month, in which each of these people sealed and sold so much soap. A sale's id is
// like "ann-2026-04".
pub fn close_with_sales(meg: TestClient, month: Str, results: [(TestClient, Int, Int)]) {
  names = results.map(each => copy each.0.name)
  expect publish(meg, month, soap_plan(names).with_deadline(far_off)).status() == 200
  for (person, target, _) in results { expect seal(person, month, soap: target).status() == 201 }

  expect close(meg, month).status() == 204
  for (person, _, units) in results {
    sold = sale("{person.name}-{month}", units, person.name, date: "{month}-28")
    expect sell(meg, [sold]).status() == 200
  }
}
