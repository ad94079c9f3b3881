// These tests find every route by themselves, including any that's added later.
import server/access_test { Customer }
import server/request_search
import server/scenarios { served_routes }
import server/two_worlds
import ./helpers {
  april, close, far_off, give_back, hire, log_in, Plan, publish, Rates, restart, sale, seal, sell,
  settle, shortage, statement, try_to_reset, with_closed_month, with_new_password, with_server,
}

with scenarios

test "every route refuses a locked-out manager's token" {
  with_closed_month(team => {
    restart(locking_out: "meg")
    expect served_routes().has(("POST", "/sales"))
    for (method, pattern) in served_routes() {
      if pattern is "/join" | "/login" | "/healthz" { continue }
      path = pattern.replace(":month", "2027-04").replace(":date", "2027-04-05").replace(":", "")
      expect (method, path, team.meg.call(method, path, "").status()) == (method, path, 401)
    }
  })
}

fn tiny_plan(name: Str, product: Str, goal: Int) -> Plan {
  Plan {}.with_product(product, Rates { over: 1, target: 2, short: 3 })
    .with_people("north", [name])
    .with_goal("north", product, goal)
}

// This tries each word of the scene in each part of a path, so the plan has to be tiny, and the
// scene reports the shortage, whose path has three parts.
test "before closing, no route lets a manager tell two targets apart" {
  set_time_limit(10m)
  left_out = [
    "POST /months/:month/close",  // Closing is meant to tell.
    "PUT /shortages/:territory/:product/:date",
    "DELETE /shortages/:territory/:product/:date",
  ]
  two_worlds.run(with_server, worlds => {
    meg = log_in("meg")
    ann = hire(meg, "ann")
    expect publish(meg, april, tiny_plan("ann", "soap", goal: 2)).status() == 200
    _ = worlds.secretly_either(
      owner: ann,
      outsiders: [meg],
      () => seal(ann, april, soap: 1),
      () => seal(ann, april, soap: 2),
    )

    expect sell(meg, [sale("1", 1)]).status() == 409
    expect give_back(meg, "1", "1", 1).status() == 409
    expect settle(meg, april).status() == 409
    for method in ["PUT", "DELETE"] {
      expect meg.call(method, shortage("2027-04-01"), "").status() == 409
    }
  }, except: left_out)
}

// A customer here is one salesperson. They have a month of their own that passes through every
// phase, and others that are left open.
fn set_up_customer(name: Str) -> Customer {
  meg = log_in("meg")
  person = hire(meg, name)
  year = if name == access_test.names[0] { 2025 } else { 2026 }
  month = "{year}-04"
  own_plan = tiny_plan(name, "soap", goal: 9).with_deadline(far_off)
  for planned in [month, "{year}-05"] { expect publish(meg, planned, own_plan).status() == 200 }

  // A statement has only figures, so it takes a product with their name to recognize a leak of one.
  open_month = "{year}-06"
  marked_plan = tiny_plan(name, "soap-for-{name}", goal: 9).with_deadline(far_off)
  expect publish(meg, open_month, marked_plan).status() == 200
  expect statement(person, open_month).status() == 200

  expect seal(person, month, soap: 5).status() == 201
  expect person.get("/months/{month}/preview/soap?target=5").status() == 200
  expect close(meg, month).status() == 204
  expect sell(meg, [sale("{name}-sale", 3, name, date: "{year}-04-30")]).status() == 200
  expect meg.put(shortage("{year}-04-05"), "").status() == 204
  expect settle(meg, month).status() == 204
  expect give_back(meg, "{name}-return", "{name}-sale", 1).status() == 200
  expect meg.delete(shortage("{year}-04-05")).status() == 204
  for page in ["what-if/soap", "targets", "shares", "adjustments"] {
    expect person.get("/months/{month}/people/{name}/{page}").status() == 200
  }

  expect sell(meg, [sale("{name}-late", 3, name, date: "{year}-04-30")]).status() == 200
  total = meg.get("/next-pay-run").json_at("total")
  expect meg.put("/pay-runs/run-{year}", `{"total":` + total + `}`).status() == 201
  for page in ["pay", "history/soap"] { expect person.get("/people/{name}/{page}").status() == 200 }

  // The tests copy these, so they're about someone whose session isn't needed.
  _ = with_new_password(hire(meg, "{name}-temp"))
  expect try_to_reset(meg, "{name}-temp").status() == 201
  expect meg.delete("/people/{name}-temp").status() == 204

  spare = log_in(name)
  Customer {
    people: [person],
    staff: [meg],
    staff_only: [
      "/people",
      "/people/:name",
      "/people/:name/reset",
      "/sales",
      "/returns",
      "/shortages/*",
      "PUT /months/:month",
      "/months/:month/close",
      "/months/:month/settle",
      "/months/:month/payroll",
      "/next-pay-run",
      "/pay-runs/*",
      "/months/:month/territories/*",
    ],
    leavers: [(spare, meg.new_request("DELETE", "/people/{name}", ""))],
  }
}

test "each route keeps salespeople apart" {
  set_time_limit(10m)

  // A fresh invitation works for whoever is handed it. accounts.tests shows that a leaver's
  // doesn't.
  access_test.run(with_server, set_up_customer, [
    :shared_input("POST /join", "code"),
    :outlives_removal("POST /join"),
  ])
}

test "no sequence of requests breaks a rule" (seed: request_search.Seed) {
  set_time_limit(10m)
  request_search.run(with_server, seed, set_up_customer)
}
