// These tests run the whole server.
import tasks
import server/access_test { Customer }
import server/request_search
import server/scenarios { anonymous, Reply, served_routes, TestClient }
import server/two_worlds
import ./formula { Money }
import ./scenes/helpers {
  april, close, close_april, far_off, february, give_back, hire, is_conflict, join, june, log_in,
  may, Plan, publish, put_run, Rates, read_plan, restart, sale, seal, sell, settle, shortage,
  take_over, Team, try_to_reset, usual_plan, with_closed_month, with_new_password, with_plan,
  with_server,
}

test "before closing, nobody else sees a sealed target" with scenarios {
  with_plan(team => {
    expect seal(team.ann, april, soap: 31_337_123, tea: 0).status() == 201
    for outsider in [team.meg, team.bo, team.cy] {
      expect not read_plan(outsider, april).contains("31337123")
    }

    for page in ["targets", "shares", "statement", "adjustments", "what-if/soap"] {
      expect team.bo.get("/months/{april}/people/ann/{page}").status() == 404
      expect team.cy.get("/months/{april}/people/ann/{page}").status() == 404
      expect is_conflict(team.meg.get("/months/{april}/people/ann/{page}"), "not_closed")
    }

    for page in ["payroll", "territories", "territories/north"] {
      expect is_conflict(team.meg.get("/months/{april}/{page}"), "not_closed")
    }

    expect is_conflict(team.bo.get("/months/{april}/people/bo/shares"), "not_closed")
  })
}

test "resetting an account hides what it has sealed until the month is closed" with scenarios {
  with_plan(team => {
    expect seal(team.ann, april, soap: 300, tea: 0).status() == 201
    expect seal(team.cy, april, soap: 150, tea: 0).status() == 201
    _ = take_over(team.meg, "ann")
    thief = take_over(team.meg, "ann")
    for page in ["targets", "shares", "statement", "adjustments", "what-if/soap"] {
      expect is_conflict(thief.get("/months/{april}/people/ann/{page}"), "hidden_by_reset")
    }

    expect is_conflict(seal(thief, april, soap: 300, tea: 0), "already_sealed")
    expect team.cy.get("/months/{april}/people/cy/targets").int_at("targets.soap") == 150

    later = close_april()
    for reader in [later.ann, later.meg] {
      expect reader.get("/months/{april}/people/ann/targets").int_at("targets.soap") == 300
    }
  })
}

test "a reset hides every open month's seal, but not one that's made afterward" with scenarios {
  with_plan(team => {
    later_months = [may, june]
    for month in later_months {
      expect publish(team.meg, month, usual_plan).status() == 200
      expect seal(team.ann, month, soap: 7, tea: 0).status() == 201
    }

    ann = take_over(team.meg, "ann")
    expect seal(ann, april, soap: 300, tea: 0).status() == 201
    expect ann.get("/months/{april}/people/ann/targets").int_at("targets.soap") == 300
    for month in later_months {
      expect is_conflict(ann.get("/months/{month}/people/ann/targets"), "hidden_by_reset")
    }
  })
}

test "after a reset, repeating a seal's idempotency key doesn't confirm a guess" with scenarios {
  with_plan(team => {
    for _ in 0..2 {
      expect seal(team.ann.with_header("idempotency-key", "april"), april, soap: 300, tea: 0)
          .status()
        == 201
    }

    thief = take_over(team.meg, "ann").with_header("idempotency-key", "april")
    for guess in [200, 300] {
      expect is_conflict(seal(thief, april, soap: guess, tea: 0), "already_sealed")
    }
  })
}

test "a seal that races a reset is refused or hidden" with scenarios {
  with_plan(team => {
    replies = simulate(only: [], () => tasks.map_index(2, i => {
      if i == 0 { seal(team.ann, april, soap: 300, tea: 0) } else { try_to_reset(team.meg, "ann") }
    }))

    expect join(replies[1].text_at("code"), "ann password").status() == 204
    seen = log_in("ann").get("/months/{april}/people/ann/targets")
    expect (replies[0].status(), seen.status()) is (201, 409) | (401, 404)
  })
}

// Asks for a page, and holds back the request's last byte while `meanwhile` runs. The library signs
// a caller in as the headers arrive, and only does so again if the rest takes several seconds.
fn read_across(reader: TestClient, path: Str, meanwhile: fn()) -> Reply {
  head = "GET {path} HTTP/1.1\r\nhost: 127.0.0.1\r\ncontent-length: 1\r\n"
  headers = reader.headers.map(((name, value)) => "{name}: {value}\r\n").join("")
  _ = scenarios.write("held", "{head}{headers}\r\n", 100ms)
  meanwhile()
  [reply] = scenarios.write("held", " ", 1s) else panic("one request gets one reply")
  scenarios.close("held")
  reply
}

test "a read that began before a reset doesn't see what's sealed after it" with scenarios {
  with_plan(team => {
    thief = take_over(team.meg, "ann")
    seen = read_across(thief, "/months/{april}/people/ann/targets", () => {
      expect seal(take_over(team.meg, "ann"), april, soap: 31_337, tea: 0).status() == 201
    })

    expect seen.status() == 401 and not seen.contains("31337")
  })
}

// The path of every page about people, pay runs, April and one other month.
fn all_pages(other_month: Str) -> List<Text> {
  var paths: List<Text> = ["/next-pay-run", "/pay-runs", "/pay-runs/r1"]
  for name in ["ann", "bo", "cy"] {
    for page in ["pay", "history/soap"] { paths.push("/people/{name}/{page}") }
  }

  for month in [april, other_month] {
    for page in ["", "/payroll", "/territories", "/territories/north", "/preview/soap?target=300"] {
      paths.push("/months/{month}{page}")
    }

    for name in ["ann", "bo", "cy"] {
      for page in ["targets", "shares", "statement", "adjustments", "what-if/soap"] {
        paths.push("/months/{month}/people/{name}/{page}")
      }
    }
  }

  paths
}

type SessionEnd = log_out | reset | lock_out | new_password

test "no page is sent to a caller whose session ends while they ask for it" with scenarios {
  set_time_limit(120s)
  (name, end) = each(
    ("meg", SessionEnd.log_out),
    ("ann", SessionEnd.log_out),
    ("ann", SessionEnd.reset),
    ("ann", SessionEnd.lock_out),
    ("ann", SessionEnd.new_password),
  )

  with_closed_month(team => {
    expect publish(team.meg, may, usual_plan).status() == 200
    for path in all_pages(may) {
      reader = if name == "meg" { log_in(name) } else { take_over(team.meg, name) }
      if reader.get(path).status() == 403 { continue }  // Their role is refused before any read.

      seen = read_across(reader, path, () => match end {
        :log_out => expect reader.post("/logout", "").status() == 204
        :reset => expect try_to_reset(team.meg, name).status() == 201
        :lock_out => expect team.meg.delete("/people/{name}").status() == 204
        :new_password => _ = with_new_password(reader)
      })

      expect (path, seen.status()) == (path, 401)
    }
  })
}

test "every route refuses a locked-out manager's token" with scenarios {
  with_closed_month(team => {
    restart(locking_out: "meg")
    expect served_routes().has(("POST", "/sales"))
    for (method, pattern) in served_routes() {
      if pattern is "/join" | "/login" | "/healthz" { continue }
      path = pattern.replace(":month", "2027-04").replace(":date", "2027-04-05").replace(":", "")
      expect (method, path, team.meg.call(method, path, "").status()) == (method, path, 401)
    }
  })
}

// All that these clients are sent for every page.
fn pages_seen(clients: [TestClient]) -> List<Text> {
  var seen = List<Text>()
  for client in clients {
    for path in all_pages(february) {
      reply = client.get(path)
      var page = "{client.name} {path} {reply.status()} {reply.body}"

      // The simulated network's delays move these by a few milliseconds between servers.
      if reply.contains("sealed_at") { page = page.replace(reply.text_at("sealed_at"), "") }
      if reply.contains(`"runs":[{`) { page = page.replace(reply.text_at("runs.0.at"), "") }
      seen.push(page)
    }
  }

  seen
}

// Plays a scene on two new servers, each with its own secret. Ann has to be able to tell them
// apart, and the clients that `outsiders` returns must not. April is open, and February is closed.
fn expect_secret(make_secret: fn(Team, Bool), outsiders: fn(Team) -> List<TestClient>) {
  var by_ann = List<List<Text>>(), by_others = List<List<Text>>()
  for is_first in [true, false] {
    with_plan(team => {
      expect publish(team.meg, february, usual_plan.with_deadline(far_off)).status() == 200
      for person in [team.ann, team.bo] {
        expect seal(person, february, soap: 100, tea: 0).status() == 201
      }

      expect close(team.meg, february).status() == 204
      expect seal(team.bo, april, soap: 300, tea: 0).status() == 201
      make_secret(team, is_first)
      by_ann.push(pages_seen([team.ann]))
      by_others.push(pages_seen(outsiders(team)))
    })
  }

  expect by_ann[0] != by_ann[1]
  for at, seen in by_others[0] { expect seen == by_others[1][at] }
}

// One of these meets the north's goal for soap, and the other its goal for tea.
fn seal_either(team: Team, is_first: Bool) {
  (soap, tea) = if is_first { (700, 0) } else { (0, 60) }
  expect seal(team.ann, april, soap, tea).status() == 201
}

test "before closing, no page for a manager or a colleague depends on a target" with scenarios {
  expect_secret(seal_either, team => [team.meg, team.bo, team.cy, anonymous()])
}

test "before closing, no page for a manager who has taken an account over depends on its target"
    with scenarios {
  expect_secret(seal_either, team => [take_over(team.meg, "ann")])
}

test "no page for a colleague depends on what someone has earned" with scenarios {
  expect_secret(
    (team, is_first) => {
      sold = sale("s1", if is_first { 20 } else { 250 }, date: "2027-02-28")
      expect sell(team.meg, [sold]).status() == 200
    },
    team => [team.bo, team.cy, anonymous()],
  )
}

test "no page for a colleague depends on what a run has paid someone" with scenarios {
  expect_secret(
    (team, is_first) => {
      (units, total) = if is_first { (100, 200_00) } else { (200, 250_00) }
      sold = [sale("s1", units, date: "2027-02-28"), sale("s2", 100, "bo", date: "2027-02-28")]
      expect sell(team.meg, sold).status() == 200
      expect settle(team.meg, february).status() == 204
      expect put_run(team.meg, "r1", Money.units(total)).status() == 201
    },
    team => [team.bo, team.cy, anonymous()],
  )
}

fn tiny_plan(name: Str, product: Str, goal: Int) -> Plan {
  Plan {}.with_product(product, Rates { over: 1, target: 2, short: 3 })
    .with_people("north", [name])
    .with_goal("north", product, goal)
}

// This tries each word of the scene in each part of a path, so the plan has to be tiny, and the
// scene reports the shortage, whose path has three parts.
test "before closing, no route lets a manager tell two targets apart" with scenarios {
  set_time_limit(10m)
  left_out = [
    "POST /months/:month/close",  // Closing is meant to tell.
    "PUT /shortages/:territory/:product/:date",
    "DELETE /shortages/:territory/:product/:date",
  ]
  two_worlds.run(with_server, worlds => {
    meg = log_in("meg")
    ann = hire(meg, "ann")
    expect publish(meg, april, tiny_plan("ann", "soap", goal: 2)).status() == 200
    _ = worlds.secretly_either(
      owner: ann,
      outsiders: [meg],
      () => seal(ann, april, soap: 1),
      () => seal(ann, april, soap: 2),
    )

    expect sell(meg, [sale("1", 1)]).status() == 409
    expect give_back(meg, "1", "1", 1).status() == 409
    expect settle(meg, april).status() == 409
    for method in ["PUT", "DELETE"] {
      expect meg.call(method, shortage("2027-04-01"), "").status() == 409
    }
  }, except: left_out)
}

// A customer here is one salesperson. They have a month of their own that passes through every
// phase, and others that are left open.
fn set_up_customer(name: Str) -> Customer {
  meg = log_in("meg")
  person = hire(meg, name)
  year = if name == access_test.names[0] { 2025 } else { 2026 }
  month = "{year}-04"
  own_plan = tiny_plan(name, "soap", goal: 9).with_deadline(far_off)
  for planned in [month, "{year}-05"] { expect publish(meg, planned, own_plan).status() == 200 }

  // A statement has only figures, so it takes a product with their name to recognize a leak of one.
  open_month = "{year}-06"
  marked_plan = tiny_plan(name, "soap-for-{name}", goal: 9).with_deadline(far_off)
  expect publish(meg, open_month, marked_plan).status() == 200
  expect person.get("/months/{open_month}/people/{name}/statement").status() == 200

  expect seal(person, month, soap: 5).status() == 201
  expect person.get("/months/{month}/preview/soap?target=5").status() == 200
  expect close(meg, month).status() == 204
  expect sell(meg, [sale("{name}-sale", 3, name, date: "{year}-04-30")]).status() == 200
  expect meg.put(shortage("{year}-04-05"), "").status() == 204
  expect settle(meg, month).status() == 204
  expect give_back(meg, "{name}-return", "{name}-sale", 1).status() == 200
  expect meg.delete(shortage("{year}-04-05")).status() == 204
  for page in ["what-if/soap", "targets", "shares", "adjustments"] {
    expect person.get("/months/{month}/people/{name}/{page}").status() == 200
  }

  expect sell(meg, [sale("{name}-late", 3, name, date: "{year}-04-30")]).status() == 200
  total = meg.get("/next-pay-run").json_at("total")
  expect meg.put("/pay-runs/run-{year}", `{"total":` + total + `}`).status() == 201
  for page in ["pay", "history/soap"] { expect person.get("/people/{name}/{page}").status() == 200 }

  // The tests copy these, so they're about someone whose session isn't needed.
  _ = with_new_password(hire(meg, "{name}-temp"))
  expect try_to_reset(meg, "{name}-temp").status() == 201
  expect meg.delete("/people/{name}-temp").status() == 204

  spare = log_in(name)
  Customer {
    people: [person],
    staff: [meg],
    staff_only: [
      "/people",
      "/people/:name",
      "/people/:name/reset",
      "/sales",
      "/returns",
      "/shortages/*",
      "PUT /months/:month",
      "/months/:month/close",
      "/months/:month/settle",
      "/months/:month/payroll",
      "/next-pay-run",
      "/pay-runs/*",
      "/months/:month/territories/*",
    ],
    leavers: [(spare, meg.new_request("DELETE", "/people/{name}", ""))],
  }
}

test "each route keeps salespeople apart" with scenarios {
  set_time_limit(10m)

  // A fresh invitation works for whoever is handed it. accounts.tests shows that a leaver's
  // doesn't.
  access_test.run(with_server, set_up_customer, [
    :shared_input("POST /join", "code"),
    :outlives_removal("POST /join"),
  ])
}

test "no sequence of requests breaks a rule" (seed: request_search.Seed) with scenarios {
  set_time_limit(10m)
  request_search.run(with_server, seed, set_up_customer)
}
