// Who can see a target or someone's pay.
import tasks
import server/scenarios { anonymous, Reply, TestClient }
import ../formula { Money }
import ./helpers {
  april, close, close_april, far_off, february, is_conflict, join, june, log_in, may, publish,
  put_run, read_plan, sale, seal, sell, settle, take_over, Team, try_to_reset, usual_plan,
  with_closed_month, with_new_password, with_plan,
}

with scenarios

test "before closing, nobody else sees a sealed target" {
  with_plan(team => {
    expect seal(team.ann, april, soap: 31_337_123, tea: 0).status() == 201
    for outsider in [team.meg, team.bo, team.cy] {
      expect not read_plan(outsider, april).contains("31337123")
    }

    for page in ["targets", "shares", "statement", "adjustments", "what-if/soap"] {
      expect team.bo.get("/months/{april}/people/ann/{page}").status() == 404
      expect team.cy.get("/months/{april}/people/ann/{page}").status() == 404
      expect is_conflict(team.meg.get("/months/{april}/people/ann/{page}"), "not_closed")
    }

    for page in ["payroll", "territories", "territories/north"] {
      expect is_conflict(team.meg.get("/months/{april}/{page}"), "not_closed")
    }

    expect is_conflict(team.bo.get("/months/{april}/people/bo/shares"), "not_closed")
  })
}

// -- Resets --

test "resetting an account hides what it has sealed until the month is closed" {
  with_plan(team => {
    expect seal(team.ann, april, soap: 300, tea: 0).status() == 201
    expect seal(team.cy, april, soap: 150, tea: 0).status() == 201
    _ = take_over(team.meg, "ann")
    thief = take_over(team.meg, "ann")
    for page in ["targets", "shares", "statement", "adjustments", "what-if/soap"] {
      expect is_conflict(thief.get("/months/{april}/people/ann/{page}"), "hidden_by_reset")
    }

    expect is_conflict(seal(thief, april, soap: 300, tea: 0), "already_sealed")
    expect team.cy.get("/months/{april}/people/cy/targets").int_at("targets.soap") == 150

    later = close_april()
    for reader in [later.ann, later.meg] {
      expect reader.get("/months/{april}/people/ann/targets").int_at("targets.soap") == 300
    }
  })
}

test "a reset hides every open month's seal, but not one that's made afterward" {
  with_plan(team => {
    later_months = [may, june]
    for month in later_months {
      expect publish(team.meg, month, usual_plan).status() == 200
      expect seal(team.ann, month, soap: 7, tea: 0).status() == 201
    }

    ann = take_over(team.meg, "ann")
    expect seal(ann, april, soap: 300, tea: 0).status() == 201
    expect ann.get("/months/{april}/people/ann/targets").int_at("targets.soap") == 300
    for month in later_months {
      expect is_conflict(ann.get("/months/{month}/people/ann/targets"), "hidden_by_reset")
    }
  })
}

test "after a reset, repeating a seal's idempotency key doesn't confirm a guess" {
  with_plan(team => {
    for _ in 0..2 {
      expect seal(team.ann.with_header("idempotency-key", "april"), april, soap: 300, tea: 0)
          .status()
        == 201
    }

    thief = take_over(team.meg, "ann").with_header("idempotency-key", "april")
    for guess in [200, 300] {
      expect is_conflict(seal(thief, april, soap: guess, tea: 0), "already_sealed")
    }
  })
}

test "a seal that races a reset is refused or hidden" {
  with_plan(team => {
    replies = simulate(only: [], () => tasks.map_index(2, i => {
      if i == 0 { seal(team.ann, april, soap: 300, tea: 0) } else { try_to_reset(team.meg, "ann") }
    }))

    expect join(replies[1].text_at("code"), "ann password").status() == 204
    seen = log_in("ann").get("/months/{april}/people/ann/targets")
    expect (replies[0].status(), seen.status()) is (201, 409) | (401, 404)
  })
}

// -- Sessions that end during a read --

// Asks for a page, and holds back the request's last byte while `meanwhile` runs. The library signs
// a caller in as the headers arrive, and only does so again if the rest takes several seconds.
fn read_across(reader: TestClient, path: Str, meanwhile: fn()) -> Reply {
  head = "GET {path} HTTP/1.1\r\nhost: 127.0.0.1\r\ncontent-length: 1\r\n"
  headers = reader.headers.map(((name, value)) => "{name}: {value}\r\n").join("")
  _ = scenarios.write("held", "{head}{headers}\r\n", 100ms)
  meanwhile()
  [reply] = scenarios.write("held", " ", 1s) else panic("one request gets one reply")
  scenarios.close("held")
  reply
}

test "a read that began before a reset doesn't see what's sealed after it" {
  with_plan(team => {
    thief = take_over(team.meg, "ann")
    seen = read_across(thief, "/months/{april}/people/ann/targets", () => {
      expect seal(take_over(team.meg, "ann"), april, soap: 31_337, tea: 0).status() == 201
    })

    expect seen.status() == 401 and not seen.contains("31337")
  })
}

// The path of every page about people, pay runs, April and one other month.
fn all_pages(other_month: Str) -> List<Text> {
  var paths: List<Text> = ["/next-pay-run", "/pay-runs", "/pay-runs/r1"]
  for name in ["ann", "bo", "cy"] {
    for page in ["pay", "history/soap"] { paths.push("/people/{name}/{page}") }
  }

  for month in [april, other_month] {
    for page in ["", "/payroll", "/territories", "/territories/north", "/preview/soap?target=300"] {
      paths.push("/months/{month}{page}")
    }

    for name in ["ann", "bo", "cy"] {
      for page in ["targets", "shares", "statement", "adjustments", "what-if/soap"] {
        paths.push("/months/{month}/people/{name}/{page}")
      }
    }
  }

  paths
}

type SessionEnd = log_out | reset | lock_out | new_password

test "no page is sent to a caller whose session ends while they ask for it" {
  set_time_limit(120s)
  (name, end) = each(
    ("meg", SessionEnd.log_out),
    ("ann", SessionEnd.log_out),
    ("ann", SessionEnd.reset),
    ("ann", SessionEnd.lock_out),
    ("ann", SessionEnd.new_password),
  )

  with_closed_month(team => {
    expect publish(team.meg, may, usual_plan).status() == 200
    for path in all_pages(may) {
      reader = if name == "meg" { log_in(name) } else { take_over(team.meg, name) }
      if reader.get(path).status() == 403 { continue }  // Their role is refused before any read.

      seen = read_across(reader, path, () => match end {
        :log_out => expect reader.post("/logout", "").status() == 204
        :reset => expect try_to_reset(team.meg, name).status() == 201
        :lock_out => expect team.meg.delete("/people/{name}").status() == 204
        :new_password => _ = with_new_password(reader)
      })

      expect (path, seen.status()) == (path, 401)
    }
  })
}

// -- Servers that differ only in a secret --

// All that these clients are sent for every page.
fn pages_seen(clients: [TestClient]) -> List<Text> {
  var seen = List<Text>()
  for client in clients {
    for path in all_pages(february) {
      reply = client.get(path)
      var page = "{client.name} {path} {reply.status()} {reply.body}"

      // The simulated network's delays move these by a few milliseconds between servers.
      if reply.contains("sealed_at") { page = page.replace(reply.text_at("sealed_at"), "") }
      if reply.contains(`"runs":[{`) { page = page.replace(reply.text_at("runs.0.at"), "") }
      seen.push(page)
    }
  }

  seen
}

// Plays a scene on two new servers, each with its own secret. Ann has to be able to tell them
// apart, and the clients that `outsiders` returns must not. April is open, and February is closed.
fn expect_secret(make_secret: fn(Team, Bool), outsiders: fn(Team) -> List<TestClient>) {
  var by_ann = List<List<Text>>(), by_others = List<List<Text>>()
  for is_first in [true, false] {
    with_plan(team => {
      expect publish(team.meg, february, usual_plan.with_deadline(far_off)).status() == 200
      for person in [team.ann, team.bo] {
        expect seal(person, february, soap: 100, tea: 0).status() == 201
      }

      expect close(team.meg, february).status() == 204
      expect seal(team.bo, april, soap: 300, tea: 0).status() == 201
      make_secret(team, is_first)
      by_ann.push(pages_seen([team.ann]))
      by_others.push(pages_seen(outsiders(team)))
    })
  }

  expect by_ann[0] != by_ann[1]
  for at, seen in by_others[0] { expect seen == by_others[1][at] }
}

// One of these meets the north's goal for soap, and the other its goal for tea.
fn seal_either(team: Team, is_first: Bool) {
  (soap, tea) = if is_first { (700, 0) } else { (0, 60) }
  expect seal(team.ann, april, soap, tea).status() == 201
}

test "before closing, no page for a manager or a colleague depends on a target" {
  expect_secret(seal_either, team => [team.meg, team.bo, team.cy, anonymous()])
}

test "before closing, no page for a manager who has taken an account over depends on its target" {
  expect_secret(seal_either, team => [take_over(team.meg, "ann")])
}

test "no page for a colleague depends on what someone has earned" {
  expect_secret(
    (team, is_first) => {
      sold = sale("s1", if is_first { 20 } else { 250 }, date: "2027-02-28")
      expect sell(team.meg, [sold]).status() == 200
    },
    team => [team.bo, team.cy, anonymous()],
  )
}

test "no page for a colleague depends on what a run has paid someone" {
  expect_secret(
    (team, is_first) => {
      (units, total) = if is_first { (100, 200_00) } else { (200, 250_00) }
      sold = [sale("s1", units, date: "2027-02-28"), sale("s2", 100, "bo", date: "2027-02-28")]
      expect sell(team.meg, sold).status() == 200
      expect settle(team.meg, february).status() == 204
      expect put_run(team.meg, "r1", Money.units(total)).status() == 201
    },
    team => [team.bo, team.cy, anonymous()],
  )
}
