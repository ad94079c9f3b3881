// Pay runs, and each person's page of their pay.
import tasks
import server/scenarios { Reply }
import ../formula { Money }
import ./helpers {
  cents_at, close, close_with_sales, give_back, hire_team, invite, is_bad, is_conflict, log_in,
  own_pay, put_run, restart, sale, sell, settle, shortage, Team, with_past_month, with_server,
}

with scenarios

// April 2026 is settled, with 300.00 for Ann and 220.00 for Bo.
fn with_april_to_pay(scene: fn(Team)) {
  with_server(() => {
    team = hire_team()
    close_with_sales(team.meg, "2026-04", [(team.ann, 300, 300), (team.bo, 200, 240)])
    expect settle(team.meg, "2026-04").status() == 204
    scene(team)
  })
}

// The run r1 has paid April, and then this much of Ann's sale has come back.
fn with_return_after_r1(units: Int, scene: fn(Team)) {
  with_april_to_pay(team => {
    expect put_run(team.meg, "r1", 520).status() == 201
    expect give_back(team.meg, "back", "ann-2026-04", units).status() == 200
    scene(team)
  })
}

fn payslip(new: Str, corrections: Str, owed_before: Money, paid: Money, owes: Money) -> Text {
  `{"new":`
    + new
    + `,"corrections":`
    + corrections
    + ",\"owed_before\":{owed_before},\"paid\":{paid},\"owes\":{owes}"
    + `}`
}

fn run_ids(page: Reply) -> List<Text> {
  List.filled_by(page.int_at("runs.size"), at => page.text_at("runs.{at}.id"))
}

test "a run is recorded once, and only for the total that was approved" {
  with_april_to_pay(team => {
    next = team.meg.get("/next-pay-run")
    expect next.json_at("total") == "520.00"
    expect next.json_at("people.ann")
      == `{"new":{"2026-04":300.00},"corrections":{},"owed_before":0.00,"paid":300.00,"owes":0.00}`
    expect next.json_at("people.bo") == payslip(`{"2026-04":220.00}`, `{}`, 0, 220, 0)
    expect is_conflict(put_run(team.meg, "r1", 500), "total_changed")
    expect team.meg.get("/pay-runs").body == `{"runs":[]}`

    run = put_run(team.meg, "r1", 520)
    expect run.status() == 201
    heading =
      `{"id":"r1","at":` + run.json_at("at") + `,"by":"meg","protect_percent":0,"total":520.00`
    expect run.text_at("at").starts_with("2027-03-01T09:0")
    expect run.body == heading + `,"people":` + next.json_at("people") + `}`
    expect team.meg.get("/pay-runs").body == `{"runs":[` + heading + `}]}`
    expect team.meg.get("/next-pay-run").body == `{"protect_percent":0,"total":0.00,"people":{}}`

    expect give_back(team.meg, "back", "ann-2026-04", 20).status() == 200
    restart(adding: "max")
    other = log_in("max")
    again = put_run(other, "r1", 520)
    expect again.status() == 200 and again.body == run.body
    expect is_conflict(put_run(other, "r1", 0), "id_reused")
    expect is_conflict(put_run(other, "r1", 520, percent: 50), "id_reused")
  })
}

test "only a run's total is approved, so it pays what's due when it's recorded" {
  with_past_month(team => {
    meg = team.meg
    expect close(meg, "2026-04").status() == 204
    expect sell(meg, [sale("s1", 300, date: "2026-04-20")]).status() == 200
    expect settle(meg, "2026-04").status() == 204
    expect meg.get("/next-pay-run").json_at("total") == "300.00"

    expect give_back(meg, "back", "s1", 20).status() == 200
    expect sell(meg, [sale("s2", 60, "bo", date: "2026-04-20")]).status() == 200
    run = put_run(meg, "r1", 300)
    expect run.status() == 201
    expect run.json_at("people.ann.paid") == "270.00" and run.json_at("people.bo.paid") == "30.00"
  })
}

test "a late return is recovered once, from the next month that's settled" {
  with_return_after_r1(20, team => {
    Team { meg, ann, bo, .. } = team
    expect give_back(meg, "back", "ann-2026-04", 20).status() == 200
    close_with_sales(meg, "2026-05", [(ann, 300, 300)])
    expect own_pay(ann).json_at("balance") == "-30.00"
    expect put_run(meg, "r2", 0).json_at("people")
      == `{"ann":` + payslip(`{}`, `{"2026-04":-30.00}`, 0, 0, 30) + `}`

    expect settle(meg, "2026-05").status() == 204
    expect own_pay(ann).json_at("balance") == "270.00"
    expect put_run(meg, "r3", 270).json_at("people.ann")
      == payslip(`{"2026-05":300.00}`, `{}`, 30, 270, 0)
    page = own_pay(ann)
    expect run_ids(page) == ["r1", "r2", "r3"] and page.json_at("balance") == "0.00"
    expect run_ids(own_pay(bo)) == ["r1"]
    expect meg.get("/months/2026-04/payroll").json_at("people.ann")
      == `{"on_time":300.00,"adjustments":-30.00,"bonus":270.00}`
  })
}

test "a run protects part of a new bonus, and carries forward what's still owed" {
  with_return_after_r1(140, team => {
    close_with_sales(team.meg, "2026-05", [(team.ann, 300, 301)])
    expect settle(team.meg, "2026-05").status() == 204
    cases: List<(Int, Money, Money)> = [
      (0, 90.50, 0),
      (30, 90.50, 0),
      (100, 300.50, 210),
      (33, 99.17, 8.67),
    ]
    for (percent, paid, owes) in cases {
      expect team.meg.get("/next-pay-run?protect_percent={percent}").json_at("people.ann")
        == payslip(`{"2026-05":300.50}`, `{"2026-04":-210.00}`, 0, paid, owes)
    }

    expect put_run(team.meg, "r2", 99.17, percent: 33).status() == 201
    expect team.meg.get("/next-pay-run").json_at("people.ann") == payslip(`{}`, `{}`, 8.67, 0, 8.67)
  })
}

test "corrections pay off a debt first, and leave earlier runs as they were" {
  with_april_to_pay(team => {
    meg = team.meg
    first = put_run(meg, "r1", 520)
    expect give_back(meg, "back", "ann-2026-04", 20).status() == 200
    expect put_run(meg, "r2", 0).json_at("people.ann.owes") == "30.00"
    expect meg.put(shortage("2026-04-07"), "").status() == 204
    expect put_run(meg, "r3", 0, percent: 100).json_at("people")
      == `{"ann":` + payslip(`{}`, `{"2026-04":5.00}`, 30, 0, 25) + `}`
    expect sell(meg, [sale("late", 40, date: "2026-04-28")]).status() == 200
    expect put_run(meg, "r4", 10).json_at("people.ann")
      == payslip(`{}`, `{"2026-04":35.00}`, 25, 10, 0)
    expect meg.get("/pay-runs/r1").body == first.body
  })
}

test "a month is new whenever it's settled, and a leaver is still paid" {
  with_april_to_pay(team => {
    meg = team.meg
    expect give_back(meg, "back", "ann-2026-04", 20).status() == 200
    expect put_run(meg, "z", 490).json_at("people.ann")
      == payslip(`{"2026-04":270.00}`, `{}`, 0, 270, 0)

    close_with_sales(meg, "2026-03", [(team.ann, 100, 100)])
    expect settle(meg, "2026-03").status() == 204
    expect meg.delete("/people/bo").status() == 204
    expect sell(meg, [sale("late", 10, "bo", date: "2026-04-28")]).status() == 200
    run = put_run(meg, "a", 105)
    expect run.json_at("people.ann") == payslip(`{"2026-03":100.00}`, `{}`, 0, 100, 0)
    expect run.json_at("people.bo") == payslip(`{}`, `{"2026-04":5.00}`, 0, 5, 0)
    expect run_ids(meg.get("/pay-runs")) == ["z", "a"]
  })
}

test "a salesperson sees only their own part in the runs" {
  with_april_to_pay(team => {
    Team { meg, ann, bo, .. } = team
    expect put_run(ann, "r1", 520).status() == 403
    run = put_run(meg, "r1", 520)
    for path in ["/next-pay-run", "/pay-runs", "/pay-runs/r1"] {
      expect ann.get(path).status() == 403
    }

    own_part = run.json_at("people.ann").trim_prefix(`{`)
    for reader in [ann, meg] {
      expect reader.get("/people/Ann/pay").body
        == `{"balance":0.00,"runs":[{"id":"r1","at":` + run.json_at("at") + "," + own_part + `]}`
    }

    refusal = bo.get("/people/Ann/pay")
    expect refusal.status() == 404 and refusal.body == bo.get("/people/nobody/pay").body
    for path in ["/people/meg/pay", "/people/nobody/pay", "/pay-runs/r9"] {
      expect meg.get(path).status() == 404
    }

    _ = invite(meg, "di")
    for name in ["cy", "di"] {
      expect meg.get("/people/{name}/pay").body == `{"balance":0.00,"runs":[]}`
    }
  })
}

test "a bad percent, total or id records no run" {
  with_april_to_pay(team => {
    meg = team.meg
    for percent in ["-1", "101", "12.5"] {
      expect is_bad(meg.get("/next-pay-run?protect_percent={percent}"), "protect_percent")
      approval = `{"total":520.00,"protect_percent":` + percent + `}`
      expect is_bad(meg.put("/pay-runs/r1", approval), "protect_percent")
    }

    for approval in [`{}`, `{"total":-1}`, `{"total":520.001}`] {
      expect is_bad(meg.put("/pay-runs/r1", approval), "total")
    }

    for id in [".r1", "r%201", "r".repeat(65)] { expect put_run(meg, id, 520).status() == 404 }
    expect meg.get("/pay-runs").body == `{"runs":[]}`
  })
}

test "a run that lists nobody still covers the months that are settled" {
  with_server(() => {
    Team { meg, ann, .. } = hire_team()
    close_with_sales(meg, "2026-04", [(ann, 300, 100)])
    expect settle(meg, "2026-04").status() == 204
    expect put_run(meg, "r1", 0).json_at("people") == `{}`
    expect sell(meg, [sale("late", 10, date: "2026-04-28")]).status() == 200
    expect put_run(meg, "R1", 15).json_at("people.ann")
      == payslip(`{}`, `{"2026-04":15.00}`, 0, 15, 0)
  })
}

test "of two runs that are sent at once, one pays the bonuses" {
  set_time_limit(120s)
  with_april_to_pay(team => {
    restart(adding: "max")
    managers = [team.meg, log_in("max")]
    replies =
      simulate(only: [], () => tasks.map_index(2, i => put_run(managers[i], "r{i + 1}", 520)))
    expect replies.count(reply => reply.status() == 201) == 1
    expect replies.count(reply => is_conflict(reply, "total_changed")) == 1
    page = own_pay(team.ann)
    expect page.int_at("runs.size") == 1 and page.json_at("runs.0.paid") == "300.00"
  })
}

test "a return that races a run is counted by that run or the next" {
  set_time_limit(120s)
  with_april_to_pay(team => {
    meg = team.meg
    replies = simulate(only: [], () => tasks.map_index(2, i => {
      if i == 0 { put_run(meg, "r1", 520) } else { give_back(meg, "back", "ann-2026-04", 20) }
    }))

    next = meg.get("/next-pay-run").json_at("people.ann")
    if replies[0].status() == 201 {
      expect next == payslip(`{}`, `{"2026-04":-30.00}`, 0, 0, 30)
    } else {
      expect is_conflict(replies[0], "total_changed")
      expect next == payslip(`{"2026-04":270.00}`, `{}`, 0, 270, 0)
    }
  })
}

test "whatever fails, a run that's retried pays everyone exactly once" {
  set_time_limit(120s)
  with_april_to_pay(team => {
    meg = team.meg
    replies = simulate(() => tasks.map_index(2, _ => put_run(meg, "r1", 520)))

    // What was acknowledged is still there, and the run was saved whole or not at all.
    saved = meg.get("/pay-runs/r1")
    for reply in replies {
      if reply.end is :status(200 | 201) { expect reply.body == saved.body }
    }

    (left, status) = if saved.status() == 200 { (0, 200) } else { (52_000, 201) }
    expect cents_at(meg.get("/next-pay-run"), "total") == left
    expect put_run(meg, "r1", 520).status() == status
    for name in ["ann", "bo"] {
      page = meg.get("/people/{name}/pay")
      expect run_ids(page) == ["r1"] and page.json_at("balance") == "0.00"
    }
  })
}
