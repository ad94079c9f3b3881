// One person's history for a product.
import tasks
import server/scenarios { anonymous }
import ../formula { Money }
import ./helpers {
  close, close_with_sales, far_off, give_back, hire_team, invite, Plan, publish, put_run, restart,
  sale, seal, sell, settle, shortage, soap_plan, take_over, tea_rates, Team, with_server,
}

with scenarios

// March and April 2026 are settled, and April was published first. Bo is only in April's plan, and
// didn't seal.
fn with_history(scene: fn(Team)) {
  with_server(() => {
    team = hire_team()
    meg = team.meg
    expect publish(meg, "2026-04", soap_plan().with_deadline(far_off)).status() == 200
    expect seal(team.ann, "2026-04", soap: 300).status() == 201
    expect close(meg, "2026-04").status() == 204
    expect sell(meg, [sale("ann-2026-04", 280, date: "2026-04-28")]).status() == 200
    expect sell(meg, [sale("bo-2026-04", 40, "bo", date: "2026-04-28")]).status() == 200
    close_with_sales(meg, "2026-03", [(team.ann, 100, 120)])
    for month in ["2026-04", "2026-03"] { expect settle(meg, month).status() == 204 }
    scene(team)
  })
}

fn figures(target: Int, net_sales: Int, bonus: Money, best_bonus: Money) -> Text {
  "\"target\":{target},\"net_sales\":{net_sales},\"bonus\":{bonus},\"best_bonus\":{best_bonus}"
}

fn entry(month: Str, phase: Str, shown: Str) -> Text {
  "\{\"month\":\"{month}\",\"phase\":\"{phase}\",{shown}" + `}`
}

fn history_of(months: [Text], total: Str) -> Text {
  `{"months":[` + months.join(",") + `],"total":{` + total + `}}`
}

fn anns_months() -> List<Text> {
  [
    entry("2026-03", "settled", figures(100, 120, 110, 120)),
    entry("2026-04", "settled", figures(300, 280, 270, 280)),
  ]
}

const anns_soap = "/people/ann/history/soap"

const no_history = `{"months":[],"total":{"target":0,"net_sales":0,"bonus":0.00,"best_bonus":0.00}}`

test "a history lists someone's months, oldest first, and totals them" {
  with_history(team => {
    for reader in [team.ann, team.meg] {
      expect reader.get("/people/ANN/history/soap").body
        == `{"months":[{"month":"2026-03","phase":"settled",`
          + `"target":100,"net_sales":120,"bonus":110.00,"best_bonus":120.00},`
          + `{"month":"2026-04","phase":"settled",`
          + `"target":300,"net_sales":280,"bonus":270.00,"best_bonus":280.00}],`
          + `"total":{"target":400,"net_sales":400,"bonus":380.00,"best_bonus":400.00}}`
    }
  })
}

test "a history follows late reports, but not a pay run or a restart" {
  with_history(team => {
    expect team.meg.put(shortage("2026-04-07"), "").status() == 204
    expect give_back(team.meg, "back", "ann-2026-04", 20).status() == 200
    months = [anns_months()[0], entry("2026-04", "settled", figures(300, 260, 245, 260))]
    page = history_of(months, figures(400, 380, 355, 380))
    expect team.ann.get(anns_soap).body == page
    expect put_run(team.meg, "r1", 375).status() == 201
    expect team.ann.get(anns_soap).body == page
    restart()
    expect team.ann.get(anns_soap).body == page
  })
}

test "a history includes months that aren't settled yet" {
  with_history(team => {
    Team { meg, ann, .. } = team
    expect publish(meg, "2026-05", soap_plan(["ann"]).with_deadline(far_off)).status() == 200
    expect seal(ann, "2026-05", soap: 250).status() == 201
    expect ann.get(anns_soap).body == history_of(
      anns_months() + [entry("2026-05", "open", figures(250, 0, 0, 0))],
      figures(650, 400, 380, 400),
    )

    expect close(meg, "2026-05").status() == 204
    expect sell(meg, [sale("ann-2026-05", 260, date: "2026-05-28")]).status() == 200
    for reader in [ann, meg] {
      expect reader.get(anns_soap).body == history_of(
        anns_months() + [entry("2026-05", "closed", figures(250, 260, 255, 260))],
        figures(650, 660, 635, 660),
      )
    }
  })
}

test "a history gives no figures for a month whose seal is kept from its reader" {
  with_history(team => {
    meg = team.meg
    total = figures(400, 400, 380, 400)
    expect publish(meg, "2026-05", soap_plan(["ann"]).with_deadline(far_off)).status() == 200
    for reader in [team.ann, meg] {
      expect reader.get(anns_soap).body
        == history_of(anns_months() + [entry("2026-05", "open", figures(0, 0, 0, 0))], total)
    }

    expect seal(team.ann, "2026-05", soap: 250).status() == 201
    withheld = history_of(anns_months() + [`{"month":"2026-05","phase":"open"}`], total)
    expect meg.get(anns_soap).body == withheld
    thief = take_over(meg, "ann")
    expect thief.get(anns_soap).body == withheld

    expect close(meg, "2026-05").status() == 204
    for reader in [thief, meg] { expect reader.get(anns_soap).int_at("total.target") == 650 }
  })
}

test "a history has a target of 0 for whoever didn't seal, and outlasts their leaving" {
  with_history(team => {
    page = history_of([entry("2026-04", "settled", figures(0, 40, 20, 40))], figures(0, 40, 20, 40))
    expect team.bo.get("/people/bo/history/soap").body == page
    expect team.meg.delete("/people/bo").status() == 204
    expect team.meg.get("/people/bo/history/soap").body == page
  })
}

test "a history has just the months whose plan has that very product" {
  with_history(team => {
    Team { meg, ann, .. } = team
    tea_plan =
      Plan { seal_by: far_off }.with_product("tea", tea_rates).with_people("north", ["ann"])
    expect publish(meg, "2025-12", tea_plan).status() == 200
    expect seal(ann, "2025-12", tea: 50).status() == 201
    expect close(meg, "2025-12").status() == 204
    expect sell(meg, [sale("t1", 45, product: "tea", date: "2025-12-30")]).status() == 200

    expect ann.get("/people/ann/history/tea").body
      == history_of([entry("2025-12", "closed", figures(50, 45, 10, 18))], figures(50, 45, 10, 18))
    expect ann.get(anns_soap).body == history_of(anns_months(), figures(400, 400, 380, 400))
    for product in ["rice", "Soap", "no%20slug", "x".repeat(4_096 - "/people/ann/history/".size)] {
      expect ann.get("/people/ann/history/{product}").body == no_history
    }
  })
}

test "a history is only for its owner and managers, and only a salesperson has one" {
  with_history(team => {
    Team { meg, bo, .. } = team
    for path in [anns_soap, "/people/ann/history/rice", "/people/cy/history/soap"] {
      refusal = bo.get(path)
      expect refusal.status() == 404 and refusal.body == bo.get("/people/nobody/history/soap").body
    }

    expect anonymous().get(anns_soap).status() == 401
    for name in ["meg", "nobody"] {
      expect meg.get("/people/{name}/history/soap").status() == 404
    }

    _ = invite(meg, "di")
    for name in ["cy", "di"] {
      expect meg.get("/people/{name}/history/soap").body == no_history
    }
  })
}

test "a history's totals may pass the limit on one month's units" {
  with_history(team => {
    for month in ["2026-01", "2026-02"] {
      close_with_sales(team.meg, month, [(team.ann, 100_000_000, 100_000_000)])
    }

    page = team.ann.get(anns_soap)
    expect page.int_at("months.size") == 4
    expect page.json_at("total")
      == `{` + figures(200_000_400, 200_000_400, 200_000_380, 200_000_400) + `}`
  })
}

test "a history that races a batch of sales shows all of it or none" {
  set_time_limit(120s)
  with_history(team => {
    batch = ["2026-03", "2026-04"].map(month => sale("late-{month}", 20, date: "{month}-30"))
    replies = simulate(only: [], () => tasks.map_index(2, i => {
      if i == 0 { sell(team.meg, batch) } else { team.ann.get(anns_soap) }
    }))

    later_months = [
      entry("2026-03", "settled", figures(100, 140, 120, 140)),
      entry("2026-04", "settled", figures(300, 300, 300, 300)),
    ]
    earlier = history_of(anns_months(), figures(400, 400, 380, 400))
    later = history_of(later_months, figures(400, 440, 420, 440))
    expect [earlier, later].has(replies[1].body) and team.ann.get(anns_soap).body == later
  })
}
