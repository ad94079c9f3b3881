// Sales and returns, and the dates that a report may have.
import tasks
import server/scenarios
import ./helpers {
  adjustments, april, close, close_june_at, close_with_sales, give_back, give_back_all, hire_team,
  is_bad, is_conflict, july, june, log_in_team, publish, restart, return_of, sale, seal, sell,
  set_clock, settle, shortage, soap_plan, statement, Team, with_closed_month, with_june,
  with_past_month, with_server,
}

with scenarios

test "sales earn a bonus for each product, and one that's resent counts once" {
  with_closed_month(team => {
    batch = [sale("s1", 200), sale("s2", 50), sale("s1", 200), sale("s3", 30, product: "tea")]
    expect sell(team.meg, batch).body == `{"recorded":3,"repeated":1}`
    expect sell(team.meg, batch).body == `{"recorded":0,"repeated":4}`
    earned = statement(team.ann, april)
    expect earned.json_at("products.soap.bonus") == "225.00"
    expect earned.json_at("products.tea.bonus") == "9.00"
    expect earned.json_at("pay.bonus") == "234.00"
    expect team.meg.get("/months/{april}/people/ann/statement").body == earned.body
    expect team.bo.get("/months/{april}/people/ann/statement").status() == 404
  })
}

test "someone who didn't seal is paid on a target of 0" {
  with_closed_month(team => {
    expect statement(team.bo, april).json_at("pay.bonus") == "0.00"
    expect sell(team.meg, [sale("s1", 300, "bo")]).status() == 200
    expect statement(team.bo, april).json_at("pay.bonus") == "150.00"
  })
}

test "one bad sale refuses its whole batch, and is named" {
  with_closed_month(team => {
    refusals = [
      (sale("s1", 201), 409, "id"),
      (sale("s1", 200, "bo"), 409, "id"),
      (sale("s1", 200, product: "tea"), 409, "id"),
      (sale("s1", 200, date: "2027-04-29"), 409, "id"),
      (sale("s2", 1, date: "2027-05-01"), 409, "date"),
      (sale("s2", 1, "meg"), 400, "salesperson"),
      (sale("s2", 1, product: "rice"), 400, "product"),
      (sale("s2", 0), 400, "units"),
      (sale("s2", 100_000_000), 409, "units"),
    ]
    for (bad, status, field) in refusals {
      reply = sell(team.meg, [sale("s1", 200), bad])
      expect reply.status() == status and reply.text_at("field") == "sales[1].{field}"
    }

    expect sell(team.ann, [sale("s1", 200)]).status() == 403
    expect statement(team.ann, april).int_at("products.soap.sold") == 0
  })
}

test "a batch may be empty, but can't have over 1,000 sales" {
  with_past_month(team => {
    expect close(team.meg, "2026-04").status() == 204
    for reply in [sell(team.meg, []), give_back_all(team.meg, [])] {
      expect reply.status() == 200 and reply.body == `{"recorded":0,"repeated":0}`
    }

    too_many = List.filled_by(1_001, at => sale("s{at}", 1, date: "2026-04-20"))
    expect is_bad(sell(team.meg, too_many), "sales")
  })
}

test "a sale or a statement needs a name just as it was invited" {
  with_past_month(team => {
    expect close(team.meg, "2026-04").status() == 204
    refusal = sell(team.meg, [sale("s1", 1, "Ann", date: "2026-04-20")])
    expect is_bad(refusal, "sales[0].salesperson")
    expect team.meg.get("/months/2026-04/people/Ann/statement").status() == 404
  })
}

test "a return comes off its sale once, and can't exceed it" {
  with_closed_month(team => {
    expect sell(team.meg, [sale("s1", 100), sale("s2", 200)]).status() == 200
    expect give_back(team.meg, "r1", "s1", 60).body == `{"recorded":1,"repeated":0}`
    expect give_back(team.meg, "r1", "s1", 60).body == `{"recorded":0,"repeated":1}`
    expect is_conflict(give_back(team.meg, "r1", "s2", 60), "id_reused")
    expect is_conflict(give_back(team.meg, "r2", "s1", 41), "too_many_units")
    expect is_conflict(give_back(team.meg, "r2", "s3", 1), "unknown_sale")
    expect give_back(team.ann, "r2", "s1", 40).status() == 403
    expect give_back(team.meg, "r2", "s1", 40).status() == 200

    // Sending the sale again doesn't bring its units back.
    expect sell(team.meg, [sale("s1", 100)]).int_at("repeated") == 1
    expect statement(team.ann, april).int_at("products.soap.returned") == 100
    expect statement(team.ann, april).json_at("pay.bonus") == "150.00"
  })
}

test "a batch of returns is recorded whole or not at all, and a repeat in it counts once" {
  with_past_month(team => {
    Team { meg, ann, .. } = team
    expect close(meg, "2026-04").status() == 204
    expect sell(meg, [sale("s1", 300, date: "2026-04-20")]).status() == 200
    refusal = give_back_all(meg, [return_of("r1", "s1", 200), return_of("r2", "s1", 101)])
    expect is_conflict(refusal, "too_many_units") and refusal.text_at("field") == "returns[1].units"
    expect statement(ann, "2026-04").int_at("products.soap.returned") == 0

    batch = [return_of("r1", "s1", 20), return_of("r1", "s1", 20), return_of("r2", "s1", 10)]
    expect give_back_all(meg, batch).body == `{"recorded":2,"repeated":1}`
    expect statement(ann, "2026-04").json_at("pay.bonus") == "255.00"
  })
}

test "returning a huge mistyped sale frees its units" {
  with_server(() => {
    Team { meg, ann, .. } = hire_team()
    close_with_sales(meg, "2026-04", [(ann, 100, 100_000_000)])
    expect settle(meg, "2026-04").status() == 204
    expect statement(ann, "2026-04").json_at("pay.on_time") == "50000050.00"
    expect give_back(meg, "back", "ann-2026-04", 100_000_000).status() == 200
    expect sell(meg, [sale("real", 100, date: "2026-04-28")]).status() == 200
    restart()

    earned = statement(ann, "2026-04")
    expect earned.int_at("products.soap.sold") == 100_000_100
    expect earned.int_at("products.soap.returned") == 100_000_000
    expect earned.json_at("pay.bonus") == "100.00"
    listed = adjustments(ann, "2026-04")
    expect listed.int_at("adjustments.size") == 2
    expect [0, 1].map(at => listed.json_at("adjustments.{at}.amount")) == ["-50000050.00", "100.00"]
    expect ann.get("/people/ann/history/soap").int_at("months.0.net_sales") == 100

    too_many = sale("more", 99_999_901, date: "2026-04-30")
    expect is_conflict(sell(meg, [too_many]), "too_many_units")
    expect sell(meg, [sale("more", 99_999_900, date: "2026-04-28")]).status() == 200
    expect statement(ann, "2026-04").json_at("pay.bonus") == "50000050.00"
    too_large = sale("more", 100_000_001, date: "2026-04-30")
    expect is_bad(sell(meg, [too_large]), "sales[0].units")
  })
}

test "of two sales at once that each fit in what a return freed, one is recorded" {
  with_closed_month(team => {
    meg = team.meg
    expect sell(meg, [sale("s1", 100_000_000)]).status() == 200
    expect give_back(meg, "r1", "s1", 60).status() == 200
    replies = simulate(only: [], () => tasks.map_index(2, i => sell(meg, [sale("t{i}", 60)])))
    expect replies.count(reply => is_conflict(reply, "too_many_units")) == 1
    expect statement(team.ann, april).int_at("products.soap.sold") == 100_000_060
  })
}

// -- Dates --

// June was closed as it began, and Ann has sealed 300.
fn with_closed_june(scene: fn(Team)) {
  with_june(soap_plan(), team => {
    expect seal(team.ann, june, soap: 300).status() == 201
    expect close_june_at("2027-06-01 00:00:00").status() == 204
    scene(log_in_team())
  })
}

test "a sale or a shortage may be dated tomorrow, but no later" {
  with_closed_june(team => {
    batch = [sale("s1", 100, date: "2027-06-11"), sale("s2", 200, date: "2027-06-12")]
    set_clock("2027-06-10 23:59:59")
    refusal = sell(team.meg, batch)
    expect is_conflict(refusal, "too_early") and refusal.text_at("field") == "sales[1].date"
    expect is_conflict(team.meg.put(shortage("2027-06-12"), ""), "too_early")
    expect team.meg.put(shortage("2027-06-11"), "").status() == 204
    expect statement(team.ann, june).int_at("products.soap.sold") == 0
    expect statement(team.ann, june).int_at("products.soap.reduced_target") == 290

    set_clock("2027-06-11 00:00:00")
    expect sell(team.meg, batch).int_at("recorded") == 2
    expect statement(team.ann, june).json_at("pay.bonus") == "300.00"
  })
}

test "any other refusal of a sale or a shortage comes before the one for its date" {
  with_closed_june(team => {
    expect sell(team.meg, [sale("s1", 1, date: "2027-06-01")]).status() == 200
    for (bad, status, field) in [
      (sale("s1", 1, date: "2027-06-20"), 409, "id"),
      (sale("s2", 1, "cy", date: "2027-06-20"), 400, "salesperson"),
      (sale("s2", 1, product: "tea", date: "2027-06-20"), 400, "product"),
      (sale("s2", 100_000_000, date: "2027-06-20"), 409, "units"),
    ] {
      reply = sell(team.meg, [bad])
      expect reply.status() == status and reply.text_at("field") == "sales[0].{field}"
    }

    expect publish(team.meg, july, soap_plan()).status() == 200
    expect is_conflict(sell(team.meg, [sale("s2", 1, date: "2027-07-20")]), "not_closed")
    expect is_conflict(team.meg.put(shortage("2027-07-20"), ""), "not_closed")
    expect team.meg.put(shortage("2027-06-20", product: "tea"), "").status() == 404
  })
}

// An earlier version saved such rows. Here it takes a clock that's set back.
test "what's already recorded for a later day can be repeated, returned or withdrawn" {
  with_closed_june(team => {
    batch = [sale("s1", 100, date: "2027-06-20")]
    set_clock("2027-06-20 09:00:00")
    expect sell(team.meg, batch).int_at("recorded") == 1
    expect team.meg.put(shortage("2027-06-20"), "").status() == 204

    set_clock("2027-06-10 09:00:00")
    expect sell(team.meg, batch).int_at("repeated") == 1
    expect give_back(team.meg, "r1", "s1", 10).int_at("recorded") == 1
    expect team.meg.put(shortage("2027-06-20"), "").status() == 204
    for _ in 0..2 {
      expect team.meg.delete(shortage("2027-06-20")).status() == 204
    }

    expect is_conflict(team.meg.put(shortage("2027-06-20"), ""), "too_early")
  })
}
