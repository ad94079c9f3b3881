// Previewing a target, sealing it, and seeing what another would have paid.
import tasks
import server/scenarios { day, wait }
import ./helpers {
  april, give_back, hire, is_conflict, log_in, publish, Rates, read_plan, seal, shortage,
  soap_rates, statement, usual_plan, with_plan, with_settled_month,
}

with scenarios

test "a preview shows what a target would pay, beside the most that any would" {
  with_plan(team => {
    preview = "/months/{april}/preview/soap?target=300"
    expect team.ann.get(preview).int_at("outcomes.size") == 7
    expect team.ann.get("{preview}&sales=250&sales=400").json_at("outcomes")
      == `[{"sales":250,"bonus":225.00,"best_bonus":250.00},`
        + `{"sales":400,"bonus":350.00,"best_bonus":400.00}]`

    short = team.ann.get("{preview}&sales=250&days_without_stock=3")
    expect short.int_at("reduced_target") == 270 and short.json_at("outcomes.0.bonus") == "240.00"
    expect team.ann.get("{preview}&days_without_stock=31").status() == 400
    expect team.ann.get("/months/{april}/preview/rice?target=1").status() == 404
    expect hire(team.meg, "di").get(preview).status() == 404
  })
}

test "targets are sealed once, and then neither they nor the plan's terms can change" {
  with_plan(team => {
    expect seal(team.ann, april, soap: 300, tea: 20).status() == 201
    expect is_conflict(seal(team.ann, april, soap: 200, tea: 0), "already_sealed")
    expect is_conflict(publish(team.meg, april, usual_plan), "plan_fixed")
    expect team.ann.get("/months/{april}/people/ann/targets").json_at("targets")
      == `{"soap":300,"tea":20}`
    expect read_plan(team.meg, april).json_at("territories.north.not_sealed") == `["bo"]`
  })
}

test "a seal has to be one's own, and cover just the plan's products" {
  with_plan(team => {
    path = "/months/{april}/people/ann/targets"
    choice = `{"revision":1,"targets":{"soap":1,"tea":2}}`
    for other in [team.bo, team.meg] { expect other.put(path, choice).status() == 404 }
    for wrong in ["", `,"rice":2`, `,"tea":-1`, `,"tea":100000001`, `,"tea":2,"rice":2`] {
      expect team.ann.put(path, choice.replace(`,"tea":2`, wrong)).status() == 400
    }

    expect team.ann.get(path).status() == 404
  })
}

test "sealing ends when the month begins" {
  with_plan(team => {
    wait(day * 30 + 14h)  // It's now an hour before April.
    expect seal(log_in("ann"), april, soap: 300, tea: 0).status() == 201
    wait(1h)
    expect is_conflict(seal(log_in(team.bo.name), april, soap: 300, tea: 0), "too_late")
  })
}

test "when a seal races a revision, nobody seals under rates they didn't see" {
  with_plan(team => {
    statuses = simulate(only: [], () => tasks.map_index(3, i => {
      reply = if i == 0 {
        publish(team.meg, april, usual_plan.with_product("soap", Rates {
          ..soap_rates,
          target: 0.60,
        }))
      } else {
        seal(team.ann, april, soap: i, tea: 0)
      }

      reply.status()
    }))

    expect statuses.sorted() == [200, 409, 409] or statuses.sorted() == [201, 409, 409]
  })
}

test "each person is shown what a different target would have paid" {
  with_settled_month(team => {
    expect give_back(team.meg, "r1", "s1", 50).status() == 200
    expect team.meg.put(shortage("2027-04-05"), "").status() == 204
    expect statement(team.ann, april).json_at("products.soap.bonus") == "155.00"
    expect statement(team.ann, april).json_at("products.soap.best_bonus") == "200.00"

    what_if = "/months/{april}/people/ann/what-if/soap"
    expect team.ann.get(what_if).json_at("alternatives.3")
      == `{"target":200,"bonus":200.00,"difference":45.00}`
    expect team.ann.get("{what_if}?target=300&target=0").json_at("alternatives")
      == `[{"target":300,"bonus":155.00,"difference":0.00},`
        + `{"target":0,"bonus":100.00,"difference":-55.00}]`
    expect team.bo.get(what_if).status() == 404
    expect team.ann.get("/months/{april}/people/ann/what-if/rice").status() == 404
  })
}
