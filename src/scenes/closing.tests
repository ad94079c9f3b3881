// When a month can be closed, and the totals and shares that closing reveals.
import tasks
import server/scenarios
import ./helpers {
  april, close, close_april, close_june_at, far_off, hire, is_conflict, june, may, publish,
  read_plan, seal, soap_plan, usual_plan, with_june, with_plan,
}

with scenarios

test "a month can't be closed ahead of its deadline until everyone has sealed" {
  with_june(soap_plan(), team => {
    expect seal(team.ann, june, soap: 300).status() == 201
    expect is_conflict(close(team.meg, june), "too_early")
    expect read_plan(team.meg, june).text_at("phase") == "open"
    expect seal(team.bo, june, soap: 300).status() == 201
    for _ in 0..2 { expect close(team.meg, june).status() == 204 }
  })
}

test "the last seal is never lost to a closing that races it" {
  with_june(soap_plan(), team => {
    expect seal(team.ann, june, soap: 300).status() == 201
    statuses = simulate(only: [], () => tasks.map_index(2, i => {
      reply = if i == 0 { close(team.meg, june) } else { seal(team.bo, june, soap: 300) }
      reply.status()
    }))

    expect (statuses[0], statuses[1], read_plan(team.meg, june).text_at("phase")) is (
      204,
      201,
      "closed",
    ) | (409, 201, "open")
  })
}

test "someone who doesn't seal keeps a month open until its deadline, even if locked out" {
  has_left = each(false, true)
  with_june(soap_plan(), team => {
    expect seal(team.ann, june, soap: 300).status() == 201
    if has_left { expect team.meg.delete("/people/bo").status() == 204 }
    expect is_conflict(close_june_at("2027-05-31 23:59:59"), "too_early")
    expect close_june_at("2027-06-01 00:00:00").status() == 204
  })
}

test "closing waits for every territory, and counts only that month's seals" {
  with_plan(team => {
    expect publish(team.meg, may, usual_plan).status() == 200
    for person in [team.ann, team.bo, team.cy] {
      expect is_conflict(close(team.meg, april), "too_early")
      expect seal(person, may, soap: 1, tea: 0).status() == 201
      expect is_conflict(close(team.meg, april), "too_early")
      expect seal(person, april, soap: 1, tea: 0).status() == 201
    }

    expect close(team.meg, april).status() == 204
  })
}

test "a month that's over can be closed, however far off its deadline is" {
  with_june(soap_plan().with_deadline(far_off), _ => {
    expect is_conflict(close_june_at("2027-06-30 23:59:59"), "too_early")
    expect close_june_at("2027-07-01 00:00:00").status() == 204
  })
}

test "closing totals the targets by territory, and shares out what's missing" {
  with_plan(in_march => {
    expect seal(in_march.ann, april, soap: 300, tea: 60).status() == 201
    expect seal(in_march.cy, april, soap: 150, tea: 0).status() == 201
    expect close(in_march.ann, april).status() == 403
    team = close_april()
    expect is_conflict(seal(team.bo, april, soap: 300, tea: 0), "too_late")

    // South's spare soap doesn't make up for the north, and nor does the north's spare tea.
    totals = team.meg.get("/months/{april}/territories")
    expect totals.json_at("territories.north.soap") == `{"goal":601,"targets":300,"shortfall":301}`
    expect totals.json_at("territories.north.tea") == `{"goal":50,"targets":60,"shortfall":0}`
    expect totals.json_at("territories.south.soap") == `{"goal":100,"targets":150,"shortfall":0}`

    expect team.meg.get("/months/{april}/territories/north").json_at("products.soap.people")
      == `{"ann":{"target":300,"share":151},"bo":{"target":0,"share":150}}`
    expect team.bo.get("/months/{april}/people/bo/shares").json_at("products")
      == `{"soap":{"target":0,"share":150},"tea":{"target":0,"share":0}}`
    expect team.meg.get("/months/{april}/people/ann/targets").int_at("targets.soap") == 300
    expect team.bo.get("/months/{april}/people/ann/targets").status() == 404
    expect team.bo.get("/months/{april}/territories/north").status() == 403
  })
}

test "a territory's total is the sum of all that its people sealed" {
  with_plan(team => {
    di = hire(team.meg, "di")
    with_di = usual_plan.with_people("north", ["ann", "bo", "di"])
    expect publish(team.meg, april, with_di).status() == 200
    for (person, soap, tea) in [
      (team.ann, 300, 30),
      (team.bo, 100, 0),
      (di, 100, 21),
      (team.cy, 7, 9),
    ] {
      expect seal(person, april, soap, tea, revision: 2).status() == 201
    }

    expect close(team.meg, april).status() == 204
    expect team.meg.get("/months/{april}/territories").json_at("territories")
      == `{"north":{"soap":{"goal":601,"targets":500,"shortfall":101},`
        + `"tea":{"goal":50,"targets":51,"shortfall":0}},`
        + `"south":{"soap":{"goal":100,"targets":7,"shortfall":93},`
        + `"tea":{"goal":0,"targets":9,"shortfall":0}}}`
    expect team.meg.get("/months/{april}/territories/north").json_at("products.soap.people")
      == `{"ann":{"target":300,"share":34},"bo":{"target":100,"share":34},`
        + `"di":{"target":100,"share":33}}`
    expect di.get("/months/{april}/people/di/shares").json_at("products")
      == `{"soap":{"target":100,"share":33},"tea":{"target":21,"share":0}}`
  })
}
