// Publishing and revising a month's plan.
import json
import tasks
import server/scenarios { anonymous }
import ./company_model { Area }
import ./helpers {
  april, close, close_april, far_off, hire, hire_team, invite, is_bad, is_conflict, january, log_in,
  march, Plan, publish, Rates, read_plan, sale, seal, sell, set_clock, soap_plan, soap_rates,
  tea_rates, Team, usual_plan, with_march, with_past_month, with_plan, with_server,
}

with scenarios

test "a manager publishes rates, but only ones that reward honesty" {
  with_plan(team => {
    expect publish(anonymous(), april, usual_plan).status() == 401
    expect publish(team.ann, april, usual_plan).status() == 403
    expect read_plan(team.ann, april).json_at("products.soap.target") == "1.00"

    // These are put in as text, since a Plan can't hold a third decimal.
    for rate in ["0.50", "0.20", "1.50", "2", "1.005"] {
      body = json.encode(usual_plan).replace("1.00", rate)
      expect team.meg.put("/months/{april}", body).status() == 400
    }

    expect publish(team.meg, april, usual_plan.with_product("a/b", soap_rates)).status() == 400
    expect publish(team.meg, "2027-13", usual_plan).status() == 404
  })
}

test "a plan has each salesperson once, and goals only for its products" {
  with_plan(team => {
    for name in ["ann", "ANN", "meg", "nobody"] {
      refusal = publish(team.meg, april, usual_plan.with_people("south", [name]))
      expect is_bad(refusal, "territories.south.salespeople[0]")
    }

    expect publish(team.meg, april, usual_plan.with_people("south", [])).status() == 400
    expect publish(team.meg, april, usual_plan.with_goal("north", "rice", 50)).status() == 400
    expect read_plan(team.meg, april).int_at("revision") == 1
  })
}

test "a revised plan replaces the old one, and a salesperson sees their own part" {
  with_plan(team => {
    expect read_plan(team.cy, april).json_at("territories")
      == `{"south":{"salespeople":["cy"],"not_sealed":["cy"],"goals":{"soap":100}}}`
    expect read_plan(team.cy, april).text_at("seal_by") == "2027-04-01T00:00:00.000Z"

    _ = hire(team.meg, "di")
    expect publish(team.meg, april, usual_plan.with_people("south", ["di"])).int_at("revision") == 2
    expect read_plan(team.cy, april).status() == 404
  })
}

test "a closed month can't be reopened by a new plan, even if nobody sealed" {
  with_plan(_ => {
    team = close_april()
    expect close(team.meg, april).status() == 204
    expect is_conflict(publish(team.meg, april, usual_plan), "plan_fixed")
    expect read_plan(team.ann, april).text_at("phase") == "closed"
  })
}

// -- Deadlines --

test "a deadline that has already come is refused, and doesn't let a month close" {
  with_march(team => {
    meg = team.meg
    for deadline in ["2026-03-01T00:00:00Z", "2027-01-09T12:00:00Z"] {
      set_clock("2027-01-09 12:00:00")
      expect is_bad(publish(meg, march, soap_plan().with_deadline(deadline)), "seal_by")
    }

    expect read_plan(meg, march).int_at("revision") == 1
    expect is_conflict(close(meg, march), "too_early")
    set_clock("2027-01-09 12:00:00")
    expect publish(meg, march, soap_plan().with_deadline("2027-01-09T12:00:01Z")).status() == 200

    expect is_bad(publish(meg, april, soap_plan().with_deadline("2026-04-01T00:00:00Z")), "seal_by")
    expect read_plan(meg, april).status() == 404
    expect publish(meg, "2026-12", soap_plan()).status() == 200
  })
}

test "a month that has begun needs a deadline of its own, which a revision may keep" {
  with_march(team => {
    expect is_bad(publish(team.meg, january, soap_plan()), "seal_by")
    expect publish(team.meg, january, soap_plan().with_deadline("2027-01-15T00:00:00Z")).status()
      == 200

    set_clock("2027-01-20 12:00:00")
    revised = soap_plan().with_product("soap", Rates { ..soap_rates, short: 1.60 })
    expect publish(team.meg, january, revised.with_deadline("2027-01-15T00:00:00Z")).status() == 200
    for moved in [revised.with_deadline("2027-01-16T00:00:00Z"), revised] {
      expect is_bad(publish(team.meg, january, moved), "seal_by")
    }

    set_clock("2027-01-31 23:59:59")
    expect is_bad(publish(team.meg, january, revised), "seal_by")
    set_clock("2027-02-01 00:00:00")
    expect publish(team.meg, january, revised).status() == 200
  })
}

test "a plan is refused for being fixed, then for a past deadline, and then for a bad name" {
  with_march(team => {
    mistyped = soap_plan(["ann", "bo", "nobody"]).with_deadline("2026-03-01T00:00:00Z")
    expect is_bad(publish(team.meg, march, mistyped), "seal_by")
    expect seal(team.ann, march, soap: 300).status() == 201
    for revised in [mistyped, mistyped.with_people("north", ["ann", "bo", "cy"])] {
      expect is_conflict(publish(team.meg, march, revised), "plan_fixed")
    }
  })
}

// -- Adding people to a fixed plan --

// Records a sale on March 20, and returns their bonus.
fn bonus_in_march(name: Str, units: Int) -> Text {
  set_clock("2027-03-20 12:00:00")
  meg = log_in("meg")
  expect sell(meg, [sale("s1", units, name, date: "2027-03-20")]).status() == 200
  meg.get("/months/{march}/people/{name}/statement").json_at("pay.bonus")
}

test "someone who was left out can be added after others have sealed" {
  with_march(team => {
    Team { meg, ann, bo, cy } = team
    _ = invite(meg, "dee")
    expect seal(ann, march, soap: 300).status() == 201
    revised = publish(meg, march, soap_plan(["Ann", "bo", "cy"]))
    expect revised.status() == 200 and revised.int_at("revision") == 2
    expect ann.get("/months/{march}/people/ann/targets").int_at("targets.soap") == 300
    expect is_conflict(seal(bo, march, soap: 200), "plan_revised")
    expect seal(bo, march, soap: 200, revision: 2).status() == 201
    expect is_conflict(close(meg, march), "too_early")
    expect seal(cy, march, soap: 100, revision: 2).status() == 201
    expect close(meg, march).status() == 204

    north = meg.get("/months/{march}/territories/north")
    expect north.int_at("products.soap.total.shortfall") == 400
    expect north.json_at("products.soap.people")
      == `{"ann":{"target":300,"share":134},"bo":{"target":200,"share":133},`
        + `"cy":{"target":100,"share":133}}`
    expect bonus_in_march("cy", 120) == "110.00"
    with_dee = soap_plan(["ann", "bo", "cy", "dee"])
    expect is_conflict(publish(log_in("meg"), march, with_dee), "plan_fixed")
  })
}

test "a fixed plan can only gain people, and a newcomer gets no later deadline" {
  with_march(team => {
    expect seal(team.ann, march, soap: 300).status() == 201
    with_cy = soap_plan(["ann", "bo", "cy"])
    for revised in [
      soap_plan(),
      with_cy.with_product("soap", Rates { ..soap_rates, short: 1.60 }),
      with_cy.with_product("tea", tea_rates),
      with_cy.with_goal("north", "soap", 999),
      with_cy.with_deadline("2027-03-02T00:00:00Z"),
      soap_plan().with_people("south", ["cy"]),
      soap_plan(["cy", "ann", "bo"]),
      soap_plan(["ann", "cy"]),
    ] {
      expect is_conflict(publish(team.meg, march, revised), "plan_fixed")
    }

    for name in ["nobody", "bo"] {
      refusal = publish(team.meg, march, soap_plan(["ann", "bo", name]))
      expect is_bad(refusal, "territories.north.salespeople[2]")
    }

    expect read_plan(team.meg, march).int_at("revision") == 1
    set_clock("2027-03-02 12:00:00")
    meg = log_in("meg")
    expect publish(meg, march, with_cy).status() == 200
    expect is_conflict(seal(log_in("cy"), march, soap: 100, revision: 2), "too_late")
    expect close(meg, march).status() == 204
    expect bonus_in_march("cy", 120) == "60.00"
  })
}

test "adding someone may reorder products, but not add a goal of 0 or drop `seal_by`" {
  with_server(() => {
    Team { meg, ann, .. } = hire_team()
    plan = soap_plan().with_product("tea", tea_rates).with_deadline(far_off)
    expect publish(meg, "2026-04", plan).status() == 200
    expect seal(ann, "2026-04", soap: 300, tea: 0).status() == 201

    with_cy = plan.with_people("north", ["ann", "bo", "cy"])
    for revised in [with_cy.with_goal("north", "tea", 0), Plan { ..with_cy, seal_by: none }] {
      expect is_conflict(publish(meg, "2026-04", revised), "plan_fixed")
    }

    tea_first = Map<Text, Rates>.of_pairs([("tea", tea_rates), ("soap", soap_rates)])
    reply = publish(meg, "2026-04", Plan { ..with_cy, products: tea_first })
    expect reply.status() == 200 and reply.int_at("revision") == 2
  })
}

test "a revision that adds someone may give the same deadline in another time zone" {
  with_past_month(team => {
    with_cy = soap_plan(["ann", "bo", "cy"]).with_deadline("2100-01-01T01:00:00+01:00")
    reply = publish(team.meg, "2026-04", with_cy)
    expect reply.status() == 200
    expect reply.body == `{"revision":2,"seal_by":"2100-01-01T00:00:00.000Z"}`
  })
}

test "someone who's added as the month is being closed is refused, or gets to seal" {
  with_march(team => {
    meg = team.meg
    for person in [team.ann, team.bo] { expect seal(person, march, soap: 300).status() == 201 }
    with_cy = soap_plan(["ann", "bo", "cy"])
    statuses = simulate(only: [], () => tasks.map_index(2, i => {
      reply = if i == 0 { close(meg, march) } else { publish(meg, march, with_cy) }
      reply.status()
    }))

    sealed = seal(team.cy, march, soap: 100, revision: 2)
    expect (statuses[0], statuses[1], sealed.status()) is (204, 409, 404) | (409, 200, 201)
  })
}

test "of two people who are added to one list at once, neither replaces the other" {
  with_march(team => {
    meg = team.meg
    _ = invite(meg, "dee")
    expect seal(team.ann, march, soap: 300).status() == 201
    plans = ["cy", "dee"].map(name => soap_plan(["ann", "bo", name]))
    statuses =
      simulate(only: [], () => tasks.map_index(2, i => publish(meg, march, plans[i]).status()))
    expect (
      statuses[0],
      statuses[1],
      read_plan(meg, march).text_at("territories.north.salespeople.2"),
    ) is (200, 409, "cy") | (409, 200, "dee")
  })
}

// What a revision of the usual plan may change, besides adding people.
type OtherChange =
  | rate
  | product
  | goal
  | dropped_goal
  | deadline
  | territory
  | order
  | dropped_person
  | earlier_place

fn changed(take plan: Plan, change: OtherChange) -> Plan {
  match change {
    :rate => plan.products["tea"] = Rates { ..tea_rates, target: 0.41 }
    :product => {
      rename_key(edit plan.products, "tea", "rice")
      rename_key(edit plan.territory("north").goals, "tea", "rice")
    }
    :goal => plan.territory("north").goals["soap"] = 600
    :dropped_goal => _ = plan.territory("north").goals.swap_remove("tea")
    :deadline => plan.seal_by = "2027-03-31T00:00:00Z"
    :territory => rename_key(edit plan.territories, "south", "east")
    :order => plan.territory("north").salespeople.swap(0, 1)
    :dropped_person => plan.territory("north").salespeople.remove(0)
    :earlier_place => plan.territory("south").salespeople.insert(0, "hal")
  }

  plan
}

fn rename_key<T>(edit items: Map<Text, T>, from: Str, to: Str) {
  item = items.swap_remove(from) else panic("the usual plan has {from}")
  items[to] = item
}

type Newcomer = di | ed | fay | gus | cy | meg | nobody
type Addition = (Area, Newcomer)

type Revision =
  | adding(Addition)
  | adding_two(Addition, Addition)
  | also(Addition, OtherChange)
  | same

// Returns the field of the first added name that isn't a salesperson's, or is in the plan already.
fn bad_addition(were: [List<Text>; 2], lists: [List<Text>; 2]) -> Text? {
  var seen = were[0] + were[1]
  for at, area in Area.all {
    for place in were[at].size..lists[at].size {
      name = lists[at][place]
      if name is "meg" | "nobody" or seen.has(name) {
        return "territories.{area.name}.salespeople[{place}]"
      }

      seen.push(name)
    }
  }

  none
}

test "until closing anyone can be added to a fixed plan and be paid, and nothing else changes" (
  revisions: [Revision; 12],
) {
  set_time_limit(120s)
  with_plan(team => {
    meg = team.meg
    for name in ["di", "ed", "fay", "gus", "hal"] { _ = invite(meg, name) }
    expect seal(team.ann, april, soap: 300, tea: 0).status() == 201
    first = read_plan(meg, april)
    var listed: [List<Text>; 2] = [["ann", "bo"], ["cy"]], number = 1
    for revision in revisions {
      additions: List<Addition> = match revision {
        :adding(one) | :also(one, _) => [one]
        :adding_two(one, other) => [one, other]
        :same => []
      }

      var lists = copy listed
      for (area, newcomer) in additions { lists[Int(area)].push(newcomer.name) }
      var revised = usual_plan.with_people("north", lists[0]).with_people("south", lists[1])
      if revision is :also(_, change) { revised = changed(revised, change) }
      reply = publish(meg, april, revised)
      if revision is :also(_, _) | :same {
        expect is_conflict(reply, "plan_fixed")
      } else if bad_addition(listed, lists) is some(field) {
        expect is_bad(reply, field)
      } else {
        expect reply.status() == 200
        listed = lists
        number += 1
      }

      shown = read_plan(meg, april)
      expect shown.int_at("revision") == number
      for part in ["seal_by", "products", "territories.north.goals", "territories.south.goals"] {
        expect shown.json_at(part) == first.json_at(part)
      }

      for at, area in Area.all {
        expect shown.json_at("territories.{area.name}.salespeople") == json.encode(listed[at])
      }
    }

    manager = close_april().meg
    for name in listed[0] + listed[1] {
      expect sell(manager, [sale(name, 300, name)]).status() == 200
      expect manager.get("/months/{april}/payroll").json_at("people.{name}.bonus")
        == if name == "ann" { "300.00" } else { "150.00" }
    }

    with_hal = usual_plan.with_people("north", listed[0] + ["hal"]).with_people("south", listed[1])
    expect is_conflict(publish(manager, april, with_hal), "plan_fixed")
  })
}
