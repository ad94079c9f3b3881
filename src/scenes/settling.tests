// Settling a month, and the adjustments that come after that.
import tasks
import server/scenarios { Reply, TestClient, wait }
import ./helpers {
  adjustments, april, close, close_april, february, give_back, is_bad, is_conflict, log_in, may,
  publish, read_plan, restart, sale, sell, set_clock, settle, shortage, statement, Team, usual_plan,
  with_closed_month, with_past_month, with_plan, with_settled_month,
}

with scenarios

test "a month is settled only when it's closed and over" {
  with_plan(team => {
    expect is_conflict(settle(team.meg, april), "not_closed")
    meg = close_april().meg
    set_clock("2027-04-30 23:00:00")
    expect is_conflict(settle(meg, april), "too_early")
    wait(1h)
    expect settle(log_in("ann"), april).status() == 403
    expect settle(meg, april).status() == 204
    expect close(meg, april).status() == 204
    expect read_plan(meg, april).text_at("phase") == "settled"
  })
}

test "a late return adjusts its sale's month once, and leaves the next alone" {
  with_settled_month(team => {
    expect publish(team.meg, may, usual_plan.with_deadline("2027-05-02T00:00:00Z")).status() == 200
    set_clock("2027-05-02 09:00:00")
    expect close(team.meg, may).status() == 204
    expect sell(team.meg, [sale("s2", 100, date: "2027-05-01")]).status() == 200

    for _ in 0..2 { expect give_back(team.meg, "r1", "s1", 20).status() == 200 }
    expect settle(team.meg, april).status() == 204
    pay = `{"on_time":225.00,"adjustments":-30.00,"bonus":195.00}`
    expect statement(team.ann, april).json_at("pay") == pay
    expect team.meg.get("/months/{april}/payroll").json_at("people.ann") == pay
    expect team.meg.get("/months/{may}/payroll").json_at("total.bonus") == "50.00"
    expect adjustments(team.ann, april).int_at("adjustments.size") == 1
    expect adjustments(team.ann, april).json_at("adjustments.0.cause") == `{"returned":"r1"}`
    expect adjustments(team.ann, april).json_at("adjustments.0.amount") == "-30.00"
  })
}

test "late sales and shortages are listed as adjustments, in order" {
  with_settled_month(team => {
    expect sell(team.meg, [sale("s2", 10), sale("s3", 10, "bo")]).status() == 200
    for _ in 0..2 {
      expect team.meg.put(shortage("2027-04-05"), "").status() == 204
    }

    expect team.meg.delete(shortage("2027-04-05")).status() == 204

    var amounts = List<Text>(), cursor = ""
    for page_number in 1..=3 {
      page = adjustments(team.ann, april, "?limit=1&from={cursor}")
      amounts.push(page.json_at("adjustments.0.amount"))
      if page_number < 3 {
        cursor = page.text_at("next")
      } else {
        expect page.json_at("next") == "null"
      }
    }

    expect amounts == ["15.00", "5.00", "-5.00"]
    expect team.meg.get("/months/{april}/payroll").json_at("total")
      == `{"on_time":225.00,"adjustments":20.00,"bonus":245.00}`
    expect team.ann.get("/months/{april}/payroll").status() == 403
  })
}

test "a late shortage is an adjustment for everyone in its territory, even if it's for 0" {
  with_past_month(team => {
    meg = team.meg
    expect close(meg, "2026-04").status() == 204
    expect sell(meg, [sale("s1", 270, date: "2026-04-20")]).status() == 200
    expect settle(meg, "2026-04").status() == 204
    expect meg.put(shortage("2026-04-07"), "").status() == 204
    for (person, amount) in [(team.ann, "5.00"), (team.bo, "0.00")] {
      listed = adjustments(person, "2026-04")
      expect listed.int_at("adjustments.size") == 1
      expect listed.json_at("adjustments.0.amount") == amount
      expect listed.json_at("adjustments.0.cause") == `{"shortage":"2026-04-07"}`
    }
  })
}

// This runs many times, with a crash, a power loss, a full disk or a failed sync at each write.
test "whatever fails, a late return that's retried adjusts the bonus exactly once" {
  set_time_limit(120s)
  with_settled_month(team => {
    replies = simulate(() => tasks.map_index(3, i => give_back(team.meg, "r{i % 2}", "s1", 10)))

    // The server is running again. What it acknowledged is still there.
    for i, reply in replies {
      if reply.end is :status(200) { expect adjustments(team.ann, april).contains("\"r{i % 2}\"") }
    }

    for id in ["r0", "r1"] { expect give_back(team.meg, id, "s1", 10).status() == 200 }
    expect adjustments(team.ann, april).int_at("adjustments.size") == 2
    expect statement(team.ann, april).json_at("pay")
      == `{"on_time":225.00,"adjustments":-30.00,"bonus":195.00}`
  })
}

test "returns that race each other and the settlement count once" {
  set_time_limit(120s)
  with_closed_month(team => {
    expect sell(team.meg, [sale("s1", 200), sale("s2", 50)]).status() == 200
    set_clock("2027-05-01 09:00:00")
    Team { meg, ann, .. } = team
    statuses = simulate(only: [], () => tasks.map_index(3, i => {
      reply = if i == 0 { settle(meg, april) } else { give_back(meg, "r{i}", "s2", 30) }
      reply.status()
    }))

    expect statuses.sorted() == [200, 204, 409]
    expect statement(ann, april).json_at("pay")
      == match adjustments(ann, april).int_at("adjustments.size") {
        0 => `{"on_time":180.00,"adjustments":0.00,"bonus":180.00}`
        else => `{"on_time":225.00,"adjustments":-45.00,"bonus":180.00}`
      }
  })
}

// -- Paging through adjustments --

test "a mistyped `from` is refused, and doesn't list adjustments again" {
  with_closed_month(team => {
    expect sell(team.meg, [sale("s1", 300)]).status() == 200
    set_clock("2027-05-01 09:00:00")
    expect settle(team.meg, april).status() == 204
    for id in ["r1", "r2", "r3"] { expect give_back(team.meg, id, "s1", 10).status() == 200 }

    first = adjustments(team.ann, april, "?limit=2")
    expect first.int_at("adjustments.size") == 2
    for at in 0..2 { expect first.json_at("adjustments.{at}.amount") == "-15.00" }
    next = first.text_at("next")
    for is_restarted in [false, true] {
      if is_restarted { restart() }
      second = adjustments(team.ann, april, "?limit=2&from={next}")
      expect second.int_at("adjustments.size") == 1
      expect second.text_at("adjustments.0.cause.returned") == "r3"
    }

    for from in [next[..next.size - 1], "junk"] {
      expect is_bad(adjustments(team.ann, april, "?limit=2&from={from}"), "from")
    }

    expect adjustments(team.ann, april, "?limit=2&from=").body == first.body
    expect team.bo.get("/months/{april}/people/ann/adjustments?from=junk").status() == 404
  })
}

// A list of adjustments, with the late sales that caused them and the `next` that follows each.
data Listing { path: Text, sale_ids: List<Text>, cursors: List<Text> }

fn sell_late(manager: TestClient, month: Str, name: Str, sale_ids: [Text]) -> Listing {
  sales = sale_ids.map(id => sale(id, 1, name, date: "{month}-01"))
  expect sell(manager, sales).status() == 200
  path = "/months/{month}/people/{name}/adjustments"
  var cursors = List<Text>()
  for limit in 1..sale_ids.size {
    cursors.push(manager.get("{path}?limit={limit}").text_at("next"))
  }

  Listing { path, sale_ids, cursors }
}

fn sale_ids_in(page: Reply) -> List<Text> {
  List.filled_by(page.int_at("adjustments.size"), at => page.text_at("adjustments.{at}.cause.sale"))
}

type Key = Char where it is 'a'..='z' | 'A'..='Z' | '0'..='9' | '-' | '_'

type Typo = cut(at: u8) | drop(at: u8) | add(at: u8, key: Key) | miss(at: u8, key: Key)

fn mistype(text: Str, typo: Typo) -> Text {
  match typo {
    :cut(at) => text[..at % text.size]
    :drop(at) => text[..at % text.size] + text[at % text.size + 1..]
    :add(at, key) => "{text[..at % (text.size + 1)]}{key}{text[at % (text.size + 1)..]}"
    :miss(at, key) => "{text[..at % text.size]}{key}{text[at % text.size + 1..]}"
  }
}

test "a list of adjustments goes on from just the places that its own pages gave" (
  typos: [Typo; 6],
) {
  set_time_limit(120s)
  with_settled_month(team => {
    meg = team.meg
    expect publish(meg, february, usual_plan).status() == 200
    expect close(meg, february).status() == 204
    expect settle(meg, february).status() == 204

    listings = [
      sell_late(meg, "2027-04", "ann", ["a", "b", "c"]),
      sell_late(meg, "2027-04", "bo", ["d", "e", "f"]),
      sell_late(meg, "2027-02", "ann", ["g", "h", "i"]),
      sell_late(meg, "2027-04", "cy", []),
    ]

    var tried: List<Text> = [""]
    for at, cursor in listings.flat_map(listing => copy listing.cursors) {
      tried.extend([cursor, mistype(cursor, typos[at])])
    }

    for listing in listings {
      for from in tried {
        page = meg.get("{listing.path}?from={from}")
        if from == "" {
          expect sale_ids_in(page) == listing.sale_ids
        } else if listing.cursors.find(from) is some(at) {
          expect sale_ids_in(page) == listing.sale_ids[at + 1..]
        } else {
          expect is_bad(page, "from")
        }
      }
    }
  })
}
