// One person's product, against a plain model of it.
import server/scenarios { Reply, TestClient }
import ./helpers {
  adjustments, april, cents_at, give_back, sale, sell, set_clock, settle, shortage, statement, Team,
  with_closed_month,
}

with scenarios

type Slot = Int where 0 <= it <= 3
type Amount = Int where 1 <= it <= 200

// There are few ids and days, so that they're often repeated.
type Report =
  | sale(id: Slot, units: Amount)
  | refund(id: Slot, sale: Slot, units: Amount)
  | outage(day: Slot, is_out: Bool)
  | settlement

// Ann's soap, kept in the plainest way, with none of the server's code.
data Model {
  sales: Map<Int, Int> = Map(),
  returns: Map<Int, (Int, Int)> = Map(),
  days_out: Set<Int> = Set(),
  settled_cents: Int? = none,
}

// She gets the best that any target between the reduced one and her own would pay.
fn Model.cents(self) -> Int {
  net = @sales.values().sum() - @returns.values().sum(back => back.1)
  var best = 0
  for target in 300 - 10 * @days_out.size..=300 {
    best = max(best, 100 * target + (if net >= target { 50 } else { 150 }) * (net - target))
  }

  best
}

// Returns the status that the server should give.
fn Model.apply(edit self, report: Report) -> Int {
  match report {
    :sale(id, units) => return if @sales.get_or_insert(id, units) == units { 200 } else { 409 }
    :refund(id, sale_id, units) => {
      if @returns.get(id) is some(known) {
        return if known == (sale_id, units) { 200 } else { 409 }
      }

      gone = @returns.values().filter(back => back.0 == sale_id).sum(back => back.1)
      if gone + units > (@sales.get(sale_id) else 0) { return 409 }
      @returns[id] = (sale_id, units)
      return 200
    }
    :outage(date, true) => @days_out.add(date)
    :outage(date, false) => @days_out.retain(other => other != date)
    :settlement => @settled_cents = @settled_cents else @cents()
  }

  204
}

fn send(manager: TestClient, report: Report) -> Reply {
  match report {
    :sale(id, units) => sell(manager, [sale("s{id}", units)])
    :refund(id, sale_id, units) => give_back(manager, "r{id}", "s{sale_id}", units)
    :outage(date, is_out) =>
      manager.call(if is_out { "PUT" } else { "DELETE" }, shortage("{april}-0{date + 1}"), "")
    :settlement => settle(manager, april)
  }
}

test "any run of reports pays what a plain model does" (reports: [Report; 24]) {
  set_time_limit(120s)
  with_closed_month(team => {
    set_clock("2027-05-01 09:00:00")
    Team { meg, ann, .. } = team
    var model = Model {}
    for report in reports {
      expect send(meg, report).status() == model.apply(report)
      earned = statement(ann, april)
      expect cents_at(earned, "pay.bonus") == model.cents()
      expect cents_at(earned, "pay.on_time") == (model.settled_cents else model.cents())
    }

    listed = adjustments(ann, april)
    var cents = model.settled_cents else model.cents()
    for at in 0..listed.int_at("adjustments.size") {
      cents += cents_at(listed, "adjustments.{at}.amount")
    }

    expect cents == model.cents()
  })
}
