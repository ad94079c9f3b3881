// Days without stock. The limit on their dates is tested in sales.tests.
import server/scenarios
import ./helpers {
  april, close, close_april, is_conflict, log_in_team, publish, sale, seal, sell, set_clock,
  shortage, statement, usual_plan, with_closed_month, with_plan,
}

with scenarios

test "days without stock reduce the targets for that product and territory" {
  with_closed_month(team => {
    expect sell(team.meg, [sale("s1", 250)]).status() == 200
    for date in [5, 6, 7, 6] {
      expect team.meg.put(shortage("{april}-{date.zero_pad(2)}"), "").status() == 204
    }

    expect statement(team.ann, april).json_at("products.soap.days_without_stock")
      == `["2027-04-05","2027-04-06","2027-04-07"]`
    expect statement(team.ann, april).int_at("products.soap.reduced_target") == 270
    expect statement(team.ann, april).json_at("pay.bonus") == "240.00"
    expect statement(team.ann, april).int_at("products.tea.reduced_target") == 20
    expect statement(team.cy, april).int_at("products.soap.reduced_target") == 150

    for _ in 0..2 {
      expect team.meg.delete(shortage("2027-04-07")).status() == 204
    }

    expect statement(team.ann, april).json_at("pay.bonus") == "235.00"

    for date in 1..=30 {
      expect team.meg.put(shortage("{april}-{date.zero_pad(2)}"), "").status() == 204
    }

    expect statement(team.ann, april).int_at("products.soap.reduced_target") == 0
    expect statement(team.ann, april).int_at("products.soap.counted_target") == 250
    expect statement(team.ann, april).json_at("pay.bonus") == "250.00"
  })
}

test "a day without stock is one of as many as its month has" {
  with_plan(in_march => {
    var team = in_march
    cases = [
      ("2027-05", 31, 967),
      ("2027-06", 30, 966),
      ("2028-02", 29, 965),
      ("2029-02", 28, 964),
      ("2100-02", 28, 964),
    ]
    for (month, days, reduced) in cases {
      expect publish(team.meg, month, usual_plan).status() == 200
      preview = "/months/{month}/preview/soap?target=1000&days_without_stock="
      expect team.ann.get("{preview}1").int_at("reduced_target") == reduced
      expect team.ann.get("{preview}{days}").int_at("reduced_target") == 0
      expect team.ann.get("{preview}{days + 1}").status() == 400

      expect seal(team.ann, month, soap: 1000, tea: 0).status() == 201
      set_clock("{month}-{days} 09:00:00")
      team = log_in_team()
      expect close(team.meg, month).status() == 204
      for date in reverse 1..=days {
        expect team.meg.put(shortage("{month}-{date.zero_pad(2)}"), "").status() == 204
        left = statement(team.ann, month).int_at("products.soap.reduced_target")
        expect left == if date == days { reduced } else { 1000 * (date - 1) / days }
      }
    }
  })
}

test "only a manager reports a shortage, in a closed month's plan" {
  with_plan(in_march => {
    expect is_conflict(in_march.meg.put(shortage("2027-04-05"), ""), "not_closed")
    team = close_april()
    expect team.ann.put(shortage("2027-04-05"), "").status() == 403
    for path in [
      shortage("2027-04-31"),
      shortage("2027-04-05", territory: "east"),
      shortage("2027-04-05", product: "rice"),
    ] {
      expect team.meg.put(path, "").status() == 404
    }
  })
}
