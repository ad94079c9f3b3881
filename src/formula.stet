// The published bonus formula, for one product in one month.
import json { Json }

pub type Money = Decimal(2)

// The bound keeps a whole company's payroll within a Money.
pub type Rate = Money where 0.01 <= it <= 1_000

// What a unit is worth: `target` for each unit of the target, `over` for each that's sold beyond
// it, and `short` taken back for each that's missing. Their order is what makes honesty pay.
pub data Rates { over: Rate, target: Rate, short: Rate }
  where over < target < short, "must have over < target < short"

pub Rates is Json

pub type Units = Int where 0 <= it <= 100_000_000
pub type Bonus = Money where 0 <= it <= 100_000_000_000

// How many days the month has, and on how many of them the product was out of stock.
pub data Stock { days: Int where 28 <= it <= 31, days_out: Int where 0 <= it <= 31 }
  where days_out <= days

// The target in proportion to the days with stock, rounded down in the salesperson's favor.
pub fn reduced_target(target: Units, stock: Stock) -> Units {
  claim result * stock.days <= target * (stock.days - stock.days_out) < (result + 1) * stock.days
  claim result <= target

  target * (stock.days - stock.days_out) / stock.days
}

// The target that the bonus is worked out from. A smaller target pays less, so a shortage only
// reduces it as far as the sales.
pub fn counted_target(target: Units, stock: Stock, sales: Units) -> Units {
  claim if sales >= target { result == target }
  claim if sales < target { result == max(sales, reduced_target(target, stock)) }

  sales.clamp(reduced_target(target, stock), target)
}

pub fn bonus(rates: Rates, target: Units, stock: Stock, sales: Units) -> Bonus {
  spec goal = counted_target(target, stock, sales)
  claim if sales >= goal { result == rates.target * goal + rates.over * (sales - goal) }
  claim if sales < goal {
    result == max(rates.target * goal - rates.short * (goal - sales), 0)
  }

  counted = counted_target(target, stock, sales)
  met = min(sales, counted)
  earned = rates.target * counted + rates.over * (sales - met) - rates.short * (counted - met)
  max(earned, 0)
}

pub proof fn no_target_beats_the_matching_one(
  rates: Rates,
  target: Units,
  stock: Stock,
  sales: Units,
) {
  claim bonus(rates, target, stock, sales) <= bonus(rates, sales, stock, sales)
}

// A formula that ignored the target would meet the claim above, but wouldn't reward a forecast.
pub proof fn a_wrong_target_pays_less(rates: Rates, target: Units, stock: Stock, sales: Units) {
  require sales > 0
  require target < sales or reduced_target(target, stock) > sales

  claim bonus(rates, target, stock, sales) < bonus(rates, sales, stock, sales)
}

pub proof fn selling_more_never_pays_less(
  rates: Rates,
  target: Units,
  stock: Stock,
  fewer: Units,
  more: Units,
) {
  require fewer <= more

  claim bonus(rates, target, stock, fewer) <= bonus(rates, target, stock, more)
}

pub proof fn a_shortage_never_costs_money(
  rates: Rates,
  target: Units,
  better: Stock,
  worse: Stock,
  sales: Units,
) {
  require better.days == worse.days and better.days_out <= worse.days_out

  claim bonus(rates, target, better, sales) <= bonus(rates, target, worse, sales)
}

// Amounts from half of `units` to one and a half times it, for a table of what each would pay.
// Those that are too large to be a target or a month's sales are left out.
pub fn amounts_around(units: Units) -> List<Units> {
  var amounts =
    [50, 80, 90, 100, 110, 120, 150].filter_map(percent => Units.of(units * percent / 100))
  amounts.dedup()
  amounts
}
