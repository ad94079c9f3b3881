// One salesperson's month for one product.
import json { Json }
import server/store
import ./formula { Bonus, Money, Rates, Stock, Units }

// What has been reported so far. Only the net sales have a limit, so a return frees its units.
pub data Figures { stock: Stock, sold: Int = 0, returned: Int = 0 }
  where 0 <= returned <= sold and Units.of(sold - returned) is not none

pub fn Figures.net_sales(self) -> Units { @sold - @returned }

// The line keeps the rates that its target was sealed under.
pub type Line {
  pub readonly rates: Rates,
  pub readonly target: Units,
  pub readonly figures: Figures,
  pub readonly on_time: Bonus = 0,  // The bonus for what came in before the month was settled.
}

pub Line is store.Row
pub Line is Equal

pub fn Line.new(rates: Rates, target: Units, stock: Stock) -> Line {
  Line { rates, target, figures: Figures { stock } }
}

pub fn Line.bonus(self) -> Bonus { @bonus_with(@target) }

// What a target that matched the sales would have paid.
pub fn Line.best_bonus(self) -> Bonus { @bonus_with(@figures.net_sales()) }

// What these figures would pay with this target.
pub fn Line.bonus_with(self, target: Units) -> Bonus {
  claim result == formula.bonus(@rates, target, @figures.stock, @figures.sold - @figures.returned)

  formula.bonus(@rates, target, @figures.stock, @figures.net_sales())
}

pub fn Line.record(edit self, figures: Figures) {
  claim @figures == figures and @on_time == @bonus()

  @figures = figures
  @on_time = @bonus()
}

// Returns the adjustment that's owed. It's negative if the bonus fell.
pub fn Line.record_late(edit self, figures: Figures) -> Money {
  claim @figures == figures and @on_time == old @on_time
  claim (old self).bonus() + result == @bonus()

  earlier = @bonus()
  @figures = figures
  @bonus() - earlier
}

// A bonus, and the two parts that it's made of.
pub data Pay is Json { on_time: Money, adjustments: Money, bonus: Money }

pub fn Line.pay(self) -> Pay {
  bonus = @bonus()
  Pay { on_time: @on_time, adjustments: bonus - @on_time, bonus }
}

pub fn Pay.zero() -> Pay { Pay { on_time: 0, adjustments: 0, bonus: 0 } }

pub fn Pay.add(edit self, other: Pay) {
  @on_time += other.on_time
  @adjustments += other.adjustments
  @bonus += other.bonus
}

pub fn Pay.total(parts: [Pay]) -> Pay {
  claim result.is_total_of(parts)

  var total = Pay.zero()
  for part in parts { total.add(part) }

  total
}

pub spec fn Pay.is_total_of(self, parts: [Pay]) -> Bool {
  @on_time.units == parts.sum(part => part.on_time.units)
    and @adjustments.units == parts.sum(part => part.adjustments.units)
    and @bonus.units == parts.sum(part => part.bonus.units)
}
