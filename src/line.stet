// One salesperson's month for one product.
import server/store
import ./formula { Bonus, Rates, Stock, Units }

// What has been reported so far.
pub data Figures { stock: Stock, sold: Units = 0, returned: Units = 0 } where returned <= sold

pub fn Figures.net_sales(self) -> Units { @sold - @returned }

// The line keeps the rates that its target was sealed under.
pub type Line {
  pub readonly rates: Rates,
  pub readonly target: Units,
  pub readonly figures: Figures,
}

pub Line is store.Row
pub Line is Equal

pub fn Line.new(rates: Rates, target: Units, stock: Stock) -> Line {
  Line { rates, target, figures: Figures { stock } }
}

pub fn Line.bonus(self) -> Bonus {
  formula.bonus(@rates, @target, @figures.stock, @figures.net_sales())
}

pub fn Line.record(edit self, figures: Figures) { @figures = figures }
