// The published bonus formula, for one product in one month.
import json { Json }

pub type Money = Decimal(2)

// The bound keeps a whole company's payroll within a Money.
pub type Rate = Money where 0.01 <= it <= 1_000

// What a unit is worth: `target` for each unit of the target, `over` for each that's sold beyond
// it, and `short` taken back for each that's missing. Their order is what makes honesty pay.
pub data Rates { over: Rate, target: Rate, short: Rate }
  where over < target < short, "must have over < target < short"

pub Rates is Json
