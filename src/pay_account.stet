// What pay runs have paid one salesperson, and the arithmetic of the next run.
import json { Json }
import time { YearMonth }
import server/store
import ./formula { Money }

pub type Percent = Int where 0 <= it <= 100
pub type ByMonth = Map<YearMonth, Money>

// One salesperson's part in one run.
pub data Payslip is Json {
  new: ByMonth,
  corrections: ByMonth,
  owed_before: Money,
  paid: Money,
  owes: Money,
}

// A run leaves out anyone whose payslip is blank.
pub fn Payslip.is_blank(self) -> Bool {
  @new.is_empty() and @corrections.is_empty() and @owed_before == 0
}

// It pays no less than 0, and no less than this part of the new bonuses.
pub spec fn Payslip.protects(self, percent: Percent) -> Bool {
  @paid >= 0 and @paid.units * 100 >= @new.values().sum().units * percent
}

pub type PayAccount {
  pub readonly counted: ByMonth = Map(),  // Each month's bonus, as of the last run.
  pub readonly paid: Money = 0,           // By all runs together.
  pub readonly owes: Money = 0,
}
  claim @paid - @owes == @counted.values().sum()

pub PayAccount is store.Row
pub PayAccount is Equal

pub fn PayAccount.new() -> PayAccount { PayAccount {} }

// `bonuses` has their bonus for each settled month, and `covered` the months of earlier runs.
pub fn PayAccount.pay(
  edit self,
  bonuses: ByMonth,
  covered: [YearMonth],
  protect_percent: Percent,
) -> Payslip {
  require @counted.all((month, _) => bonuses.has(month))  // A month stays settled.

  claim result.protects(protect_percent)

  var new = ByMonth(), corrections = ByMonth()
  for month, bonus in bonuses {
    change = bonus - (@counted.get(month) else 0)
    if change == 0 { continue }
    if covered.has(month) { corrections[month] = change } else { new[month] = change }
    @counted[month] = bonus
  }

  owed_before = @owes
  due = new.values().sum() + corrections.values().sum() - owed_before
  paid = max(due, protected_part(new.values().sum(), protect_percent))
  @paid += paid
  @owes = paid - due
  Payslip { new, corrections, owed_before, paid, owes: @owes }
}

// This is rounded up to a cent.
fn protected_part(amount: Money, percent: Percent) -> Money {
  require amount >= 0

  claim (result.units - 1) * 100 < amount.units * percent <= result.units * 100
  claim result >= 0

  amount.mul_div(percent, 100, :ceiling) else panic("a part is no larger than the whole")
}
