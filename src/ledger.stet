// What pay runs have paid one salesperson, and the arithmetic of the next run.
import json { Json }
import time { YearMonth }
import server/store
import ./formula { Money }

pub type Percent = Int where 0 <= it <= 100
pub type ByMonth = Map<YearMonth, Money>

// A month that's left out has 0.
pub spec fn cents_in(amounts: ByMonth, month: YearMonth) -> Int { amounts.get(month)?.units else 0 }

// One salesperson's part in one run.
pub data Payslip is Json {
  new: ByMonth,
  corrections: ByMonth,
  owed_before: Money,
  paid: Money,
  owes: Money,
}

// A run leaves out anyone whose payslip is blank.
pub fn Payslip.is_blank(self) -> Bool {
  @new.is_empty() and @corrections.is_empty() and @owed_before == 0
}

// It pays no less than 0, and no less than this part of the new bonuses.
pub spec fn Payslip.protects(self, percent: Percent) -> Bool {
  @paid >= 0 and @paid.units * 100 >= @new.values().sum().units * percent
}

pub type Ledger {
  pub readonly counted: ByMonth = Map(),  // Each month's bonus, as of the last run.
  pub readonly paid: Money = 0,           // By all runs together.
  pub readonly owes: Money = 0,
}
  claim @paid - @owes == @counted.values().sum()

pub Ledger is store.Row
pub Ledger is Equal

pub fn Ledger.new() -> Ledger { Ledger {} }

// `bonuses` has their bonus for each settled month, and `covered` the months of earlier runs.
pub fn Ledger.pay(
  edit self,
  bonuses: ByMonth,
  covered: [YearMonth],
  protect_percent: Percent,
) -> Payslip {
  require @counted.all((month, _) => bonuses.has(month))  // A month stays settled.

  claim every month: YearMonth { cents_in(@counted, month) == cents_in(bonuses, month) }
  claim every month: YearMonth {
    lists_change(
      result.new,
      result.corrections,
      month,
      covered,
      cents_in(bonuses, month) - cents_in(old @counted, month),
    )
  }

  claim result.owed_before == old @owes and @owes == result.owes
  claim @paid == old @paid + result.paid
  claim result.follows_formula(protect_percent)
  claim result.protects(protect_percent)
  claim if result.is_blank() { result.paid == 0 and result.owes == 0 }
  claim if result.is_blank() { identical(@counted, old @counted) }

  var new = ByMonth(), corrections = ByMonth()
  for month, bonus in bonuses {
    invariant @counted.values().sum()
      == (old @counted).values().sum() + new.values().sum() + corrections.values().sum()
    invariant every each: YearMonth {
      cents_in(@counted, each)
        == if _rest.has(each) { cents_in(old @counted, each) } else { cents_in(bonuses, each) }
    }

    invariant every each: YearMonth {
      lists_change(
        new,
        corrections,
        each,
        covered,
        cents_in(@counted, each) - cents_in(old @counted, each),
      )
    }

    prove not new.has(month) and not corrections.has(month)
    change = bonus - (@counted.get(month) else 0)
    if change == 0 { continue }
    if covered.has(month) { corrections[month] = change } else { new[month] = change }
    @counted[month] = bonus
  }

  owed_before = @owes
  due = new.values().sum() + corrections.values().sum() - owed_before
  paid = max(due, protected_part(new.values().sum(), protect_percent))
  @paid += paid
  @owes = paid - due
  Payslip { new, corrections, owed_before, paid, owes: @owes }
}

// A change is listed once, unless it's 0. It's a correction if an earlier run covered its month.
spec fn lists_change(
  new: ByMonth,
  corrections: ByMonth,
  month: YearMonth,
  covered: [YearMonth],
  cents: Int,
) -> Bool {
  new.has(month) == (cents != 0 and not covered.has(month))
    and corrections.has(month) == (cents != 0 and covered.has(month))
    and cents_in(new, month) + cents_in(corrections, month) == cents
}

spec fn Payslip.follows_formula(self, percent: Percent) -> Bool {
  new = @new.values().sum().units
  due = new + @corrections.values().sum().units - @owed_before.units
  @paid.units == max(due, (new * percent + 99) / 100) and @owes.units == @paid.units - due
}

// This is rounded up to a cent.
fn protected_part(amount: Money, percent: Percent) -> Money {
  require amount >= 0

  claim (result.units - 1) * 100 < amount.units * percent <= result.units * 100
  claim result >= 0

  amount.mul_div(percent, 100, :ceiling) else panic("a part is no larger than the whole")
}
