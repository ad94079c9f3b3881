// The stored data: its rows, its tables and the lookups that routes share.
part state_rules, state_specs

import time { Date, YearMonth }
import server/private_rows { Private }
import server/saved_state { Tx }
import server/store
import ./calendar { full_stock }
import ./formula { Bonus, Money, Rates, Stock, Units }
import ./invariants
import ./ledger { cents_in, Ledger, Payslip, Percent }
import ./line { Figures, Line, Pay }

pub const manager_role = 1

// Targets are sealed while a month is open, and revealed to managers once it's closed. Its
// on-time bonuses are final once it's settled.
pub type Phase = open | closed | settled

pub data Month {
  phase: Phase = :open,
  revision: Int,    // How many times the plan has been published.
  seal_by: Moment,  // Targets are refused from this moment on.
}

pub fn Month.takes_targets(self, now: Moment) -> Bool { @phase is :open and now < @seal_by }

// `goals` has the company's plan for each product that it has one for.
pub data Territory { salespeople: List<Text>, goals: Map<Text, Units> }

// A salesperson's place in one month's plan. `member` is the id of their account.
pub data Seat { member: Text, territory: Text }

// Marks a seal whose owner's account was reset while its month was open. Its key is the seal's.
pub data HiddenSeal {}

// A month, a salesperson and a product.
pub type LineKey = (YearMonth, Text, Text)

pub type Quantity = Units where it >= 1

pub data Sale { salesperson: Text, product: Text, date: Date, units: Quantity, returned: Units = 0 }
  where returned <= units

pub fn Sale.line_key(self) -> LineKey { (@date.year_month(), @salesperson, @product) }

// This ignores what has been returned since.
pub fn Sale.is_same_sale(self, other: Sale) -> Bool {
  Sale { ..self, returned: 0 } == Sale { ..other, returned: 0 }
}

// A return counts against the line of its sale, whenever it comes in.
pub data Return { sale: Text, line_key: LineKey, units: Quantity }

// A day without stock. Its key says it all: a month, a territory, a product and a date.
pub data Shortage {}

// A sale or a return is given by its id.
pub type Cause = sale(Text) | returned(Text) | shortage(Date) | shortage_withdrawn(Date)

// A change to a bonus that was already settled.
pub data Adjustment { line_key: LineKey, cause: Cause, amount: Money, at: Moment }

// Runs are keyed by number, from 1 in the order recorded.
pub data PayRun {
  id: Text,
  at: Moment,
  by: Text,
  protect_percent: Percent,
  total: Money,
  months: List<YearMonth>,  // All that were settled when it was recorded.
}

pub data PayRunIndexes { id: store.Index<Text> }

pub PayRunIndexes is store.Indexes<Int, PayRun> {
  fn add_keys(edit self, _number: Int, run: PayRun) { @id.add_unique(run.id) }
}

// Its key is a run's number and a salesperson. The row has the name too, since sums over a table
// don't see its keys.
pub data Payment { salesperson: Text, slip: Payslip }

// Each month has a plan of its own, so moving someone or changing a rate leaves earlier months as
// they were. Salespeople are keyed by name, since an account is never renamed or removed.
pub type State {
  pub months: store.Table<YearMonth, Month> = store.Table(),
  pub rates: store.Table<(YearMonth, Text), Rates> = store.Table(),
  pub territories: store.Table<(YearMonth, Text), Territory> = store.Table(),
  pub seats: store.Table<(YearMonth, Text), Seat> = store.Table(),
  pub seals: store.Table<(YearMonth, Text), Moment> = store.Table(),
  pub hidden_seals: store.Table<(YearMonth, Text), HiddenSeal> = store.Table(),
  pub lines: store.Table<LineKey, Private<Line>> = store.Table(),
  pub sales: store.Table<Text, Sale> = store.Table(),
  pub returns: store.Table<Text, Return> = store.Table(),
  pub shortages: store.Table<(YearMonth, Text, Text, Date), Shortage> = store.Table(),
  pub adjustments: store.Table<(YearMonth, Text, Text), Private<Adjustment>> = store.Table(),
  pub pay_runs: store.Table<Int, PayRun, store.InMemory, PayRunIndexes> = store.Table(),
  pub payments: store.Table<(Int, Text), Private<Payment>> = store.Table(),
  pub ledgers: store.Table<Text, Private<Ledger>> = store.Table(),
}

pub State is store.Tables { ledgers as "pay_accounts" }

pub const database = saved_state.Database<State>.new()

pub fn State.is_closed(self, month: YearMonth) -> Bool {
  @months.get(month) is some(plan) and plan.phase is not :open
}

pub fn State.is_settled(self, month: YearMonth) -> Bool {
  @months.get(month) is some(plan) and plan.phase is :settled
}

pub fn State.is_plan_fixed(self, month: YearMonth) -> Bool {
  @seals.count_under(month) > 0 or @is_closed(month)
}

pub fn State.has_everyone_sealed(self, month: YearMonth) -> Bool {
  @seats.all().under(month).keys().all(seat => @seals.has(seat))
}

pub fn State.products(self, month: YearMonth) -> List<Text> {
  claim every product: Text {
    result.has(product) == (@rates.row((month, product)) is not none)
  }

  claim are_distinct(result)

  @rates.all().under(month).keys().map(key => key.1)
}

// `name` has to come from the month's plan, as a seat's territory does.
pub fn State.territory(self, month: YearMonth, name: Str) -> Territory {
  @territories.get((month, name)) else panic("the territory is in the plan")
}

pub fn State.days_out(self, month: YearMonth, territory: Str, product: Str) -> Int {
  @shortages.count_under((month, territory, product))
}

// The rules and the spec functions have to look inside everyone's rows. Nothing that a route calls
// may use this, as main.stet claims.
fn inspect<T: Copy + Owned>(stored: Private<T>) -> T {
  claim never panics

  stored.read(private_rows.read_as(stored.owner)) else panic("an owner can read their own row")
}
