// The stored data, and the rules that every change to it has to pass.
import time { YearMonth }
import server/saved_state { Tx }
import server/store
import ./formula { Rates, Units }

// The name of a product or a territory. It appears in paths, so it needs no escaping.
pub type Code = Text
  where is_code(it), "must be 1 to 64 letters, digits, dots, dashes or underscores"

fn is_code(text: Str) -> Bool {
  1 <= text.size <= 64
    and not text.starts_with(".")
    and text.bytes.all(byte => byte.is_letter() or byte.is_digit() or byte is '.' | '-' | '_')
}

pub const manager_role = 1

pub data Month {
  revision: Int,    // How many times the plan has been published.
  seal_by: Moment,  // Targets are refused from this moment on.
}

// `goals` has the company's plan for each product that it has one for.
pub data Territory { salespeople: List<Text>, goals: Map<Text, Units> }

// A salesperson's place in one month's plan. `member` is the id of their account.
pub data Seat { member: Text, territory: Text }

// Each month has a plan of its own, so moving someone or changing a rate leaves earlier months as
// they were. Salespeople are keyed by name, since an account is never renamed or removed.
pub type State {
  pub months: store.Table<YearMonth, Month> = store.Table(),
  pub rates: store.Table<(YearMonth, Text), Rates> = store.Table(),
  pub territories: store.Table<(YearMonth, Text), Territory> = store.Table(),
  pub seats: store.Table<(YearMonth, Text), Seat> = store.Table(),
}

pub State is store.Tables

pub const database = saved_state.Database<State>.new()

pub State is saved_state.Stored {
  keeps_members = true

  fn rules(before: State, after: State, edit tx: Tx) {
    // A new table won't compile until it's listed here.
    State { months: _, rates: _, territories: _, seats: _ } = after

    by_manager = plans_change_only_if(before, after, _ => tx.role >= manager_role)
    tx.guard_rule("only a manager changes a plan", by_manager)
  }
}

fn plans_change_only_if(before: State, after: State, may_change: fn(YearMonth) -> Bool) -> Bool {
  after.rates.all_changes(before.rates, ((month, _), _, _) => may_change(month))
    and after.territories.all_changes(before.territories, ((month, _), _, _) => may_change(month))
    and after.seats.all_changes(before.seats, ((month, _), _, _) => may_change(month))
}
