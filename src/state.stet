// The stored data, and the rules that every change to it has to pass.
import time { YearMonth }
import server/saved_state { Tx }
import server/store
import ./formula { Rates }

// The name of a product or a territory. It appears in paths, so it needs no escaping.
pub type Code = Text
  where is_code(it), "must be 1 to 64 letters, digits, dots, dashes or underscores"

fn is_code(text: Str) -> Bool {
  1 <= text.size <= 64
    and not text.starts_with(".")
    and text.bytes.all(byte => byte.is_letter() or byte.is_digit() or byte is '.' | '-' | '_')
}

pub const manager_role = 1

pub type State { pub rates: store.Table<(YearMonth, Text), Rates> = store.Table() }
pub State is store.Tables

pub const database = saved_state.Database<State>.new()

pub State is saved_state.Stored {
  keeps_members = true

  fn rules(before: State, after: State, edit tx: Tx) {
    State { rates } = after  // A new table won't compile until it's listed here.

    by_manager = rates.all_changes(before.rates, (_, _, _) => tx.role >= manager_role)
    tx.guard_rule("only a manager sets rates", by_manager)
  }
}
