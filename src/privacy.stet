// Proves that what a route can read for a caller doesn't depend on a line that's hidden from them.
// Nothing calls this code. main.stet claims that a line can only be opened through a Sheet, so
// these also cover routes that are added later.
import error
import time { YearMonth }
import server/http { MaybeStaff }
import server/private_rows { Private }
import ./access
import ./line { Line }
import ./state { LineKey, State }

// A refusal could give a secret away too, so it's compared like an answer.
type Outcome = opened(Line) | refused(error.Error)

fn outcome(open: fn() -> Line fails error.Error) -> Outcome {
  :opened(open() catch refusal { return :refused(refusal) })
}

// These two don't call access.stet or `is_closed`, or a mistake there would change the rule along
// with the code.
fn is_open(state: State, month: YearMonth) -> Bool {
  state.months.get(month)?.phase is none | some(:open)
}

fn may_know(state: State, by: MaybeStaff<Text>, key: LineKey) -> Bool {
  (month, name, _) = key
  is_owner = state.seats.get((month, name)) is some(seat) and seat.member == by.caller.id
  if is_open(state, month) {
    return is_owner and not state.hidden_seals.has((month, name))
  }

  is_owner or by.staff is not none
}

// Whichever sheet a caller asks for, it makes no difference what's in a line that they may not
// know. That's anyone else's while its month is open, their own if a reset has hidden it, and a
// colleague's at any time.
pub fn a_hidden_line_changes_no_sheet(
  edit state: State,
  by: MaybeStaff<Text>,
  asked: LineKey,
  hidden: LineKey,
  other: Private<Line>,
) -> ProofOnly<Bool> fails nothing {
  claim result

  if may_know(state, by, hidden) { return proof_only(true) }
  (month, name, product) = asked
  before = outcome(() => access.sheet_for(state, by, month, name).line(state, product))
  state.lines.put(hidden, other)
  after = outcome(() => access.sheet_for(state, by, month, name).line(state, product))
  proof_only(identical(before, after))
}

// Totals, shares and the payroll read everyone's sheets, without asking who the caller is. Nothing
// in an open month makes a difference to those.
pub fn a_sealed_target_changes_no_total(
  edit state: State,
  asked: LineKey,
  sealed: LineKey,
  other: Private<Line>,
) -> ProofOnly<Bool> fails nothing {
  claim result

  if not is_open(state, sealed.0) { return proof_only(true) }
  (month, name, product) = asked
  before = outcome(() => access.unsealed_sheet(state, month, name).line(state, product))
  state.lines.put(sealed, other)
  after = outcome(() => access.unsealed_sheet(state, month, name).line(state, product))
  proof_only(identical(before, after))
}
