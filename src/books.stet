// The one place where reported figures reach a salesperson's line.
import server/private_rows { Private }
import server/saved_state { Tx }
import ./access { Sheet }
import ./invariants
import ./line { Figures }
import ./state { Adjustment, Cause, LineKey, State }

// Once the month is settled, this also saves the change in the bonus as an adjustment. It does so
// even for a change of 0, which shows that the report wasn't overlooked.
pub fn record(
  edit state: State,
  edit tx: Tx,
  sheet: Sheet,
  product: Str,
  figures: Figures,
  cause: Cause,
) {
  spec key = (sheet.month, sheet.name, product)
  claim state.lines.differs_only_at((old state).lines, key)
  claim state.line(key) is some(now) and now.figures == figures
  claim state.target(key) == (old state).target(key)
  claim state.line(key)?.rates
    == ((old state).line(key)?.rates else state.rates.row((sheet.month, product)))
  claim is_accounted_for(old state, state, key, cause)
  claim if invariants.books_balance(old state) { invariants.books_balance(state) }
  claim invariants.keeps_adjustments(old state, state)
  claim if state.is_closed(sheet.month)
      and state.seats.row((sheet.month, sheet.name))?.member == sheet.member() {
    invariants.keeps_terms(old state, state, key)
  }

  line_key: LineKey = (sheet.month, sheet.name, product)
  var line = sheet.line(state, product)
  if state.is_settled(sheet.month) {
    amount = line.record_late(figures)
    adjustment = Adjustment { line_key, cause, amount, at: tx.now }
    state.adjustments.insert(
      (sheet.month, sheet.name, tx.new_id()),
      Private(sheet.member(), adjustment),
    )
  } else {
    line.record(figures)
  }

  state.lines.put(line_key, Private(sheet.member(), line))
}

// Before a month is settled, a change to a line goes into its on-time bonus. After that, it leaves
// the on-time bonus alone, and adds just one adjustment, for the difference that it made.
pub spec fn is_accounted_for(before: State, after: State, key: LineKey, cause: Cause) -> Bool {
  (month, name, _) = key
  line = after.line(key) else return false
  if before.months.row(month)?.phase is not some(:settled) {
    return line.on_time == after.bonus(key) and identical(after.adjustments, before.adjustments)
  }

  line.on_time == before.on_time(key) and any id: Text {
    after.adjustments.differs_only_at(before.adjustments, (month, name, id))
      and before.adjustment((month, name, id)) is none
      and after.adjustment((month, name, id)) is some(late)
      and late.line_key == key
      and late.cause == cause
      and late.amount == after.bonus(key) - before.bonus(key)
  }
}
