// The one place where reported figures reach a salesperson's line.
import server/private_rows { Private }
import server/saved_state { Tx }
import ./access { Sheet }
import ./line { Figures }
import ./state { Adjustment, Cause, LineKey, State }

// Once the month is settled, this also saves the change in the bonus as an adjustment. It does so
// even for a change of 0, which shows that the report wasn't overlooked.
pub fn record(
  edit state: State,
  edit tx: Tx,
  sheet: Sheet,
  product: Str,
  figures: Figures,
  cause: Cause,
) {
  line_key: LineKey = (sheet.month, sheet.name, product)
  var line = sheet.line(state, product)
  if state.is_settled(sheet.month) {
    amount = line.record_late(figures)
    adjustment = Adjustment { line_key, cause, amount, at: tx.now }
    state.adjustments.insert(
      (sheet.month, sheet.name, tx.new_id()),
      Private(sheet.member(), adjustment),
    )
  } else {
    line.record(figures)
  }

  state.lines.put(line_key, Private(sheet.member(), line))
}
