// The one place where reported figures reach a salesperson's line.
import server/private_rows { Private }
import ./access { Sheet }
import ./line { Figures }
import ./state { State }

pub fn record(edit state: State, sheet: Sheet, product: Str, figures: Figures) {
  var line = sheet.line(state, product)
  line.record(figures)
  state.lines.put((sheet.month, sheet.name, product), Private(sheet.member(), line))
}
