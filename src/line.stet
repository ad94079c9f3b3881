// One salesperson's month for one product.
import server/store
import ./formula { Rates, Units }

// The line keeps the rates that its target was sealed under.
pub type Line { pub readonly rates: Rates, pub readonly target: Units }
pub Line is store.Row
pub Line is Equal

pub fn Line.new(rates: Rates, target: Units) -> Line { Line { rates, target } }
