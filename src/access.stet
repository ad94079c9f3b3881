// Who may see what.
import error
import time { YearMonth }
import server/http { MaybeStaff }
import ./state { database, Month, State }

// A manager, or else a salesperson with this name.
pub check Viewer { name: Text, is_manager: Bool }

pub fn viewer_for(by: MaybeStaff<Text>) -> Viewer {
  member = database.members().get(by.caller.id) else panic("an account is never removed")
  Viewer { name: member.name, is_manager: by.staff is not none }
}

// A month whose plan leaves a salesperson out gets 404, as if it didn't exist.
pub fn Viewer.month(self, state: State, month: YearMonth) -> Month {
  if not @is_manager { _ = error.found(state.seats.get((month, @name))) }
  error.found(state.months.get(month))
}

pub fn Viewer.visible_territories(self, state: State, month: YearMonth) -> List<Text> {
  if @is_manager {
    return state.territories.all().under(month).keys().map(key => key.1)
  }

  [error.found(state.seats.get((month, @name))).territory]
}
