// Who may see what. A stored line can only be read through a Sheet, and a payment through a
// PayFile. Only this module makes them.
import error
import time { YearMonth }
import server/http { MaybeStaff, Staff }
import server/members { Member }
import server/private_rows { Private, Reader }
import server/rules
import ./calendar { full_stock }
import ./ledger { Ledger, Payslip }
import ./line { Line, Pay }
import ./refusals { not_closed }
import ./state { Adjustment, database, HiddenSeal, Month, Seat, State }

// Every page reads the store through this. A session can end between sign-in and the read, and the
// account may be someone else's by then. So the session is checked afterward, as the library does
// for a write, and neither an answer nor a refusal goes to one that has ended.
pub fn read_for<T: Copy + Owned>(
  caller: http.SignedIn<Text>,
  request: http.Request,
  page: pure fn(State) -> T fails error.Error,
) -> T {
  answer = database.read(request, page) catch refusal {
    check_session(caller)
    fail refusal
  }

  check_session(caller)
  answer
}

fn check_session(caller: http.SignedIn<Text>) {
  sessions = database.members().list_sessions(rules.caller(caller))
  if not sessions.any(session => session.is_current) {
    fail error.new(401, "Your session has ended.", code: "bad_key")
  }
}

// A manager, or else a salesperson with this name.
pub check Viewer { name: Text, is_manager: Bool }

pub fn viewer_for(by: MaybeStaff<Text>) -> Viewer {
  member = database.members().get(by.caller.id) else panic("an account is never removed")
  Viewer { name: member.name, is_manager: by.staff is not none }
}

// A month whose plan leaves a salesperson out gets 404, as if it didn't exist.
pub fn Viewer.month(self, state: State, month: YearMonth) -> Month {
  if not @is_manager { _ = error.found(state.seats.get((month, @name))) }
  error.found(state.months.get(month))
}

pub fn Viewer.visible_territories(self, state: State, month: YearMonth) -> List<Text> {
  if @is_manager {
    return state.territories.all().under(month).keys().map(key => key.1)
  }

  [error.found(state.seats.get((month, @name))).territory]
}

// Permission to read one salesperson's lines for one month.
pub check Sheet {
  pub readonly month: YearMonth,
  pub readonly name: Text,
  pub readonly territory: Text,
  reader: Reader,
}

// Someone else's seat gets 404, as if it didn't exist.
pub fn own_seat(state: State, user_id: Str, month: YearMonth, name: Str) -> Seat {
  seat = error.found(state.seats.get((month, name)))
  if seat.member != user_id { fail error.not_found() }
  seat
}

pub fn own_sheet(state: State, caller: http.SignedIn<Text>, month: YearMonth, name: Str) -> Sheet {
  claim if succeeds { result.reader.owner == caller.id }
  claim if succeeds and state.hidden_seals.row((result.month, result.name)) is not none {
    state.months.row(result.month) is some(plan) and plan.phase is not :open
  }

  // Refusing everyone would keep every secret too.
  claim if state.seats.row((month, name))?.member == caller.id
      and state.hidden_seals.row((month, name)) is none {
    succeeds
  }

  seat = own_seat(state, caller.id, month, name)
  if state.hidden_seals.has((month, name)) and not state.is_closed(month) {
    fail error.conflict(
      "Your account was reset, so these targets are hidden until the month is closed.",
      code: "hidden_by_reset",
    )
  }

  Sheet { month, name, territory: seat.territory, reader: private_rows.read_as(caller.id) }
}

// The manager who resets an account could be the one who signs in to it next. So what it has sealed
// so far is hidden from the account itself, until each month is closed.
pub fn hide_seals(edit state: State, name: Str) {
  claim every month: YearMonth {
    if state.seals.row((month, name)) is not none
        and state.months.row(month)?.phase is some(:open) {
      state.hidden_seals.row((month, name)) is not none
    }
  }

  claim every key: (YearMonth, Text) {
    if (old state).hidden_seals.row(key) is not none { state.hidden_seals.row(key) is not none }
  }

  for month in state.months.all().keys() {
    if state.seals.has((month, name)) and not state.is_closed(month) {
      state.hidden_seals.put((month, name), HiddenSeal {})
    }
  }
}

// Anyone's sheet, for a manager or for a total. Closing the month is what breaks the seals.
pub fn unsealed_sheet(state: State, month: YearMonth, name: Str) -> Sheet {
  claim if succeeds {
    state.months.row(result.month) is some(plan) and plan.phase is not :open
  }

  seat = error.found(state.seats.get((month, name)))
  if not state.is_closed(month) { fail not_closed() }

  Sheet { month, name, territory: seat.territory, reader: private_rows.read_as(seat.member) }
}

// The sheet that a caller may be shown.
pub fn sheet_for(state: State, by: MaybeStaff<Text>, month: YearMonth, name: Str) -> Sheet {
  claim if succeeds and by.staff is none { result.reader.owner == by.caller.id }

  if by.staff is none { return own_sheet(state, by.caller, month, name) }
  unsealed_sheet(state, month, name)
}

// The same, for a page that covers many months, and so isn't refused for the sake of one. Returns
// none while the month is open, if the caller is a manager or a reset has hidden their seal.
pub fn sheet_if_shown(state: State, by: MaybeStaff<Text>, month: YearMonth, name: Str) -> Sheet? {
  sheet_for(state, by, month, name) catch refusal {
    if refusal.code is "not_closed" | "hidden_by_reset" { return none }
    fail refusal
  }
}

pub fn Sheet.member(self) -> Str { @reader.owner }

// This is private because the reader would also open the same person's lines in other months, which
// may still be sealed.
fn Sheet.open<T: Copy + Owned>(self, stored: Private<T>) -> T {
  stored.read(@reader) else panic("a row belongs to the member in its seat")
}

// The row has to be one that's keyed by this sheet's month and name.
pub fn Sheet.adjustment(self, stored: Private<Adjustment>) -> Adjustment { @open(stored) }

// `product` has to be in the month's plan. Someone who didn't seal has a target of 0.
pub fn Sheet.line(self, state: State, product: Str) -> Line {
  if state.lines.get((@month, @name, product)) is some(stored) { return @open(stored) }

  rates = state.rates.get((@month, product)) else panic("the product is in the plan")
  Line(rates, 0, full_stock(@month))
}

pub fn Sheet.pay(self, state: State, products: [Text]) -> Pay {
  claim state.pays(result, @month, @name, products)

  var pay = Pay.zero()
  for done, product in products {
    invariant state.pays(pay, @month, @name, products[..done])

    pay.add(@line(state, product).pay())
  }

  pay
}

// For a page about one person. A colleague gets 404, as if there were no such person.
pub fn refuse_colleague(by: MaybeStaff<Text>, salesperson: Member) {
  if by.staff is none and salesperson.id != by.caller.id { fail error.not_found() }
}

// Permission to read what runs have paid one salesperson. It opens no line.
pub check PayFile { pub readonly name: Text, reader: Reader }

pub fn pay_file_for(by: MaybeStaff<Text>, salesperson: Member) -> PayFile {
  claim succeeds == (by.staff is not none or salesperson.id == by.caller.id)
  claim if succeeds and by.staff is none { result.reader.owner == by.caller.id }

  refuse_colleague(by, salesperson)
  PayFile { name: salesperson.name, reader: private_rows.read_as(salesperson.id) }
}

// One for everyone who's in any month's plan, in the order of their names.
pub fn all_pay_files(state: State, _manager: Staff<Text>) -> List<PayFile> {
  claim every key: (YearMonth, Text) {
    if state.seats.row(key) is not none {
      any file in result { file.name == key.1 }
    }
  }

  seats = state.seats.all().keys()
  var ids = Map<Text, Text>()
  for done, key in seats {
    invariant every each in seats[..done] { ids.has(each.1) }

    ids[key.1] = state.seats.get(key)?.member else panic("the key is the table's own")
  }

  names = ids.keys().sorted()
  var files = List<PayFile>()
  for done, name in names {
    invariant files.size == done and every at in 0..done { files[at].name == names[at] }

    id = ids.get(name) else panic("the name is one of its keys")
    files.push(PayFile { name, reader: private_rows.read_as(id) })
  }

  files
}

pub fn PayFile.member(self) -> Str { @reader.owner }

// This is private because the reader would also open the same person's sealed lines.
fn PayFile.open<T: Copy + Owned>(self, stored: Private<T>) -> T {
  stored.read(@reader) else panic("a name always belongs to the same member")
}

// Someone whom no run has listed has an empty one.
pub fn PayFile.ledger(self, state: State) -> Ledger {
  if state.ledgers.get(@name) is some(stored) { @open(stored) } else { Ledger() }
}

// Returns none if that run doesn't list them.
pub fn PayFile.payslip(self, state: State, run_number: Int) -> Payslip? {
  @open(try state.payments.get((run_number, @name))).slip
}
