// Pay runs. Each pays what has been settled or corrected since the last, so a bonus is paid once.
import error
import format
import json { Json }
import time { YearMonth }
import server/http { MaybeStaff, Request, Response, Staff }
import server/private_rows { Private }
import server/verbs { Verbs }
import ./access { PayFile }
import ./accounts
import ./formula { Money }
import ./invariants
import ./ledger { ByMonth, cents_in, Ledger, Payslip, Percent }
import ./refusals { clash }
import ./slug { Slug }
import ./state { database, Payment, PayRun, State }

pub fn add_routes(edit router: http.Router<Text>) {
  router.read("GET /pay-runs", list_runs)
  router.read("GET /pay-runs/:id", show_run)
  router.read("GET /people/:name/pay", show_pay)

  // These read every line of every settled month. A time limit lifts the limit on their CPU time.
  router.with(http.Options { time_limit: 5m }, group => {
    group.read("GET /next-pay-run", show_next)
    group.write("PUT /pay-runs/:id", record)
  })
}

// Each settled month, with its products.
type Settled = Map<YearMonth, List<Text>>

spec fn lists_settled(settled: Settled, state: State) -> Bool {
  (every month: YearMonth {
    settled.has(month) == (state.months.row(month)?.phase is some(:settled))
  }) and every month, products in settled { products == state.products(month) }
}

fn settled_months(state: State) -> Settled {
  claim lists_settled(result, state)

  months = state.months.all().keys()
  var settled = Settled()
  for done, month in months {
    invariant every each: YearMonth {
      settled.has(each) == (months[..done].has(each) and state.is_settled(each))
    }

    if state.is_settled(month) { settled[month] = state.products(month) }
  }

  settled
}

// Someone's bonus for each settled month whose plan has them, with its adjustments so far.
fn bonuses(state: State, settled: Settled, name: Str) -> ByMonth {
  proved require lists_settled(settled, state)

  claim if succeeds {
    every month: YearMonth { cents_in(result, month) == state.cents_settled(month, name) }
  }

  var earned = ByMonth()
  for month, products in settled {
    invariant every each: YearMonth {
      cents_in(earned, each) == if _rest.has(each) { 0 } else { state.cents_settled(each, name) }
    }

    if not state.seats.has((month, name)) { continue }
    earned[month] = access.unsealed_sheet(state, month, name).pay(state, products).bonus
  }

  earned
}

// What a run goes by, which is the same for everyone. `covered` has the months of earlier runs.
data Terms { settled: Settled, covered: List<YearMonth>, protect_percent: Percent }

fn next_terms(state: State, protect_percent: Percent) -> Terms {
  covered = state.pay_runs.get(state.pay_runs.size())?.months else []
  Terms { settled: settled_months(state), covered, protect_percent }
}

// Someone's part in the next run, and their ledger as that would leave it. The run that's shown and
// the one that's recorded both come from this.
fn next_payslip(state: State, file: PayFile, terms: Terms) -> (Payslip, Ledger) {
  proved require lists_settled(terms.settled, state)

  var ledger = file.ledger(state)
  slip = ledger.pay(bonuses(state, terms.settled, file.name), terms.covered, terms.protect_percent)
  (slip, ledger)
}

// One month's payroll always fits in a Money, but five of the largest don't.
fn total_paid(people: Map<Text, Payslip>) -> Money {
  claim if succeeds { result.units == people.values().sum(slip => slip.paid.units) }

  var total: Money = 0
  for slip in people.values() {
    total = total.checked_add(slip.paid)
      else fail error.conflict("The run's total is too large to record.", code: "total_too_large")
  }

  total
}

data Trial is http.Query { protect_percent: Percent = 0 }
data NextRun is Json { protect_percent: Percent, total: Money, people: Map<Text, Payslip> }

fn show_next(manager: Staff<Text>, request: Request, trial: Trial) -> Response {
  access.read_for(http.caller_of_staff(manager), request, state => {
    http.json_of(200, next_run(state, manager, trial.protect_percent))
  })
}

fn next_run(state: State, manager: Staff<Text>, protect_percent: Percent) -> NextRun {
  terms = next_terms(state, protect_percent)
  var people = Map<Text, Payslip>()
  for file in access.all_pay_files(state, manager) {
    (slip, _) = next_payslip(state, file, terms)
    if not slip.is_blank() { people[file.name] = slip }
  }

  NextRun { protect_percent, total: total_paid(people), people }
}

type Total = Money where it >= 0
data Approval is Json { total: Total, protect_percent: Percent = 0 }

fn record(manager: Staff<Text>, request: Request, id: Slug, approval: Approval) -> Response {
  database.write(request, manager, (state, tx) => {
    if state.pay_runs.find(it => it.id, id) is some((number, known)) {
      if known.total != approval.total or known.protect_percent != approval.protect_percent {
        fail clash("id", "belongs to a different run", "id_reused")
      }

      return http.json_of(200, full_view(state, manager, number, known))
    }

    number = state.pay_runs.size() + 1
    if state.pay_runs.has(number) { panic("runs are numbered from 1, with no gaps") }

    terms = next_terms(state, approval.protect_percent)
    people = pay_everyone(edit state, manager, number, terms)
    total = total_paid(people)
    if total != approval.total {
      fail clash("total", "isn't what the run would pay now", "total_changed")
    }

    recorder = tx.members.get(tx.user_id) else panic("an account is never removed")
    run = PayRun {
      id,
      at: tx.now,
      by: recorder.name,
      protect_percent: terms.protect_percent,
      total,
      months: terms.settled.keys(),
    }

    state.pay_runs.insert(number, run)
    http.json_of(201, view(run, people))
  })
}

// Returns the payslips of those whom the run lists.
fn pay_everyone(
  edit state: State,
  manager: Staff<Text>,
  number: Int,
  terms: Terms,
) -> Map<Text, Payslip> {
  proved require lists_settled(terms.settled, state)

  claim invariants.only_paid(old state, state, number, terms.protect_percent)
  claim if succeeds { invariants.everyone_is_paid_up(state) }

  claim if invariants.ledgers_match_payments(old state) { invariants.ledgers_match_payments(state) }

  files = access.all_pay_files(state, manager)
  var people = Map<Text, Payslip>()
  for done, file in files {
    invariant every each in files[..done] { invariants.is_paid_up(state, each.name) }

    slip = pay(edit state, file, number, terms)
    if not slip.is_blank() { people[file.name] = slip }
  }

  people
}

// This saves nothing if their payslip is blank.
fn pay(edit state: State, file: PayFile, number: Int, terms: Terms) -> Payslip {
  proved require lists_settled(terms.settled, state)

  claim invariants.only_paid(old state, state, number, terms.protect_percent)
  claim if succeeds { invariants.is_paid_up(state, file.name) }
  claim state.ledgers.differs_only_at((old state).ledgers, file.name)
  claim if invariants.ledgers_match_payments(old state) { invariants.ledgers_match_payments(state) }

  (slip, ledger) = next_payslip(state, file, terms)
  if not slip.is_blank() {
    payment = Payment { salesperson: file.name, slip }
    state.payments.insert((number, file.name), Private(file.member(), payment))
    state.ledgers.put(file.name, Private(file.member(), ledger))
  }

  slip
}

data RunView is Json {
  id: Text,
  at: Moment,
  by: Text,
  protect_percent: Percent,
  total: Money,
  people: Map<Text, Payslip>?,  // The list of runs leaves this out.
}

fn view(run: PayRun, take people: Map<Text, Payslip>?) -> RunView {
  PayRun { id, at, by, protect_percent, total, .. } = run
  RunView { id, at, by, protect_percent, total, people }
}

fn full_view(state: State, manager: Staff<Text>, number: Int, run: PayRun) -> RunView {
  var people = Map<Text, Payslip>()
  for file in access.all_pay_files(state, manager) {
    people[file.name] = file.payslip(state, number) else continue
  }

  view(run, people)
}

fn show_run(manager: Staff<Text>, request: Request, id: Slug) -> Response {
  access.read_for(http.caller_of_staff(manager), request, state => {
    (number, run) = error.found(state.pay_runs.find(it => it.id, id))
    http.json_of(200, full_view(state, manager, number, run))
  })
}

data Runs is Json { runs: List<RunView> }

fn list_runs(manager: Staff<Text>, request: Request) -> Runs {
  access.read_for(http.caller_of_staff(manager), request, state => {
    Runs { runs: state.pay_runs.all().values().map(run => view(run, none)) }
  })
}

data OwnRun { id: Text, at: Moment, slip: format.Flat<Payslip> }
data PayPage is Json { balance: Money, runs: List<OwnRun> }

fn show_pay(by: MaybeStaff<Text>, request: Request, name: Str) -> PayPage {
  salesperson = accounts.find_salesperson(database.members(), name)
  access.read_for(by.caller, request, state => {
    pay_page(state, access.pay_file_for(by, error.found(salesperson)))
  })
}

fn pay_page(state: State, file: PayFile) -> PayPage {
  var runs = List<OwnRun>()
  for (number, run) in state.pay_runs.all().to_list() {
    slip = file.payslip(state, number) else continue
    runs.push(OwnRun { id: run.id, at: run.at, slip: format.Flat(slip) })
  }

  earned = bonuses(state, settled_months(state), file.name).values().sum()
  PayPage { balance: earned - file.ledger(state).paid, runs }
}
