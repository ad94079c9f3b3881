// A service where salespeople seal their own monthly targets, under a bonus formula that pays most
// for an honest forecast. NOTES.md lists the rules that must always hold.

import cores
import settings
import system
import server/auth
import server/config
import server/http
import server/members
import server/private_rows
import server/saved_state
import ./access
import ./accounts
import ./closing
import ./history
import ./pay_runs
import ./payroll
import ./plans
import ./privacy
import ./sales
import ./shortages
import ./state { database, manager_role }
import ./statements
import ./targets

// A target or a bonus can only be read for its owner until its month is closed. That takes this
// claim and those in privacy.stet. The rules look inside every line, but show nothing. A pay
// file opens only what runs have paid.
claim never uses private_rows.read_as except [
  access.own_sheet,
  access.unsealed_sheet,
  access.pay_file_for,
  access.all_pay_files,
  state.State.rules,
]

// No route can skip the check that its reader is still signed in.
claim never uses saved_state.Database.read except [access.read_for]
claim never uses saved_state.Database.state except [access.read_for]

// Only this permission covers another manager's account, so no route can bring back one who's
// locked out.
claim never uses members.allowed_by_app except [accounts.lock_out_manager]

fn add_routes(edit router: http.Router<Text>) {
  claim never uses accounts.lock_out_manager

  accounts.add_routes(edit router)
  plans.add_routes(edit router)
  targets.add_routes(edit router)
  closing.add_routes(edit router)
  sales.add_routes(edit router)
  shortages.add_routes(edit router)
  statements.add_routes(edit router)
  history.add_routes(edit router)
  payroll.add_routes(edit router)
  pay_runs.add_routes(edit router)
  router.health("/healthz", () => true)
}

fn sign_in(request: http.SignInRequest) -> auth.SignIn<Text> {
  members.identify_caller(request, database.members())
}

fn main() {
  system.private_file_modes()  // so that this machine's other users can't read what it saves
  host = settings.host("HOST") else "127.0.0.1"
  port = settings.port("PORT") else 8080
  leaver = settings.text("LOCK_OUT_MANAGER") else ""
  http_config = http.Config { max_body: 65_536, staff_role: manager_role, logged_params: ["month"] }

  // Check the settings first, since opening the data may upgrade it, and that can't be undone.
  http_config.validate(host)
  with saved_state.Store = database.open() {
    // This comes first, so that a start that's refused for a wrong name adds no manager either.
    if not leaver.is_empty() { accounts.lock_out_manager(leaver) }
    members.add_admin_from_env("MANAGER_NAME", "MANAGER_PASSWORD", database, role: manager_role)
    cores.each(config.core_count(port), _ => {
      http.serve(
        host,
        port,
        http_config,
        sign_in,
        http.coded_errors,
        add_routes,
        store: database.upkeep(),
      )
    })
  }
}
