// Accounts. Nobody joins by themselves: a manager invites them, and they choose a password.
import error
import json { Json }
import settings
import server/account { Password }
import server/auth
import server/http { Anyone, NoLimit, Request, Response, SignedIn, Staff }
import server/members { Member, Members }
import server/password_reset
import server/rules
import server/verbs { Verbs }
import ./access
import ./slug { Slug }
import ./state { database, manager_role }

pub fn add_routes(edit router: http.Router<Text>) {
  router.write("POST /logout", log_out)
  router.write("POST /people", invite)
  router.write("POST /people/:name/reset", reset)
  router.write("DELETE /people/:name", lock_out)

  // These hash a password, so they get a longer time limit.
  router.with(members.slow, group => {
    group.write("POST /join", join)
    group.write("POST /login", log_in)
    group.write("POST /password", change_password)
  })
}

// Everyone who isn't a manager is a salesperson.
pub fn find_salesperson(people: Members, name: Str) -> Member? {
  member = try people.by_name(name)
  if member.role < manager_role { member } else { none }
}

fn find_manager(people: Members, name: Str) -> Member? {
  member = try people.by_name(name)
  if member.role >= manager_role { member } else { none }
}

data Invitation is Json { name: Slug }

fn invite(manager: Staff<Text>, request: Request, invitation: Invitation) -> Response {
  code = auth.new_token()
  database.write(request, manager, (_, tx) => {
    // This refuses a name that's taken. By itself, `invite_by_hand` would give out a code for a
    // namesake's account, if that had no password.
    hired = members.add_account(edit tx, invitation.name, members.no_password(), database)
    permission = members.as_staff(manager)
    _ = password_reset.invite_by_hand(edit tx, hired.name, code, permission, database)
    tx.mark_response_secret()
    http.json_with_token(201, "code", code)
  })
}

// Ends someone's password and sessions, lifts any lock-out, and invites them again. That's the cure
// for a forgotten password or a lost code, since the service sends no mail.
fn reset(manager: Staff<Text>, request: Request, name: Str) -> Response {
  code = auth.new_token()
  database.write(request, manager, (state, tx) => {
    permission = members.as_staff(manager)
    known = error.found(find_salesperson(tx.members, name))
    access.hide_seals(edit state, known.name)

    // A repeat of the request that sealed them would confirm a guess at the targets.
    while tx.remove_idempotency_keys(known.id) {}

    members.set_password(edit tx, known.id, members.no_password(), permission, database)
    members.enable(edit tx, known.id, permission, database)
    _ = password_reset.invite_by_hand(edit tx, known.name, code, permission, database)
    tx.mark_response_secret()
    http.json_with_token(201, "code", code)
  })
}

// Their targets and bonuses stay, since they may still be owed money.
fn lock_out(manager: Staff<Text>, request: Request, name: Str) -> Response {
  database.write(request, manager, (_, tx) => {
    leaver = error.found(find_salesperson(tx.members, name))
    members.disable(edit tx, leaver.id, members.as_staff(manager), database)
    http.empty(204)
  })
}

// For whoever starts the service. It can't be undone, since a manager's permission doesn't cover
// another manager's account.
pub fn lock_out_manager(name: Str) {
  database.change(rules.no_caller(), (_, tx) => {
    leaver = find_manager(tx.members, name)
      else fail settings.invalid("LOCK_OUT_MANAGER", "{name} isn't a manager's name")
    if leaver.disabled { return }

    tx.allow_when_full()
    permission = members.allowed_by_app()
    members.disable(edit tx, leaver.id, permission, database)

    // They may have kept or seen anyone's code. Only someone with no password has one, and ending
    // their sessions ends it.
    for member in tx.members.list().items {
      if member.invited {
        members.end_sessions(edit tx, member.id, permission, database)
      }
    }
  })
}

data Joining is Json { code: Text, password: Password }

// The library limits the rate of this and of logging in.
fn join(_: Anyone<NoLimit>, request: Request, joining: Joining) -> Response {
  password_reset.finish(
    request,
    joining.code,
    joining.password,
    database,
    (_, _) => http.empty(204),
  )
}

fn log_in(_: Anyone<NoLimit>, request: Request) -> Response {
  members.log_in_by_name(request, database)
}

data PasswordChange is Json { old_password: Password, password: Password }

// This ends all of the account's tokens, and the library adds a new one to the reply.
fn change_password(caller: SignedIn<Text>, request: Request, change: PasswordChange) -> Response {
  members.new_password(
    request,
    caller,
    change.old_password,
    change.password,
    database,
    (_, member) => member.to_response(),
  )
}

fn log_out(caller: SignedIn<Text>, request: Request) -> Response {
  members.log_out(request, caller, database)
}
