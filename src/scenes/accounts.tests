// Invitations, resets, lock-outs and passwords.
import json
import tasks
import server/scenarios {
  anonymous, as_user, power_loss, Reply, run_command, send_sigterm, TestClient,
}
import ./company_model { Person }
import ./helpers {
  april, change_password, hire, invite, is_conflict, is_forbidden, join, log_in, march, own_pay,
  reset, restart, sale, seal, sell, statement, take_over, try_to_invite, try_to_log_in,
  try_to_reset, with_closed_month, with_march, with_new_password, with_past_month, with_server,
}

with scenarios

// -- Salespeople --

test "an invitation works once, and only a manager makes one" {
  with_server(() => {
    meg = log_in("meg")
    code = invite(meg, "ann")
    expect join(code, "ann password").status() == 204
    expect join(code, "a thief's password").status() == 403
    expect log_in("ann").post("/people", `{"name":"bo"}`).status() == 403
    expect meg.post("/people", `{"name":"meg"}`).status() == 409
  })
}

test "locking someone out ends a code that they haven't used" {
  with_server(() => {
    meg = log_in("meg")
    _ = hire(meg, "ann")
    codes = [reset(meg, "ann"), invite(meg, "bo")]
    for name in ["ann", "bo"] { expect meg.delete("/people/{name}").status() == 204 }
    for code in codes { expect join(code, "a new password").status() == 403 }
  })
}

test "a new hire with a taken name doesn't get the other's account" {
  with_server(() => {
    meg = log_in("meg")
    ann = hire(meg, "ann")
    expect meg.post("/people", `{"name":"Ann"}`).status() == 409
    expect ann.post("/logout", "").status() == 204
  })
}

test "a name is taken even while its owner has yet to use their code" {
  with_server(() => {
    meg = log_in("meg")
    _ = hire(meg, "ann")
    codes = [reset(meg, "ann"), invite(meg, "bo")]
    for name in ["ann", "Bo"] { expect try_to_invite(meg, name).status() == 409 }
    for code in codes { expect join(code, "a new password").status() == 204 }
  })
}

test "a leaver is locked out until their account is reset" {
  with_server(() => {
    meg = log_in("meg")
    ann = hire(meg, "ann")
    expect meg.delete("/people/ann").status() == 204
    expect ann.post("/logout", "").status() == 401
    expect anonymous().post("/login", "name=ann&password=ann+password", :form).status() == 403
    expect join(reset(meg, "ann"), "ann password").status() == 204
    expect log_in("ann").post("/logout", "").status() == 204
    expect meg.delete("/people/meg").status() == 404
  })
}

// Names that differ only in case are the same name.
table Name    | typed: Str | account: Str {
  ann         | "ann"      | "ann"
  capital_ann | "Ann"      | "ann"
  bo          | "bo"       | "bo"
}

type AccountAction = invite | join | reset | lock_out

test "whatever has happened to an account, only a reset gives out another code for it" (
  steps: [(AccountAction, Name); 16],
) {
  with_server(() => {
    meg = log_in("meg")
    var accounts = Set<Text>(), unused_codes = Map<Text, Text>()
    for (action, name) in steps {
      exists = accounts.has(name.account)
      match action {
        :invite if exists => expect is_conflict(try_to_invite(meg, name.typed), "taken")
        :invite => {
          unused_codes[name.account] = invite(meg, name.typed)
          accounts.add(name.account)
        }
        :join => if unused_codes.swap_remove(name.account) is some(code) {
          expect join(code, "a new password").status() == 204
        }
        :reset => {
          reply = try_to_reset(meg, name.typed)
          expect reply.status() == if exists { 201 } else { 404 }
          if exists { unused_codes[name.account] = reply.text_at("code") }
        }
        :lock_out => {
          expect meg.delete("/people/{name.typed}").status() == if exists { 204 } else { 404 }
          _ = unused_codes.swap_remove(name.account)
        }
      }
    }
  })
}

test "of two hires with one name at once, one gets the account" {
  with_server(() => {
    meg = log_in("meg")
    replies = simulate(only: [], () => tasks.map_index(2, _ => try_to_invite(meg, "ann")))
    expect replies.map(reply => reply.status()).sorted() == [201, 409]
  })
}

// -- Locking out a manager --

fn is_locked_out(name: Str) -> Bool { is_forbidden(try_to_log_in(name), "shut_out") }

fn is_ended(code: Str) -> Bool { is_forbidden(join(code, "a thief's password"), "bad_code") }

// Stops the server, and starts it again after a start that's refused.
fn restart_after_refusal() {
  send_sigterm()
  expect run_command("LOCK_OUT_MANAGER=nobody").exit_code == 2
  restart()
}

test "one start adds a manager and locks out another, whose work stays" {
  with_closed_month(team => {
    meg = team.meg.with_header("idempotency-key", "first")
    expect sell(meg, [sale("s1", 300)]).status() == 200
    restart(adding: "max", locking_out: "Meg")

    expect team.meg.get("/months/{april}/payroll").status() == 401
    expect sell(team.meg, [sale("s2", 1)]).status() == 401
    expect sell(meg, [sale("s1", 300)]).status() == 401
    expect is_locked_out("meg")

    other = log_in("max")
    expect other.get("/months/{april}/payroll").json_at("people.ann.bonus") == "300.00"
    expect statement(team.ann, april).status() == 200
    expect try_to_reset(other, "meg").status() == 404
    expect is_conflict(try_to_invite(other, "meg"), "taken")
    expect other.delete("/people/max").status() == 404
  })
}

test "a manager stays locked out through every later start" {
  (adding, locking_out) = (each("", "meg", "MEG"), each("", "meg"))
  with_server(() => {
    meg = log_in("meg")
    restart(adding: "max", locking_out: "meg")
    power_loss()
    restart(adding, locking_out)
    expect try_to_invite(meg, "ann").status() == 401
    expect is_locked_out("meg") and try_to_log_in("MEG").status() != 200
    expect try_to_invite(log_in("max"), "ann").status() == 201
  })
}

test "a start that's to lock out someone who isn't a manager fails, and changes nothing" {
  name = each("ann", "nobody", "max")
  with_server(() => {
    _ = hire(log_in("meg"), "ann")
    send_sigterm()
    adding = "MANAGER_NAME=max MANAGER_PASSWORD='max password'"
    refused = run_command("{adding} LOCK_OUT_MANAGER={name}")
    expect refused.exit_code == 2 and refused.stdout == ""
    expect refused.stderr.contains("LOCK_OUT_MANAGER") and refused.stderr.contains(name)

    restart()
    expect ["ann", "meg", "max"].map(who => try_to_log_in(who).status()) == [200, 200, 401]
  })
}

test "the start that first locks out a manager ends every unused code" {
  with_server(() => {
    restart(adding: "max")
    (meg, other) = (log_in("meg"), log_in("max"))
    ann = hire(meg, "ann")
    _ = hire(meg, "bo")
    codes = [reset(meg, "bo"), invite(meg, "cy"), invite(other, "dee")]
    restart(locking_out: "meg")
    for code in codes { expect is_ended(code) }
    for client in [ann, log_in("ann")] { expect own_pay(client).status() == 200 }

    for_cy = reset(other, "cy")
    restart(locking_out: "meg")
    restart_after_refusal()
    expect join(for_cy, "cy password").status() == 204
  })
}

test "whatever fails, a manager is never locked out while an earlier code works" {
  set_time_limit(120s)
  with_server(() => {
    code = invite(log_in("meg"), "ann")
    simulate(() => restart(locking_out: "meg"))
    restart()
    expect is_locked_out("meg") == is_ended(code)
  })
}

// -- Changing a password --

fn log_in_with(name: Str, password: Str) -> Reply {
  anonymous().post("/login", json.object().put("name", name).put("password", password).finish())
}

test "changing a password shuts out a manager who knew it, and isn't a reset" {
  with_march(team => {
    kept_by_meg = take_over(team.meg, "ann")
    ann = log_in("ann")
    expect seal(ann, march, soap: 300).status() == 201
    targets = "/months/{march}/people/ann/targets"
    wrong = change_password(ann, "a wrong password", "a new password")
    expect is_forbidden(wrong, "bad_password")
    expect change_password(ann, "ann password", "short").status() == 400
    for token in [kept_by_meg, ann, log_in("ann")] { expect token.get(targets).status() == 200 }

    renewed = with_new_password(ann)
    for is_restarted in [false, true] {
      if is_restarted { restart() }
      for token in [kept_by_meg, ann] { expect token.get(targets).status() == 401 }
      expect try_to_log_in("ann").status() == 401
      expect renewed.get(targets).int_at("targets.soap") == 300
    }

    expect is_conflict(
      with_new_password(take_over(team.meg, "ann")).get(targets),
      "hidden_by_reset",
    )
  })
}

test "a manager's new password outlasts a start with her old one" {
  with_server(() => {
    meg = with_new_password(log_in("meg"))
    restart(adding: "meg")
    expect try_to_log_in("meg").status() == 401
    expect log_in_with("meg", "a new password").status() == 200
    expect try_to_invite(meg, "ann").status() == 201
    expect change_password(anonymous(), "a new password", "meg password").status() == 401
  })
}

test "changing a password refuses just the passwords that joining does" {
  password = each("", "7 chars", "8 chars!", "password", "annabelle", "é".repeat(2_049))
  with_server(() => {
    meg = log_in("meg")
    code = invite(meg, "annabelle")
    joined = join(code, password)
    ann = take_over(meg, "annabelle")
    changed = change_password(ann, "annabelle password", password)
    is_refused = joined.status() == 400
    expect (joined.status(), changed.status()) == if is_refused { (400, 400) } else { (204, 200) }
    expect own_pay(ann).status() == if is_refused { 200 } else { 401 }
    expect try_to_log_in("annabelle").status() == if is_refused { 200 } else { 401 }
  })
}

test "a new password that's too short is refused before a wrong old one" {
  with_past_month(team => {
    expect change_password(team.ann, "a wrong password", "short").status() == 400
  })
}

test "changing a password to the same one only ends the earlier tokens" {
  with_past_month(team => {
    changed = change_password(team.ann, "ann password", "ann password")
    expect changed.status() == 200
    expect own_pay(team.ann).status() == 401
    expect own_pay(as_user("ann").with_login(changed)).status() == 200
    expect try_to_log_in("ann").status() == 200
  })
}

test "a login that races a change of password leaves no token that works" {
  with_server(() => {
    ann = hire(log_in("meg"), "ann")
    replies = simulate(only: [], () => tasks.map_index(2, i => {
      if i == 0 { change_password(ann, "ann password", "a new one") } else { try_to_log_in("ann") }
    }))

    expect (replies[0].status(), replies[1].status()) is (200, 200 | 401)
    if replies[1].status() == 200 {
      expect own_pay(as_user("ann").with_login(replies[1])).status() == 401
    }
  })
}

test "of two changes of password at once, only one opens the account" {
  with_server(() => {
    tokens = [hire(log_in("meg"), "ann"), log_in("ann")]
    replies = simulate(only: [], () => tasks.map_index(2, i => {
      change_password(tokens[i], "ann password", "new password {i}")
    }))

    expect replies.count(reply => reply.status() == 200) == 1
    for i, reply in replies {
      expect (log_in_with("ann", "new password {i}").status() == 200) == (reply.status() == 200)
    }
  })
}

test "a change of password that races a reset doesn't outlast it" {
  with_server(() => {
    meg = log_in("meg")
    ann = hire(meg, "ann")
    replies = simulate(only: [], () => tasks.map_index(2, i => {
      if i == 0 { return try_to_reset(meg, "ann") }
      change_password(ann, "ann password", "a new password")
    }))

    expect log_in_with("ann", "a new password").status() == 401
    if replies[1].status() == 200 {
      expect own_pay(as_user("ann").with_login(replies[1])).status() == 401
    }

    expect join(replies[0].text_at("code"), "ann password").status() == 204
  })
}

// -- All of those together, against a plain model --

// Meg and Max may be locked out, and Mo never is.
type Manager = meg | max | mo
type Leaver = Manager where it is not :mo

type AccountEvent =
  | new_code(by: Manager, person: Person)
  | joining(Person)
  | new_password(Person)
  | leaving(Person)
  | start(locking_out: Leaver?)
  | refused_start

// What should open each salesperson's account, and what no longer should.
data Keys {
  codes: Map<Person, Text> = Map(),
  tokens: List<TestClient> = [],
  ended_codes: List<Text> = [],
  ended_tokens: List<TestClient> = [],
}

fn Keys.end(edit self, person: Person) {
  if @codes.swap_remove(person) is some(code) { @ended_codes.push(code) }
  @ended_tokens.append(@tokens.filter(token => token.name == person.name))
  @tokens.retain(token => token.name != person.name)
}

fn Keys.expect_just_these(self) {
  for code in @ended_codes { expect is_ended(code) }
  for token in @ended_tokens { expect own_pay(token).status() == 401 }
  for token in @tokens { expect own_pay(token).status() == 200 }
}

test "whatever has happened, an account is opened by just the codes and tokens that should" (
  events: [AccountEvent; 12],
) {
  set_time_limit(120s)
  with_server(() => {
    for name in ["max", "mo"] { restart(adding: name) }
    managers = Manager.all.map(manager => log_in(manager.name))
    var keys = Keys {}, gone = Set<Manager>()
    for at, person in Person.all { keys.codes[person] = invite(managers[at], person.name) }
    for event in events {
      match event {
        :new_code(by, person) => if not gone.has(by) {
          keys.end(person)
          keys.codes[person] = reset(managers[Int(by)], person.name)
        }
        :joining(person) => if keys.codes.get(person) is some(code) {
          expect join(code, "{person.name} password").status() == 204
          keys.end(person)
          keys.tokens.push(log_in(person.name))
        }
        :new_password(person) => if keys.tokens.first_where(it => it.name == person.name)
            is some(token) {
          renewed = with_new_password(token)
          expect try_to_log_in(person.name).status() == 401
          keys.end(person)

          // They change it back, which mustn't revive any token.
          back = change_password(renewed, "a new password", "{person.name} password")
          keys.ended_tokens.push(renewed)
          keys.tokens.extend([as_user(person.name).with_login(back), log_in(person.name)])
        }
        :leaving(person) => {
          expect managers[2].delete("/people/{person.name}").status() == 204
          keys.end(person)
        }
        :start(none) => restart()
        :start(some(manager)) => {
          restart(locking_out: manager.name)
          if not gone.has(manager) {
            keys.ended_codes.append(keys.codes.values())
            keys.codes = Map()
          }

          gone.add(manager)
        }
        :refused_start => restart_after_refusal()
      }

      keys.expect_just_these()
    }

    for _, code in keys.codes { expect join(code, "a new password").status() == 204 }
  })
}
