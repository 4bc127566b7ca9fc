// Engineers' accounts, and the admin that a start adds.
import json
import server/scenarios { anonymous, as_user, start, wait }
import ./helpers {
  add_model, admin_settings, change_password, credentials, disable, is_conflict, log_in,
  new_engineer, password_of, with_server,
}

with helpers

// ## Accounts and sessions

test "only an admin adds engineers, and a disabled one is shut out" {
  with_server(() => {
    (admin, ann) = (log_in("admin"), new_engineer("ann"))
    expect anonymous().post("/engineers", credentials("bob")).status() == 401
    expect ann.post("/engineers", credentials("bob")).status() == 403
    expect ann.get("/engineers").status() == 403

    listed = admin.get("/engineers")
    expect listed.text_at("items.1.name") == "ann"
    expect ann.post("/engineers/{listed.text_at("items.0.id")}/disable", "").status() == 403
    expect admin.post("/engineers/{listed.text_at("items.1.id")}/disable", "").status() == 204
    expect add_model(ann, "mx").status() == 401
    expect anonymous().post("/login", credentials("ann")).status() == 403
  })
}

test "the list shows an engineer as adding them did, and says when they're disabled" {
  with_server(() => {
    admin = log_in("admin")
    added = admin.post("/engineers", credentials("ann"))
    expect admin.get("/engineers").json_at("items.1") == added.body

    _ = disable(admin, "ann")
    expect admin.get("/engineers").json_at("items.1.disabled") == "true"
  })
}

test "a taken name, a weak password and a wrong old password each change nothing" {
  with_server(() => {
    (admin, ann) = (log_in("admin"), new_engineer("ann"))
    expect is_conflict(admin.post("/engineers", credentials("ANN")), "taken")
    weak = admin.post("/engineers", `{"name":"bob","password":"abc"}`)
    expect weak.status() == 400 and weak.text_at("code") == "bad_password"
    expect admin.get("/engineers").int_at("items.size") == 2

    expect change_password(ann, "someone else").status() == 403
    expect ann.get("/models").status() == 200 and log_in("ann").get("/models").status() == 200
  })
}

test "a session ends at a logout, at a new password, and after 12 hours" {
  with_server(() => {
    (first, second, third) = (new_engineer("ann"), log_in("ann"), log_in("ann"))
    expect first.post("/logout", "").status() == 204
    expect add_model(first, "a").status() == 401

    renewed = as_user("ann").with_login(change_password(second, "ann"))
    expect add_model(third, "a").status() == 401
    expect anonymous().post("/login", credentials("ann")).status() == 401
    expect add_model(renewed, "a").status() == 201

    wait(12h + 1s)
    expect add_model(renewed, "b").status() == 401
  })
}

// ## The admin in the settings

// Restarts the server with this name in its ADMIN settings.
fn start_with_admin(name: Str) {
  start(admin_settings(name))
  expect anonymous().get("/healthz").status() == 200
}

fn warns_at_start(name: Str) -> Bool {
  since = scenarios.checkpoint()
  start_with_admin(name)
  since.was_logged("WARNING")
}

test "an admin who has left can be shut out by a new one" {
  with_server(() => {
    leaver = log_in("admin")
    start_with_admin("successor")
    expect disable(log_in("successor"), "admin").status() == 204
    expect add_model(leaver, "mx").status() == 401

    // Their old settings don't let them back in.
    start_with_admin("admin")
    expect anonymous().post("/login", credentials("admin")).status() == 403
  })
}

test "a restart only warns if no working admin has the name" {
  with_server(() => {
    ann = new_engineer("ann")
    expect not warns_at_start("admin")
    expect warns_at_start("ann") and ann.get("/engineers").status() == 403
    for name in ["boss", "boss", "admin"] { expect not warns_at_start(name) }

    boss = log_in("boss")
    expect boss.get("/engineers").int_at("items.size") == 3
    expect disable(boss, "admin").status() == 204
    expect warns_at_start("admin")
    expect anonymous().post("/login", credentials("admin")).status() == 403
  })
}

type AdminName = admin | bea | cy
type Starts = List<AdminName> where it.size <= 4

test "whoever runs the server can shut out every account, and none can stop them" (starts: Starts) {
  set_time_limit(5m)
  with_server(() => {
    var names: List<Text> = ["admin"]
    for admin in starts {
      start_with_admin(admin.name)
      _ = log_in(admin.name)
      names.push_unique(admin.name)
    }

    start_with_admin("operator")
    operator = log_in("operator")
    for name in names { expect disable(log_in(name), "operator").status() == 403 }
    expect disable(operator, "operator").status() == 403

    _ = new_engineer("ann")
    names.push("ann")
    for name in names {
      account = log_in(name)
      expect disable(operator, name).status() == 204
      expect add_model(account, "mx").status() == 401
    }

    expect add_model(operator, "mx").status() == 201
  })
}

// Each is one account's name, however it's typed.
table Account | name: Str         | retyped: Str {
  admin       | "admin"           | "ADMIN"
  ann         | "ann"             | "Ann"
  accented    | "éva"             | "Éva"
  address     | "ops@example.com" | "Ops@Example.com"
}

type AccountStep = start_as(Account) | start_as_retyped(Account) | shut_out(Account)
type AccountSteps = List<AccountStep> where it.size <= 5

fn works_as_admin(name: Str, password: Str) -> Bool {
  login =
    anonymous().post("/login", json.object().put("name", name).put("password", password).finish())
  login.status() == 200 and as_user(name).with_login(login).get("/engineers").status() == 200
}

test "whatever came before, a start warns just when its name doesn't work as an admin's" (
  steps: AccountSteps,
) {
  set_time_limit(5m)
  with_server(() => {
    _ = new_engineer("ann")
    for account in Account.all { start_with_admin(account.name) }
    start_with_admin("operator")
    operator = log_in("operator")
    for step in steps + Account.all.map(account => AccountStep.start_as_retyped(account)) {
      (account, typed) = match step {
        :start_as(named) => (named, named.name)
        :start_as_retyped(named) => (named, named.retyped)
        :shut_out(named) => {
          expect disable(operator, named.name).status() == 204
          continue
        }
      }

      expect warns_at_start(typed) != works_as_admin(typed, password_of(account.name))
    }

    expect operator.get("/engineers").int_at("items.size") == Account.all.size + 1
  })
}
