// These tests run the real server beside an empty database, on a simulated network and clock.
import json
import keys { FakeKeys }
import server/db { Schema }
import server/scenarios { Reply, TestClient, anonymous, as_user, wait }
import server/test_db

with scenarios

// The test database accepts any client, so its password is empty.
with Keys, KeyChecks = FakeKeys.with_keys([("DATABASE_URL", "".bytes)])

fn with_server(scene: fn()) {
  settings = ["ADMIN_NAME=admin", "ADMIN_PASSWORD={password_of("admin")}"]
  test_db.run(main, database.Migrations.steps, settings: settings, scene)
}

// ## Engineers

fn password_of(name: Str) -> Text { "the password of {name}" }

fn credentials(name: Str) -> Text {
  json.object().put("name", name).put("password", password_of(name)).finish()
}

fn log_in(name: Str) -> TestClient {
  as_user(name).with_login(anonymous().post("/login", credentials(name)))
}

fn new_engineer(name: Str) -> TestClient {
  expect log_in("admin").post("/engineers", credentials(name)).status() == 201
  log_in(name)
}

test "only an admin adds engineers, and a disabled one is shut out" {
  with_server(() => {
    (admin, ann) = (log_in("admin"), new_engineer("ann"))
    expect anonymous().post("/engineers", credentials("bob")).status() == 401
    expect ann.post("/engineers", credentials("bob")).status() == 403
    expect ann.get("/engineers").status() == 403

    listed = admin.get("/engineers")
    expect listed.text_at("items.1.name") == "ann"
    expect ann.post("/engineers/{listed.text_at("items.0.id")}/disable", "").status() == 403
    expect admin.post("/engineers/{listed.text_at("items.1.id")}/disable", "").status() == 204
    expect add_model(ann, "mx").status() == 401
    expect anonymous().post("/login", credentials("ann")).status() == 403
  })
}

test "a session ends at a logout, at a new password, and after 12 hours" {
  with_server(() => {
    (first, second, third) = (new_engineer("ann"), log_in("ann"), log_in("ann"))
    expect first.post("/logout", "").status() == 204
    expect add_model(first, "a").status() == 401

    change = `{"old_password":"the password of ann","new_password":"only ann knows this"}`
    renewed = as_user("ann").with_login(second.post("/password", change))
    expect add_model(third, "a").status() == 401
    expect anonymous().post("/login", credentials("ann")).status() == 401
    expect add_model(renewed, "a").status() == 201

    wait(12h + 1s)
    expect add_model(renewed, "b").status() == 401
  })
}

// ## Models

fn add_model(client: TestClient, name: Str) -> Reply {
  client.post("/models", json.object().put("name", name).finish())
}

test "a model's name fits in a path, and is unique whatever its case" {
  with_server(() => {
    admin = log_in("admin")
    expect add_model(anonymous(), "MX-200").status() == 401
    expect add_model(admin, "MX-200").text_at("name") == "MX-200"
    expect add_model(admin, "mx-200").text_at("code") == "name_taken"
    expect add_model(admin, "m".repeat(100)).status() == 201
    for name in ["", "..", "a/b", "a b", "é"] { expect add_model(admin, name).status() == 400 }
    expect add_model(admin, "m".repeat(101)).status() == 400
  })
}
