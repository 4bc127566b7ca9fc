// These tests run the real server beside an empty database, on a simulated network and clock.
import json
import keys { FakeKeys }
import server/db { Schema }
import server/scenarios { Reply, TestClient, anonymous, as_user }
import server/test_db

with scenarios

const admin_token: Str = "the admin's token for tests"

// The test database accepts any client, so its password is empty.
with Keys, KeyChecks =
  FakeKeys.with_keys([("DATABASE_URL", "".bytes), ("ADMIN_TOKEN", admin_token.bytes)])

fn with_server(scene: fn()) { test_db.run(main, database.Migrations.steps, scene) }

fn admin() -> TestClient {
  as_user("admin").with_header("authorization", "Bearer {admin_token}")
}

// ## Models

fn add_model(client: TestClient, name: Str) -> Reply {
  client.post("/models", json.object().put("name", name).finish())
}

test "a model's name fits in a path, and is unique whatever its case" {
  with_server(() => {
    expect add_model(anonymous(), "MX-200").status() == 401
    expect add_model(admin(), "MX-200").text_at("name") == "MX-200"
    expect add_model(admin(), "mx-200").text_at("code") == "name_taken"
    expect add_model(admin(), "m".repeat(100)).status() == 201
    for name in ["", "..", "a/b", "a b", "é"] { expect add_model(admin(), name).status() == 400 }
    expect add_model(admin(), "m".repeat(101)).status() == 400
  })
}
