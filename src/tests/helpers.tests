// What the tests of the server share. Each test runs the real server beside an empty database, on a
// simulated network and clock. A helper that only one subject needs is in that subject's file.
import json
import sql
import tasks
import server/db { Schema }
import server/scenarios { Reply, TestClient, anonymous, as_user, wait }
import server/test_db
import ../database
import ../main

// ## The server

pub fn admin_settings(name: Str = "admin") -> List<Text> {
  ["ADMIN_NAME={name}", "ADMIN_PASSWORD={password_of(name)}"]
}

pub fn with_server(scene: fn()) {
  test_db.run(main.main, database.Migrations.steps, settings: admin_settings(), scene)
}

// ## Accounts

pub fn password_of(name: Str) -> Text { "the password of {name}" }

pub fn credentials(name: Str) -> Text {
  json.object().put("name", name).put("password", password_of(name)).finish()
}

pub fn log_in(name: Str) -> TestClient {
  as_user(name).with_login(anonymous().post("/login", credentials(name)))
}

pub fn new_engineer(name: Str) -> TestClient {
  expect log_in("admin").post("/engineers", credentials(name)).status() == 201
  log_in(name)
}

pub fn change_password(engineer: TestClient, name: Str) -> Reply {
  change =
    json.object().put("old_password", password_of(name)).put("new_password", "a better secret")
  engineer.post("/password", change.finish())
}

pub fn id_of(admin: TestClient, name: Str) -> Text {
  listed = admin.get("/engineers")
  index = List
      .filled_by(listed.int_at("items.size"), i => listed.text_at("items.{i}.name"))
      .find(name)
    else panic("that engineer was added")
  listed.text_at("items.{index}.id")
}

pub fn disable(admin: TestClient, name: Str) -> Reply {
  admin.post("/engineers/{id_of(admin, name)}/disable", "")
}

// The accounts that make keys in generated tests.
pub type Maker = ann | admin

// ## Models and gain sets

pub fn add_model(client: TestClient, name: Str) -> Reply {
  client.post("/models", json.object().put("name", name).finish())
}

// Returns an engineer, who has added the models mx and vx.
pub fn engineer_with_models() -> TestClient {
  ann = new_engineer("ann")
  for name in ["mx", "vx"] { expect add_model(ann, name).status() == 201 }
  ann
}

// Returns an engineer, who has published a set for each of mx and vx.
pub fn engineer_with_sets() -> TestClient {
  ann = engineer_with_models()
  for model in ["mx", "vx"] { expect publish(ann, model).status() == 201 }
  ann
}

// The same two, for generated tests.
pub type ModelName = mx | vx

// The body of an upload in Q15. The gains are JSON, so they can be numbers or strings.
pub fn proposal(
  kp: Str = "0.25",
  ki: Str = "0.5",
  max_error: Int = 2_048,
  steps: Int = 63,
) -> Text {
  format = `{"word_bits":16,"fraction_bits":15}`
  "\{\"format\":{format},\"kp\":{kp},\"ki\":{ki},\"max_error\":{max_error},\"steps\":{steps}}"
}

// The body of an upload with `trial`, whose value is JSON.
pub fn with_trial(trial: Str, body: Str = proposal()) -> Text { "\{\"trial\":{trial},{body[1..]}" }

pub fn publish(client: TestClient, model: Str, body: Str = proposal()) -> Reply {
  client.post("/models/{model}/gain-sets", body)
}

pub fn publish_trial(engineer: TestClient, model: Str) -> Reply {
  publish(engineer, model, with_trial("true"))
}

pub fn release(engineer: TestClient, model: Str, version: Int) -> Reply {
  engineer.post("/models/{model}/gain-sets/{version}/release", "")
}

pub fn withdraw(engineer: TestClient, model: Str, version: Int, reason: Str = "rings") -> Reply {
  body = json.object().put("reason", reason).finish()
  engineer.post("/models/{model}/gain-sets/{version}/withdraw", body)
}

// Oldest first.
pub fn stages_of(engineer: TestClient, model: Str) -> List<Text> {
  listed = engineer.get("/models/{model}/gain-sets")
  List.filled_by(listed.int_at("items.size"), i => listed.text_at("items.{i}.stage")).reversed()
}

// ## Drives

pub fn register(engineer: TestClient, model: Str, serial: Str) -> Reply {
  engineer.post("/models/{model}/drives", json.object().put("serial", serial).finish())
}

pub fn ask_for_key(engineer: TestClient, id: Int, name: Str = "ann") -> Reply {
  engineer.post("/drives/{id}/key", json.object().put("password", password_of(name)).finish())
}

pub fn with_key(reply: Reply) -> TestClient {
  as_user("drive").with_header("authorization", "Bearer {reply.text_at("key")}")
}

// Returns the new drive's id, and a client that has its key.
pub fn new_drive(ann: TestClient, model: Str, serial: Str = "SN 1") -> (Int, TestClient) {
  id = register(ann, model, serial).int_at("id")
  (id, with_key(ask_for_key(ann, id)))
}

pub fn new_bench_drive(ann: TestClient, model: Str, serial: Str = "bench") -> TestClient {
  (id, drive) = new_drive(ann, model, serial)
  expect set_bench(ann, id, true).status() == 200
  drive
}

pub fn set_bench(engineer: TestClient, id: Int, bench: Bool) -> Reply {
  engineer.post("/drives/{id}/bench", json.object().put("bench", bench).finish())
}

pub fn hold(engineer: TestClient, id: Int, version: Int?) -> Reply {
  engineer.post("/drives/{id}/hold", "\{\"version\":{json.encode(version)}}")
}

pub fn revoke(engineer: TestClient, id: Int) -> Reply { engineer.post("/drives/{id}/revoke", "") }

pub fn behind(engineer: TestClient, model: Str = "mx") -> List<Int> {
  ids_in(engineer.get("/models/{model}/drives?behind=true"))
}

// ## Fetching

// The version that a drive gets, or none for a 404.
pub fn fetch(drive: TestClient) -> Int? {
  reply = drive.get("/gains")
  if reply.status() == 404 { none } else { reply.int_at("version") }
}

pub const no_set_for_it: Str = "this drive's model has no gain set that it may be sent"

pub const no_set_for_its_hold: Str =
  "this drive is held at a version that's withdrawn or isn't released"

pub fn is_refused(drive: TestClient, why: Str) -> Bool {
  reply = drive.get("/gains")
  reply.status() == 404 and reply.text_at("error") == why
}

const fields_for_drives: [Str] = [
  "model", "version", "format", "kp", "ki", "kp_raw", "ki_raw", "max_error", "steps",
  "published_by", "published_at",
]

// The whole body that a drive gets for the version that an engineer was shown.
pub fn as_fetched(shown: Reply) -> Text {
  "\{{fields_for_drives.map(name => "\"{name}\":{shown.json_at(name)}").join(",")}}"
}

// The `fetched_version` and `fetched_at` of mx's first drive.
pub fn last_fetch(engineer: TestClient) -> (Int?, Moment?) {
  listed = engineer.get("/models/mx/drives")
  version = json.decode<Int?>(listed.json_at("items.0.fetched_version"))
  (version, json.decode<Moment?>(listed.json_at("items.0.fetched_at")))
}

// ## Reading replies

pub fn is_bad(reply: Reply, field: Str) -> Bool {
  reply.status() == 400 and reply.text_at("field") == field
}

pub fn is_conflict(reply: Reply, code: Str) -> Bool {
  reply.status() == 409 and reply.text_at("code") == code
}

pub fn is_taken(reply: Reply) -> Bool { is_conflict(reply, "serial_taken") }

pub fn are_null(reply: Reply, fields: [Str]) -> Bool {
  fields.all(field => reply.json_at(field) == "null")
}

pub const release_fields: [Str] = ["released_by", "released_at"]
pub const withdrawal_fields: [Str] = ["withdrawn_by", "withdrawn_at", "withdrawn_reason"]

pub fn is_released_at_once(shown: Reply) -> Bool {
  shown.text_at("stage") == "released"
    and shown.text_at("released_by") == shown.text_at("published_by")
    and shown.text_at("released_at") == shown.text_at("published_at")
    and are_null(shown, withdrawal_fields)
}

pub fn ids_in(page: Reply) -> List<Int> {
  List.filled_by(page.int_at("items.size"), i => page.int_at("items.{i}.id"))
}

// A drive's `held_version`, `due_version` and `fetched_version`. `at` is where it is in a list.
pub fn standing(shown: Reply, at: Str = "") -> Text {
  ["held", "due", "fetched"].map(kind => shown.json_at("{at}{kind}_version")).join(" ")
}

// `at` is where the drive is in a list, as in "items.0.".
pub fn shows_no_key(reply: Reply, at: Str = "") -> Bool {
  reply.json_at("{at}key_made_by") == "null" and reply.json_at("{at}key_made_at") == "null"
}

// Whether a reply shows a drive of mx just as the list now does.
pub fn is_as_listed(engineer: TestClient, shown: Reply) -> Bool {
  listed = engineer.get("/models/mx/drives")
  ids_in(listed).find(shown.int_at("id")) is some(i) and listed.json_at("items.{i}") == shown.body
}

// ## The database

// Sends a statement straight to the database, as a faulty route or another program might.
pub fn run_sql(statement: sql.Statement) {
  with db.Pool = db.new_pool(), db.Db = test_db.of_scene() { _ = db.execute(statement) }
}

const between_names = ascii_set_where(c => not (c is 'a'..='z' | '_'))

// Whether the database refuses a statement by the rule that has just this name.
pub fn breaks(rule: Str, statement: sql.Statement) -> Bool {
  run_sql(statement) catch e {
    return e.operator_message().split_in(between_names).has(rule)
  }

  false
}

// Stores mx's version 1 again, with these values. The defaults are those of `proposal()`.
pub fn copy_of_first_set(
  version: Int,
  model: Str = "mx",
  kp_raw: Int = 8_192,
  steps: Int = 63,
) -> sql.Statement {
  """
    insert into gain_set
    select {model}, {version}, word_bits, fraction_bits, {kp_raw}, ki_raw, max_error, {steps}, published_by
    from gain_set where model = 'mx' and version = 1
    """
}

pub fn is_in_service(model: Str, serial: Str) -> Bool {
  rows = test_db.rows("select model, serial from drive where revoked_at is null")
  rows.any(row => row[0] == model and row[1] == serial)
}

// ## Requests in line for a lock

// Sends each request once those before it are waiting for the drive's row, and then lets them go.
pub fn in_line(id: Int, count: Int, send: concurrent fn(Int) -> Reply) -> List<Reply> {
  in_line_behind("select id from drive where id = {id} for update", count, send)
}

// The same, for whatever a statement locks. It's committed once they're all waiting.
pub fn in_line_behind(
  locking: sql.Statement,
  count: Int,
  send: concurrent fn(Int) -> Reply,
) -> List<Reply> {
  replies = tasks.map_index(count + 1, i => {
    wait(1s * i)
    if i > 0 { return some(send(i - 1)) }
    lock_until_waited_for(locking, count)
    none
  })

  replies.filter_map(reply => reply)
}

fn lock_until_waited_for(locking: sql.Statement, count: Int) {
  var opened = test_db.of_scene()
  opened.idle_transaction_timeout = none
  with db.Pool = db.new_pool(), db.Db = opened {
    db.transaction_no_retry(tx => {
      _ = tx.execute_and_count(locking)
      wait(500ms)
      for waiting in 1..=count {
        wait(1s)
        expect count_waiting() == waiting
      }
    })
  }
}

fn count_waiting() -> Int {
  test_db.rows("""
    select pid from pg_stat_activity where datname = current_database() and wait_event_type = 'Lock'
    """).size
}
