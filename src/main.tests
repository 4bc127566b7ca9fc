// These tests run the real server beside an empty database, on a simulated network and clock.
import server/access_test { Customer }
import server/request_search
import server/scenarios { Reply, TestClient }
import server/test_db
import ./tests/helpers {
  add_model, are_null, as_fetched, ask_for_key, behind, change_password, credentials,
  engineer_with_models, fetch, hold, id_of, ids_in, is_bad, is_conflict, is_released_at_once,
  log_in, new_drive, new_engineer, proposal, publish, publish_trial, register, release,
  release_fields, revoke, set_bench, standing, with_key, with_server, with_trial, withdraw,
}

with helpers

// ## From the bench to the field, and back

// Model mx, with a drive B for the bench and a drive F for the field.
data Shop { ann: TestClient, b_id: Int, b: TestClient, f_id: Int, f: TestClient }

// Each version has a kp of its own.
fn kp_of(version: Int) -> Text { "{version * 625}e-4" }

fn Shop.upload(self, version: Int, is_trial: Bool) -> Reply {
  body = proposal(kp_of(version))
  reply = publish(@ann, "mx", if is_trial { with_trial("true", body) } else { body })
  expect reply.status() == 201 and reply.int_at("version") == version
  reply
}

// What B and F show in one field.
fn Shop.shown(self, field: Str) -> Text {
  listed = @ann.get("/models/mx/drives")
  "{listed.json_at("items.0.{field}")} {listed.json_at("items.1.{field}")}"
}

fn Shop.release_at_once(self) {
  first = @upload(1, is_trial: false)
  expect is_released_at_once(first)
  expect @shown("bench") == "false false" and @shown("due_version") == "1 1"
  expect @shown("fetched_version") == "null null" and behind(@ann) == [@b_id, @f_id]

  for drive in [@b, @f] { expect drive.get("/gains").body == as_fetched(first) }
  expect @shown("fetched_version") == "1 1" and not @shown("fetched_at").contains("null")
  expect behind(@ann).is_empty()
}

fn Shop.start_a_trial(self) {
  expect is_bad(publish(@ann, "mx", with_trial(`"yes"`)), "trial")
  expect publish(@ann, "mx", with_trial("true", proposal(steps: 64))).status() == 422
  trial = @upload(2, is_trial: true)
  expect trial.text_at("stage") == "trial" and are_null(trial, release_fields)
  expect fetch(@b) == 1 and fetch(@f) == 1

  benched = set_bench(@ann, @b_id, true)
  expect benched.int_at("due_version") == 2 and benched.int_at("fetched_version") == 1
  expect behind(@ann) == [@b_id]
  expect @ann.get("/models/mx/gain-sets/2").status() == 200
  expect is_conflict(release(@ann, "mx", 2), "not_tried")
}

fn Shop.release_a_trial(self) {
  expect fetch(@b) == 2 and fetch(@f) == 1
  _ = @upload(3, is_trial: true)
  expect fetch(@b) == 3
  _ = set_bench(@ann, @b_id, false)
  expect fetch(@b) == 1

  admin = log_in("admin")
  released = release(@ann, "mx", 2)
  expect released.status() == 200 and released.text_at("released_by") == id_of(admin, "ann")
  expect fetch(@b) == 2 and fetch(@f) == 2
  again = release(admin, "mx", 2)
  expect again.status() == 200 and again.body == released.body
}

fn Shop.take_it_back(self) {
  for reason in [" ", "x".repeat(501)] { expect is_bad(withdraw(@ann, "mx", 2, reason), "reason") }

  withdrawn = withdraw(@ann, "mx", 2, "rings at 2 kHz")
  expect withdrawn.status() == 200 and withdrawn.text_at("stage") == "withdrawn"
  expect withdrawn.text_at("withdrawn_reason") == "rings at 2 kHz"
  expect withdrawn.text_at("released_by") == id_of(log_in("admin"), "ann")
  expect behind(@ann) == [@b_id, @f_id]
  expect @shown("due_version") == "1 1" and @shown("fetched_version") == "2 2"
  expect fetch(@b) == 1 and fetch(@f) == 1

  again = withdraw(@ann, "mx", 2, "another reason")
  expect again.status() == 200 and again.body == withdrawn.body
  expect is_conflict(release(@ann, "mx", 2), "withdrawn")
  expect release(@ann, "mx", 9).status() == 404 and withdraw(@ann, "mx", 9).status() == 404
}

fn Shop.release_a_trial_that_was_superseded(self) {
  _ = set_bench(@ann, @b_id, true)
  expect fetch(@b) == 3
  _ = @upload(4, is_trial: false)
  expect fetch(@b) == 4 and fetch(@f) == 4
  expect is_conflict(release(@ann, "mx", 3), "superseded")
  _ = withdraw(@ann, "mx", 4)
  expect fetch(@b) == 3 and fetch(@f) == 1

  revoked = revoke(@ann, @b_id)
  expect are_null(revoked, ["due_version"]) and revoked.int_at("fetched_version") == 3
  expect behind(@ann).is_empty()
  expect is_conflict(set_bench(@ann, @b_id, true), "revoked")
  expect release(@ann, "mx", 3).status() == 200 and fetch(@f) == 3
}

fn Shop.withdraw_everything(self) {
  lists = ["/models/mx/drives", "/models/mx/gain-sets"]
  before = lists.map(path => @ann.get(path).body)
  refused = [
    publish(@f, "mx"),
    release(@f, "mx", 3),
    withdraw(@f, "mx", 3),
    set_bench(@f, @f_id, true),
  ]
  expect refused.all(reply => reply.status() == 401 and reply.body == refused[0].body)
  expect lists.map(path => @ann.get(path).body) == before

  for version in [3, 1] { expect withdraw(@ann, "mx", version).status() == 200 }
  expect fetch(@f) is none
  expect @shown("due_version") == "null null" and @shown("fetched_version") == "3 3"
  expect register(@ann, "mx", "new").status() == 201 and behind(@ann) == [@f_id]

  listed = @ann.get("/models/mx/gain-sets")
  expect listed.int_at("items.size") == 4
  expect [0, 1, 2, 3].map(i => listed.text_at("items.{i}.kp"))
    == ["0.25", "0.1875", "0.125", "0.0625"]
  _ = @upload(5, is_trial: false)
}

test "sets are tried, released and withdrawn, and each drive shows where it stands" {
  with_server(() => {
    ann = engineer_with_models()
    ((b_id, b), (f_id, f)) = (new_drive(ann, "mx", "B"), new_drive(ann, "mx", "F"))
    shop = Shop { ann, b_id, b, f_id, f }
    shop.release_at_once()
    shop.start_a_trial()
    shop.release_a_trial()
    shop.take_it_back()
    shop.release_a_trial_that_was_superseded()
    shop.withdraw_everything()
  })
}

// ## From signing off to revoking

// Model mx, with a drive H that gets held and a drive F that doesn't.
data Plant { ann: TestClient, h_id: Int, h: TestClient, f: TestClient }

fn Plant.upload(self, model: Str, version: Int, is_trial: Bool = false) {
  body = with_trial("{is_trial}", proposal(kp_of(if model == "mx" { version } else { -version })))
  expect publish(@ann, model, body).int_at("version") == version
}

fn Plant.shown(self) -> Reply { @ann.get("/models/mx/drives") }

fn Plant.hold_where_it_is(self) {
  expect are_null(@shown(), ["items.0.held_version", "items.1.held_version"])
  before = @h.get("/gains")
  expect before.int_at("version") == 2 and fetch(@f) == 2

  held = hold(@ann, @h_id, 2)
  expect held.status() == 200 and standing(held) == "2 2 2"
  @upload("mx", 3)
  expect fetch(@f) == 3 and @h.get("/gains").body == before.body
  expect behind(@ann).is_empty()
}

fn Plant.move_the_hold(self) {
  expect standing(hold(@ann, @h_id, 1)) == "1 1 2" and behind(@ann) == [@h_id]
  expect @h.get("/gains").body == as_fetched(@ann.get("/models/mx/gain-sets/1"))
  expect behind(@ann).is_empty()

  before = @shown()
  expect hold(@ann, @h_id, 1).status() == 200 and @shown().body == before.body
  expect fetch(@f) == 3
}

fn Plant.refuse_bad_holds(self) {
  before = @shown()
  for body in [`{}`, `{"version":0}`, `{"version":1.5}`, `{"version":"two"}`, `{"version":5}`] {
    expect is_bad(@ann.post("/drives/{@h_id}/hold", body), "version")
  }

  expect hold(@ann, 9_999, 1).status() == 404
  refused = hold(@h, @h_id, 2)
  expect refused.status() == 401 and refused.body == publish(@h, "mx").body
  expect @shown().body == before.body and before.int_at("items.0.held_version") == 1
}

// H has a new key after this.
fn Plant.bench_it_while_held(edit self) {
  _ = set_bench(@ann, @h_id, true)
  @upload("mx", 4, is_trial: true)
  expect @shown().int_at("items.0.due_version") == 1 and fetch(@h) == 1
  expect is_conflict(release(@ann, "mx", 4), "not_tried")

  @h = with_key(ask_for_key(@ann, @h_id))
  expect fetch(@h) == 1
}

fn Plant.lift_the_hold(self) {
  expect standing(hold(@ann, @h_id, none)) == "null 4 1" and fetch(@h) == 4
  expect hold(@ann, @h_id, none).status() == 200
  _ = set_bench(@ann, @h_id, false)
  expect fetch(@h) == 3
}

fn Plant.revoke_it_while_held(self) {
  expect hold(@ann, @h_id, 2).status() == 200 and fetch(@h) == 2
  revoked = revoke(@ann, @h_id)
  expect standing(revoked) == "2 null 2" and @h.get("/gains").status() == 401
  expect is_conflict(hold(@ann, @h_id, 1), "revoked")
  expect is_conflict(hold(@ann, @h_id, none), "revoked")
  expect @shown().json_at("items.0") == revoked.body
  expect standing(register(@ann, "mx", "H")) == "null 3 null"
}

test "a drive is held, moved, benched, let go and revoked, while another moves on" {
  with_server(() => {
    ann = engineer_with_models()
    (h_id, h) = new_drive(ann, "mx", "H")
    var plant = Plant { ann, h_id, h, f: new_drive(ann, "mx", "F").1 }
    for version in 1..=2 { plant.upload("mx", version) }
    for version in 1..=5 { plant.upload("vx", version) }

    plant.hold_where_it_is()
    plant.move_the_hold()
    plant.refuse_bad_holds()
    plant.bench_it_while_held()
    plant.lift_the_hold()
    plant.revoke_it_while_held()
  })
}

// ## Every route

// Here a customer is a model and its drives, and the engineers serve them all.
fn set_up_model(name: Str) -> Customer {
  (engineer_name, leaver_name) = ("{name}_engineer", "{name}_leaver")
  (admin, engineer) = (log_in("admin"), new_engineer(engineer_name))
  _ = add_model(engineer, name)
  for kp in ["0.25", "0.5"] { _ = publish(engineer, name, proposal(kp)) }
  ids = [1, 2].map(n => register(engineer, name, "{name} {n}").int_at("id"))
  drives = ids.map(id => with_key(ask_for_key(engineer, id, engineer_name)))

  leaver_id = admin.post("/engineers", credentials(leaver_name)).text_at("id")
  _ = change_password(log_in(leaver_name), leaver_name)
  _ = admin.post("/engineers/{leaver_id}/disable", "")

  Customer {
    people: [drives[0]],
    staff: [admin, engineer],
    staff_only: ["/* except /gains /login /healthz"],
    refused: [(engineer, "/engineers/*")],
    never_changes: [([drives[0]], "select * from gain_set"), ([drives[0]], "select * from drive")],
    leavers: [(drives[1], engineer.new_request("POST", "/drives/{ids[1]}/revoke", ""))],
  }
}

// This finds each route by itself, including any that's added later.
test "no route shows a drive another model's data, or lets it do an engineer's work" {
  set_time_limit(5m)

  // The test fetches with a customer's own key to look for changes, and takes the new `fetched_at`
  // for a stranger's doing. So that table has a test of its own.
  access_test.run(with_server, set_up_model, [:shared_table("last_fetch")], read_rows: test_db.rows)
}

// The search replays parts of this, and so reaches trials that can be released, and held drives.
fn set_up_bench(name: Str) -> Customer {
  customer = set_up_model(name)
  (engineer, drive) = (customer.staff[1], customer.people[0])
  id = ids_in(engineer.get("/models/{name}/drives"))[0]
  _ = set_bench(engineer, id, true)
  for _ in 0..2 {
    version = publish_trial(engineer, name).int_at("version")
    expect fetch(drive) == version
  }

  expect release(engineer, name, 3).status() == 200
  expect hold(engineer, id, 4).status() == 200
  customer
}

test "no sequence of requests breaks a rule or gets a 500" (seed: request_search.Seed) {
  set_time_limit(5m)
  request_search.run(with_server, seed, set_up_bench)
}
