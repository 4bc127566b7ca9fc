// Two long stories, each of which takes a pair of drives through many routes in order.
import server/scenarios { Reply, TestClient }
import ./helpers {
  are_null, as_fetched, ask_for_key, behind, engineer_with_models, fetch, hold, id_of, is_bad,
  is_conflict, is_released_at_once, log_in, new_drive, proposal, publish, register, release,
  release_fields, revoke, set_bench, standing, with_key, with_server, with_trial, withdraw,
}

with helpers

// Model mx has two drives. The lab's gets benched and held, and the field's is left alone.
data Shop { ann: TestClient, lab_id: Int, lab: TestClient, field_id: Int, field: TestClient }

fn new_shop() -> Shop {
  ann = engineer_with_models()
  (lab_id, lab) = new_drive(ann, "mx", "lab")
  (field_id, field) = new_drive(ann, "mx", "field")
  Shop { ann, lab_id, lab, field_id, field }
}

// Each version of each model has a kp of its own.
fn Shop.upload(self, version: Int, is_trial: Bool = false, model: Str = "mx") -> Reply {
  body = proposal(kp: "{if model == "mx" { version * 625 } else { version * -625 }}e-4")
  reply = publish(@ann, model, if is_trial { with_trial("true", body) } else { body })
  expect reply.status() == 201 and reply.int_at("version") == version
  reply
}

fn Shop.drives(self) -> Reply { @ann.get("/models/mx/drives") }

// What the lab's drive and then the field's show under this name.
fn Shop.shown(self, name: Str) -> Text {
  listed = @drives()
  "{listed.json_at("items.0.{name}")} {listed.json_at("items.1.{name}")}"
}

// ## From the bench to the field, and back

fn Shop.release_at_once(self) {
  first = @upload(1)
  expect is_released_at_once(first)
  expect @shown("bench") == "false false" and @shown("due_version") == "1 1"
  expect @shown("fetched_version") == "null null" and behind(@ann) == [@lab_id, @field_id]

  for drive in [@lab, @field] { expect drive.get("/gains").body == as_fetched(first) }
  expect @shown("fetched_version") == "1 1" and not @shown("fetched_at").contains("null")
  expect behind(@ann).is_empty()
}

fn Shop.start_a_trial(self) {
  expect is_bad(publish(@ann, "mx", with_trial(`"yes"`)), "trial")
  expect publish(@ann, "mx", with_trial("true", proposal(steps: 64))).status() == 422
  trial = @upload(2, is_trial: true)
  expect trial.text_at("stage") == "trial" and are_null(trial, release_fields)
  expect fetch(@lab) == 1 and fetch(@field) == 1

  benched = set_bench(@ann, @lab_id, true)
  expect benched.int_at("due_version") == 2 and benched.int_at("fetched_version") == 1
  expect behind(@ann) == [@lab_id]
  expect @ann.get("/models/mx/gain-sets/2").status() == 200
  expect is_conflict(release(@ann, "mx", 2), "not_tried")
}

fn Shop.release_a_trial(self) {
  expect fetch(@lab) == 2 and fetch(@field) == 1
  _ = @upload(3, is_trial: true)
  expect fetch(@lab) == 3
  _ = set_bench(@ann, @lab_id, false)
  expect fetch(@lab) == 1

  admin = log_in("admin")
  released = release(@ann, "mx", 2)
  expect released.status() == 200 and released.text_at("released_by") == id_of(admin, "ann")
  expect fetch(@lab) == 2 and fetch(@field) == 2
  again = release(admin, "mx", 2)
  expect again.status() == 200 and again.body == released.body
}

fn Shop.take_it_back(self) {
  for reason in [" ", "x".repeat(501)] { expect is_bad(withdraw(@ann, "mx", 2, reason), "reason") }

  withdrawn = withdraw(@ann, "mx", 2, "rings at 2 kHz")
  expect withdrawn.status() == 200 and withdrawn.text_at("stage") == "withdrawn"
  expect withdrawn.text_at("withdrawn_reason") == "rings at 2 kHz"
  expect withdrawn.text_at("released_by") == id_of(log_in("admin"), "ann")
  expect behind(@ann) == [@lab_id, @field_id]
  expect @shown("due_version") == "1 1" and @shown("fetched_version") == "2 2"
  expect fetch(@lab) == 1 and fetch(@field) == 1

  again = withdraw(@ann, "mx", 2, "another reason")
  expect again.status() == 200 and again.body == withdrawn.body
  expect is_conflict(release(@ann, "mx", 2), "withdrawn")
  expect release(@ann, "mx", 9).status() == 404 and withdraw(@ann, "mx", 9).status() == 404
}

fn Shop.release_a_trial_that_was_superseded(self) {
  _ = set_bench(@ann, @lab_id, true)
  expect fetch(@lab) == 3
  _ = @upload(4)
  expect fetch(@lab) == 4 and fetch(@field) == 4
  expect is_conflict(release(@ann, "mx", 3), "superseded")
  _ = withdraw(@ann, "mx", 4)
  expect fetch(@lab) == 3 and fetch(@field) == 1

  revoked = revoke(@ann, @lab_id)
  expect are_null(revoked, ["due_version"]) and revoked.int_at("fetched_version") == 3
  expect behind(@ann).is_empty()
  expect is_conflict(set_bench(@ann, @lab_id, true), "revoked")
  expect release(@ann, "mx", 3).status() == 200 and fetch(@field) == 3
}

fn Shop.withdraw_everything(self) {
  lists = ["/models/mx/drives", "/models/mx/gain-sets"]
  before = lists.map(path => @ann.get(path).body)
  refused = [
    publish(@field, "mx"),
    release(@field, "mx", 3),
    withdraw(@field, "mx", 3),
    set_bench(@field, @field_id, true),
  ]
  expect refused.all(reply => reply.status() == 401 and reply.body == refused[0].body)
  expect lists.map(path => @ann.get(path).body) == before

  for version in [3, 1] { expect withdraw(@ann, "mx", version).status() == 200 }
  expect fetch(@field) is none
  expect @shown("due_version") == "null null" and @shown("fetched_version") == "3 3"
  expect register(@ann, "mx", "new").status() == 201 and behind(@ann) == [@field_id]

  listed = @ann.get("/models/mx/gain-sets")
  expect listed.int_at("items.size") == 4
  expect [0, 1, 2, 3].map(i => listed.text_at("items.{i}.kp"))
    == ["0.25", "0.1875", "0.125", "0.0625"]
  _ = @upload(5)
}

test "sets are tried, released and withdrawn, and each drive shows where it stands" {
  with_server(() => {
    shop = new_shop()
    shop.release_at_once()
    shop.start_a_trial()
    shop.release_a_trial()
    shop.take_it_back()
    shop.release_a_trial_that_was_superseded()
    shop.withdraw_everything()
  })
}

// ## From signing off to revoking

fn Shop.hold_where_it_is(self) {
  expect @shown("held_version") == "null null"
  before = @lab.get("/gains")
  expect before.int_at("version") == 2 and fetch(@field) == 2

  held = hold(@ann, @lab_id, 2)
  expect held.status() == 200 and standing(held) == "2 2 2"
  _ = @upload(3)
  expect fetch(@field) == 3 and @lab.get("/gains").body == before.body
  expect behind(@ann).is_empty()
}

fn Shop.move_the_hold(self) {
  expect standing(hold(@ann, @lab_id, 1)) == "1 1 2" and behind(@ann) == [@lab_id]
  expect @lab.get("/gains").body == as_fetched(@ann.get("/models/mx/gain-sets/1"))
  expect behind(@ann).is_empty()

  before = @drives()
  expect hold(@ann, @lab_id, 1).status() == 200 and @drives().body == before.body
  expect fetch(@field) == 3
}

fn Shop.refuse_bad_holds(self) {
  before = @drives()
  for body in [`{}`, `{"version":0}`, `{"version":1.5}`, `{"version":"two"}`, `{"version":5}`] {
    expect is_bad(@ann.post("/drives/{@lab_id}/hold", body), "version")
  }

  expect hold(@ann, 9_999, 1).status() == 404
  refused = hold(@lab, @lab_id, 2)
  expect refused.status() == 401 and refused.body == publish(@lab, "mx").body
  expect @drives().body == before.body and before.int_at("items.0.held_version") == 1
}

// The lab's drive has a new key after this.
fn Shop.bench_it_while_held(edit self) {
  _ = set_bench(@ann, @lab_id, true)
  _ = @upload(4, is_trial: true)
  expect @drives().int_at("items.0.due_version") == 1 and fetch(@lab) == 1
  expect is_conflict(release(@ann, "mx", 4), "not_tried")

  @lab = with_key(ask_for_key(@ann, @lab_id))
  expect fetch(@lab) == 1
}

fn Shop.lift_the_hold(self) {
  expect standing(hold(@ann, @lab_id, none)) == "null 4 1" and fetch(@lab) == 4
  expect hold(@ann, @lab_id, none).status() == 200
  _ = set_bench(@ann, @lab_id, false)
  expect fetch(@lab) == 3
}

fn Shop.revoke_it_while_held(self) {
  expect hold(@ann, @lab_id, 2).status() == 200 and fetch(@lab) == 2
  revoked = revoke(@ann, @lab_id)
  expect standing(revoked) == "2 null 2" and @lab.get("/gains").status() == 401
  expect is_conflict(hold(@ann, @lab_id, 1), "revoked")
  expect is_conflict(hold(@ann, @lab_id, none), "revoked")
  expect @drives().json_at("items.0") == revoked.body
  expect standing(register(@ann, "mx", "lab")) == "null 3 null"
}

test "a drive is held, moved, benched, let go and revoked, while another moves on" {
  with_server(() => {
    var shop = new_shop()
    for version in 1..=2 { _ = shop.upload(version) }
    for version in 1..=5 { _ = shop.upload(version, model: "vx") }

    shop.hold_where_it_is()
    shop.move_the_hold()
    shop.refuse_bad_holds()
    shop.bench_it_while_held()
    shop.lift_the_hold()
    shop.revoke_it_while_held()
  })
}
