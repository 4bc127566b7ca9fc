// Tests of the server as a whole. Those of each subject are in tests/, with the helpers.
import server/access_test { Customer }
import server/request_search
import server/scenarios { start }
import server/test_db
import ./tests/helpers {
  add_model, ask_for_key, change_password, credentials, fetch, hold, ids_in, log_in, new_engineer,
  proposal, publish, publish_trial, register, release, set_bench, with_key, with_server,
}

with helpers

// ## Serving other machines

test "a real name in HOSTS needs STET_BEHIND_PROXY, and then no other name is answered" {
  with_server(() => {
    _ = new_engineer("ann")
    since = scenarios.checkpoint()
    start(["HOSTS=registry.example,127.0.0.1"])

    // The running server stops cleanly, and the new one exits as it does for any bad setting.
    expect since.exit_codes() == [0, 2] and since.was_logged("STET_BEHIND_PROXY")

    start(["STET_BEHIND_PROXY=https"])
    ann = log_in("ann")
    expect ann.with_host("registry.example").get("/models").status() == 200
    expect ann.with_host("other.example").get("/models").status() == 421
  })
}

// ## Every route

// Here a customer is a model and its drives, and the engineers serve them all.
fn set_up_model(name: Str) -> Customer {
  (engineer_name, leaver_name) = ("{name}_engineer", "{name}_leaver")
  (admin, engineer) = (log_in("admin"), new_engineer(engineer_name))
  _ = add_model(engineer, name)
  for kp in ["0.25", "0.5"] { _ = publish(engineer, name, proposal(kp)) }
  ids = [1, 2].map(n => register(engineer, name, "{name} {n}").int_at("id"))
  drives = ids.map(id => with_key(ask_for_key(engineer, id, engineer_name)))

  leaver_id = admin.post("/engineers", credentials(leaver_name)).text_at("id")
  _ = change_password(log_in(leaver_name), leaver_name)
  _ = admin.post("/engineers/{leaver_id}/disable", "")

  Customer {
    people: [drives[0]],
    staff: [admin, engineer],
    staff_only: ["/* except /gains /login /healthz"],
    refused: [(engineer, "/engineers/*")],
    never_changes: [([drives[0]], "select * from gain_set"), ([drives[0]], "select * from drive")],
    leavers: [(drives[1], engineer.new_request("POST", "/drives/{ids[1]}/revoke", ""))],
  }
}

// This finds each route by itself, including any that's added later.
test "no route shows a drive another model's data, or lets it do an engineer's work" {
  set_time_limit(5m)

  // The test fetches with a customer's own key to look for changes, and takes the new `fetched_at`
  // for a stranger's doing. So that table has a test of its own.
  access_test.run(with_server, set_up_model, [:shared_table("last_fetch")], read_rows: test_db.rows)
}

// The search replays parts of this, and so reaches trials that can be released, and held drives.
fn set_up_bench(name: Str) -> Customer {
  customer = set_up_model(name)
  (engineer, drive) = (customer.staff[1], customer.people[0])
  id = ids_in(engineer.get("/models/{name}/drives"))[0]
  _ = set_bench(engineer, id, true)
  for _ in 0..2 {
    version = publish_trial(engineer, name).int_at("version")
    expect fetch(drive) == version
  }

  expect release(engineer, name, 3).status() == 200
  expect hold(engineer, id, 4).status() == 200
  customer
}

test "no sequence of requests breaks a rule or gets a 500" (seed: request_search.Seed) {
  set_time_limit(5m)
  request_search.run(with_server, seed, set_up_bench)
}
