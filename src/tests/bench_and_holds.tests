// Putting a drive on the bench, and holding it at a version.
import tasks
import server/scenarios { wait }
import ./helpers {
  as_fetched, ask_for_key, behind, breaks, engineer_with_sets, fetch, hold, is_bad, is_conflict,
  is_released_at_once, last_fetch, new_drive, new_engineer, publish, publish_trial, register,
  release, revoke, run_sql, set_bench, shows_no_key, standing, with_key, with_server, withdraw,
}

with helpers

// ## The bench

test "only a bench drive is due a trial, and is sent it" {
  with_server(() => {
    ann = engineer_with_sets()
    ((id, drive), (_, other)) = (new_drive(ann, "mx"), new_drive(ann, "mx", "SN 2"))
    trial = publish_trial(ann, "mx")
    added = register(ann, "mx", "SN 3")
    expect added.json_at("bench") == "false" and added.int_at("due_version") == 1

    benched = set_bench(ann, id, true)
    expect benched.json_at("bench") == "true" and benched.int_at("due_version") == 2
    expect benched.text_at("key_made_by") == trial.text_at("published_by")
    listed = ann.get("/models/mx/drives")
    expect listed.json_at("items.0") == benched.body and listed.int_at("items.1.due_version") == 1
    expect drive.get("/gains").body == as_fetched(trial) and fetch(other) == 1

    expect set_bench(ann, id, false).int_at("due_version") == 1 and fetch(drive) == 1
    _ = set_bench(ann, id, true)
    _ = withdraw(ann, "mx", 2)
    expect fetch(drive) == 1
  })
}

test "only a drive that's in service goes on or off the bench, and its unit's next starts off it" {
  with_server(() => {
    ann = engineer_with_sets()
    id = register(ann, "mx", "SN 1").int_at("id")
    for body in [`{}`, `{"bench":null}`, `{"bench":"true"}`, `{"bench":1}`] {
      expect is_bad(ann.post("/drives/{id}/bench", body), "bench")
    }

    expect set_bench(ann, id + 1, true).status() == 404
    expect shows_no_key(set_bench(ann, id, true))

    revoked = revoke(ann, id)
    expect revoked.json_at("bench") == "true" and revoked.json_at("due_version") == "null"
    for bench in [true, false] { expect is_conflict(set_bench(ann, id, bench), "revoked") }
    expect register(ann, "mx", "SN 1").json_at("bench") == "false"
  })
}

test "a late retry doesn't put a drive back on the bench" {
  with_server(() => {
    ann = engineer_with_sets()
    id = register(ann, "mx", "SN 1").int_at("id")
    retrying = ann.with_header("idempotency-key", "k")
    first = set_bench(retrying, id, true)
    _ = set_bench(ann, id, false)
    expect set_bench(retrying, id, true).body == first.body
    expect ann.get("/models/mx/drives").json_at("items.0.bench") == "false"
  })
}

test "a fetch that overlaps leaving the bench doesn't get a trial that came after that" {
  with_server(() => {
    ann = engineer_with_sets()
    (id, drive) = new_drive(ann, "mx")
    for round in 0..20 {
      _ = set_bench(ann, id, true)
      replies = tasks.map_index(2, i => {
        if i == 0 {
          expect set_bench(ann, id, false).status() == 200
          return publish_trial(ann, "mx")
        }

        wait(1ms * round)
        drive.get("/gains")
      })

      expect replies[1].int_at("version") < replies[0].int_at("version")
      expect last_fetch(ann).0 == replies[1].int_at("version")
    }
  })
}

// ## Holds

test "a held drive is sent its version until the hold is lifted, and its twin isn't held" {
  with_server(() => {
    ann = engineer_with_sets()
    (id, drive) = new_drive(ann, "mx")
    run_sql("insert into drive values (100, 'mx', 'sn 1')")
    twin = with_key(ask_for_key(ann, 100))

    held = hold(ann, id, 1)
    expect standing(held) == "1 1 null" and not shows_no_key(held)
    expect ann.get("/models/mx/drives").json_at("items.0") == held.body
    _ = publish(ann, "mx")
    expect fetch(drive) == 1 and fetch(twin) == 2
    expect standing(hold(ann, id, none)) == "null 2 1" and fetch(drive) == 2
  })
}

test "a drive that's held at a withdrawn version gets no set, and stays held" {
  with_server(() => {
    ann = engineer_with_sets()
    for _ in 0..2 { _ = publish(ann, "mx") }
    (id, drive) = new_drive(ann, "mx")
    _ = set_bench(ann, id, each(false, true))
    expect hold(ann, id, 2).status() == 200 and fetch(drive) == 2

    expect withdraw(ann, "mx", 2).status() == 200
    refused = drive.get("/gains")
    expect refused.status() == 404 and refused.text_at("error").contains("held")
    expect standing(ann.get("/models/mx/drives"), "items.0.") == "2 null 2" and behind(ann) == [id]

    expect standing(hold(ann, id, 1)) == "1 1 2" and fetch(drive) == 1
    expect standing(hold(ann, id, 2)) == "2 null 1" and fetch(drive) is none
  })
}

test "a drive that's held at a trial only gets it on the bench, or once it's released" {
  with_server(() => {
    ann = engineer_with_sets()
    for _ in 0..2 { _ = publish_trial(ann, "mx") }
    (id, drive) = new_drive(ann, "mx")
    expect standing(hold(ann, id, 2)) == "2 null null" and fetch(drive) is none
    expect is_conflict(release(ann, "mx", 2), "not_tried")

    expect standing(set_bench(ann, id, true)) == "2 2 null" and fetch(drive) == 2
    expect standing(set_bench(ann, id, false)) == "2 null 2" and fetch(drive) is none
    expect is_conflict(release(ann, "mx", 3), "not_tried")
    expect release(ann, "mx", 2).status() == 200 and fetch(drive) == 2
  })
}

test "a higher release keeps a drive that's held at a trial from getting it off the bench" {
  with_server(() => {
    ann = engineer_with_sets()
    _ = publish_trial(ann, "mx")
    (id, drive) = new_drive(ann, "mx")
    _ = set_bench(ann, id, true)
    expect fetch(drive) == 2 and hold(ann, id, 2).status() == 200
    expect is_released_at_once(publish(ann, "mx")) and fetch(drive) == 2

    expect standing(set_bench(ann, id, false)) == "2 null 2"
    expect fetch(drive) is none and behind(ann) == [id]
    expect is_conflict(release(ann, "mx", 2), "superseded")

    expect withdraw(ann, "mx", 3).status() == 200 and release(ann, "mx", 2).status() == 200
    expect fetch(drive) == 2 and behind(ann).is_empty()
  })
}

test "a hold has to name a version of the drive's own model, or be null" {
  with_server(() => {
    ann = engineer_with_sets()
    _ = publish(ann, "vx")
    id = register(ann, "mx", "SN 1").int_at("id")
    held = hold(ann, id, 1)
    for version in ["2", "-1", `"1"`, "true", "[1]", "9223372036854775807", "9223372036854775808"] {
      expect is_bad(ann.post("/drives/{id}/hold", "\{\"version\":{version}}"), "version")
    }

    for body in ["", "null", `{"verison":null}`] {
      expect ann.post("/drives/{id}/hold", body).status() == 400
    }

    expect breaks("held_version_exists", "update drive set held_version = 2")
    expect ann.get("/models/mx/drives").json_at("items.0") == held.body

    _ = revoke(ann, id)
    expect is_conflict(hold(ann, id, 2), "revoked") and hold(ann, id + 1, 2).status() == 404
    for named in [id, id + 1] {
      expect is_bad(ann.post("/drives/{named}/hold", `{}`), "version")
    }
  })
}

test "a late retry doesn't lift a newer hold" {
  with_server(() => {
    ann = engineer_with_sets()
    id = register(ann, "mx", "SN 1").int_at("id")
    retrying = ann.with_header("idempotency-key", "k")
    first = hold(retrying, id, none)
    _ = hold(ann, id, 1)
    expect hold(retrying, id, none).body == first.body
    expect ann.get("/models/mx/drives").int_at("items.0.held_version") == 1
  })
}

// ## Holds that race or fail

test "a fetch that overlaps a hold doesn't get a release that came after it" {
  with_server(() => {
    ann = engineer_with_sets()
    _ = publish(ann, "mx")
    (id, drive) = new_drive(ann, "mx")
    var held_in_time = Set<Bool>()
    for round in 0..20 {
      newest = hold(ann, id, none).int_at("due_version")
      replies = tasks.map_index(2, i => {
        if i == 0 {
          expect hold(ann, id, 1).status() == 200
          return publish(ann, "mx")
        }

        wait(2ms * round)
        drive.get("/gains")
      })

      sent = replies[1].int_at("version")
      held_in_time.add(sent == 1)
      expect (sent == 1 or sent == newest) and last_fetch(ann).0 == sent
      expect fetch(drive) == 1
    }

    expect held_in_time.size == 2
  })
}

test "a drive whose hold two engineers move at once is never let go in between" {
  with_server(() => {
    engineers = [engineer_with_sets(), new_engineer("bob")]
    ann = engineers[0]
    for _ in 0..3 { _ = publish(ann, "mx") }
    ((id, held), (_, free)) = (new_drive(ann, "mx"), new_drive(ann, "mx", "SN 2"))
    for _ in 0..5 {
      _ = hold(ann, id, 3)
      _ = tasks.map_index(12, i => {
        if i < 2 {
          expect hold(engineers[i], id, i + 1).int_at("held_version") == i + 1
        } else {
          wait(4ms * (i - 2))
          expect held.get("/gains").int_at("version") <= 3 and fetch(free) == 4
        }
      })

      last = ann.get("/models/mx/drives").int_at("items.0.held_version")
      expect last <= 2 and fetch(held) == last
    }
  })
}

test "whatever fails, a hold that was acknowledged holds, and a drive gets the hold that's shown" {
  set_time_limit(5m)
  with_server(() => {
    ann = engineer_with_sets()
    for _ in 0..2 { _ = publish(ann, "mx") }
    (id, drive) = new_drive(ann, "mx")
    _ = hold(ann, id, 2)

    moved = simulate(() => hold(ann, id, 1))

    // A hold whose client was cut off runs on, and could land between the two looks below.
    if moved.end is not :status(_) { wait(1s) }
    shown = ann.get("/models/mx/drives").int_at("items.0.held_version")
    if moved.end is :status(200) { expect shown == 1 }
    expect shown <= 2 and fetch(drive) == shown
  })
}
