// Making a drive's key, and showing who made it.
import json
import tasks
import server/scenarios { Reply, wait }
import ./helpers {
  ask_for_key, change_password, disable, engineer_with_models, engineer_with_sets, hold, id_of,
  in_line, log_in, new_drive, new_engineer, publish, register, revoke, run_sql, set_bench,
  shows_no_key, with_key, with_server,
}

with helpers

test "a new key needs the engineer's password, and ends the last one" {
  with_server(() => {
    ann = engineer_with_models()
    _ = publish(ann, "mx")
    (id, first) = new_drive(ann, "mx")
    expect ask_for_key(ann, id, name: "someone else").status() == 403
    expect ask_for_key(ann, id + 1).status() == 404
    expect first.get("/gains").status() == 200

    second = with_key(ask_for_key(ann, id))
    expect first.get("/gains").status() == 401 and second.get("/gains").status() == 200
  })
}

test "a drive's key can't act as the engineer who made it" {
  with_server(() => {
    ann = engineer_with_models()
    (id, drive) = new_drive(ann, "mx")
    expect publish(drive, "mx").status() == 401
    expect ask_for_key(drive, id).status() == 401
    expect change_password(drive, "ann").status() == 401
  })
}

test "a drive's key outlasts the engineer who made it" {
  with_server(() => {
    ann = engineer_with_models()
    author = publish(ann, "mx").text_at("published_by")
    drive = new_drive(ann, "mx").1
    expect log_in("admin").post("/engineers/{author}/disable", "").status() == 204
    wait(13h)
    expect drive.get("/gains").status() == 200
  })
}

test "of two keys that are made at once, only one works" {
  with_server(() => {
    (ann, bob) = (engineer_with_models(), new_engineer("bob"))
    _ = publish(ann, "mx")
    id = register(ann, "mx", "SN 1").int_at("id")
    made = tasks.map_index(2, i => if i == 0 {
      ask_for_key(ann, id)
    } else {
      ask_for_key(bob, id, "bob")
    })

    statuses = made.map(reply => with_key(reply).get("/gains").status())
    expect statuses.sorted() == [200, 401]
    maker = id_of(log_in("admin"), if statuses[0] == 200 { "ann" } else { "bob" })
    expect ann.get("/models/mx/drives").text_at("items.0.key_made_by") == maker
  })
}

// ## Who made the key

fn key_made_at(listed: Reply) -> Moment {
  json.decode<Moment>(listed.json_at("items.0.key_made_at"))
}

test "a drive shows who made the key that works for it, and nothing of the key" {
  with_server(() => {
    (ann, admin) = (engineer_with_sets(), log_in("admin"))
    id = register(ann, "mx", "É1").int_at("id")
    expect shows_no_key(admin.get("/models/mx/drives"), "items.0.")

    anns_key = with_key(ask_for_key(ann, id))
    expect disable(admin, "ann").status() == 204
    expect anns_key.get("/gains").status() == 200
    first = admin.get("/models/mx/drives")
    expect first.json_at("items.0")
      == json.object()
        .put("id", id)
        .put("model", "mx")
        .put("serial", "É1")
        .put("revoked_at", json.Tree.null)
        .put("bench", false)
        .put("held_version", json.Tree.null)
        .put("key_made_by", id_of(admin, "ann"))
        .put("key_made_at", first.text_at("items.0.key_made_at"))
        .put("due_version", 1)
        .put("fetched_version", 1)
        .put("fetched_at", first.text_at("items.0.fetched_at"))
        .finish()

    wait(1m)
    asked_at = Clock.now()
    _ = ask_for_key(admin, id, "admin")
    second = admin.get("/models/mx/drives")
    expect second.text_at("items.0.key_made_by") == id_of(admin, "admin")
    expect key_made_at(first) < asked_at <= key_made_at(second) <= Clock.now()
    expect anns_key.get("/gains").status() == 401

    expect shows_no_key(revoke(admin, id)) and shows_no_key(revoke(admin, id))
    expect shows_no_key(admin.get("/models/mx/drives"), "items.0.")
  })
}

test "a change shows the key that works, even one that an older build made" {
  with_server(() => {
    (ann, admin) = (engineer_with_sets(), log_in("admin"))
    id = new_drive(ann, "mx").0
    _ = ask_for_key(admin, id, "admin")

    // An older build leaves no record of its key, and leaves any earlier record as it was.
    run_sql("update last_key set made_by = {id_of(admin, "ann")}")
    expect hold(ann, id, 1).text_at("key_made_by") == id_of(admin, "admin")
    run_sql("delete from last_key")
    expect set_bench(ann, id, true).text_at("key_made_by") == id_of(admin, "admin")

    replies = in_line(id, 2, i => if i == 0 { ask_for_key(ann, id) } else { hold(admin, id, 1) })
    expect replies[1].text_at("key_made_by") == id_of(admin, "ann")
  })
}
