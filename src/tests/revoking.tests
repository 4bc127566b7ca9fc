// Revoking drives and their twins. registering.tests compares that with a plain model.
import sql
import tasks
import server/scenarios { wait }
import server/test_db
import ./helpers {
  as_fetched, ask_for_key, engineer_with_models, engineer_with_sets, fetch, in_line_behind,
  is_as_listed, is_conflict, is_in_service, new_drive, new_engineer, proposal, publish,
  publish_trial, register, revoke, run_sql, set_bench, shows_no_key, with_key, with_server,
}

with helpers

test "a revoked drive gets nothing, and the others carry on" {
  with_server(() => {
    ann = engineer_with_models()
    _ = publish(ann, "mx")
    ((id, revoked), (_, other)) = (new_drive(ann, "mx"), new_drive(ann, "mx", "SN 2"))
    expect revoked.get("/gains").status() == 200

    expect revoke(ann, id).status() == 200
    expect revoked.get("/gains").status() == 401 and other.get("/gains").status() == 200
    expect test_db.rows("select id from st_key").size == 1
    expect is_conflict(ask_for_key(ann, id), "revoked")

    // Registering its serial number again doesn't bring the old key back.
    expect new_drive(ann, "mx").1.get("/gains").status() == 200
    expect revoked.get("/gains").status() == 401
  })
}

test "a revoked drive gets nothing even if its key is left behind" {
  with_server(() => {
    ann = engineer_with_models()
    _ = publish(ann, "mx")
    drive = new_drive(ann, "mx").1
    run_sql("update drive set revoked_at = now()")
    expect drive.get("/gains").status() == 401
    expect shows_no_key(ann.get("/models/mx/drives"), "items.0.")
  })
}

test "revoking a drive again doesn't cut off its unit's new drive" {
  with_server(() => {
    ann = engineer_with_sets()
    old_id = register(ann, "mx", " SN 1\r\n").int_at("id")
    revoked = revoke(ann, old_id)
    (new_id, drive) = new_drive(ann, "mx", "sn 1")
    expect new_id != old_id

    wait(1m)
    again = revoke(ann, old_id)
    expect again.status() == 200 and again.body == revoked.body
    expect drive.get("/gains").status() == 200
  })
}

test "twins are revoked together, and each keeps its own bench and last fetch" {
  with_server(() => {
    ann = engineer_with_sets()
    _ = publish_trial(ann, "mx")
    (id, drive) = new_drive(ann, "mx", "T 1")
    run_sql("insert into drive values (100, 'mx', 't 1')")
    twin = with_key(ask_for_key(ann, 100))
    _ = set_bench(ann, id, true)
    expect fetch(drive) == 2 and fetch(twin) == 1

    expect revoke(ann, 100).status() == 200
    expect drive.get("/gains").status() == 401 and twin.get("/gains").status() == 401
    listed = ann.get("/models/mx/drives")
    for i, (serial, bench, fetched) in [("T 1", "true", 2), ("t 1", "false", 1)] {
      expect listed.text_at("items.{i}.serial") == serial
      expect listed.json_at("items.{i}.revoked_at") != "null"
      expect listed.json_at("items.{i}.bench") == bench
      expect listed.int_at("items.{i}.fetched_version") == fetched
    }
  })
}

// ## Races and failures

test "a key that's made while its drive is being revoked never works" {
  with_server(() => {
    (ann, bob) = (engineer_with_models(), new_engineer("bob"))
    _ = publish(ann, "mx")

    // Checking the password takes a while, so the revocation is sent at a range of delays.
    var statuses = Set<Int>()
    for round in 0..30 {
      id = register(ann, "mx", "SN {round}").int_at("id")
      replies = tasks.map_index(2, i => {
        if i == 0 { return ask_for_key(ann, id) }
        wait(2ms * round)
        revoke(bob, id)
      })

      expect replies[1].status() == 200
      statuses.add(replies[0].status())
      if replies[0].status() == 201 { expect with_key(replies[0]).get("/gains").status() == 401 }
    }

    expect statuses == Set.of([201, 409])
    expect test_db.rows("select id from st_key").is_empty()
  })
}

test "twins that are revoked at the same time don't cut off their unit's new drive" {
  with_server(() => {
    ann = engineer_with_sets()
    var statuses = Set<Int>()
    for round in 0..15 {
      id = register(ann, "mx", "SN {round}").int_at("id")
      twin_id = id + 100
      run_sql("insert into drive select {twin_id}, model, lower(serial) from drive where id = {id}")
      replies = tasks.map_index(3, i => {
        wait(2ms * round * i)
        if i == 1 { return register(ann, "mx", "Sn {round}") }
        revoke(ann, if i == 0 { id } else { twin_id })
      })

      expect replies[0].text_at("revoked_at") == replies[2].text_at("revoked_at")
      statuses.add(replies[1].status())
      expect is_in_service("mx", "Sn {round}") == (replies[1].status() == 201)
    }

    expect statuses == Set.of([201, 409])
  })
}

test "a revocation that's overtaken by another doesn't cut off its unit's new drive" {
  with_server(() => {
    ann = engineer_with_sets()
    id = register(ann, "mx", "SN 1").int_at("id")

    // The revocation can still read the drive as in service, but can't lock anything until after
    // this.
    overtaking: sql.Statement = """
      do $$ begin
        lock table drive in exclusive mode;
        update drive set revoked_at = now();
        insert into drive values (100, 'mx', 'sn 1');
      end $$
      """
    expect is_as_listed(ann, in_line_behind(overtaking, 1, _ => revoke(ann, id))[0])
    expect is_in_service("mx", "sn 1")
  })
}

test "whatever fails, a publication or a revocation that was acknowledged holds" {
  set_time_limit(5m)
  with_server(() => {
    ann = engineer_with_models()
    first = publish(ann, "mx")
    ((id, revoked), (_, other)) = (new_drive(ann, "mx"), new_drive(ann, "mx", "SN 2"))

    (second, revocation) =
      simulate(() => { (publish(ann, "mx", proposal(kp: "0.75")), revoke(ann, id)) })

    if second.end is :status(201) { expect other.get("/gains").body == as_fetched(second) }
    if revocation.end is :status(200) { expect revoked.get("/gains").status() == 401 }
    expect ann.get("/models/mx/gain-sets/1").body == first.body
  })
}
