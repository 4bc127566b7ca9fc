// What the database refuses, whichever program writes to it.
import sql
import server/scenarios { wait }
import server/test_db
import ./helpers {
  as_fetched, breaks, copy_of_first_set, engineer_with_models, engineer_with_sets, fetch,
  new_bench_drive, new_drive, proposal, publish, publish_trial, register, release, revoke, run_sql,
  with_server, withdraw,
}

with helpers

// ## Whole tables

// A `truncate` is refused without the rule's name, so this looks at what's left.
test "no table of the registry's can be truncated" {
  with_server(() => {
    ann = engineer_with_models()
    first = publish(ann, "mx")
    drive = new_drive(ann, "mx").1
    expect run_sql("truncate gain_set") fails _
    expect run_sql("truncate gain_set cascade") fails _
    expect run_sql("truncate drive") fails _
    expect run_sql("truncate drive cascade") fails _
    expect run_sql("truncate model cascade") fails _
    expect drive.get("/gains").body == as_fetched(first)
  })
}

// ## Models

test "the database never renames or removes a model, even one that nothing refers to" {
  with_server(() => {
    _ = engineer_with_models()
    expect breaks("model_keeps_its_name", "update model set name = 'zx' where name = 'vx'")
    expect breaks("model_is_kept", "delete from model where name = 'vx'")
  })
}

// ## Versions

test "the database keeps published versions as they are, and refuses unsafe ones" {
  with_server(() => {
    _ = publish(engineer_with_models(), "mx", proposal(ki: "-0.5"))
    before = test_db.rows("select * from gain_set")
    expect breaks("gain_set_never_changes_but_for_its_stage", "update gain_set set kp_raw = 0")
    expect breaks("gain_set_is_kept", "delete from gain_set")
    expect breaks("integrator_fits", copy_of_first_set(2, steps: 64))
    expect breaks("gains_fit_word", copy_of_first_set(2, kp_raw: 32_768))
    expect breaks("gains_fit_word", copy_of_first_set(2, kp_raw: -32_769))
    expect test_db.rows("select * from gain_set") == before
    run_sql(copy_of_first_set(2, kp_raw: -32_768))
    expect test_db.rows("select * from gain_set").size == 2
  })
}

test "the database only takes a model's next version" {
  with_server(() => {
    ann = engineer_with_models()
    _ = publish(ann, "mx")
    for version in [7, 3] {
      expect breaks("versions_have_no_gaps", copy_of_first_set(version))
    }

    // Another model's version 1 doesn't count.
    expect breaks("versions_have_no_gaps", copy_of_first_set(2, "vx"))
    expect breaks("gain_set_pkey", copy_of_first_set(1))
    expect breaks("gain_set_version_check", copy_of_first_set(0, "vx"))
    expect test_db.rows("select * from gain_set").size == 1

    run_sql(copy_of_first_set(2))
    run_sql(copy_of_first_set(1, "vx"))
    expect publish(ann, "mx").int_at("version") == 3
  })
}

test "the database only lets a tried set be released, and only once" {
  with_server(() => {
    ann = engineer_with_sets()
    bench = new_bench_drive(ann, "mx")
    _ = publish_trial(ann, "mx")
    by_hand: sql.Statement =
      "update gain_set set released_by = published_by, released_at = now() where is_trial"
    expect breaks("only_a_tried_set_is_released", by_hand)
    expect breaks("release_is_whole", "update gain_set set released_at = now() where is_trial")

    expect fetch(bench) == 2
    released = release(ann, "mx", 2)
    wait(1m)
    expect breaks("release_is_final", by_hand)
    expect breaks("release_is_final", "update gain_set set released_by = null, released_at = null")
    expect ann.get("/models/mx/gain-sets/2").body == released.body
  })
}

test "the database lets a version be withdrawn once, and keeps the rest of it" {
  with_server(() => {
    ann = engineer_with_models()
    _ = publish_trial(ann, "mx")
    changes: List<sql.Statement> = [
      "update gain_set set is_trial = false",
      "update gain_set set model = 'vx'",
      "update gain_set set version = 2",
      "update gain_set set word_bits = 17",
      "update gain_set set fraction_bits = 14",
      "update gain_set set kp_raw = 1",
      "update gain_set set ki_raw = 1",
      "update gain_set set max_error = 1",
      "update gain_set set steps = 1",
      "update gain_set set published_by = (select id from st_member where name = 'admin')",
      "update gain_set set published_at = published_at + interval '1 microsecond'",
    ]
    for change in changes {
      expect breaks("gain_set_never_changes_but_for_its_stage", change)
    }

    expect breaks("withdrawal_is_whole", "update gain_set set withdrawn_at = now()")

    withdrawn = withdraw(ann, "mx", 1)
    expect breaks("withdrawal_is_final", "update gain_set set withdrawn_reason = 'another'")
    expect breaks(
      "withdrawal_is_final",
      "update gain_set set withdrawn_by = null, withdrawn_at = null, withdrawn_reason = null",
    )
    expect ann.get("/models/mx/gain-sets/1").body == withdrawn.body
  })
}

// ## Drives

test "a drive keeps its model, and its revocation is final" {
  with_server(() => {
    ann = engineer_with_models()
    id = register(ann, "mx", "SN 1").int_at("id")
    expect breaks("drive_keeps_its_model", "update drive set model = 'vx'")

    revoked = revoke(ann, id)
    wait(1m)
    expect revoke(ann, id).body == revoked.body
    expect breaks("revocation_is_final", "update drive set revoked_at = null")
    expect revoke(ann, id + 1).status() == 404
  })
}

test "a drive's id can't be freed, and so its key can't pass to another row" {
  with_server(() => {
    ann = engineer_with_models()
    for_mx = publish(ann, "mx")
    _ = publish(ann, "vx")
    (id, drive) = new_drive(ann, "mx")
    _ = revoke(ann, new_drive(ann, "mx", "SN 2").0)
    before = test_db.rows("select * from drive order by id")

    expect breaks("drive_is_kept", "delete from drive where revoked_at is null")
    expect breaks("drive_is_kept", "delete from drive where revoked_at is not null")
    expect breaks("drive_keeps_its_id", "update drive set id = id + 100")

    // The rules are checked at the commit, and by then these have put the id back in use.
    expect breaks(
      "drive_is_kept",
      """
        with gone as (delete from drive where id = {id} returning id)
        insert into drive (id, model, serial) select id, 'vx', 'SN 1' from gone
        """,
    )
    expect breaks(
      "drive_keeps_its_id",
      """
        with moved as (update drive set id = 100 where id = {id} returning serial)
        insert into drive (id, model, serial) select {id}, 'vx', serial from moved
        """,
    )

    expect test_db.rows("select * from drive order by id") == before
    expect drive.get("/gains").body == as_fetched(for_mx)
  })
}
