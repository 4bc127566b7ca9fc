// A drive's fetch, its record, and which drives are behind.
import tasks
import server/scenarios { anonymous, wait }
import server/test_db
import server/two_worlds
import ./helpers {
  add_model, as_fetched, ask_for_key, behind, copy_of_first_set, engineer_with_models,
  engineer_with_sets, fetch, hold, ids_in, is_bad, is_refused, last_fetch, new_bench_drive,
  new_drive, no_set_for_it, no_set_for_its_hold, proposal, publish, publish_trial, register,
  release, revoke, run_sql, set_bench, standing, with_key, with_server, withdraw,
}

with helpers

// ## What a drive gets

test "a drive gets the newest set for its own model, and no other" {
  with_server(() => {
    ann = engineer_with_models()
    (mx, vx) = (new_drive(ann, "mx").1, new_drive(ann, "vx").1)
    for_vx = publish(ann, "vx", proposal(kp: "0.125"))
    expect mx.get("/gains").status() == 404

    // This goes past 9, in case versions were ever ordered as text.
    for steps in 1..=11 {
      newest = publish(ann, "mx", proposal(steps: steps))
      expect mx.get("/gains").body == as_fetched(newest)
    }

    expect publish(ann, "mx", proposal(steps: 64)).status() == 422
    expect mx.get("/gains").int_at("version") == 11
    expect vx.get("/gains?model=mx").body == as_fetched(for_vx)
    expect vx.get("/gains").header("cache-control").contains("no-store")
  })
}

test "a drive gets the greatest version, and not the latest by the clock" {
  with_server(() => {
    ann = engineer_with_models()
    _ = publish(ann, "mx")
    drive = new_drive(ann, "mx").1
    run_sql("""
      insert into gain_set
      select model, 2, word_bits, fraction_bits, kp_raw, ki_raw, max_error, steps, published_by,
        published_at - interval '1 day'
      from gain_set
      """)

    // Another model is further on.
    for _ in 0..3 { _ = publish(ann, "vx") }
    fetched = drive.get("/gains")
    expect fetched.text_at("model") == "mx" and fetched.int_at("version") == 2
  })
}

test "an unsafe set isn't sent to a drive, even if it gets into the database" {
  with_server(() => {
    ann = engineer_with_models()
    _ = publish(ann, "mx")
    drive = new_drive(ann, "mx").1
    run_sql("alter table gain_set drop constraint integrator_fits, drop constraint gains_fit_word")

    run_sql(copy_of_first_set(2, steps: 64))
    expect drive.get("/gains").status() == 500
    run_sql(copy_of_first_set(3, kp_raw: 32_768))
    expect drive.get("/gains").status() == 500
    run_sql(copy_of_first_set(4, kp_raw: 32_767))
    expect drive.get("/gains").int_at("version") == 4
  })
}

test "a drive that's due nothing isn't told that its model has no sets" {
  with_server(() => {
    ann = engineer_with_models()
    (id, drive) = new_drive(ann, "vx", "V")
    expect is_refused(drive, no_set_for_it) and behind(ann, "vx").is_empty()
    _ = publish_trial(ann, "vx")
    expect is_refused(drive, no_set_for_it) and behind(ann, "vx").is_empty()
    expect publish(ann, "vx").status() == 201 and withdraw(ann, "vx", 2).status() == 200
    expect is_refused(drive, no_set_for_it) and behind(ann, "vx").is_empty()

    _ = hold(ann, id, 2)
    expect is_refused(drive, no_set_for_its_hold) and behind(ann, "vx") == [id]
  })
}

test "only a drive's key fetches gains" {
  with_server(() => {
    ann = engineer_with_models()
    _ = publish(ann, "mx")
    expect anonymous().get("/gains").status() == 401
    expect anonymous().with_header("authorization", "Bearer drive_0000").get("/gains").status()
      == 401
    expect ann.get("/gains").status() == 401
  })
}

test "a key whose drive has no row gets nothing" {
  with_server(() => {
    ann = engineer_with_models()
    _ = publish(ann, "mx")
    (drive, _) = (new_drive(ann, "mx").1, new_drive(ann, "mx", "SN 2"))
    run_sql("alter table drive disable trigger user")
    run_sql("delete from drive where serial = 'SN 1'")
    expect drive.get("/gains").status() == 401
  })
}

test "nobody else can tell that a model has a new set" {
  set_time_limit(5m)
  two_worlds.run(with_server, worlds => {
    ann = engineer_with_models()
    _ = add_model(ann, "untuned")
    _ = publish(ann, "vx")
    (id, revoked) = new_drive(ann, "mx")
    _ = revoke(ann, id)
    outsiders = [revoked, new_drive(ann, "vx").1, new_drive(ann, "untuned").1, anonymous()]
    for outsider in outsiders {
      expect set_bench(outsider, id, true).status() == 401 and hold(outsider, id, 1).status() == 401
    }

    _ = worlds.secretly(owner: ann, outsiders, () => publish(ann, "mx", proposal(kp: "0.75")))
  })
}

// ## What is recorded

test "each fetch that gets a set is recorded, and nothing else is" {
  with_server(() => {
    ann = engineer_with_models()
    (id, first_key) = new_drive(ann, "mx")
    expect fetch(first_key) is none
    _ = publish(ann, "mx")
    expect first_key.call("HEAD", "/gains", "").status() == 200
    expect last_fetch(ann) == (none, none)

    // A fetch isn't a repeat, even if its client sends one idempotency key with everything.
    for _ in 0..2 {
      wait(1m)
      asked_at = Clock.now()
      expect fetch(first_key.with_header("idempotency-key", "k")) == 1
      expect last_fetch(ann) is (some(1), some(at)) and asked_at <= at <= Clock.now()
    }

    recorded = last_fetch(ann)
    _ = publish(ann, "mx")
    second_key = with_key(ask_for_key(ann, id))
    expect first_key.get("/gains").status() == 401
    for version in [1, 2] { _ = withdraw(ann, "mx", version) }
    expect fetch(second_key) is none
    expect set_bench(ann, id, true).int_at("fetched_version") == 1
    expect revoke(ann, id).int_at("fetched_version") == 1
    expect last_fetch(ann) == recorded
  })
}

fn last_fetches_except(id: Int) -> List<List<Text?>> {
  test_db.rows("select * from last_fetch order by drive_id").filter(row => row[0] != "{id}")
}

test "a fetch changes no other drive's last fetch" {
  with_server(() => {
    ann = engineer_with_sets()
    drives = [new_drive(ann, "mx"), new_drive(ann, "mx", "SN 2"), new_drive(ann, "vx")]
    for (id, drive) in drives[..] + drives {
      before = last_fetches_except(id)
      expect fetch(drive) == 1 and last_fetches_except(id) == before
    }

    expect test_db.rows("select * from last_fetch").size == 3
  })
}

test "a set isn't sent unless its fetch is recorded, or recorded unless it can be sent" {
  with_server(() => {
    ann = engineer_with_models()
    _ = publish(ann, "mx")
    drive = new_drive(ann, "mx").1
    run_sql(
      `create function refuse() returns trigger language plpgsql as 'begin raise $$no$$; end'`
    )
    run_sql("create trigger refuse before insert on last_fetch execute function refuse()")
    expect drive.get("/gains").status() == 500
    run_sql("drop trigger refuse on last_fetch")

    run_sql("alter table gain_set drop constraint integrator_fits")
    run_sql(copy_of_first_set(2, steps: 64))
    expect drive.get("/gains").status() == 500
    expect last_fetch(ann) == (none, none)
  })
}

// ## Which drives are behind

test "a drive in service is behind if its last set isn't the one that it's due, even if that's none" {
  with_server(() => {
    ann = engineer_with_models()
    ((first, drive), (second, _)) = (new_drive(ann, "mx"), new_drive(ann, "mx", "SN 2"))
    expect behind(ann).is_empty()

    _ = publish(ann, "mx")
    expect behind(ann) == [first, second] and behind(ann, "vx").is_empty()
    _ = fetch(drive)
    expect behind(ann) == [second]
    _ = withdraw(ann, "mx", 1)
    expect behind(ann) == [first]
    _ = revoke(ann, first)
    expect behind(ann).is_empty()
    expect ids_in(ann.get("/models/mx/drives?behind=false")) == [first, second]
  })
}

test "a held drive that's due no set is behind, though it has never fetched" {
  with_server(() => {
    ann = engineer_with_sets()
    _ = publish_trial(ann, "mx")
    id = register(ann, "mx", "N").int_at("id")
    held = hold(ann, id, 2)
    expect held.status() == 200 and standing(held) == "2 null null" and behind(ann) == [id]

    expect standing(set_bench(ann, id, true)) == "2 2 null" and behind(ann) == [id]
    _ = withdraw(ann, "mx", 2)
    expect standing(ann.get("/models/mx/drives"), "items.0.") == "2 null null"
    expect behind(ann) == [id]
    _ = revoke(ann, id)
    expect behind(ann).is_empty()
  })
}

test "behind is just true or false" {
  with_server(() => {
    ann = engineer_with_models()
    value = each("", "1", "0", "yes", "on", "off", "TRUE", "null", "true%20", "true&behind=false")
    expect is_bad(ann.get("/models/mx/drives?behind={value}"), "behind")
  })
}

// ## Races and failures

test "a drive that fetches during uploads gets whole sets, and never goes back" {
  with_server(() => {
    ann = engineer_with_models()
    _ = publish(ann, "mx", proposal(steps: 1))
    drive = new_drive(ann, "mx").1

    // Each of mx's versions has its own number as its step count, and vx's have 63.
    seen = tasks.map_index(3, task => List.filled_by(12, round => {
      reply = match task {
        0 => drive.get("/gains")
        1 => publish(ann, "mx", proposal(steps: round + 2))
        else => publish(ann, "vx")
      }

      (reply.int_at("version"), reply.int_at("steps"))
    }))

    fetched = seen[0]
    expect fetched.all(((version, steps)) => version == steps) and fetched.is_sorted()
    expect fetched.first() != fetched.last()
    expect drive.get("/gains").int_at("version") == 13
  })
}

test "fetches at once fail neither each other nor an engineer, and the last is recorded" {
  with_server(() => {
    ann = engineer_with_sets()
    drives = [new_bench_drive(ann, "mx"), new_bench_drive(ann, "mx", "SN 2")]
    for version in 2..=6 {
      sent = tasks.map_index(13, i => {
        wait(if i == 0 { 12ms } else { 2ms * i })
        if i > 0 { return drives[i % 2].get("/gains").int_at("version") }
        expect publish_trial(ann, "mx").status() == 201 and set_bench(ann, 1, true).status() == 200
        0
      })

      // Versions only go up here, so the last that a drive was sent is its greatest.
      expect last_fetch(ann).0 == List.filled_by(7, i => sent[2 * i]).max()
      expect sent.has(version) and sent.has(version - 1)
      expect release(ann, "mx", version).status() == 200
    }
  })
}

test "whatever fails, a fetch that was answered is recorded, and a withdrawal holds" {
  set_time_limit(5m)
  with_server(() => {
    ann = engineer_with_sets()
    bench = new_bench_drive(ann, "mx")
    _ = publish_trial(ann, "mx")

    (fetched, withdrawal) = simulate(() => (bench.get("/gains"), withdraw(ann, "mx", 2)))
    if fetched.end is :status(200) { expect last_fetch(ann).0 == fetched.int_at("version") }

    expect test_db.rows("select * from tried_set").is_empty() == (last_fetch(ann).0 != 2)
    if withdrawal.end is :status(200) { expect fetch(bench) == 1 }
  })
}
