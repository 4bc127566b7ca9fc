// Releasing and withdrawing versions.
import tasks
import server/scenarios { wait }
import ./helpers {
  add_model, are_null, as_fetched, engineer_with_models, engineer_with_sets, fetch, id_of, is_bad,
  is_conflict, is_released_at_once, log_in, new_bench_drive, new_drive, new_engineer, proposal,
  publish, publish_trial, release, release_fields, with_server, withdraw,
}

with helpers

test "a trial is released once a bench drive has been sent that very set" {
  with_server(() => {
    ann = engineer_with_models()
    (bench, field) = (new_bench_drive(ann, "mx"), new_drive(ann, "mx").1)
    for model in ["mx", "mx", "vx", "vx"] { _ = publish_trial(ann, model) }
    expect bench.call("HEAD", "/gains", "").status() == 200
    expect is_conflict(release(ann, "mx", 2), "not_tried")

    expect fetch(bench) == 2 and fetch(field) is none
    expect is_conflict(release(ann, "mx", 1), "not_tried")
    expect is_conflict(release(ann, "vx", 2), "not_tried")
    wait(1m)
    admin = log_in("admin")
    released = release(admin, "mx", 2)
    expect released.text_at("stage") == "released" and fetch(field) == 2
    expect released.text_at("released_by") == id_of(admin, "admin")
    expect released.text_at("released_at") > released.text_at("published_at")
    expect ann.get("/models/mx/gain-sets/2").body == released.body
    expect release(ann, "mx", 3).status() == 404 and release(ann, "zx", 1).status() == 404
  })
}

test "a release is refused for the first reason that applies, unless it's already done" {
  with_server(() => {
    ann = engineer_with_models()
    first = publish(ann, "mx")
    _ = publish_trial(ann, "mx")
    _ = publish(ann, "mx")
    expect release(ann, "mx", 1).body == first.body
    expect is_conflict(release(ann, "mx", 2), "superseded")
    _ = withdraw(ann, "mx", 2)
    expect is_conflict(release(ann, "mx", 2), "withdrawn")
  })
}

test "a withdrawal is for good, and drives go back to the set before it, or to none" {
  with_server(() => {
    (ann, admin) = (engineer_with_sets(), log_in("admin"))
    (mx, vx) = (new_drive(ann, "mx").1, new_drive(ann, "vx").1)
    second = publish(ann, "mx", proposal(kp: "0.625"))
    wait(1m)

    withdrawn = withdraw(admin, "mx", 2, " too high\n")
    expect withdrawn.status() == 200 and withdrawn.text_at("stage") == "withdrawn"
    expect withdrawn.text_at("withdrawn_by") == id_of(admin, "admin")
    expect withdrawn.text_at("withdrawn_reason") == " too high\n"
    expect withdrawn.text_at("withdrawn_at") > second.text_at("published_at")
    expect release_fields.all(field => withdrawn.text_at(field) == second.text_at(field))
    expect as_fetched(withdrawn) == as_fetched(second)
    expect mx.get("/gains").int_at("version") == 1

    wait(1m)
    expect withdraw(ann, "mx", 2).body == withdrawn.body
    expect ann.get("/models/mx/gain-sets").json_at("items.0") == withdrawn.body
    expect withdraw(ann, "vx", 2).status() == 404 and withdraw(ann, "zx", 1).status() == 404

    expect withdraw(ann, "mx", 1).status() == 200
    expect mx.get("/gains").status() == 404 and vx.get("/gains").status() == 200
    expect publish_trial(ann, "mx").int_at("version") == 3
    expect are_null(withdraw(ann, "mx", 3), release_fields)
  })
}

test "a reason has 1 to 500 characters, and isn't blank" {
  with_server(() => {
    ann = engineer_with_sets()
    for reason in ["", " ", "\u{a0}\n", "a\u{0}", "x".repeat(501)] {
      expect is_bad(withdraw(ann, "mx", 1, reason), "reason")
    }

    for body in [`{}`, `{"reason":null}`, `{"reason":7}`] {
      expect is_bad(ann.post("/models/mx/gain-sets/1/withdraw", body), "reason")
    }

    expect is_released_at_once(ann.get("/models/mx/gain-sets/1"))
    for (model, reason) in [("mx", "\u{1f50c}".repeat(500)), ("vx", "x".repeat(1))] {
      expect withdraw(ann, model, 1, reason).text_at("withdrawn_reason") == reason
    }
  })
}

// ## Races

test "a trial that's released and withdrawn at once ends up withdrawn" {
  with_server(() => {
    ann = engineer_with_models()
    _ = add_model(ann, "wx")
    (bench, field) = (new_bench_drive(ann, "vx"), new_drive(ann, "vx").1)
    _ = publish_trial(ann, "wx")

    var statuses = Set<Int>()
    for version in 1..=20 {
      _ = publish_trial(ann, "vx")
      expect fetch(bench) == version and fetch(field) is none
      expect is_conflict(release(ann, "wx", 1), "not_tried")

      // The first round has no delay, and the rest hold back each request in turn.
      replies = tasks.map_index(2, i => {
        if i == version % 2 { wait(1ms * (version - 1)) }
        if i == 0 { release(ann, "vx", version) } else { withdraw(ann, "vx", version) }
      })

      is_released = replies[0].status() == 200
      statuses.add(replies[0].status())
      expect replies[1].status() == 200 and (is_released or is_conflict(replies[0], "withdrawn"))
      stored = ann.get("/models/vx/gain-sets/{version}")
      expect stored.text_at("stage") == "withdrawn" and stored.body == replies[1].body
      expect are_null(stored, release_fields) != is_released
      expect fetch(bench) is none and fetch(field) is none
    }

    expect statuses == Set.of([200, 409])
  })
}

test "engineers who release or withdraw a version at once are all told of the same one" {
  with_server(() => {
    engineers = [engineer_with_sets(), new_engineer("bob")]
    bench = new_bench_drive(engineers[0], "mx")
    expect publish_trial(engineers[0], "mx").status() == 201 and fetch(bench) == 2

    released = tasks.map_index(4, i => release(engineers[i % 2], "mx", 2))
    withdrawn = tasks.map_index(4, i => withdraw(engineers[i % 2], "mx", 2, "reason {i}"))
    for replies in [released, withdrawn] {
      expect replies.all(reply => reply.status() == 200 and reply.body == replies[0].body)
    }
  })
}

test "a fetch during withdrawals gets a set, and never one whose withdrawal was answered before it" {
  with_server(() => {
    ann = engineer_with_models()
    for _ in 0..21 { _ = publish(ann, "mx") }
    drive = new_drive(ann, "mx").1
    for version in reverse 2..=21 {
      replies = tasks.map_index(2, i => {
        if i == 0 { return withdraw(ann, "mx", version) }
        wait(500us * version)
        drive.get("/gains")
      })

      expect replies[0].status() == 200
      expect version - 1 <= replies[1].int_at("version") <= version
      expect drive.get("/gains").int_at("version") == version - 1
    }
  })
}
