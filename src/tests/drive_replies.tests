// The reply to a hold, a bench move or a revocation shows all that was ahead of it in line.
import server/scenarios { Reply, TestClient }
import ./helpers {
  Maker, ask_for_key, behind, engineer_with_sets, fetch, hold, id_of, in_line, is_as_listed, log_in,
  new_drive, publish, publish_trial, register, revoke, run_sql, set_bench, standing, with_key,
  with_server,
}

with helpers

// Returns the version that the drive fetched, and the reply to the change that was behind it.
fn after_a_fetch(id: Int, drive: TestClient, change: concurrent fn() -> Reply) -> (Int, Reply) {
  replies = in_line(id, 2, i => if i == 0 { drive.get("/gains") } else { change() })
  (replies[0].int_at("version"), replies[1])
}

test "a hold, a bench move and a revocation each show the fetch or the key that they waited for" {
  with_server(() => {
    (ann, admin) = (engineer_with_sets(), log_in("admin"))
    [h_id, b_id, r_id] = ["H", "B", "R"].map(serial => register(admin, "mx", serial).int_at("id"))
      else panic("there are three")
    [h, b, r] = [h_id, b_id, r_id].map(id => with_key(ask_for_key(admin, id, "admin")))
      else panic("there are three")
    expect fetch(h) == 1 and fetch(b) == 1
    _ = publish(admin, "mx")

    (h_got, held) = after_a_fetch(h_id, h, () => hold(admin, h_id, 1))
    expect h_got == 2 and standing(held) == "1 1 2" and is_as_listed(admin, held)

    _ = set_bench(admin, b_id, true)
    _ = publish_trial(admin, "mx")
    (b_got, moved) = after_a_fetch(b_id, b, () => set_bench(admin, b_id, false))
    expect b_got == 3 and standing(moved) == "null 2 3" and is_as_listed(admin, moved)
    (r_got, revoked) = after_a_fetch(r_id, r, () => revoke(admin, r_id))
    expect r_got == 2 and standing(revoked) == "null null 2" and is_as_listed(admin, revoked)

    replies =
      in_line(h_id, 2, i => if i == 0 { ask_for_key(ann, h_id) } else { hold(admin, h_id, 2) })
    expect replies[1].text_at("key_made_by") == id_of(admin, "ann")
    expect is_as_listed(admin, replies[1])
    expect fetch(with_key(replies[0])) == 2 and fetch(b) == 2 and behind(admin).is_empty()
  })
}

test "revocations of twins in line all show the fetch ahead of them, and the same revocation" {
  with_server(() => {
    ann = engineer_with_sets()
    (id, drive) = new_drive(ann, "mx")
    run_sql("insert into drive values (100, 'mx', 'sn 1')")
    named = [100, id, 100]
    replies =
      in_line(id, 4, i => if i == 0 { drive.get("/gains") } else { revoke(ann, named[i - 1]) })
    expect replies[1..].all(reply => is_as_listed(ann, reply))
    expect standing(replies[2]) == "null null 1"
    expect replies[1].text_at("revoked_at") == replies[2].text_at("revoked_at")
  })
}

type Earlier = fetch | key_by(Maker)
type Earliers = List<Earlier> where it.size <= 3
type DriveChange = hold | lift | bench | unbench | revoke

fn DriveChange.send(self, engineer: TestClient, id: Int) -> Reply {
  match self {
    :hold => hold(engineer, id, 1)
    :lift => hold(engineer, id, none)
    :bench => set_bench(engineer, id, true)
    :unbench => set_bench(engineer, id, false)
    :revoke => revoke(engineer, id)
  }
}

test "whatever is ahead of a change in line, its reply is the drive as the list then shows it" (
  ahead: Earliers,
) {
  set_time_limit(5m)
  with_server(() => {
    makers = [engineer_with_sets(), log_in("admin")]
    ann = makers[Int(Maker.ann)]
    id = register(ann, "mx", "SN 1").int_at("id")
    for change in DriveChange.all {
      drive = with_key(ask_for_key(ann, id))
      _ = publish(ann, "mx")
      retrying = ann.with_header("idempotency-key", change.name)
      replies = in_line(id, ahead.size + 1, i => match ahead.get(i) {
        some(:fetch) => drive.get("/gains")
        some(:key_by(maker)) => ask_for_key(makers[Int(maker)], id, maker.name)
        none => change.send(retrying, id)
      })

      shown = replies[ahead.size]
      expect replies.all(reply => reply.status() is 200 | 201) and is_as_listed(ann, shown)

      // A retry is still told how the drive stood at the change.
      _ = drive.get("/gains")
      expect change.send(retrying, id).body == shown.body
    }
  })
}
