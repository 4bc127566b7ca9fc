// Uploading gain sets, and reading them back.
import tasks
import server/scenarios { Reply, TestClient, anonymous, kill, start }
import server/test_db
import ./helpers {
  are_null, as_fetched, engineer_with_models, engineer_with_sets, is_bad, is_conflict,
  is_released_at_once, new_drive, new_engineer, proposal, publish, publish_trial, release_fields,
  run_sql, stages_of, with_server, with_trial, withdrawal_fields,
}

with helpers

// ## Verdicts

test "each model's accepted sets are numbered from 1" {
  with_server(() => {
    ann = engineer_with_models()
    first = publish(ann, "mx", proposal(kp: `"-0.250"`, ki: "3.0517578125e-05"))
    expect first.status() == 201
    expect first.text_at("model") == "mx" and first.int_at("version") == 1
    expect first.json_at("format") == `{"word_bits":16,"fraction_bits":15}`
    expect first.text_at("kp") == "-0.25" and first.int_at("kp_raw") == -8_192
    expect first.text_at("ki") == "0.000030517578125" and first.int_at("ki_raw") == 1
    expect first.int_at("max_error") == 2_048 and first.int_at("steps") == 63

    expect publish(ann, "mx", proposal(steps: 64)).status() == 422
    expect publish(ann, "mx").int_at("version") == 2
    expect publish(ann, "vx").int_at("version") == 1
    expect publish(ann, "MX").status() == 404
    expect publish(anonymous(), "mx").status() == 401
  })
}

test "a rejection gives the worst case and each problem, and saves nothing" {
  with_server(() => {
    ann = engineer_with_models()
    overflow = publish(ann, "mx", proposal(steps: 64))
    expect overflow.status() == 422 and overflow.text_at("code") == "rejected"
    expect overflow.text_at("error")
      == "the accumulator could overflow: the integrator's worst case is 2147483648, and its limit is 2147483647"
    expect overflow.text_at("worst_case") == "2147483648"
    expect overflow.int_at("limit") == 2_147_483_647
    expect overflow.json_at("problems") == `[{"code":"integrator_overflow"}]`

    misfit = publish(ann, "mx", proposal(kp: "1", ki: "0.1", max_error: 3, steps: 1))
    expect misfit.status() == 422 and misfit.text_at("worst_case") == "9830.4"
    expect misfit.json_at("problems.0")
      == `{"code":"kp_not_representable","nearest":{"below":"0.999969482421875"}}`
    expect misfit.json_at("problems.1")
      == `{"code":"ki_not_representable","nearest":{"below":"0.0999755859375","above":"0.100006103515625"}}`

    expect publish(ann, "mx", proposal(kp: "0.50000000000000000001")).status() == 422
    expect test_db.rows("select * from gain_set").is_empty()
  })
}

fn has_one_problem(reply: Reply, code: Str, worst_case: Str) -> Bool {
  reply.status() == 422
    and reply.int_at("problems.size") == 1
    and reply.text_at("problems.0.code") == code
    and reply.text_at("worst_case") == worst_case
}

test "an engineer can follow the rejections to a set that's accepted" {
  with_server(() => {
    ann = engineer_with_sets()
    misfit = publish(ann, "mx", proposal(ki: "0.1", steps: 1_000))
    expect has_one_problem(misfit, "ki_not_representable", "6710886400")
    ki = misfit.text_at("problems.0.nearest.below")
    expect ki == "0.0999755859375"

    overflow = publish(ann, "mx", proposal(ki: ki, steps: 1_000))
    expect has_one_problem(overflow, "integrator_overflow", "6709248000")
    accepted = publish(ann, "mx", proposal(ki: ki, steps: 320))
    expect accepted.status() == 201 and accepted.int_at("version") == 2
    just_over = publish(ann, "mx", proposal(ki: ki, steps: 321))
    expect has_one_problem(just_over, "integrator_overflow", "2153668608")
  })
}

test "a malformed upload is told which field is wrong" {
  with_server(() => {
    ann = engineer_with_models()
    for (field, body) in [
      ("kp", proposal(kp: `"fast"`)),
      ("ki", proposal(ki: "1e1000")),
      ("max_error", proposal(max_error: 0)),
      ("max_error", proposal(max_error: -2_048)),
      ("steps", proposal(steps: 0)),
      ("steps", proposal(steps: 1 << 32)),
      ("format.word_bits", proposal().replace("16", "65")),
      ("format.fraction_bits", proposal().replace("15", "-1")),
    ] {
      expect is_bad(publish(ann, "mx", body), field)
    }
  })
}

test "a gain that's neither a number nor a string is told that it may be either" {
  with_server(() => {
    ann = engineer_with_models()
    for (field, body) in [
      ("ki", proposal(ki: "true")),
      ("kp", proposal(kp: "[1]")),
      ("kp", proposal(kp: `{"value":1}`)),
    ] {
      reply = publish(ann, "mx", body)
      expect is_bad(reply, field)
      expect reply.text_at("error") == "{field}: must be a number or a string"
    }
  })
}

test "a set that the database would store differently isn't published" {
  with_server(() => {
    ann = engineer_with_models()
    run_sql("""
      create function halve_kp() returns trigger language plpgsql
      as 'begin new.kp_raw := new.kp_raw / 2; return new; end'
      """)
    run_sql(
      "create trigger halve before insert on gain_set for each row execute function halve_kp()"
    )

    expect publish(ann, "mx").status() == 500
    expect test_db.rows("select * from gain_set").is_empty()
    expect publish(ann, "mx", proposal(kp: "0")).int_at("version") == 1
  })
}

// ## Trials

test "an upload is released at once, unless it's a trial, which a drive isn't sent" {
  with_server(() => {
    ann = engineer_with_models()
    drive = new_drive(ann, "mx").1
    trial = publish_trial(ann, "mx")
    expect trial.status() == 201 and trial.text_at("stage") == "trial"
    expect are_null(trial, release_fields) and are_null(trial, withdrawal_fields)
    expect drive.get("/gains").status() == 404

    released = publish(ann, "mx", with_trial("false"))
    expect is_released_at_once(released) and released.int_at("version") == 2
    expect publish_trial(ann, "mx").int_at("version") == 3
    expect drive.get("/gains").body == as_fetched(released)

    expect ann.get("/models/mx/gain-sets/1").body == trial.body
    listed = ann.get("/models/mx/gain-sets")
    expect listed.json_at("items.1") == released.body and listed.json_at("items.2") == trial.body
  })
}

test "a trial that's malformed or misspelled isn't taken for a release" {
  with_server(() => {
    ann = engineer_with_models()
    for trial in [`"yes"`, `"true"`, "1", "null"] {
      expect is_bad(publish(ann, "mx", with_trial(trial)), "trial")
    }

    expect is_bad(publish(ann, "mx", with_trial("true").replace("trial", "trail")), "trail")
    expect is_bad(publish(ann, "mx", with_trial("true").replace(`,"steps":63`, "")), "steps")
    expect publish(ann, "mx", with_trial("true", proposal(steps: 64))).status() == 422
    expect test_db.rows("select * from gain_set").is_empty()
  })
}

// ## A query in an upload's address

fn publish_with_query(client: TestClient, query: Str, body: Str = proposal()) -> Reply {
  client.post("/models/mx/gain-sets?{query}", body)
}

fn is_sent_to_the_body(reply: Reply) -> Bool {
  reply.status() == 400 and reply.text_at("error").contains("an upload's fields go in its body")
}

test "an upload whose address has a query is refused, and a bare ? is no query" {
  with_server(() => {
    ann = engineer_with_sets()
    drive = new_drive(ann, "mx").1
    for query in ["trial=true", "trial=false", "trail=true", "trial"] {
      expect is_sent_to_the_body(publish_with_query(ann, query))
    }

    expect is_sent_to_the_body(publish_with_query(ann, "x=1", with_trial("true")))
    expect publish_with_query(anonymous(), "trial=true").status() == 401
    expect ann.get("/models/mx/gain-sets").int_at("items.size") == 1

    bare = publish_with_query(ann, "")
    expect bare.status() == 201 and bare.int_at("version") == 2 and is_released_at_once(bare)
    expect drive.get("/gains?x=1").int_at("version") == 2
  })
}

table QueryPiece | text: Str {
  trial          | "trial"
  shouted        | "TRIAL"
  escaped        | "%74rial"
  is_true        | "=true"
  is_empty       | "="
  ampersand      | "&"
  semicolon      | ";"
  question_mark  | "?"
}

table Body | text: Str                     | stage: Str? {
  plain    | ""                            | "released"
  release  | `"trial":false,`              | "released"
  trial    | `"trial":true,`               | "trial"
  both     | `"trial":true,"trial":false,` | none
  not_json | "trial=true"                  | none
}

type QueryPieces = List<QueryPiece> where it.size <= 4

test "whatever its address and body, an upload is published as its body says, or not at all" (
  pieces: QueryPieces,
  other: Text,
) {
  with_server(() => {
    ann = engineer_with_models()
    var stages = List<Text>()
    for body in Body.all {
      sent = "\{{body.text}{proposal()[1..]}"
      client = ann.with_header("idempotency-key", body.name)
      for query in [other.percent_encode(), "", pieces.map(piece => piece.text).join("")] {
        reply = publish_with_query(client, query, sent)
        if not query.is_empty() {
          expect is_sent_to_the_body(reply)
        } else if body.stage is some(stage) {
          expect reply.status() == 201 and reply.text_at("stage") == stage
        } else {
          expect reply.status() == 400
        }
      }

      if body.stage is some(stage) { stages.push(stage) }
    }

    expect stages_of(ann, "mx") == stages
  })
}

// ## Races and retries

test "uploads at the same time get versions of their own" {
  with_server(() => {
    engineers = [engineer_with_models(), new_engineer("bob")]
    versions = tasks.map_index(6, i => publish(engineers[i % 2], "mx").int_at("version"))
    expect versions.sorted() == [1, 2, 3, 4, 5, 6]
  })
}

test "a retry doesn't publish twice, even if a reply is lost" {
  with_server(() => {
    ann = engineer_with_models().with_header("idempotency-key", "k")
    _ = simulate(only: [:lost_reply], () => publish(ann, "mx"))
    expect publish(ann, "mx").int_at("version") == 1
    expect test_db.rows("select * from gain_set").size == 1
  })
}

test "a rejection doesn't use up an idempotency key, and a publication does" {
  with_server(() => {
    ann = engineer_with_models()
    retrying = ann.with_header("idempotency-key", "k")
    expect publish(retrying, "mx", proposal(steps: 64)).status() == 422
    first = publish(retrying, "mx", proposal(steps: 63))
    expect first.status() == 201 and first.int_at("version") == 1
    expect publish(retrying, "mx", proposal(steps: 63)).body == first.body
    expect is_conflict(publish(retrying, "mx", proposal(steps: 62)), "key_reused")
    expect ann.get("/models/mx/gain-sets").json_at("items") == "[{first.body}]"
  })
}

// ## Reading versions back

test "a version reads back as it was published, after later ones and a restart" {
  with_server(() => {
    ann = engineer_with_models()
    first = publish(ann, "mx")
    _ = publish(ann, "mx", proposal(kp: "0.75"))
    kill()
    start([])

    path = "/models/mx/gain-sets/1"
    for reply in [ann.put(path, proposal()), ann.patch(path, proposal()), ann.delete(path)] {
      expect reply.status() == 405
    }

    expect ann.get(path).body == first.body
    expect ann.get("/models/mx/gain-sets/3").status() == 404
    expect ann.get("/models/vx/gain-sets/1").status() == 404
  })
}

test "a model's history is listed in pages, newest first" {
  with_server(() => {
    ann = engineer_with_models()
    for model in ["mx", "vx", "mx", "mx"] { _ = publish(ann, model) }

    page = ann.get("/models/mx/gain-sets?limit=2")
    expect page.int_at("items.0.version") == 3 and page.int_at("items.1.version") == 2
    rest = ann.get("/models/mx/gain-sets?after={page.text_at("next")}")
    expect rest.int_at("items.size") == 1 and rest.int_at("items.0.version") == 1
    expect ann.get("/models/zx/gain-sets").status() == 404
  })
}
