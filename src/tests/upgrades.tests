// The server starts on the database that an earlier release left.
import json
import sql { Sql }
import server/db { Schema }
import server/scenarios { Reply, TestClient, kill, start }
import server/test_db
import ../database
import ../main
import ./helpers {
  admin_settings, are_null, ask_for_key, breaks, copy_of_first_set, fetch, hold, id_of, ids_in,
  is_released_at_once, is_taken, log_in, publish, register, revoke, standing, with_key, withdraw,
}

with helpers

// Migrations are only added at the end, so an earlier release had the first few of today's.
table OldRelease     | step_count: Size {
  allowing_gaps      | 12  // The next step is versions_have_no_gaps.
  with_exact_serials | 17  // The next is index_drive_by_unit.
  without_stages     | 18  // The next is add_gain_set_stages.
  without_holds      | 29  // The next is add_drive_hold.
}

fn with_server_after(release: OldRelease, old_rows: [Sql], scene: fn()) {
  steps = database.Migrations.steps[..release.step_count]
  test_db.run(main.main, steps, settings: admin_settings(), inserts: old_rows, scene)
}

// Adds the model mx, and lets a set's publisher be someone who has no account.
const old_model: Sql = """
  insert into model values ('mx');
  alter table gain_set drop constraint gain_set_published_by_fkey
  """

const two_old_sets: Sql = """
  insert into gain_set
  select 'mx', n, 16, 15, 2048 * n, 16384, 2048, 63, 'someone', '2026-01-01Z' from generate_series(1, 2) n
  """

// What earlier releases sent a drive for the second of those.
const old_second_set: Text =
  `{"model":"mx","version":2,"format":{"word_bits":16,"fraction_bits":15},"kp":"0.125","ki":"0.5",`
    + `"kp_raw":4096,"ki_raw":16384,"max_error":2048,"steps":63,`
    + `"published_by":"someone","published_at":"2026-01-01T00:00:00.000Z"}`

// `path` has a query.
fn pages(engineer: TestClient, path: Str) -> List<Reply> {
  var replies = List<Reply>(), after = ""
  loop {
    page = engineer.get("{path}&after={after}")
    next = json.parse(page.body).at("next").opt_text()
    replies.push(page)
    after = next else return replies
  }
}

test "a database that got a gap before that rule still starts, and counts on from its newest" {
  sets_with_gaps: Sql = """
    insert into gain_set select 'mx', unnest(array[1, 7, 3]), 16, 15, 0, 0, 1, 1, 'someone'
    """
  with_server_after(:allowing_gaps, [old_model, sets_with_gaps], () => {
    expect publish(log_in("admin"), "mx").int_at("version") == 8
    expect breaks("versions_have_no_gaps", copy_of_first_set(10))
  })
}

test "twins that are already stored stay in service, and are revoked together" {
  old_rows: Sql = """
    insert into model values ('mx'), ('vx');
    insert into drive (model, serial)
    values ('mx', 'SN 1'), ('mx', 'sn 1' || chr(10)), ('mx', 'SN 2'), ('vx', 'SN 1')
    """
  with_server_after(:with_exact_serials, [old_rows], () => {
    admin = log_in("admin")
    for model in ["mx", "vx"] { _ = publish(admin, model) }
    drives = [1, 2, 3, 4].map(id => with_key(ask_for_key(admin, id, "admin")))
    expect drives.all(drive => drive.get("/gains").status() == 200)
    before = admin.get("/models/mx/drives")
    expect [0, 1, 2].map(i => before.text_at("items.{i}.serial")) == ["SN 1", "sn 1\n", "SN 2"]
    expect [0, 1, 2].all(i => before.text_at("items.{i}.key_made_by") == id_of(admin, "admin"))
    expect is_taken(register(admin, "mx", "Sn 1"))

    revoked = revoke(admin, 1)
    after = admin.get("/models/mx/drives")
    expect revoked.body == after.json_at("items.0")
    expect after.text_at("items.1.revoked_at") == revoked.text_at("revoked_at")
    expect after.json_at("items.2") == before.json_at("items.2")
    expect drives.map(drive => drive.get("/gains").status()) == [401, 401, 200, 200]
    expect test_db.rows("select id from st_key").size == 2
  })
}

test "versions from before there were stages are released, and no drive has fetched" {
  old_drives: Sql = """
    insert into drive (model, serial) select 'mx', 'SN ' || n from generate_series(1, 250) n
    """
  with_server_after(:without_stages, [old_model, two_old_sets, old_drives], () => {
    admin = log_in("admin")
    expect [1, 2].all(version => is_released_at_once(admin.get("/models/mx/gain-sets/{version}")))
    for page in pages(admin, "/models/mx/drives?behind=false") {
      for i in 0..page.int_at("items.size") {
        expect page.json_at("items.{i}.bench") == "false"
          and page.int_at("items.{i}.due_version") == 2
        expect are_null(page, ["items.{i}.fetched_version", "items.{i}.fetched_at"])
      }
    }

    expect with_key(ask_for_key(admin, 100, "admin")).get("/gains").body == old_second_set
    listed = pages(admin, "/models/mx/drives?behind=true").map(ids_in)
    expect listed.map(ids => ids.size) == [100, 100, 49]
    expect listed.flat_map(ids => ids) == List.filled_by(250, i => i + 1).filter(id => id != 100)
    expect withdraw(admin, "mx", 2).text_at("released_by") == "someone"
  })
}

test "a drive from before there were holds isn't held, and a hold outlasts a restart" {
  old_drive: Sql = """
    insert into drive (model, serial) values ('mx', 'SN 1');
    insert into last_fetch values (1, 2, now())
    """
  with_server_after(:without_holds, [old_model, two_old_sets, old_drive], () => {
    admin = log_in("admin")
    expect standing(admin.get("/models/mx/drives"), "items.0.") == "null 2 2"
    drive = with_key(ask_for_key(admin, 1, "admin"))
    expect drive.get("/gains").body == old_second_set

    expect hold(admin, 1, 1).status() == 200
    kill()
    start([])
    expect fetch(drive) == 1
  })
}
