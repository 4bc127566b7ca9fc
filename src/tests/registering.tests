// Registering drives: which serials are taken, and which name the same unit.
import sql
import tasks
import server/scenarios { TestClient }
import server/test_db
import ./helpers {
  ModelName, ask_for_key, engineer_with_models, engineer_with_sets, in_line_behind, is_bad,
  is_in_service, is_taken, register, revoke, run_sql, shows_no_key, with_key, with_server,
}

with helpers

// ## Serials

test "a serial that's blank, is too long or has a control character is refused" {
  with_server(() => {
    ann = engineer_with_sets()
    for serial in ["SN\n2", "SN\u{0}2", "SN\u{7f}", "SN\u{c}", " \t", "\u{a0}", "x".repeat(101)] {
      expect is_bad(register(ann, "mx", serial), "serial")
    }

    expect test_db.rows("select * from drive").is_empty()
  })
}

test "any serial is stored as it's typed between its edges, or else is refused by name" (
  middle: Text,
  code: u8,
  before: Edge,
  after: Edge,
) {
  with_server(() => {
    serial = "a{middle}{Char(code)}z"
    reply = register(engineer_with_models(), "mx", "{before.text}{serial}{after.text}")
    if serial.char_count() <= 100 and serial.char_list().all(c => Int(c) >= 32 and Int(c) != 127) {
      expect reply.status() == 201 and reply.text_at("serial") == serial
    } else {
      expect is_bad(reply, "serial")
    }
  })
}

test "a serial is trimmed, and names the same unit whatever the case of A to Z" {
  with_server(() => {
    ann = engineer_with_sets()
    first = register(ann, "mx", " SN 1\r\n")
    expect first.status() == 201 and first.text_at("serial") == "SN 1"
    expect shows_no_key(first)
    for serial in ["sn 1", "SN 1\t"] { expect is_taken(register(ann, "mx", serial)) }
    expect register(ann, "vx", "sn 1").status() == 201

    for serial in ["SN  1", "É1", "é1"] {
      expect register(ann, "mx", serial).text_at("serial") == serial
    }

    longest = "x".repeat(100)
    expect register(ann, "mx", " {longest}\n").text_at("serial") == longest
  })
}

// ## One unit is one drive

test "a model has one drive in service for each serial number" {
  with_server(() => {
    ann = engineer_with_models()
    id = register(ann, "mx", "SN 1").int_at("id")
    expect is_taken(register(ann, "mx", "SN 1"))
    expect register(ann, "vx", "SN 1").status() == 201
    expect register(ann, "zx", "SN 1").status() == 404
    expect register(ann, "mx", " ").status() == 400

    expect revoke(ann, id).status() == 200
    expect register(ann, "mx", "SN 1").int_at("id") != id
    listed = ann.get("/models/mx/drives")
    expect listed.int_at("items.size") == 2
    expect listed.json_at("items.0.revoked_at") != "null"
    expect listed.json_at("items.1.revoked_at") == "null"
  })
}

test "a new serial number isn't called taken when an imported drive has the next id" {
  with_server(() => {
    ann = engineer_with_models()
    run_sql("insert into drive (id, model, serial) values (1, 'vx', 'imported')")
    expect register(ann, "mx", "SN 1").status() == 201
  })
}

type DriveId = Int where 1 <= it <= 4
type Unit = first | second | third
type Change = add(ModelName, Unit) | import_as(DriveId, ModelName, Unit) | retire(DriveId)
type Changes = List<Change> where it.size <= 10

test "a serial number is refused just when that drive is in service" (changes: Changes) {
  set_time_limit(5m)
  with_server(() => {
    ann = engineer_with_models()
    for change in changes {
      match change {
        :add(model, unit) => if is_in_service(model.name, unit.name) {
          expect is_taken(register(ann, model.name, unit.name))
        } else {
          expect register(ann, model.name, unit.name).status() == 201
          expect is_in_service(model.name, unit.name)
        }
        :import_as(id, model, unit) => run_sql("""
          insert into drive (id, model, serial) values ({id}, {model.name}, {unit.name})
          on conflict do nothing
          """)
        :retire(id) => _ = revoke(ann, id)
      }
    }
  })
}

// ## Races

test "of registrations of one unit at the same time, only one succeeds" {
  with_server(() => {
    ann = engineer_with_sets()
    serials = ["ab-7", "AB-7", "Ab-7 ", "aB-7\n"]
    replies = tasks.map_index(20, i => register(ann, "mx", serials[i % 4]))
    expect replies.count(reply => reply.status() == 201) == 1 and replies.count(is_taken) == 19
  })
}

test "a serial is called taken if another program stores it during its registration" {
  with_server(() => {
    ann = engineer_with_sets()
    importing: sql.Statement = "insert into drive values (100, 'mx', 'SN 1')"
    expect is_taken(in_line_behind(importing, 1, _ => register(ann, "mx", "SN 1"))[0])
  })
}

// ## Against a plain model

// No two of these are the same unit. Only A to Z differ between a row's two spellings.
table LookAlike | upper: Str   | lower: Str {
  plain         | "SN I"       | "sn i"
  wide          | "SN  I"      | "sn  i"
  dotless       | "SN ı"       | "sn ı"
  padded        | "SN I\u{a0}" | "sn i\u{a0}"
  big_accent    | "ÉZ"         | "Éz"
  small_accent  | "éZ"         | "éz"
}

table Edge | text: Str {
  bare     | ""
  space    | " "
  tab      | "\t"
  scanned  | "\r\n"
}

data Typed { model: ModelName, unit: LookAlike, is_upper: Bool, before: Edge, after: Edge }

fn Typed.trimmed(self) -> Str {
  if @is_upper { @unit.upper } else { @unit.lower }
}

fn Typed.serial(self) -> Text { "{@before.text}{@trimmed()}{@after.text}" }

// A drive as a plain model has it. It knows its unit, so it never compares serials.
data PlainDrive { id: Int, typed: Typed, stored: Text, is_revoked: Bool = false, key: TestClient }

fn PlainDrive.serves_as(self, typed: Typed) -> Bool {
  not @is_revoked and @typed.model == typed.model and @typed.unit == typed.unit
}

// `store` adds a drive as it's typed, as the program once did, so it can make twins.
type FleetStep = enroll(Typed) | store(Typed) | cut_off(u8)
type FleetSteps = List<FleetStep> where it.size <= 8

data PlainFleet { drives: List<PlainDrive> = [] }

fn PlainFleet.add(edit self, ann: TestClient, id: Int, typed: Typed, stored: Str) {
  @drives.push(PlainDrive { id, typed, stored, key: with_key(ask_for_key(ann, id)) })
}

// Takes the step on both the server and the model.
fn PlainFleet.act(edit self, ann: TestClient, step: FleetStep) {
  match step {
    :enroll(typed) => {
      reply = register(ann, typed.model.name, typed.serial())
      if @drives.any(drive => drive.serves_as(typed)) {
        expect is_taken(reply)
      } else {
        @add(ann, reply.int_at("id"), typed, typed.trimmed())
      }
    }
    :store(typed) => {
      if @drives.any(drive => drive.serves_as(typed) and drive.stored == typed.serial()) { return }
      id = 100 + @drives.size
      run_sql("insert into drive values ({id}, {typed.model.name}, {typed.serial()})")
      @add(ann, id, typed, typed.serial())
    }
    :cut_off(pick) => {
      named = @drives[pick % @drives.size]
      expect revoke(ann, named.id).int_at("id") == named.id
      for edit drive in @drives {
        if not named.is_revoked and drive.serves_as(named.typed) { drive.is_revoked = true }
      }
    }
  }
}

fn PlainFleet.check(self, ann: TestClient) {
  for model in ModelName.all {
    listed = ann.get("/models/{model.name}/drives")
    drives = @drives.filter(drive => drive.typed.model == model).sorted_by(drive => drive.id)
    expect listed.int_at("items.size") == drives.size
    for i, drive in drives {
      expect listed.text_at("items.{i}.serial") == drive.stored
      expect (listed.json_at("items.{i}.revoked_at") != "null") == drive.is_revoked
      expect drive.key.get("/gains").status() == if drive.is_revoked { 401 } else { 200 }
    }
  }
}

test "a unit is registered once, and revoking it cuts off all of its keys and no others" (
  first: Typed,
  steps: FleetSteps,
  is_turkish: Bool,
) {
  set_time_limit(5m)
  with_server(() => {
    // There, lower('I') isn't 'i', and lower('É') is 'é'.
    if is_turkish {
      run_sql(`alter table drive alter serial type text collate "tr-x-icu"`)
    }

    ann = engineer_with_sets()

    // Every run starts with twins, and comes back to their unit at the end.
    twin = Typed { ..first, is_upper: not first.is_upper }
    opening: List<FleetStep> = [:store(first), :store(twin)]
    closing: List<FleetStep> = [:cut_off(0), :enroll(first), :enroll(twin)]
    var fleet = PlainFleet {}
    for step in opening + steps + closing {
      fleet.act(ann, step)
      fleet.check(ann)
    }
  })
}
