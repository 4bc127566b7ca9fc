// Adding and listing models.
import json
import server/scenarios { anonymous }
import ./helpers { add_model, is_bad, is_conflict, log_in, new_engineer, with_server }

with helpers

test "a model's name fits in a path, and is unique whatever its case" {
  with_server(() => {
    admin = log_in("admin")
    expect add_model(anonymous(), "MX-200").status() == 401
    expect add_model(admin, "MX-200").text_at("name") == "MX-200"
    expect is_conflict(add_model(admin, "mx-200"), "name_taken")
    expect add_model(admin, "m".repeat(100)).status() == 201
    for name in ["", "..", "a/b", "a b", "é"] { expect add_model(admin, name).status() == 400 }
    expect add_model(admin, "m".repeat(101)).status() == 400
  })
}

test "models are listed by name" {
  with_server(() => {
    ann = new_engineer("ann")
    for name in ["vx", "mx"] { _ = add_model(ann, name) }
    expect ann.get("/models").json_at("items") == `[{"name":"mx"},{"name":"vx"}]`
  })
}

test "models are listed in pages of 1 to 100" {
  with_server(() => {
    ann = new_engineer("ann")
    names = List.filled_by(101, i => "m{i.zero_pad(3)}")
    for name in names { expect add_model(ann, name).status() == 201 }

    first = ann.get("/models")
    expect first.int_at("items.size") == 100
    for i in 0..100 { expect first.text_at("items.{i}.name") == names[i] }
    rest = ann.get("/models?after={first.text_at("next")}")
    expect rest.json_at("items") == `[{"name":"m100"}]`
    expect json.parse(rest.body).at("next").opt_text() is none

    expect ann.get("/models?limit=2").json_at("items") == `[{"name":"m000"},{"name":"m001"}]`
    for limit in ["0", "101", "x"] { expect is_bad(ann.get("/models?limit={limit}"), "limit") }
  })
}
