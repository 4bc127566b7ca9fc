// Adding and listing models.
import server/scenarios { anonymous }
import ./helpers { add_model, is_conflict, log_in, new_engineer, with_server }

with helpers

test "a model's name fits in a path, and is unique whatever its case" {
  with_server(() => {
    admin = log_in("admin")
    expect add_model(anonymous(), "MX-200").status() == 401
    expect add_model(admin, "MX-200").text_at("name") == "MX-200"
    expect is_conflict(add_model(admin, "mx-200"), "name_taken")
    expect add_model(admin, "m".repeat(100)).status() == 201
    for name in ["", "..", "a/b", "a b", "é"] { expect add_model(admin, name).status() == 400 }
    expect add_model(admin, "m".repeat(101)).status() == 400
  })
}

test "models are listed by name" {
  with_server(() => {
    ann = new_engineer("ann")
    for name in ["vx", "mx"] { _ = add_model(ann, name) }
    expect ann.get("/models").json_at("items") == `[{"name":"mx"},{"name":"vx"}]`
  })
}
