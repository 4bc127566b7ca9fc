// Drive models. A path names a model by its name and not by a number, so that a slip of the finger
// is unlikely to publish gains for the wrong one.
import error
import json { Json }
import sql { Row }
import server/db { Page, Tx }
import server/http { Created }
import server/owned
import server/row_ids { Id }
import server/verbs { Verbs }
import ./access { Engineer, Models }

pub fn add_routes(edit router: http.Router<Text>) {
  router.change("POST /models", add_model)
  router.read("GET /models", list_models)
}

type ModelName = Text
  where is_model_name(it),
    "must be 1 to 100 letters, digits, dots, dashes or underscores, starting with a letter or digit"

fn is_model_name(name: Str) -> Bool {
  first = name.bytes.first() else return false
  name.size <= 100
    and (first.is_letter() or first.is_digit())
    and name.bytes.all(c => c.is_letter() or c.is_digit() or c is '.' | '-' | '_')
}

data NewModel is Json { name: ModelName }
data Model is Json, Row { name: Id<Models> }

fn add_model(engineer: Engineer, edit tx: Tx, new: NewModel) -> Created<Model> {
  added = tx.execute_one<Model>("""
    insert into {access.models(engineer)} (name) values ({new.name})
    on conflict do nothing returning *
    """)
  Created(added else fail error.conflict("a model already has that name", code: "name_taken"))
}

fn list_models(engineer: Engineer, paging: owned.Wanted<100>) -> Page<Model> {
  db.page<Model>(access.models(engineer), "name", paging.page())
}

// Fails with 404 if no model has this name.
pub fn check_exists(engineer: Engineer, edit tx: Tx, name: Str) {
  _ = error.found(tx.one<Model>("select * from {access.models(engineer)} where name = {name}"))
}

// Like `check_exists`, and locks the model until the commit. So changes to its versions take turns
// across all copies of the server. A fetch or a change to a drive doesn't wait for them.
pub fn lock(engineer: Engineer, edit tx: Tx, name: Str) {
  named = access.models(engineer).where("name = {name}")
  _ = error.found(tx.one<Model>("select * from {named} for no key update"))
}
