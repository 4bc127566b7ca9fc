// Engineers register drives, and revoke them.
import error
import json { Json }
import sql { Row }
import server/db { Page, Tx }
import server/http { Created }
import server/owned
import server/row_ids { Id }
import server/verbs { Verbs }
import ./access { Drives, Engineer, Models }
import ./models

pub fn add_routes(edit router: http.Router<Text>) {
  router.change("POST /models/:model/drives", register)
  router.query("GET /models/:model/drives", list_drives)
  router.change("POST /drives/:id/revoke", revoke)
}

type Serial = Text
  where not it.is_blank() and it.char_count() <= 100, "must have 1 to 100 characters"

data NewDrive is Json { serial: Serial }

data Drive is Row { id: Id<Drives>, model: Id<Models>, serial: Text, revoked_at: Moment? }
Drive is Json { writes_null = true }

fn register(engineer: Engineer, edit tx: Tx, model: Str, new: NewDrive) -> Created<Drive> {
  models.check_exists(engineer, edit tx, model)
  added = tx.execute_one<Drive>("""
    insert into {access.drives(engineer)} (model, serial) values ({model}, {new.serial})
    on conflict do nothing returning *
    """)
  Created(added else fail error.conflict("that drive is already in service", code: "serial_taken"))
}

fn list_drives(
  engineer: Engineer,
  edit tx: Tx,
  model: Str,
  paging: owned.Wanted<100>,
) -> Page<Drive> {
  models.check_exists(engineer, edit tx, model)
  tx.page<Drive>(access.drives(engineer).where("model = {model}"), "id", paging.page())
}

// Revoking a drive again changes nothing, so it's safe to retry.
fn revoke(engineer: Engineer, edit tx: Tx, id: Int) -> Drive {
  error.found(tx.execute_one<Drive>("""
    update {access.drives(engineer)} set revoked_at = coalesce(revoked_at, now())
    where id = {id} returning *
    """))
}
