// Engineers register drives, list them and revoke them.
import error
import format { Flat }
import json { Json }
import server/api_keys_sql
import server/db { Page, Tx }
import server/http { Created }
import server/owned
import server/verbs { Verbs }
import ./access { Engineer, StoredDrive }
import ./due { Status }
import ./key_origins { KeyOrigin }
import ./models
import ./units { TypedSerial, Unit }

pub fn add_routes(edit router: http.Router<Text>) {
  router.change("POST /models/:model/drives", register)
  router.read("GET /models/:model/drives", list_drives)
  router.change("POST /drives/:id/revoke", revoke)
}

// A drive as it's shown to an engineer. It says who made the key that works for it now, if one
// does.
pub data DriveView {
  drive: Flat<StoredDrive>,
  key_made_by: Text?,
  key_made_at: Moment?,
  due_version: Int?,
  fetched_version: Int?,
  fetched_at: Moment?,
}

pub DriveView is Json { writes_null = true }

pub fn view(status: Status, origin: KeyOrigin?) -> DriveView {
  DriveView {
    drive: Flat(status.drive),
    key_made_by: origin?.made_by,
    key_made_at: origin?.made_at,
    due_version: status.due_version,
    fetched_version: status.fetched_version,
    fetched_at: status.fetched_at,
  }
}

// Fails with 404 if there's no such drive, and with 409 if it's revoked.
pub fn lock_in_service(engineer: Engineer, edit tx: Tx, id: Int) -> StoredDrive {
  drive = error.found(tx.find_for_update<StoredDrive>(access.drives(engineer), id))
  if drive.revoked_at is not none {
    fail error.conflict("that drive is revoked", code: "revoked")
  }

  drive
}

// ## Registering

data NewDrive is Json { serial: TypedSerial }

fn serial_taken() -> error.Error {
  error.conflict("that drive is already in service", code: "serial_taken")
}

fn register(engineer: Engineer, edit tx: Tx, model: Str, new: NewDrive) -> Created<DriveView> {
  models.check_exists(engineer, edit tx, model)
  unit = Unit(model, new.serial)
  unit.lock(edit tx)
  if not tx.all<Int>("select id from {unit.in_service(engineer)}").is_empty() {
    fail serial_taken()
  }

  // The id is taken if another program stored a drive under an id of its own choosing. Each try
  // takes the sequence's next one, so that no id is ever given out twice.
  loop {
    added = tx.execute_one<StoredDrive>("""
      insert into {access.drives(engineer)} (model, serial)
      values ({model}, {units.trimmed(new.serial)})
      on conflict (id) do nothing returning *
      """) catch error.Error { status: 409, .. } {
      fail serial_taken()  // Another program has just stored this serial, without the lock.
    }

    if added is some(drive) {
      return Created(view(due.status_of(engineer, edit tx, drive), origin: none))
    }
  }
}

// ## Listing

// A query's Bool would take other spellings too, such as 1.
type Flag = Text where it == "true" or it == "false", "must be true or false"

data Filter is http.Query { behind: Flag = "false" }

// Keys can't be read in a transaction, so they're read after the page, and may be a moment newer.
fn list_drives(
  engineer: Engineer,
  model: Str,
  filter: Filter,
  paging: owned.Wanted<100>,
) -> Page<DriveView> {
  var listed = due.statuses(engineer, model)
  if filter.behind == "true" { listed = due.only_behind(listed) }
  page = db.snapshot(tx => {
    models.check_exists(engineer, edit tx, model)
    tx.page<Status>(listed, "id", paging.page())
  })

  items = page.items.map(status => view(status, key_origins.read(status.drive)))
  Page { items, next: page.next }
}

// ## Revoking

// A drive's twins are revoked with it. Revoking it again changes nothing, even if its unit is back
// in service, so it's safe to retry.
fn revoke(engineer: Engineer, edit tx: Tx, id: Int) -> DriveView {
  named = error.found(tx.find<StoredDrive>(access.drives(engineer), id))
  if named.revoked_at is none {
    in_service = Unit(named.model.value, named.serial).in_service(engineer)
    twins = tx.all<Int>("select id from {in_service} order by id for no key update")

    // It isn't among them if another request has just revoked it, and then any that are, are new.
    if twins.has(id) {
      tx.must_change("update {in_service} set revoked_at = now()")
      for twin in twins { api_keys_sql.revoke_device_keys(edit tx, "{twin}") }
    }
  }

  status = due.status_of(engineer, edit tx, named)
  if status.drive.revoked_at is none { fail error.other("a drive isn't one of its own unit's") }
  view(status, origin: none)
}
