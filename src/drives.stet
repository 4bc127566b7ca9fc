// Engineers register drives, list them, put them on the bench, hold them, and revoke them.
import error
import format { Flat }
import json { Json }
import server/api_keys_sql
import server/db { Page, Tx }
import server/http { Created }
import server/owned
import server/verbs { Verbs }
import ./access { Engineer, StoredDrive }
import ./due { Status }
import ./gain_sets
import ./key_origins { EarlyRead, KeyOrigin }
import ./models
import ./units { TypedSerial, Unit }

pub fn add_routes(edit router: http.Router<Text>) {
  router.change("POST /models/:model/drives", register)
  router.read("GET /models/:model/drives", list_drives)
  router.change_after("POST /drives/:id/bench", read_placement, set_bench)
  router.change_after("POST /drives/:id/hold", read_hold, set_hold)
  router.change("POST /drives/:id/revoke", revoke)
}

data NewDrive is Json { serial: TypedSerial }

// A drive as it's sent. It says who made the key that works for it now, if one does.
data DriveView {
  drive: Flat<StoredDrive>,
  key_made_by: Text?,
  key_made_at: Moment?,
  due_version: Int?,
  fetched_version: Int?,
  fetched_at: Moment?,
}

DriveView is Json { writes_null = true }

fn view(status: Status, origin: KeyOrigin?) -> DriveView {
  DriveView {
    drive: Flat(status.drive),
    key_made_by: origin?.made_by,
    key_made_at: origin?.made_at,
    due_version: status.due_version,
    fetched_version: status.fetched_version,
    fetched_at: status.fetched_at,
  }
}

fn serial_taken() -> error.Error {
  error.conflict("that drive is already in service", code: "serial_taken")
}

fn register(engineer: Engineer, edit tx: Tx, model: Str, new: NewDrive) -> Created<DriveView> {
  models.check_exists(engineer, edit tx, model)
  unit = Unit(model, new.serial)
  unit.lock(edit tx)
  if not tx.all<Int>("select id from {unit.in_service(engineer)}").is_empty() {
    fail serial_taken()
  }

  // The id is taken if another program stored a drive under an id of its own choosing. Each try
  // takes the sequence's next one, so that no id is ever given out twice.
  loop {
    added = tx.execute_one<StoredDrive>("""
      insert into {access.drives(engineer)} (model, serial)
      values ({model}, {units.trimmed(new.serial)})
      on conflict (id) do nothing returning *
      """) catch error.Error { status: 409, .. } {
      fail serial_taken()  // Another program has just stored this serial, without the lock.
    }

    if added is some(drive) {
      return Created(view(due.status_of(engineer, edit tx, drive), origin: none))
    }
  }
}

// A query's Bool would take other spellings too, such as 1.
type Flag = Text where it == "true" or it == "false", "must be true or false"

data Filter is http.Query { behind: Flag = "false" }

// Keys can't be read in a transaction, so they're read after the page, and may be a moment newer.
fn list_drives(
  engineer: Engineer,
  model: Str,
  filter: Filter,
  paging: owned.Wanted<100>,
) -> Page<DriveView> {
  var listed = due.statuses(engineer, model)
  if filter.behind == "true" { listed = due.only_behind(listed) }
  page = db.snapshot(tx => {
    models.check_exists(engineer, edit tx, model)
    tx.page<Status>(listed, "id", paging.page())
  })

  items = page.items.map(status => view(status, key_origins.read(status.drive)))
  Page { items, next: page.next }
}

// The drive has to be locked, so that no fetch or key comes between the change and this reply.
fn view_after_change(
  engineer: Engineer,
  edit tx: Tx,
  drive: StoredDrive,
  origin: EarlyRead,
) -> DriveView {
  view(due.status_of(engineer, edit tx, drive), origin.brought_up_to_date(engineer, edit tx))
}

// Fails with 404 if there's no such drive, and with 409 if it's revoked.
pub fn lock_in_service(engineer: Engineer, edit tx: Tx, id: Int) -> StoredDrive {
  drive = error.found(tx.find_for_update<StoredDrive>(access.drives(engineer), id))
  if drive.revoked_at is not none {
    fail error.conflict("that drive is revoked", code: "revoked")
  }

  drive
}

data Placement is Json { bench: Bool }
data BenchChange { id: Int, bench: Bool, origin: EarlyRead }

fn read_placement(
  engineer: Engineer,
  take _retry: http.CallKey,
  id: Int,
  wanted: Placement,
) -> BenchChange {
  BenchChange { id, bench: wanted.bench, origin: key_origins.read_early(engineer, id) }
}

fn set_bench(engineer: Engineer, edit tx: Tx, change: BenchChange) -> DriveView {
  drive = lock_in_service(engineer, edit tx, change.id)
  tx.must_change(
    "update {access.drives(engineer)} set bench = {change.bench} where id = {change.id}"
  )
  view_after_change(engineer, edit tx, drive, change.origin)
}

// Null lifts the hold, so a `version` that's left out has to be told apart from that.
data Hold is Json { version: Int?? }
data HoldChange { id: Int, version: Int?, origin: EarlyRead }

fn read_hold(engineer: Engineer, take _retry: http.CallKey, id: Int, wanted: Hold) -> HoldChange {
  // Only a null lifts a hold, and never a `version` that's left out.
  claim if succeeds { result.id == id and wanted.version == some(result.version) }

  version = error.check_field("version", wanted.version, "is needed")
  HoldChange { id, version, origin: key_origins.read_early(engineer, id) }
}

// The version may be at any stage. Whether it can be sent is decided at each fetch.
fn set_hold(engineer: Engineer, edit tx: Tx, change: HoldChange) -> DriveView {
  drive = lock_in_service(engineer, edit tx, change.id)
  if change.version is some(version) {
    named = gain_sets.numbered(engineer, drive.model.value, version)
    found = tx.one<Int>("select version from {named}")
    _ = error.check_field("version", found, "must be null or a version of the drive's model")
  }

  tx.must_change(
    "update {access.drives(engineer)} set held_version = {change.version} where id = {change.id}"
  )
  view_after_change(engineer, edit tx, drive, change.origin)
}

// A drive's twins are revoked with it. Revoking it again changes nothing, even if its unit is back
// in service, so it's safe to retry.
fn revoke(engineer: Engineer, edit tx: Tx, id: Int) -> DriveView {
  named = error.found(tx.find<StoredDrive>(access.drives(engineer), id))
  if named.revoked_at is none {
    in_service = Unit(named.model.value, named.serial).in_service(engineer)
    twins = tx.all<Int>("select id from {in_service} order by id for no key update")

    // It isn't among them if another request has just revoked it, and then any that are, are new.
    if twins.has(id) {
      tx.must_change("update {in_service} set revoked_at = now()")
      for twin in twins { api_keys_sql.revoke_device_keys(edit tx, "{twin}") }
    }
  }

  status = due.status_of(engineer, edit tx, named)
  if status.drive.revoked_at is none { fail error.other("a drive isn't one of its own unit's") }
  view(status, origin: none)
}
