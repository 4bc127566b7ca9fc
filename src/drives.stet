// Engineers register drives, give each a key, and revoke them.
import error
import json { Json }
import sql { Row }
import server/account { Password }
import server/api_keys_sql
import server/auth
import server/db { Page, Tx }
import server/http { Created, Request, Response }
import server/members
import server/owned
import server/row_ids { Id }
import server/verbs { Verbs }
import ./access { Drives, Engineer, Models }
import ./database { accounts }
import ./models

pub fn add_routes(edit router: http.Router<Text>) {
  router.change("POST /models/:model/drives", register)
  router.query("GET /models/:model/drives", list_drives)
  router.change("POST /drives/:id/revoke", revoke)

  // A key is never stored, so a retry can't be sent the same one. It gets a new one.
  router.with(members.slow, group => {
    group.change_after("POST /drives/:id/key", confirm_password, replace_key, key: :ignored)
  })
}

// Drops what a barcode scanner or a paste adds. `trim` would drop a form feed too.
fn trimmed(typed: Str) -> Str { typed.trim_chars(edges) }

const edges = ascii_set(" \t\r\n")

type SizedSerial = Text
  where not it.is_blank() and trimmed(it).char_count() <= 100, "must have 1 to 100 characters"

type TypedSerial = SizedSerial
  where trimmed(it).bytes.all(c => c >= 0x20 and c != 0x7f), "can't have a control character"

data NewDrive is Json { serial: TypedSerial }

data Drive is Row { id: Id<Drives>, model: Id<Models>, serial: Text, revoked_at: Moment? }
Drive is Json { writes_null = true }

fn register(engineer: Engineer, edit tx: Tx, model: Str, new: NewDrive) -> Created<Drive> {
  models.check_exists(engineer, edit tx, model)
  (drives, serial) = (access.drives(engineer), trimmed(new.serial))

  // The conflict may be with the id, if another program stored a drive under an id of its own
  // choosing. Each try takes the sequence's next one, so that no id is ever given out twice.
  loop {
    added = tx.execute_one<Drive>("""
      insert into {drives} (model, serial) values ({model}, {serial})
      on conflict do nothing returning *
      """)
    if added is some(drive) { return Created(drive) }

    in_service = tx.one<Drive>("""
      select * from {drives} where model = {model} and serial = {serial} and revoked_at is null
      """)
    if in_service is not none {
      fail error.conflict("that drive is already in service", code: "serial_taken")
    }
  }
}

fn list_drives(
  engineer: Engineer,
  edit tx: Tx,
  model: Str,
  paging: owned.Wanted<100>,
) -> Page<Drive> {
  models.check_exists(engineer, edit tx, model)
  tx.page<Drive>(access.drives(engineer).where("model = {model}"), "id", paging.page())
}

// Revoking a drive again changes nothing, so it's safe to retry.
fn revoke(engineer: Engineer, edit tx: Tx, id: Int) -> Drive {
  api_keys_sql.revoke_device_keys(edit tx, "{id}")
  error.found(tx.execute_one<Drive>("""
    update {access.drives(engineer)} set revoked_at = coalesce(revoked_at, now())
    where id = {id} returning *
    """))
}

data Confirmation is Json { password: Password }

// A key outlasts the session that made it, so a stolen session alone mustn't be able to make one.
// Returns the drive's id, for `replace_key`.
fn confirm_password(
  engineer: Engineer,
  take _key: http.CallKey,
  request: Request,
  id: Int,
  given: Confirmation,
) -> Int {
  members.confirm_caller(request, engineer, given.password, accounts)
  id
}

// The drive's last key stops working.
fn replace_key(engineer: Engineer, edit tx: Tx, id: Int) -> Response {
  drive = error.found(tx.find_for_update<Drive>(access.drives(engineer), id))
  if drive.revoked_at is not none {
    fail error.conflict("that drive is revoked", code: "revoked")
  }

  token = auth.new_prefixed_token("drive_")
  options = api_keys_sql.Options { sessions: accounts.sessions() }
  rights = api_keys_sql.device_key_rights("{id}")
  api_keys_sql.revoke_device_keys(edit tx, "{id}")
  _ = api_keys_sql.add(edit tx, engineer, drive.serial, token, options, rights)
  http.json_with_token(201, "key", token)
}
