// Who is calling, and which rows they may reach. A statement takes each table from one of these
// functions, so a handler can only reach what its caller may.

import error
import json { Json }
import sql { Row }
import server/api_keys_sql
import server/auth
import server/db { Tx }
import server/http { SignedIn, Staff }
import server/members_sql
import server/row_ids { Id }
import server/tables
import ./database

// ## Callers

// Everyone who has an account is an engineer. An admin also manages the accounts.
pub type Engineer = SignedIn<Text>
pub type Admin = Staff<Text>

// This is the first admin's role. Later admins have higher ones.
pub const admin_role = 1

// A bearer token is a drive's key or an engineer's session.
pub fn sign_in(request: http.SignInRequest) -> auth.SignIn<Text> {
  by_key = api_keys_sql.by_api_key(request.bearer(), members_sql.account_of)
  if by_key is not :unknown { return by_key }
  members_sql.identify_caller(request, database.accounts)
}

// A drive's key only works on routes under these options, and a session doesn't work on them.
pub const for_drives: http.Options = http.Options { caller_kinds: ["device"] }

// ## Tables

pub type Models {}
Models is tables.Shared { name = "model" }

pub Models is row_ids.Table {
  fn column() -> row_ids.Column { Models.whole().ids_in("name") }
}

pub type GainSets {}
GainSets is tables.Shared { name = "gain_set" }

pub type Drives {}
Drives is tables.Shared { name = "drive" }

pub Drives is row_ids.Table {
  Key = Int
  fn column() -> row_ids.Column { Drives.whole().ids_in("id") }
}

// A row of that table, whether or not it's revoked. Engineers are shown all of these fields.
pub data StoredDrive is Row {
  id: Id<Drives>,
  model: Id<Models>,
  serial: Text,
  revoked_at: Moment?,
  bench: Bool,
  held_version: Int?,
}

pub StoredDrive is Json { writes_null = true }

pub type LastFetches {}
LastFetches is tables.Shared { name = "last_fetch" }

pub type LastKeys {}
LastKeys is tables.Shared { name = "last_key" }

pub type TriedSets {}
TriedSets is tables.Shared { name = "tried_set" }

// ## What an engineer may reach

pub fn models(_: Engineer) -> sql.Writable<Models, sql.Everyone> { Models.rows() }
pub fn gain_sets(_: Engineer) -> sql.Writable<GainSets, sql.Everyone> { GainSets.rows() }
pub fn drives(_: Engineer) -> sql.Writable<Drives, sql.Everyone> { Drives.rows() }
pub fn last_fetches(_: Engineer) -> sql.Rows<LastFetches> { LastFetches.rows().read_only() }
pub fn last_keys(_: Engineer) -> sql.Writable<LastKeys, sql.Everyone> { LastKeys.rows() }
pub fn tried_sets(_: Engineer) -> sql.Rows<TriedSets> { TriedSets.rows().read_only() }

// ## What a drive may reach

// Says which drive a caller's key was made for.
pub type KeyHolder { pub readonly drive_id: Int }

// Fails with 401 for a caller who isn't a drive. A key can't be read in a transaction.
pub fn key_holder(caller: SignedIn<Text>) -> KeyHolder {
  claim if succeeds {
    any api_keys_sql.device_of(asked) returned device {
      asked.id == caller.id and parsed_int(device) == result.drive_id
    }
  }

  id = api_keys_sql.device_of(caller).to_int() else panic("a key's device is a drive's id")
  KeyHolder { drive_id: id }
}

// The drive that's calling, once it's locked and is found to be in service. Unlike a StoredDrive,
// it grants access, so only `admit_drive` makes one.
pub type AdmittedDrive {
  pub readonly id: Int,
  pub readonly model: Text,
  pub readonly bench: Bool,
  pub readonly held_version: Int?,
}

// Locks the drive's row until the commit. Fails with 401 for a revoked drive.
pub fn admit_drive(edit tx: Tx, holder: KeyHolder) -> AdmittedDrive {
  // It's the drive that the caller's key was made for.
  claim if succeeds { result.id == holder.drive_id }

  // Its row was read for this request, and wasn't revoked.
  claim if succeeds {
    any db.Tx.find_for_update<StoredDrive>(_, _, _) returned some(row) {
      row.id.value == result.id
        and row.revoked_at is none
        and row.model.value == result.model
        and row.bench == result.bench
        and row.held_version == result.held_version
    }
  }

  id = holder.drive_id
  found = tx.find_for_update<StoredDrive>(Drives.rows(), id)

  // Revoking a drive removes its key. Its row is checked too, so that no stray key outlasts that.
  row = found else fail revoked()
  if row.id.value != id {
    fail error.other("the database returned another drive's row")
  }

  if row.revoked_at is not none { fail revoked() }
  AdmittedDrive { id, model: row.model.value, bench: row.bench, held_version: row.held_version }
}

fn revoked() -> error.Error { error.new(401, "this drive is revoked") }

// This is all that a drive's fetch can read. Only `due` may call it, and narrows it further.
pub fn own_model_sets(drive: AdmittedDrive) -> sql.Rows<GainSets> {
  GainSets.rows().where("model = {drive.model}").read_only()
}

// This is all that a drive can write. `now()` would be from before the wait for the drive's lock.
pub fn record_fetch(edit tx: Tx, drive: AdmittedDrive, version: Int, is_trial: Bool) {
  tx.execute("""
    insert into {LastFetches.rows()} (drive_id, fetched_version, fetched_at)
    values ({drive.id}, {version}, clock_timestamp())
    on conflict (drive_id) do update
    set fetched_version = excluded.fetched_version, fetched_at = excluded.fetched_at
    """)

  if is_trial {
    tx.execute("""
      insert into {TriedSets.rows()} (model, version) values ({drive.model}, {version})
      on conflict do nothing
      """)
  }
}
