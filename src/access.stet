// Who is calling, and which rows they may reach. A statement takes each table from one of these
// functions, so a handler can only reach what its caller may.

import error
import sql
import server/api_keys_sql
import server/auth
import server/db
import server/http { SignedIn, Staff }
import server/members_sql
import server/row_ids
import server/tables
import ./database

// ## Callers

// Everyone who has an account is an engineer. An admin also manages the accounts.
pub type Engineer = SignedIn<Text>
pub type Admin = Staff<Text>

pub const admin_role = 1

// A bearer token is a drive's key or an engineer's session.
pub fn sign_in(request: http.SignInRequest) -> auth.SignIn<Text> {
  by_key = api_keys_sql.by_api_key(request.bearer(), members_sql.account_of)
  if by_key is not :unknown { return by_key }
  members_sql.identify_caller(request, database.accounts)
}

// A drive's key only works on routes under these options, and a session doesn't work on them.
pub const for_drives: http.Options = http.Options { caller_kinds: ["device"] }

// ## Tables

pub type Models {}
Models is tables.Shared { name = "model" }

pub Models is row_ids.Table {
  fn column() -> row_ids.Column { Models.whole().ids_in("name") }
}

pub type GainSets {}
GainSets is tables.Shared { name = "gain_set" }

pub type Drives {}
Drives is tables.Shared { name = "drive" }

pub Drives is row_ids.Table {
  Key = Int
  fn column() -> row_ids.Column { Drives.whole().ids_in("id") }
}

pub fn models(_: Engineer) -> sql.Writable<Models, sql.Everyone> { Models.rows() }

pub fn gain_sets(_: Engineer) -> sql.Writable<GainSets, sql.Everyone> { GainSets.rows() }
pub fn drives(_: Engineer) -> sql.Writable<Drives, sql.Everyone> { Drives.rows() }

// This is all that a drive can reach. It fails with 401 for any other caller, or a revoked drive.
pub fn own_gain_sets(drive: SignedIn<Text>) -> sql.Rows<GainSets> {
  id = api_keys_sql.device_of(drive).to_int() else panic("a key's device is a drive's id")

  // Revoking a drive removes its key. Its row is checked too, so that no stray key outlasts that.
  model = db.one<Text>("select model from {Drives.rows()} where id = {id} and revoked_at is null")
    else fail error.new(401, "this drive is revoked")
  GainSets.rows().where("model = {model}").read_only()
}
