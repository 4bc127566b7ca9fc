// Who is calling, and which rows they may reach. A statement takes each table from one of these
// functions, so a handler can only reach what its caller may.

import sql
import server/auth
import server/http { SignedIn, Staff }
import server/members_sql
import server/row_ids
import server/tables
import ./database

// ## Callers

// Everyone who has an account is an engineer. An admin also manages the accounts.
pub type Engineer = SignedIn<Text>
pub type Admin = Staff<Text>

pub const admin_role = 1

pub fn sign_in(request: http.SignInRequest) -> auth.SignIn<Text> {
  members_sql.identify_caller(request, database.accounts)
}

// ## Tables

pub type Models {}
Models is tables.Shared { name = "model" }

pub Models is row_ids.Table {
  fn column() -> row_ids.Column { Models.whole().ids_in("name") }
}

pub type GainSets {}
GainSets is tables.Shared { name = "gain_set" }

pub type Drives {}
Drives is tables.Shared { name = "drive" }

pub Drives is row_ids.Table {
  Key = Int
  fn column() -> row_ids.Column { Drives.whole().ids_in("id") }
}

pub fn models(_: Engineer) -> sql.Writable<Models, sql.Everyone> { Models.rows() }

pub fn gain_sets(_: Engineer) -> sql.Writable<GainSets, sql.Everyone> { GainSets.rows() }
pub fn drives(_: Engineer) -> sql.Writable<Drives, sql.Everyone> { Drives.rows() }
