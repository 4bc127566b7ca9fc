// Who is calling, and which rows they may reach. A statement takes each table from one of these
// functions, so a handler can only reach what its caller may.

import keys
import sql
import server/auth
import server/http { SignedIn }
import server/row_ids
import server/tables

// ## Callers

pub type Engineer = SignedIn<Text>

pub fn sign_in(request: http.SignInRequest, admin_token: keys.Key) -> auth.SignIn<Text> {
  proof = auth.verify_key("ADMIN_TOKEN", request.bearer(), admin_token) catch e {
    return auth.key_unavailable(e)
  }

  auth.by_proof_lookup(proof, _ => :found("admin", 0))
}

// ## Tables

pub type Models {}
Models is tables.Shared { name = "model" }

pub Models is row_ids.Table {
  fn column() -> row_ids.Column { Models.whole().ids_in("name") }
}

pub fn models(_: Engineer) -> sql.Writable<Models, sql.Everyone> { Models.rows() }
