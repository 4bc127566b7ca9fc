// An engineer makes the key that a drive fetches with.
import json { Json }
import server/account { Password }
import server/api_keys_sql
import server/auth
import server/db { Tx }
import server/http { Request, Response }
import server/members
import server/verbs { Verbs }
import ./access { Engineer }
import ./database { accounts }
import ./drives
import ./key_origins

pub fn add_routes(edit router: http.Router<Text>) {
  // A key is never stored, so a retry can't be sent the same one. It gets a new one.
  router.with(members.slow, group => {
    group.change_after("POST /drives/:id/key", confirm_password, replace_key, key: :ignored)
  })
}

data Confirmation is Json { password: Password }

// A key outlasts the session that made it, so a stolen session alone mustn't be able to make one.
// Returns the drive's id, for `replace_key`.
fn confirm_password(
  engineer: Engineer,
  take _retry: http.CallKey,
  request: Request,
  id: Int,
  given: Confirmation,
) -> Int {
  members.confirm_caller(request, engineer, given.password, accounts)
  id
}

// The drive's last key stops working.
fn replace_key(engineer: Engineer, edit tx: Tx, id: Int) -> Response {
  drive = drives.lock_in_service(engineer, edit tx, id)
  token = auth.new_prefixed_token("drive_")
  options = api_keys_sql.Options { sessions: accounts.sessions() }
  rights = api_keys_sql.device_key_rights("{id}")
  api_keys_sql.revoke_device_keys(edit tx, "{id}")
  key = api_keys_sql.add(edit tx, engineer, drive.serial, token, options, rights)
  key_origins.record(engineer, edit tx, id, key)
  http.json_with_token(201, "key", token)
}
