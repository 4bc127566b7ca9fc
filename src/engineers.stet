// Engineers' accounts. Nobody signs up by themselves: an admin adds them.
import json { Json, RawJson }
import settings
import server/account { Password }
import server/db { Tx }
import server/http { Anyone, NoLimit, Request, Response }
import server/members
import server/members_sql
import server/verbs { Verbs }
import ./access { Admin, Engineer }
import ./database { accounts }

pub fn add_routes(edit router: http.Router<Text>) {
  router.with(members.slow, group => {
    group.write("POST /login", log_in)
    group.write("POST /password", change_password)
    group.change_after("POST /engineers", hash_first_password, add_engineer)
  })

  router.write("POST /logout", log_out)
  router.read("GET /engineers", list_engineers)
  router.change("POST /engineers/:id/disable", disable_engineer)
}

// Adds the admin that the settings name, unless that name has been used before. An admin can only
// disable a lower role, so each new one gets a role above all the others.
pub fn add_admin_from_settings() {
  highest = members_sql.list().items.map(member => member.role).max() else 0
  role = max(highest + 1, access.admin_role)

  // The library warns unless the name's admin has that role, so an earlier one is looked for here.
  // Any that another copy adds after this has the same role, since the roles were read first.
  name = settings.text("ADMIN_NAME") else return
  if members_sql.by_name(name) is some(member)
      and member.role >= access.admin_role
      and not member.disabled {
    return
  }

  members.add_admin_from_env("ADMIN_NAME", "ADMIN_PASSWORD", accounts, role)
}

// The library slows down wrong guesses, so the route needs no limit of its own.
fn log_in(_: Anyone<NoLimit>, request: Request) -> Response {
  members.log_in_by_name(request, accounts)
}

fn log_out(engineer: Engineer, request: Request) -> Response {
  members.log_out(request, engineer, accounts)
}

data PasswordChange is Json { old_password: Password, new_password: Password }

fn change_password(engineer: Engineer, request: Request, change: PasswordChange) -> Response {
  PasswordChange { old_password, new_password } = change
  members.new_password(request, engineer, old_password, new_password, accounts, (_, member) => {
    member.to_response()
  })
}

data NewEngineer is Json { name: Text, password: Text }
data Hashed { name: Text, password: members.PasswordHash }

// Hashing is slow, so it's done before the transaction begins.
fn hash_first_password(_: Admin, take _retry: http.CallKey, new: NewEngineer) -> Hashed {
  Hashed { name: new.name, password: members.hash_password(new.password, accounts) }
}

fn add_engineer(_: Admin, edit tx: Tx, new: Hashed) -> Response {
  members.add_account(edit tx, new.name, new.password, accounts).to_member().to_response(201)
}

data Engineers is Json { items: List<RawJson> }

fn list_engineers(_: Admin) -> Engineers {
  Engineers { items: members_sql.list().items.map(as_sent) }
}

// A Member's own JSON is its saved form, whose fields aren't named as in the other replies.
fn as_sent(member: members.Member) -> RawJson {
  response = member.to_response()
  json.decode<RawJson>(response.bytes() else panic("this response has no token")) catch _ {
    panic("a member is sent as JSON")
  }
}

// The sets that they published stay, and so do the keys that they gave to drives.
fn disable_engineer(admin: Admin, edit tx: Tx, id: Str) {
  members.disable(edit tx, id, members.as_staff(admin), accounts)
}
