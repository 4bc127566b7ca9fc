// The tables, and the rules that the database itself keeps.
import server/db
import server/idempotency_sql
import server/members
import server/members_sql
import server/session_sql

// Engineers' accounts. A session can publish gains, so it only lasts a working day.
pub const accounts: members_sql.Accounts = members_sql.Accounts {
  options: members.Options { lifetime: 12h },
}

pub type Migrations {}

// At startup the server runs any of these that it hasn't run before. To change a table, add a step
// at the end, and never edit one that has run.
pub Migrations is db.Schema {
  steps = [
    // Another app has another id, so neither starts on the other's database.
    db.app_id("3d6ff6fc816f4356"),
    idempotency_sql.create_table,
    db.step(
      "create_model",
      """
        create table model (name text primary key);
        create unique index model_name_ignoring_case on model (lower(name))
        """,
    ),
    members_sql.create_table,
    session_sql.create_table,
  ]
}
