// The tables, and the rules that the database itself keeps.
import server/api_keys_sql
import server/db
import server/db_rules
import server/idempotency_sql
import server/members
import server/members_sql
import server/session_sql

// Engineers' accounts. A session can publish gains, so it only lasts a working day.
pub const accounts: members_sql.Accounts = members_sql.Accounts {
  options: members.Options { lifetime: 12h },
}

pub type Migrations {}

// At startup the server runs any of these that it hasn't run before. To change a table, add a step
// at the end, and never edit one that has run.
pub Migrations is db.Schema {
  steps = [
    // Another app has another id, so neither starts on the other's database.
    db.app_id("3d6ff6fc816f4356"),
    idempotency_sql.create_table,
    db.step(
      "create_model",
      """
        create table model (name text primary key);
        create unique index model_name_ignoring_case on model (lower(name))
        """,
    ),
    members_sql.create_table,
    session_sql.create_table,
    // The checks repeat the claims on GainSet, for writes that don't come through this program.
    db.step(
      "create_gain_set",
      """
        create table gain_set (
          model text not null references model,
          version bigint not null check (version >= 1),
          word_bits smallint not null check (word_bits between 1 and 64),
          fraction_bits smallint not null check (fraction_bits between 0 and 64),
          kp_raw bigint not null,
          ki_raw bigint not null,
          max_error bigint not null check (max_error between 1 and 4294967295),
          steps bigint not null check (steps between 1 and 4294967295),
          published_by text not null references st_member,
          published_at timestamptz not null default now(),
          primary key (model, version),
          constraint gains_fit_word check (
            kp_raw >> (word_bits - 1) in (0, -1) and ki_raw >> (word_bits - 1) in (0, -1)),
          constraint integrator_fits check (abs(ki_raw::numeric) * max_error * steps <= 2147483647))
        """,
    ),
    // A later step drops this rule, for one that lets a version's stage change.
    db_rules.on_update("gain_set_never_changes", "gain_set", "false"),
    db_rules.on_delete("gain_set_is_kept", "gain_set", "false"),
    db.step(
      "create_drive",
      """
        create table drive (
          id bigserial primary key,
          model text not null references model,
          serial text not null,
          revoked_at timestamptz);
        create index drive_by_model on drive (model, id);
        create unique index serial_in_service on drive (model, serial) where revoked_at is null
        """,
    ),
    db_rules.on_update("drive_keeps_its_model", "drive", "new.model = old.model"),
    db_rules.on_update(
      "revocation_is_final",
      "drive",
      "old.revoked_at is null or new.revoked_at = old.revoked_at",
    ),
    api_keys_sql.create_table,
    // Versions are unique and are never deleted, so the only one that can be added is the next.
    db_rules.on_insert(
      "versions_have_no_gaps",
      "gain_set",
      """
        new.version = 1 or exists (
          select 1 from gain_set previous
          where previous.model = new.model and previous.version = new.version - 1)
        """,
    ).ignorable(),
    // A key names its drive by id. If an id could be freed, a new row could take it, and so bring a
    // revoked drive back or give its key another model's gains.
    db_rules.on_delete("drive_is_kept", "drive", "false").ignorable(),
    db_rules.on_update("drive_keeps_its_id", "drive", "new.id = old.id").ignorable(),
    db_rules.on_update("model_keeps_its_name", "model", "new.name = old.name").ignorable(),
    db_rules.on_delete("model_is_kept", "model", "false").ignorable(),
    // It's for `Unit.in_service`. It can't be unique, since twins may already be stored.
    db.step(
      "index_drive_by_unit",
      """
        create index concurrently if not exists drive_by_unit
        on drive (model, lower(btrim(serial, ' ' || chr(9) || chr(10) || chr(13)) collate "C"))
        where revoked_at is null
        """,
    ),
    // An older build would send trials and withdrawn sets to every drive, so it mustn't start.
    db.step(
      "add_gain_set_stages",
      """
        alter table gain_set
          add column is_trial boolean not null default false,
          add column released_by text references st_member,
          add column released_at timestamptz,
          add column withdrawn_by text references st_member,
          add column withdrawn_at timestamptz,
          add column withdrawn_reason text,
          add constraint release_is_whole check (
            num_nonnulls(released_by, released_at) = 0
              or is_trial and num_nulls(released_by, released_at) = 0),
          add constraint withdrawal_is_whole check (
            num_nulls(withdrawn_by, withdrawn_at, withdrawn_reason) in (0, 3))
        """,
    ).block_rollback(),
    // It's for `due.sendable`, so that a fetch doesn't slow down as trials pile up.
    db.step(
      "index_released_gain_set",
      """
        create index concurrently if not exists released_gain_set on gain_set (model, version)
        where withdrawn_at is null and (not is_trial or released_at is not null)
        """,
    ),
    db_rules.on_update(
      "gain_set_never_changes_but_for_its_stage",
      "gain_set",
      """
        (new.model, new.version, new.word_bits, new.fraction_bits, new.kp_raw, new.ki_raw,
          new.max_error, new.steps, new.published_by, new.published_at, new.is_trial)
        = (old.model, old.version, old.word_bits, old.fraction_bits, old.kp_raw, old.ki_raw,
          old.max_error, old.steps, old.published_by, old.published_at, old.is_trial)
        """,
    ),
    db_rules.on_update(
      "release_is_final",
      "gain_set",
      """
        old.released_at is null
          or new.released_at = old.released_at and new.released_by = old.released_by
        """,
    ),
    db_rules.on_update("withdrawal_is_final", "gain_set", "old.withdrawn_at is null"),
    db_rules.drop("gain_set_never_changes"),
    db.step("add_drive_bench", "alter table drive add column bench boolean not null default false"),
    // It's for `due.sendable`, to a bench drive.
    db.step(
      "index_unwithdrawn_gain_set",
      """
        create index concurrently if not exists unwithdrawn_gain_set on gain_set (model, version)
        where withdrawn_at is null
        """,
    ),
    // The last set that each drive was sent. As it's a table of its own, a fetch only locks its row
    // of `drive`, and never writes to it.
    db.step(
      "create_last_fetch",
      """
        create table last_fetch (
          drive_id bigint primary key references drive,
          fetched_version bigint not null,
          fetched_at timestamptz not null)
        """,
    ),
    // The trials that have been sent to a bench drive.
    db.step(
      "create_tried_set",
      """
        create table tried_set (
          model text not null,
          version bigint not null,
          primary key (model, version),
          foreign key (model, version) references gain_set)
        """,
    ),
    db_rules.on_update(
      "only_a_tried_set_is_released",
      "gain_set",
      """
        new.released_at is null or old.released_at is not null or exists (
          select 1 from tried_set tried where tried.model = new.model and tried.version = new.version)
        """,
    ),
    // An older build would send a held drive each new release, so it mustn't start.
    db.step(
      "add_drive_hold",
      """
        alter table drive
          add column held_version bigint,
          add constraint held_version_exists foreign key (model, held_version) references gain_set
        """,
    ).block_rollback(),
    // Who made each drive's last key. key_origins.stet says why that's recorded twice.
    db.step(
      "create_last_key",
      """
        create table last_key (
          drive_id bigint primary key,
          made_by text not null,
          made_at timestamptz not null)
        """,
    ).ignorable(),
  ]
}
