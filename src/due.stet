// Which version a drive is due, and when it's behind.
//
// A drive is due the highest of its model's versions that it may be sent. A hold narrows those to
// one, so it can't bring back a withdrawn set, or take a trial off the bench.
//
// That's written twice, in `for_fetch` for one drive and in `statuses` for all of a model's, so
// change the two together. tests/plain_models.tests compares both with one model.
import sql { Row }
import server/db { Tx }
import server/row
import ./access { AdmittedDrive, Engineer, GainSets, StoredDrive }
import ./gain_sets { Version }

// Narrows a model's sets to those that such a drive may be sent. Each of the two conditions has an
// index. A fetch checks its row against `stages.may_be_sent`, so keep that apart from this.
pub fn sendable(sets: sql.Rows<GainSets>, is_on_bench: Bool) -> sql.Rows<GainSets> {
  standing = sets.where("withdrawn_at is null")
  if is_on_bench { standing } else { standing.where("not is_trial or released_at is not null") }
}

// Finds the version that the calling drive is due, if there is one.
pub fn for_fetch(drive: AdmittedDrive) -> sql.Statement<Version> {
  var sets = sendable(access.own_model_sets(drive), drive.bench)
  if drive.held_version is some(held) { sets = sets.where("version = {held}") }
  "select * from {sets} order by version desc limit 1"
}

// A drive, with the version that it would be sent now, and the last that it was.
pub data Status is Row {
  drive: StoredDrive,
  due_version: Int?,
  fetched_version: Int?,
  fetched_at: Moment?,
}

// This second form is for speed, since a filter may have to look at every drive of the model. With
// a case for each kind of drive, Postgres finds each `max` once, and a held version by its key.
pub fn statuses(engineer: Engineer, model: Str) -> sql.Rows<Status> {
  sets = gain_sets.of_model(engineer, model)
  for_bench = sendable(sets, is_on_bench: true)
  for_others = sendable(sets, is_on_bench: false)
  """
    select id, model, serial, revoked_at, bench, held_version, fetched_version, fetched_at,
      case when revoked_at is not null then null
        when held_version is not null and bench
          then (select version from {for_bench} where version = drive.held_version)
        when held_version is not null
          then (select version from {for_others} where version = drive.held_version)
        when bench then (select max(version) from {for_bench})
        else (select max(version) from {for_others})
      end as due_version
    from {access.drives(engineer)} left join {access.last_fetches(engineer)} on drive_id = id
    where model = {model}
    """
}

pub fn status_of(engineer: Engineer, edit tx: Tx, drive: StoredDrive) -> Status {
  row.required(tx.find<Status>(statuses(engineer, drive.model.value), drive.id.value))
}

// A drive in service is behind if its last fetch isn't what it's due, or if it's held and is due
// nothing. That second case only adds held drives that have never fetched. It's written that way so
// that `due_version`, which is slow, is only worked out once.
pub fn only_behind(drives: sql.Rows<Status>) -> sql.Rows<Status> {
  drives.where("""
    revoked_at is null and (fetched_version is distinct from due_version
      or (held_version is not null and fetched_version is null))
    """)
}
