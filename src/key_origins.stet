// Who made the key that works for a drive, and when.
//
// The library's keys have the answer, but can't be read in a transaction. So a change to a drive
// reads them early, and may then wait for the drive while someone makes it a new key. The table
// last_key is only there to tell it of that. It can't replace the library's keys, since an earlier
// release made keys without recording them.
import sql { Row }
import server/api_keys_sql
import server/db { Tx }
import ./access { Engineer, StoredDrive }

pub data KeyOrigin is Row { made_by: Text, made_at: Moment }

// ## Outside a transaction

// A revoked drive has none, even if its key was left behind.
pub fn read(drive: StoredDrive) -> KeyOrigin? {
  if drive.revoked_at is not none { return none }
  from_library(drive.id.value)
}

fn from_library(drive_id: Int) -> KeyOrigin? {
  key = try api_keys_sql.list_device_keys("{drive_id}").last_where(key => key.active)
  KeyOrigin { made_by: key.creator, made_at: key.created_at }
}

// ## For a change to a drive

// What the library and last_key each said of a drive before a transaction began.
pub type EarlyRead { drive_id: Int, origin: KeyOrigin?, recorded: KeyOrigin? }

pub fn read_early(engineer: Engineer, drive_id: Int) -> EarlyRead {
  // The record is read first, so that a key that's made between the two reads counts as new.
  recorded = db.one<KeyOrigin>(last_recorded(engineer, drive_id))
  EarlyRead { drive_id, origin: from_library(drive_id), recorded }
}

// The drive has to be locked, and in service.
pub fn EarlyRead.brought_up_to_date(self, engineer: Engineer, edit tx: Tx) -> KeyOrigin? {
  recorded = tx.one<KeyOrigin>(last_recorded(engineer, @drive_id))
  if recorded == @recorded { @origin } else { recorded }
}

// Whatever makes a drive's key has to call this, while it has the drive locked.
pub fn record(engineer: Engineer, edit tx: Tx, drive_id: Int, key: api_keys_sql.Key) {
  tx.execute("""
    insert into {access.last_keys(engineer)} (drive_id, made_by, made_at)
    values ({drive_id}, {key.creator}, {key.created_at})
    on conflict (drive_id) do update set made_by = excluded.made_by, made_at = excluded.made_at
    """)
}

fn last_recorded(engineer: Engineer, drive_id: Int) -> sql.Statement<KeyOrigin> {
  "select made_by, made_at from {access.last_keys(engineer)} where drive_id = {drive_id}"
}
