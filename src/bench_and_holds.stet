// Engineers put a drive on the bench, and hold it at a version. due.stet says what it then gets.
import error
import json { Json }
import server/db { Tx }
import server/http
import server/verbs { Verbs }
import ./access { Engineer, StoredDrive }
import ./drives { DriveView }
import ./due
import ./gain_sets
import ./key_origins { EarlyRead }

pub fn add_routes(edit router: http.Router<Text>) {
  router.change_after("POST /drives/:id/bench", read_placement, change_drive)
  router.change_after("POST /drives/:id/hold", read_hold, change_drive)
}

type Setting = bench(Bool) | held_version(Int?)
data Change { id: Int, setting: Setting, origin: EarlyRead }

fn Change.new(engineer: Engineer, id: Int, setting: Setting) -> Change {
  claim if succeeds { result.id == id and result.setting == setting }

  Change { id, setting, origin: key_origins.read_early(engineer, id) }
}

data Placement is Json { bench: Bool }

fn read_placement(
  engineer: Engineer,
  take _retry: http.CallKey,
  id: Int,
  wanted: Placement,
) -> Change {
  Change(engineer, id, :bench(wanted.bench))
}

// Null lifts the hold, so a `version` that's left out has to be told apart from that.
data Hold is Json { version: Int?? }

fn read_hold(engineer: Engineer, take _retry: http.CallKey, id: Int, wanted: Hold) -> Change {
  // Only a null lifts a hold, and never a `version` that's left out.
  claim if succeeds {
    result.id == id and result.setting is :held_version(held) and wanted.version == some(held)
  }

  Change(engineer, id, :held_version(error.check_field("version", wanted.version, "is needed")))
}

// The drive stays locked, so no fetch or key comes between the change and its reply.
fn change_drive(engineer: Engineer, edit tx: Tx, change: Change) -> DriveView {
  drive = drives.lock_in_service(engineer, edit tx, change.id)
  rows = access.drives(engineer)
  match change.setting {
    :bench(bench) => tx.must_change("update {rows} set bench = {bench} where id = {change.id}")
    :held_version(held) => {
      if held is some(version) { check_version_exists(engineer, edit tx, drive, version) }
      tx.must_change("update {rows} set held_version = {held} where id = {change.id}")
    }
  }

  origin = change.origin.brought_up_to_date(engineer, edit tx)
  drives.view(due.status_of(engineer, edit tx, drive), origin)
}

// The version may be at any stage. Whether it can be sent is decided at each fetch.
fn check_version_exists(engineer: Engineer, edit tx: Tx, drive: StoredDrive, version: Int) {
  named = gain_sets.numbered(engineer, drive.model.value, version)
  found = tx.one<Int>("select version from {named}")
  _ = error.check_field("version", found, "must be null or a version of the drive's model")
}
