// A drive fetches the version that it's due, and the fetch is recorded.
import error
import server/db { Tx }
import server/http { Request, SignedIn }
import server/verbs { Verbs }
import ./access { AdmittedDrive }
import ./due
import ./gain_sets { Version, VersionForDrive }
import ./stages

pub fn add_routes(edit router: http.Router<Text>) {
  router.with(access.for_drives, group => group.read("GET /gains", fetch_gains))
}

// A fetch locks its drive before it picks a set, so that drive's fetches are recorded in the order
// that their sets were picked.
fn fetch_gains(caller: SignedIn<Text>, request: Request) -> VersionForDrive {
  // A set is only sent to a drive that's in service. It's one stored version of that drive's model,
  // which isn't withdrawn, and has been released unless the drive is on the bench.
  // - That it's the highest of those, for a drive that isn't held, is only tested.
  claim if succeeds {
    any access.key_holder(asked) returned found {
      any access.admit_drive(_, admitted) returned drive {
        any db.Tx.one<Version>(_, _) returned some(stored) {
          asked.id == caller.id
            and admitted.drive_id == found.drive_id
            and result.shows(stored)
            and stored.model.value == drive.model
            and stored.history.withdrawn_at is none
            and (drive.bench
              or not stored.history.is_trial
              or stored.history.released_at is not none)
        }
      }
    }
  }

  // A held drive is sent no version but the one that it's held at.
  claim if succeeds {
    any access.key_holder(asked) returned found {
      any access.admit_drive(_, admitted) returned drive {
        asked.id == caller.id
          and admitted.drive_id == found.drive_id
          and (drive.held_version is none or drive.held_version == result.version)
      }
    }
  }

  // What's sent has been recorded for this drive, and a set is only marked as tried by a bench
  // drive.
  claim if succeeds and request.method != "HEAD" {
    any access.key_holder returned found {
      any access.record_fetch(_, drive, version, _) returned _ {
        drive.id == found.drive_id and version == result.version
      }
    }
  }

  claim before access.record_fetch(_, drive, _, is_trial) { drive.bench or not is_trial }

  holder = access.key_holder(caller)
  db.beside_the_request(() => db.transaction(tx => {
    drive = access.admit_drive(edit tx, holder)
    sent = due_version(edit tx, drive)
    if request.method != "HEAD" {
      access.record_fetch(edit tx, drive, sent.version, sent.history.stage() == :trial)
    }

    sent.for_drive()
  }))
}

fn due_version(edit tx: Tx, drive: AdmittedDrive) -> Version {
  stored = tx.one<Version>(due.for_fetch(drive)) else fail nothing_due(drive)

  // A proof can't see which rows a statement picks, so the row is tested here.
  if stored.model.value != drive.model
      or not stages.may_be_sent(stored.history.stage(), drive.bench)
      or (drive.held_version is some(held) and stored.version != held) {
    fail error.other("the database returned a version that isn't for this drive")
  }

  stored
}

fn nothing_due(drive: AdmittedDrive) -> error.Error {
  if drive.held_version is none {
    return error.not_found("this drive's model has no gain set that it may be sent")
  }

  error.not_found("this drive is held at a version that's withdrawn or isn't released")
}
