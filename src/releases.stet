// Engineers release a trial to every drive, and withdraw a version that's bad.
import error
import json { Json }
import server/db { Tx }
import server/http
import server/row
import server/verbs { Verbs }
import ./access { Engineer }
import ./due
import ./gain_sets { Version, VersionForEngineer }
import ./models
import ./stages

pub fn add_routes(edit router: http.Router<Text>) {
  router.change("POST /models/:model/gain-sets/:version/release", release)
  router.change("POST /models/:model/gain-sets/:version/withdraw", withdraw)
}

// Locks the version's model, so that none of its stages changes before the commit. Fails with 404
// if there's no such model or version.
fn lock_version(engineer: Engineer, edit tx: Tx, model: Str, version: Int) -> Version {
  models.lock(engineer, edit tx, model)
  error.found(tx.one<Version>(gain_sets.lookup(engineer, model, version)))
}

// A version stays tried, so it doesn't matter that a fetch doesn't lock the model.
fn release(engineer: Engineer, edit tx: Tx, model: Str, version: Int) -> VersionForEngineer {
  stored = lock_version(engineer, edit tx, model, version)
  released = due.sendable(gain_sets.of_model(engineer, model), is_on_bench: false)
  is_superseded =
    tx.one<Int>("select version from {released} where version > {version} limit 1") is not none
  tried = access.tried_sets(engineer).where("model = {model} and version = {version}")
  is_tried = tx.one<Int>("select version from {tried}") is not none

  match stages.judge_release(stored.history.stage(), is_superseded, is_tried) {
    :already_done => stored.for_engineer()
    :withdrawn => fail error.conflict("that version is withdrawn", code: "withdrawn")
    :superseded => fail error.conflict("a higher version is released", code: "superseded")
    :not_tried =>
      fail error.conflict("no bench drive has been sent that version", code: "not_tried")
    :allowed => {
      updated = tx.execute_one<Version>("""
        update {gain_sets.numbered(engineer, model, version)}
        set released_by = {engineer.id}, released_at = now()
        returning *
        """)
      row.required(updated).for_engineer()
    }
  }
}

type SizedReason = Text
  where not it.is_blank() and it.char_count() <= 500, "must have 1 to 500 characters"

// Postgres can't store that character.
type Reason = SizedReason where not it.bytes.has(0), "can't have the character U+0000"

data Withdrawal is Json { reason: Reason }

fn withdraw(
  engineer: Engineer,
  edit tx: Tx,
  model: Str,
  version: Int,
  given: Withdrawal,
) -> VersionForEngineer {
  stored = lock_version(engineer, edit tx, model, version)
  if stored.history.stage() == :withdrawn { return stored.for_engineer() }

  withdrawn = tx.execute_one<Version>("""
    update {gain_sets.numbered(engineer, model, version)}
    set withdrawn_by = {engineer.id}, withdrawn_at = now(), withdrawn_reason = {given.reason}
    returning *
    """)
  row.required(withdrawn).for_engineer()
}
