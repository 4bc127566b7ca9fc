// The routes for publishing gain sets, and for reading them back.
import error
import format { Flat }
import json { Json }
import sql { Row }
import server/db { Page, Tx }
import server/http { Request, Response }
import server/owned
import server/row
import server/row_ids { Id }
import server/verbs { Caller, Verbs }
import ./access { Engineer, GainSets, Models }
import ./exact { Exact }
import ./fixed_point { Format }
import ./models
import ./rejections { Explanation }
import ./stages { History, Stage }
import ./tuning { GainSet, Proposal }

pub fn add_routes(edit router: http.Router<Text>) {
  router.change("POST /models/:model/gain-sets", publish)
  router.change("POST /models/:model/gain-sets/:version/release", release)
  router.change("POST /models/:model/gain-sets/:version/withdraw", withdraw)
  router.query("GET /models/:model/gain-sets", list_versions)
  router.read("GET /models/:model/gain-sets/:version", show_version)
}

pub data Version is Row {
  model: Id<Models>,
  version: Int,
  set: GainSet,
  published_by: Text,
  published_at: Moment,
  history: History,
}

// A version as it's sent to a drive, which can load the raw integers as they are.
pub data VersionForDrive is Json {
  model: Id<Models>,
  version: Int,
  format: Format,
  kp: Exact,
  ki: Exact,
  kp_raw: Int,
  ki_raw: Int,
  max_error: Int,
  steps: Int,
  published_by: Text,
  published_at: Moment,
}

// Says that every field is this version's.
pub spec fn VersionForDrive.shows(self, stored: Version) -> Bool {
  set = stored.set
  @model == stored.model
    and @version == stored.version
    and @format == set.format
    and @kp_raw == set.kp_raw
    and @ki_raw == set.ki_raw
    and @format.stands_for(@kp_raw, @kp)
    and @format.stands_for(@ki_raw, @ki)
    and @max_error == set.max_error
    and @steps == set.steps
    and @published_by == stored.published_by
    and @published_at == stored.published_at
}

pub fn Version.for_drive(self) -> VersionForDrive {
  claim result.shows(self)

  VersionForDrive {
    model: @model,
    version: @version,
    format: @set.format,
    kp: @set.format.decode(@set.kp_raw),
    ki: @set.format.decode(@set.ki_raw),
    kp_raw: @set.kp_raw,
    ki_raw: @set.ki_raw,
    max_error: @set.max_error,
    steps: @set.steps,
    published_by: @published_by,
    published_at: @published_at,
  }
}

// A version as it's shown to an engineer, who also sees its stage.
data VersionForEngineer {
  for_drive: Flat<VersionForDrive>,
  stage: Stage,
  released_by: Text?,
  released_at: Moment?,
  withdrawn_by: Text?,
  withdrawn_at: Moment?,
  withdrawn_reason: Text?,
}

VersionForEngineer is Json { writes_null = true }

fn Version.for_engineer(self) -> VersionForEngineer {
  claim result.for_drive.value.shows(self) and result.stage == @history.stage()

  VersionForEngineer {
    for_drive: Flat(@for_drive()),
    stage: @history.stage(),
    released_by: if @history.is_trial { @history.released_by } else { @published_by },
    released_at: if @history.is_trial { @history.released_at } else { @published_at },
    withdrawn_by: @history.withdrawn_by,
    withdrawn_at: @history.withdrawn_at,
    withdrawn_reason: @history.withdrawn_reason,
  }
}

// ## Publishing

// An engineer whose request has no query. One would be ignored, so `?trial=true` would release a
// set to every drive. It's refused here, before the body or an idempotency key is looked at.
check Uploader { engineer: Engineer }

Uploader is Caller<Text> {
  checks = ["no query"]

  fn enter(_: Engineer, request: Request) {
    if request.target().cut('?').1 is some(query) and not query.is_empty() {
      fail error.bad_request("an upload's fields go in its body, so its address can't have a query")
    }
  }

  fn admit(take by: Engineer, _: (), edit _tx: Tx) -> Uploader { Uploader { engineer: by } }
  fn rank(self) -> Int { @engineer.rank() }
}

data Upload is Json { proposal: Flat<Proposal>, trial: Bool = false }

type Outcome = published(VersionForEngineer) | rejected(Explanation)

Outcome is http.Reply {
  fn respond(take self) -> Response {
    claim result.bytes() is some(body) and match old self {
      :published(version) => result.status == 201 and body == json.encode(version)
      :rejected(explanation) => result.status == 422 and body == json.encode(explanation)
    }

    match self {
      :published(version) => http.json(201, json.encode(version))
      :rejected(explanation) => http.json(422, json.encode(explanation))
    }
  }
}

fn publish(uploader: Uploader, edit tx: Tx, model: Str, upload: Upload) -> Outcome {
  // What's saved is the set that this upload was accepted as, under the model that it was sent to.
  claim before add_version(_, _, saved_model, set, _) {
    saved_model == model and set.is_exactly(upload.proposal.value)
  }

  claim before db.Tx.insert<GainSets, sql.Everyone, NewVersion>(_, _, new) {
    new.model == model
      and new.set.is_exactly(upload.proposal.value)
      and new.published_by == uploader.engineer.id
      and new.is_trial == upload.trial
  }

  // The reply shows the row that was saved, or else says what's wrong and saves nothing.
  claim if succeeds and result is :published(sent) {
    any add_version returned saved {
      sent.for_drive.value.shows(saved)
        and saved.model.value == model
        and saved.set.is_exactly(upload.proposal.value)
    }
  }

  claim if succeeds and result is :rejected(explanation) {
    explanation.is_right_for(upload.proposal.value) and add_version never called
  }

  engineer = uploader.engineer
  proposal = upload.proposal.value
  models.lock(engineer, edit tx, model)
  match tuning.judge(proposal) {
    :accepted(set) =>
      :published(add_version(engineer, edit tx, model, set, upload.trial).for_engineer())
    :rejected(rejection) => :rejected(rejections.explain(proposal, rejection))
  }
}

data NewVersion is Row {
  model: Text,
  version: Int,
  set: GainSet,
  published_by: Text,
  is_trial: Bool,
}

// The model has to be locked, or two uploads could read the same last version.
fn add_version(
  engineer: Engineer,
  edit tx: Tx,
  model: Str,
  set: GainSet,
  is_trial: Bool,
) -> Version {
  claim if succeeds {
    result.model.value == model and result.set == set and result.history.is_trial == is_trial
  }

  // The result is the row that the database gave back, and not a copy of what it was given.
  claim if succeeds {
    any db.Tx.one<Version>(_, _) returned some(stored) { stored == result }
  }

  sets = access.gain_sets(engineer)
  last =
    row.required(tx.one<Int>("select coalesce(max(version), 0) from {sets} where model = {model}"))
  version = last + 1
  tx.insert(sets, NewVersion { model, version, set, published_by: engineer.id, is_trial })

  // No proof can see what a column, a default or a trigger does to a value, and a version can't be
  // mended later. So it's read back before the commit, in the same round trip as the insert.
  saved = row.required(
    tx.one<Version>("select * from {sets} where model = {model} and version = {version}")
  )
  if saved.model.value != model or saved.set != set or saved.history.is_trial != is_trial {
    fail error.other("the database didn't store a gain set as it was given")
  }

  saved
}

// ## Changing a stage

// A version stays tried, so it doesn't matter that a fetch doesn't lock the model.
fn release(engineer: Engineer, edit tx: Tx, model: Str, version: Int) -> VersionForEngineer {
  models.lock(engineer, edit tx, model)
  named = access.gain_sets(engineer).where("model = {model} and version = {version}")
  stored = error.found(tx.one<Version>("select * from {named}"))
  released = access.sendable_sets(engineer, model, is_on_bench: false)
  is_superseded =
    tx.one<Int>("select version from {released} where version > {version} limit 1") is not none
  tried = access.tried_sets(engineer).where("model = {model} and version = {version}")
  is_tried = tx.one<Int>("select version from {tried}") is not none

  match stages.judge_release(stored.history.stage(), is_superseded, is_tried) {
    :already_done => stored.for_engineer()
    :withdrawn => fail error.conflict("that version is withdrawn", code: "withdrawn")
    :superseded => fail error.conflict("a higher version is released", code: "superseded")
    :not_tried =>
      fail error.conflict("no bench drive has been sent that version", code: "not_tried")
    :allowed => row.required(
      tx.execute_one<Version>(
        "update {named} set released_by = {engineer.id}, released_at = now() returning *"
      )
    ).for_engineer()
  }
}

type SizedReason = Text
  where not it.is_blank() and it.char_count() <= 500, "must have 1 to 500 characters"

// Postgres can't store that character.
type Reason = SizedReason where not it.bytes.has(0), "can't have the character U+0000"

data Withdrawal is Json { reason: Reason }

fn withdraw(
  engineer: Engineer,
  edit tx: Tx,
  model: Str,
  version: Int,
  given: Withdrawal,
) -> VersionForEngineer {
  models.lock(engineer, edit tx, model)
  named = access.gain_sets(engineer).where("model = {model} and version = {version}")
  stored = error.found(tx.one<Version>("select * from {named}"))
  if stored.history.stage() == :withdrawn { return stored.for_engineer() }

  withdrawn = tx.execute_one<Version>("""
    update {named}
    set withdrawn_by = {engineer.id}, withdrawn_at = now(), withdrawn_reason = {given.reason}
    returning *
    """)
  row.required(withdrawn).for_engineer()
}

// ## Reading

fn list_versions(
  engineer: Engineer,
  edit tx: Tx,
  model: Str,
  paging: owned.Wanted<100>,
) -> Page<VersionForEngineer> {
  models.check_exists(engineer, edit tx, model)
  sets = access.gain_sets(engineer).where("model = {model}")
  page = tx.page<Version>(sets, "version desc", paging.page())
  Page { items: page.items.map(version => version.for_engineer()), next: page.next }
}

fn show_version(engineer: Engineer, model: Str, version: Int) -> VersionForEngineer {
  claim if succeeds {
    result.for_drive.value.model.value == model and result.for_drive.value.version == version
  }

  sets = access.gain_sets(engineer)
  stored = error.found(
    db.one<Version>("select * from {sets} where model = {model} and version = {version}")
  )

  // A proof can't see which rows a statement picks, so the row is tested here.
  if stored.model.value != model or stored.version != version {
    fail error.other("the database returned another version than was asked for")
  }

  stored.for_engineer()
}
