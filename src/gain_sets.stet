// A stored version of a model's gains, how it's shown, and the routes by which engineers read it.
import error
import format { Flat }
import json { Json }
import sql { Row }
import server/db { Page, Tx }
import server/http
import server/owned
import server/row_ids { Id }
import server/verbs { Verbs }
import ./access { Engineer, GainSets, Models }
import ./exact { Exact }
import ./fixed_point { Format }
import ./models
import ./stages { History, Stage }
import ./tuning { GainSet }

pub fn add_routes(edit router: http.Router<Text>) {
  router.query("GET /models/:model/gain-sets", list_versions)
  router.read("GET /models/:model/gain-sets/:version", show_version)
}

pub data Version is Row {
  model: Id<Models>,
  version: Int,
  set: GainSet,
  published_by: Text,
  published_at: Moment,
  history: History,
}

// A version as it's sent to a drive, which can load the raw integers as they are.
pub data VersionForDrive is Json {
  model: Id<Models>,
  version: Int,
  format: Format,
  kp: Exact,
  ki: Exact,
  kp_raw: Int,
  ki_raw: Int,
  max_error: Int,
  steps: Int,
  published_by: Text,
  published_at: Moment,
}

// Says that every field is this version's.
pub spec fn VersionForDrive.shows(self, stored: Version) -> Bool {
  set = stored.set
  @model == stored.model
    and @version == stored.version
    and @format == set.format
    and @kp_raw == set.kp_raw
    and @ki_raw == set.ki_raw
    and @format.stands_for(@kp_raw, @kp)
    and @format.stands_for(@ki_raw, @ki)
    and @max_error == set.max_error
    and @steps == set.steps
    and @published_by == stored.published_by
    and @published_at == stored.published_at
}

pub fn Version.for_drive(self) -> VersionForDrive {
  claim result.shows(self)

  VersionForDrive {
    model: @model,
    version: @version,
    format: @set.format,
    kp: @set.format.decode(@set.kp_raw),
    ki: @set.format.decode(@set.ki_raw),
    kp_raw: @set.kp_raw,
    ki_raw: @set.ki_raw,
    max_error: @set.max_error,
    steps: @set.steps,
    published_by: @published_by,
    published_at: @published_at,
  }
}

// A version as it's shown to an engineer, who also sees its stage.
pub data VersionForEngineer {
  for_drive: Flat<VersionForDrive>,
  stage: Stage,
  released_by: Text?,
  released_at: Moment?,
  withdrawn_by: Text?,
  withdrawn_at: Moment?,
  withdrawn_reason: Text?,
}

pub VersionForEngineer is Json { writes_null = true }

pub fn Version.for_engineer(self) -> VersionForEngineer {
  claim result.for_drive.value.shows(self) and result.stage == @history.stage()

  VersionForEngineer {
    for_drive: Flat(@for_drive()),
    stage: @history.stage(),
    released_by: if @history.is_trial { @history.released_by } else { @published_by },
    released_at: if @history.is_trial { @history.released_at } else { @published_at },
    withdrawn_by: @history.withdrawn_by,
    withdrawn_at: @history.withdrawn_at,
    withdrawn_reason: @history.withdrawn_reason,
  }
}

pub fn of_model(engineer: Engineer, model: Str) -> sql.Rows<GainSets> {
  access.gain_sets(engineer).where("model = {model}").read_only()
}

// The row of one version, if the model has it.
pub fn numbered(
  engineer: Engineer,
  model: Str,
  version: Int,
) -> sql.Writable<GainSets, sql.Everyone> {
  access.gain_sets(engineer).where("model = {model} and version = {version}")
}

pub fn lookup(engineer: Engineer, model: Str, version: Int) -> sql.Statement<Version> {
  "select * from {numbered(engineer, model, version)}"
}

fn list_versions(
  engineer: Engineer,
  edit tx: Tx,
  model: Str,
  paging: owned.Wanted<100>,
) -> Page<VersionForEngineer> {
  models.check_exists(engineer, edit tx, model)
  page = tx.page<Version>(of_model(engineer, model), "version desc", paging.page())
  Page { items: page.items.map(version => version.for_engineer()), next: page.next }
}

fn show_version(engineer: Engineer, model: Str, version: Int) -> VersionForEngineer {
  claim if succeeds {
    result.for_drive.value.model.value == model and result.for_drive.value.version == version
  }

  stored = error.found(db.one<Version>(lookup(engineer, model, version)))

  // A proof can't see which rows a statement picks, so the row is tested here.
  if stored.model.value != model or stored.version != version {
    fail error.other("the database returned another version than was asked for")
  }

  stored.for_engineer()
}
