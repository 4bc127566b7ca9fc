// An engineer uploads a gain set, which becomes its model's next version or else is rejected.
import error
import format { Flat }
import json { Json }
import sql { Row }
import server/db { Tx }
import server/http { Request, Response }
import server/row
import server/verbs { Caller, Verbs }
import ./access { Engineer, GainSets }
import ./gain_sets { Version, VersionForEngineer }
import ./models
import ./rejections { Explanation }
import ./tuning { GainSet, Proposal }

pub fn add_routes(edit router: http.Router<Text>) {
  router.change("POST /models/:model/gain-sets", publish)
}

// An engineer whose request has no query. One would be ignored, so `?trial=true` would release a
// set to every drive. It's refused here, before the body or an idempotency key is looked at.
check Uploader { engineer: Engineer }

Uploader is Caller<Text> {
  checks = ["no query"]

  fn enter(_: Engineer, request: Request) {
    if request.target().cut('?').1 is some(query) and not query.is_empty() {
      fail error.bad_request("an upload's fields go in its body, so its address can't have a query")
    }
  }

  fn admit(take by: Engineer, _: (), edit _tx: Tx) -> Uploader { Uploader { engineer: by } }
  fn rank(self) -> Int { @engineer.rank() }
}

data Upload is Json { proposal: Flat<Proposal>, trial: Bool = false }

type Outcome = published(VersionForEngineer) | rejected(Explanation)

Outcome is http.Reply {
  fn respond(take self) -> Response {
    claim result.bytes() is some(body) and match old self {
      :published(version) => result.status == 201 and body == json.encode(version)
      :rejected(explanation) => result.status == 422 and body == json.encode(explanation)
    }

    match self {
      :published(version) => http.json(201, json.encode(version))
      :rejected(explanation) => http.json(422, json.encode(explanation))
    }
  }
}

fn publish(uploader: Uploader, edit tx: Tx, model: Str, upload: Upload) -> Outcome {
  // What's saved is the set that this upload was accepted as, under the model that it was sent to.
  claim before add_version(_, _, saved_model, set, _) {
    saved_model == model and set.is_exactly(upload.proposal.value)
  }

  claim before db.Tx.insert<GainSets, sql.Everyone, NewVersion>(_, _, new) {
    new.model == model
      and new.set.is_exactly(upload.proposal.value)
      and new.published_by == uploader.engineer.id
      and new.is_trial == upload.trial
  }

  // The reply shows the row that was saved, or else says what's wrong and saves nothing.
  claim if succeeds and result is :published(sent) {
    any add_version returned saved {
      sent.for_drive.value.shows(saved)
        and saved.model.value == model
        and saved.set.is_exactly(upload.proposal.value)
    }
  }

  claim if succeeds and result is :rejected(explanation) {
    explanation.is_right_for(upload.proposal.value) and add_version never called
  }

  engineer = uploader.engineer
  proposal = upload.proposal.value
  models.lock(engineer, edit tx, model)
  match tuning.judge(proposal) {
    :accepted(set) =>
      :published(add_version(engineer, edit tx, model, set, upload.trial).for_engineer())
    :rejected(rejection) => :rejected(rejections.explain(proposal, rejection))
  }
}

data NewVersion is Row {
  model: Text,
  version: Int,
  set: GainSet,
  published_by: Text,
  is_trial: Bool,
}

// The model has to be locked, or two uploads could read the same last version.
fn add_version(
  engineer: Engineer,
  edit tx: Tx,
  model: Str,
  set: GainSet,
  is_trial: Bool,
) -> Version {
  claim if succeeds {
    result.model.value == model and result.set == set and result.history.is_trial == is_trial
  }

  // The result is the row that the database gave back, and not a copy of what it was given.
  claim if succeeds {
    any db.Tx.one<Version>(_, _) returned some(stored) { stored == result }
  }

  sets = access.gain_sets(engineer)
  last =
    row.required(tx.one<Int>("select coalesce(max(version), 0) from {sets} where model = {model}"))
  version = last + 1
  tx.insert(sets, NewVersion { model, version, set, published_by: engineer.id, is_trial })

  // No proof can see what a column, a default or a trigger does to a value, and a version can't be
  // mended later. So it's read back before the commit, in the same round trip as the insert.
  saved = row.required(tx.one<Version>(gain_sets.lookup(engineer, model, version)))
  if saved.model.value != model or saved.set != set or saved.history.is_trial != is_trial {
    fail error.other("the database didn't store a gain set as it was given")
  }

  saved
}
