// A version's stage says which drives may be sent it.
import json { Json }
import sql { Row }

pub type Stage = trial | released | withdrawn

// What has happened to a version. One that isn't a trial was released by being published, and has
// no release of its own here. That's also how an older build's versions are stored.
pub data History is Row {
  is_trial: Bool,
  released_by: Text?,
  released_at: Moment?,
  withdrawn_by: Text?,
  withdrawn_at: Moment?,
  withdrawn_reason: Text?,
}

pub Stage is Json

pub fn History.stage(self) -> Stage {
  if @withdrawn_at is not none { return :withdrawn }
  if @is_trial and @released_at is none { :trial } else { :released }
}

// A fetch checks its row against this. The statement that picks the row has its own spelling, in
// `due.sendable`, so that one slip can't change both.
pub table may_be_sent(stage: Stage, is_on_bench: Bool) -> Bool {
  :released | _    => true
  :trial    | true => true
  _         | _    => false
}

pub type Release = allowed | already_done | withdrawn | superseded | not_tried

// A version is superseded if a higher one's stage is `released`, and it's tried once it has been
// sent to a bench drive.
pub table judge_release(stage: Stage, is_superseded: Bool, is_tried: Bool) -> Release {
  :released  | _     | _     => :already_done
  :withdrawn | _     | _     => :withdrawn
  :trial     | true  | _     => :superseded
  :trial     | false | false => :not_tried
  :trial     | false | true  => :allowed
}
