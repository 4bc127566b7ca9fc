// Tells an engineer why their gain set was rejected.
import json { Json }
import server/row_ids
import ./exact { Exact }
import ./fixed_point { Nearest }
import ./tuning { Problem, Proposal, Rejection }

// `error` and `code` are as in the server's other errors.
pub data Explanation is Json {
  error: Text,
  code: Literal = "rejected",
  worst_case: Exact,
  limit: Int = tuning.accumulator_max,
  problems: List<Detail>,
}

// Its text all comes from the request, and none from a row that could be deleted.
pub Explanation is row_ids.Searchable { skip error, worst_case, problems }

// `nearest` is for a gain that isn't representable.
pub data Detail is Json { code: Problem, nearest: Nearest? }

// Says that every field but the sentence in `error` is right for this proposal.
pub spec fn Explanation.is_right_for(self, proposal: Proposal) -> Bool {
  not @problems.is_empty()
    and proposal.has_just(@problems.map(detail => detail.code))
    and proposal.has_worst_case(@worst_case)
    and @limit == (1 << 31) - 1
    and every detail in @problems { detail.has_nearest_for(proposal) }
}

spec fn Detail.has_nearest_for(self, proposal: Proposal) -> Bool {
  match (@code, @nearest) {
    (:kp_not_representable, some(nearest)) => proposal.format.is_nearest(nearest, proposal.kp)
    (:ki_not_representable, some(nearest)) => proposal.format.is_nearest(nearest, proposal.ki)
    (:integrator_overflow, none) => true
    else => false
  }
}

pub fn explain(proposal: Proposal, rejection: Rejection) -> Explanation {
  claim result.worst_case == rejection.worst_case and result.limit == (1 << 31) - 1
  claim result.problems.map(detail => detail.code) == rejection.problems
  claim if proposal.has_just(rejection.problems) {
    every detail in result.problems { detail.has_nearest_for(proposal) }
  }

  reasons = rejection.problems.map(problem => reason(proposal, problem)).join(", and ")
  Explanation {
    error: "{reasons}: the integrator's worst case is {rejection.worst_case}, and its limit is {tuning.accumulator_max}",
    worst_case: rejection.worst_case,
    problems: rejection.problems.map(problem => detail(proposal, problem)),
  }
}

fn reason(proposal: Proposal, problem: Problem) -> Text {
  match problem {
    :kp_not_representable => "the format can't hold kp = {proposal.kp} exactly"
    :ki_not_representable => "the format can't hold ki = {proposal.ki} exactly"
    :integrator_overflow => "the accumulator could overflow"
  }
}

fn detail(proposal: Proposal, problem: Problem) -> Detail {
  claim result.code == problem
  claim if proposal.has_problem(problem) { result.has_nearest_for(proposal) }

  nearest: Nearest? = match problem {
    :kp_not_representable => proposal.format.nearest(proposal.kp)
    :ki_not_representable => proposal.format.nearest(proposal.ki)
    :integrator_overflow => none
  }

  Detail { code: problem, nearest }
}
