// Decides whether a gain set is safe to publish.
import big
import json { Json }
import sql { Row }
import u128 { U128 }
import ./exact { Exact }
import ./fixed_point { Format }

pub const accumulator_max = 2_147_483_647

// Zero isn't allowed, since it would let any gain pass. With two of these and a 64-bit gain, the
// worst case is below 2^127.
pub type Count = Int where 1 <= it <= 4_294_967_295

// What an engineer sends. `max_error` is the largest current error of either sign, in the drive's
// own counts, and `steps` is how many errors are added up before the integrator is clamped.
pub data Proposal is Json { format: Format, kp: Exact, ki: Exact, max_error: Count, steps: Count }

// A set that a drive may run. It comes from `judge`, or from a stored row, which is tested against
// these claims as it's read.
pub type GainSet {
  pub readonly format: Format,
  pub readonly kp_raw: Int,
  pub readonly ki_raw: Int,
  pub readonly max_error: Count,
  pub readonly steps: Count,
}
  claim @format.holds(@kp_raw) and @format.holds(@ki_raw)
  claim fits_accumulator(@ki_raw, @max_error, @steps)

pub GainSet is Row

// The error may have either sign, so the product has to fit with both.
spec fn fits_accumulator(ki_raw: Int, max_error: Int, steps: Int) -> Bool {
  -(1 << 31) <= ki_raw * max_error * steps < 1 << 31
    and -(1 << 31) <= ki_raw * -max_error * steps < 1 << 31
}

pub type Problem = kp_not_representable | ki_not_representable | integrator_overflow

// `worst_case` is in the accumulator's units. It's a fraction if the integral gain falls between
// two of the format's values.
pub data Rejection { problems: List<Problem>, worst_case: Exact }

pub type Verdict = accepted(GainSet) | rejected(Rejection)

pub fn judge(proposal: Proposal) -> Verdict {
  // An accepted set is just what was proposed.
  claim if result is :accepted(set) { set.is_exactly(proposal) }

  // A safe proposal is never rejected.
  claim every kp_raw: Int, ki_raw: Int {
    if proposal.is_safe_as(kp_raw, ki_raw) { result is :accepted(_) }
  }

  // A rejection names just what's wrong, and has the exact worst case.
  claim if result is :rejected(rejection) {
    not rejection.problems.is_empty() and proposal.has_worst_case(rejection.worst_case)
  }

  claim if result is :rejected(rejection) { proposal.has_just(rejection.problems) }

  Proposal { format, kp, ki, max_error, steps } = proposal
  (encoded_kp, encoded_ki) = (format.encode(kp), format.encode(ki))

  var problems = List<Problem>()
  if encoded_kp is none { problems.push(:kp_not_representable) }
  match encoded_ki {
    none => problems.push(:ki_not_representable)
    some(ki_raw) => if can_overflow(ki_raw, max_error, steps) {
      problems.push(:integrator_overflow)
    } else if encoded_kp is some(kp_raw) {
      return :accepted(GainSet { format, kp_raw, ki_raw, max_error, steps })
    }
  }

  :rejected(Rejection { problems, worst_case: proposal.worst_case() })
}

fn can_overflow(ki_raw: Int, max_error: Count, steps: Count) -> Bool {
  claim result == not fits_accumulator(ki_raw, max_error, steps)
  claim never panics

  // The least Int has a magnitude that isn't an Int.
  magnitude = u64(max(i128(ki_raw), -i128(ki_raw)))
  U128 { low: accumulator_max }.less(u128.mul_wide(magnitude, u64(max_error) * u64(steps)))
}

// This works from the gain as it was written, which may have no raw integer or be of any size, so
// that every rejection has a worst case to show.
fn Proposal.worst_case(self) -> Exact {
  claim @has_worst_case(result)

  units = @ki.units.abs().shl(@format.fraction_bits).mul_int(@max_error).mul_int(@steps)
  Exact { units, places: @ki.places }
}

// ## What the claims mean

pub spec fn GainSet.is_exactly(self, proposal: Proposal) -> Bool {
  @format == proposal.format
    and @format.stands_for(@kp_raw, proposal.kp)
    and @format.stands_for(@ki_raw, proposal.ki)
    and @max_error == proposal.max_error
    and @steps == proposal.steps
}

spec fn Proposal.is_safe_as(self, kp_raw: Int, ki_raw: Int) -> Bool {
  @format.holds(kp_raw)
    and @format.stands_for(kp_raw, @kp)
    and @format.holds(ki_raw)
    and @format.stands_for(ki_raw, @ki)
    and fits_accumulator(ki_raw, @max_error, @steps)
}

// An integral gain that isn't representable has no raw integer, so it has no overflow either.
pub spec fn Proposal.has_problem(self, problem: Problem) -> Bool {
  match problem {
    :kp_not_representable => not @format.represents(@kp)
    :ki_not_representable => not @format.represents(@ki)
    :integrator_overflow => any ki_raw: Int {
      @format.holds(ki_raw)
        and @format.stands_for(ki_raw, @ki)
        and not fits_accumulator(ki_raw, @max_error, @steps)
    }
  }
}

// Says that `problems` lists each problem that the proposal has once, and no other.
pub spec fn Proposal.has_just(self, problems: [Problem]) -> Bool {
  every problem: Problem { problems.count_of(problem) == Int(@has_problem(problem)) }
}

// Says that `value` is |ki| × 2^fraction_bits × max_error × steps.
pub spec fn Proposal.has_worst_case(self, value: Exact) -> Bool {
  magnitude = max(@ki.units.value(), -@ki.units.value())
  value.places == @ki.places
    and value.units.value() == magnitude * big.power(2, @format.fraction_bits) * @max_error * @steps
}

// ## The harm that the bound is there to prevent

// What an integrator holds after adding up `errors` from zero, if it had as many bits as it needed.
spec fn integrated(ki_raw: Int, errors: [Int]) -> Int {
  last = errors.last() else return 0
  integrated(ki_raw, errors[..errors.size - 1]) + ki_raw * last
}

// Whatever errors a drive meets within its set's bounds, and at whichever step you look, its
// accumulator hasn't overflowed.
pub proof fn integrator_never_overflows(set: GainSet, errors: [Int]) {
  require errors.size <= set.steps
  require every error in errors { -set.max_error <= error <= set.max_error }
  claim -2_147_483_648 <= integrated(set.ki_raw, errors) <= 2_147_483_647

  each_step_is_bounded(set.ki_raw, set.max_error, errors)
}

proof fn each_step_is_bounded(ki_raw: Int, max_error: Int, errors: [Int]) {
  require every error in errors { -max_error <= error <= max_error }

  spec per_step = max(ki_raw, -ki_raw) * max_error
  claim -per_step * errors.size <= integrated(ki_raw, errors) <= per_step * errors.size

  if errors.size > 0 {
    each_step_is_bounded(ki_raw, max_error, errors[..errors.size - 1])
  }
}
