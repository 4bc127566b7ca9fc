// Fixed-point formats, and which numbers they hold exactly.
import big
import json { Json }
import sql { Row }
import ./exact { Exact }

part proofs/fixed_point

pub type WordBits = Int where 1 <= it <= 64
pub type FractionBits = Int where 0 <= it <= 64

// A signed two's complement word of `word_bits`, including its sign. The integer in that word is
// called raw, and stands for raw / 2^`fraction_bits`. So Q15 has 16 and 15.
pub data Format is Json, Row { word_bits: WordBits, fraction_bits: FractionBits }

// ## What the claims mean

pub spec fn Format.holds(self, raw: Int) -> Bool {
  -(1 << (@word_bits - 1)) <= raw < 1 << (@word_bits - 1)
}

// Says that raw / 2^fraction_bits == units / 10^places, without a division that could round.
pub spec fn Format.stands_for(self, raw: Int, number: Exact) -> Bool {
  raw * big.power(10, number.places) == number.units.value() * big.power(2, @fraction_bits)
}

// Says that `raw` stands for `value`, which isn't padded to more places than a format can need.
spec fn Format.decodes_to(self, raw: Int, value: Exact) -> Bool {
  @stands_for(raw, value) and value.places <= 64
}

pub spec fn Format.represents(self, number: Exact) -> Bool {
  any raw: Int { @holds(raw) and @stands_for(raw, number) }
}

// This is positive if `raw` stands for more than `number`, and negative if it stands for less.
spec fn Format.excess(self, raw: Int, number: Exact) -> Int {
  raw * big.power(10, number.places) - number.units.value() * big.power(2, @fraction_bits)
}

// Says that `nearest` has the format's greatest value below `number` and its least value above it,
// and only leaves a side out if the format has no value there.
pub spec fn Format.is_nearest(self, nearest: Nearest, number: Exact) -> Bool {
  @is_next_below(nearest.below, number) and @is_next_above(nearest.above, number)
}

spec fn Format.is_next_below(self, below: Exact?, number: Exact) -> Bool {
  value = below else return every raw: Int {
    if @holds(raw) { @excess(raw, number) >= 0 }
  }

  any raw: Int { @decodes_to(raw, value) and @is_greatest_below(raw, number) }
}

spec fn Format.is_next_above(self, above: Exact?, number: Exact) -> Bool {
  value = above else return every raw: Int {
    if @holds(raw) { @excess(raw, number) <= 0 }
  }

  any raw: Int { @decodes_to(raw, value) and @is_least_above(raw, number) }
}

spec fn Format.is_greatest_below(self, raw: Int, number: Exact) -> Bool {
  @holds(raw)
    and @excess(raw, number) < 0
    and (not @holds(raw + 1) or @excess(raw + 1, number) >= 0)
}

spec fn Format.is_least_above(self, raw: Int, number: Exact) -> Bool {
  @holds(raw)
    and @excess(raw, number) > 0
    and (not @holds(raw - 1) or @excess(raw - 1, number) <= 0)
}

// ## Converting

fn Format.max_raw(self) -> Int {
  claim result == (1 << (@word_bits - 1)) - 1

  Int.max_value() >> (64 - @word_bits)
}

fn Format.min_raw(self) -> Int { -@max_raw() - 1 }

// Returns the raw integer for `number`, or none if the format can't hold it exactly.
pub fn Format.encode(self, number: Exact) -> Int? {
  claim if result is some(raw) { @holds(raw) and @stands_for(raw, number) }
  claim every raw: Int {
    if @holds(raw) and @stands_for(raw, number) { result == some(raw) }
  }

  steps = @in_steps(number)
  raw = try steps.quotient.to_int()
  if steps.remainder.is_zero() and @min_raw() <= raw <= @max_raw() { raw } else { none }
}

// Returns the number that `raw` stands for.
pub fn Format.decode(self, raw: Int) -> Exact {
  claim @decodes_to(raw, result)

  // Dividing by 2 is multiplying by 5 and dividing by 10.
  proof tens_are_twos_times_fives(@fraction_bits)
  fives = big.Integer.from_int(5).pow(@fraction_bits)
  Exact { units: fives.mul_int(raw), places: @fraction_bits }
}

proof fn tens_are_twos_times_fives(n: Int) {
  claim big.power(10, n) == big.power(2, n) * big.power(5, n)

  if n > 0 { tens_are_twos_times_fives(n - 1) }
}

// Divides `number` by the gap between the format's values, rounding down.
fn Format.in_steps(self, number: Exact) -> big.Division {
  claim every raw: Int {
    @stands_for(raw, number) == (result.quotient.value() == raw and result.remainder.value() == 0)
  }

  claim every raw: Int {
    (@excess(raw, number) <= 0) == (raw <= result.quotient.value())
  }

  number.units.shl(@fraction_bits).div_rem_floor(exact.power_of_ten(number.places))
    else panic("a power of ten isn't zero")
}

// The format's nearest values on each side of a number. Beyond its range, one side has none.
pub data Nearest is Json { below: Exact?, above: Exact? }

// This is for a number that `encode` refused.
pub fn Format.nearest(self, number: Exact) -> Nearest {
  claim if not @represents(number) { @is_nearest(result, number) }

  floor = @in_steps(number).quotient
  if floor.to_int() is some(raw) and @min_raw() <= raw < @max_raw() {
    prove if not @represents(number) { @is_greatest_below(raw, number) }
    return Nearest { below: @decode(raw), above: @decode(raw + 1) }
  }

  if floor.negative {
    prove @is_least_above(@min_raw(), number)
    return Nearest { below: none, above: @decode(@min_raw()) }
  }

  prove if not @represents(number) { @is_greatest_below(@max_raw(), number) }
  Nearest { below: @decode(@max_raw()), above: none }
}

// ## From text to text

// The gain that's sent for a raw integer is the number that the engineer wrote.
pub proof fn gain_is_sent_as_written(format: Format, written: Str) {
  claim if Exact.read(written) is some(gain) and format.encode(gain) is some(raw) {
    exact.spells(written, format.decode(raw))
      and exact.spells("{format.decode(raw)}", format.decode(raw))
  }

  if Exact.read(written) is some(gain) and format.encode(gain) is some(raw) {
    exact.spells_equal_numbers(written, gain, format.decode(raw))
  }
}

// Any of a format's values, such as a `nearest` one, can be copied from a reply into an upload.
pub proof fn printed_value_can_be_uploaded(format: Format, raw: Int, value: Exact) {
  require format.holds(raw), format.decodes_to(raw, value)
  claim Exact.read("{value}") is some(copied) and format.encode(copied) == raw

  values_have_few_digits(format, raw, value)
  if Exact.read("{value}") is some(copied) {
    exact.text_has_one_value("{value}", value, copied)
    stands_for_equal_numbers(format, raw, value, copied)
  }
}
