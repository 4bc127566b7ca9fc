// Decimal numbers that are never rounded. A gain is read into one of these straight from its text,
// since going through a float could turn a gain that doesn't fit its format into one that does.
import big
import format
import json { Json }

part proofs/exact

// The number `units` / 10^`places`. Careful: `==` compares those parts, so 0.5 isn't 0.50.
pub data Exact { units: big.Integer, places: Size }

// These only limit the work that a request can cause. Any gain that fits a format can be written
// in 65 digits, with no exponent.
const max_digits = 200
const max_exponent = 999

// ## What the claims mean

// The parts of a number as it's written. In -12.50e+3, they're the minus, 12, 50, e and +3. The
// fraction and the exponent are empty if they're left out.
pub spec data Numeral {
  is_negative: Bool,
  whole: List<u8>,
  fraction: List<u8>,
  e: u8,
  exponent: List<u8>,
}

spec fn is_digits(text: [u8]) -> Bool {
  every c in text { '0' <= c <= '9' }
}

spec fn Numeral.is_well_formed(self) -> Bool {
  @whole.size > 0
    and is_digits(@whole)
    and is_digits(@fraction)
    and (@e == 'e' or @e == 'E')
    and (@exponent.size == 0 or parsed_int(@exponent) is not none)
}

spec fn Numeral.unsigned(self) -> [u8] {
  if @fraction.size == 0 { @whole } else { @whole + ['.'] + @fraction }
}

spec fn Numeral.mantissa(self) -> [u8] {
  if @is_negative { ['-'] + @unsigned() } else { @unsigned() }
}

pub spec fn Numeral.is_written_as(self, text: [u8]) -> Bool {
  @is_well_formed()
    and text == if @exponent.size == 0 { @mantissa() } else { @mantissa() + [@e] + @exponent }
}

spec fn Numeral.power(self) -> Int { parsed_int(@exponent) else 0 }

pub spec fn Numeral.is_within_limits(self) -> Bool {
  @whole.size + @fraction.size <= 200 and -999 <= @power() <= 999
}

// The numeral's value is `numerator` / `denominator`. A `big.power` with a negative exponent is 1,
// so the exponent only counts in one of the two.
pub spec fn Numeral.numerator(self) -> Int {
  magnitude =
    value_of_digits(@whole, 10) * big.power(10, @fraction.size) + value_of_digits(@fraction, 10)
  (if @is_negative { -magnitude } else { magnitude }) * big.power(10, @power())
}

pub spec fn Numeral.denominator(self) -> Int {
  big.power(10, @fraction.size) * big.power(10, -@power())
}

pub spec fn Numeral.has_value(self, number: Exact) -> Bool {
  @numerator() * big.power(10, number.places) == number.units.value() * @denominator()
}

// Says that `text` is a decimal number whose value is exactly `number`.
pub spec fn spells(text: [u8], number: Exact) -> Bool {
  any numeral: Numeral { numeral.is_written_as(text) and numeral.has_value(number) }
}

pub spec fn is_readable_as(text: [u8], number: Exact) -> Bool {
  any numeral: Numeral {
    numeral.is_written_as(text) and numeral.has_value(number) and numeral.is_within_limits()
  }
}

pub spec fn Exact.equals(self, other: Exact) -> Bool {
  @units.value() * big.power(10, other.places) == other.units.value() * big.power(10, @places)
}

pub spec fn Exact.has_few_digits(self) -> Bool {
  @units.magnitude.value() < big.power(10, 200) and @places < 200
}

// ## Reading and printing

pub fn power_of_ten(exponent: Size) -> big.Integer { big.Integer.from_int(10).pow(exponent) }

pub Exact is FromText {
  is_number = true
  misfit = "must be a decimal number of up to 200 digits, with any exponent from -999 to 999"

  // Reads a number such as 12, -0.375 or 3.0517578125e-05.
  fn read(text: Str) -> Exact? {
    claim if result is some(number) { spells(text, number) }

    // Every number that's within the limits is read.
    claim every numeral: Numeral {
      if numeral.is_written_as(text) and numeral.is_within_limits() {
        result is some(number) and numeral.has_value(number)
      }
    }

    (mantissa, exponent_text) = cut_at_exponent(text)
    (whole, after_point) = mantissa.trim_prefix("-").cut('.')
    (is_negative, fraction) = (mantissa.starts_with("-"), after_point else "")
    spec found = Numeral {
      is_negative,
      whole: whole.bytes,
      fraction: fraction.bytes,
      e: e_in(text),
      exponent: (exponent_text else "").bytes,
    }

    prove every numeral: Numeral {
      if numeral.is_written_as(text) {
        numeral.has_same_parts(found) and after_point != "" and exponent_text != ""
      }
    } by {
      cuts_into_its_parts(numeral, text)
    }

    if whole.is_empty() or after_point == "" { return none }
    exponent = try (exponent_text else "0").to_int()
    if not (-max_exponent <= exponent <= max_exponent) { return none }

    digits = try big.Nat.parse_decimal(whole + fraction, max_digits)
    units = big.Integer.from_sign_and_magnitude(is_negative, digits)
    number = times_power_of_ten(units, exponent - fraction.size)
    prove found.is_written_as(text)
    prove found.power() == exponent
    proof has_value_of_shifted_digits(found, number)
    number
  }
}

spec fn e_in(text: [u8]) -> u8 {
  if text.has('E') { 'E' } else { 'e' }
}

fn cut_at_exponent(text: Str) -> (Str, Str?) {
  if text.has('E') { text.cut('E') } else { text.cut('e') }
}

fn times_power_of_ten(take units: big.Integer, exponent: Int) -> Exact {
  claim result.places == max(-exponent, 0)
  claim result.units.value() == (old units).value() * big.power(10, exponent)

  if exponent <= 0 { return Exact { units, places: -exponent } }
  Exact { units: units.mul(power_of_ten(exponent)), places: 0 }
}

// Prints every digit, with no exponent and no zeros at the end of the fraction.
pub Exact is Shown {
  fn text(self) -> Text {
    claim spells(result, self)

    // A number that's short enough can be sent back as it's printed.
    claim if @has_few_digits() { is_readable_as(result, self) }

    sign = if @units.negative { "-" } else { "" }
    digits = @units.magnitude.decimal().pad_start(@places + 1, '0')
    point = digits.size - @places
    (whole, fraction) = (digits[..point], digits[point..].trim_end_chars("0"))
    printed: Text = if fraction.is_empty() { "{sign}{whole}" } else { "{sign}{whole}.{fraction}" }
    spec numeral = Numeral {
      is_negative: @units.negative,
      whole: whole.bytes,
      fraction: fraction.bytes,
      e: 'e',
      exponent: [],
    }

    proof padding_keeps_value(@units.magnitude.value(), @places + 1)
    proof has_value_of_trimmed_digits(numeral, digits.bytes, self)
    prove numeral.is_written_as(printed)
    prove if @has_few_digits() { numeral.is_within_limits() } by {
      digit_count_is_bounded(@units.magnitude.value(), 200)
    }

    printed
  }
}

// FromText alone would read the same values, but would say that any other "must be a string".
pub Exact is Json {
  fn put_to(self, edit out: json.Out, _: format.Levels) { out.put_text("{self}") }

  fn get_from<I: format.Reader of json.In>(edit input: I, _: format.Levels) -> Exact? {
    // Both kinds are read in the same way, so they're one case.
    cases = format.Kind.all.map(kind => if kind is :number | :string { some(0) } else { none })
    _ = try input.case_by_kind(cases, usual: [:number, :string])
    input.read_or_unfit(Exact.read(try input.digits()), Exact.misfit)
  }
}

// ## What follows

// No text spells two different numbers.
pub proof fn text_has_one_value(text: [u8], a: Exact, b: Exact) {
  require spells(text, a), spells(text, b)
  claim a.equals(b)

  prove every first: Numeral, second: Numeral {
    if first.is_written_as(text)
        and second.is_written_as(text)
        and first.has_value(a)
        and second.has_value(b) {
      a.equals(b)
    }
  } by {
    cuts_into_its_parts(first, text)
    cuts_into_its_parts(second, text)
  }
}

pub proof fn spells_equal_numbers(text: [u8], a: Exact, b: Exact) {
  require spells(text, a), a.equals(b)
  claim spells(text, b)
}
