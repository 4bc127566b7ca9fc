// Decimal numbers that are never rounded. A gain is read into one of these straight from its text,
// since going through a float could turn a gain that doesn't fit its format into one that does.
import big

// The number `units` / 10^`places`. Careful: `==` compares those parts, so 0.5 isn't 0.50.
pub data Exact { units: big.Integer, places: Size }

// These only limit the work that a request can cause. Any gain that fits a format can be written
// in 65 digits, with no exponent.
const max_digits = 200
const max_exponent = 999

pub fn power_of_ten(exponent: Size) -> big.Integer { big.Integer.from_int(10).pow(exponent) }

pub Exact is FromText {
  is_number = true
  misfit = "must be a decimal number of up to 200 digits, with any exponent from -999 to 999"

  // Reads a number such as 12, -0.375 or 3.0517578125e-05.
  fn read(text: Str) -> Exact? {
    lower = text.lower_ascii()
    (mantissa, exponent_text) = lower.cut('e')
    exponent = try (exponent_text else "0").to_int()
    if not (-max_exponent <= exponent <= max_exponent) { return none }

    (whole, after_point) = mantissa.trim_prefix("-").cut('.')
    if whole.is_empty() or after_point == "" { return none }
    fraction = after_point else ""
    digits = try big.Nat.parse_decimal(whole + fraction, max_digits)
    units = big.Integer.from_sign_and_magnitude(mantissa.starts_with("-"), digits)

    places = fraction.size - exponent
    if places >= 0 { return Exact { units, places } }
    Exact { units: units.mul(power_of_ten(-places)), places: 0 }
  }
}

// Prints every digit, with no exponent and no zeros at the end of the fraction.
pub Exact is Shown {
  fn text(self) -> Text {
    sign = if @units.negative { "-" } else { "" }
    digits = @units.magnitude.decimal().pad_start(@places + 1, '0')
    point = digits.size - @places
    "{sign}{digits[..point]}.{digits[point..]}0".without_trailing_zeros()
  }
}
