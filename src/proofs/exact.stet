// Lemmas for reading and printing decimal numbers.
part of exact

proof fn value_of_joined(high: [u8], low: [u8]) {
  claim value_of_digits(high + low, 10)
    == value_of_digits(high, 10) * big.power(10, low.size) + value_of_digits(low, 10)

  if low.size > 0 { value_of_joined(high, low[..low.size - 1]) }
}

// A numeral with no exponent may have either letter as its `e`.
spec fn Numeral.has_same_parts(self, other: Numeral) -> Bool {
  @is_negative == other.is_negative
    and @whole == other.whole
    and @fraction == other.fraction
    and @exponent == other.exponent
}

proof fn cuts_into_its_parts(numeral: Numeral, text: [u8]) {
  require numeral.is_written_as(text)
  claim text.cut(e_in(text)).0 == numeral.mantissa()
  claim text.cut(e_in(text)).1
    == if numeral.exponent.size == 0 { none } else { some(numeral.exponent) }
  claim numeral.mantissa().starts_with("-") == numeral.is_negative
  claim numeral.unsigned().cut('.').0 == numeral.whole
  claim numeral.unsigned().cut('.').1
    == if numeral.fraction.size == 0 { none } else { some(numeral.fraction) }
}

// Reading all the digits as one integer, and then moving its point, gives the numeral's value.
proof fn has_value_of_shifted_digits(numeral: Numeral, number: Exact) {
  spec digits = value_of_digits(numeral.whole + numeral.fraction, 10)
  spec shift = numeral.power() - numeral.fraction.size
  spec units = if numeral.is_negative { -digits } else { digits }

  require number.places == max(-shift, 0), number.units.value() == units * big.power(10, shift)

  claim numeral.has_value(number)

  value_of_joined(numeral.whole, numeral.fraction)
  (up, down, size) = (max(numeral.power(), 0), max(-numeral.power(), 0), numeral.fraction.size)
  big.exponents_add(10, up, number.places)
  big.exponents_add(10, size, down)
  big.exponents_add(10, max(shift, 0), size + down)
  prove numeral.numerator() == units * big.power(10, up)
  prove numeral.denominator() == big.power(10, size + down)
}

proof fn zeros_have_no_value(zeros: [u8]) {
  require every c in zeros { c == '0' }
  claim value_of_digits(zeros, 10) == 0

  if zeros.size > 0 { zeros_have_no_value(zeros[..zeros.size - 1]) }
}

proof fn digits_are_characters(digits: [u8]) {
  require is_digits(digits)
  claim digits.char_count() == digits.size

  if digits.size > 0 { digits_are_characters(digits[..digits.size - 1]) }
}

proof fn padding_keeps_value(n: Int, width: Int) {
  spec padded = decimal(n).pad_start(width, '0')

  require n >= 0

  claim is_digits(padded) and value_of_digits(padded, 10) == n
  claim padded.size == max(width, decimal(n).size)

  zeros = repeated_byte('0', width - decimal(n).size)
  digits_are_characters(decimal(n))
  zeros_have_no_value(zeros)
  value_of_joined(zeros, decimal(n))
}

// Putting a point among a number's digits, and dropping the zeros at the end, keeps its value.
proof fn has_value_of_trimmed_digits(numeral: Numeral, digits: [u8], number: Exact) {
  spec kept = numeral.whole.size + numeral.fraction.size

  require value_of_digits(digits, 10) == number.units.magnitude.value()
  require numeral.is_negative == number.units.negative, numeral.exponent.size == 0
  require kept <= digits.size, digits.size == numeral.whole.size + number.places
  require digits[..kept] == numeral.whole + numeral.fraction
  require every i in kept..digits.size { digits[i] == '0' }

  claim numeral.has_value(number)

  zeros = digits[kept..]
  zeros_have_no_value(zeros)
  value_of_joined(digits[..kept], zeros)
  value_of_joined(numeral.whole, numeral.fraction)
  big.exponents_add(10, numeral.fraction.size, zeros.size)
  prove numeral.power() == 0
}

proof fn digit_count_is_bounded(n: Int, most: Int) {
  require 0 <= n < big.power(10, most), most >= 1
  claim decimal(n).size <= most

  if n >= 10 { digit_count_is_bounded(n / 10, most - 1) }
}
