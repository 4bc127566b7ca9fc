// Lemmas for reading and printing decimal numbers.
part of exact

proof fn value_of_joined(high: [u8], low: [u8]) {
  claim value_of_digits(high + low, 10)
    == value_of_digits(high, 10) * big.power(10, low.size) + value_of_digits(low, 10)

  if low.size > 0 { value_of_joined(high, low[..low.size - 1]) }
}

// A numeral with no exponent may have either letter as its `e`.
spec fn Numeral.has_same_parts(self, other: Numeral) -> Bool {
  @is_negative == other.is_negative
    and @whole == other.whole
    and @fraction == other.fraction
    and @exponent == other.exponent
}

proof fn cuts_between(before: [u8], mark: u8, after: [u8]) {
  require not before.has(mark)
  claim (before + [mark] + after).cut(mark) == (before, some(after))

  prove (before + [mark] + after)[before.size] == mark
  prove (before + [mark] + after).find(mark) == before.size
}

proof fn cuts_into_its_parts(numeral: Numeral, text: [u8]) {
  require numeral.is_written_as(text)
  claim text.cut(e_in(text)).0 == numeral.mantissa()
  claim text.cut(e_in(text)).1
    == if numeral.exponent.size == 0 { none } else { some(numeral.exponent) }
  claim numeral.mantissa().starts_with("-") == numeral.is_negative
  claim numeral.unsigned().cut('.').0 == numeral.whole
  claim numeral.unsigned().cut('.').1
    == if numeral.fraction.size == 0 { none } else { some(numeral.fraction) }

  prove every c in numeral.unsigned() { c <= '9' }
  prove every c in numeral.mantissa() { c <= '9' }
  prove every c in numeral.exponent { c <= '9' }

  cuts_between(numeral.whole, '.', numeral.fraction)
  if numeral.exponent.size > 0 {
    prove text[numeral.mantissa().size] == numeral.e
    prove e_in(text) == numeral.e
    cuts_between(numeral.mantissa(), numeral.e, numeral.exponent)
  }
}

// Reading all the digits as one integer, and then moving its point, gives the numeral's value.
proof fn has_value_of_shifted_digits(numeral: Numeral, number: Exact) {
  spec digits = value_of_digits(numeral.whole + numeral.fraction, 10)
  spec shift = numeral.power() - numeral.fraction.size
  spec units = if numeral.is_negative { -digits } else { digits }

  require number.places == max(-shift, 0), number.units.value() == units * big.power(10, shift)

  claim numeral.has_value(number)

  value_of_joined(numeral.whole, numeral.fraction)
  (up, down, size) = (max(numeral.power(), 0), max(-numeral.power(), 0), numeral.fraction.size)
  big.exponents_add(10, up, number.places)
  big.exponents_add(10, size, down)
  big.exponents_add(10, max(shift, 0), size + down)
  prove numeral.numerator() == units * big.power(10, up)
  prove numeral.denominator() == big.power(10, size + down)
  prove big.power(10, up) * big.power(10, number.places)
    == big.power(10, shift) * numeral.denominator()
}
