// Lemmas that tie a format's values to their text.
part of fixed_point

proof fn values_have_few_digits(format: Format, raw: Int, value: Exact) {
  require format.holds(raw), format.decodes_to(raw, value)
  claim value.has_few_digits()

  prove -(1 << 63) <= raw < 1 << 63

  big.exponents_add(10, value.places, 200 - value.places)
  big.exponents_add(10, 19, 181 - value.places)

  // A raw integer has at most 19 digits, and at least that many are left beside the places.
  prove big.power(10, 200 - value.places) > 1 << 63
  prove value.units.magnitude.value() <= (1 << 63) * big.power(10, value.places)
}

proof fn stands_for_equal_numbers(format: Format, raw: Int, a: Exact, b: Exact) {
  require format.stands_for(raw, a)
  claim format.stands_for(raw, b) == a.equals(b)
}
