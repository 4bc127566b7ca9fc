const q15: Format = Format { word_bits: 16, fraction_bits: 15 }

fn number(text: Str) -> Exact { Exact.read(text) else panic("that's a number") }

fn nearest_to(format: Format, text: Str) -> Text { json.encode(format.nearest(number(text))) }

test "Q15 holds the multiples of 2^-15 from -1 to just under 1" {
  expect q15.encode(number("0")) == 0
  expect q15.encode(number("0.5000")) == 16_384
  expect q15.encode(number("3.0517578125e-05")) == 1
  expect q15.encode(number("0.999969482421875")) == 32_767
  expect q15.encode(number("-1")) == -32_768
  for text in ["1", "-1.000030517578125", "0.1", "0.0000152587890625", "1e999", "-1e-999"] {
    expect q15.encode(number(text)) is none
  }
}

test "a number that a float would round to a value of the format isn't one" {
  expect q15.encode(number("0.50000000000000000001")) is none
}

test "the narrowest and widest words hold both ends of their ranges" {
  narrow = Format { word_bits: 1, fraction_bits: 0 }
  expect narrow.encode(number("-1")) == -1 and narrow.encode(number("1")) is none

  wide = Format { word_bits: 64, fraction_bits: 0 }
  expect wide.encode(number("9223372036854775807")) == Int.max_value()
  expect wide.encode(number("-9223372036854775808")) == Int.min_value()
  expect wide.encode(number("9223372036854775808")) is none
  expect wide.encode(number("-9223372036854775809")) is none
}

test "a misfit is told the nearest values on each side" {
  expect nearest_to(q15, "0.1") == `{"below":"0.0999755859375","above":"0.100006103515625"}`
  expect nearest_to(q15, "-1e-999") == `{"below":"-0.000030517578125","above":"0"}`
  expect nearest_to(q15, "-0.99999") == `{"below":"-1","above":"-0.999969482421875"}`
  expect nearest_to(q15, each("0.99999", "1", "1e999")) == `{"below":"0.999969482421875"}`
  expect nearest_to(q15, each("-1.00001", "-2", "-1e999")) == `{"above":"-1"}`
}

test "a value that's printed reads back as the same raw integer" (format: Format, bits: Int) {
  raw = bits >> (64 - format.word_bits)
  printed = "{format.decode(raw)}"
  expect format.encode(number(printed)) == raw

  // No format has a 65th place.
  nudged = if printed.has('.') { printed } else { "{printed}." }
  expect format.encode(number("{nudged}{"0".repeat(64)}1")) is none
}

test "a nearest value that's copied from the JSON fits" (format: Format, units: Int, shift: u8) {
  gain = number("{units}e-{shift % 40}")
  if format.encode(gain) is not none { return }

  copied = json.decode<Nearest>(json.encode(format.nearest(gain)))
  sides = [copied.below, copied.above].filter_map(side => side)
  expect not sides.is_empty() and sides.all(side => format.encode(side) is not none)
}
