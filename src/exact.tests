import json

fn reprinted(text: Str) -> Text? { "{try Exact.read(text)}" }

test "a number keeps every digit" {
  expect reprinted("0") == "0" and reprinted("-0.00") == "0"
  expect reprinted("1200") == "1200" and reprinted("1200.0") == "1200"
  expect reprinted("-0.3750") == "-0.375"
  expect reprinted("007.5") == "7.5"
  expect reprinted("0.50000000000000000000000000001") == "0.50000000000000000000000000001"
}

test "an exponent moves the point" {
  expect reprinted("3.0517578125e-05") == "0.000030517578125"
  expect reprinted("-1.5E+3") == "-1500"
  expect reprinted("1.25e1") == "12.5"
  expect reprinted("1e999") == "1{"0".repeat(999)}"
  expect reprinted("1e-999") == "0.{"0".repeat(998)}1"
}

test "anything else is refused" {
  text = each(
    "",
    "-",
    ".",
    ".5",
    "5.",
    "--1",
    "+1",
    "1.-5",
    "1.2.3",
    "1e",
    "e1",
    "1e1e1",
    "1e1.5",
    " 1",
    "1,5",
    "0x10",
    "NaN",
    "1/2",
    "１",
    "1e1000",
    "1e-1000",
    "1e-9223372036854775808",
  )
  expect Exact.read(text) is none
}

test "a number may have 200 digits" {
  expect reprinted("9.{"9".repeat(199)}") == "9.{"9".repeat(199)}"
  expect Exact.read("9.{"9".repeat(200)}") is none
}

test "JSON may have a number or a string, and neither goes through a float" {
  for sent in [`0.50000000000000000001`, `"0.50000000000000000001"`] {
    expect json.encode(json.decode<Exact>(sent)) == `"0.50000000000000000001"`
  }
}

test "a number prints and reads as a Decimal does" (units: Int) {
  expected = Millionths.units(units).text().without_trailing_zeros()
  expect "{Exact { units: big.Integer.from_int(units), places: 6 }}" == expected
  expect reprinted("{units}e-6") == expected
  expect reprinted(expected) == expected
}

type Millionths = Decimal(6)

test "any text that's read prints as a number that reads the same" (text: Text) {
  if reprinted(text) is some(printed) and printed.size <= 200 {
    expect reprinted(printed) == printed
  }
}

fn complaint_about(sent: Str) -> Text? {
  _ = json.decode<Exact>(sent) catch e { return "{e.reason}" }
  none
}

type Sent = number(Int, i16) | string(Text) | bool(Bool) | list(List<Int>) | object(Map<Text, Int>)

test "any JSON value is read as a number, or told what's really wrong with it" (sent: Sent) {
  (written, text): (Text, Text?) = match sent {
    :number(units, power) => ("{units}e{power}", "{units}e{power}")
    :string(string) => (json.quote(string), string)
    :bool(value) => (json.encode(value), none)
    :list(items) => (json.encode(items), none)
    :object(members) => (json.encode(members), none)
  }

  match text {
    none => expect complaint_about(written) == "must be a number or a string"
    some(digits) => if Exact.read(digits) is some(number) {
      expect json.decode<Exact>(written) == number
    } else {
      expect complaint_about(written) == Exact.misfit
    }
  }
}
