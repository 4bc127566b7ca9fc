const q15: Format = Format { word_bits: 16, fraction_bits: 15 }
const whole: Format = Format { word_bits: 64, fraction_bits: 0 }
const most: Count = 4_294_967_295

fn number(text: Str) -> Exact { Exact.read(text) else panic("that's a number") }

fn outcome(format: Format, kp: Str, ki: Str, max_error: Count, steps: Count) -> Text {
  match judge(Proposal { format, kp: number(kp), ki: number(ki), max_error, steps }) {
    :accepted(set) => "accepted {set.kp_raw} {set.ki_raw}"
    :rejected(Rejection { problems, worst_case }) =>
      "{problems.map(problem => problem.name).join(" ")} {worst_case}"
  }
}

test "the accumulator may be filled, and no more" {
  expect outcome(whole, "1", "2147483647", 1, 1) == "accepted 1 2147483647"
  expect outcome(whole, "1", "1", 2_147_483_647, 1) == "accepted 1 1"
  expect outcome(whole, "1", "-1", 1, 2_147_483_647) == "accepted 1 -1"
  expect outcome(whole, "1", "2147483648", 1, 1) == "integrator_overflow 2147483648"
}

test "a product of -2^31 is rejected, since the opposite error would overflow" {
  expect outcome(q15, "1", "-1", 256, 256) == "kp_not_representable integrator_overflow 2147483648"
  expect outcome(q15, "0", "-1", 256, 256) == "integrator_overflow 2147483648"
}

test "the bound is on the raw integer, and not on the fraction that it stands for" {
  expect outcome(q15, "0.25", "0.5", 2_048, 63) == "accepted 8192 16384"
  expect outcome(q15, "0.25", "0.5", 2_048, 64) == "integrator_overflow 2147483648"
}

test "a product that wraps to zero in 32 or 64 bits is rejected" {
  expect outcome(whole, "0", "65536", 256, 256) == "integrator_overflow 4294967296"
  expect outcome(whole, "0", "4294967296", 65_536, 65_536)
    == "integrator_overflow 18446744073709551616"
}

test "the largest product is exact" {
  expect outcome(whole, "0", "-9223372036854775808", most, most)
    == "integrator_overflow 170141183381241069226646338159194931200"
}

test "a set with no integral gain can't overflow" {
  expect outcome(q15, "0.5", "0", most, most) == "accepted 16384 0"
}

test "a gain that doesn't fit its format is rejected with the worst case as it was written" {
  expect outcome(q15, "0.1", "0.5", 3, 1) == "kp_not_representable 49152"
  expect outcome(q15, "0.5", "-0.1", 3, 1) == "ki_not_representable 9830.4"
  expect outcome(q15, "1", "1e40", 1, 1)
    == "kp_not_representable ki_not_representable 32768{"0".repeat(40)}"
}

// Runs a drive's loop, with the error held at `error`.
fn overflows_in_a_drive(ki_raw: i16, error: Int, steps: Int) -> Bool {
  var accumulator: i32 = 0
  for _ in 0..steps {
    accumulator = i32.of(accumulator + ki_raw * error) else return true
  }

  false
}

test "a set is rejected just when a drive would overflow" (ki_raw: i16, error: u16, count: u8) {
  (max_error, steps) = (Int(error) + 1, Int(count) + 1)
  proposal = Proposal { format: q15, kp: number("0"), ki: q15.decode(ki_raw), max_error, steps }
  overflows = [max_error, -max_error].any(held => overflows_in_a_drive(ki_raw, held, steps))
  expect (judge(proposal) is :rejected(_)) == overflows
}
