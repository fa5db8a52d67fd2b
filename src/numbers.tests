fn point(written: Str) -> Int { read(written, is_whole: false).point }

test "a whole number is its own point" {
  expect read("-40,000", is_whole: true) == Number { point: -40_000, written: "-40,000" }
}

test "a whole number can't have a point, whatever follows it" {
  written = each("17.5", "18.0", "40.000", "-1,000.00", "18.", "1.000.000", "1.000,5", "1.0000000")
  expect read(written, is_whole: true) fails :has_point
}

test "in any other number, a point starts the decimals" { expect point("40.000") == point("40") }

test "spelling doesn't change a number" {
  expect point("3.5") == point("03.500") and point("1,000") == point("1000") and point("-0") == 0
}

test "there's room between any two numbers, and beyond them all" {
  rising = [
    "-999,999,999,999.999999", "-1.5", "-1", "-0.000001", "0", "0.000001", "0.09", "0.1",
    "0.999999", "1", "999,999,999,999.999999",
  ]
  points = [-rules.scale_end - 1] + rising.map(written => point(written)) + [rules.scale_end + 1]
  for at in 1..points.size { expect points[at] - points[at - 1] >= 2 }
}

test "anything else is refused" {
  expect point(each("-", "--1", "1.", "-.5", "3.5.1", "40k", "1e3", "1_000")) fails :malformed
  expect point(
    each("3,5", "0,500", "1,0000", "1000,000", "1,", "-,100", "1.000,5")
  ) fails :malformed
  expect point("1,000,000,000,000") fails :too_large
  expect point("0.0000001") fails :too_precise
}

type Whole = Int where 0 <= it <= 999_999_999_999
type Millionths = Int where 0 <= it <= 999_999

// The claim on `read` would still hold if it refused a good number.
test "every number within the limits is accepted" (
  whole: Whole,
  millionths: Millionths,
  is_negative: Bool,
) {
  (sign, factor) = if is_negative { ("-", -1) } else { ("", 1) }
  for start in ["{sign}{whole}", "{sign}{whole.with_commas()}"] {
    expect read(start, is_whole: true).point == factor * whole
    for places in 1..=6 {
      kept = millionths - millionths % 10.pow(6 - places)
      expect point("{start}.{millionths.zero_pad(6)[..places]}")
        == factor * 2 * (whole * 1_000_000 + kept)
    }
  }
}
