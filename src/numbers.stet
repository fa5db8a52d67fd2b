// Reads a number, and finds its point on a fact's scale. See `rules.Point`.
part proofs/numbers

import ./rules { Number, Point }
import ./scale { digits_value, is_at, meaning }

pub table Problem | message: Str {
  malformed       | "isn't a number; write one like 18, -2, 3.5 or 40,000"
  too_large       | "has more than 12 digits before the decimal point"
  too_precise     | "has more than 6 digits after the decimal point"
  has_point       | "has a point; write a whole number with no point, and with commas for thousands"
}

const max_whole_digits = 12
const max_places = 6

pub fn read(written: Str, is_whole: Bool) -> Number {
  // The point is exactly where the written number is on the scale.
  claim if succeeds {
    result.written == written and is_at(meaning(written), result.point, is_whole)
  }

  (before, after) = written.trim_prefix("-").cut('.')

  // The point may be meant as a comma. This comes first, so that 1.000.000 gets the same advice.
  if is_whole and after is not none { fail Problem.has_point }

  digits = before.replace(",", "")
  places = after else "0"
  if not (is_digits(digits) and is_digits(places) and has_regular_commas(before)) {
    fail Problem.malformed
  }

  if digits.size > max_whole_digits { fail Problem.too_large }
  if places.size > max_places { fail Problem.too_precise }

  whole = value_of(digits)
  millionths = value_of(places.pad_end(max_places, '0'))

  // `whole` and `millionths` have the written digits, moved so that there are six after the point.
  proof {
    commas_are_skipped(before)
    plain_digits(digits)
    plain_digits(places)
    pow10_grows(digits.size, max_whole_digits)
    zeros_multiply(places, max_places - places.size)
    plain_digits(places.bytes + repeated_byte('0', max_places - places.size))
  }

  prove places.char_count() == places.size
  prove whole == digits_value(before) and 0 <= whole < 1_000_000_000_000
  prove millionths == digits_value(places) * pow10(max_places - places.size)
  prove 0 <= millionths < 1_000_000 by { cases places.size }
  prove millionths * pow10(places.size) == digits_value(places) * 1_000_000 by { cases places.size }
  proof meaning_of_parts(written, before, places)
  prove (whole * 1_000_000 + millionths) * meaning(written).bottom
    == digits_value(written) * 1_000_000

  distance = if is_whole { whole } else { 2 * (whole * 1_000_000 + millionths) }
  Number { point: Point(if written.starts_with("-") { -distance } else { distance }), written }
}

fn is_digits(text: Str) -> Bool {
  not text.is_empty() and text.bytes.all(byte => byte.is_digit())
}

// Commas may only mark thousands, so that 3,5 and 0,500 aren't taken for 35 and 500.
fn has_regular_commas(whole: Str) -> Bool {
  (first, some(rest)) = whole.cut(',') else return true
  1 <= first.size <= 3
    and not first.starts_with("0")
    and rest.split(',').all(group => group.size == 3)
}

fn value_of(digits: Str) -> Int { digits.to_int() else panic("these are at most 12 digits") }
