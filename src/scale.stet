// Shows that comparing points is the same as comparing the numbers that they stand for. This is all
// proof, and none of it runs.
import ./numbers
import ./rules { Point, scale_end }

// An exact number, of any size and precision.
pub spec data Fraction { top: Int, bottom: Int }

spec fn is_less(a: Fraction, b: Fraction) -> Bool { a.top * b.bottom < b.top * a.bottom }

// The number that a text's digits spell, if all else is skipped.
pub spec fn digits_value(text: [u8]) -> Int {
  claim result >= 0

  last = text.last() else return 0
  earlier = digits_value(text[..text.size - 1])
  if '0' <= last <= '9' { earlier * 10 + (last - '0') } else { earlier }
}

// This is what a written number means. For example, -1,234.50 is -123450 / 100.
pub spec fn meaning(written: [u8]) -> Fraction {
  sign = if written.starts_with("-") { -1 } else { 1 }
  places = if written.find('.') is some(at) { written.size - at - 1 } else { 0 }
  Fraction { top: sign * digits_value(written), bottom: pow10(places) }
}

pub spec fn points_per_unit(is_whole: Bool) -> Int {
  if is_whole { 1 } else { 2_000_000 }
}

// The number is exactly at this point, and has a point on each side of it for other answers.
pub spec fn is_at(number: Fraction, point: Int, is_whole: Bool) -> Bool {
  number.bottom > 0
    and point * number.bottom == number.top * points_per_unit(is_whole)
    and -scale_end < point < scale_end
    and (is_whole or point % 2 == 0)
}

// Written numbers keep their order, so equal ones share a point however they're spelled.
pub proof fn order_is_kept(a: Str, b: Str, is_whole: Bool) {
  claim if numbers.read(a, is_whole) returns x and numbers.read(b, is_whole) returns y {
    (x.point < y.point) == is_less(meaning(a), meaning(b))
  }
}

// There's always a point between two different decimals.
pub proof fn decimals_have_room(a: Str, b: Str) {
  require is_less(meaning(a), meaning(b))
  claim if numbers.read(a, false) returns x and numbers.read(b, false) returns y {
    x.point + 1 < y.point
  }
}

spec fn is_answer(answer: Fraction, is_whole: Bool) -> Bool {
  if is_whole { answer.bottom == 1 } else { answer.bottom > 0 }
}

// The point that stands for an applicant's real answer.
spec fn point_of(answer: Fraction, is_whole: Bool) -> Int {
  require is_answer(answer, is_whole)

  millionths = (answer.top * 1_000_000).floor_div(answer.bottom)
  is_exact = millionths * answer.bottom == answer.top * 1_000_000
  point = if is_whole { answer.top } else if is_exact { 2 * millionths } else { 2 * millionths + 1 }
  max(-scale_end, min(point, scale_end))
}

// However large or precise an answer is, its point compares with a written number as it does. So
// the search overlooks no real applicant.
pub proof fn every_answer_has_a_point(answer: Fraction, written: Str, is_whole: Bool) {
  require is_answer(answer, is_whole)
  claim if numbers.read(written, is_whole) returns number {
    (point_of(answer, is_whole) < number.point) == is_less(answer, meaning(written))
      and (point_of(answer, is_whole) > number.point) == is_less(meaning(written), answer)
  }
}

// Nor does the search invent an applicant.
pub proof fn every_point_has_an_answer(point: Point, is_whole: Bool) {
  claim point_of(Fraction { top: point, bottom: points_per_unit(is_whole) }, is_whole) == point
}
