// Lemmas that tie the pieces into which `read` cuts a number to what the whole of it means.
part of numbers

proof fn mark_is_skipped(a: [u8], mark: u8, b: [u8]) {
  require mark is ',' | '.' | '-'
  claim digits_value(a + [mark] + b) == digits_value(a + b)

  if b.size > 0 { mark_is_skipped(a, mark, b[..b.size - 1]) }
}

proof fn commas_are_skipped_after(start: [u8], text: [u8]) {
  claim digits_value(start + text.replace(",", "")) == digits_value(start + text)
  decreases text.size

  if text.find_bytes(",") is some(at) {
    commas_are_skipped_after(start + text[..at], text[at + 1..])
    mark_is_skipped(start + text[..at], ',', text[at + 1..])
  }
}

proof fn commas_are_skipped(text: [u8]) {
  claim digits_value(text.replace(",", "")) == digits_value(text)

  commas_are_skipped_after([], text)
}

proof fn plain_digits(text: [u8]) {
  require every c in text { '0' <= c <= '9' }
  claim digits_value(text) == value_of_digits(text, 10) and digits_value(text) < pow10(text.size)

  if text.size > 0 { plain_digits(text[..text.size - 1]) }
}

proof fn zeros_multiply(text: [u8], count: Int) {
  require count >= 0
  claim digits_value(text + repeated_byte('0', count)) == digits_value(text) * pow10(count)

  if count > 0 { zeros_multiply(text, count - 1) }
}

proof fn meaning_of_parts(written: [u8], before: [u8], places: [u8]) {
  spec unsigned = if written.starts_with("-") { written[1..] } else { written }

  require not before.has('.') and every c in places { '0' <= c <= '9' }

  claim if unsigned == before {
    digits_value(written) == digits_value(before) and meaning(written).bottom == 1
  }

  claim if unsigned == before + ['.'] + places {
    digits_value(written) == digits_value(before) * pow10(places.size) + digits_value(places)
      and meaning(written).bottom == pow10(places.size)
  }
}
