import ./samples { mistake_from }

fn spelled(text: Str) -> Text { split(text).map(token => token.description()).join(" ") }

fn mistake_in(file: [u8]) -> Text {
  mistake_from(() => { _ = split(decode(file)) })
}

test "tokens need no spaces between them, and comments are skipped" {
  expect spelled("(año_2>=-1,000.5) # a \" comment\r\n\tx!=\"C# \"")
    == "`(` `año_2` `>=` `-1,000.5` `)` `x` `!=` \"C#\" the end of the file"
}

test "a column counts characters, and the end is just after the last token" {
  expect split("\n\"é\" x\n\n# done\n").map(token => (token.place.line, token.place.column))
    == [(2, 1), (2, 5), (2, 6)]
}

test "a byte-order mark is dropped" { expect decode("\u{feff}fact") == "fact" }

test "each mistake has its place" {
  expect mistake_in("a\n b \"open\nclosed\"") == "2:4: this quote isn't closed on its line"
  expect mistake_in("\"  \"") == "1:1: there's nothing between these quotes"
  expect mistake_in("a && b") == "1:3: unexpected `&`; use the words `and`, `or` and `not`"
  expect mistake_in("“a”") == "1:1: unexpected `“`; put text in straight double quotes (\")"
  expect mistake_in("a < .5") == "1:5: unexpected `.`; a number starts with a digit, as in 0.5"
  expect mistake_in("a < $5") == "1:5: unexpected `$`"
  expect mistake_in(concat(["a\né", [0xff]])) == "2:2: this isn't UTF-8; save the file as UTF-8"
}

test "a control character can't hide a condition in a comment, or reach the checklist" {
  expect mistake_in("a # note\rand b") == "1:9: unexpected invisible character U+000D"
  expect mistake_in("a # note\u{2028}and b") == "1:9: unexpected invisible character U+2028"
  expect mistake_in("\"a\u{1b}[2J\"") == "1:3: unexpected invisible character U+001B"
}
