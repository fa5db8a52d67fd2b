import random
import unicode
import ./model
import ./rules { Place }
import ./samples { file_with, mistake_from }

fn outline(rule: Rule) -> Text {
  match rule {
    :condition(condition) => match condition.test {
      :compare(comparison, number) => "{comparison.name} {number.point}"
      else => "{condition.test}"
    }
    :all(parts) => "all({parts.map(outline).join(", ")})"
    :any(parts) => "any({parts.map(outline).join(", ")})"
    :at_least(count, parts) => "{count} of({parts.map(outline).join(", ")})"
    :negated(inner) => "not({outline(inner)})"
  }
}

fn parsed(rule: Str, facts: Str = samples.declared_facts) -> Text {
  outline(samples.of(rule, facts).award.rule)
}

fn mistake_in_file(text: Str) -> Text {
  mistake_from(() => { _ = parse(text) })
}

// The rule starts on line 3.
fn mistake_in(rule: Str) -> Text { mistake_in_file(file_with(rule)) }

test "each comparison is read" {
  expect parsed("age < 1 or age <= 2 or age = 3 or age != 4 or age >= 5 or age > -6")
    == "any(less 1, at_most 2, equal 3, unequal 4, at_least 5, more -6)"
  expect parsed(`field = "Law" and field != "Art"`) == "all(one_of([1]), none_of([0]))"
  expect parsed(`field in ("Law", "Art", "Law") and field not in ("Law")`)
    == "all(one_of([1, 0]), none_of([1]))"
}

test "`not` applies to the next condition or group" {
  expect parsed("not age < 1 and veteran") == "all(not(less 1), yes)"
  expect parsed("not (age < 1 and (not not veteran or ((age > 2))))")
    == "not(all(less 1, any(not(not(yes)), more 2)))"
}

test "a mistake in a condition has its place" {
  expect mistake_in("agee > 1") == "3:1: no fact named `agee` is declared above this"
  expect mistake_in("age 18")
    == "3:5: expected `<`, `<=`, `=`, `!=`, `>=` or `>` after the number `age`, but found `18`"
  expect mistake_in("age > age") == "3:7: expected a number, but found `age`"
  expect mistake_in(`field < "Art"`)
    == "3:7: expected `=`, `!=`, `in` or `not in` after the choice `field`, but found `<`"
  expect mistake_in(`field = "law"`) == "3:9: \"law\" isn't among the choices declared for `field`"
  expect mistake_in("field in ()") == "3:11: expected a choice in double quotes, but found `)`"
  expect mistake_in(`field in ("Art" "Law")`) == "3:17: expected `,` or `)`, but found \"Law\""
  expect mistake_in("veteran = yes")
    == "3:9: `veteran` is yes or no, so write `veteran` or `not veteran`"
}

test "a mistake in a group has its place" {
  expect mistake_in("") == "4:1: expected a condition, but found `}`"
  expect mistake_in("veteran and or veteran") == "3:13: expected a condition, but found `or`"
  expect mistake_in("(veteran")
    == "4:1: expected `and`, `or`, or a `)` to close the `(` on line 3, but found `}`"
  expect mistake_in("veteran\nage > 1")
    == "4:1: expected `and`, `or`, or a `}` to close the `\{` on line 2, but found `age`"
  expect mistake_in(each("veteran and veteran or veteran", "veteran or  veteran and veteran"))
    == "3:21: `and` and `or` are mixed here; add parentheses to show which goes first"
}

test "a counted group's parts are conditions or groups, with or without `not`" {
  expect parsed("at least 2 of (veteran, not age < 1, (veteran or age = 2), veteran)")
    == "2 of(yes, not(less 1), any(yes, equal 2), yes)"
  expect parsed(
    `not at most 1 of (field in ("Art", "Law"), not at least 1 of (veteran)) or veteran`
  ) == "any(not(not(2 of(one_of([0, 1]), not(1 of(yes))))), yes)"
}

test "a comma straight after a number ends a part, unless a digit follows" {
  expect parsed("at least 1 of (age < 40,000, age = 1,age = -2,\n(age = 3),age = 4,(age = 5))")
    == "1 of(less 40000, equal 1, equal -2, equal 3, equal 4, equal 5)"
  expect mistake_in("at least 1 of (age < 4,5, veteran)").starts_with("3:22: `4,5` isn't a number")
  expect mistake_in("at least 1 of (age < 40, 000)")
    == "3:26: expected a condition, but found `000`"
}

test "outside a counted group, a number with a comma after it is still malformed" {
  before = each("", "at least 1 of ((veteran), age = 1) and")
  expect mistake_in("{before}\n(age < 40, 000)").starts_with("4:8: `40,` isn't a number")
}

test "a count has to suit the number of parts" {
  parts = "of (veteran, veteran, veteran)"
  expect mistake_in("at {each("least 1", "least 3", "most 0", "most 2")} {parts}") == "no mistake"
  expect mistake_in("at least {each("0", "4", "-1", "1,000")} {parts}")
    == "3:10: this list has 3 parts, so the count for `at least` has to be from 1 to 3"
  expect mistake_in("at most {each("-1", "3")} {parts}")
    == "3:9: this list has 3 parts, so the count for `at most` has to be from 0 to 2"
}

test "a count has to be a whole number" {
  count = each("1.5", "2.0", "two", "2x", "2,", "\"2\"", "9999999999999", "")
  expect mistake_in("at least\n{count} of (veteran, veteran, veteran)".replace("\n ", "\n"))
    .starts_with("4:1: ")
}

test "a mistake in a counted group's list has its place" {
  word = each("and", "or")
  expect mistake_in("at least 1 of (veteran, age = 1 {word} veteran)").starts_with(
    "3:33: `{word}` can't go in this list; write a comma between parts, or parentheses"
  )
  expect mistake_in("at least 1 of (veteran, {word} veteran)")
    == "3:25: expected a condition, but found `{word}`"
  expect mistake_in("at least 1 (veteran)") == "3:12: expected `of`, but found `(`"
  expect mistake_in("at least 1 of veteran") == "3:15: expected `(`, but found `veteran`"
  expect mistake_in("at least 1 of ()") == "3:16: expected a condition, but found `)`"
  expect mistake_in("at least 1 of (veteran,)") == "3:24: expected a condition, but found `)`"
  expect mistake_in("at least 1 of (veteran veteran)")
    == "3:24: expected `,`, or a `)` to close the `(` on line 3, but found `veteran`"
}

test "a counted group's list is one level of nesting" {
  opening = each("at least 1 of (", "at most 0 of (")
  expect mistake_in(opening.repeat(200) + "veteran" + ")".repeat(200)) == "no mistake"
  expect mistake_in(opening.repeat(201) + "\nveteran" + ")".repeat(201))
    == "4:1: this is inside more than 200 levels of `(` and `not`"
}

test "facts can be named `at`, `least`, `most` and `of`" {
  facts = `fact at: yes "A", no "B" fact least "L": number fact most: yes "C", no "D"`
  rule = "at and at most 1 of (at, least > 0, most, of = 1, of = 2) and of = 3 and at"
  expect parsed(rule, "{facts} fact of \"O\": whole number")
    == "all(yes, not(2 of(yes, more 0, yes, equal 1, equal 2)), equal 3, yes)"
}

test "a file that's cut off inside a counted group is never accepted" {
  text = file_with("at least 2 of (age > 1,000, veteran, at most 0 of (veteran))")
  expect parse(text[..each(0..text.size)]) fails Mistake { .. }
}

test "a file needs an award, and each award needs a title of its own" {
  expect mistake_in_file("") == "1:1: expected an `award`, but found the end of the file"
  expect mistake_in("veteran } and") == "3:11: expected `fact` or `award`, but found `and`"
  expect mistake_in(`veteran } award "A" { veteran`) == `3:17: "A" is already used on line 2`
}

test "a file that's cut off inside an award is never accepted" {
  text = file_with(`age > 10 and (veteran or field = "Art") and age < 99`)
  expect parse(text[..each(0..text.size)]) fails Mistake { .. }
}

test "nesting has a limit" {
  expect mistake_in("(".repeat(200) + "veteran" + ")".repeat(200)) == "no mistake"
  expect mistake_in("(".repeat(5000))
    == "3:202: this is inside more than 200 levels of `(` and `not`"
  expect mistake_in("not ".repeat(5000))
    == "3:805: this is inside more than 200 levels of `(` and `not`"
}

test "a mistake is pointed at, however deep in a rule it is" (seed: u64, position: u16) {
  for world in model.worlds(seed) {
    var lines = world.file().lines().map(line => Text(line))
    line = model.first_line + Int(position) % world.formula.source().lines().size
    good = copy lines[line - 1]
    name_at = model.name_start(good)
    for stray in ["undeclared_", "and ", ") ", "} ", "7 ", "\"Art\" ", "$"] {
      lines[line - 1] = "{good[..name_at]}{stray}{good[name_at..]}"
      expect place_of_mistake(lines.join("\n")) == Place { line, column: name_at + 1 }
    }
  }
}

fn place_of_mistake(text: Str) -> Place? {
  _ = parse(text) catch mistake { return mistake.place }
  none
}

test "a zero-width space doesn't make a text different, or make a blank one say something" {
  expect mistake_in_file("fact f \"F\": one of \"Art\", \"Art\u{200b}\"")
    == "1:27: \"Art\u{200b}\" is already used on line 1"
  expect mistake_in_file("fact v: yes \"\u{200b} \u{200b}\", no \"No\"")
    == "1:13: there's nothing between these quotes"
  expect mistake_in("field = \"Art\u{200b}\"") == "no mistake"
}

// Every character that doesn't show, apart from those that a file can't have at all.
const invisible: List<Char> = List
  .filled_by(0xe01f0, code => Char.of(u32(code)) else ' ')
  .filter(char => unicode.is_default_ignorable(char) and not char.is_unsafe_to_print())

const apostrophes: List<Char> = "'‘’".char_list()
const dashes: List<Char> = "-\u{2010}\u{2011}\u{2012}\u{2013}\u{2014}\u{2015}".char_list()

// Returns a text that looks the same. Its accents may be separate characters, its spaces,
// apostrophes and dashes are of any kind, and characters that don't show are anywhere in it.
fn disguised(edit rng: random.Rng, text: Str) -> Text {
  spaces = [" ", "  ", "\t", " \u{a0} "]
  spaced = " {text} ".replace(" ", spaces[rng.below(spaces.size)])
  var out = ""
  for char in (if rng.below(2) == 0 { unicode.nfd(spaced) } else { spaced }).chars {
    while rng.below(3) == 0 { out.push_char(invisible[rng.below(invisible.size)]) }
    out.push_char(match char {
      '\'' => apostrophes[rng.below(apostrophes.size)]
      '-' => dashes[rng.below(dashes.size)]
      else => char
    })
  }

  out
}

// Has a file for each kind of text that a student has to tell apart, with two of that kind.
fn files_with(first: Str, second: Str) -> List<Text> {
  [
    "fact a \"A\": one of \"{first}\", \"{second}\"",
    "fact a \"{first}\": number fact b \"{second}\": number",
    "fact a: yes \"{first}\", no \"{second}\"",
    "award \"{first}\" \{ veteran } award \"{second}\" \{ veteran }",
  ].map(more => file_with("veteran") + more)
}

const looks: List<Text> = [
  "Café art", "Cafe art", "Café arts", "美術", "Café-art", "Café--art", "Café'art",
  "'Café' art's K-12",
]

test "texts are told apart by how they look, and not by how they were typed" (seed: u64) {
  var rng = random.new(seed)
  for first in looks {
    for second in looks {
      (a, b) = (disguised(edit rng, first), disguised(edit rng, second))
      for file in files_with(a, b) {
        ending = if first == second { "is already used on line 4" } else { "no mistake" }
        expect mistake_in_file(file).ends_with(ending)
      }
    }
  }

  for file in files_with("Art", disguised(edit rng, "")) {
    expect mistake_in_file(file).ends_with("there's nothing between these quotes")
  }
}

test "a condition names the choice that it looks like" (seed: u64) {
  var rng = random.new(seed)
  choices = looks.map(look => "\"{disguised(edit rng, look)}\"").join(", ")
  for at, look in looks {
    rule = "f = \"{disguised(edit rng, look)}\""
    expect parsed(rule, "fact f \"F\": one of {choices}") == "one_of([{at}])"
  }
}

test "other look-alikes still differ" {
  (first, second) = each(
    ("K-12", "K\u{2212}12"),
    ("K-12", "K\u{2016}12"),
    ("Mary's", "Mary\u{2bc}s"),
    ("Mary's", "Mary\u{201a}s"),
    ("Art", "\u{410}rt"),
  )
  for file in files_with(first, second) { expect mistake_in_file(file) == "no mistake" }
}
