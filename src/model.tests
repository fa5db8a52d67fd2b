// Small worlds for generated tests: random facts, a random rule over them, every kind of applicant,
// and a plain reading of what a rule means. It calls none of the program's code.
import random

// A number is counted in ten-millionths, which is finer than a file can write.
pub type Answer = number(i128) | choice(Text) | yes | no
pub data Person { answers: List<Answer> }

// Rules only compare a number fact with its `numbers`, which are in rising order.
pub data Range { is_whole: Bool, numbers: List<Text>, from: Text?, to: Text? }
pub type Fact = number(Range) | choice(choices: List<Text>, has_other: Bool) | yes_no

pub type Formula =
  | compares(fact: Int, symbol: Text, number: Text, value: i128)
  | picks(fact: Int, is_in: Bool, choices: List<Text>)
  | affirms(fact: Int)
  | all(List<Formula>)
  | any(List<Formula>)
  | at_least(count: Int, parts: List<Formula>)
  | at_most(count: Int, parts: List<Formula>)
  | negated(Formula)

// `everyone` has a person for each way that conditions on the facts could come out.
pub data World { facts: List<Fact>, formula: Formula, everyone: List<Person> }

const max_facts = 4

// The line of a world's file that has the first condition.
pub const first_line = max_facts + 2

const whole_numbers: List<Text> = [
  "-999,999,999,999", "-1,000", "-3", "-2", "-1", "0", "1", "2", "3", "4", "5", "7", "999",
  "1,000", "999999999999",
]

const decimals: List<Text> = [
  "-999,999,999,999.999999", "-1.5", "-1.000001", "-1", "-0.000001", "0.0", "0.000001", "0.000002",
  "0.09", "0.5", "0.999999", "1.0", "1,000.50", "999999999999.999998", "999,999,999,999.999999",
]

// Some of these look like the words that a checklist puts around a choice.
const choice_names: List<Text> = ["Art", "Law", "Film or TV", "not sure", "Art, Law"]

// Each seed gives many worlds, so that an ordinary run reaches the rarer clashes too. The first
// 20 have no counted groups.
pub fn worlds(seed: u64) -> List<World> {
  var rng = random.new(seed)
  List.filled_by(35, at => draw_world(edit rng, may_count: at >= 20))
}

// These are the same in every run, for the tests that check what the worlds reach.
pub fn worlds_of_first_seeds(seed_count: Size) -> List<World> {
  List.filled_by(seed_count, seed => worlds(u64(seed))).flat_map(batch => copy batch)
}

fn draw_world(edit rng: random.Rng, may_count: Bool) -> World {
  var facts = List<Fact>()
  for _ in 0..1 + rng.below(max_facts) { facts.push(draw_fact(edit rng)) }

  var everyone: List<Person> = [Person { answers: [] }]
  for fact in facts {
    answers = fact.answers()
    everyone = everyone.flat_map(person => answers.map(answer => Person {
      answers: person.answers + [answer],
    }))
  }

  depth = 1 + rng.below(if may_count { 3 } else { 4 })
  World { formula: draw(edit rng, facts, depth, may_count), facts, everyone }
}

fn draw_fact(edit rng: random.Rng) -> Fact {
  match rng.below(4) {
    0 => :number(draw_range(edit rng, true, whole_numbers, 6))
    1 => :number(draw_range(edit rng, false, decimals, 3))
    2 => :choice(copy choice_names[..1 + rng.below(choice_names.size)], rng.below(2) == 0)
    else => :yes_no
  }
}

// Half the time the numbers are neighbors in the pool, since those are the closest together.
fn draw_range(edit rng: random.Rng, is_whole: Bool, pool: [Text], count: Int) -> Range {
  start = rng.below(pool.size - count + 1)
  var numbers = if rng.below(2) == 0 { copy pool[start..start + count] } else { copy pool }
  while numbers.size > count { _ = numbers.remove(rng.below(numbers.size)) }

  ends = [rng.below(count), rng.below(count)].sorted()
  from = if rng.below(2) == 0 { some(numbers[ends[0]]) } else { none }
  to = if rng.below(2) == 0 { some(numbers[ends[1]]) } else { none }
  Range { is_whole, numbers, from, to }
}

fn draw(edit rng: random.Rng, facts: [Fact], depth: Int, may_count: Bool) -> Formula {
  if rng.below(4) == 0 { return :negated(draw(edit rng, facts, depth, may_count)) }
  if may_count and depth > 0 and rng.below(2) == 0 { return draw_counted(edit rng, facts, depth) }
  if depth > 0 and rng.below(5) > 0 {
    var parts = List<Formula>()
    for _ in 0..2 + rng.below(2) { parts.push(draw(edit rng, facts, depth - 1, may_count)) }
    return if rng.below(2) == 0 { :all(parts) } else { :any(parts) }
  }

  fact = rng.below(facts.size)
  match facts[fact] {
    :number(range) => {
      symbol = ["<", "<=", "=", "!=", ">=", ">"][rng.below(6)]
      number = range.numbers[rng.below(range.numbers.size)]
      :compares(fact, symbol, number, value_of(number))
    }
    :choice(choices, _) => {
      var listed = copy choices
      rng.shuffle(edit listed)
      listed.truncate(1 + rng.below(4))
      :picks(fact, rng.below(2) == 0, listed)
    }
    :yes_no => :affirms(fact)
  }
}

// Half the parts are single conditions, and now and then a part is written twice.
fn draw_counted(edit rng: random.Rng, facts: [Fact], depth: Int) -> Formula {
  var parts = List<Formula>()
  for _ in 0..[1, 2, 3, 3, 4, 4, 5, 6][rng.below(8)] {
    part = if parts.size > 0 and rng.below(8) == 0 {
      copy parts[0]
    } else {
      draw(edit rng, facts, rng.below(2) * (depth - 1), may_count: true)
    }

    parts.push(part)
  }

  count = rng.below(parts.size)
  if rng.below(2) == 0 { :at_least(count + 1, parts) } else { :at_most(count, parts) }
}

// Counts a written number's ten-millionths, a digit at a time.
pub fn value_of(number: Str) -> i128 {
  var digits: i128 = 0, unit: i128 = 10_000_000, is_past_point = false
  for byte in number.bytes {
    if byte == '-' { unit = -unit }
    if byte == '.' { is_past_point = true }
    digit = byte.to_digit(10) else continue
    digits = digits * 10 + i128(digit)
    if is_past_point { unit /= 10 }
  }

  digits * unit
}

fn Fact.answers(self) -> List<Answer> {
  match self {
    :number(range) => range.values().map(value => Answer.number(value))
    :choice(choices, has_other) => {
      names: List<Text> = if has_other { choices + [Text("Music")] } else { choices }
      names.map(name => Answer.choice(name))
    }
    :yes_no => [:no, :yes]
  }
}

// Tries each number, one just above each, and one below them all.
fn Range.values(self) -> List<i128> {
  step = value_of(if @is_whole { "1" } else { "0.0000001" })
  var values: List<i128> = [value_of(@numbers[0]) - step]
  for number in @numbers { values.extend([value_of(number), value_of(number) + step]) }
  values.dedup()
  if @from is some(from) { values.retain(value => value >= value_of(from)) }
  if @to is some(to) { values.retain(value => value <= value_of(to)) }
  values
}

// The fact at position 0 is named f0, and is declared on line 1.
pub fn World.file(self) -> Text {
  lines = List.filled_by(max_facts, at => @facts.get(at).map(fact => fact.source(at)) else "")
  "{lines.join("\n")}\naward \"A\" \{\n{@formula.source()}\n}\n"
}

fn Fact.source(self, at: Int) -> Text {
  start = "fact f{at} \"Fact {at}\":"
  match self {
    :number(range) => {
      from = range.from.map(number => " from {number}") else ""
      to = range.to.map(number => " to {number}") else ""
      "{start} {if range.is_whole { "whole number" } else { "number" }}{from}{to}"
    }
    :choice(choices, has_other) =>
      "{start} one of {quoted(choices)}{if has_other { ", other" } else { "" }}"
    :yes_no => "fact f{at}: yes \"Fact {at} is true\", no \"Fact {at} is false\""
  }
}

fn quoted(choices: [Text]) -> Text { "\"{choices.join("\", \"")}\"" }

// A condition starts at its fact's name. Returns where that is on a line of a rule, from 0.
pub fn name_start(line: Str) -> Int { line.replace("of (", "....").find_or_end('f') }

// Each condition gets a line of its own.
pub fn Formula.source(self) -> Text {
  match self {
    :compares(fact, symbol, number, _) => "f{fact} {symbol} {number}"
    :picks(fact, is_in, [choice]) => "f{fact} {if is_in { "=" } else { "!=" }} \"{choice}\""
    :picks(fact, is_in, choices) =>
      "f{fact} {if is_in { "in" } else { "not in" }} ({quoted(choices)})"
    :affirms(fact) => "f{fact}"
    :all(parts) => "({parts.map(part => part.source()).join("\nand ")})"
    :any(parts) => "({parts.map(part => part.source()).join("\nor ")})"
    :at_least(count, parts) =>
      "at least {count} of ({parts.map(part => part.source()).join(",\n")})"
    :at_most(count, parts) => "at most {count} of ({parts.map(part => part.source()).join(",\n")})"
    :negated(inner) => "not {inner.source()}"
  }
}

pub fn Formula.admits(self, person: Person) -> Bool {
  match self {
    :compares(fact, symbol, _, limit) => {
      :number(answer) = person.answers[fact] else panic("f{fact} isn't a number")
      (answer < limit and symbol is "<" | "<=" | "!=")
        or (answer == limit and symbol is "<=" | "=" | ">=")
        or (answer > limit and symbol is ">" | ">=" | "!=")
    }
    :picks(fact, is_in, choices) => {
      :choice(answer) = person.answers[fact] else panic("f{fact} isn't a choice")
      choices.has(answer) == is_in
    }
    :affirms(fact) => person.answers[fact] is :yes
    :all(parts) => parts.all(part => part.admits(person))
    :any(parts) => parts.any(part => part.admits(person))
    :at_least(count, parts) => parts.count(part => part.admits(person)) >= count
    :at_most(count, parts) => parts.count(part => part.admits(person)) <= count
    :negated(inner) => not inner.admits(person)
  }
}

// Reads printed lines as a student would: the first is a sentence, or else a heading for the lines
// that are indented below it. Every word counts, and wording that isn't known here fails the test.
pub fn read_back(lines: [Str]) -> Formula {
  first = lines[0].trim_start().trim_prefix("[ ] ").trim_prefix("- ")
  if lines.size == 1 { return read_sentence(first) }

  var parts = List<Formula>(), start = 1
  for at in 2..=lines.size {
    if at == lines.size or indent_of(lines[at]) <= indent_of(lines[1]) {
      parts.push(read_back(lines[start..at]))
      start = at
    }
  }

  heading = first.trim_prefix("You are eligible if ").lower_ascii()

  // A group that needs one part or all of them has to be printed as an ordinary one.
  for count in 2..parts.size {
    if heading == "at least {count} of these are true:" { return :at_least(count, parts) }
  }

  match heading {
    "at least one of these is true:" => :any(parts)
    "all of these are true:" | "no applicant can meet all of these:" => :all(parts)
    "this is true:" | "no applicant can meet this:" if parts.size == 1 => :all(parts)
    else => panic("can't read {first}")
  }
}

fn indent_of(line: Str) -> Int { line.size - line.trim_start().size }

fn read_sentence(sentence: Str) -> Formula {
  (subject, some(rest)) = sentence.cut_text(" is ") else panic("can't read {sentence}")
  fact = subject.trim_prefix("Fact ").to_int() else panic("can't read {sentence}")
  if rest == "true" { return :affirms(fact) }
  if rest == "false" { return :negated(:affirms(fact)) }
  if rest.has('"') { return read_choices(fact, rest) }
  if rest.strip_prefix("between ") is some(ends) { return read_between(fact, ends) }
  if rest.cut_text(" but ") is (lower, some(upper)) {
    return :all([read_comparison(fact, lower), read_comparison(fact, upper)])
  }

  read_comparison(fact, rest)
}

// To a student, 4 is between 5 and 3 just as it's between 3 and 5.
fn read_between(fact: Int, phrase: Str) -> Formula {
  numbers = phrase.strip_suffix(", inclusive") else panic("can't read {phrase}")
  [low, high] =
    numbers.split_text(" and ").list().sorted_by(value_of) else panic("can't read {phrase}")
  :all([:compares(fact, ">=", low, value_of(low)), :compares(fact, "<=", high, value_of(high))])
}

fn read_comparison(fact: Int, phrase: Str) -> Formula {
  (words, some(number)) = phrase.cut_last(' ') else panic("can't read {phrase}")
  symbol = match words {
    "less than" => "<"
    "at most" => "<="
    "exactly" => "="
    "not" => "!="
    "at least" => ">="
    "more than" => ">"
    else => panic("can't read {phrase}")
  }

  :compares(fact, symbol, number, value_of(number))
}

fn read_choices(fact: Int, phrase: Str) -> Formula {
  var choices = List<Text>(), words = ""
  for at, piece in phrase.split('"').list() {
    if at % 2 == 1 { choices.push(piece) }
    words.add(if at % 2 == 1 { "_" } else { piece })
  }

  match words {
    "_" | "_ or _" | "_, _ or _" | "_, _, _ or _" => :picks(fact, true, choices)
    "not _" | "neither _ nor _" | "neither _, _ nor _" | "neither _, _, _ nor _" =>
      :picks(fact, false, choices)
    else => panic("can't read {phrase}")
  }
}

// Returns the lines of the conditions that play a part in some way for this person to qualify.
// Only the conditions on the `required` lines are tested, and any others count as met.
pub fn Formula.lines_used(self, person: Person, required: [Int]) -> List<Int> {
  var line = first_line
  used(self, true, person, required, edit line)
}

// Returns no lines if the formula doesn't come out as `wanted`.
fn used(
  formula: Formula,
  wanted: Bool,
  person: Person,
  required: [Int],
  edit line: Int,
) -> List<Int> {
  match formula {
    :negated(inner) => used(inner, not wanted, person, required, edit line)
    :all(parts) | :any(parts) => {
      each_used = parts.map(part => used(part, wanted, person, required, edit line))
      needs_all = (formula is :all(_)) == wanted
      if needs_all and each_used.any(lines => lines.is_empty()) { return [] }
      each_used.flat_map(lines => copy lines)
    }
    :at_least(count, parts) | :at_most(count, parts) => {
      // Either more true parts help the person, or more false ones do.
      truth_helps = (formula is :at_least(_, _)) == wanted
      each_used = parts.map(part => used(part, truth_helps, person, required, edit line))
      helpful = each_used.count(lines => not lines.is_empty())
      true_parts = if truth_helps { helpful } else { parts.size - helpful }
      holds = if formula is :at_least(_, _) { true_parts >= count } else { true_parts <= count }
      if holds != wanted { return [] }
      each_used.flat_map(lines => copy lines)
    }
    else => {
      own = line
      line += 1
      if formula.admits(person) == wanted or not required.has(own) { [own] } else { [] }
    }
  }
}

test "the worlds reach the corners of the format" {
  drawn = worlds_of_first_seeds(10)
  facts = drawn.flat_map(world => copy world.facts)
  expect facts.any(fact => fact is :number(range) and not range.is_whole and range.to is not none)
  expect facts.any(fact => fact is :choice(_, false))

  rules = drawn.map(world => world.formula.source())
  expect rules.any(rule => rule.contains("< -1"))
  expect rules.any(rule => rule.contains(" 0.000001") and rule.contains(" 0.000002"))
  expect rules.any(rule => rule.lines().any(line => line.count("\"") == 6))
  expect rules.any(rule => rule.contains("not at most 2 of"))
  expect rules.any(rule => rule.contains("not at least 2 of"))
  expect rules.any(rule => rule.contains("2 of (at "))
}

expect value_of("-1,000.000001") == -10_000_000_010
