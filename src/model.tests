// A small world for generated tests: random rules over four facts, every applicant, and a plain
// reading of what a rule means. It calls none of the program's code.
import random

pub const declared_facts = """
  fact age "Age": whole number from 1 to 4
  fact gpa "GPA": number from 0
  fact field "Field": one of "Art", "Law", other
  fact veteran: yes "Served", no "Never served"
  """

pub data Person { age: F64, gpa: F64, field: Text, is_veteran: Bool }

// Rules only compare with 0 to 5 and with 0.0, 0.5 and 1.0, so these people cover every case.
pub fn everyone() -> List<Person> {
  var people = List<Person>()
  for age in [1.0, 2.0, 3.0, 4.0] {
    for gpa in [0.0, 0.25, 0.5, 0.75, 1.0, 7.0] {
      for field in ["Art", "Law", "Music"] {
        for is_veteran in [false, true] { people.push(Person { age, gpa, field, is_veteran }) }
      }
    }
  }

  people
}

pub type Formula =
  | compares(fact: Text, symbol: Text, number: Text)
  | studies(is_in: Bool, fields: List<Text>)
  | veteran
  | all(List<Formula>)
  | any(List<Formula>)
  | negated(Formula)

pub fn formula(seed: u64) -> Formula {
  var rng = random.new(seed)
  depth = 1 + rng.below(4)
  draw(edit rng, depth)
}

fn draw(edit rng: random.Rng, depth: Int) -> Formula {
  if rng.below(4) == 0 { return :negated(draw(edit rng, depth)) }
  if depth > 0 and rng.below(5) > 0 {
    var parts = List<Formula>()
    for _ in 0..2 + rng.below(2) { parts.push(draw(edit rng, depth - 1)) }
    return if rng.below(2) == 0 { :all(parts) } else { :any(parts) }
  }

  symbol = ["<", "<=", "=", "!=", ">=", ">"][rng.below(6)]
  match rng.below(4) {
    0 => :compares("age", symbol, "{rng.below(6)}")
    1 => :compares("gpa", symbol, ["0.0", "0.5", "1.0"][rng.below(3)])
    2 => :studies(
      rng.below(2) == 0,
      "{["Art", "Law", "Law Art"][rng.below(3)]}".words().map(word => Text(word)),
    )
    else => :veteran
  }
}

// Each condition gets a line of its own.
pub fn Formula.source(self) -> Text {
  match self {
    :compares(fact, symbol, number) => "{fact} {symbol} {number}"
    :studies(is_in, [field]) => "field {if is_in { "=" } else { "!=" }} \"{field}\""
    :studies(is_in, fields) =>
      "field {if is_in { "in" } else { "not in" }} (\"{fields.join("\", \"")}\")"
    :veteran => "veteran"
    :all(parts) => "({parts.map(part => part.source()).join("\nand ")})"
    :any(parts) => "({parts.map(part => part.source()).join("\nor ")})"
    :negated(inner) => "not {inner.source()}"
  }
}

pub fn Formula.file(self) -> Text { "{declared_facts}\naward \"A\" \{\n{@source()}\n}\n" }

pub fn Formula.admits(self, person: Person) -> Bool {
  match self {
    :compares(fact, symbol, number) => {
      answer = if fact == "age" { person.age } else { person.gpa }
      limit = number.to_float() else panic("{number} isn't a number")
      (answer < limit and symbol is "<" | "<=" | "!=")
        or (answer == limit and symbol is "<=" | "=" | ">=")
        or (answer > limit and symbol is ">" | ">=" | "!=")
    }
    :studies(is_in, fields) => fields.has(person.field) == is_in
    :veteran => person.is_veteran
    :all(parts) => parts.all(part => part.admits(person))
    :any(parts) => parts.any(part => part.admits(person))
    :negated(inner) => not inner.admits(person)
  }
}

// Reads printed lines as a student would: the first is a sentence, or else a heading for the lines
// that are indented below it.
pub fn read_back(lines: [Str]) -> Formula {
  if lines.size == 1 { return read_sentence(lines[0].trim_chars(ascii_set(" []-"))) }

  var parts = List<Formula>(), start = 1
  for at in 2..=lines.size {
    if at == lines.size or indent_of(lines[at]) <= indent_of(lines[1]) {
      parts.push(read_back(lines[start..at]))
      start = at
    }
  }

  heading = lines[0].lower_ascii()
  if heading.contains("at least one of these") { return :any(parts) }
  expect heading.contains("all of these") or (heading.contains("this is true") and parts.size == 1)
  :all(parts)
}

fn indent_of(line: Str) -> Int { line.size - line.trim_start().size }

fn read_sentence(sentence: Str) -> Formula {
  if sentence == "Served" { return :veteran }
  if sentence == "Never served" { return :negated(:veteran) }

  (subject, some(rest)) = sentence.cut_text(" is ") else panic("can't read {sentence}")
  if subject == "Field" {
    is_in = not (rest.starts_with("not ") or rest.starts_with("neither "))
    return :studies(
      is_in,
      ["Art", "Law"].filter(field => rest.contains(field)).map(field => Text(field)),
    )
  }

  (words, some(number)) = rest.cut_last(' ') else panic("can't read {sentence}")
  symbol = match words {
    "less than" => "<"
    "at most" => "<="
    "exactly" => "="
    "not" => "!="
    "at least" => ">="
    "more than" => ">"
    else => panic("can't read {sentence}")
  }

  :compares(subject.lower_ascii(), symbol, number)
}

// The line of `file` that has the first condition.
pub const first_line = 6

// Returns the lines of the conditions that play a part in some way for this person to qualify.
// Only the conditions on the `required` lines are tested, and any others count as met.
pub fn Formula.lines_used(self, person: Person, required: [Int]) -> List<Int> {
  var line = first_line
  used(self, true, person, required, edit line)
}

// Returns no lines if the formula doesn't come out as `wanted`.
fn used(
  formula: Formula,
  wanted: Bool,
  person: Person,
  required: [Int],
  edit line: Int,
) -> List<Int> {
  match formula {
    :negated(inner) => used(inner, not wanted, person, required, edit line)
    :all(parts) | :any(parts) => {
      each_used = parts.map(part => used(part, wanted, person, required, edit line))
      needs_all = (formula is :all(_)) == wanted
      if needs_all and each_used.any(lines => lines.is_empty()) { return [] }
      each_used.flat_map(lines => copy lines)
    }
    else => {
      own = line
      line += 1
      if formula.admits(person) == wanted or not required.has(own) { [own] } else { [] }
    }
  }
}
