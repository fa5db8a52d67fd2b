// Parses the declarations of facts, and keeps those that a file has made so far.
import unicode
import ./reader { Reader }
import ./rules { ChoiceFact, Fact, NumberFact, YesNoFact, scale_end }
import ./tokens { Mistake, Token, appearance }
import ./well_formed { has_declared_answers }

const keywords: List<Text> = ["fact", "award", "and", "or", "not", "in"]

pub type Declarations {
  pub readonly facts: List<Fact> = [],
  positions: Map<Text, Size> = Map(),
  wordings: Distinct = Distinct(),
}
  claim every fact in @facts { has_declared_answers(fact) }

// Texts that a student has to be able to tell apart, with the line that has each.
pub type Distinct { lines: Map<Text, Int> }

pub fn Distinct.new() -> Distinct { Distinct { lines: Map() } }

// Consumes a quoted text, which has to look different from the earlier ones, apart from its case.
pub fn Distinct.read(edit self, edit input: Reader, wanted: Str) -> Text {
  token = input.token(:quoted, "{wanted} in double quotes")
  key = unicode.name_key(appearance(token.text))
  if @lines.get(key) is some(line) {
    fail token.mistake("{token.description()} is already used on line {line}")
  }

  @lines[key] = token.place.line
  token.text
}

pub fn Declarations.new() -> Declarations { Declarations {} }

pub fn is_keyword(token: Token) -> Bool { token.kind is :word and keywords.has(token.text) }

// Returns the position in `facts` of the fact that a word names.
pub fn Declarations.find(self, name: Token) -> Size {
  @positions.get(name.text)
    else fail name.mistake("no fact named `{name.text}` is declared above this")
}

// Parses what follows the word `fact`.
pub fn Declarations.parse_fact(edit self, edit input: Reader) {
  claim (old @facts).is_prefix_of(@facts)
  claim input.tokens_left() <= (old input).tokens_left()

  name = input.token(:word, "a name for the fact")
  if is_keyword(name) {
    fail name.mistake("`{name.text}` is a keyword, so it can't name a fact")
  }

  if @positions.get(name.text) is some(at) {
    fail name.mistake("`{name.text}` is already declared on line {@facts[at].line}")
  }

  fact = if input.eat(":") {
    parse_yes_no(edit input, name, edit @wordings)
  } else {
    subject = @wordings.read(edit input, "`:` or the fact's wording")
    input.demand(":")
    if input.eat("one") {
      parse_choices(edit input, name, subject)
    } else {
      parse_range(edit input, name, subject)
    }
  }

  @positions[name.text] = @facts.size
  @facts.push(fact)
}

// yes "You are a veteran", no "You are not a veteran"
fn parse_yes_no(edit input: Reader, name: Token, edit wordings: Distinct) -> Fact {
  if not input.eat("yes") {
    fail input.expected("`yes`, or the fact's wording before the `:`")
  }

  yes = wordings.read(edit input, "the sentence for yes")
  input.demand(",")
  input.demand("no")
  no = wordings.read(edit input, "the sentence for no")
  Fact {
    name: name.text,
    line: name.place.line,
    kind: :yes_no(YesNoFact { yes, no }),
    low: 0,
    high: 1,
  }
}

// of "Biology", "Nursing", other
fn parse_choices(edit input: Reader, name: Token, subject: Str) -> Fact {
  input.demand("of")
  var seen = Distinct(), has_other = false
  var choices: List<Text> = [seen.read(edit input, "a choice")]
  while not has_other and input.eat(",") {
    has_other = input.eat("other")
    if not has_other { choices.push(seen.read(edit input, "`other` or a choice")) }
  }

  high = if has_other { choices.size } else { choices.size - 1 }
  kind = rules.Kind.choice(ChoiceFact { subject, choices, has_other })
  Fact { name: name.text, line: name.place.line, kind, low: 0, high }
}

// [whole] number [from 0] [to 120]
fn parse_range(edit input: Reader, name: Token, subject: Str) -> Fact {
  is_whole = input.eat("whole")
  if not input.eat("number") {
    fail input.expected(if is_whole { "`number`" } else { "`number`, `whole number` or `one of`" })
  }

  place = input.place()
  from = if input.eat("from") { some(input.number(is_whole)) } else { none }
  to = if input.eat("to") { some(input.number(is_whole)) } else { none }
  low = from?.point else -scale_end
  high = to?.point else scale_end
  if low > high {
    fail Mistake { place, message: "this range starts above its end" }
  }

  kind = rules.Kind.number(NumberFact { subject, is_whole, from, to })
  Fact { name: name.text, line: name.place.line, kind, low, high }
}
