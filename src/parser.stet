// Parses a whole rule file, or fails at a mistake. README.md describes the format.
import ./declarations { Declarations, Distinct, is_keyword }
import ./reader { Reader }
import ./rules { Award, Comparison, Condition, Fact, Rule, RuleFile, Test }
import ./tokens { Mistake, appearance }
import ./well_formed { has_declared_answers, is_well_formed, later_facts_do_no_harm, suits }

// Everything that walks a rule is recursive, so deeper nesting is refused here, with its place.
const max_nesting = 200

pub fn parse(text: Str) -> RuleFile {
  // Each fact has just the answers that it was declared with, and each condition suits its fact.
  claim if succeeds {
    every fact in result.facts { has_declared_answers(fact) }
  }

  claim if succeeds {
    every award in result.awards { is_well_formed(award.rule, result.facts) }
  }

  claim terminates

  var input = Reader(text), declared = Declarations(), titles = Distinct(), awards = List<Award>()
  while not input.is_at_end() {
    decreases input.tokens_left()

    place = input.place()
    if input.eat("fact") {
      spec earlier = declared.facts
      declared.parse_fact(edit input)
      prove every award in awards { is_well_formed(award.rule, declared.facts) } by {
        later_facts_do_no_harm(award.rule, earlier, declared.facts)
      }
    } else if input.eat("award") {
      title = titles.read(edit input, "the award's title")
      awards.push(Award { title, place, rule: parse_group(edit input, declared, "\{", "}", 0) })
    } else {
      fail input.expected("`fact` or `award`")
    }
  }

  if awards.is_empty() { fail input.expected("an `award`") }

  RuleFile { facts: declared.facts, awards }
}

// Parses terms between brackets, which are joined either all by `and` or all by `or`. A mix would
// need a rule of precedence, and staff who guessed it wrongly would admit the wrong applicants.
fn parse_group(
  edit input: Reader,
  declared: Declarations,
  open: Str,
  close: Str,
  depth: Int,
) -> Rule {
  claim if succeeds { is_well_formed(result, declared.facts) }
  claim input.tokens_left() <= (old input).tokens_left()
  decreases (input.tokens_left(), 0)

  opened = input.place()
  input.demand(open)
  var terms: List<Rule> = [parse_term(edit input, declared, depth)]
  is_any = input.sees("or")
  while input.eat(if is_any { "or" } else { "and" }) {
    decreases input.tokens_left()

    terms.push(parse_term(edit input, declared, depth))
  }

  if input.sees("and") or input.sees("or") {
    fail input.peek()
      .mistake("`and` and `or` are mixed here; add parentheses to show which goes first")
  }

  if not input.eat(close) {
    fail input.expected("`and`, `or`, or a `{close}` to close the `{open}` on line {opened.line}")
  }

  if terms.size == 1 { terms.remove(0) } else if is_any { :any(terms) } else { :all(terms) }
}

fn parse_term(edit input: Reader, declared: Declarations, depth: Int) -> Rule {
  claim if succeeds { is_well_formed(result, declared.facts) }
  claim input.tokens_left() <= (old input).tokens_left()
  decreases (input.tokens_left(), 1)

  if depth > max_nesting {
    fail input.peek().mistake("this is inside more than {max_nesting} levels of `(` and `not`")
  }

  if input.eat("not") { return :negated(parse_term(edit input, declared, depth + 1)) }
  if input.sees("(") {
    return parse_group(edit input, declared, "(", ")", depth + 1)
  }

  // These aren't keywords, since `at` may name a fact. No condition on it goes on like this.
  if input.sees_words("at", "least") or input.sees_words("at", "most") {
    return parse_counted(edit input, declared, depth + 1)
  }

  if is_keyword(input.peek()) { fail input.expected("a condition") }

  name = input.token(:word, "a condition")
  fact = declared.find(name)
  :condition(Condition {
    fact,
    test: parse_test(edit input, declared.facts[fact]),
    place: name.place,
  })
}

// at least 2 of (firstgen, age >= 25, (pell or rural))
fn parse_counted(edit input: Reader, declared: Declarations, depth: Int) -> Rule {
  claim if succeeds { is_well_formed(result, declared.facts) }
  claim input.tokens_left() <= (old input).tokens_left()
  decreases (input.tokens_left(), 0)

  input.demand("at")
  bound = input.token(:word, "`least` or `most`").text
  count_place = input.place()
  count = input.number(is_whole: true).point
  input.demand("of")

  opened = input.place()
  input.demand("(")
  var parts: List<Rule> = [parse_term(edit input, declared, depth)]
  while input.eat(",") {
    decreases input.tokens_left()

    parts.push(parse_term(edit input, declared, depth))
  }

  if input.sees("and") or input.sees("or") {
    advice = "write a comma between parts, or parentheses around a part that has several conditions"
    fail input.peek().mistake("{input.peek().description()} can't go in this list; {advice}")
  }

  if not input.eat(")") {
    fail input.expected("`,`, or a `)` to close the `(` on line {opened.line}")
  }

  (lowest, highest) = if bound == "least" { (1, parts.size) } else { (0, parts.size - 1) }
  if not (lowest <= count <= highest) {
    range = "the count for `at {bound}` has to be from {lowest} to {highest}"
    fail Mistake {
      place: count_place,
      message: "this list has {parts.size.with_noun("part", "parts")}, so {range}",
    }
  }

  if bound == "least" { :at_least(count, parts) } else { :negated(:at_least(count + 1, parts)) }
}

// Parses what follows a fact's name in a condition.
fn parse_test(edit input: Reader, fact: Fact) -> Test {
  claim if succeeds { suits(result, fact.kind) }
  claim input.tokens_left() <= (old input).tokens_left()

  match fact.kind {
    :number(number) => {
      comparison = next_comparison(input)
        else fail input.expected("`<`, `<=`, `=`, `!=`, `>=` or `>` after the number `{fact.name}`")
      input.demand(comparison.symbol)
      :compare(comparison, input.number(number.is_whole))
    }
    :choice(choice) => parse_choice_test(edit input, fact.name, choice.choices)
    :yes_no(_) => {
      if next_comparison(input) is not none {
        fail input.peek()
          .mistake("`{fact.name}` is yes or no, so write `{fact.name}` or `not {fact.name}`")
      }

      :yes
    }
  }
}

fn next_comparison(input: Reader) -> Comparison? {
  Comparison.all.first_where(comparison => input.sees(comparison.symbol))
}

fn parse_choice_test(edit input: Reader, name: Str, choices: [Text]) -> Test {
  if input.eat("=") { return :one_of([parse_choice(edit input, name, choices)]) }
  if input.eat("!=") { return :none_of([parse_choice(edit input, name, choices)]) }
  if not (input.sees("in") or input.sees("not")) {
    fail input.expected("`=`, `!=`, `in` or `not in` after the choice `{name}`")
  }

  is_negated = input.eat("not")
  input.demand("in")
  input.demand("(")
  var listed: List<Int> = [parse_choice(edit input, name, choices)]
  while input.eat(",") { listed.push_unique(parse_choice(edit input, name, choices)) }
  if not input.eat(")") { fail input.expected("`,` or `)`") }

  if is_negated { :none_of(listed) } else { :one_of(listed) }
}

fn parse_choice(edit input: Reader, name: Str, choices: [Text]) -> Int {
  token = input.token(:quoted, "a choice in double quotes")

  // No two choices look the same, so this is just a quick way to the same answer.
  if choices.find(token.text) is some(at) { return at }

  wanted = appearance(token.text)
  choices.find_where(choice => appearance(choice) == wanted)
    else fail token.mistake("{token.description()} isn't among the choices declared for `{name}`")
}
