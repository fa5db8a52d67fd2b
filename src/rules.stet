// What a rule file says, and whom it admits.

// A line and a column of the file, both counted from 1.
pub data Place { line: Int, column: Int }

// Every answer is a point on its fact's scale, so that one kind of reasoning covers all facts:
// - A whole number is itself.
// - Any other number is twice its count of millionths. A file can't write anything finer, so each
//   odd point stands for all the numbers between two that it can write.
// - A choice is its position in the fact's list, and `other` comes after the last.
// - No is 0, and yes is 1.
// The scale's two ends lie beyond any number that a file can write, and stand for all such numbers.
// scale.stet proves that this loses nothing.
pub type Point = Int where -scale_end <= it <= scale_end

pub const scale_end = 2_000_000_000_000_000_000

// A possible applicant's answer is between `low` and `high`, inclusive.
pub data Fact { name: Text, line: Int, kind: Kind, low: Point, high: Point } where low <= high

pub type Kind = number(NumberFact) | choice(ChoiceFact) | yes_no(YesNoFact)
pub data NumberFact { subject: Text, is_whole: Bool, from: Number?, to: Number? }
pub data ChoiceFact { subject: Text, choices: List<Text>, has_other: Bool }
pub data YesNoFact { yes: Text, no: Text }

// A number keeps its spelling, so that 3.50, 40,000 and 2027 are all printed as staff wrote them.
pub data Number { point: Point, written: Text }

pub table Comparison | symbol: Str {
  less               | "<"
  at_most            | "<="
  equal              | "="
  unequal            | "!="
  at_least           | ">="
  more               | ">"
}

pub type Test = compare(Comparison, Number) | one_of(List<Int>) | none_of(List<Int>) | yes | no

// `fact` is a position in the file's list of facts.
pub data Condition { fact: Size, test: Test, place: Place }

// `at most N` is the negation of `at least N+1`.
pub type Rule =
  | condition(Condition)
  | all(List<Rule>)
  | any(List<Rule>)
  | at_least(count: Int, parts: List<Rule>)
  | negated(Rule)

pub data Award { title: Text, place: Place, rule: Rule }
pub data RuleFile { facts: List<Fact>, awards: List<Award> }

// An applicant is a list of answers, with one for each fact.
pub spec fn is_possible(facts: [Fact], applicant: [Int]) -> Bool {
  applicant.size == facts.size
    and every at in 0..facts.size { facts[at].low <= applicant[at] <= facts[at].high }
}

pub spec fn passes(test: Test, answer: Int) -> Bool {
  match test {
    :compare(:less, number) => answer < number.point
    :compare(:at_most, number) => answer <= number.point
    :compare(:equal, number) => answer == number.point
    :compare(:unequal, number) => answer != number.point
    :compare(:at_least, number) => answer >= number.point
    :compare(:more, number) => answer > number.point
    :one_of(choices) => any choice in choices { choice == answer }
    :none_of(choices) => every choice in choices { choice != answer }
    :yes => answer >= 1
    :no => answer <= 0
  }
}

// A claim needs a value for every input, so a missing answer counts as 0. No possible applicant
// lacks one.
pub spec fn holds(condition: Condition, applicant: [Int]) -> Bool {
  passes(condition.test, applicant.get(condition.fact) else 0)
}

// This is the meaning of a file's rule, against which everything else is proved.
pub spec fn admits(rule: Rule, applicant: [Int]) -> Bool {
  match rule {
    :condition(condition) => holds(condition, applicant)
    :all(parts) => every part in parts { admits(part, applicant) }
    :any(parts) => any part in parts { admits(part, applicant) }
    :at_least(count, parts) => parts.count(part => admits(part, applicant)) >= count
    :negated(inner) => not admits(inner, applicant)
  }
}

// The rule has this condition, once those under an odd number of `not`s are turned around.
pub spec fn states(rule: Rule, condition: Condition, is_negated: Bool) -> Bool {
  match rule {
    :condition(written) => condition == if is_negated { written.opposite() } else { written }
    :all(parts) | :any(parts) | :at_least(_, parts) => any part in parts {
      states(part, condition, is_negated)
    }
    :negated(inner) => states(inner, condition, not is_negated)
  }
}

table opposite_comparison(comparison: Comparison) -> Comparison {
  :less     => :at_least
  :at_most  => :more
  :equal    => :unequal
  :unequal  => :equal
  :at_least => :less
  :more     => :at_most
}

fn Test.opposite(self) -> Test {
  claim every answer: Int { passes(result, answer) != passes(self, answer) }

  match self {
    :compare(comparison, number) => :compare(opposite_comparison(comparison), number)
    :one_of(choices) => :none_of(choices)
    :none_of(choices) => :one_of(choices)
    :yes => :no
    :no => :yes
  }
}

pub fn Condition.opposite(self) -> Condition {
  claim result.fact == @fact and result.place == @place

  // It names the same number, spelled the same way, or the same choices.
  claim match @test {
    :compare(_, number) => result.test is :compare(_, kept) and kept == number
    :one_of(listed) => result.test is :none_of(kept) and kept == listed
    :none_of(listed) => result.test is :one_of(kept) and kept == listed
    :yes | :no => result.test is :yes | :no
  }

  Condition { ..self, test: @test.opposite() }
}
