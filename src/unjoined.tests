// Checklists with a box for each condition, in the file's order, for tests to compare against.
import ./parser
import ./rules { Award, Condition, Fact, Rule, RuleFile }
import ./wording

// Each condition is given its own copy of its fact, so that no two of them make a range.
pub fn checklists(text: Str) -> Text {
  file = parser.parse(text)
  var facts = List<Fact>()
  awards = file.awards.map(award => Award {
    ..award,
    rule: with_own_facts(award.rule, file.facts, edit facts),
  })

  wording.checklists(RuleFile { facts, awards })
}

fn with_own_facts(rule: Rule, declared: [Fact], edit copies: List<Fact>) -> Rule {
  match rule {
    :condition(condition) => {
      copies.push(declared[condition.fact])
      :condition(Condition { ..condition, fact: copies.size - 1 })
    }
    :all(parts) => :all(parts.map(part => with_own_facts(part, declared, edit copies)))
    :any(parts) => :any(parts.map(part => with_own_facts(part, declared, edit copies)))
    :at_least(count, parts) =>
      :at_least(count, parts.map(part => with_own_facts(part, declared, edit copies)))
    :negated(inner) => :negated(with_own_facts(inner, declared, edit copies))
  }
}
