// What the parser promises of a file that it accepts, so that a proof about points is about the
// numbers and choices that get printed. This is all for claims, and none of it runs.
import ./rules { Fact, Kind, Number, Rule, Test, scale_end }
import ./scale { is_at, meaning }

// The number's point stands for just what was written. It may be outside its fact's declared range.
pub spec fn has_exact_point(number: Number, is_whole: Bool) -> Bool {
  is_at(meaning(number.written), number.point, is_whole)
}

spec fn is_end(point: Int, declared: Number?, is_whole: Bool, otherwise: Int) -> Bool {
  if declared is some(number) {
    point == number.point and has_exact_point(number, is_whole)
  } else {
    point == otherwise
  }
}

// From `low` to `high` are the answers that the fact's declaration allows, and no others.
pub spec fn has_declared_answers(fact: Fact) -> Bool {
  match fact.kind {
    :number(about) => is_end(fact.low, about.from, about.is_whole, -scale_end)
      and is_end(fact.high, about.to, about.is_whole, scale_end)
    :choice(about) => fact.low == 0 and fact.high + 1 == about.choices.size + Int(about.has_other)
    :yes_no(_) => fact.low == 0 and fact.high == 1
  }
}

pub spec fn suits(test: Test, kind: Kind) -> Bool {
  match test {
    :compare(_, number) => kind is :number(about) and has_exact_point(number, about.is_whole)
    :one_of(listed) | :none_of(listed) => kind is :choice(about)
      and listed.size > 0
      and every at in listed { 0 <= at < about.choices.size }
    :yes | :no => kind is :yes_no(_)
  }
}

// Each condition suits a fact that's declared, no group is empty, and no count is out of range.
pub spec fn is_well_formed(rule: Rule, facts: [Fact]) -> Bool {
  match rule {
    :condition(condition) =>
      condition.fact < facts.size and suits(condition.test, facts[condition.fact].kind)
    :all(parts) | :any(parts) => parts.size > 0
      and every part in parts { is_well_formed(part, facts) }
    :at_least(count, parts) => 1 <= count <= parts.size
      and every part in parts { is_well_formed(part, facts) }
    :negated(inner) => is_well_formed(inner, facts)
  }
}

pub proof fn later_facts_do_no_harm(rule: Rule, facts: [Fact], more: [Fact]) {
  require is_well_formed(rule, facts) and facts.is_prefix_of(more)
  claim is_well_formed(rule, more)

  match rule {
    :condition(_) => {}
    :all(parts) | :any(parts) | :at_least(_, parts) => {
      prove every part in parts { is_well_formed(part, more) } by {
        later_facts_do_no_harm(part, facts, more)
      }
    }
    :negated(inner) => later_facts_do_no_harm(inner, facts, more)
  }
}
