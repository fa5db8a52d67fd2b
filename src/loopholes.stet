// Finds the requirements that rule nobody out, among the "at least one" groups, the counted groups
// and the conditions whose number is outside their fact's declared range.
import ./blame { all_explain }
import ./checklist { Item, meets }
import ./clashes
import ./opposites { is_opposite_of }
import ./rules { Fact, Rule, is_possible }
import ./search

// A requirement that nobody can fail. The clashes are in what it would take to fail it, so their
// conditions are the opposites of its own.
pub data Loophole { requirement: Item, clashes: List<Item> }

// A group of alternatives should rule someone out, and so should a condition whose number isn't
// among its fact's possible answers.
spec fn should_rule_someone_out(facts: [Fact], item: Item) -> Bool {
  match item {
    :check(condition) => condition.test is :compare(_, number)
      and facts.get(condition.fact) is some(fact)
      and not (fact.low <= number.point <= fact.high)
    :all(_) => false
    :any(_) | :at_least(_, _) => true
  }
}

spec fn rules_nobody_out(facts: [Fact], item: Item) -> Bool {
  should_rule_someone_out(facts, item) and every applicant: List<Int> {
    if is_possible(facts, applicant) { meets(item, applicant) }
  }
}

// The item is `outer` itself, or is inside it at any depth.
spec fn is_within(item: Item, outer: Item) -> Bool {
  item == outer or match outer {
    :check(_) => false
    :all(parts) | :any(parts) | :at_least(_, parts) => any part in parts { is_within(item, part) }
  }
}

spec fn is_rightly_reported(facts: [Fact], loophole: Loophole) -> Bool {
  rules_nobody_out(facts, loophole.requirement) and any failing: Item {
    is_opposite_of(failing, loophole.requirement)
      and all_explain(facts, loophole.clashes, [failing])
  }
}

spec fn none_missed(facts: [Fact], loopholes: [Loophole], whole: Item) -> Bool {
  every item: Item {
    if is_within(item, whole) and rules_nobody_out(facts, item) {
      any loophole in loopholes { is_within(item, loophole.requirement) }
    }
  }
}

// Lists the loopholes in a rule's checklist in order, apart from those that are inside another.
pub fn of(facts: [Fact], rule: Rule) -> List<Loophole> {
  // A loophole is a requirement on the checklist that no possible applicant fails. Each of its
  // clashes has just enough of its own conditions, turned around, to show that.
  claim every loophole in result {
    is_within(loophole.requirement, checklist.of(rule)) and is_rightly_reported(facts, loophole)
  }

  // Every such requirement is reported, or is inside one that is.
  claim none_missed(facts, result, checklist.of(rule))

  var candidate = search.first_candidate(facts)
  loopholes_in(facts, checklist.of(rule), edit candidate)
}

fn loopholes_in(facts: [Fact], item: Item, edit candidate: List<Int>) -> List<Loophole> {
  proved require is_possible(facts, candidate)
  claim is_possible(facts, candidate)
  claim every loophole in result {
    is_within(loophole.requirement, item) and is_rightly_reported(facts, loophole)
  }

  claim none_missed(facts, result, item)

  if item is :any(_) | :at_least(_, _) or has_number_out_of_range(facts, item) {
    failing = opposites.of(item)
    move_toward(facts, failing, edit candidate)
    found = clashes.find(facts, failing, edit candidate)
    if not found.is_empty() { return [Loophole { requirement: item, clashes: found }] }
  }

  var loopholes = List<Loophole>()
  if item is :all(parts) | :any(parts) | :at_least(_, parts) {
    for part in parts { loopholes.append(loopholes_in(facts, part, edit candidate)) }
  }

  loopholes
}

// A limit at the very end of the range, such as `gpa <= 4.0`, is taken to be meant.
fn has_number_out_of_range(facts: [Fact], item: Item) -> Bool {
  :check(condition) = item else return false
  fact = facts[condition.fact]
  condition.test is :compare(_, number) and (number.point < fact.low or number.point > fact.high)
}

// Has the candidate meet each part in turn. If the parts have little to do with each other, that
// meets them all, and the search needn't go through a long list again for each. It only affects
// speed.
fn move_toward(facts: [Fact], item: Item, edit candidate: List<Int>) {
  proved require is_possible(facts, candidate)
  claim is_possible(facts, candidate)

  :all(parts) = item else return
  for part in parts { _ = search.can_be_met(facts, part, edit candidate) }
}
