// Finds the "at least one" groups that rule nobody out.
import ./checklist { Item }
import ./clashes
import ./rules { Fact, Rule }
import ./search

// A group of alternatives that nobody can fail. The clashes are in what it would take to fail it,
// so their conditions are the opposites of the group's.
pub data Loophole { group: Item, clashes: List<Item> }

// Lists the loopholes in a rule's checklist in order, apart from those that are inside another.
pub fn of(facts: [Fact], rule: Rule) -> List<Loophole> {
  var candidate = search.first_candidate(facts)
  loopholes_in(facts, checklist.of(rule), edit candidate)
}

fn loopholes_in(facts: [Fact], item: Item, edit candidate: List<Int>) -> List<Loophole> {
  if item is :any(_) {
    found = clashes.find(facts, item.opposite(), edit candidate)
    if not found.is_empty() { return [Loophole { group: item, clashes: found }] }
  }

  var loopholes = List<Loophole>()
  if item is :all(parts) | :any(parts) {
    for part in parts { loopholes.append(loopholes_in(facts, part, edit candidate)) }
  }

  loopholes
}
