// Finds the "at least one" groups that rule nobody out.
import ./checklist { Item }
import ./clashes
import ./rules { Fact, Rule }
import ./search

// A group of alternatives that nobody can fail. The clashes are in what it would take to fail it,
// so their conditions are the opposites of the group's.
pub data Loophole { group: Item, clashes: List<Item> }

// Lists the loopholes in a rule's checklist in order, apart from those that are inside another.
pub fn of(facts: [Fact], rule: Rule) -> List<Loophole> {
  var candidate = search.first_candidate(facts)
  loopholes_in(facts, checklist.of(rule), edit candidate)
}

fn loopholes_in(facts: [Fact], item: Item, edit candidate: List<Int>) -> List<Loophole> {
  if item is :any(_) {
    failing = item.opposite()
    move_toward(facts, failing, edit candidate)
    found = clashes.find(facts, failing, edit candidate)
    if not found.is_empty() { return [Loophole { group: item, clashes: found }] }
  }

  var loopholes = List<Loophole>()
  if item is :all(parts) | :any(parts) {
    for part in parts { loopholes.append(loopholes_in(facts, part, edit candidate)) }
  }

  loopholes
}

// Has the candidate meet each part in turn. If the parts have little to do with each other, that
// meets them all, and the search needn't go through a long list again for each. It only affects
// speed.
fn move_toward(facts: [Fact], item: Item, edit candidate: List<Int>) {
  :all(parts) = item else return
  for part in parts { _ = search.can_be_met(facts, part, edit candidate) }
}
