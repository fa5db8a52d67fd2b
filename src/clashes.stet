// Narrows an item that nobody can meet down to the conditions that are to blame.
//
// A clash is what's left of the item when the others are waived. It keeps its groups, since a
// condition may clash with each of several alternatives. Nobody can meet it, but someone could if
// any one more of its conditions were waived.
import ./checklist { Item, all_of, any_of }
import ./rules { Fact, Place, is_possible }
import ./search { can_be_met, is_impossible }

// Returns clashes that share no condition, until someone could meet the rest of the item.
pub fn find(facts: [Fact], item: Item, edit candidate: List<Int>) -> List<Item> {
  proved require is_possible(facts, candidate)
  claim is_possible(facts, candidate)
  claim result.is_empty() == not is_impossible(facts, item)
  claim every clash in result { is_impossible(facts, clash) }

  var found = List<Item>(), rest = item
  while not can_be_met(facts, rest, edit candidate) {
    invariant if found.is_empty() { rest == item } else { is_impossible(facts, item) }

    clash = narrowed(facts, rest, places_in(rest), edit candidate)
    rest = waived(rest, Set.of(places_in(clash)))
    found.push(clash)
  }

  found
}

// Waives as many of the suspects as it can while the item stays impossible, trying the earlier ones
// first. Most are usually blameless, so it tries them by halves.
fn narrowed(facts: [Fact], take item: Item, suspects: [Place], edit candidate: List<Int>) -> Item {
  proved require is_possible(facts, candidate) and is_impossible(facts, item)
  claim is_possible(facts, candidate) and is_impossible(facts, result)

  rest = waived(item, Set.of(suspects))
  if not can_be_met(facts, rest, edit candidate) { return rest }
  if suspects.size <= 1 { return item }

  half = suspects.size / 2
  partly = narrowed(facts, item, suspects[..half], edit candidate)
  narrowed(facts, partly, suspects[half..], edit candidate)
}

// Returns what's still required once the conditions at these places count as met. If nothing is,
// that's an empty `:all`.
fn waived(item: Item, places: Set<Place>) -> Item {
  match item {
    :check(condition) => if places.has(condition.place) { :all([]) } else { item }
    :all(parts) => all_of(parts.map(part => waived(part, places)))
    :any(parts) => {
      options = parts.map(part => waived(part, places))
      if options.any(option => option is :all([])) { :all([]) } else { any_of(options) }
    }
  }
}

fn places_in(item: Item) -> List<Place> { item.conditions().map(condition => condition.place) }
