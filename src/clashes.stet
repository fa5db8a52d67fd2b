// Narrows an item that nobody can meet down to the conditions that are to blame.
//
// A clash is what's left of the item when the others are waived. It keeps its groups, since a
// condition may clash with each of several alternatives. Nobody can meet it, but someone could if
// any one more of its conditions were waived.
import ./blame { cites, covers, explains }
import ./checklist { Item, all_of, any_of, at_least_of, includes, is_impossible, meets, meets_only }
import ./judge { is_met }
import ./rules { Condition, Fact, Place, holds, is_possible }
import ./search { can_be_met }

// `rest` is what's left of the item when some of its conditions are waived.
spec fn is_left_of(rest: Item, item: Item) -> Bool {
  (every condition: Condition {
    if includes(rest, condition) { includes(item, condition) }
  })
    and every required: Set<Place> {
      every applicant: List<Int> {
        if meets_only(item, required, applicant) {
          meets_only(rest, required, applicant)
        } else {
          not meets_only(rest, required, applicant)
            or any place in required { not cites(rest, place) }
        }
      }
    }
}

// Someone can meet the item whenever the condition at this place is waived.
spec fn hinges_on(facts: [Fact], item: Item, place: Place) -> Bool {
  every required: Set<Place> {
    required.has(place) or any applicant: List<Int> {
      is_possible(facts, applicant) and meets_only(item, required, applicant)
    }
  }
}

spec fn conditions_of(item: Item) -> [Condition] {
  claim every condition: Condition {
    if includes(item, condition) { result.has(condition) }
  }

  match item {
    :check(condition) => [condition]
    :all(parts) | :any(parts) | :at_least(_, parts) => parts.flat_map(part => conditions_of(part))
  }
}

// Returns clashes that share no condition, until someone could meet the rest of the item.
pub fn find(facts: [Fact], item: Item, edit candidate: List<Int>) -> List<Item> {
  proved require is_possible(facts, candidate)
  claim is_possible(facts, candidate)
  claim result.is_empty() == not is_impossible(facts, item)
  claim every clash in result { explains(facts, clash, [item]) }

  spec conditions = conditions_of(item)
  var found = List<Item>(), rest = item
  while not can_be_met(facts, rest, edit candidate) {
    // Each clash takes at least one condition out of the rest.
    decreases conditions.count(condition => includes(rest, condition))
    invariant if found.is_empty() { rest == item } else { is_impossible(facts, item) }
    invariant is_left_of(rest, item)

    clash = narrowed(facts, rest, places_in(rest), edit candidate)
    proof narrowest_explains(facts, clash, item)
    places = places_in(clash)
    found.push(clash)

    // A group with no alternatives stays impossible whatever is waived. A file can't write one.
    if places.is_empty() { break }
    prove cites(rest, places[0])
    rest = waived(rest, Set.of(places))
  }

  found
}

// Waives as many of the suspects as it can while the item stays impossible, trying the earlier ones
// first. Most are usually blameless, so it tries them by halves.
fn narrowed(facts: [Fact], take item: Item, suspects: [Place], edit candidate: List<Int>) -> Item {
  proved require is_possible(facts, candidate) and is_impossible(facts, item)
  claim is_possible(facts, candidate) and is_impossible(facts, result)
  claim is_left_of(result, item)
  claim every place in suspects {
    if cites(result, place) { hinges_on(facts, result, place) }
  }

  decreases suspects.size

  places = Set.of(suspects)
  if not waiver_lets_in(facts, item, places, edit candidate) { return waived(item, places) }
  if suspects.size <= 1 {
    spec rest = waived(item, places)
    prove every required: Set<Place> { meets_only(rest, required, candidate) } by {
      waiving_only_helps(rest, required, candidate)
    }

    return item
  }

  half = suspects.size / 2
  partly = narrowed(facts, item, suspects[..half], edit candidate)
  narrowed(facts, partly, suspects[half..], edit candidate)
}

// Returns whether waiving the conditions at these places lets anyone meet an impossible item.
fn waiver_lets_in(
  facts: [Fact],
  item: Item,
  places: Set<Place>,
  edit candidate: List<Int>,
) -> Bool {
  proved require is_possible(facts, candidate) and is_impossible(facts, item)
  claim is_possible(facts, candidate)
  claim if result {
    meets(waived(item, places), candidate)
  } else {
    is_impossible(facts, waived(item, places))
  }

  rest = waived(item, places)
  if is_met(rest, candidate) { return true }

  // Nobody meets the item, so anyone who meets the rest gains by the waiver. Saying what that takes
  // leads the search straight to the waived conditions' groups, and not through every other again.
  can_be_met(facts, all_of([needed_to_gain(item, places), rest]), edit candidate)
}

spec fn leaves_out(rest: Item, item: Item, places: Set<Place>) -> Bool {
  every condition: Condition {
    if includes(rest, condition) {
      includes(item, condition) and not places.has(condition.place)
    }
  }
}

// The applicant meets the item if the conditions at these places count as met.
spec fn meets_without(item: Item, places: Set<Place>, applicant: [Int]) -> Bool {
  match item {
    :check(condition) => holds(condition, applicant) or places.has(condition.place)
    :all(parts) => every part in parts { meets_without(part, places, applicant) }
    :any(parts) => any part in parts { meets_without(part, places, applicant) }
    :at_least(count, parts) => parts.count(part => meets_without(part, places, applicant)) >= count
  }
}

// Returns what's still required once the conditions at these places count as met. If nothing is,
// that's an empty `:all`.
fn waived(item: Item, places: Set<Place>) -> Item {
  claim leaves_out(result, item, places)
  claim every applicant: List<Int> {
    meets(result, applicant) == meets_without(item, places, applicant)
  }

  claim every required: Set<Place> {
    every applicant: List<Int> {
      if meets_only(item, required, applicant) {
        meets_only(result, required, applicant)
      } else {
        not meets_only(result, required, applicant) or any place in required { places.has(place) }
      }
    }
  }

  match item {
    :check(condition) => if places.has(condition.place) { :all([]) } else { item }
    :all(parts) => {
      left = parts.map(part => waived(part, places))
      prove every each in left { leaves_out(each, item, places) }
      all_of(left)
    }
    :any(parts) => {
      options = parts.map(part => waived(part, places))
      prove every option in options { leaves_out(option, item, places) }
      if options.any(option => option is :all([])) { :all([]) } else { any_of(options) }
    }
    :at_least(count, parts) => {
      left = parts.map(part => waived(part, places))
      prove every each in left { leaves_out(each, item, places) }
      still_needed(count, left)
    }
  }
}

// Makes a counted group of what's left of its parts. One with nothing left counts as met, so it's
// dropped, and one fewer of the others is needed.
fn still_needed(count: Int, parts: [Item]) -> Item {
  claim every applicant: List<Int> {
    meets(result, applicant) == (parts.count(part => meets(part, applicant)) >= count)
  }

  claim every condition: Condition {
    if includes(result, condition) {
      any part in parts { includes(part, condition) }
    }
  }

  claim every required: Set<Place> {
    every applicant: List<Int> {
      meets_only(result, required, applicant)
        == (parts.count(part => meets_only(part, required, applicant)) >= count)
    }
  }

  var left = List<Item>(), needed = count
  for at, part in parts {
    invariant every kept in left { parts.has(kept) }
    invariant every applicant: List<Int> {
      left.count(each => meets(each, applicant)) - needed
        == parts[..at].count(each => meets(each, applicant)) - count
    }

    invariant every required: Set<Place> {
      every applicant: List<Int> {
        left.count(each => meets_only(each, required, applicant)) - needed
          == parts[..at].count(each => meets_only(each, required, applicant)) - count
      }
    }

    if part is :all([]) { needed -= 1 } else { left.push(part) }
  }

  if needed <= 0 { :all([]) } else { at_least_of(needed, left) }
}

// Returns something that's true of everyone who misses the item, but meets it once the conditions
// at these places are waived. It only has conditions from the groups around those places.
fn needed_to_gain(item: Item, places: Set<Place>) -> Item {
  claim every applicant: List<Int> {
    if meets_without(item, places, applicant) and not meets(item, applicant) {
      meets(result, applicant)
    }
  }

  match item {
    :check(condition) if places.has(condition.place) => :check(condition.opposite())
    :check(_) => :any([])
    :all(parts) | :any(parts) | :at_least(_, parts) => {
      ways = parts.map(part => needed_to_gain(part, places))

      // Whoever gains on the group gains on one of its parts, and so meets that part's way.
      prove every applicant: List<Int> {
        every at in 0..parts.size {
          if meets_without(parts[at], places, applicant) and not meets(parts[at], applicant) {
            meets(ways[at], applicant)
          }
        }
      }

      by_a_part = any_of(ways)
      prove every applicant: List<Int> {
        if meets_without(item, places, applicant) and not meets(item, applicant) {
          meets(by_a_part, applicant)
        }
      }

      if by_a_part is :any([]) or item is :at_least(_, _) { return by_a_part }

      // They miss each alternative, or else they meet each condition that's still required.
      besides = parts.filter_map(part => match part {
        :check(condition) if item is :any(_) => some(Item.check(condition.opposite()))
        :check(condition) if not places.has(condition.place) => some(part)
        else => none
      })

      prove every applicant: List<Int> {
        if meets_without(item, places, applicant) and not meets(item, applicant) {
          every other in besides { meets(other, applicant) }
        }
      }

      all_of([by_a_part] + besides)
    }
  }
}

fn places_in(item: Item) -> List<Place> {
  claim every place: Place { result.has(place) == cites(item, place) }

  item.conditions().map(condition => condition.place)
}

proof fn waiving_only_helps(item: Item, required: Set<Place>, applicant: [Int]) {
  claim if meets(item, applicant) { meets_only(item, required, applicant) }
  claim if covers(required, item) and meets_only(item, required, applicant) {
    meets(item, applicant)
  }
}

proof fn narrowest_explains(facts: [Fact], clash: Item, item: Item) {
  require is_impossible(facts, clash) and is_left_of(clash, item)
  require every place: Place {
    if cites(clash, place) { hinges_on(facts, clash, place) }
  }

  claim explains(facts, clash, [item])

  prove every required: Set<Place> {
    every applicant: List<Int> {
      if covers(required, clash) and meets_only(clash, required, applicant) {
        meets(clash, applicant)
      }
    }
  } by {
    waiving_only_helps(clash, required, applicant)
  }
}
