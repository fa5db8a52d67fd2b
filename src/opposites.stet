// Turns a whole item around. Nobody can fail a requirement just if nobody can meet its opposite, so
// this lets the search for clashes find the requirements that rule nobody out.
import ./checklist { Item, includes, meets, meets_only }
import ./rules { Condition, Place, holds }

// The applicant fails the item if only the conditions at the `counted` places can be ticked.
spec fn misses_only(item: Item, counted: Set<Place>, applicant: [Int]) -> Bool {
  match item {
    :check(condition) => not (holds(condition, applicant) and counted.has(condition.place))
    :all(parts) => any part in parts { misses_only(part, counted, applicant) }
    :any(parts) => every part in parts { misses_only(part, counted, applicant) }
    :at_least(count, parts) =>
      parts.size - parts.count(part => misses_only(part, counted, applicant)) < count
  }
}

// The item has a condition that's the opposite of this one.
spec fn denies(item: Item, condition: Condition) -> Bool {
  match item {
    :check(own) => own.opposite() == condition
    :all(parts) | :any(parts) | :at_least(_, parts) => any part in parts { denies(part, condition) }
  }
}

// To meet `failing` is to fail the item. It has the item's conditions turned around, and to waive
// one of them is to strike that one off the item.
pub spec fn is_opposite_of(failing: Item, item: Item) -> Bool {
  (every applicant: List<Int> { meets(failing, applicant) != meets(item, applicant) })
    and (every condition: Condition { includes(failing, condition) == denies(item, condition) })
    and every places: Set<Place> {
      every applicant: List<Int> {
        meets_only(failing, places, applicant) == misses_only(item, places, applicant)
      }
    }
}

// Returns what it takes to fail the item.
pub fn of(item: Item) -> Item {
  claim is_opposite_of(result, item)

  match item {
    :check(condition) => :check(condition.opposite())
    :all(parts) => :any(parts.map(part => of(part)))
    :any(parts) => :all(parts.map(part => of(part)))
    :at_least(count, parts) => :at_least(parts.size - count + 1, parts.map(part => of(part)))
  }
}
