// What it means for a warning to be right. This is all for claims, and none of it runs.
import ./checklist { Item, includes, is_impossible, meets, meets_only, parts_of }
import ./rules { Condition, Fact, Place, is_possible }

pub spec fn cites(item: Item, place: Place) -> Bool {
  any condition: Condition { includes(item, condition) and condition.place == place }
}

// No possible applicant meets all of the items, even if only the `required` conditions are tested.
pub spec fn are_ruled_out(facts: [Fact], items: [Item], required: Set<Place>) -> Bool {
  every applicant: List<Int> {
    if is_possible(facts, applicant) { not meets_all_only(items, required, applicant) }
  }
}

spec fn is_made_from(clash: Item, items: [Item]) -> Bool {
  every condition: Condition {
    if includes(clash, condition) {
      any item in items { includes(item, condition) }
    }
  }
}

// The clash's conditions rule the items out with no help from any others, and no fewer of them do.
spec fn is_just_enough(facts: [Fact], clash: Item, items: [Item]) -> Bool {
  every required: Set<Place> {
    if every place in required { cites(clash, place) } {
      are_ruled_out(facts, items, required) == covers(required, clash)
    }
  }
}

pub spec fn covers(places: Set<Place>, item: Item) -> Bool {
  every condition: Condition {
    if includes(item, condition) { places.has(condition.place) }
  }
}

// The clash shows why nobody can meet all of the items.
pub spec fn explains(facts: [Fact], clash: Item, items: [Item]) -> Bool {
  is_impossible(facts, clash) and is_made_from(clash, items) and is_just_enough(facts, clash, items)
}

pub spec fn all_explain(facts: [Fact], clashes: [Item], items: [Item]) -> Bool {
  clashes.size > 0 and every clash in clashes { explains(facts, clash, items) }
}

// A route goes from a whole checklist down to an item, through each group that's around that item.
// To qualify by the item is to meet everything on its route.
pub spec fn is_route(route: [Item], whole: Item) -> Bool {
  route.size > 0
    and route[0] == whole
    and every at in 1..route.size { parts_of(route[at - 1]).has(route[at]) }
}

pub spec fn meets_all(items: [Item], applicant: [Int]) -> Bool {
  every item in items { meets(item, applicant) }
}

pub spec fn meets_all_only(items: [Item], required: Set<Place>, applicant: [Int]) -> Bool {
  every item in items { meets_only(item, required, applicant) }
}

// Nobody can qualify by this route.
pub spec fn is_closed(facts: [Fact], route: [Item]) -> Bool {
  every applicant: List<Int> {
    if is_possible(facts, applicant) { not meets_all(route, applicant) }
  }
}
