// Turns a rule into a checklist, which has no negated groups for a student to untangle.
import ./rules { Condition, Fact, Place, Rule, admits, holds, is_possible, states }

pub type Item =
  | check(Condition)
  | all(List<Item>)
  | any(List<Item>)
  | at_least(count: Int, parts: List<Item>)

// This is what it means for an applicant to tick an item.
pub spec fn meets(item: Item, applicant: [Int]) -> Bool {
  match item {
    :check(condition) => holds(condition, applicant)
    :all(parts) => every part in parts { meets(part, applicant) }
    :any(parts) => any part in parts { meets(part, applicant) }
    :at_least(count, parts) => parts.count(part => meets(part, applicant)) >= count
  }
}

pub spec fn is_impossible(facts: [Fact], item: Item) -> Bool {
  every applicant: List<Int> {
    if is_possible(facts, applicant) { not meets(item, applicant) }
  }
}

// Only the conditions at the `required` places are tested. The others are waived, and count as met.
pub spec fn meets_only(item: Item, required: Set<Place>, applicant: [Int]) -> Bool {
  match item {
    :check(condition) => holds(condition, applicant) or not required.has(condition.place)
    :all(parts) => every part in parts { meets_only(part, required, applicant) }
    :any(parts) => any part in parts { meets_only(part, required, applicant) }
    :at_least(count, parts) => parts.count(part => meets_only(part, required, applicant)) >= count
  }
}

pub spec fn includes(item: Item, condition: Condition) -> Bool {
  match item {
    :check(own) => own == condition
    :all(parts) | :any(parts) | :at_least(_, parts) => any part in parts {
      includes(part, condition)
    }
  }
}

pub spec fn parts_of(item: Item) -> [Item] {
  match item {
    :check(_) => []
    :all(parts) | :any(parts) | :at_least(_, parts) => parts
  }
}

// Lists the item's conditions in order.
pub fn Item.conditions(self) -> List<Condition> {
  claim every condition: Condition { result.has(condition) == includes(self, condition) }

  match self {
    :check(condition) => [condition]
    :all(parts) | :any(parts) | :at_least(_, parts) => parts.flat_map(part => part.conditions())
  }
}

pub fn of(rule: Rule) -> Item {
  // The checklist admits exactly the same applicants as the rule.
  claim every applicant: List<Int> { meets(result, applicant) == admits(rule, applicant) }

  // It has each of the rule's conditions, with its place, and no others.
  claim every condition: Condition {
    includes(result, condition) == states(rule, condition, is_negated: false)
  }

  translate(rule, is_negated: false)
}

// Moves each `not` inward by De Morgan's laws, until it turns a single condition around.
fn translate(rule: Rule, is_negated: Bool) -> Item {
  claim every applicant: List<Int> {
    meets(result, applicant) == (admits(rule, applicant) != is_negated)
  }

  claim every condition: Condition {
    includes(result, condition) == states(rule, condition, is_negated)
  }

  match rule {
    :condition(condition) if is_negated => :check(condition.opposite())
    :condition(condition) => :check(condition)
    :negated(inner) => translate(inner, not is_negated)
    :all(parts) => {
      items = translate_each(parts, is_negated)
      if is_negated { any_of(items) } else { all_of(items) }
    }
    :any(parts) => {
      items = translate_each(parts, is_negated)
      if is_negated { all_of(items) } else { any_of(items) }
    }
    :at_least(count, parts) => {
      needed = if is_negated { parts.size - count + 1 } else { count }
      at_least_of(needed, translate_each(parts, is_negated))
    }
  }
}

fn translate_each(parts: [Rule], is_negated: Bool) -> List<Item> {
  claim result.size == parts.size
  claim every applicant: List<Int> {
    every at in 0..parts.size {
      meets(result[at], applicant) == (admits(parts[at], applicant) != is_negated)
    }
  }

  claim every condition: Condition {
    every at in 0..parts.size {
      includes(result[at], condition) == states(parts[at], condition, is_negated)
    }
  }

  parts.map(part => translate(part, is_negated))
}

// Makes a group with no needless nesting: a group of the same kind inside it is merged into it, and
// a group of one item is just that item.
pub fn all_of(take items: List<Item>) -> Item {
  claim every applicant: List<Int> {
    meets(result, applicant) == every item in items { meets(item, applicant) }
  }

  claim every condition: Condition {
    includes(result, condition) == any item in items { includes(item, condition) }
  }

  claim every required: Set<Place> {
    every applicant: List<Int> {
      meets_only(result, required, applicant)
        == every item in items { meets_only(item, required, applicant) }
    }
  }

  var parts = List<Item>()
  for item in take items {
    match take item {
      :all(inner) => parts.append(inner)
      other => parts.push(other)
    }
  }

  if parts.size == 1 { parts.remove(0) } else { :all(parts) }
}

// Makes a group of alternatives with no needless nesting, as `all_of` does.
pub fn any_of(take items: List<Item>) -> Item {
  claim every applicant: List<Int> {
    meets(result, applicant) == any item in items { meets(item, applicant) }
  }

  claim every condition: Condition {
    includes(result, condition) == any item in items { includes(item, condition) }
  }

  claim every required: Set<Place> {
    every applicant: List<Int> {
      meets_only(result, required, applicant)
        == any item in items { meets_only(item, required, applicant) }
    }
  }

  var parts = List<Item>()
  for item in take items {
    match take item {
      :any(inner) => parts.append(inner)
      other => parts.push(other)
    }
  }

  if parts.size == 1 { parts.remove(0) } else { :any(parts) }
}

// Makes a group that needs `count` of the items. If that's one of them or all of them, it's an
// ordinary group. Otherwise nothing is merged, since that would change what's counted.
pub fn at_least_of(count: Int, take items: List<Item>) -> Item {
  claim every applicant: List<Int> {
    meets(result, applicant) == (items.count(item => meets(item, applicant)) >= count)
  }

  claim every condition: Condition {
    includes(result, condition) == any item in items { includes(item, condition) }
  }

  claim every required: Set<Place> {
    every applicant: List<Int> {
      meets_only(result, required, applicant)
        == (items.count(item => meets_only(item, required, applicant)) >= count)
    }
  }

  if count == 1 { return any_of(items) }
  if count == items.size { return all_of(items) }

  :at_least(count, items)
}
