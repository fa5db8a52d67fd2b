// Says why the search ends. This is all proof, and none of it runs.
//
// The search goes deeper by adding a part of some goal, and never one that follows from what's
// above that goal on the stack. That uses up the part, and gives back only what's inside it. Or
// else it takes such a part out of a counted group, which uses it up too.
import ./checklist { Item, meets, parts_of }

// Counts the groups and conditions inside an item, at any depth.
pub spec fn inner_size(item: Item) -> Int {
  claim result >= 0

  match item {
    :check(_) => 0
    :all(parts) | :any(parts) | :at_least(_, parts) => parts.sum(part => 1 + inner_size(part))
  }
}

pub spec fn implies(goal: Item, other: Item) -> Bool {
  every applicant: List<Int> {
    if meets(goal, applicant) { meets(other, applicant) }
  }
}

spec fn is_used(part: Item, later: [Item]) -> Bool {
  any goal in later { implies(goal, part) }
}

spec fn unused_size(part: Item, later: [Item]) -> Int {
  if is_used(part, later) { 0 } else { 1 + inner_size(part) }
}

// Measures the parts of a goal that don't follow from a later goal.
spec fn unused(goal: Item, later: [Item]) -> Int {
  claim 0 <= result <= inner_size(goal)

  parts_of(goal).sum(part => unused_size(part, later))
}

// The search can't go deeper than this from a stack of goals.
pub spec fn depth_left(goals: [Item]) -> Int {
  claim 0 <= result <= goals.sum(goal => inner_size(goal))

  if goals.size == 0 { 0 } else { unused(goals[0], goals[1..]) + depth_left(goals[1..]) }
}

pub spec fn is_unused_part(part: Item, goals: [Item], parent: Int) -> Bool {
  0 <= parent < goals.size
    and parts_of(goals[parent]).has(part)
    and not is_used(part, goals[parent + 1..])
}

// Adding an unused part leaves less depth, even if some conditions are added before it.
pub proof fn a_part_uses_depth(goals: [Item], parent: Int, conditions: [Item], part: Item) {
  require is_unused_part(part, goals, parent)
  require every condition in conditions { condition is :check(_) }
  claim depth_left(goals + conditions + [part]) < depth_left(goals)

  prove conditions.sum(goal => inner_size(goal)) == 0

  depth_after(goals, conditions + [part], parent, part)
}

proof fn depth_after(goals: [Item], more: [Item], parent: Int, part: Item) {
  require more.has(part)
  claim depth_left(goals + more) <= depth_left(goals) + depth_left(more)
  claim if is_unused_part(part, goals, parent) {
    depth_left(goals + more) < depth_left(goals) + depth_left(more) - inner_size(part)
  }

  if goals.size > 0 {
    depth_after(goals[1..], more, parent - 1, part)
    unused_after(goals[0], goals[1..], more, part)
  }
}

proof fn unused_after(goal: Item, later: [Item], more: [Item], part: Item) {
  require more.has(part)
  claim unused(goal, later + more) <= unused(goal, later)
  claim if parts_of(goal).has(part) and not is_used(part, later) {
    unused(goal, later + more) < unused(goal, later) - inner_size(part)
  }
}

// Taking an unused part out of a goal leaves less depth, if what's left implies that goal.
pub proof fn a_shorter_goal_uses_depth(goals: [Item], parent: Int, at: Int, shorter: Item) {
  require 0 <= parent < goals.size and 0 <= at < parts_of(goals[parent]).size
  require is_unused_part(parts_of(goals[parent])[at], goals, parent)
  require parts_of(shorter) == parts_of(goals[parent]).without(at)
  require implies(shorter, goals[parent])
  claim depth_left(goals.with_item_at(parent, shorter)) < depth_left(goals)

  spec changed = goals.with_item_at(parent, shorter)
  if parent > 0 {
    a_shorter_goal_uses_depth(goals[1..], parent - 1, at, shorter)
    stricter_goals_use_more(goals[0], goals[1..], changed[1..])
  }
}

proof fn stricter_goals_use_more(goal: Item, later: [Item], stricter: [Item]) {
  require stricter.size == later.size
  require every at in 0..later.size { implies(stricter[at], later[at]) }
  claim unused(goal, stricter) <= unused(goal, later)

  prove every part in parts_of(goal) { unused_size(part, stricter) <= unused_size(part, later) }
}
