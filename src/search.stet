// Looks for an applicant who meets an item, or shows that there's none.
//
// The search keeps a stack of goals, which starts as the item alone, and one candidate applicant.
// It takes the latest goal that the candidate misses. If that's a condition, it changes the
// candidate's answer. If it's a group, it adds a part of it as a goal, and for alternatives it
// tries each in turn. For a counted group it tries one part, and then the group without that part.
// A dead end says which goals are to blame, so the search can go straight back to one of those, and
// doesn't retry every combination of choices that had nothing to do with it. After a dead end in a
// counted group, it may also add up whether any choice of parts could do. tally.stet decides when.
import ./answers { change_answer, conditions_missed }
import ./checklist { Item, is_impossible, meets, parts_of }
import ./goal_stack { Outcome, cannot_all_be_met, is_simple_clash, misses_one }
import ./guesses { hardest_missed, next_to_count }
import ./judge { is_met }
import ./progress { a_part_uses_depth, a_shorter_goal_uses_depth, depth_left, is_unused_part }
import ./rules { Fact, is_possible }
import ./tally

// Returns a possible applicant, for a search to start from.
pub fn first_candidate(facts: [Fact]) -> List<Int> {
  claim is_possible(facts, result)

  facts.map(fact => Int(fact.low))
}

// Returns whether anyone can meet the item, and if so leaves such a person in `candidate`. Any
// start gives the same answer, but the last search's candidate is often nearly right.
pub fn can_be_met(facts: [Fact], take item: Item, edit candidate: List<Int>) -> Bool {
  proved require is_possible(facts, candidate)
  claim is_possible(facts, candidate)
  claim if result { meets(item, candidate) } else { is_impossible(facts, item) }
  claim terminates

  var goals: List<Item> = [item]
  solve(facts, edit goals, edit candidate, tally.Schedule()) is :found
}

fn solve(
  facts: [Fact],
  edit goals: List<Item>,
  edit candidate: List<Int>,
  schedule: tally.Schedule,
) -> Outcome {
  proved require is_possible(facts, candidate)
  claim goals == old goals and is_possible(facts, candidate)
  claim if result is :found {
    every goal in goals { meets(goal, candidate) }
  }

  claim if result is :blocked(blamed) { cannot_all_be_met(facts, goals, blamed) }
  decreases (depth_left(goals), 1)

  loop {
    // A new answer meets every condition on its fact, and changes nothing for the others.
    decreases conditions_missed(goals, candidate)

    missed = goals.find_last_where(goal => not is_met(goal, candidate)) else return :found
    match goals[missed] {
      :check(condition) => {
        outcome = change_answer(facts, goals, condition.fact, edit candidate)
        if outcome is :blocked(_) { return outcome }
      }
      :all(parts) => {
        part = parts[hardest_missed(parts, goals, candidate)]
        return try_each(facts, [part], missed, edit goals, edit candidate)
      }
      :any(parts) => return try_each(facts, copy parts, missed, edit goals, edit candidate)
      :at_least(count, parts) => {
        if parts.size < count { return :blocked(Set.of([missed])) }
        at = next_to_count(parts, goals, candidate)
        return try_with_and_without(facts, at, missed, schedule, edit goals, edit candidate)
      }
    }
  }
}

// Adds each option in turn as a goal. Whoever meets the goal at `parent` meets one of the options.
fn try_each(
  facts: [Fact],
  options: [Item],
  parent: Size,
  edit goals: List<Item>,
  edit candidate: List<Int>,
) -> Outcome {
  proved require is_possible(facts, candidate) and parent < goals.size
  proved require every applicant: List<Int> {
    if meets(goals[parent], applicant) {
      any option in options { meets(option, applicant) }
    }
  }

  proved require every option in options { is_unused_part(option, goals, parent) }

  claim goals == old goals and is_possible(facts, candidate)
  claim if result is :found {
    every goal in goals { meets(goal, candidate) }
  }

  claim if result is :blocked(blamed) { cannot_all_be_met(facts, goals, blamed) }
  decreases (depth_left(goals), 0)

  base = goals.size
  var blamed = Set<Int>()
  blamed.add(parent)
  for index, option in options {
    invariant goals.size >= base and goals[..base] == old goals and is_possible(facts, candidate)
    invariant blamed.has(parent) and every at in blamed { 0 <= at < base }

    // The recorded opposites have no parts, so they can't lead the search any deeper.
    invariant every at in base..goals.size { goals[at] is :check(_) }

    // Whoever meets the blamed goals meets no option tried so far, and so meets the opposites that
    // were recorded for them.
    invariant every applicant: List<Int> {
      if is_possible(facts, applicant) and not misses_one(old goals, blamed, applicant) {
        (every tried in options[..index] { not meets(tried, applicant) })
          and every at in base..goals.size { meets(goals[at], applicant) }
      }
    }

    spec opposites = goals[base..]
    proof a_part_uses_depth(old goals, parent, opposites, option)
    goals.push(option)
    prove goals == old goals + opposites + [option]
    outcome = solve(facts, edit goals, edit candidate, tally.Schedule())
    goals.truncate(goals.size - 1)

    // If only earlier goals are to blame, the other options would be blocked in the same way.
    if outcome is not :blocked(reasons) or reasons.all(at => at < base) {
      goals.truncate(base)
      return outcome
    }

    add_below(edit blamed, reasons, base)

    // The later options needn't consider anyone who meets this one.
    if option is :check(condition) and not is_simple_clash(reasons) {
      goals.push(:check(condition.opposite()))
    }
  }

  goals.truncate(base)
  :blocked(blamed)
}

// Tries for the part at `at` of the counted group at `parent`, and then to do without that part.
fn try_with_and_without(
  facts: [Fact],
  at: Size,
  parent: Size,
  schedule: tally.Schedule,
  edit goals: List<Item>,
  edit candidate: List<Int>,
) -> Outcome {
  proved require is_possible(facts, candidate) and parent < goals.size
  proved require goals[parent] is :at_least(_, _) and at < parts_of(goals[parent]).size
  proved require is_unused_part(parts_of(goals[parent])[at], goals, parent)
  claim goals == old goals and is_possible(facts, candidate)
  claim if result is :found {
    every goal in goals { meets(goal, candidate) }
  }

  claim if result is :blocked(blamed) { cannot_all_be_met(facts, goals, blamed) }
  decreases (depth_left(goals), 0)

  base = goals.size
  :at_least(_, options) = goals[parent] else panic("the parent is a counted group")
  proof a_part_uses_depth(goals, parent, [], options[at])
  goals.push(copy options[at])
  with_part = solve(facts, edit goals, edit candidate, tally.Schedule())
  goals.truncate(base)
  if with_part is not :blocked(reasons) or reasons.all(reason => reason < base) { return with_part }

  var kept_schedule = schedule
  if kept_schedule.add_up_if_due(facts, goals, parent, reasons) is some(blamed) {
    return :blocked(blamed)
  }

  // The shorter group takes the group's place. On top of the stack, it would be given more parts
  // before the search noticed that those it has already chosen clash.
  group = copy goals[parent]
  if edit goals[parent] is :at_least(_, parts) { _ = parts.remove(at) }
  proof one_part_fewer(group, at, goals[parent])
  proof a_shorter_goal_uses_depth(old goals, parent, at, goals[parent])
  without_part = solve(facts, edit goals, edit candidate, kept_schedule)
  goals[parent] = group
  if without_part is not :blocked(more) or not more.has(parent) { return without_part }

  var blamed = more
  add_below(edit blamed, reasons, base)
  :blocked(blamed)
}

// For those who miss a part of a counted group, the group is the same without it.
proof fn one_part_fewer(group: Item, at: Int, shorter: Item) {
  require 0 <= at < parts_of(group).size
  require group is :at_least(count, parts)
    and shorter is :at_least(same, fewer)
    and same == count
    and fewer == parts.without(at)
  claim every applicant: List<Int> {
    if meets(shorter, applicant) {
      meets(group, applicant)
    } else {
      not meets(group, applicant) or meets(parts_of(group)[at], applicant)
    }
  }
}

fn add_below(edit set: Set<Int>, more: Set<Int>, limit: Int) {
  claim every at: Int {
    set.has(at) == ((old set).has(at) or (more.has(at) and at < limit))
  }

  for at in more {
    if at < limit { set.add(at) }
  }
}
