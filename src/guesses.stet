// Guesses which part of a group the search should try first. It has to be a part that the candidate
// misses, but which one only affects speed.
import ./checklist { Item, meets }
import ./judge { is_met }

// Returns the position of the missed part that has the fewest ways left to be met.
pub fn hardest_missed(parts: [Item], goals: [Item], candidate: [Int]) -> Size {
  proved require any part in parts { not meets(part, candidate) }
  claim result < parts.size and not meets(parts[result], candidate)

  is_settled = settled_facts(goals, candidate.size)
  parts.find_min_by(part => match part {
    _ if is_met(part, candidate) => Int.max_value()
    :any(options) => options.count(option => not looks_blocked(option, is_settled, candidate))
    :at_least(count, options) =>
      options.count(option => not looks_blocked(option, is_settled, candidate)) - count + 1
    :check(_) | :all(_) => 0
  }) else panic("a group that's missed has a part that's missed")
}

// Returns the position of a missed part of a counted group. Those that look blocked come first,
// since they're the quickest to rule out.
pub fn next_to_count(parts: [Item], goals: [Item], candidate: [Int]) -> Size {
  proved require any part in parts { not meets(part, candidate) }
  claim result < parts.size and not meets(parts[result], candidate)

  is_settled = settled_facts(goals, candidate.size)
  parts.find_min_by(part => match part {
    _ if is_met(part, candidate) => 2
    _ if looks_blocked(part, is_settled, candidate) => 0
    else => 1
  }) else panic("a group that's missed has a part that's missed")
}

// Says of each fact whether some goal is a condition on it.
fn settled_facts(goals: [Item], fact_count: Size) -> List<Bool> {
  var is_settled = List.filled(fact_count, false)
  for goal in goals {
    if goal is :check(condition) { is_settled[condition.fact] = true }
  }

  is_settled
}

// Whether meeting the item would take changing an answer that some goal depends on.
fn looks_blocked(item: Item, is_settled: [Bool], candidate: [Int]) -> Bool {
  match item {
    :check(condition) => is_settled[condition.fact] and not is_met(item, candidate)
    :all(parts) => parts.any(part => looks_blocked(part, is_settled, candidate))
    :any(parts) => parts.all(part => looks_blocked(part, is_settled, candidate))
    :at_least(count, parts) =>
      parts.count(part => not looks_blocked(part, is_settled, candidate)) < count
  }
}
