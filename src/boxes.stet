// Arranges a checklist into the boxes that get printed, where a range takes just one. Warnings work
// from the checklist itself, so they keep each condition apart.
import ./checklist { Item, includes, meets }
import ./rules { Condition, holds }

pub type Heading = all | any | at_least(Int)

pub type Checkbox =
  | single(Condition)
  | range(lower: Condition, upper: Condition)
  | group(heading: Heading, parts: List<Checkbox>)

type End = lower | upper

// One end of a range on a fact.
data Limit { fact: Size, end: End }

// `at` is the position of the range's earlier limit.
data PlacedRange { box: Checkbox, at: Int }

// This is what it means for an applicant to tick a box.
spec fn ticks(box: Checkbox, applicant: [Int]) -> Bool {
  match box {
    :single(condition) => holds(condition, applicant)
    :range(lower, upper) => holds(lower, applicant) and holds(upper, applicant)
    :group(:all, parts) => every part in parts { ticks(part, applicant) }
    :group(:any, parts) => any part in parts { ticks(part, applicant) }
    :group(:at_least(count), parts) => parts.count(part => ticks(part, applicant)) >= count
  }
}

spec fn shows(box: Checkbox, condition: Condition) -> Bool {
  match box {
    :single(own) => own == condition
    :range(lower, upper) => lower == condition or upper == condition
    :group(_, parts) => any part in parts { shows(part, condition) }
  }
}

// Each range has a lower limit and then an upper limit, on one fact.
spec fn has_proper_ranges(box: Checkbox) -> Bool {
  match box {
    :single(_) => true
    :range(lower, upper) => lower.fact == upper.fact
      and lower.test is :compare(:at_least | :more, _)
      and upper.test is :compare(:at_most | :less, _)
    :group(_, parts) => every part in parts { has_proper_ranges(part) }
  }
}

pub fn of(item: Item) -> Checkbox {
  // The boxes admit exactly the same applicants as the checklist.
  claim every applicant: List<Int> { ticks(result, applicant) == meets(item, applicant) }

  // They have each of its conditions unchanged, and no others.
  claim every condition: Condition { shows(result, condition) == includes(item, condition) }
  claim has_proper_ranges(result)

  match item {
    :check(condition) => :single(condition)
    :all(parts) => {
      var joined = join_ranges(of_each(parts))
      if joined.size == 1 { joined.remove(0) } else { :group(:all, joined) }
    }

    // Here each limit earns a tick by itself, so to join two would change who qualifies.
    :any(parts) => :group(:any, of_each(parts))
    :at_least(count, parts) => :group(:at_least(count), of_each(parts))
  }
}

fn of_each(parts: [Item]) -> List<Checkbox> {
  claim result.size == parts.size
  claim every applicant: List<Int> {
    every at in 0..parts.size { ticks(result[at], applicant) == meets(parts[at], applicant) }
  }

  claim every condition: Condition {
    every at in 0..parts.size {
      shows(result[at], condition) == includes(parts[at], condition)
    }
  }

  claim every box in result { has_proper_ranges(box) }

  parts.map(part => of(part))
}

// Puts a range in place of the earlier of its limits, and drops the later.
fn join_ranges(take parts: List<Checkbox>) -> List<Checkbox> {
  claim every applicant: List<Int> {
    (every box in result { ticks(box, applicant) })
      == every part in parts { ticks(part, applicant) }
  }

  claim every condition: Condition {
    (any box in result { shows(box, condition) }) == any part in parts { shows(part, condition) }
  }

  claim if every part in parts { has_proper_ranges(part) } {
    every box in result { has_proper_ranges(box) }
  }

  positions = sole_positions(parts)
  ranges = parts.map(part => range_with(part, parts, positions))

  // Both limits of a range agree on it, so the earlier one stands for the later.
  prove every at, found in ranges {
    if found is some(range) { 0 <= range.at <= at and ranges[range.at] == range }
  }

  var joined = List<Checkbox>()
  for at, part in take parts {
    // Each part so far is there, by itself or in its range, and nothing else is.
    invariant every done in 0..at { joined.has(ranges[done]?.box else (old parts)[done]) }
    invariant every box in joined {
      any done in 0..at { box == (ranges[done]?.box else (old parts)[done]) }
    }

    if ranges[at] is some(range) {
      if range.at == at { joined.push(range.box) }
    } else {
      joined.push(part)
    }
  }

  joined
}

// Returns the range that this part is a limit of, if there is one.
fn range_with(part: Checkbox, parts: [Checkbox], positions: Map<Limit, Int?>) -> PlacedRange? {
  limit = try limit_of(part)
  some(some(lower_at)) = positions.get(Limit { ..limit, end: :lower }) else return none
  some(some(upper_at)) = positions.get(Limit { ..limit, end: :upper }) else return none
  (:single(lower), :single(upper)) =
    (parts[lower_at], parts[upper_at]) else panic("only a single condition is a limit")
  PlacedRange { box: :range(lower, upper), at: min(lower_at, upper_at) }
}

// Gives the position of the part that sets each limit, or none if several parts do.
fn sole_positions(parts: [Checkbox]) -> Map<Limit, Int?> {
  claim every limit: Limit {
    if result.get(limit) is some(some(at)) { 0 <= at < parts.size and limit_of(parts[at]) == limit }
  }

  claim every at, part in parts {
    if limit_of(part) is some(limit) {
      result.get(limit) is some(sole) and (sole is none or sole == at)
    }
  }

  var positions = Map<Limit, Int?>()
  for at, part in parts {
    limit = limit_of(part) else continue
    positions[limit] = if positions.has(limit) { none } else { some(at) }
  }

  positions
}

fn limit_of(part: Checkbox) -> Limit? {
  :single(condition) = part else return none
  match condition.test {
    :compare(:at_least | :more, _) => Limit { fact: condition.fact, end: :lower }
    :compare(:at_most | :less, _) => Limit { fact: condition.fact, end: :upper }
    else => none
  }
}
