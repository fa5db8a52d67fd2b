// Arranges a checklist into the boxes that get printed, where a range takes just one. Warnings work
// from the checklist itself, so they keep each condition apart.
import ./checklist { Item }
import ./rules { Condition }

pub type Heading = all | any | at_least(Int)

pub type Checkbox =
  | single(Condition)
  | range(lower: Condition, upper: Condition)
  | group(heading: Heading, parts: List<Checkbox>)

type End = lower | upper

// One end of a range on a fact.
data Limit { fact: Size, end: End }

pub fn of(item: Item) -> Checkbox {
  match item {
    :check(condition) => :single(condition)
    :all(parts) => {
      var joined = join_ranges(parts.map(part => of(part)))
      if joined.size == 1 { joined.remove(0) } else { :group(:all, joined) }
    }

    // Here each limit earns a tick by itself, so to join two would change who qualifies.
    :any(parts) => :group(:any, parts.map(part => of(part)))
    :at_least(count, parts) => :group(:at_least(count), parts.map(part => of(part)))
  }
}

// Puts a range in place of the earlier of its limits, and drops the later.
fn join_ranges(parts: [Checkbox]) -> List<Checkbox> {
  positions = sole_positions(parts)
  var joined = List<Checkbox>()
  for at, part in parts {
    if limit_of(part) is some(limit)
        and positions.get(Limit { ..limit, end: :lower }) is some(some(lower_at))
        and positions.get(Limit { ..limit, end: :upper }) is some(some(upper_at))
        and parts[lower_at] is :single(lower)
        and parts[upper_at] is :single(upper) {
      if at == min(lower_at, upper_at) { joined.push(:range(lower, upper)) }
    } else {
      joined.push(part)
    }
  }

  joined
}

// Gives the position of the part that sets each limit, or none if several parts do.
fn sole_positions(parts: [Checkbox]) -> Map<Limit, Int?> {
  var positions = Map<Limit, Int?>()
  for at, part in parts {
    limit = limit_of(part) else continue
    positions[limit] = if positions.has(limit) { none } else { some(at) }
  }

  positions
}

fn limit_of(part: Checkbox) -> Limit? {
  :single(condition) = part else return none
  match condition.test {
    :compare(:at_least | :more, _) => Limit { fact: condition.fact, end: :lower }
    :compare(:at_most | :less, _) => Limit { fact: condition.fact, end: :upper }
    else => none
  }
}
