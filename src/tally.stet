// Adds up, fact by fact, the most parts of a counted group that anyone could meet. If that's too
// few, the search needn't try the combinations of them. Two groups are also added together, which
// shows that nobody has 15 of 30 facts and lacks 16 of them, since each fact is worth just one.
//
// A part that's about several facts goes with its first, and its conditions on the others count as
// met. So a total may be too high, which only costs time, but it's never too low.
import ./answers { next_chance }
import ./checklist { Item, meets }
import ./goal_stack { cannot_all_be_met, is_simple_clash, misses_one }
import ./progress { implies }
import ./rules { Fact, is_possible, scale_end }

// A group with fewer parts than this has so few combinations that it's quicker to try them.
const min_parts = 10

// A group with more parts than this is slow to add up, so it's only worth it after a hard dead end.
// That's one that took more than a simple clash, or for which the group itself is to blame.
const max_cheap_parts = 300

// Decides when to add up, which only affects speed. That's after a part of a counted group has been
// blocked, if the group is worth it, and at most once for each schedule. The search starts a new
// schedule whenever it adds a goal, and keeps it while it only drops parts of counted groups.
pub type Schedule { has_added_up: Bool }

pub fn Schedule.new() -> Schedule { Schedule { has_added_up: false } }

// A part of the counted group at `group` has just been blocked for these reasons. Returns goals
// that can't all be met, if it's time to add up and that shows that there are any.
pub fn Schedule.add_up_if_due(
  edit self,
  facts: [Fact],
  goals: [Item],
  group: Size,
  reasons: Set<Int>,
) -> Set<Int>? {
  proved require group < goals.size
  claim if result is some(blamed) { cannot_all_be_met(facts, goals, blamed) }

  :at_least(_, parts) = goals[group] else panic("the search is working on a counted group")
  was_hard = not is_simple_clash(reasons) or reasons.has(group)
  is_worthwhile = parts.size >= min_parts and (parts.size <= max_cheap_parts or was_hard)
  if @has_added_up or not is_worthwhile { return none }

  @has_added_up = true
  shortfall(facts, goals, group)
}

// Returns goals that can't all be met, if adding up shows that there are any. `group` is the
// position of the counted group that the search is working on.
fn shortfall(facts: [Fact], goals: [Item], group: Size) -> Set<Int>? {
  proved require group < goals.size
  claim if result is some(blamed) { cannot_all_be_met(facts, goals, blamed) }

  tally = Tally(facts, goals)

  // The other goals come first. If two counts clash, the parts chosen so far needn't be blamed.
  for at, goal in goals {
    if goal is :check(_) { continue }
    if tally.against(group, goal) is some(blamed) { return with_goal(blamed, at) }
  }

  :at_least(count, parts) = goals[group] else panic("the search is working on a counted group")
  with_goal(try tally.too_few(count, borrowed(parts)), group)
}

// Something that the goal at `source` asks of everyone.
data Demand { item: read Item, source: Size }

// The search's goals, with what they demand of each fact.
type Tally { facts: [Fact], goals: [Item], demands: Map<Size?, List<Demand>> }
  claim every _, listed in @demands { follow_from(listed, @goals) }

spec fn follow_from(demands: [Demand], goals: [Item]) -> Bool {
  every demand in demands {
    demand.source < goals.size and implies(goals[demand.source], demand.item)
  }
}

// No possible applicant who meets the blamed goals meets more than `most` of the parts.
spec fn Tally.caps(self, blamed: Set<Int>, parts: [read Item], most: Int) -> Bool {
  (every at in blamed { 0 <= at < @goals.size }) and every applicant: List<Int> {
    if is_possible(@facts, applicant) and not misses_one(@goals, blamed, applicant) {
      parts.count(part => meets(part, applicant)) <= most
    }
  }
}

// No possible applicant who meets the blamed goals meets the item.
spec fn Tally.excludes(self, blamed: Set<Int>, item: Item) -> Bool {
  (every at in blamed { 0 <= at < @goals.size }) and every applicant: List<Int> {
    if is_possible(@facts, applicant) and not misses_one(@goals, blamed, applicant) {
      not meets(item, applicant)
    }
  }
}

// A group that needs all its parts demands each, even those that the search hasn't come to yet.
fn Tally.new(facts: [Fact], goals: [Item]) -> Tally {
  var demands = List<Demand>()
  for source, goal in goals {
    invariant follow_from(demands, goals)

    if goal is :all(parts) {
      for item in parts {
        invariant follow_from(demands, goals)

        demands.push(Demand { item, source })
      }
    } else {
      demands.push(Demand { item: goal, source })
    }
  }

  Tally { facts, goals, demands: demands.group_by(demand => first_fact(demand.item)) }
}

// Returns goals that keep anyone from meeting the item, if adding up shows that there are any. It
// looks ahead to counted groups that aren't goals yet, and adds each to the one at `group`.
fn Tally.against(self, group: Size, item: Item) -> Set<Int>? {
  proved require group < @goals.size
  claim if result is some(blamed) { @excludes(blamed, item) }

  match item {
    :check(_) => @too_few(1, [item])
    :all(parts) => {
      for part in parts {
        if @against(group, part) is some(blamed) { return blamed }
      }

      none
    }
    :any(parts) => {
      var blamed = Set<Int>()
      for part in parts { blamed.add_all(try @against(group, part)) }
      blamed
    }
    :at_least(count, parts) => {
      :at_least(more, others) = @goals[group] else panic("the search is working on a counted group")

      // The search's own group turns up here too, perhaps from before it was shortened, and
      // `shortfall` adds that one up by itself. One shared part gives it away, since shortening
      // only removes parts, and each condition has its own place in the file, so no other group has
      // an equal part. To skip a group wrongly would only cost time.
      if parts.has(others[0]) { return none }

      // Whoever meets both groups meets as many of their parts as the two counts add up to.
      joined = without_opposites(parts, others)
      if @too_few(count + more - joined.pair_count, joined.parts) is some(blamed) {
        return with_goal(blamed, group)
      }

      @too_few(count, borrowed(parts))
    }
  }
}

// Returns goals that keep anyone from meeting `count` of the parts, if adding up shows that.
fn Tally.too_few(self, count: Int, parts: [read Item]) -> Set<Int>? {
  claim if result is some(blamed) { @caps(blamed, parts, count - 1) }

  open = @still_open(parts)
  var left = take open.parts, blamed = take open.blamed, total = 0
  left.sort_by_int(part => first_fact(part) else -1)
  runs = left.chunks_by(part => first_fact(part))
  for at, run in runs {
    invariant @caps(blamed, runs[..at].flat_map(each => each), total)

    cap = @most_met(first_fact(run[0]), run)
    total += cap.most
    blamed.add_all(cap.blamed)
  }

  if total < count { blamed } else { none }
}

// The parts that still count for those who meet the blamed goals.
data OpenParts { parts: List<read Item>, blamed: Set<Int> }

// Leaves out each group that a goal rules out, and blames that goal. It may take several of the
// group's facts to see that.
fn Tally.still_open(self, parts: [read Item]) -> OpenParts {
  claim every at in result.blamed { 0 <= at < @goals.size }
  claim every applicant: List<Int> {
    misses_one(@goals, result.blamed, applicant)
      or parts.count(part => meets(part, applicant))
        == result.parts.count(part => meets(part, applicant))
  }

  var left = List<read Item>(), blamed = Set<Int>()
  for index, part in parts {
    invariant every applicant: List<Int> {
      misses_one(@goals, blamed, applicant)
        or parts[..index].count(each => meets(each, applicant))
          == left.count(each => meets(each, applicant))
    }

    // The goal comes first, so that each of its demands is held against the whole of the part.
    if part is not :check(_) and @goals.find_where(goal => are_exclusive(goal, part)) is some(at) {
      blamed.add(at)
    } else {
      left.push(part)
    }
  }

  OpenParts { parts: left, blamed }
}

// Nobody who meets the blamed goals meets more than `most` of some parts.
data Cap { most: Int, blamed: Set<Int> }

// Returns the most of the parts that one answer to their fact can meet, and the goals that keep
// that from being more.
fn Tally.most_met(self, about: Size?, parts: [read Item]) -> Cap {
  claim @caps(result.blamed, parts, result.most)

  fact = about else return Cap { most: parts.size, blamed: Set() }
  cap = @best_answer(fact, parts, @demands.get(fact) else [])

  // To blame goals that make no difference would send the search back to retry them.
  if cap.blamed.is_empty() or cap.most < @best_answer(fact, parts, []).most {
    cap
  } else {
    Cap { most: cap.most, blamed: Set() }
  }
}

// Does the same for just the answers that the demands allow.
fn Tally.best_answer(self, fact: Size, parts: [read Item], demands: [Demand]) -> Cap {
  proved require follow_from(demands, @goals)
  claim @caps(result.blamed, parts, result.most)

  var most = 0, answer = Int(@facts[fact].low), blamed = Set<Int>()
  while answer <= @facts[fact].high {
    decreases scale_end + 1 - answer
    invariant every at in blamed { 0 <= at < @goals.size }
    invariant every applicant: List<Int> {
      if is_possible(@facts, applicant)
          and applicant[fact] < answer
          and not misses_one(@goals, blamed, applicant) {
        parts.count(part => meets(part, applicant)) <= most
      }
    }

    if demands.first_where(demand => next_chance(demand.item, fact, answer) > answer)
        is some(demand) {
      blamed.add(demand.source)
      answer = next_chance(demand.item, fact, answer)
      continue
    }

    stretch = stretch_from(parts, fact, answer)
    most = max(most, stretch.most)
    answer = stretch.end
  }

  Cap { most, blamed }
}

// No answer from some start up to `end`, exclusive, meets more than `most` of some parts.
data Stretch { most: Int, end: Int }

// Counts the parts that this answer may meet. The stretch ends at the next that may meet another.
fn stretch_from(parts: [read Item], fact: Size, answer: Int) -> Stretch {
  require answer <= scale_end
  claim result.end > answer
  claim every applicant: List<Int> {
    if fact < applicant.size and answer <= applicant[fact] < result.end {
      parts.count(part => meets(part, applicant)) <= result.most
    }
  }

  var met = 0, next = scale_end + 1
  for part in parts {
    chance = next_chance(part, fact, answer)
    if chance == answer { met += 1 } else { next = min(next, chance) }
  }

  Stretch { most: met, end: next }
}

// Two lists of parts as one, apart from some pairs of parts that are each worth just one.
data JoinedParts { parts: List<read Item>, pair_count: Int }

// Joins two lists of parts, but leaves out each group that has its opposite in the other list,
// along with that opposite. Each such pair is worth just one, which can't be seen from one fact at
// a time.
fn without_opposites(parts: [Item], others: [Item]) -> JoinedParts {
  claim every applicant: List<Int> {
    parts.count(part => meets(part, applicant)) + others.count(part => meets(part, applicant))
      <= result.parts.count(part => meets(part, applicant)) + result.pair_count
  }

  var kept = List<read Item>(), rest = borrowed(others), pairs = 0
  for at, part in parts {
    invariant every applicant: List<Int> {
      parts[..at].count(each => meets(each, applicant))
          + others.count(each => meets(each, applicant))
        <= kept.count(each => meets(each, applicant))
          + rest.count(each => meets(each, applicant))
          + pairs
    }

    if part is not :check(_)
        and rest.find_where(other => are_exclusive(part, other)) is some(found) {
      _ = rest.remove(found)
      pairs += 1
    } else {
      kept.push(part)
    }
  }

  JoinedParts { parts: kept + rest, pair_count: pairs }
}

spec fn never_both(one: Item, other: Item) -> Bool {
  every applicant: List<Int> { not (meets(one, applicant) and meets(other, applicant)) }
}

// Whether one item is the other turned around, or their parts show that nobody meets both.
fn are_exclusive(one: Item, other: Item) -> Bool {
  claim if result { never_both(one, other) }

  are_opposites(one, other) or match (one, other) {
    (:any(options), _) => options.all(option => are_exclusive(option, other))
    (_, :any(options)) => options.all(option => are_exclusive(one, option))
    (:all(parts), _) => parts.any(part => are_exclusive(part, other))
    (_, :all(parts)) => parts.any(part => are_exclusive(one, part))
    else => false
  }
}

// Whether one item is the other turned around, part for part, wherever each is in the file.
fn are_opposites(one: Item, other: Item) -> Bool {
  claim if result { never_both(one, other) }

  match (one, other) {
    (:check(a), :check(b)) => a.fact == b.fact and a.opposite().test == b.test
    (:all(parts), :any(others)) | (:any(parts), :all(others)) => parts.size == others.size
      and every at in 0..parts.size { are_opposites(parts[at], others[at]) }
    (:at_least(count, parts), :at_least(more, others)) => {
      if parts.size != others.size or count + more != parts.size + 1 { return false }
      if not every at in 0..parts.size { are_opposites(parts[at], others[at]) } { return false }

      prove every applicant: List<Int> {
        parts.count(part => meets(part, applicant)) + others.count(part => meets(part, applicant))
          <= parts.size
      }

      true
    }
    else => false
  }
}

// A counted group has none, since `next_chance` doesn't look into one.
fn first_fact(item: Item) -> Size? {
  match item {
    :check(condition) => condition.fact
    :all(parts) | :any(parts) => first_fact(try parts.first())
    :at_least(_, _) => none
  }
}

// Sorting and joining these lists copies no item.
fn borrowed(parts: [Item]) -> List<read Item> {
  claim every applicant: List<Int> {
    result.count(part => meets(part, applicant)) == parts.count(part => meets(part, applicant))
  }

  var list = List<read Item>()
  for part in parts { list.push(part) }
  list
}

fn with_goal(take blamed: Set<Int>, at: Int) -> Set<Int> {
  blamed.add(at)
  blamed
}
