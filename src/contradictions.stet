// Finds what nobody could meet in an award: the whole of it, or else some of its alternatives.
import ./blame { all_explain, explains, is_closed, is_route, meets_all, meets_all_only }
import ./checklist {
  Item, all_of, at_least_of, includes, is_impossible, meets, meets_only, parts_of,
}
import ./clashes
import ./rules { Condition, Fact, Place, Rule, admits, is_possible }
import ./search

pub type Verdict = impossible(clashes: List<Item>) | possible(dead_ends: List<DeadEnd>)

// An alternative by which nobody can qualify. Its clashes may include conditions outside it that
// have to be met along with it. `route` says where it is in the checklist. See `blame.is_route`.
pub data DeadEnd { alternative: Item, clashes: List<Item>, route: ProofOnly<List<Item>> }

spec fn is_alternative_in(dead: DeadEnd, whole: Item) -> Bool {
  last = dead.route.size - 1
  is_route(dead.route, whole)
    and last >= 1
    and dead.route[last] == dead.alternative
    and dead.route[last - 1] is :any(_) | :at_least(_, _)
}

spec fn is_rightly_blamed(facts: [Fact], dead: DeadEnd, whole: Item) -> Bool {
  is_alternative_in(dead, whole)
    and is_closed(facts, dead.route)
    and all_explain(facts, dead.clashes, dead.route)
}

// Every closed route that begins with `start` goes through one of the dead ends.
spec fn none_missed(facts: [Fact], dead_ends: [DeadEnd], whole: Item, start: [Item]) -> Bool {
  every route: List<Item> {
    if is_route(route, whole) and start.is_prefix_of(route) and is_closed(facts, route) {
      any dead in dead_ends { dead.route.is_prefix_of(route) }
    }
  }
}

pub fn of(facts: [Fact], rule: Rule) -> Verdict {
  // An award is called impossible exactly when the file admits no possible applicant.
  claim (result is :impossible(_)) == every applicant: List<Int> {
    if is_possible(facts, applicant) { not admits(rule, applicant) }
  }

  // It then comes with clashes. Nobody could meet one, and each has just enough of the award's own
  // conditions to rule it out.
  claim if result is :impossible(found) { all_explain(facts, found, [checklist.of(rule)]) }

  // A dead end is an alternative by which nobody can qualify, and it comes with such clashes too.
  claim if result is :possible(dead_ends) {
    every dead in dead_ends { is_rightly_blamed(facts, dead, checklist.of(rule)) }
  }

  // Whatever nobody can qualify by is a reported dead end, or is inside one.
  claim if result is :possible(dead_ends) {
    none_missed(facts, dead_ends, checklist.of(rule), start: [])
  }

  item = checklist.of(rule)
  var candidate = search.first_candidate(facts)
  found = clashes.find(facts, item, edit candidate)
  if not found.is_empty() { return :impossible(found) }

  :possible(dead_ends_in(facts, item, [], proof_only([item]), edit candidate))
}

// The item and its context ask just what the route to the item does.
spec fn stands_for(context: [Item], item: Item, route: [Item]) -> Bool {
  (every applicant: List<Int> {
    meets_all(route, applicant) == (meets_all(context, applicant) and meets(item, applicant))
  })
    and (every required: Set<Place> {
      every applicant: List<Int> {
        meets_all_only(route, required, applicant)
          == (meets_all_only(context, required, applicant)
            and meets_only(item, required, applicant))
      }
    })
    and every condition: Condition {
      if includes(item, condition) or any other in context { includes(other, condition) } {
        any outer in route { includes(outer, condition) }
      }
    }
}

spec fn leads_to(route: [Item], item: Item) -> Bool {
  route.size > 0 and is_route(route, route[0]) and route[route.size - 1] == item
}

// `context` is all that has to be met along with the item, and someone can meet both. An
// alternative is only looked into if it's open, so nothing is reported twice.
fn dead_ends_in(
  facts: [Fact],
  item: Item,
  context: [Item],
  route: ProofOnly<List<Item>>,
  edit candidate: List<Int>,
) -> List<DeadEnd> {
  proved require is_possible(facts, candidate)
  proved require leads_to(route, item) and stands_for(context, item, route)
  proved require not is_closed(facts, route)
  claim is_possible(facts, candidate)
  claim every dead in result { is_rightly_blamed(facts, dead, route[0]) }
  claim none_missed(facts, result, route[0], route)

  var dead_ends = List<DeadEnd>()
  match item {
    :check(_) => {}
    :all(parts) => for at, part in parts {
      invariant every done in parts[..at] {
        none_missed(facts, dead_ends, route[0], route + [done])
      }

      proof into_all(facts, context, item, route, at)
      if part is :check(_) {
        proof none_missed_in_parts(facts, dead_ends, route + [part], part)
        continue
      }

      others = context + parts[..at] + parts[at + 1..]
      dead_ends.append(
        dead_ends_in(facts, part, others, proof_only(route + [part]), edit candidate)
      )
    }
    :any(alternatives) | :at_least(_, alternatives) => for at, alternative in alternatives {
      // No dead end has been missed in the alternatives so far.
      invariant every done in alternatives[..at] {
        none_missed(facts, dead_ends, route[0], route + [done])
      }

      besides = needed_besides(item, at)
      proof into_alternative(context, item, route, alternative, besides)

      // An "at least one" group adds nothing, so it needn't copy a context that may be long.
      others: [Item] = if besides.is_empty() { context } else { context + besides }
      further: ProofOnly<List<Item>> = proof_only(route + [alternative])
      together = all_of(others + [alternative])
      proof joined(facts, others, alternative, further, together)
      found = clashes.find(facts, together, edit candidate)
      if found.is_empty() {
        dead_ends.append(dead_ends_in(facts, alternative, others, further, edit candidate))
      } else {
        dead_ends.push(DeadEnd { alternative, clashes: found, route: further })
      }
    }
  }

  // The item itself is open, so nothing is missed if nothing is in any of its parts.
  proof none_missed_in_parts(facts, dead_ends, route, item)
  dead_ends
}

// Returns what a group asks of someone who meets its alternative at `at`. For a counted group,
// that's one fewer of its other parts.
fn needed_besides(group: Item, at: Size) -> List<Item> {
  proved require group is :any(_) | :at_least(_, _) and at < parts_of(group).size
  claim stands_for(result, parts_of(group)[at], [group, parts_of(group)[at]])

  :at_least(count, parts) = group else return []
  [at_least_of(count - 1, parts[..at] + parts[at + 1..])]
}

// Whoever qualifies by a group that needs all its parts qualifies by each part.
proof fn into_all(facts: [Fact], context: [Item], item: Item, route: [Item], at: Int) {
  require item is :all(_) and 0 <= at < parts_of(item).size
  require leads_to(route, item) and stands_for(context, item, route)

  spec parts = parts_of(item)
  claim leads_to(route + [parts[at]], parts[at])
  claim stands_for(context + parts[..at] + parts[at + 1..], parts[at], route + [parts[at]])
  claim is_closed(facts, route + [parts[at]]) == is_closed(facts, route)
}

// Whoever meets an alternative meets its group just when they meet what's needed besides.
proof fn into_alternative(
  context: [Item],
  item: Item,
  route: [Item],
  alternative: Item,
  besides: [Item],
) {
  require parts_of(item).has(alternative) and stands_for(besides, alternative, [item, alternative])
  require leads_to(route, item) and stands_for(context, item, route)
  claim leads_to(route + [alternative], alternative)
  claim stands_for(context + besides, alternative, route + [alternative])
}

// What's found about an item together with its context is true of its route.
proof fn joined(facts: [Fact], context: [Item], item: Item, route: [Item], together: Item) {
  require stands_for(context, item, route) and stands_for([], together, context + [item])
  claim is_impossible(facts, together) == is_closed(facts, route)
  claim every clash: Item {
    if explains(facts, clash, [together]) { explains(facts, clash, route) }
  }
}

// If a route is open, a closed one that begins with it has to go on through one of the parts.
proof fn none_missed_in_parts(facts: [Fact], dead_ends: [DeadEnd], start: [Item], item: Item) {
  require leads_to(start, item) and not is_closed(facts, start)
  require every part in parts_of(item) { none_missed(facts, dead_ends, start[0], start + [part]) }
  claim none_missed(facts, dead_ends, start[0], start)
}
