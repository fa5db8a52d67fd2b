// Finds what nobody could meet in an award: the whole of it, or else some of its alternatives.
import ./blame { explains }
import ./checklist { Item, all_of, meets }
import ./clashes
import ./rules { Fact, Rule, admits, is_possible }
import ./search { is_impossible }

pub type Verdict = impossible(clashes: List<Item>) | possible(dead_ends: List<DeadEnd>)

// An alternative by which nobody can qualify. Its clashes may include conditions outside it that
// have to be met along with it.
pub data DeadEnd { alternative: Item, clashes: List<Item> }

spec fn are_real(facts: [Fact], shown: [Item]) -> Bool {
  shown.size > 0 and every clash in shown { is_impossible(facts, clash) }
}

pub fn of(facts: [Fact], rule: Rule) -> Verdict {
  // An award is called impossible exactly when the file admits no possible applicant.
  claim (result is :impossible(_)) == every applicant: List<Int> {
    if is_possible(facts, applicant) { not admits(rule, applicant) }
  }

  // Every finding comes with a clash, and no possible applicant could meet any of them.
  claim if result is :impossible(found) { are_real(facts, found) }
  claim if result is :possible(dead_ends) {
    every dead in dead_ends { are_real(facts, dead.clashes) }
  }

  // Each of an impossible award's clashes has conditions of its own that rule it out, and no spare.
  claim if result is :impossible(found) {
    every clash in found { explains(facts, clash, [checklist.of(rule)]) }
  }

  item = checklist.of(rule)
  var candidate = search.first_candidate(facts)
  found = clashes.find(facts, item, edit candidate)
  if not found.is_empty() { return :impossible(found) }

  :possible(dead_ends_in(facts, item, [], edit candidate))
}

// `context` is all that has to be met along with the item, and someone can meet both. An
// alternative is only looked into if it's open, so nothing is reported twice.
fn dead_ends_in(
  facts: [Fact],
  item: Item,
  context: [Item],
  edit candidate: List<Int>,
) -> List<DeadEnd> {
  proved require is_possible(facts, candidate)
  claim is_possible(facts, candidate)
  claim every dead in result { are_real(facts, dead.clashes) }

  var dead_ends = List<DeadEnd>()
  match item {
    :check(_) => {}
    :all(parts) => for at, part in parts {
      if part is :check(_) { continue }
      others = context + parts[..at] + parts[at + 1..]
      dead_ends.append(dead_ends_in(facts, part, others, edit candidate))
    }
    :any(alternatives) => for alternative in alternatives {
      found = clashes.find(facts, all_of(context + [alternative]), edit candidate)
      if found.is_empty() {
        dead_ends.append(dead_ends_in(facts, alternative, context, edit candidate))
      } else {
        dead_ends.push(DeadEnd { alternative, clashes: found })
      }
    }
  }

  dead_ends
}
