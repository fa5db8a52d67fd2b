// What the parts of the search tell each other about its stack of goals. A dead end is blamed on a
// set of positions in that stack.
import ./checklist { Item, meets }
import ./rules { Fact, is_possible }

pub type Outcome = found | blocked(Set<Int>)

pub spec fn misses_one(goals: [Item], blamed: Set<Int>, applicant: [Int]) -> Bool {
  any at in 0..goals.size { blamed.has(at) and not meets(goals[at], applicant) }
}

// No possible applicant meets all of the blamed goals.
pub spec fn cannot_all_be_met(facts: [Fact], goals: [Item], blamed: Set<Int>) -> Bool {
  (every at in blamed { 0 <= at < goals.size }) and every applicant: List<Int> {
    if is_possible(facts, applicant) { misses_one(goals, blamed, applicant) }
  }
}

// Whether a new goal was blocked by at most one other, going by the goals that were blamed. Such a
// dead end is quick to find again, so it's seldom worth any work to avoid it.
pub fn is_simple_clash(blamed: Set<Int>) -> Bool { blamed.size <= 2 }
