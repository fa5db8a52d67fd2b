// Steps through the answers to one fact, and jumps over each run of them that an item refuses.
import ./checklist { Item, meets }
import ./goal_stack { Outcome, cannot_all_be_met, misses_one }
import ./judge { accepts }
import ./rules { Fact, is_possible, passes, scale_end }

spec fn is_about(goal: Item, fact: Int) -> Bool {
  goal is :check(condition) and condition.fact == fact
}

// The applicant meets every goal that's a condition on this fact.
spec fn settles(goals: [Item], fact: Int, applicant: [Int]) -> Bool {
  every goal in goals {
    if is_about(goal, fact) { meets(goal, applicant) }
  }
}

pub spec fn conditions_missed(goals: [Item], applicant: [Int]) -> Int {
  goals.count(goal => goal is :check(_) and not meets(goal, applicant))
}

// Gives the candidate a new answer for one fact that passes every condition among the goals.
pub fn change_answer(
  facts: [Fact],
  goals: [Item],
  fact: Size,
  edit candidate: List<Int>,
) -> Outcome {
  proved require is_possible(facts, candidate)
  claim is_possible(facts, candidate)
  claim if result is :blocked(blamed) { cannot_all_be_met(facts, goals, blamed) }
  claim if result is :found and not settles(goals, fact, old candidate) {
    conditions_missed(goals, candidate) < conditions_missed(goals, old candidate)
  }

  // Going on from the current answer saves passing again over all those that were ruled out before.
  if answer_from(facts, goals, fact, candidate[fact] + 1, edit candidate) is :found {
    return :found
  }

  answer_from(facts, goals, fact, facts[fact].low, edit candidate)
}

// Gives the candidate the first such answer from `start` up.
fn answer_from(
  facts: [Fact],
  goals: [Item],
  fact: Size,
  start: Int,
  edit candidate: List<Int>,
) -> Outcome {
  proved require is_possible(facts, candidate) and fact < facts.size and facts[fact].low <= start
  claim is_possible(facts, candidate)
  claim if result is :blocked(blamed) and start == facts[fact].low {
    cannot_all_be_met(facts, goals, blamed)
  }

  claim if result is :found {
    settles(goals, fact, candidate)
      and candidate == (old candidate).with_item_at(fact, candidate[fact])
  } else {
    candidate == old candidate
  }

  var answer = start, blamed = Set<Int>()
  while answer <= facts[fact].high {
    // The blamed goals rule out every answer so far.
    invariant every applicant: List<Int> {
      if is_possible(facts, applicant) and start <= applicant[fact] < answer {
        misses_one(goals, blamed, applicant)
      }
    }

    // Blaming the goal that rules out the most keeps the blamed set small.
    strictest =
      goals.find_max_by(goal => next_answer(goal, fact, answer)) else panic("there's a goal")
    next = next_answer(goals[strictest], fact, answer)
    if next == answer {
      candidate[fact] = answer
      return :found
    }

    blamed.add(strictest)
    answer = next
  }

  :blocked(blamed)
}

// Returns `answer` unless the goal is a condition on this fact that refuses it, and then the end of
// a run of answers that it refuses.
fn next_answer(goal: Item, fact: Size, answer: Int) -> Int {
  require answer <= scale_end
  claim result >= answer
  claim if result == answer and goal is :check(condition) and condition.fact == fact {
    passes(condition.test, answer)
  }

  claim every applicant: List<Int> {
    if fact < applicant.size and answer <= applicant[fact] < result { not meets(goal, applicant) }
  }

  :check(condition) = goal else return answer
  if condition.fact != fact or accepts(condition.test, answer) { return answer }

  never_again = scale_end + 1
  match condition.test {
    :compare(:at_least | :equal, number) if answer < number.point => number.point
    :compare(:more, number) => number.point + 1
    :compare(:unequal, _) | :none_of(_) | :yes => answer + 1
    :one_of(choices) => choices.filter(choice => choice > answer).min() else never_again
    :compare(_, _) | :no => never_again
  }
}

// Does for any item what `next_answer` does for a condition.
pub fn next_chance(item: Item, fact: Size, answer: Int) -> Int {
  require answer <= scale_end
  claim result >= answer
  claim every applicant: List<Int> {
    if fact < applicant.size and answer <= applicant[fact] < result { not meets(item, applicant) }
  }

  match item {
    :check(_) | :at_least(_, _) => next_answer(item, fact, answer)
    :all(parts) => {
      var next = answer
      for part in parts { next = max(next, next_chance(part, fact, answer)) }
      next
    }
    :any(parts) => {
      var next = scale_end + 1
      for part in parts { next = min(next, next_chance(part, fact, answer)) }
      next
    }
  }
}
