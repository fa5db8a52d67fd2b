// Judges an item for one applicant. `meets` and `passes` say what the answer has to be, and are
// written apart from this code so that one slip can't change both.
import ./checklist { Item, meets }
import ./rules { Test, passes }

pub fn is_met(item: Item, applicant: [Int]) -> Bool {
  claim result == meets(item, applicant)

  match item {
    :check(condition) => accepts(condition.test, applicant[condition.fact])
    :all(parts) => parts.all(part => is_met(part, applicant))
    :any(parts) => parts.any(part => is_met(part, applicant))
    :at_least(count, parts) => parts.count(part => is_met(part, applicant)) >= count
  }
}

pub fn accepts(test: Test, answer: Int) -> Bool {
  claim result == passes(test, answer)

  match test {
    :compare(comparison, number) => match comparison {
      :less => answer < number.point
      :at_most => answer <= number.point
      :equal => answer == number.point
      :unequal => answer != number.point
      :at_least => answer >= number.point
      :more => answer > number.point
    }
    :one_of(choices) => choices.has(answer)
    :none_of(choices) => not choices.has(answer)
    :yes => answer >= 1
    :no => answer <= 0
  }
}
