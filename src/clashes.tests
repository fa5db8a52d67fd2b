import ./samples { lines_of }

// Returns the lines of each clash's conditions, counted from the rule's first.
fn clashing_lines(rule: [Text]) -> List<List<Int>> {
  sample = samples.of(rule.join("\n"))
  var candidate = search.first_candidate(sample.facts)
  find(sample.facts, sample.item(), edit candidate).map(lines_of)
}

test "a rule that someone can meet has no clash" {
  expect clashing_lines(["age > 1", "and age < 3"]).is_empty()
  expect clashing_lines(["not (age > 3", "and age < 2)"]).is_empty()
}

test "conditions that aren't to blame are left out" {
  expect clashing_lines(["gpa > 3", "and veteran", "and gpa != 5", "and gpa < 2"]) == [[1, 4]]
  expect clashing_lines(["veteran", "and age > 4"]) == [[2]]
}

test "a clash can need more than two conditions" {
  expect clashing_lines(["age >= 2", "and age <= 3", "and age != 2", "and age != 3"])
    == [[1, 2, 3, 4]]
}

test "a clash with a group has something from each alternative" {
  rule: List<Text> = ["gpa > 3", "and (gpa < 1", "or (veteran", "and gpa < 2))"]
  expect clashing_lines(rule) == [[1, 2, 4]]
}

test "separate clashes are all found" {
  expect clashing_lines(["gpa > 3", "and veteran", "and not (gpa >= 2", "or veteran)"]).sorted()
    == [[1, 3], [2, 4]]
}

test "a group with no alternatives is one clash, and isn't found again forever" {
  var candidate = List<Int>()
  expect find([], :any([]), edit candidate) == [:any([])]
}

test "a counted group in a clash needs one fewer for each part that's left out" {
  sample = samples.of("veteran or age = 1 or gpa > 3 or age = 2 or age = 3")
  :any(parts) = sample.item() else panic("it's a list of alternatives")
  var candidate = search.first_candidate(sample.facts)
  expect find(sample.facts, :at_least(4, parts), edit candidate)
    == [:at_least(2, [parts[1], parts[3], parts[4]])]
}
