import ./samples { lines_of }

fn found_in(rule: [Text]) -> Text {
  sample = samples.of(rule.join("\n"))
  of(sample.facts, sample.award.rule)
    .map(loophole => "{lines_of(loophole.requirement)} by {loophole.clashes.map(lines_of)}")
    .join("; ")
}

test "a group that nobody can fail is found, however it's written" {
  expect found_in(["age >= 2", "or age <= 3"]) == "[1, 2] by [[1, 2]]"
  expect found_in(["not (age < 2", "and age > 3)"]) == "[1, 2] by [[1, 2]]"
  expect found_in(["veteran", "or (age >= 2", "or age <= 3)"]) == "[1, 2, 3] by [[2, 3]]"
}

test "the declared facts say who could fail a group" {
  expect found_in(["age <= 2", "or age >= 3"]) == "[1, 2] by [[1, 2]]"
  expect found_in(["gpa <= 2", "or gpa >= 3"]) == ""
  expect found_in(["veteran", "or gpa >= 0"]) == "[1, 2] by [[2]]"
  expect found_in([`field = "Art"`, `or field = "Law"`, `or field = "Film or TV"`]) == ""
}

test "conditions outside a group don't count" {
  expect found_in(["age >= 3", "and (age >= 2", "or veteran)"]) == ""
  expect found_in(["age > 9", "and (gpa > 2", "or veteran)"]) == ""
  expect found_in(["age > 9", "and (not veteran", "or veteran)"]) == "[2, 3] by [[2, 3]]"
}

test "a condition isn't a loophole if its number is in range, and nor is an `and` group" {
  expect found_in([each("age <= 4", "age >= 1 and age <= 4", "not (age < 1 or age > 4)")]) == ""
}

test "a group is found inside one that someone can fail, but not inside another loophole" {
  inner: List<Text> = ["and (veteran", "or not veteran))"]
  expect found_in([Text("gpa > 3"), "or (age <= 3"] + inner) == "[3, 4] by [[3, 4]]"
  expect found_in([Text("gpa > 3"), "or (age <= 4"] + inner) == "[1, 2, 3, 4] by [[2, 3, 4]]"
}

test "separate groups are found in order, and separate reasons are all given" {
  expect found_in(["(gpa > 1", "or gpa < 2)", "and (veteran", "or not veteran", "or age < 9)"])
    == "[1, 2] by [[1, 2]]; [3, 4, 5] by [[5], [3, 4]]"
}

test "a counted group that nobody can fail is found, with just the parts that make it so" {
  expect found_in(["at most 1 of (age = 1,", "age = 2,", "age = 3)"]) == "[1, 2, 3] by [[1, 2, 3]]"
  expect found_in(["at most 2 of (age = 1,", "veteran,", "age = 2,", "age = 3)"])
    == "[1, 2, 3, 4] by [[1, 3, 4]]"
  expect found_in(["at most 1 of (age = 1,", "veteran,", "age = 2)"]) == ""
}

test "a counted group that needs all its parts isn't a loophole" {
  expect found_in(["at least 2 of (age < 9,", "age > 0)"]) == "[1] by [[1]]; [2] by [[2]]"
  expect found_in(["at most 0 of (age > 9,", "age < 0)"]) == "[1] by [[1]]; [2] by [[2]]"
  expect found_in([each("at least 2 of (age <= 4, age >= 1)", "at most 0 of (age > 4, age < 1)")])
    == ""
}

test "a group is found inside a counted one, unless that's a loophole too" {
  inner: List<Text> = ["(veteran", "or not veteran))"]
  expect found_in([Text("at least 2 of (gpa > 3,"), "gpa < 2,"] + inner) == "[3, 4] by [[3, 4]]"
  expect found_in([Text("at least 2 of (gpa > 1,"), "gpa < 2,"] + inner)
    == "[1, 2, 3, 4] by [[1, 2, 3, 4]]"
}

test "a condition that's out of range is a loophole if everybody meets it" {
  expect found_in([each("age <= 5", "age < 5", "age != 9", "age > 0", "not gpa < -0.000001")])
    == "[1] by [[1]]"
  expect found_in([each("age >= 5", "age = 9", "not age <= 5", "gpa <= 999,999")]) == ""
}

test "such a condition is found in a range or an impossible award, in order among the groups" {
  expect found_in(["age >= 2", "and age <= 9"]) == "[2] by [[2]]"
  expect found_in(["age < 9", "and (veteran", "or not veteran)", "and gpa < 0", "and gpa > -1"])
    == "[1] by [[1]]; [2, 3] by [[2, 3]]; [5] by [[5]]"
}

test "such a condition is found inside a group, unless that's a loophole too" {
  expect found_in(["veteran", "or age < 9"]) == "[1, 2] by [[2]]"
  expect found_in(["veteran", "or (gpa > 3", "and age < 9)"]) == "[3] by [[3]]"
  expect found_in(["at least 2 of (veteran,", "gpa > 3,", "age < 9)"]) == "[3] by [[3]]"
}
