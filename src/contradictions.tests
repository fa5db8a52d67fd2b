import ./samples { lines_of }

fn verdict(rule: [Text]) -> Text {
  sample = samples.of(rule.join("\n"))
  match of(sample.facts, sample.award.rule) {
    :impossible(found) => "impossible by {found.map(lines_of)}"
    :possible([]) => "fine"
    :possible(dead_ends) => dead_ends
      .map(dead => "{lines_of(dead.alternative)} by {dead.clashes.map(lines_of)}")
      .join("; ")
  }
}

test "alternatives that exclude each other are fine" {
  expect verdict(["gpa < 1", "or gpa > 3"]) == "fine"
  expect verdict(["not (gpa < 1", "and gpa > 3)"]) == "fine"
}

test "one impossible alternative leaves the award possible" {
  expect verdict(["veteran", "or (gpa < 1", "and gpa > 3)"]) == "[2, 3] by [[2, 3]]"
}

test "an award is impossible once all its alternatives are" {
  expect verdict(["age > 9", "or (gpa < 1", "and gpa > 3)"]) == "impossible by [[1, 2, 3]]"
  expect verdict(["not (gpa >= 1", "or gpa <= 3)"]) == "impossible by [[1, 2]]"
}

test "an alternative can clash with conditions outside it, at any depth" {
  expect verdict(["(gpa < 1", "or veteran)", "and gpa > 3"]) == "[1] by [[3, 1]]"
  expect verdict(["gpa > 3", "and (age = 1", "or (age = 2", "and (veteran", "or gpa < 1)))"])
    == "[5] by [[1, 5]]"
}

test "an alternative can be closed by another group" {
  expect verdict(["(age = 1", "or age = 2)", "and (age = 2", "or age = 3)"])
    == "[1] by [[3, 4, 1]]; [4] by [[1, 2, 4]]"
}

test "what's inside an impossible alternative isn't reported again" {
  expect verdict(["veteran", "or (age > 9", "and (gpa < 1", "or gpa > 3))"]) == "[2, 3, 4] by [[2]]"
}

test "a part of a counted group is closed if too few others can be met along with it" {
  expect verdict(["at least 2 of (gpa < 1,", "gpa > 2,", "gpa > 3)"]) == "[1] by [[2, 3, 1]]"
  expect verdict(["at least 2 of (gpa < 1,", "gpa > 2,", "veteran)"]) == "fine"
  expect verdict(["at most 1 of (gpa >= 1,", "gpa <= 2,", "gpa <= 3)"]) == "[1] by [[2, 3, 1]]"
}

test "a counted group is impossible only once too few parts remain" {
  expect verdict(["at least 2 of (age > 9,", "gpa > 2,", "veteran)"]) == "[1] by [[1]]"
  expect verdict(["at least 2 of (age > 9,", "gpa < 0,", "veteran)"]) == "impossible by [[1, 2]]"
}

test "a part that's written twice counts twice" {
  twice: List<Text> = ["at least 2 of (veteran,", "veteran,", "gpa > 1)"]
  expect verdict(twice + [Text("and gpa < 1")]) == "[3] by [[4, 3]]"
  expect verdict(twice + [Text("and not veteran")]) == "impossible by [[1, 2, 4]]"
}

test "an alternative inside a part needs enough of the other parts too" {
  expect verdict(["at least 2 of (gpa > 2,", "gpa > 3,", "(veteran", "or gpa < 1))"])
    == "[4] by [[1, 2, 4]]"
}

test "the parts of a counted group that needs them all aren't alternatives" {
  expect verdict(["veteran", "or at least 2 of (age > 9,", "gpa > 3)"]) == "[2, 3] by [[2]]"
}
