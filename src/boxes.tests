import ./samples

// Shows a rule's boxes, with each condition as its position in the rule, and a range as `1..2`.
fn layout(rule: Str) -> Text {
  item = samples.of(rule).item()
  sketch(of(item), item.conditions())
}

fn sketch(box: Checkbox, conditions: [Condition]) -> Text {
  match box {
    :single(condition) => "{1 + (conditions.find(condition) else panic("it isn't in the rule"))}"
    :range(lower, upper) =>
      "{sketch(:single(lower), conditions)}..{sketch(:single(upper), conditions)}"
    :group(heading, parts) => "{heading}[{parts.map(part => sketch(part, conditions)).join(" ")}]"
  }
}

test "a range goes where its earlier limit was, and starts with the lower" {
  expect layout("age >= 2 and veteran and age < 4") == "all[1..3 2]"
  expect layout("age <= 3 and veteran and age > 1") == "all[3..1 2]"
  expect layout("age > 1 and gpa < 3 and gpa > 2 and not age > 3") == "all[1..4 3..2]"
}

test "only a fact's one lower limit and one upper limit are joined" {
  expect layout("age > 1 and gpa < 3") == "all[1 2]"
  expect layout("age > 1 and age >= 2") == "all[1 2]"
  expect layout("age > 1 and age < 4 and age < 4") == "all[1 2 3]"
  expect layout("age > 1 and age < 4 and age > 1 and age > 2") == "all[1 2 3 4]"
  expect layout("age = 2 and age > 1 and age != 3 and age < 4") == "all[1 2..4 3]"
}

test "a limit under another heading neither joins a range nor stops one" {
  expect layout("age > 1 and (veteran or age < 4)") == "all[1 any[2 3]]"
  expect layout("age > 1 and (veteran or age < 3) and age < 4") == "all[1..4 any[2 3]]"
}

test "limits that each earn a tick aren't joined" {
  expect layout("age < 2 or age > 3") == "any[1 2]"
  expect layout("not (age >= 2 and age <= 3)") == "any[1 2]"
  expect layout("at least 2 of (age >= 2, age <= 3, veteran)") == "at_least(2)[1 2 3]"
  expect layout("at least 3 of (age >= 2, age <= 3, veteran)") == "all[1..2 3]"
}

test "a group that's left with one box loses its heading, and still counts once" {
  expect layout("age > 1 and age < 4") == "1..2"
  expect layout("veteran or (age > 1 and age < 4)") == "any[1 2..3]"
  expect layout("at least 2 of (veteran, (age > 1 and age < 4), age < 3)")
    == "at_least(2)[1 2..3 4]"
}
