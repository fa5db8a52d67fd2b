import ./model
import ./samples { Sample }

fn anyone_qualifies(sample: Sample) -> Bool {
  var candidate = first_candidate(sample.facts)
  can_be_met(sample.facts, sample.item(), edit candidate)
}

fn allows(kind: Str, rule: Str) -> Bool {
  anyone_qualifies(samples.of(rule, "fact x \"X\": {kind}"))
}

test "only whole numbers have nothing between them" {
  expect not allows("whole number", "x > 17 and x < 18")
  expect allows("number", "x > 17 and x < 18")
  expect allows("number", "x > 3 and x < 3.000001")
  expect not allows("whole number", "x >= 1 and x <= 2 and x != 1 and x != 2")
  expect allows("number", "x >= 1 and x <= 2 and x != 1 and x != 2")
}

test "a boundary counts only if both sides include it" {
  expect allows("number", "x >= 3.5 and x <= 3.50")
  expect not allows("number", each("x > 3.5 and x <= 3.5", "x >= 3.5 and x < 3.5"))
  expect allows("number from 0 to 4", each("x >= 4", "x <= 0"))
  expect not allows("number from 0 to 4", each("x > 4", "x < 0"))
}

test "a number with no range can be beyond any that a file can write" {
  expect allows("number", each("x > 999999999999.999999", "x < -999999999999.999999"))
}

test "ruling out every choice leaves `other`, if there is one" {
  expect not allows(`one of "A", "B"`, `x not in ("A", "B")`)
  expect allows(`one of "A", "B", other`, `x not in ("A", "B")`)
}

test "choices that have nothing to do with a clash aren't all tried" {
  var facts = "fact x \"X\": number\n", rule = ""
  for n in 0..100 {
    facts.add("fact f{n} \"F{n}\": number\n")
    rule.add("(f{n} = 1 or f{n} = 2) and ")
  }

  rule.add("(x = 1 or x = 2 or x = 3) and (x = 4 or x = 5 or x = 6)")
  expect not anyone_qualifies(samples.of(rule, facts))
}

// Whether each of some facts can have a different number from 1 to `room`.
fn can_all_differ(count: Int, room: Int) -> Bool {
  var facts = "", parts = List<Text>()
  for n in 0..count {
    facts.add("fact f{n} \"F{n}\": number\n")
    parts.push(List.filled_by(room, at => "f{n} = {at + 1}").join(" or "))
    for other in 0..n {
      for value in 1..=room { parts.push("f{n} != {value} or f{other} != {value}") }
    }
  }

  anyone_qualifies(samples.of("({parts.join(") and (")})", facts))
}

test "a clash is found even if it takes every group to see it" {
  expect can_all_differ(6, room: 6)
  expect not can_all_differ(6, room: 5)
}

test "the search agrees with trying everyone" (seed: u64) {
  for world in model.worlds(seed) {
    expect anyone_qualifies(samples.parse(world.file()))
      == world.everyone.any(person => world.formula.admits(person))
  }
}

test "a counted group can be met if enough of its parts can be at once" {
  sample = samples.of("x < 1 or x > 2 or x > 3 or x = 5", `fact x "X": number`)
  :any(parts) = sample.item() else panic("it's a list of alternatives")
  count = each(0..=5)
  var candidate = first_candidate(sample.facts)
  expect can_be_met(sample.facts, :at_least(count, parts), edit candidate) == (count <= 3)
}
