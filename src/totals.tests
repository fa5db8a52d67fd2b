// Draws counted groups with far too many combinations to try, whose warnings follow from plain
// arithmetic. A search that tries the combinations runs out of time.
import random
import ./samples { award_line, rule_line }
import ./warnings

// Gives each warning's line and heading.
fn warnings_for(facts: [Text], rule: Str) -> List<(Int, Text)> {
  sample = samples.of(rule, facts.join(" "))
  warnings.about(sample.facts, sample.award)
    .map(warning => (warning.place.line, Text(warning.message.lines()[0])))
}

const impossible_award = `nobody can qualify for "A"`
const impossible_part = `one way to qualify for "A" is impossible, but another remains`

// Returns a fact's declaration, and three conditions on it that exclude each other. Some answer
// meets none of them.
fn draw_levels(edit rng: random.Rng, name: Str) -> (Text, List<Text>) {
  start = "fact {name} \"Fact {name}\":"
  choices = "{start} one of \"A\", \"B\", \"C\", \"D\", other"
  match rng.below(4) {
    0 => (choices, ["{name} = \"A\"", "{name} = \"B\"", "{name} in (\"C\", \"D\")"])
    1 => (choices, ["{name} = \"C\"", "{name} not in (\"A\", \"B\", \"C\")", "{name} = \"A\""])
    2 => ("{start} whole number", ["{name} = 1", "({name} = 2 or {name} = 5)", "{name} < 0"])
    else => ("{start} number", ["{name} >= 9", "({name} >= 8 and {name} < 9)", "{name} <= 0"])
  }
}

// A part of a rubric. Whoever meets it is `lost` points short of its fact's best.
data Point { condition: Text, lost: Int }

test "a part of a rubric is impossible just if it loses more points than can be spared" (
  seed: u64,
) {
  var rng = random.new(seed)
  var facts = List<Text>(), points = List<Point>(), top_score = 0
  for n in 0..16 + rng.below(5) {
    (declaration, levels) = draw_levels(edit rng, "f{n}")
    facts.push(declaration)

    best = 2 + rng.below(2)
    top_score += best
    var losses = [0, rng.below(best), rng.below(best)]
    rng.shuffle(edit losses)
    for at, lost in losses {
      points.grow_by(best - lost, Point { condition: levels[at], lost })
    }
  }

  if rng.below(3) > 0 { rng.shuffle(edit points) }
  spare = rng.below(4) - 1
  rule = "at least {top_score - spare} of ({points.map(point => point.condition).join(",\n")})"

  var expected = List<(Int, Text)>()
  for at, point in points {
    if point.lost > spare { expected.push((rule_line + at, impossible_part)) }
  }

  expect warnings_for(facts, rule)
    == if spare < 0 { [(award_line, impossible_award)] } else { expected }
}

const open_to_all = `a requirement of "A" rules nobody out`

fn shuffled(edit rng: random.Rng, take parts: List<Text>, separator: Str) -> Text {
  rng.shuffle(edit parts)
  "({parts.join(separator)})"
}

// Declares a fact, and returns a condition on it that some meet and some don't.
fn draw_condition(edit rng: random.Rng, name: Str, edit facts: List<Text>) -> Text {
  if rng.below(2) == 0 {
    facts.push("fact {name}: yes \"Yes {name}\", no \"No {name}\"")
    return if rng.below(4) == 0 { "not {name}" } else { name }
  }

  (declaration, levels) = draw_levels(edit rng, name)
  facts.push(declaration)
  levels[rng.below(3)]
}

// Two counts over one list of up to 40 parts that share no fact. Each has them in its own order.
data Counts { facts: List<Text>, least: Int, most: Int, at_least: Text, at_most: Text }

fn draw_counts(edit rng: random.Rng) -> Counts {
  var facts: List<Text> = [`fact income "Income": number from 0 fact pell: yes "Pell", no "None"`]
  var parts = List<Text>()

  // A part is a condition, or an `and`, `or` or counted group of up to this many.
  max_size = 1 + rng.below(3)
  for n in 0..40 - rng.below(2) * rng.below(39) {
    size = 1 + rng.below(max_size)
    inner = List.filled_by(size, at => draw_condition(edit rng, "f{n}_{at}", edit facts))
    parts.push("at least {1 + rng.below(size)} of ({inner.join(", ")})")
  }

  // Half the time the counts are close, since that's where the warnings change.
  least = 1 + rng.below(parts.size)
  near = (least - rng.below(3)).clamp(0, parts.size - 1)
  most = if rng.below(2) == 0 { near } else { rng.below(parts.size) }
  at_least = "at least {least} of {shuffled(edit rng, parts, ", ")}"
  at_most = "at most {most} of {shuffled(edit rng, parts, ", ")}"
  Counts { facts, least, most, at_least, at_most }
}

test "two counts over one list clash just if they cross, wherever they are" (seed: u64) {
  var rng = random.new(seed)
  Counts { facts, least, most, at_least, at_most } = draw_counts(edit rng)
  both = shuffled(edit rng, [at_least, at_most], " and ")
  expect warnings_for(facts, both)
    == if least > most { [(award_line, impossible_award)] } else { [] }
  expect warnings_for(facts, shuffled(edit rng, [both, "pell"], " or "))
    == if least > most { [(rule_line, impossible_part)] } else { [] }
}

fn tiers(edit rng: random.Rng, counts: Counts, upper: Text, lower: Text) -> Text {
  first = shuffled(edit rng, [counts.at_least, upper], " and ")
  second = shuffled(edit rng, [counts.at_most, lower], " and ")
  shuffled(edit rng, [first, second], " or ")
}

test "two counts over one list let everyone in just if they leave no gap" (seed: u64) {
  var rng = random.new(seed)
  counts = draw_counts(edit rng)
  expected: List<(Int, Text)> = if counts.least <= counts.most + 1 {
    [(rule_line, open_to_all)]
  } else {
    []
  }

  either = shuffled(edit rng, [counts.at_least, counts.at_most], " or ")
  expect warnings_for(counts.facts, either) == expected
  expect warnings_for(counts.facts, tiers(edit rng, counts, "income >= 0", "income >= 0"))
    == expected
}

test "two tiers that someone can fail get no warning, whatever their counts" (seed: u64) {
  var rng = random.new(seed)
  counts = draw_counts(edit rng)
  rule = tiers(edit rng, counts, "income <= 60,000", "income <= 30,000")
  expect warnings_for(counts.facts, rule).is_empty()
}
