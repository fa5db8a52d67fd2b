// Draws counted groups with far too many combinations to try, whose warnings follow from plain
// arithmetic. A search that tries the combinations runs out of time.
import random
import ./parser
import ./warnings

// Gives each warning's line and heading. The rule starts on line 2.
fn warnings_for(facts: [Text], rule: Str) -> List<(Int, Text)> {
  file = parser.parse("{facts.join(" ")} award \"A\" \{\n{rule} }")
  warnings.about(file.facts, file.awards[0])
    .map(warning => (warning.place.line, Text(warning.message.lines()[0])))
}

const impossible_award = `nobody can qualify for "A"`
const impossible_part = `one way to qualify for "A" is impossible, but another remains`

// Returns a fact's declaration, and three conditions on it that exclude each other. Some answer
// meets none of them.
fn draw_levels(edit rng: random.Rng, name: Str) -> (Text, List<Text>) {
  start = "fact {name} \"Fact {name}\":"
  choices = "{start} one of \"A\", \"B\", \"C\", \"D\", other"
  match rng.below(4) {
    0 => (choices, ["{name} = \"A\"", "{name} = \"B\"", "{name} in (\"C\", \"D\")"])
    1 => (choices, ["{name} = \"C\"", "{name} not in (\"A\", \"B\", \"C\")", "{name} = \"A\""])
    2 => ("{start} whole number", ["{name} = 1", "({name} = 2 or {name} = 5)", "{name} < 0"])
    else => ("{start} number", ["{name} >= 9", "({name} >= 8 and {name} < 9)", "{name} <= 0"])
  }
}

// A part of a rubric. Whoever meets it is `lost` points short of its fact's best.
data Point { condition: Text, lost: Int }

test "a part of a rubric is impossible just if it loses more points than can be spared" (
  seed: u64,
) {
  var rng = random.new(seed)
  var facts = List<Text>(), points = List<Point>(), top_score = 0
  for n in 0..16 + rng.below(5) {
    (declaration, levels) = draw_levels(edit rng, "f{n}")
    facts.push(declaration)

    best = 2 + rng.below(2)
    top_score += best
    var losses = [0, rng.below(best), rng.below(best)]
    rng.shuffle(edit losses)
    for at, lost in losses {
      points.grow_by(best - lost, Point { condition: levels[at], lost })
    }
  }

  if rng.below(3) > 0 { rng.shuffle(edit points) }
  spare = rng.below(4) - 1
  rule = "at least {top_score - spare} of ({points.map(point => point.condition).join(",\n")})"

  var expected = List<(Int, Text)>()
  for at, point in points {
    if point.lost > spare { expected.push((at + 2, impossible_part)) }
  }

  expect warnings_for(facts, rule) == if spare < 0 { [(1, impossible_award)] } else { expected }
}
