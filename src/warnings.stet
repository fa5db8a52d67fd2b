// Words the warnings about an award, for the staff who keep its file.
import ./checklist { Item }
import ./contradictions
import ./loopholes
import ./rules { Award, Fact, Place }
import ./wording

// `message` has several lines, and no line break at its end.
pub data Warning { place: Place, message: Text }

pub fn about(facts: [Fact], award: Award) -> List<Warning> {
  // Each finding gets one warning.
  claim result.size - loopholes.of(facts, award.rule).size
    == if contradictions.of(facts, award.rule) is :possible(dead_ends) { dead_ends.size } else { 1 }
  claim terminates

  too_hard: List<Warning> = match contradictions.of(facts, award.rule) {
    :impossible(clashes) => {
      message = "nobody can qualify for \"{award.title}\"{explained(facts, clashes)}"
      [Warning { place: award.place, message }]
    }
    :possible(dead_ends) =>
      dead_ends.map(dead => about_part(facts, award, :dead_end, dead.alternative, dead.clashes))
  }

  too_easy = loopholes.of(facts, award.rule)
    .map(found => about_part(facts, award, :loophole, found.requirement, found.clashes))
  too_hard + too_easy
}

// What may be wrong with one part of an award's checklist.
type Problem = dead_end | loophole

// The warning points at the part's first condition.
fn about_part(
  facts: [Fact],
  award: Award,
  problem: Problem,
  part: Item,
  clashes: [Item],
) -> Warning {
  (heading, lead, group_words) = match problem {
    :dead_end => (
      "one way to qualify for \"{award.title}\" is impossible, but another remains",
      "The impossible alternative is",
      "the",
    )
    :loophole =>
      ("a requirement of \"{award.title}\" rules nobody out", "Nobody can fail", "the group of")
  }

  conditions = part.conditions()
  place = conditions[0].place
  extent = if conditions.size == 1 {
    "the condition at"
  } else {
    "{group_words} {conditions.size} conditions from"
  }

  message = "{heading}\n  {lead} {extent} {cited(place)}."
  Warning { place, message: message + explained(facts, clashes) }
}

fn cited(place: Place) -> Text { "line {place.line}, column {place.column}" }

// Each line of the result starts with its line break.
fn explained(facts: [Fact], clashes: [Item]) -> Text {
  var out = ""
  for clash in clashes {
    if clash is :all(parts) {
      out.add("\n  No applicant can meet all of these:")
      for part in parts { add_item(edit out, facts, part, "    ") }
    } else {
      out.add("\n  No applicant can meet this:")
      add_item(edit out, facts, clash, "    ")
    }

    // The fault may be in a declaration, such as a list of choices that lacks `other`.
    for at in Set.of(clash.conditions().map(condition => condition.fact)) {
      if describe_declaration(facts[at]) is some(declared) {
        out.add("\n  Line {facts[at].line} says that `{facts[at].name}` is {declared}.")
      }
    }
  }

  out
}

fn add_item(edit out: Text, facts: [Fact], item: Item, indent: Str) {
  out.add("\n{indent}- {wording.label(facts, item)}")
  match item {
    :check(condition) => out.add(" ({cited(condition.place)})")
    :all(parts) | :any(parts) | :at_least(_, parts) => for part in parts {
      add_item(edit out, facts, part, "{indent}  ")
    }
  }
}

// Says how a fact's declaration limits its answers, if it does.
fn describe_declaration(fact: Fact) -> Text? {
  match fact.kind {
    :number(number) => {
      noun = if number.is_whole { "a whole number" } else { "a number" }
      match (number.from, number.to) {
        (some(from), some(to)) => "{noun} from {from.written} to {to.written}"
        (some(from), none) => "{noun} that's at least {from.written}"
        (none, some(to)) => "{noun} that's at most {to.written}"
        (none, none) => if number.is_whole { Text(noun) } else { none }
      }
    }
    :choice(choice) if not choice.has_other => "always one of its listed choices"
    :choice(_) | :yes_no(_) => none
  }
}
