// Words the warnings about an award, for the staff who keep its file.
import ./checklist { Item }
import ./loopholes { Loophole }
import ./review { DeadEnd }
import ./rules { Award, Fact, Place }
import ./wording

// `message` has several lines, and no line break at its end.
pub data Warning { place: Place, message: Text }

pub fn about(facts: [Fact], award: Award) -> List<Warning> {
  // Each finding gets one warning.
  claim result.size - loopholes.of(facts, award.rule).size
    == if review.of(facts, award.rule) is :possible(dead_ends) { dead_ends.size } else { 1 }
  claim terminates

  contradictions: List<Warning> = match review.of(facts, award.rule) {
    :impossible(clashes) => {
      message = "nobody can qualify for \"{award.title}\"{explained(facts, clashes)}"
      [Warning { place: award.place, message }]
    }
    :possible(dead_ends) => dead_ends.map(dead => about_dead_end(facts, award.title, dead))
  }

  found = loopholes.of(facts, award.rule)
  contradictions + found.map(loophole => about_loophole(facts, award.title, loophole))
}

fn about_dead_end(facts: [Fact], title: Str, dead: DeadEnd) -> Warning {
  conditions = dead.alternative.conditions()
  place = conditions[0].place
  heading = "one way to qualify for \"{title}\" is impossible, but another remains"
  extent = if conditions.size == 1 {
    "the condition at"
  } else {
    "the {conditions.size} conditions from"
  }

  message = "{heading}\n  The impossible alternative is {extent} {cited(place)}."
  Warning { place, message: message + explained(facts, dead.clashes) }
}

fn about_loophole(facts: [Fact], title: Str, loophole: Loophole) -> Warning {
  conditions = loophole.requirement.conditions()
  place = conditions[0].place
  heading = "a requirement of \"{title}\" rules nobody out"
  extent = if conditions.size == 1 {
    "the condition at"
  } else {
    "the group of {conditions.size} conditions from"
  }

  message = "{heading}\n  Nobody can fail {extent} {cited(place)}."
  Warning { place, message: message + explained(facts, loophole.clashes) }
}

fn cited(place: Place) -> Text { "line {place.line}, column {place.column}" }

// Each line of the result starts with its line break.
fn explained(facts: [Fact], clashes: [Item]) -> Text {
  var out = ""
  for clash in clashes {
    if clash is :all(parts) {
      out.add("\n  No applicant can meet all of these:")
      for part in parts { add_item(edit out, facts, part, "    ") }
    } else {
      out.add("\n  No applicant can meet this:")
      add_item(edit out, facts, clash, "    ")
    }

    // The fault may be in a declaration, such as a list of choices that lacks `other`.
    for at in Set.of(clash.conditions().map(condition => condition.fact)) {
      if limits(facts[at]) is some(declared) {
        out.add("\n  Line {facts[at].line} says that `{facts[at].name}` is {declared}.")
      }
    }
  }

  out
}

fn add_item(edit out: Text, facts: [Fact], item: Item, indent: Str) {
  out.add("\n{indent}- {wording.label(facts, item)}")
  match item {
    :check(condition) => out.add(" ({cited(condition.place)})")
    :all(parts) | :any(parts) | :at_least(_, parts) => for part in parts {
      add_item(edit out, facts, part, "{indent}  ")
    }
  }
}

// Says how a fact's declaration limits its answers, if it does.
fn limits(fact: Fact) -> Text? {
  match fact.kind {
    :number(number) => {
      noun = if number.is_whole { "a whole number" } else { "a number" }
      match (number.from, number.to) {
        (some(from), some(to)) => "{noun} from {from.written} to {to.written}"
        (some(from), none) => "{noun} that's at least {from.written}"
        (none, some(to)) => "{noun} that's at most {to.written}"
        (none, none) => if number.is_whole { Text(noun) } else { none }
      }
    }
    :choice(choice) if not choice.has_other => "always one of its listed choices"
    :choice(_) | :yes_no(_) => none
  }
}
