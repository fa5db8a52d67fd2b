// Puts checklists into everyday words.
import unicode
import ./checklist { Item }
import ./rules { Award, Comparison, Condition, Fact, RuleFile }

// Returns the checklists of all the file's awards, with a blank line between each two.
pub fn checklists(file: RuleFile) -> Text {
  claim terminates

  file.awards.map(award => award_checklist(file.facts, award)).join("\n")
}

fn award_checklist(facts: [Fact], award: Award) -> Text {
  var out = "{award.title}\n{"=".repeat(unicode.display_width(award.title))}\n"
  item = checklist.of(award.rule)
  match item {
    :check(_) => {
      out.add("You are eligible if this is true:\n")
      add_item(edit out, facts, item, "  ")
    }
    :all(parts) => {
      out.add("You are eligible if all of these are true:\n")
      for part in parts { add_item(edit out, facts, part, "  ") }
    }
    :any(parts) => {
      out.add("You are eligible if at least one of these is true:\n")
      for part in parts { add_item(edit out, facts, part, "  ") }
    }
    :at_least(count, parts) => {
      out.add("You are eligible if at least {count} of these are true:\n")
      for part in parts { add_item(edit out, facts, part, "  ") }
    }
  }

  out
}

fn add_item(edit out: Text, facts: [Fact], item: Item, indent: Str) {
  out.add("{indent}[ ] {label(facts, item)}\n")
  if item is :all(parts) | :any(parts) | :at_least(_, parts) {
    for part in parts { add_item(edit out, facts, part, "{indent}    ") }
  }
}

// Returns an item's own line, which for a group is its heading.
pub fn label(facts: [Fact], item: Item) -> Text {
  match item {
    :check(condition) => sentence(facts[condition.fact], condition)
    :all(_) => "All of these are true:"
    :any(_) => "At least one of these is true:"
    :at_least(count, _) => "At least {count} of these are true:"
  }
}

fn sentence(fact: Fact, condition: Condition) -> Text {
  match (fact.kind, condition.test) {
    (:number(about), :compare(comparison, number)) =>
      "{about.subject} is {phrase(comparison)} {number.written}"
    (:choice(about), :one_of(listed)) => "{about.subject} is {series(about.choices, listed, "or")}"
    (:choice(about), :none_of(listed)) => {
      negation = if listed.size == 1 { "not" } else { "neither" }
      "{about.subject} is {negation} {series(about.choices, listed, "nor")}"
    }
    (:yes_no(about), :yes) => about.yes
    (:yes_no(about), :no) => about.no
    else => panic("the parser only gives a fact the tests that suit its kind")
  }
}

table phrase(comparison: Comparison) -> Str {
  :less     => "less than"
  :at_most  => "at most"
  :equal    => "exactly"
  :unequal  => "not"
  :at_least => "at least"
  :more     => "more than"
}

// Choices keep their quotes, since one may have a comma or an "or" of its own.
fn series(choices: [Text], listed: [Int], conjunction: Str) -> Text {
  quoted = listed.map(at => "\"{choices[at]}\"")
  last = quoted.size - 1
  if last == 0 { quoted[0] } else { "{quoted[..last].join(", ")} {conjunction} {quoted[last]}" }
}
