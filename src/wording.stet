// Puts checklists into everyday words.
import unicode
import ./boxes { Checkbox, Heading }
import ./checklist { Item }
import ./rules { Award, Comparison, Condition, Fact, RuleFile, Test, passes }

// Returns the checklists of all the file's awards, with a blank line between each two.
pub fn checklists(file: RuleFile) -> Text {
  claim terminates

  file.awards.map(award => award_checklist(file.facts, award)).join("\n")
}

fn award_checklist(facts: [Fact], award: Award) -> Text {
  var out = "{award.title}\n{"=".repeat(unicode.display_width(award.title))}\n"
  box = boxes.of(checklist.of(award.rule))
  if box is :group(heading, parts) {
    out.add("You are eligible if {heading_text(heading).lower_ascii()}\n")
    for part in parts { add_box(edit out, facts, part, "  ") }
  } else {
    out.add("You are eligible if this is true:\n")
    add_box(edit out, facts, box, "  ")
  }

  out
}

fn add_box(edit out: Text, facts: [Fact], box: Checkbox, indent: Str) {
  line = match box {
    :single(condition) => sentence(facts[condition.fact], condition)
    :range(lower, upper) => range_sentence(facts[lower.fact], lower.test, upper.test)
    :group(heading, _) => heading_text(heading)
  }

  out.add("{indent}[ ] {line}\n")
  if box is :group(_, parts) {
    for part in parts { add_box(edit out, facts, part, "{indent}    ") }
  }
}

// Returns an item's own line, which for a group is its heading.
pub fn label(facts: [Fact], item: Item) -> Text {
  match item {
    :check(condition) => sentence(facts[condition.fact], condition)
    :all(_) => heading_text(:all)
    :any(_) => heading_text(:any)
    :at_least(count, _) => heading_text(:at_least(count))
  }
}

fn heading_text(heading: Heading) -> Text {
  match heading {
    :all => "All of these are true:"
    :any => "At least one of these is true:"
    :at_least(count) => "At least {count} of these are true:"
  }
}

fn sentence(fact: Fact, condition: Condition) -> Text {
  match (fact.kind, condition.test) {
    (:number(about), :compare(comparison, number)) =>
      "{about.subject} is {phrase(comparison)} {number.written}"
    (:choice(about), :one_of(listed)) => "{about.subject} is {series(about.choices, listed, "or")}"
    (:choice(about), :none_of(listed)) => {
      negation = if listed.size == 1 { "not" } else { "neither" }
      "{about.subject} is {negation} {series(about.choices, listed, "nor")}"
    }
    (:yes_no(about), :yes) => about.yes
    (:yes_no(about), :no) => about.no
    else => panic("the parser only gives a fact the tests that suit its kind")
  }
}

fn range_sentence(fact: Fact, lower: Test, upper: Test) -> Text {
  // Both numbers are as they were written, and the words include an end just if it passes its test.
  claim if fact.kind is :number(about)
      and lower is :compare(:at_least | :more, low)
      and upper is :compare(:at_most | :less, high) {
    result == match (passes(lower, low.point), passes(upper, high.point)) {
      (true, true) if low.point <= high.point =>
        "{about.subject} is between {low.written} and {high.written}, inclusive"
      (true, true) => "{about.subject} is at least {low.written} but at most {high.written}"
      (true, false) => "{about.subject} is at least {low.written} but less than {high.written}"
      (false, true) => "{about.subject} is more than {low.written} but at most {high.written}"
      (false, false) => "{about.subject} is more than {low.written} but less than {high.written}"
    }
  }

  (:number(about), :compare(above, low), :compare(below, high)) = (fact.kind, lower, upper)
    else panic("a range's limits are comparisons, which the parser only gives a number fact")

  // A student with 3.6 would tick "between 3.8 and 3.5", which nobody meets.
  if above is :at_least and below is :at_most and low.point <= high.point {
    "{about.subject} is between {low.written} and {high.written}, inclusive"
  } else {
    "{about.subject} is {phrase(above)} {low.written} but {phrase(below)} {high.written}"
  }
}

table phrase(comparison: Comparison) -> Str {
  :less     => "less than"
  :at_most  => "at most"
  :equal    => "exactly"
  :unequal  => "not"
  :at_least => "at least"
  :more     => "more than"
}

// Choices keep their quotes, since one may have a comma or an "or" of its own.
fn series(choices: [Text], listed: [Int], conjunction: Str) -> Text {
  quoted = listed.map(at => "\"{choices[at]}\"")
  last = quoted.size - 1
  if last == 0 { quoted[0] } else { "{quoted[..last].join(", ")} {conjunction} {quoted[last]}" }
}
