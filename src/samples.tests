// Helpers for the tests that write their own rules. For drawn rules, see model.tests.
import ./checklist { Item }
import ./parser
import ./rules { Award, Fact }
import ./tokens { Mistake }

pub const declared_facts = """
  fact age "Your age": whole number from 1 to 4
  fact gpa "Your GPA": number from 0
  fact field "Your field": one of "Art", "Law", "Film or TV", other
  fact veteran: yes "You served", no "You didn't serve"
  """

// The lines on which `file_with` puts the award's title, and the start of its rule.
pub const award_line = 2
pub const rule_line = 3

// Returns a file with one award, "A". Its facts are all on line 1, however many there are.
pub fn file_with(rule: Str, facts: Str = declared_facts) -> Text {
  "{facts.replace("\n", " ")}\naward \"A\" \{\n{rule}\n}"
}

// A file's facts and its first award, as the parser read them.
pub data Sample { facts: List<Fact>, award: Award }

pub fn parse(text: Str) -> Sample {
  file = parser.parse(text)
  Sample { facts: file.facts, award: file.awards[0] }
}

pub fn of(rule: Str, facts: Str = declared_facts) -> Sample { parse(file_with(rule, facts)) }

// Returns the award's checklist.
pub fn Sample.item(self) -> Item { checklist.of(@award.rule) }

// Gives the lines of the item's conditions, where the rule's first line is 1.
pub fn lines_of(item: Item) -> List<Int> {
  item.conditions().map(condition => condition.place.line - rule_line + 1)
}

// Gives the line, the column and the message of the mistake that `attempt` fails with.
pub fn mistake_from(attempt: fn() fails Mistake) -> Text {
  attempt() catch e { return "{e.place.line}:{e.place.column}: {e.message}" }
  "no mistake"
}
