// Parses a whole rule file, or fails at a mistake. README.md describes the format.
import ./declarations { Declarations }
import ./reader { Reader }
import ./rules { RuleFile }

pub fn parse(text: Str) -> RuleFile {
  var input = Reader(text), declared = Declarations()
  while not input.is_at_end() {
    input.demand("fact")
    declared.parse_fact(edit input)
  }

  RuleFile { facts: declared.facts, awards: [] }
}
