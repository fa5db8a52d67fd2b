# eligibility

This command is for the staff of a financial aid office who keep scholarship rules in text files. It
reads such a file, and prints each award as a checklist that students can read. It also warns the staff
of conditions that nobody could meet, and of requirements that nobody could fail, since either is
usually a slip.

## Running it

From the top of this project, build the command, and then give it a file of rules:

    stet build
    tmp/main examples/nursing.rules

That file says:

    # What we know about an applicant.
    fact age "Your age": whole number from 0 to 120
    fact gpa "Your grade average": number from 0 to 4.0
    fact income "Your family's yearly income in dollars": whole number from 0
    fact field "Your field of study": one of "Nursing", "Biology", "History", other
    fact veteran: yes "You are a veteran", no "You are not a veteran"

    award "Prairie Health Scholarship" {
      age >= 17
      and field in ("Nursing", "Biology")
      and (gpa >= 3.5 or (veteran and gpa >= 3.0))
      and not (income > 60,000 and age < 24)
    }

The command prints this checklist:

    Prairie Health Scholarship
    ==========================
    You are eligible if all of these are true:
      [ ] Your age is at least 17
      [ ] Your field of study is "Nursing" or "Biology"
      [ ] At least one of these is true:
          [ ] Your grade average is at least 3.5
          [ ] All of these are true:
              [ ] You are a veteran
              [ ] Your grade average is at least 3.0
      [ ] At least one of these is true:
          [ ] Your family's yearly income in dollars is at most 60,000
          [ ] Your age is at least 24

With no file, it reads standard input. Checklists go to standard output, and warnings and errors to
standard error, so you can redirect the checklists to a file for students. Read the warnings before you
hand that out, since a checklist keeps every condition, even one that nobody can meet. To see some
warnings, run `tmp/main examples/clashing.rules`.

| Exit code | Meaning |
|-|-|
| 0 | The checklists were printed, and so were any warnings, even that an award is impossible. |
| 1 | The file is malformed. The error points at a mistake, and no checklist is printed. |
| 2 | The command line is wrong, or the file can't be read. |
| 3 | The checklists or the warnings couldn't all be written. |

## What's proved, in short

These are proved for every rule, as the parser read it:

- A checklist's conditions and groups admit exactly the same applicants as the rule, however it's nested
  or negated.
- An award is found impossible exactly when no possible applicant qualifies, so one impossible alternative
  never condemns an award that has another way to qualify.
- Conditions are found to clash only if no possible applicant could meet them.
- A requirement is found to rule nobody out only if no possible applicant could fail it.

It's also proved that no checklist is printed unless the parser has accepted the whole file.

It's only tested that the parser reads your file rightly and refuses a malformed one, that the printed
words say what was worked out, and that the command is quick and doesn't crash.
[The full list](#whats-proved-and-whats-tested) comes after the reference on
[the file format](#the-file-format), [ranges](#ranges) and [warnings](#warnings).

## What's still slow

An award with hundreds of conditions usually takes under a second. The checklists are printed first, and
then the search for warnings runs for as long as it needs, an award at a time. If you stop it, you miss
the warnings for that award and the later ones. An office might write these shapes, and find them slow:

- **Three or more counts that only clash all together,** such as `at least 15 of` 28 facts and
  `at most 7 of` each half. That takes several seconds, and 40 facts take far too long.
- **An exact total that the points can't make,** such as 17 when each fact earns 2. That takes about a
  minute for 20 facts, and far too long for 40.
- **Two counts over one list of nested or counted groups, if one needs just one part or all of them,**
  such as `at least 2 of` and `at most 0 of`. That takes about 10 seconds for 22 parts like
  `((a or b) and c)`, or for 14 like `at least 2 of (a, b, c)`, and far too long for 40.
- **A very large rubric with many impossible parts.** Points for 12 courses take about a second at most,
  but 40 courses with 40 impossible parts take about 10 seconds.
- **Two long `or` lists that are both required, and have few values in common.** Lists of 1,000 numbers
  take minutes, since nearly every number gets a long warning. Write such a list as a choice with `in`.

Far larger rules can take from half a minute to much longer: tables with thousands of rows, lists with tens
of thousands of parts, a clash through 200 nested counted groups, or a logic puzzle with over a hundred
interlocking groups.

**An `and` of 100,000 different facts crashes.** The command prints the checklists, and after a minute or
two it stops with "The recursion is too deep" and exit code 101. An `and` of 70,000 finishes.

## The file format

A file is UTF-8 text with facts and one or more awards. `#` starts a comment, and line breaks count
as spaces. Text goes in straight double quotes, on one line, and can't contain one.

Wherever texts are compared, `'`, `‘` and `’` count as one character, and so do the hyphen and the dashes
from U+2010 to U+2015. So "K-12" and "K–12" can't be two choices of one fact, two wordings or two titles.
A condition may use either form, and the choice is printed as it was declared. Other look-alikes still
differ, such as a minus sign (U+2212) and a hyphen, or a Cyrillic А and a Latin A.

### Facts

Declare a fact above the awards that use it. Its name is a letter followed by letters, digits or `_`,
and can't be `fact`, `award`, `and`, `or`, `not` or `in`.

| Declaration | An applicant's answer is |
|-|-|
| `fact age "Your age": whole number from 0 to 120` | a whole number in that range, ends included |
| `fact gpa "Your GPA": number from 0 to 4.0` | any number in that range, however many decimals it has |
| `fact field "Your field": one of "Art", "Law", other` | exactly one of the choices |
| `fact veteran: yes "You served", no "You didn't serve"` | yes or no |

- The checklist puts "is" after a fact's wording, so make it singular, and include any unit. For a
  yes-or-no fact, write two sentences of which exactly one is true of everybody.
- `from` and `to` can each be left out.
- End the choices with `other` unless they cover every applicant.
- Numbers look like `18`, `-2`, `3.50` or `40,000`, with up to 12 digits before the point and 6 after.
- For a whole-number fact, a number with a point is an error, in its range or in a condition, even
  `18.0`. For any other number fact, a point always starts the decimals, so `40.000` is forty.

### Awards

An award is `award "Title" { conditions }`.

| On | A condition is |
|-|-|
| a number | its name, one of `<` `<=` `=` `!=` `>=` `>`, and a number, as in `age >= 18` |
| a choice | `field = "Art"`, `field != "Art"`, `field in ("Art", "Law")` or `field not in ("Art", "Law")` |
| yes or no | just its name, as in `veteran` |

A fact can't be compared with another fact.

Join conditions with `and` or with `or`, and group them in parentheses. To mix the two you have to
use parentheses: `a and b or c` is an error. `not` applies to the one condition or group after it.
Parentheses and `not` can be nested 200 deep.

Write a long list, such as ZIP codes, as a choice with `in`, as in `zip in ("60601", "60602")`. Two
overlapping lists of 1,000 written that way get no warnings. If you require two `or` lists instead,
each code that's in only one of them gets a warning, since nobody can qualify by it.

### Counted groups

A counted group can go wherever a condition can:

    at least 2 of (firstgen, age >= 25, income <= 40,000, (pell or rural))
    at most 1 of (pell, veteran, athlete)

- A part is a condition, a group in parentheses or another counted group, with or without `not`. Each
  true part counts once, and a part that's written twice counts twice.
- A comma straight after a number ends the part, unless a digit follows.
- A bare `and` or `or` in the list is an error, since `(a, b and c)` looks like three parts.
- With P parts, the count is a whole number from 1 to P for `at least`, and from 0 to P-1 for
  `at most`.
- The list's parentheses are one level of nesting. Facts can still be named `at`, `least`, `most` or
  `of`.

On the checklist, each part gets one box under a heading such as "At least 2 of these are true:". A
tick always counts in the student's favor, so the parts are turned around where that's needed:

| With P parts, this | is printed as |
|-|-|
| `at least N` | at least N of the parts |
| `not at most N` | at least N+1 of the parts |
| `at most N` | at least P-N of their opposites |
| `not at least N` | at least P-N+1 of their opposites |

A group that then needs just one part is an ordinary `or` group, and one that needs them all is an
ordinary `and` group, both on the checklist and in warnings. No other counted group is merged with a
group around it or inside it.

## Ranges

Directly under an "all of these" heading, a fact's one lower limit ("at least" or "more than") and one
upper limit ("at most" or "less than") share a box. It goes where the earlier of the two would have
been, and has the lower limit first:

| This | is printed as |
|-|-|
| `age >= 18 and not age > 24` | Your age is between 18 and 24, inclusive |
| `gpa < 3.5 and gpa >= 3.0` | Your GPA is at least 3.0 but less than 3.5 |
| `gpa >= 3.8 and gpa <= 3.5` | Your GPA is at least 3.8 but at most 3.5 |

Nobody meets the last one, so it doesn't say "between 3.8 and 3.5", which a student might tick.

- If a fact has several lower limits or several upper limits under that heading, each keeps its own
  box. So does an `=` or `!=` condition, which doesn't stop a join.
- A group that's left with just one box loses its heading, and that box takes its place. If it's the
  whole award, the heading is "You are eligible if this is true:".
- Limits directly under an "at least" heading aren't joined, since each earns a tick by itself. To make
  a range one of those parts, put it in parentheses, as in `veteran or (age >= 18 and age <= 24)`.

## Warnings

`tmp/main examples/clashing.rules` shows the two kinds about what nobody can meet:

    examples/clashing.rules:6:8: warning: one way to qualify for "Returning Student Grant" is impossible, but another remains
      The impossible alternative is the condition at line 6, column 8.
      No applicant can meet all of these:
        - Your age is at least 25 (line 5, column 3)
        - Your age is less than 21 (line 6, column 8)
      Line 1 says that `age` is a whole number from 0 to 120.

    examples/clashing.rules:9:1: warning: nobody can qualify for "Honors Prize"
      No applicant can meet all of these:
        - Your grade average is at least 3.8 (line 10, column 3)
        - Your grade average is at most 3.5 (line 11, column 24)
      Line 2 says that `gpa` is a number from 0 to 4.0.

As the first shows, an alternative gets a warning even if it only clashes with conditions outside it.

A warning words each condition as the checklist does, so one that's under a `not` is turned around,
like `gpa > 3.5` above. A range's two limits stay separate, each with its own line and column. A warning
lists only conditions that the clash needs, so run the command again after mending one, in case it hid
another.

The third kind is about an "at least one of these" group that every possible applicant meets, such as
`age >= 21 or age <= 35`, or `not (age < 18 and age > 65)`:

    a.rules:3:33: warning: a requirement of "A" rules nobody out
      Nobody can fail the group of 2 conditions from line 3, column 33.
      No applicant can meet all of these:
        - Your age is less than 18 (line 3, column 33)
        - Your age is more than 65 (line 3, column 46)
      Line 1 says that `age` is a whole number from 0 to 120.

It shows why failing the group is impossible, so each condition is the opposite of its line in the
checklist. A group is judged alone, against the declared facts, so
`age >= 18 and (age >= 16 or veteran)` gets no warning.

A single condition that everybody meets gets this warning if its number is outside its fact's declared
range, as when `gpa <= 35` is typed for 3.5:

    a.rules:3:22: warning: a requirement of "A" rules nobody out
      Nobody can fail the condition at line 3, column 22.
      No applicant can meet this:
        - Your GPA is more than 35 (line 3, column 22)
      Line 1 says that `gpa` is a number from 0 to 4.0.

It gets it even in a range or an impossible award, but `gpa <= 4.0` gets none. Nothing inside a group that
gets this warning gets it too. Warnings of this kind follow their award's others, in the file's order.

All three kinds cover counted groups. One that nobody can fail rules nobody out. Each part is an
alternative, which is impossible if nobody can meet it along with enough of the other parts and
whatever else is required. So `at least 2 of (age < 18, age > 21, age > 25)` gets:

    a.rules:2:28: warning: one way to qualify for "A" is impossible, but another remains
      The impossible alternative is the condition at line 2, column 28.
      No applicant can meet all of these:
        - At least one of these is true:
          - Your age is more than 21 (line 2, column 38)
          - Your age is more than 25 (line 2, column 48)
        - Your age is less than 18 (line 2, column 28)
      Line 1 says that `age` is a whole number from 0 to 120.

In a clash, a group's number drops by one for each part that's left out or listed separately, so the
clash is true as it reads.

## What's proved, and what's tested

The proofs are about a rule as the parser read it, and about what's worked out from that. That the parser
reads your file rightly is only tested. So is all the wording, except for a range's sentence.

A *possible applicant* is any mix of the answers that the facts' declarations allow. Facts are taken to
be independent, so with two yes-or-no facts, `freshman and senior` counts as possible. A *clash* is what
a warning lists under "No applicant can meet".

**Checklists** (src/checklist.stet, src/boxes.stet and src/wording.stet)

- A checklist's conditions and groups admit exactly the same applicants as the rule. That includes
  ranges and counted groups, however they're nested or negated.
- It has each of the rule's conditions, turned around where it's negated, and no others.
- Each range is a lower and an upper limit on one fact. Given those two limits, its sentence has both
  numbers as they were written, and is right about whether each end is included.

**Contradictions** (src/contradictions.stet, whose terms are in src/blame.stet)

- An award is found impossible exactly when no possible applicant qualifies. So one impossible
  alternative, or part of a counted group, never condemns an award that has another way to qualify.
- An alternative is found impossible only if nobody can qualify by it. If the award is possible, every
  such alternative is found, or is inside one that is.
- Each award or alternative that's found impossible comes with at least one clash, and no possible
  applicant could meet any clash.
- A clash has only the award's own conditions. They rule out the award or the alternative even if all
  the award's other conditions count as ticked, and none of them can be left out.

**Requirements that rule nobody out** (src/loopholes.stet)

- Only "at least one" groups, counted groups and conditions whose number is outside their fact's range
  are found to rule nobody out, and only if no possible applicant could fail them. Every such
  requirement on the checklist is found, or is inside one that is.
- Each that's found comes with at least one clash, and no possible applicant could meet any clash.
- A clash has only the requirement's own conditions, turned around. Those conditions would let everyone
  in even if none of its others could be ticked, and none of them can be left out.

**Numbers and choices** (src/scale.stet and src/well_formed.stet)

- Numbers are compared exactly, so `3.5` equals `3.50`, and nothing is rounded.
- No answer is overlooked, however large it is or however many decimals it has, and none is invented. So
  a GPA can lie between 3.000001 and 3.000002, but a whole-number age can't lie between 17 and 18.
- A fact's possible answers are just those that its range or its choices allow. Each condition is about
  a declared fact, and has that fact's kind of number, or choices from its list.

**The command**

- No checklist is printed unless the parser has accepted the file.
- The number of warnings worded for an award is the number of problems found, of all three kinds.
- It never exits with 0 after failing to write a warning.
- Parsing, wording the checklists and working out the warnings all come to an end. That doesn't say
  how soon, or rule out ending in a crash. [What's still slow](#whats-still-slow) has short rules that
  take minutes, and an enormous one that crashes.

Only tested:

- That the parser builds the facts and the rule that the text says, which files it refuses, and where
  an error points. That includes reading `at most N` as `not at least N+1`, and which texts count as the
  same.
- That a counted group is merged just when it needs one part or all of them.
- That every pair of limits that should be joined is, and no other, where its box goes, and that a group
  of one box loses its heading. Tests compare random checklists with joining their lines by hand.
- That warnings keep a range's limits separate.
- That each condition gets a line and column of its own. The proofs about clashes tell conditions
  apart by those.
- The rest of the wording, including the lines and columns that a warning cites. Tests draw random
  facts and rules, read the printed checklists and clashes back word for word, and try them on every
  kind of applicant.
- That the command prints what was worked out, and its exit codes.
- That a clash is grouped as the checklist is, with each condition once and each count lowered by just
  the parts that are left out, and that no alternative is reported twice.
- That nothing inside a group that rules nobody out is reported as doing so too, and that these warnings
  come in the file's order, after the award's others, which they leave as they are.
- That separate clashes are all listed, where each is enough by itself.
- That it doesn't crash. Indexes and arithmetic that the compiler can't prove safe are checked at run
  time, and a failed check stops the command.
- That very large files finish (test/large.sh, test/tables.sh and test/counted.sh), and that points and
  pairs of counts take under five seconds (test/totals.sh). The times above were measured by hand.

## Finding your way in the code

Each module in src/ begins by saying what it does. A file goes through them in this order:

1. parser.stet reads it into the types of rules.stet.
2. checklist.stet moves each `not` inward, boxes.stet joins ranges, and wording.stet words the result.
3. contradictions.stet finds what nobody can meet, loopholes.stet finds what nobody can fail, and
   warnings.stet words both. They rely on clashes.stet, which narrows a clash down by asking search.stet
   whether anyone can meet what's left.

A module's tests are in the .tests file beside it. samples.tests has helpers for a test that writes its own
rule, and model.tests draws random ones. Tests of the whole command are in src/main.tests and
src/command/, and the scripts in test/ run the built command. To check everything, run
`stet prove --thorough`, and then `stet test --thorough --scripts`.
