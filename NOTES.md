# Notes

## Rules that must always hold
1. If I tick my way through the checklist, I get the same answer as the file gives, even where a
   whole group of conditions is negated.
2. I'm never told that conditions clash when some possible applicant could meet them.
3. An award is never called impossible while one way to qualify remains.
4. If nobody can qualify for an award, or by one of its alternatives, I'm told so, and shown the
   conditions that clash and no others.
5. If my file has a mistake, I'm shown where, and no checklist is printed, not even part of one.
6. I'm told that a requirement rules nobody out only if no possible applicant could fail it, and I'm
   shown just the conditions that make it so.
7. Every "at least one" group or counted group that nobody can fail is reported, or is inside one
   that is. So is every condition that nobody can fail and whose number is outside its fact's range.
8. A warning that a requirement rules nobody out never changes or replaces another warning.
9. A counted group admits exactly the applicants who meet that many of its parts, in the file and on
   the checklist, however it's nested or negated.
10. Rules 2 to 8 cover counted groups too. Each of their parts is an alternative, so one impossible
    part never condemns an award while enough others remain.
11. A range's line has both numbers as I wrote them, and is right about whether each end is included.
12. Joining limits into a range changes no warning, error or exit code. A warning lists each condition
    separately, with its own line and column.

## Other rules
- Facts are independent: any mix of possible answers is a possible applicant. A fact can't be
  compared with another fact.
- Only one mistake in a malformed file is reported. One in the characters, such as an unclosed quote,
  is reported ahead of any in the grammar.
- Two facts' wordings, two choices of one fact, or two awards' titles have to differ by more than case
  and spacing. A condition has to spell a choice as it was declared, in the same case.
- Texts are compared by how they look: invisible characters, such as a zero-width space, don't count,
  and nor does the way that an accent was typed, or the kind of apostrophe or dash. They're printed with
  those characters kept.
- A number with a point is refused for a whole-number fact, in its conditions and in its range, even
  `18.0`. The error is about the point, whatever else is wrong with the number, as in `1.000.000`.
  But `.5` is a mistake in the characters, for any fact.
- Control characters other than tabs are refused, even in comments. A run of spaces in quotes counts
  as one, and those at the ends are dropped.
- A number is printed as it was written.
- A counted group that needs all its parts is headed "all of these", so its limits are joined too.
- A limit that's written twice counts as several, so it stops a join. Equal ends are joined as any others
  are, as in "between 18 and 18, inclusive".
- A counted group's count is read as any whole number is, so `2.0` is refused. A mistake in its list
  is reported ahead of a count that's out of range.
- A comma only ends a number inside a counted group's list. Anywhere else, `40,` is a malformed number.
- The alternatives are those of the checklist, so the parts of `not (a and b)` are alternatives, and
  so are those of `at most 1 of (a, b, c)`, turned around. The parts of a counted group that needs
  them all aren't, and that group never gets the warning that it rules nobody out.
- A part that's written twice is two conditions, so a clash that needs both lists both.
- An alternative that clashes only with conditions outside it gets a warning.
- Alternatives inside an impossible award or alternative aren't reported as impossible themselves. So
  a contradiction that isn't why it's impossible may only show up once it's mended.
- A warning lists several clashes if they share no condition, and each is enough to rule out the award
  or the alternative, or to keep anyone from failing the group. Any other may only show up once those
  are mended.
- Whether an "at least one" group or a counted group rules nobody out is judged on that group alone,
  against the declared facts, even in an impossible award or alternative. The groups are those of the
  checklist, so `a or (b or c)` is one group. One inside a group that gets this warning doesn't get it
  too.
- Those warnings, and the ones for a number that's outside its fact's range, follow their award's other
  warnings, together in the file's order.
- A number is outside a range if it's beyond either end, so with whole ages from 0 to 120, `age < 121`
  gets the warning and `age <= 120` doesn't. An `in` with every choice never gets it.
- Warnings are for staff alone. The checklist keeps every condition, even one that nobody can meet.
- The search never gives up.
