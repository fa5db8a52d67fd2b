# Notes

## Rules that must always hold
Each of these covers counted groups too, and each part of such a group is an alternative.

1. If I tick my way through the checklist, I get the same answer as the file gives, however its groups
   are nested or negated. A counted group admits exactly the applicants who meet that many of its parts.
2. A range's line has both numbers as I wrote them, and is right about whether each end is included.
3. If my file has a mistake, I'm shown where, and no checklist is printed, not even part of one.
4. I'm never told that conditions clash when some possible applicant could meet them, or that an award
   is impossible while one way to qualify remains.
5. If nobody can qualify for an award, or by one of its alternatives, I'm told so, and shown the
   conditions that clash and no others. A warning that a requirement rules nobody out never changes or
   replaces that one, or any other.
6. I'm told that a requirement rules nobody out only if no possible applicant could fail it, and I'm
   shown just the conditions that make it so.
7. Every "at least" group that nobody can fail is reported, or is inside one that is. So is every
   condition that nobody can fail and whose number is outside its fact's range.
8. A warning lists each condition separately, with its own line and column.

## Other rules
These are the ones that neither SPEC.md nor README.md gives.

### Texts and numbers
- Two facts' wordings, two choices of one fact, or two awards' titles have to differ by more than case
  and spacing. A condition has to spell a choice in the case that it was declared in.
- Invisible characters, such as a zero-width space, don't count when texts are compared, and nor does the
  way that an accent was typed. A text is printed with those characters kept.
- A run of spaces in quotes counts as one, and those at the ends are dropped.
- A number is printed as it was written.
- A limit that's written twice counts as several, so it stops a join. Equal ends are joined as any others
  are, as in "between 18 and 18, inclusive".

### Errors
- Only one mistake in a malformed file is reported. One in the characters, such as an unclosed quote or
  `.5`, is reported ahead of any in the grammar. One in a counted group's list is reported ahead of a
  count that's out of range.
- Control characters other than tabs are refused, even in comments.
- Where a whole number is needed, even as a count, the error for one with a point is about the point,
  whatever else is wrong with it, as in `1.000.000`.
- Outside a counted group's list, `40,` is a malformed number.

### Warnings
- The groups and alternatives are those of the checklist. So `a or (b or c)` is one group, the parts of
  `not (a and b)` are alternatives, and so are those of `at most 1 of (a, b, c)`, turned around.
- A part that's written twice is two conditions, so a clash that needs both lists both.
- A warning lists several clashes if they share no condition, and each is enough to rule out the award
  or the alternative, or to keep anyone from failing the group.
- Alternatives inside an impossible award or alternative aren't reported as impossible themselves. A
  group there that rules nobody out is still reported.
- A number is outside a range if it's beyond either end, so with whole ages from 0 to 120, `age < 121`
  gets the warning and `age <= 120` doesn't. An `in` with every choice never gets it.
