# Notes

## Open questions
- **Is an alternative a contradiction if it only clashes with conditions outside it?** In
  `age >= 18 and (age < 16 or veteran)`, someone could be under 16, but nobody could qualify that
  way. It gets a warning, which is about that alternative and not the whole award. So a sound rule
  that requires two `or` lists of ZIP codes gets a warning for each code that's only in one. With
  250 in each, that can be over 100,000 lines.
- **Should a contradiction under a `not` get a warning?** `not (age < 18 and age > 65)`, where `or`
  was meant, admits every age. It gets none, since everybody meets it. The alternative is to warn of
  any condition or group that nobody could fail.
- **Should an impossible award also list the contradictions that it doesn't need?** In
  `age > 30 and age < 20 and (veteran or (gpa > 3 and gpa < 2))`, the clash on `gpa` only shows up
  once the one on `age` is mended. Listing both would save a run, but the second isn't why nobody
  can qualify.
- **Should the search give up after a while?** It doesn't, so a rule that's built like a logic puzzle
  can keep it busy for a very long time. A limit would have to say that the award wasn't checked.
- **Should students see the warnings?** They're taken to be for staff. They go to standard error,
  and the checklist keeps every condition, even one that nobody can meet.

## Rules that must always hold
1. If I tick my way through the checklist, I get the same answer as the file gives, even where a
   whole group of conditions is negated.
2. I'm never told that conditions clash when some possible applicant could meet them.
3. An award is never called impossible while one way to qualify remains.
4. If nobody can qualify for an award, or by one of its alternatives, I'm told so, and shown the
   conditions that clash and no others.
5. If my file has a mistake, I'm shown where, and no checklist is printed, not even part of one.

## Other rules
- Facts are independent: any mix of possible answers is a possible applicant. A fact can't be
  compared with another fact.
- Only one mistake in a malformed file is reported. One in the characters, such as an unclosed quote,
  is reported ahead of any in the grammar.
- Two facts' wordings, two choices of one fact, or two awards' titles have to differ by more than case
  and spacing. A condition has to spell a choice as it was declared, in the same case.
- Texts are compared by how they look: invisible characters, such as a zero-width space, don't count,
  and nor does the way that an accent was typed. They're printed with those characters kept. Letters
  that look alike in two alphabets count as different.
- A whole-number fact can't be compared with a fraction such as 17.5.
- Control characters other than tabs are refused, even in comments. A run of spaces in quotes counts
  as one, and those at the ends are dropped.
- A number is printed as it was written. A point always starts the decimals, so `40.000` is forty.
- The alternatives are those of the checklist, so the parts of `not (a and b)` are alternatives.
- Alternatives inside an impossible award or alternative get no warnings of their own.
- A warning lists several clashes if they share no condition, and each is enough to rule out the award
  or the alternative. Any other may only show up once those are mended.
- A condition that everybody meets gets no warning.
