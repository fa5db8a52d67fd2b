# Notes

## Open questions
- **Is an alternative a contradiction if it only clashes with conditions outside it?** In
  `age >= 18 and (age < 16 or veteran)`, someone could be under 16, but nobody could qualify that
  way. It gets a warning, which is about that alternative and not the whole award.
- **Should students see the warnings?** They're taken to be for staff. They go to standard error,
  and the checklist keeps every condition, even one that nobody can meet.

## Rules that must always hold
1. If I tick my way through the checklist, I get the same answer as the file gives, even where a
   whole group of conditions is negated.
2. I'm never told that conditions clash when some possible applicant could meet them.
3. An award is never called impossible while one way to qualify remains.
4. If nobody can qualify for an award, or by one of its alternatives, I'm told so, and shown the
   conditions that clash and no others.
5. If my file has a mistake, I'm shown where, and no checklist is printed, not even part of one.
