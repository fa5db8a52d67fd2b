# Reviews

Each review describes the program at the commit that it names. Both bugs below have since been mended, as
have the gaps about a slip in a count, a limit that's off the scale, and apostrophes and dashes. The owner
has left the other gaps as they are.

## 2027-01-07, at 86e63d9

One new bug, of speed. No wrong checklist or warning was found. The code hasn't changed since the review
below, so its bug and its questions are still open.

### Bug: an award that adds up grade points over 8 to 12 courses takes minutes, or longer

An A earns 4 points, a B 3, a C 2 and a D 1. README.md says that a part that's written twice counts twice,
so each grade is written once for each of its points. The award has just one counted group:

    points() {  # courses, points needed
      seq $1 | sed 's/.*/fact g& "Your grade in course &": one of "A", "B", "C", "D", "F"/'
      L=$(for c in $(seq $1); do for g in A A A A B B B C C D; do echo "g$c = \"$g\""; done; done | paste -sd,)
      echo "award \"Honors\" { at least $2 of ($L) }"
      echo 'award "Other" { g1 = "A" and g1 = "B" }'
    }
    points 10 37 > points.rules
    tmp/main points.rules

| Input | The right warnings for Honors, and why | The program |
|-|-|-|
| `points 10 37`, an average of 3.7 | none: nine As and a D make 37, so every part can be used | took 80 to 90 s |
| `points 12 45`, an average of 3.75 | none: eleven As and a D make 45 | was stopped after 500 s |
| `points 8 30`, an average of 3.75 | one for each D: seven As and a D make only 29 | was stopped after 500 s |

- **The right answer** is those, and one warning for Other, within seconds. The rules have 80 to 120
  conditions, and README.md gives "usually under a second" for hundreds. Its nearest slow row, for 20
  pairs that exclude each other, says a few seconds. Each of the three takes under 0.1 s when a course's
  parts are written as `g1 in ("A"), g1 in ("A", "B")` and so on, which admits the same applicants.
- **The program** printed the checklists and then nothing more, so the two runs that were stopped gave no
  warning at all, even for Other. Staff can't foresee it, since `points 10 35` takes 0.2 s and
  `points 8 28` the same. A rubric of five scores, whose bands earn 10, 6 or 3 points and which needs 45
  of the 50, took 143 s.

### Named gaps, for the owner to decide

Each is as README.md or NOTES.md describes it, but could hurt a user. The review below has four more.

- **Should a single condition that everybody meets get a warning?** With a GPA from 0 to 4.0,
  `gpa <= 35` for `gpa <= 3.5` rules nobody out, and nothing says so. Nor does `gpa <= 3,500`, where the
  comma was meant as a point. The opposite slip, `gpa >= 35`, does get a warning.
- **Should a group be judged along with what else is required?** In
  `gpa >= 3.5 and (gpa >= 3.0 or veteran)`, the group can't make a difference, and there's no warning.
  Staff who meant to let veterans in on a lower GPA have shut them out.
- **Should an impossible award have an exit code of its own?** It exits with 0, and its checklist looks
  like any other. So `tmp/main FILE > students.txt && publish` hands out an award that nobody can win.
- **Should straight and curly apostrophes count as the same, and hyphens and dashes?** "St. Mary's" and
  "St. Mary’s" can be two choices of one fact, and so can "K-12" and "K–12". To require one and rule out
  the other gets no warning. Pasting from a word processor makes this likelier than the Cyrillic А below.

### What was tried

- For speed and crashes, about 4,500 awards of the shapes that an office might write: caps on a part of a
  course list, prerequisites, waivers, exam scores, sliding scales and points. Apart from points, the
  only slow ones had counts that contradict each other, which README.md names.
- Income tables of 2,032 rows, by county and household size, flat, nested, negated and with a slip. None
  took over 8 s or 30 MB, and nor did 200 awards over 42,000 ZIP codes.
- Signals while it reads and while it searches, a reader that stalls for 12 s, non-blocking and closed
  streams, typing at a terminal, and odd file names and arguments. It never exited with 0 after losing
  output, and printed no checklist for input that a signal had cut short.
- UTF-16, bare CRs, repeated byte-order marks, no-break spaces, and slips such as `=>`, `40 000`, `$4`
  and `18 <= a <= 24`. Each was read rightly, or refused with its place.
- Other scripts. A fact's name can't have a combining mark, which rules out ordinary Hindi, Thai and Tamil
  words, and a right-to-left mark is refused even in quotes. Those aren't counted as bugs, since the error
  points at the character and nobody is misled.

## 2027-01-06, at 88857fa

One bug, of speed. No wrong checklist or warning was found.

### Bug: a sound two-tier award over 30 courses takes six minutes

The award allows a higher income to students who have passed at least 15 of 30 courses:

    L=$(seq -f c%g -s , 30)
    {
      seq 30 | sed 's/.*/fact c&: yes "You passed course &", no "You did not pass course &"/'
      echo 'fact income "Your income": number from 0'
      echo "award \"A\" { (at least 15 of ($L) and income <= 60,000)"
      echo "  or (at most 14 of ($L) and income <= 30,000) }"
      echo 'award "B" { income < 0 }'
    } > tiers.rules
    tmp/main tiers.rules

- **The right answer** is no warning for A and one for B, within seconds. Nothing in A clashes: someone
  can qualify by each tier, and someone can fail both. It has 62 conditions, and README.md gives
  "usually under a second" for hundreds. Its slow row is for counts that contradict each other, and
  here they're never both required. With `income` written first in each tier, the same rule takes
  under 0.2 s, even for 40 courses.
- **The program** printed the checklists, and then took 375 s to give B's warning and exit with 0. It
  took 0.5 s for 20 courses, 7 s for 24 and 26 s for 26, so 40 would take days at that rate. Staff who
  stop it never see the warnings for the awards after it.

### Named gaps, for the owner to decide

Each is as README.md or NOTES.md describes it, but could hurt a user.

- **Should `40.000` be refused or warned of for every number fact?** README.md's own example declares
  income as `number from 0`. Then `income >= 0 and income <= 40.000` prints "between 0 and 40.000,
  inclusive" with no warning. The file means forty, and a student may read forty thousand. An earlier
  ticket closed this for whole numbers only.
- **Is it acceptable that a slip in a count can stall the warnings?** `at least 8 of` and `at most 5 of`
  one list, which is a band with its ends swapped, took 7 s for 30 facts. For 40 it was stopped after
  30 s, as was `at least 15 of` or `at most 14 of` 30 facts. Two `or` lists of 1,000 numbers took 170 s.
  Nothing says which award is being searched, and later awards' warnings wait for it.
- **Should a file be able to say that facts exclude each other?** With two yes-or-no facts,
  `freshman and senior` gets no warning, since facts are independent. Staff have to know to declare one
  choice instead.
- **Should look-alike letters count as the same?** A fact can have both "Art" and "Аrt", the second with
  a Cyrillic А. A checklist can then require that a field is "Art" and is not "Аrt", with no warning.

### What was tried

- 10,000 random files with nested `not`, counted groups, ranges, tied and crossed limits, comments and
  CR LF, against a separate model that tries every kind of applicant. The checklists matched word for
  word, and the warnings in kind, place and order. Every clash was impossible, with no spare condition.
- The same files cut short or damaged, with bad UTF-8 and control characters. None crashed, and each
  that was refused got a place and no checklist.
- By hand: facts named `at` or `of`, choices such as "C" and "C#", the largest number, nesting 200
  deep, the same content twice, an award inside another, the program's own output, a link, a pipe, a
  folder and a full disk.
- Size: 20,000 awards took 0.4 s, and a choice of 42,000 ZIP codes 2 s. Bands, caps and tiers of counted
  groups over 20 to 40 facts were instant, apart from the shapes above.
- An `and` of 100,000 different yes-or-no facts prints its checklist, and after about 100 s crashes
  with "The recursion is too deep" and exit code 101. One of 70,000 finishes. That isn't counted as a
  bug, since no office would have such a file.
